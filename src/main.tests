// Runs the real main on a simulated machine. The tests here are of the command line, and those in
// site_tests/ use the same helpers.
import server/scenarios { CommandResult, main_host, run_command }

// Runs a test's commands on a machine whose folder site/ has these files.
pub fn with_site(files: [(Str, Str)], scene: fn()) {
  scenarios.run(main, autostart: false, () => {
    for (path, contents) in files { scenarios.write_file("site/{path}", contents) }
    scene()
  })
}

pub fn expect_report(files: [(Str, Str)], report: Str, arguments: Str = "site index.html") {
  with_site(files, () => {
    expect run_command(arguments) == CommandResult { stdout: "{report}\n" }
  })
}

pub fn run_with(decisions: Str, options: Str = "") -> CommandResult {
  scenarios.write_file("decisions.txt", decisions)
  run_command("site index.html {options} --decisions decisions.txt")
}

pub fn verdict_with(decisions: Str, path: Str) -> Text {
  ran = run_with(decisions, "'--why={path}'")
  expect ran.exit_code == 0 and ran.stderr == ""
  ran.stdout.cut_text(" is ").1?.cut_in(ascii_set(":.")).0 else panic("it has a verdict")
}

// The sections of the report on start.html, or else an explanation for each path that's asked
// about.
pub fn sections_of(asked: [Text] = [], decisions: [Text] = []) -> List<Text> {
  var command = "site start.html" + asked.map(path => " --why '{path}'").join("")
  if not decisions.is_empty() {
    scenarios.write_file("decisions.txt", decisions.join("\n"))
    command.add(" --decisions decisions.txt")
  }

  // Only a decision can get a warning here.
  ran = run_command(command)
  expect ran.exit_code == 0 and (ran.stderr == "" or not decisions.is_empty())
  split_sections(ran.stdout)
}

// The parts of an output that have blank lines between them.
pub fn split_sections(output: Str) -> List<Text> {
  output.trim_suffix("\n").split_text("\n\n").map(section => Text(section))
}

pub const small_site: List<(Str, Str)> = [
  ("index.html", `<img src="a/b/c.png">`),
  ("a/b/c.png", "123"),
  ("old.gif", "12345"),
]

pub const layered_site: List<(Str, Str)> = [
  ("index.html", "<link href=css/site.css>\n<script src=app.js></script>"),
  ("css/site.css", "\n\na \{ background: url(../hero.jpg) }"),
  ("app.js", `load("themes/" + name + ".css")`),
  ("themes/dark.css", "a \{ background: url(moon.png) }"),
  ("themes/moon.png", "1234"),
  ("hero.jpg", ""),
  ("hero@2x.jpg", ""),
  ("old.html", "<img src=old.gif><img src=./old.gif>"),
  ("old.gif", ""),
]

test "an entry can be named from the folder or from outside it, and there can be several"
    with scenarios {
  with_site(small_site, () => {
    plain = run_command("site index.html")
    for arguments in ["site/ site/index.html", "site ./index.html", "site /", "site . a/b/c.png"] {
      expect run_command(arguments) == plain
    }

    expect run_command("site index.html old.gif").stdout.contains("Reachable      3     29")
  })
}

test "an entry isn't hidden by a nested copy of the site, or by a second index page"
    with scenarios {
  (other, entry) = each(("site/index.php", "site/index.php"), ("index.html", "/"))
  with_site([("index.php", "<img src=a.png>"), ("a.png", ""), (other, "")], () => {
    expect run_command("site {entry} --why a.png").stdout.starts_with("a.png is reachable")
  })
}

// Pages whose names can be taken for one another's.
table Page    | path: Str {
  index       | "index.html"
  php_index   | "index.php"
  about       | "about.html"
  about_index | "about/index.html"
  copied      | "site/index.html"
  copied_page | "site/about.html"
}

test "an entry stands for every page that a link of that name leads to" (pages: [Page; 4])
    with scenarios {
  address = each("index.html", "about.html", "about", "about/", "./")
  with_site([("start.html", "<a href={address}>")], () => {
    for page in pages { scenarios.write_file("site/{page.path}", "") }
    for page in pages {
      linked = run_command("site start.html --why {page.path}").stdout
      if not linked.starts_with("{page.path} is reachable") { continue }
      for entry in [address, "site/{address}"] {
        expect run_command("site {entry} --why {page.path}").stdout
          .starts_with("{page.path} is reachable")
      }
    }
  })
}

test "a missing folder or entry is an error, and gives no report" with scenarios {
  with_site(small_site, () => {
    expect run_command("gone index.html")
      == CommandResult { exit_code: 2, stderr: "orphans: \"gone\": no such file or folder\n" }
    expect run_command("site index.html home.html")
      == CommandResult { exit_code: 2, stderr: "orphans: home.html isn't a file in the folder\n" }
    expect run_command("site") is CommandResult { exit_code: 2, stdout: "", .. }
  })
}

test "a file or a folder that can't be read is an error, and gives no report" with scenarios {
  with_site(layered_site, () => {
    // The fake disk won't give a denied file's size either, so it's that file's folder that fails.
    (path, named) = each(("site/css/site.css", "site/css"), ("site/themes", "site"))
    main_host().edit_disk(disk => disk.denied = [path])
    expect run_command("site index.html")
      == CommandResult { exit_code: 2, stderr: "orphans: \"{named}\": access is denied\n" }
  })
}
