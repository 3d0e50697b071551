// Runs the real main on a simulated machine. The tests here are of the command line, and those in
// site_tests/ use the same helpers.
import server/scenarios { CommandResult, main_host, run_command }

// Runs a test's commands on a machine whose folder site/ has these files.
pub fn with_site(files: [(Str, Str)], scene: fn()) {
  scenarios.run(main, autostart: false, () => {
    for (path, contents) in files { scenarios.write_file("site/{path}", contents) }
    scene()
  })
}

pub fn expect_report(files: [(Str, Str)], report: Str, arguments: Str = "site index.html") {
  with_site(files, () => {
    expect run_command(arguments) == CommandResult { stdout: "{report}\n" }
  })
}

pub fn run_with(decisions: Str, options: Str = "") -> CommandResult {
  scenarios.write_file("decisions.txt", decisions)
  run_command("site index.html {options} --decisions decisions.txt")
}

pub fn verdict_with(decisions: Str, path: Str) -> Text {
  ran = run_with(decisions, "'--why={path}'")
  expect ran.exit_code == 0 and ran.stderr == ""
  ran.stdout.cut_text(" is ").1?.cut_in(ascii_set(":.")).0 else panic("it has a verdict")
}

// The sections of the report on start.html, or else an explanation for each path that's asked
// about.
pub fn sections_of(asked: [Text] = [], decisions: [Text] = []) -> List<Text> {
  var command = "site start.html" + asked.map(path => " --why '{path}'").join("")
  if not decisions.is_empty() {
    scenarios.write_file("decisions.txt", decisions.join("\n"))
    command.add(" --decisions decisions.txt")
  }

  // Only a decision can get a warning here.
  ran = run_command(command)
  expect ran.exit_code == 0 and (ran.stderr == "" or not decisions.is_empty())
  split_sections(ran.stdout)
}

// The parts of an output that have blank lines between them.
pub fn split_sections(output: Str) -> List<Text> {
  output.trim_suffix("\n").split_text("\n\n").map(section => Text(section))
}

pub const small_site: List<(Str, Str)> = [
  ("index.html", `<img src="a/b/c.png">`),
  ("a/b/c.png", "123"),
  ("old.gif", "12345"),
]

pub const layered_site: List<(Str, Str)> = [
  ("index.html", "<link href=css/site.css>\n<script src=app.js></script>"),
  ("css/site.css", "\n\na \{ background: url(../hero.jpg) }"),
  ("app.js", `load("themes/" + name + ".css")`),
  ("themes/dark.css", "a \{ background: url(moon.png) }"),
  ("themes/moon.png", "1234"),
  ("hero.jpg", ""),
  ("hero@2x.jpg", ""),
  ("old.html", "<img src=old.gif><img src=./old.gif>"),
  ("old.gif", ""),
]

test "an entry can be named from the folder or from outside it, and there can be several"
    with scenarios {
  with_site(small_site, () => {
    plain = run_command("site index.html")
    for arguments in ["site/ site/index.html", "site ./index.html", "site /", "site . a/b/c.png"] {
      expect run_command(arguments) == plain
    }

    expect run_command("site index.html old.gif").stdout.contains("Reachable      3     29")
  })
}

test "an entry isn't hidden by a nested copy of the site, or by a second index page"
    with scenarios {
  (other, entry) = each(("site/index.php", "site/index.php"), ("index.html", "/"))
  with_site([("index.php", "<img src=a.png>"), ("a.png", ""), (other, "")], () => {
    expect run_command("site {entry} --why a.png").stdout.starts_with("a.png is reachable")
  })
}

// Pages whose names can be taken for one another's.
table Page    | path: Str {
  index       | "index.html"
  php_index   | "index.php"
  about       | "about.html"
  about_index | "about/index.html"
  copied      | "site/index.html"
  copied_page | "site/about.html"
}

test "an entry stands for every page that a link of that name leads to" (pages: [Page; 4])
    with scenarios {
  address = each("index.html", "about.html", "about", "about/", "./")
  with_site([("start.html", "<a href={address}>")], () => {
    for page in pages { scenarios.write_file("site/{page.path}", "") }
    for page in pages {
      linked = run_command("site start.html --why {page.path}").stdout
      if not linked.starts_with("{page.path} is reachable") { continue }
      for entry in [address, "site/{address}"] {
        expect run_command("site {entry} --why {page.path}").stdout
          .starts_with("{page.path} is reachable")
      }
    }
  })
}

test "a missing folder or entry is an error, and gives no report" with scenarios {
  with_site(small_site, () => {
    expect run_command("gone index.html")
      == CommandResult { exit_code: 2, stderr: "orphans: \"gone\": no such file or folder\n" }
    expect run_command("site index.html home.html")
      == CommandResult { exit_code: 2, stderr: "orphans: home.html isn't a file in the folder\n" }
    expect run_command("site") is CommandResult { exit_code: 2, stdout: "", .. }
  })
}

test "a file or a folder that can't be read is an error, and gives no report" with scenarios {
  with_site(layered_site, () => {
    // The fake disk won't give a denied file's size either, so it's that file's folder that fails.
    (path, named) = each(("site/css/site.css", "site/css"), ("site/themes", "site"))
    main_host().edit_disk(disk => disk.denied = [path])
    expect run_command("site index.html")
      == CommandResult { exit_code: 2, stderr: "orphans: \"{named}\": access is denied\n" }
  })
}

test "a menu's links lead from the folder of each page that includes it" with scenarios {
  expect_report(
    [
      ("index.html", "<a href=\"shop/\">Shop</a>\n"),
      ("shop/index.shtml", "<!--#include virtual=\"/inc/nav.html\" -->\n"),
      ("inc/nav.html", "<a href=\"cart.html\">Cart</a>\n"),
      ("shop/cart.html", "<img src=\"pay.png\">\n"),
      ("shop/pay.png", "x".repeat(10)),
      ("old/index.shtml", "<!--#include virtual=\"/inc/nav.html\" -->\n"),
      ("old/cart.html", "<p>The old cart</p>\n"),
      ("2014/cart.html", "<p>An older cart</p>\n"),
    ],
    """
                 Files  Bytes
      Reachable      2     66
      Uncertain      3     59
      Orphaned       3     82
      Total          8    207

      Removing the orphans would save 82 B, with 0 B in 0 pictures and 0 B in 0 fonts.

      Island 1: 2 files, 61 bytes
                 20  old/cart.html
                 41  old/index.shtml

      Island 2: 1 file, 21 bytes
                 21  2014/cart.html

      Uncertain: 3 files, 59 bytes, because shop/index.shtml:1 has "#include virtual="/inc/nav.html""
                 29  inc/nav.html
                 20  shop/cart.html
                 10  shop/pay.png
      """,
  )
}

test "includes are followed through one another, even in a loop" with scenarios {
  expect_report(
    [
      ("index.html", "<a href=\"shop/\">Shop</a>\n"),
      ("shop/index.shtml", "<!--#include virtual=\"/inc/head.html\" -->\n"),
      ("inc/head.html", "<!--#include file=\"nav.html\" -->\n"),
      (
        "inc/nav.html",
        "<a href=\"cart/\"><img src=\"logo.png\"></a>\n<!--#include file=\"head.html\" -->\n",
      ),
      ("inc/logo.png", "x".repeat(10)),
      ("shop/logo.png", "x".repeat(20)),
      ("shop/cart/index.html", "<p>Cart</p>\n"),
      ("old/logo.png", "x".repeat(30)),
    ],
    """
                 Files  Bytes
      Reachable      2     67
      Uncertain      5    150
      Orphaned       1     30
      Total          8    247

      Removing the orphans would save 30 B, with 30 B in 1 picture and 0 B in 0 fonts.

      Island 1: 1 file, 30 bytes
                 30  old/logo.png

      Uncertain: 5 files, 150 bytes, because shop/index.shtml:1 has "#include virtual="/inc/head.html""
                 33  inc/head.html
                 10  inc/logo.png
                 75  inc/nav.html
                 12  shop/cart/index.html
                 20  shop/logo.png
      """,
  )
}

test "a server's code can include a menu" with scenarios {
  expect_report(
    [
      ("index.html", "<a href=\"shop/\">Shop</a>\n"),
      (
        "shop/index.php",
        "<?php\n$title = \"Our shop\";\nif ($n > 0) require_once \"../inc/nav.php\";\n?>\n",
      ),
      ("inc/nav.php", "<a href=\"cart/\">Cart</a>\n"),
      ("shop/cart/index.html", "<p>Cart</p>\n"),
      ("old/cart/index.html", "<p>The old cart</p>\n"),
    ],
    """
                 Files  Bytes
      Reachable      2     98
      Uncertain      2     37
      Orphaned       1     20
      Total          5    155

      Removing the orphans would save 20 B, with 0 B in 0 pictures and 0 B in 0 fonts.

      Island 1: 1 file, 20 bytes
                 20  old/cart/index.html

      Uncertain: 2 files, 37 bytes, because shop/index.php:3 has "../inc/nav.php"
                 25  inc/nav.php
                 12  shop/cart/index.html
      """,
  )
}

test "--why names the include, and the included file that has the address" with scenarios {
  expect_report(
    [
      ("shop/index.shtml", "<p>\n<!--#include virtual=\"/inc/head.html\" -->"),
      ("inc/head.html", `<!--#include file="nav.html" -->`),
      ("inc/nav.html", "<a href=cart/>"),
      ("shop/cart/index.html", ""),
    ],
    """
      shop/cart/index.html is uncertain:
        shop/index.shtml is an entry page
        shop/index.shtml:2 includes inc/nav.html, which has an address that might lead to shop/cart/index.html: "#include virtual="/inc/head.html""

      inc/nav.html is uncertain:
        shop/index.shtml is an entry page
        shop/index.shtml:2 mentions inc/head.html: "#include virtual="/inc/head.html""
        inc/head.html:1 mentions inc/nav.html: "#include file="nav.html""
      """,
    "site shop/ --why shop/cart/ --why inc/nav.html",
  )
}

test "a menu and what it leads to have one cause, however it's included" with scenarios {
  padding = each(Text(), " ".repeat(100))
  code = each(
    `<!--#include` + "{padding}\r\n" + `virtual="/inc/nav.html?a=1" -->`,
    "<?php\n{padding}include '../inc/nav.html'; ?>",
    "<?php $a->b();\n{padding}include '../inc/nav.html'; ?>",
    "<% {padding}include('../inc/nav.html') %>",
  )
  files: List<(Str, Str)> = [
    ("shop/index.php", code),
    ("inc/nav.html", "<a href=cart/>"),
    ("shop/cart/index.html", ""),
  ]
  with_site(files, () => {
    expect run_command("site shop/").stdout.contains("Uncertain: 2 files, 14 bytes, because shop/")
  })
}

test "a menu can be included from the page's own folder" with scenarios {
  expect_report(
    [
      ("shop/p.php", "<?php include __DIR__ . \"/../inc/nav.php\"; ?>\n"),
      ("inc/nav.php", "<a href=\"sale/\">Sale</a>\n"),
      ("shop/sale/index.html", "<p>Sale</p>\n"),
      ("old/sale/index.html", "<p>Last year</p>\n"),
    ],
    """
                 Files  Bytes
      Reachable      1     46
      Uncertain      2     37
      Orphaned       1     17
      Total          4    100

      Removing the orphans would save 17 B, with 0 B in 0 pictures and 0 B in 0 fonts.

      Island 1: 1 file, 17 bytes
                 17  old/sale/index.html

      Uncertain: 2 files, 37 bytes, because shop/p.php:1 has "/../inc/nav.php"
                 25  inc/nav.php
                 12  shop/sale/index.html
      """,
    "site shop/p.php",
  )
}

test "a heading quotes just the string of a plain include" with scenarios {
  files: List<(Str, Str)> = [("index.php", `<?php include "nav.php"; ?>`), ("nav.php", "")]
  with_site(files, () => {
    expect run_command("site index.php").stdout.contains("because index.php:1 has \"nav.php\"\n")
  })
}
