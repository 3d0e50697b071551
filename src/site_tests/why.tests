// What --why prints. Its lines on decisions and includes are tested with those.
import server/scenarios { CommandResult, run_command }
import ../main { layered_site, with_site }

fn expect_why(names: Str, explanation: Str) {
  with_site(layered_site, () => {
    expect run_command("site index.html --why {names}")
      == CommandResult { stdout: "{explanation}\n" }
  })
}

test "a reachable file is explained by the chain from an entry page" with scenarios {
  expect_why(
    "hero@2x.jpg",
    """
      hero@2x.jpg is reachable:
        index.html is an entry page
        index.html:1 refers to css/site.css: "css/site.css"
        css/site.css:3 refers to hero.jpg: "../hero.jpg"
        hero.jpg is another size of hero@2x.jpg
      """,
  )
}

test "an uncertain file's chain shows where the doubt is" with scenarios {
  expect_why(
    "site/themes/moon.png",
    """
      themes/moon.png is uncertain:
        index.html is an entry page
        index.html:2 refers to app.js: "app.js"
        app.js:1 has a string that might name themes/dark.css: "themes/….css"
        themes/dark.css:1 refers to themes/moon.png: "moon.png"
      """,
  )
}

test "an orphan is explained by what refers to it" with scenarios {
  expect_why(
    "old.gif --why old.html",
    """
      old.gif is an orphan. Only orphans refer to it:
        old.html:1 refers to old.gif: "old.gif"

      old.html is an orphan. Nothing refers to it.
      """,
  )
}

test "a file that isn't there can't be explained" with scenarios {
  with_site(layered_site, () => {
    expect run_command("site index.html --why a.png")
      == CommandResult { exit_code: 2, stderr: "orphans: a.png isn't a file in the folder\n" }
  })
}

test "what's kept by custom is uncertain, with what it uses" with scenarios {
  files: List<(Str, Str)> = [
    ("index.html", ""),
    ("404.html", "<img src=lost.png>"),
    ("lost.png", ""),
    (".git/logs/HEAD", "Stop using old.png"),
    ("old.png", ""),
  ]

  with_site(files, () => {
    expect run_command("site index.html --why lost.png --why old.png").stdout == """
      lost.png is uncertain:
        404.html is asked for by name, by browsers, crawlers or hosts
        404.html:1 refers to lost.png: "lost.png"

      old.png is an orphan. Nothing refers to it.

      """
  })
}
