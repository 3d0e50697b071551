// What --why prints. Its lines on decisions and includes are tested with those.
import server/scenarios { CommandResult, run_command }
import ../main { expect_report, layered_site, with_site }

fn expect_why(names: Str, explanation: Str) {
  with_site(layered_site, () => {
    expect run_command("site index.html --why {names}")
      == CommandResult { stdout: "{explanation}\n" }
  })
}

test "a reachable file is explained by the chain from an entry page" with scenarios {
  expect_why(
    "hero@2x.jpg",
    """
      hero@2x.jpg is reachable:
        index.html is an entry page
        index.html:1 refers to css/site.css: "css/site.css"
        css/site.css:3 refers to hero.jpg: "../hero.jpg"
        hero.jpg is another size of hero@2x.jpg
      """,
  )
}

test "an uncertain file's chain shows where the doubt is" with scenarios {
  expect_why(
    "site/themes/moon.png",
    """
      themes/moon.png is uncertain:
        index.html is an entry page
        index.html:2 refers to app.js: "app.js"
        app.js:1 has a string that might name themes/dark.css: "themes/….css"
        themes/dark.css:1 refers to themes/moon.png: "moon.png"
      """,
  )
}

test "an orphan is explained by what refers to it" with scenarios {
  expect_why(
    "old.gif --why old.html",
    """
      old.gif is an orphan. Only orphans refer to it:
        old.html:1 refers to old.gif: "old.gif"

      old.html is an orphan. Nothing refers to it.
      """,
  )
}

test "a file that isn't there can't be explained" with scenarios {
  with_site(layered_site, () => {
    expect run_command("site index.html --why a.png")
      == CommandResult { exit_code: 2, stderr: "orphans: a.png isn't a file in the folder\n" }
  })
}

test "what's kept by custom is uncertain, with what it uses" with scenarios {
  files: List<(Str, Str)> = [
    ("index.html", ""),
    ("404.html", "<img src=lost.png>"),
    ("lost.png", ""),
    (".git/logs/HEAD", "Stop using old.png"),
    ("old.png", ""),
  ]

  with_site(files, () => {
    expect run_command("site index.html --why lost.png --why old.png").stdout == """
      lost.png is uncertain:
        404.html is asked for by name, by browsers, crawlers or hosts
        404.html:1 refers to lost.png: "lost.png"

      old.png is an orphan. Nothing refers to it.

      """
  })
}

test "each kind of guess has its own words in a chain" with scenarios {
  expect_report(
    [
      (
        "index.html",
        """
          <a href="shop/">Shop</a>
          <img src="IMG/A.PNG">
          <img src="https://cdn.example.org/b.png">
          <img src="team/\{\{ name }}.jpg">

          """,
      ),
      ("shop/index.php", "<?php\ninclude __DIR__ . \"/../inc/nav.php\";\n"),
      ("inc/nav.php", "<a href=\"sale/\">Sale</a>\n"),
      ("shop/sale/index.html", "<p>Sale</p>\n"),
      ("img/a.png", "a\n"),
      ("img/a@2x.png", "aa\n"),
      ("b.png", "b\n"),
      ("team/ann.jpg", "ann\n"),
      ("old.html", "<img src=\"old.gif\">\n"),
      ("old.gif", "old\n"),
    ],
    """
      shop/sale/index.html is uncertain:
        index.html is an entry page
        index.html:1 refers to shop/index.php: "shop/"
        shop/index.php:2 includes inc/nav.php, which has an address that might lead to shop/sale/index.html: "/../inc/nav.php"

      img/a@2x.png is uncertain:
        index.html is an entry page
        index.html:2 has an address that leads to no file, and might mean img/a@2x.png: "IMG/A.PNG"

      b.png is uncertain:
        index.html is an entry page
        index.html:3 has an address on another host, which might serve b.png: "https://cdn.example.org/b.png"

      team/ann.jpg is uncertain:
        index.html is an entry page
        index.html:4 has a template that might name team/ann.jpg: "team/\{\{ name }}.jpg"

      old.gif is an orphan. Only orphans refer to it:
        old.html:1 refers to old.gif: "old.gif"
      """,
    "site index.html --why shop/sale/ --why img/a@2x.png --why b.png --why team/ann.jpg --why old.gif",
  )
}
