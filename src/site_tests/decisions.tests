// What a decision keeps, drops and can't take away, and what's printed of it.
import server/scenarios { CommandResult, run_command }
import ../main { layered_site, run_with, small_site, verdict_with, with_site }

const slide_show: List<(Str, Str)> = [
  ("index.html", "<script src=\"js/slides.js\"></script>\n"),
  ("js/slides.js", "function show(dir, n) \{\n  pic.src = dir + n + \".jpg\";\n}\n"),
  ("slides/1.jpg", "one"),
  ("old/a.jpg", "old"),
  ("mail/a.gif", "gif"),
]

// Each kind of guess: a file that has it, and a file that only it would name. A ~ is padding that
// makes a string too long to be quoted whole.
const guesses: List<(Str, Str, Str)> = [
  ("a.js", `f(dir + n + ".gif")`, "x/a.gif"),
  ("a.js", `f("~ x/" + n + ".gif")`, "x/a.gif"),
  ("a.js", `f("~ x/sl")`, "x/slide.gif"),
  ("a.js", "f(`\n\tx/a.gif`)", "x/a.gif"),
  ("a.js", `require(["gallery"])`, "x/gallery.js"),
  ("a.js", `p.replace("used", "-")`, "-.png"),
  ("a.css", `a { b: "x/a.gif" }`, "x/a.gif"),
  ("a.txt", "see my (1).gif here", "my (1).gif"),
  ("a.txt", "~ see my old (1).gif here", "my old (1).gif"),
  ("a.txt", "~ see my\told (1).gif here", "my\told (1).gif"),
  ("a.html", "<a href='used.png?show=a.gif'>", "x/a.gif"),
  ("a.html", "<a href='X/~.html'>", "x/~.html"),
  ("a.html", "<img src=x/a-300x200.gif>", "x/a.gif"),
  ("a.html", "<img src=https://example.com/a.gif>", "x/a.gif"),
  ("a.html", "<img src='x/\{\{ n }}.gif'>", "x/a.gif"),
  ("a.html", "<a href=g.php/2019>", "g.php"),
  ("a.html", `<img data-all='["x/a.gif"]'>`, "x/a.gif"),
  ("a.php", "<?php\nscandir('my ~');", "my ~/a.gif"),
]

fn padded(text: Str) -> Text { text.replace("~", "z".repeat(90)) }

// The left side that covers the report's only Uncertain heading.
fn only_doubt() -> Text {
  [heading] = run_command("site index.html").stdout.lines().filter(line => line.contains(" has "))
    else panic("there should be one doubt")
  heading.cut_text(", because ").1 else panic("a heading has a cause")
}

// A page in shop/ that has this code, and a menu that links to shop/sale/.
fn with_shop(page: Str, code: Str, scene: fn()) {
  files: List<(Str, Str)> = [
    ("index.html", "<a href=shop/{page}>"),
    ("shop/{page}", code),
    ("inc/nav.php", "<a href=sale/>"),
    ("shop/sale/index.html", ""),
  ]

  with_site(files, scene)
}

test "the files that I keep are reachable, with what they use" with scenarios {
  files: List<(Str, Str)> = [
    ("index.html", "<p>Hi</p>\n"),
    ("mail/May 2026/a.html", "<img src=\"/img/seal.png\">\n"),
    ("mail/b.gif", "bbb"),
    ("img/seal.png", "seal"),
    ("img/seal@2x.png", "seal two"),
    ("Mail/c.gif", "cc"),
    ("old/mail/d.gif", "ddddd"),
    ("press/our logo.gif", "logo"),
  ]

  decisions = "# Used from outside\r\n\r\n  keep mail/*  \r\nkeep press/our logo.gif\r\n"
  with_site(files, () => {
    expect run_with(decisions) == CommandResult {
      stdout: """
                   Files  Bytes
        Reachable      6     55
        Uncertain      0      0
        Orphaned       2      7
        Total          8     62

        Removing the orphans would save 7 B, with 7 B in 2 pictures and 0 B in 0 fonts.

        Island 1: 1 file, 5 bytes
                    5  old/mail/d.gif

        Island 2: 1 file, 2 bytes
                    2  Mail/c.gif

        """,
    }
  })
}

test "a chain starts with the first line that keeps its file, unless that's an entry"
    with scenarios {
  with_site(layered_site, () => {
    scenarios.write_file("my/own list", "# Mine\nkeep *.html\nkeep old.html")
    expect run_command("site index.html --decisions './my/own list' --why old.gif --why index.html")
      == CommandResult {
        stdout: """
          old.gif is reachable:
            old.html is kept by ./my/own list:2
            old.html:1 refers to old.gif: "old.gif"

          index.html is reachable:
            index.html is an entry page

          """,
      }
  })
}

test "decisions that can't be read are an error, and give no report" with scenarios {
  with_site(small_site, () => {
    scenarios.write_file("latin", concat(["# caf", [0xe9]]))
    name = each("gone", "latin", "site")
    ran = run_command("site index.html --decisions {name}")
    expect ran.exit_code == 2 and ran.stdout == "" and ran.stderr.contains(name)
  })
}

test "a keep that matches no file is an error that names its line" with scenarios {
  with_site(small_site, () => {
    expect run_with("keep old.gif\n\nkeep mail/*") == CommandResult {
      exit_code: 2,
      stderr: "orphans: decisions.txt:3: no file in the folder matches the path at the end of this line\n",
    }
  })
}

test "a settled guess keeps the files of all the lines that cover it, and no others"
    with scenarios {
  files: List<(Str, Str)> = [
    ("index.html", "<script src=\"js/slides.js\"></script>\n<img data-src=\"img/lazy.jpg\">\n"),
    ("js/slides.js", "function show(dir, n) \{\n  pic.src = dir + n + \".jpg\";\n}\n"),
    ("slides/1.jpg", "one"),
    ("slides/more/2.jpg", "two!"),
    ("tour/3.jpg", "three"),
    ("img/lazy.jpg", "lazy pic"),
    ("old/a.jpg", "an old photo"),
  ]

  decisions =
    "js/slides.js:2 has \"….jpg\" means slides/*.jpg\njs/slides.js has \"….jpg\" means tour/*\n"
  with_site(files, () => {
    expect run_with(decisions) == CommandResult {
      stdout: """
                   Files  Bytes
        Reachable      5    135
        Uncertain      1      8
        Orphaned       1     12
        Total          7    155

        Removing the orphans would save 12 B, with 12 B in 1 picture and 0 B in 0 fonts.

        Island 1: 1 file, 12 bytes
                   12  old/a.jpg

        Uncertain: 1 file, 8 bytes, because index.html:2 has "img/lazy.jpg"
                    8  img/lazy.jpg

        """,
    }
  })
}

test "a decision leaves other lines' guesses, certain references and maps alone" with scenarios {
  files: List<(Str, Str)> = [
    ("index.html", "<script src=\"a.js\"></script><script src=\"lib.js\"></script>\n"),
    ("a.js", "p.src = dir + n + \".jpg\";\nq.src = who + n + \".jpg\";\n"),
    ("lib.js", "import \"./dep.js\";\nfind(\"header\");\n"),
    ("lib.js.map", "\{}"),
    ("dep.js", "// dep\n"),
    ("slides/1.jpg", "one"),
    ("faces/ann.jpg", "a face"),
    ("img/header.gif", "old header"),
  ]

  decisions = "a.js:1 has \"….jpg\" means slides/*\nlib.js means nothing\n"
  with_site(files, () => {
    expect run_with(decisions) == CommandResult {
      stdout: """
                   Files  Bytes
        Reachable      5    156
        Uncertain      2      8
        Orphaned       1     10
        Total          8    174

        Removing the orphans would save 10 B, with 10 B in 1 picture and 0 B in 0 fonts.

        Island 1: 1 file, 10 bytes
                   10  img/header.gif

        Uncertain: 1 file, 6 bytes, because a.js:2 has "….jpg"
                    6  faces/ann.jpg

        Uncertain: 1 file, 2 bytes, because each is a copy or a map of a file that's in use
                    2  lib.js.map

        """,
    }
  })
}

test "what a guess means has no better verdict than the file that has the guess" with scenarios {
  files: List<(Str, Str)> = [
    ("index.html", "<script>load(\"js/late.js\")</script>\n"),
    ("js/late.js", "p.src = n + \".png\";\n"),
    ("js/old.js", "p.src = n + \".gif\";\n"),
    ("icons/a.png", "aa"),
    ("spare.png", "spare"),
    ("fx/b.gif", "bbb"),
    ("fx/c.gif", "cccc"),
    ("spare.gif", "spare gif"),
  ]

  decisions = "js/late.js:1 has \"….png\" means icons/*\njs/old.js:1 has \"….gif\" means fx/*\n"
  with_site(files, () => {
    expect run_with(decisions) == CommandResult {
      stdout: """
                   Files  Bytes
        Reachable      1     36
        Uncertain      2     22
        Orphaned       5     41
        Total          8     99

        Removing the orphans would save 41 B, with 21 B in 4 pictures and 0 B in 0 fonts.

        Island 1: 3 files, 27 bytes
                    3  fx/b.gif
                    4  fx/c.gif
                   20  js/old.js

        Island 2: 1 file, 9 bytes
                    9  spare.gif

        Island 3: 1 file, 5 bytes
                    5  spare.png

        Uncertain: 2 files, 22 bytes, because index.html:1 has "js/late.js"
                    2  icons/a.png
                   20  js/late.js

        """,
    }
  })
}

test "a means line that matches no file, or has no form, is an error that names it" with scenarios {
  (text, start) = each(
    ("keep mail/*\njs/slides.js:2 has \"….jpg\" means slide/*.jpg\n", "decisions.txt:2: no file"),
    ("keep mail/*\n\njs/slides.js means slides/*.jpg\n", "decisions.txt:3: expected"),
    ("* means nothing\n* has \"….jpg\" means slides\n", "decisions.txt:2: no file"),
  )
  with_site(slide_show, () => {
    ran = run_with(text)
    expect ran.exit_code == 2 and ran.stdout == "" and ran.stderr.starts_with("orphans: {start}")
  })
}

test "a line that covers no guess only gets a warning, whatever it means" with scenarios {
  left = each(
    `js/slides.js:1 has "….jpg"`,
    `js/slides.js has ".jpg"`,
    `js/slides.js has "*.jpg"`,
    `js/slides.js has "….JPG"`,
    `slides.js has "….jpg"`,
    `index.html has "js/slides.js"`,
  )
  line = each(
    ["mail/*", "gone/*", "nothing"].map(right => "{left} means {right}")
      + ["index.html means nothing", "js/slides.js:2 means nothing"]
  )
  with_site(slide_show, () => {
    expect run_with("\n{line}") == CommandResult {
      stdout: run_command("site index.html").stdout,
      stderr: "orphans: decisions.txt:2: warning: this line covers no guess\n",
    }
  })
}

test "a decision can cover a guess that names no file" with scenarios {
  files: List<(Str, Str)> = [
    ("index.html", "<a href=\"shop/a.html\">a</a><script>find(\"header\")</script>\n"),
    ("shop/a.html", "<script>find(\"header\");\nplugin(\"gallery\")</script>\n"),
    ("js/gallery.min.js", "// min\n"),
    ("img/header.gif", "old header"),
  ]

  decisions = "*.html has \"header\" means nothing\nshop/a.html:2 has \"gallery\" means js/gallery.min.js\njs/gone.js:4 has \"….gif\" means gone/*\n"
  with_site(files, () => {
    expect run_with(decisions) == CommandResult {
      stdout: """
                   Files  Bytes
        Reachable      3    117
        Uncertain      0      0
        Orphaned       1     10
        Total          4    127

        Removing the orphans would save 10 B, with 10 B in 1 picture and 0 B in 0 fonts.

        Island 1: 1 file, 10 bytes
                   10  img/header.gif

        """,
      stderr: "orphans: decisions.txt:3: warning: this line covers no guess\n",
    }
  })
}

test "each kind of guess is covered as it's quoted, whether or not it names a file" with scenarios {
  (holder, source, name) = each(guesses)
  (contents, named) = (padded(source), padded(name))
  files: List<(Str, Str)> = [
    ("index.html", "<a href={holder}><img src=used.png>"),
    (holder, contents),
    (named, ""),
    ("used.png", ""),
    ("meant.woff", ""),
  ]

  with_site(files, () => {
    decision = "{only_doubt()} means meant.woff"
    expect verdict_with(decision, named) == "an orphan"
    expect verdict_with("{holder} means nothing", named) == "an orphan"
    expect verdict_with(decision, "meant.woff") == "reachable"

    scenarios.remove_file("site/{named}")
    expect verdict_with(decision, "meant.woff") == "reachable"
    expect verdict_with("{holder} means nothing", "meant.woff") == "an orphan"
  })
}

test "a string that could name no file on any site isn't a guess" with scenarios {
  with_site([("index.html", `<script>f(dir + "/" + name)</script>`)], () => {
    expect run_with(`index.html has "…/…" means *`).stderr.contains("decisions.txt:1: warning")
  })
}

test "--why says which line keeps a file, refers to it or rules it out" with scenarios {
  decisions = "# Mine\nkeep mail/*\njs/slides.js:2 has \"….jpg\" means slides/*.jpg\n"
  with_site(slide_show, () => {
    expect run_with(decisions, "--why mail/a.gif --why slides/1.jpg --why old/a.jpg")
      == CommandResult {
        stdout: """
          mail/a.gif is reachable:
            mail/a.gif is kept by decisions.txt:2

          slides/1.jpg is reachable:
            index.html is an entry page
            index.html:1 refers to js/slides.js: "js/slides.js"
            js/slides.js:2 refers to slides/1.jpg by decisions.txt:3: "….jpg"

          old/a.jpg is an orphan. Nothing refers to it.
            decisions.txt:3 rules out js/slides.js:2: "….jpg"

          """,
      }
  })
}

test "--why names the first line that applies, and each file's first dropped guess" with scenarios {
  files: List<(Str, Str)> = [
    ("index.html", "<a href=a.php><script>f('b.gif')\nf('c.gif')</script>"),
    ("a.php", "<?php\n$a->f('x/c' . $b);\n?><img src=C.gif>"),
    ("old.js", "f('c.gif')"),
    ("x/c.gif", ""),
    ("y.png", ""),
  ]

  decisions = """
    index.html:1 has "c.gif" means y.png
    index.html has "c.gif" means a.php
    * means nothing
    *.html:2 has "c.gif" means *.png
    index.html has "c.gif" means y.png
    old.js has "c.gif" means x/*
    """
  with_site(files, () => {
    expect run_with(decisions, "--why y.png --why x/c.gif") == CommandResult {
      stdout: """
        y.png is reachable:
          index.html is an entry page
          index.html:2 refers to y.png by decisions.txt:4: "c.gif"

        x/c.gif is an orphan. Only orphans refer to it:
          old.js:1 refers to x/c.gif by decisions.txt:6: "c.gif"
          decisions.txt:3 rules out a.php:2: "x/c"
          decisions.txt:2 rules out index.html:2: "c.gif"
          decisions.txt:3 rules out old.js:1: "c.gif"

        """,
      stderr: "orphans: decisions.txt:1: warning: this line covers no guess\n",
    }
  })
}

test "no decision takes away an include or what its addresses lead to, wherever it is"
    with scenarios {
  menu = each("nav.html", "inc/nav.html", "nav.txt")
  include = each("<!--#include virtual='/{menu}' -->", "<?php include '{menu}' ?>")
  (link, named) = each(
    ("cart.html", "cart.html"),
    ("CART.html", "cart.html"),
    ("img/a-300x200.gif", "img/a.gif"),
    (padded("~/\{\{ n }}.gif"), padded("~/a.gif")),
  )
  with_site([("index.html", include), (menu, "<a href='{link}'>"), (named, "")], () => {
    quote = link.replace("\{\{ n }}", "…")
    for text in ["* means nothing", "{menu}:1 has \"{quote}\" means nothing"] {
      expect run_with(text).stdout.contains("There are no orphans.")
    }
  })
}

test "an include is the one cause of its menu and its links, and no decision takes that away"
    with scenarios {
  (start, name) = each(
    ("", "../inc/nav.php"),
    ("", `..\inc\nav.php`),
    ("__DIR__ . ", "/../inc/nav.php"),
    ("dirname(__FILE__) . ", "/../inc/nav.php"),
    ("__DIR__.", "/../../www/inc/nav.php"),
  )
  before = each("<p>\n<?php", "<?php // See nav.php.\nif ($n > 0)")
  page = each("p.php", "p.html", "p.php5")
  with_shop(page, "{before} include {start}'{name}'; ?>", () => {
    heading = "Uncertain: 2 files, 14 bytes, because shop/{page}:2 has \"{name}\"\n"
    for text in ["", "* means nothing", "* has \"{name}\" means nothing"] {
      expect run_with(text).stdout.contains(heading)
    }
  })
}

test "a decision can drop any other computed include" with scenarios {
  name = each(
    `$root . "/inc/nav.php"`,
    `__DIR__ . "/../inc/" . $name`,
    `__DIR__ . "/../inc/nav.php" . $end`,
    `__DIR__ . "/../$folder/nav.php"`,
    `__DIR__ . $up . "/inc/nav.php"`,
    `dirname(__DIR__) . "/inc/nav.php"`,
    `dirname(__FILE__, 2) . "/inc/nav.php"`,
    `dirname(dirname(__FILE__)) . "/inc/nav.php"`,
    `__FILE__ . "/../../inc/nav.php"`,
  )
  with_shop("p.php", "<?php include {name}; ?>", () => {
    expect ["", "*.php means nothing"].map(text => verdict_with(text, "inc/nav.php"))
      == ["uncertain", "an orphan"]
  })
}

test "a decision can add files to an include, and drop an included file's strings" with scenarios {
  files: List<(Str, Str)> = [
    ("index.html", "<!--#include file=nav.html -->"),
    ("nav.html", `<a href=CART.html><script>f(n + ".gif")</script>`),
    ("cart.html", ""),
    ("a.gif", ""),
  ]

  with_site(files, () => {
    text = "index.html has \"#include file=nav.html\" means nav.html\nnav.html means nothing"
    expect ["nav.html", "cart.html", "a.gif"].map(path => verdict_with(text, path))
      == ["reachable", "uncertain", "an orphan"]

    // An included file's other addresses are explained as they were.
    expect run_with(`nav.html has "….gif" means nothing`, "--why cart.html")
      == run_command("site index.html --why cart.html")
  })
}

test "a decision drops a computed include, but not one from the page's own folder" with scenarios {
  files: List<(Str, Str)> = [
    (
      "p.php",
      """
        <?php
        if ($n > 0) include "themes/" . $theme;
        require_once dirname(__FILE__) . "/inc/foot.php";
        ?>

        """,
    ),
    ("inc/foot.php", "<img src=\"/img/seal.png\">\n"),
    ("img/seal.png", "picture\n"),
    ("themes/winter.php", "<p>Winter</p>\n"),
  ]

  with_site(files, () => {
    scenarios.write_file("decisions.txt", "*.php means nothing\n")
    expect run_command("site p.php --decisions decisions.txt") == CommandResult {
      stdout: """
                   Files  Bytes
        Reachable      1     99
        Uncertain      2     34
        Orphaned       1     14
        Total          4    147

        Removing the orphans would save 14 B, with 0 B in 0 pictures and 0 B in 0 fonts.

        Island 1: 1 file, 14 bytes
                   14  themes/winter.php

        Uncertain: 2 files, 34 bytes, because p.php:3 has "/inc/foot.php"
                    8  img/seal.png
                   26  inc/foot.php

        """,
    }
  })
}

test "a computed include's heading quotes its block, and a decision can copy that" with scenarios {
  files: List<(Str, Str)> = [
    ("index.php", "<?php include $root . \"/inc/nav.php\"; ?>\n"),
    ("inc/nav.php", "<p>Menu</p>\n"),
    ("old.gif", "old\n"),
  ]

  with_site(files, () => {
    expect run_command("site index.php") == CommandResult {
      stdout: """
                   Files  Bytes
        Reachable      1     41
        Uncertain      1     12
        Orphaned       1      4
        Total          3     57

        Removing the orphans would save 4 B, with 4 B in 1 picture and 0 B in 0 fonts.

        Island 1: 1 file, 4 bytes
                    4  old.gif

        Uncertain: 1 file, 12 bytes, because index.php:1 has "?php include $root . "/inc/nav.php"; ?"
                   12  inc/nav.php

        """,
    }

    scenarios.write_file(
      "decisions.txt",
      "index.php:1 has \"?php include $root . \"/inc/nav.php\"; ?\" means inc/nav.php\n",
    )
    expect run_command("site index.php --decisions decisions.txt") == CommandResult {
      stdout: """
                   Files  Bytes
        Reachable      2     53
        Uncertain      0      0
        Orphaned       1      4
        Total          3     57

        Removing the orphans would save 4 B, with 4 B in 1 picture and 0 B in 0 fonts.

        Island 1: 1 file, 4 bytes
                    4  old.gif

        """,
    }
  })
}
