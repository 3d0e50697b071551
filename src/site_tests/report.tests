// What the report prints: its table, its islands and its Uncertain sections.
import server/scenarios { CommandResult, run_command }
import ../main { expect_report, layered_site, small_site, with_site }

test "the report counts every file once" with scenarios {
  with_site(small_site, () => {
    expect run_command("site index.html").stdout.starts_with("""
                 Files  Bytes
      Reachable      2     24
      Uncertain      0      0
      Orphaned       1      5
      Total          3     29
      """)
  })
}

test "islands are listed with their files, the largest first" with scenarios {
  big = "x".repeat(2000)
  files: List<(Str, Str)> = [
    ("index.html", ""),
    ("2009/index.html", `<link href=old.css><a href="/">`),
    ("2009/old.css", "a\{b:url(../a.woff)}"),
    ("a.woff", "1234"),
    ("big.png", big),
    ("line\nbreak.gif", "1"),
  ]

  with_site(files, () => {
    expect run_command("site index.html") == CommandResult {
      stdout: """
                   Files  Bytes
        Reachable      1      0
        Uncertain      0      0
        Orphaned       5  2,055
        Total          6  2,055

        Removing the orphans would save 2.1 kB, with 2.0 kB in 2 pictures and 4 B in 1 font.

        Island 1: 1 file, 2,000 bytes
                2,000  big.png

        Island 2: 3 files, 54 bytes
                   31  2009/index.html
                   19  2009/old.css
                    4  a.woff

        Island 3: 1 file, 1 byte
                    1  line\u{fffd}break.gif

        """,
    }
  })
}

test "a site with no orphans says so" with scenarios {
  with_site([("index.html", "")], () => {
    expect run_command("site index.html").stdout.ends_with("\n\nThere are no orphans.\n")
  })
}

test "the sizes of an unused picture are one island" with scenarios {
  with_site([("index.html", ""), ("a.png", "12"), ("a@2x.png", "1234")], () => {
    expect run_command("site index.html").stdout.contains("Island 1: 2 files, 6 bytes")
  })
}

test "an uncertain file is left out of the savings" with scenarios {
  with_site(
    [("index.html", `<script>f("a.png")</script>`), ("a.png", "123"), ("b.png", "1")],
    () => {
      output = run_command("site index.html").stdout
      expect output.contains("Uncertain      1      3") and output.contains("would save 1 B,")
    },
  )
}

test "uncertain files are listed under the doubt that keeps them" with scenarios {
  more: List<(Str, Str)> = [(".git/a", "12"), (".git/b/c", "3"), ("app.js.map", "12345")]
  with_site(layered_site + more, () => {
    expect run_command("site index.html").stdout.ends_with("""
      Uncertain: 2 files, 35 bytes, because app.js:1 has "themes/….css"
                 31  themes/dark.css
                  4  themes/moon.png

      Uncertain: 1 file, 5 bytes, because each is a copy or a map of a file that's in use
                  5  app.js.map

      Uncertain: 2 files, 3 bytes, because each is hidden, for a server or a tool, or is used by one that is
                  3  .git/

      """)
  })
}

test "only uncertain files in one hidden folder at the top share a line" with scenarios {
  paths = [".a/1", ".a/b/2", ".a/.DS_Store", ".ab/3", ".htaccess", "c/.d/4", "c/.d/5"]
  with_site([("index.html", "")], () => {
    for at, path in paths { scenarios.write_file("site/{path}", "x".repeat(1 << at)) }
    expect run_command("site index.html").stdout.ends_with("""
      Island 1: 1 file, 4 bytes
                  4  .a/.DS_Store

      Uncertain: 6 files, 123 bytes, because each is hidden, for a server or a tool, or is used by one that is
                  3  .a/
                  8  .ab/
                 16  .htaccess
                 32  c/.d/4
                 64  c/.d/5

      """)
  })
}

test "what's kept by custom or as a copy has a heading for each reason" with scenarios {
  expect_report(
    [
      ("index.html", "<script src=\"app.js\"></script>\n"),
      ("app.js", "start();\n"),
      ("app.js.map", "\{}\n"),
      ("app.js.gz", "zip\n"),
      ("old.js", "stop();\n"),
      ("old.js.map", "\{ }\n"),
      ("404.html", "<img src=\"/lost.png\">\n"),
      ("lost.png", "lost\n"),
      ("old/favicon.ico", "icon\n"),
      (".htaccess", "Options -Indexes\n"),
    ],
    """
                 Files  Bytes
      Reachable      2     40
      Uncertain      5     51
      Orphaned       3     17
      Total         10    108

      Removing the orphans would save 17 B, with 5 B in 1 picture and 0 B in 0 fonts.

      Island 1: 2 files, 12 bytes
                  8  old.js
                  4  old.js.map

      Island 2: 1 file, 5 bytes
                  5  old/favicon.ico

      Uncertain: 2 files, 27 bytes, because each is asked for by name, by browsers, crawlers or hosts, or is used by one that is
                 22  404.html
                  5  lost.png

      Uncertain: 1 file, 17 bytes, because each is hidden, for a server or a tool, or is used by one that is
                 17  .htaccess

      Uncertain: 2 files, 7 bytes, because each is a copy or a map of a file that's in use
                  4  app.js.gz
                  3  app.js.map
      """,
    "site site/",
  )
}
