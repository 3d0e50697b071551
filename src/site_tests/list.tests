// The list that --list saves, and the places where it won't be saved.
import server/scenarios { CommandResult, main_host, run_command }
import ../main { run_with, with_site }

const listed_site: List<(Str, Str)> = [
  ("index.html", "<img src=\"img/logo.png\"><script src=\"a.js\"></script>\n"),
  ("img/logo.png", "logo"),
  ("a.js", "f(\"img/maybe.png\");\n"),
  ("img/maybe.png", "maybe"),
  ("2014/index.html", "<img src=\"../img/old%20logo.png\">\n"),
  ("img/old logo.png", "old logo"),
  ("-café.gif", "gif"),
]

const full_list = "./2014/index.html\n./img/old logo.png\n./-café.gif\n"

fn refusal(name: Str, why: Str) -> CommandResult {
  CommandResult { exit_code: 2, stderr: "orphans: can't save the list in {name}: {why}\n" }
}

test "--list saves the orphans in the report's order, and the report is the same" with scenarios {
  with_site(listed_site, () => {
    scenarios.write_file("out/index.html", "hi\n")
    ran = run_command("site index.html --list out/list.txt")
    expect ran == run_command("site index.html")
    expect ran == CommandResult {
      stdout: """
                   Files  Bytes
        Reachable      3     77
        Uncertain      1      5
        Orphaned       3     45
        Total          7    127

        Removing the orphans would save 45 B, with 11 B in 2 pictures and 0 B in 0 fonts.

        Island 1: 2 files, 42 bytes
                   34  2014/index.html
                    8  img/old logo.png

        Island 2: 1 file, 3 bytes
                    3  -café.gif

        Uncertain: 1 file, 5 bytes, because a.js:1 has "img/maybe.png"
                    5  img/maybe.png

        """,
    }

    expect scenarios.read_file("out/list.txt") == full_list
    expect run_command("out index.html").stdout.contains("Total          2     53")
  })
}

test "with no orphans, an old list is emptied" with scenarios {
  with_site([("index.html", "<img src=\"a.png\">\n"), ("a.png", "png")], () => {
    scenarios.write_file("out/list.txt", "./a.png\n")
    expect run_command("site index.html --list out/list.txt") == run_command("site index.html")
    expect scenarios.read_file("out/list.txt") == ""
  })
}

test "the whole list is saved with --why, and decisions count" with scenarios {
  with_site(listed_site, () => {
    expect run_with("keep 2014/*\na.js means nothing\n", "--why img/logo.png --list list.txt")
      == CommandResult {
        stdout: """
          img/logo.png is reachable:
            index.html is an entry page
            index.html:1 refers to img/logo.png: "img/logo.png"

          """,
      }

    expect scenarios.read_file("list.txt") == "./img/maybe.png\n./-café.gif\n"
  })
}

test "an orphan with a line feed in its path gets a warning, and no line" with scenarios {
  with_site([("index.html", ""), ("a\nindex.html", "12"), ("b.gif", "1")], () => {
    expect run_command("site index.html --list list.txt") == CommandResult {
      stdout: run_command("site index.html").stdout,
      stderr: "orphans: a\\x0aindex.html: warning: this orphan isn't in the list, as its path has a line feed\n",
    }

    expect scenarios.read_file("list.txt") == "./b.gif\n"
  })
}

test "a run that exits with 2 leaves the list as it was" with scenarios {
  rest = each("home.html", "--why gone.png", "--decisions gone", "--decisions wrong", "--url x")
  with_site(listed_site, () => {
    scenarios.write_file("wrong", "keep")
    scenarios.write_file("old.txt", "./old\n")
    for name in ["old.txt", "new.txt"] {
      expect run_command("site index.html --list {name} {rest}")
        is CommandResult { exit_code: 2, stdout: "", .. }
    }

    expect scenarios.read_file("old.txt") == "./old\n" and scenarios.read_file("new.txt") is none
  })
}

test "a list that can't be saved is an error that names it, and gives no report" with scenarios {
  (name, why) = each(
    ("missing/list.txt", "no such file or folder"),
    ("out", "it's a folder"),
    ("out/list.txt/a", "it isn't a folder"),
  )
  with_site(listed_site, () => {
    scenarios.write_file("out/list.txt", "./old\n")
    expect run_command("site index.html --list {name}") == refusal(name, why)
    expect scenarios.read_file("out/list.txt") == "./old\n"
  })
}

test "the list isn't saved in the site's folder" with scenarios {
  name = each("site/list.txt", "site/a.js", "site/-café.gif", "./out/../site/img/list.txt", "site")
  with_site(listed_site, () => {
    scenarios.write_file("out/other", "")
    before = run_command("site index.html")
    expect run_command("site index.html --list {name}")
      == refusal(name, "it's in the site's folder, which is never changed")
    expect run_command("site index.html") == before
  })
}

test "the list isn't saved in the site's folder on a disk that ignores case" with scenarios {
  name = each("SITE/list.txt", "Site/A.JS")
  with_site(listed_site, () => {
    main_host().edit_disk(disk => disk.ignores_case = true)
    expect run_command("site index.html --list {name}")
      == refusal(name, "it's in the site's folder, which is never changed")
  })
}

test "the list doesn't replace the decisions" with scenarios {
  name = each("decisions.txt", "site/../decisions.txt")
  with_site(listed_site, () => {
    expect run_with("keep 2014/*", "--list {name}") == refusal(name, "it has the decisions")
    expect scenarios.read_file("decisions.txt") == "keep 2014/*"
  })
}

test "the list can be saved beside the site's folder, however it's named" with scenarios {
  (name, path) = each(("site.txt", "site.txt"), ("site/../list.txt", "list.txt"))
  with_site(listed_site, () => {
    expect run_command("site index.html --list {name}").exit_code == 0
    expect scenarios.read_file(path) == full_list
  })
}

test "whenever the disk fails, the exit code says which list is there" with scenarios {
  passing = each(0..8)
  had_list = each(true, false)
  with_site(listed_site, () => {
    scenarios.write_file("out/other", "")
    if had_list { scenarios.write_file("out/list.txt", "./old\n") }
    (old_list, plain) = (scenarios.read_file("out/list.txt"), run_command("site index.html"))

    main_host().edit_disk(disk => disk.failing_changes = [passing])
    ran = run_command("site index.html --list out/list.txt")
    expect ran == match ran.exit_code {
      2 => refusal("out/list.txt", "the system reported an error")
      3 => CommandResult {
        exit_code: 3,
        stderr: "orphans: the new list may be lost: \"out/list.txt\": the system reported an error\n",
      }
      else => plain
    }

    expect scenarios.read_file("out/list.txt")
      == if ran.exit_code == 2 { old_list } else { some(Text(full_list)) }

    // The first change is needed, and a save makes fewer than eight.
    expect passing != 0 or ran.exit_code == 2
    expect passing != 7 or ran == plain
  })
}

// Part of a line could name a file that's in use.
test "a kill or a power loss leaves the old list or the new one" with scenarios {
  with_site(listed_site, () => {
    scenarios.write_file("list.txt", "./old\n")
    scenarios.check_all_or_nothing("site index.html --list list.txt")
  })
}

test "two runs that save one list don't mix their lines" with scenarios {
  with_site(listed_site, () => {
    scenarios.check_concurrent(
      "site index.html --list list.txt",
      "site 2014/index.html --list list.txt",
    )
  })
}
