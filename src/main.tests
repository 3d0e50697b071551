// These tests run the real main on a simulated machine.
import server/scenarios { CommandResult, run_command }

// Runs a test's commands on a machine whose folder site/ has these files.
fn with_site(files: [(Str, Str)], scene: fn()) {
  scenarios.run(main, autostart: false, () => {
    for (path, contents) in files { scenarios.write_file("site/{path}", contents) }
    scene()
  })
}

const small_site: List<(Str, Str)> = [
  ("index.html", `<img src="a/b/c.png">`),
  ("a/b/c.png", "123"),
  ("old.gif", "12345"),
]

test "the report counts every file once" with scenarios {
  with_site(small_site, () => {
    expect run_command("site index.html").stdout.starts_with("""
                 Files  Bytes
      Reachable      2     24
      Uncertain      0      0
      Orphaned       1      5
      Total          3     29
      """)
  })
}

test "an entry can be named from the folder or from outside it, and there can be several"
    with scenarios {
  with_site(small_site, () => {
    plain = run_command("site index.html")
    for arguments in ["site/ site/index.html", "site ./index.html", "site /", "site . a/b/c.png"] {
      expect run_command(arguments) == plain
    }

    expect run_command("site index.html old.gif").stdout.contains("Reachable      3     29")
  })
}

test "a missing folder or entry is an error, and gives no report" with scenarios {
  with_site(small_site, () => {
    expect run_command("gone index.html")
      == CommandResult { exit_code: 2, stderr: "orphans: \"gone\": no such file or folder\n" }
    expect run_command("site index.html home.html")
      == CommandResult { exit_code: 2, stderr: "orphans: home.html isn't a file in the folder\n" }
    expect run_command("site") is CommandResult { exit_code: 2, stdout: "", .. }
  })
}
