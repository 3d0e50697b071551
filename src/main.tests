// These tests run the real main on a simulated machine.
import server/scenarios { CommandResult, run_command }

// Runs a test's commands on a machine whose folder site/ has these files.
fn with_site(files: [(Str, Str)], scene: fn()) {
  scenarios.run(main, autostart: false, () => {
    for (path, contents) in files { scenarios.write_file("site/{path}", contents) }
    scene()
  })
}

test "every file counts, however deep or hidden" with scenarios {
  with_site([("index.html", "hello"), ("a/b/c.png", "123"), (".htaccess", "#")], () => {
    expect run_command("site") == CommandResult { stdout: "3 files, 9 bytes\n" }
  })
}

test "a folder that isn't there is an error" with scenarios {
  with_site([], () => {
    expect run_command("gone")
      == CommandResult { exit_code: 2, stderr: "orphans: \"gone\": no such file or folder\n" }
  })
}
