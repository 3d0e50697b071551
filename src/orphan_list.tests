import ./folder { File }
import ./site { Reference }

// The list for a site whose files are all orphans of one size, and refer to nothing.
fn list_of(names: [List<u8>]) -> OrphanList {
  site = Site {
    files: names.map(name => File { path: system.decode_file_name(name), bytes: 1 }),
    references: List.filled(names.size, List<Reference>()),
    groups: [],
  }

  OrphanList(site, List.filled(names.size, Mark { verdict: :orphaned }))
}

test "only orphans are listed, island by island and the largest first" {
  site = Site {
    files: [
      File { path: "a.png", bytes: 2 },
      File { path: "b.png", bytes: 3 },
      File { path: "index.html", bytes: 9 },
      File { path: "maybe.png", bytes: 9 },
      File { path: "old/c.html", bytes: 2 },
    ],
    references: [[], [], [], [], [Reference { group: 0, relation: :address }]],
    groups: [[0]],
  }

  orphan = Mark { verdict: :orphaned }
  marks = [orphan, orphan, Mark { verdict: :reachable }, Mark { verdict: :uncertain }, orphan]
  expect OrphanList(site, marks) == OrphanList { bytes: "./a.png\n./old/c.html\n./b.png\n".bytes }
}

test "a name keeps its bytes, whatever they are" {
  // The last is how the one before it is held as text.
  name = each(
    concat(["-rf"]),
    concat([" a\tb\\n\r"]),
    concat(["caf\u{e9}"]),
    concat(["caf", [0xe9]]),
    concat(["caf\u{10fee9}"]),
  )

  expect list_of([name]) == OrphanList { bytes: concat(["./", name, "\n"]) }
}

test "a path with a line feed is left out, and the others aren't" {
  path = each("a\nindex.html", "\n", "a\n", "a\n/b.png")
  expect list_of([concat(["a"]), concat([path]), concat(["z"])])
    == OrphanList { bytes: "./a\n./z\n".bytes, left_out: [path] }
}

test "the lines read back as the names that weren't left out" (names: List<List<u8>>) {
  list = list_of(names)
  expect list.bytes.split('\n').map(line => concat([line]))
    == names.filter(name => not name.has('\n')).map(name => concat(["./", name])) + [List<u8>()]
  expect list.left_out.map(path => system.raw_name_bytes(path))
    == names.filter(name => name.has('\n'))
}
