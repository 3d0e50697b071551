fn index_of(paths: [Text]) -> PathIndex { PathIndex(paths.map(path => File { path, bytes: 0 })) }

test "a star stands for any text, and nothing else is special" {
  index = index_of(["a.png", "img/a.png", "img/b/c.gif", `what?\.png`])
  expect index.matching("/a.png") == [0]
  expect index.matching("*/a.png") == [0, 1]
  expect index.matching("/img/*") == [1, 2]
  expect index.matching("/?.png") == []
  expect index.matching(`*t?\.*`) == [3]
}

test "case, and how an accent is stored, make no difference" {
  latin_1 = system.decode_file_name(concat(["caf", [0xe9], ".png"]))
  expect index_of(["CAFÉ.PNG", "cafe\u{301}.png", latin_1, "cafe.png"]).matching("/café.png")
    == [0, 1, 2]
}

test "a folder is known by any tail of its path" {
  index = index_of(["a/b/c.png"])
  expect index.has_folder(each("a", "a/b", "b"))
  expect not index.has_folder(each("c.png", "b/a", "x/a/b"))
}

table Part | text: Str {
  a        | "a"
  ab       | "ab"
  slash    | "/"
  png      | ".png"
  star     | "*"
}

fn joined(parts: [Part]) -> Text { parts.map(part => part.text).join("") }

fn slowly_matches(pattern: [u8], text: [u8]) -> Bool {
  first = pattern.first() else return text.is_empty()
  if first != '*' {
    return text.first() == first and slowly_matches(pattern[1..], text[1..])
  }

  slowly_matches(pattern[1..], text) or (not text.is_empty() and slowly_matches(pattern, text[1..]))
}

test "the index finds what trying every path would" (names: List<[Part; 3]>, parts: [Part; 4]) {
  paths = names.map(name => joined(name))
  pattern = joined(parts)
  var expected = List<Size>()
  for at, path in paths {
    if slowly_matches(pattern, "/{path}") { expected.push(at) }
  }

  expect index_of(paths).matching(pattern) == expected
}

test "a pattern is only tried on the paths that start as it does" (
  names: List<[Part; 3]>,
  parts: [Part; 3],
) {
  index = index_of(names.map(name => joined(name)))
  pattern = "/{joined(parts)}"
  (start, rest) = pattern.cut('*')
  fitting =
    index.paths.count(path => if rest is none { path == start } else { path.starts_with(start) })
  expect index.candidates(pattern).size <= fitting
}

test "matching with several endings finds what matching each one would" (
  names: List<[Part; 3]>,
  parts: [Part; 2],
  endings: [[Part; 2]; 3],
) {
  index = index_of(names.map(name => joined(name).replace("*", "")))
  pattern = each("", "/") + joined(parts)
  plain = endings[..].map(ending => joined(ending).replace("*", ""))
  expect index.matching_with(pattern, plain)
    == plain.flat_map(ending => index.matching(pattern + ending))
}
