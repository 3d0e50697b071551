const paths: List<Text> = ["a.js", "mail/a.gif", "mail/b c.gif", "what it means.txt"]

fn parsed(text: Str) -> Decisions { parse("d", text, paths.map(path => File { path, bytes: 0 })) }

test "each file is kept by the first line that matches it" {
  expect parsed("keep */b c.gif\nkeep mail/*\nkeep mail/a.gif\nkeep what it means.txt").kept
    == Map<Size, Int>.of_pairs([(1, 2), (2, 1), (3, 4)])
}

test "comments, blank lines and white space are skipped, however the lines end" {
  lines: List<Str> = ["\u{feff}# keep mail/*", " \t", "  # more", "\t keep a.js \u{a0}", ""]
  expect parsed(lines.join(each("\n", "\r\n", "\r"))).kept == Map<Size, Int>.of_pairs([(0, 4)])
}

test "a line with none of the forms is a mistake" {
  line = each("keep", "Keep a.js", "a.js", "keepa.js")
  expect parsed("\n{line}") fails Mistake { place: "d:2", problem: :no_form }
}

test "a keep that matches no file is a mistake" {
  pattern = each("mail", "mail/", "Mail/*", "/a.js", "a.js # mine")
  expect parsed("keep *\nkeep {pattern}") fails Mistake { place: "d:2", problem: :no_file }
}

test "any text can be read" (text: Text) {
  _ = parsed(text) catch Mistake(_) {}
}
