const paths: List<Text> = ["a.js", "mail/a.gif", "mail/b c.gif", "what it means.txt"]

fn parsed(text: Str) -> Decisions { parse("d", text, paths.map(path => File { path, bytes: 0 })) }

test "each file is kept by the first line that matches it" {
  expect parsed("keep */b c.gif\nkeep mail/*\nkeep mail/a.gif\nkeep what it means.txt").kept
    == Map<Size, Int>.of_pairs([(1, 2), (2, 1), (3, 4)])
}

test "comments, blank lines and white space are skipped, however the lines end" {
  lines: List<Str> = ["\u{feff}# keep mail/*", " \t", "  # more", "\t keep a.js \u{a0}", ""]
  expect parsed(lines.join(each("\n", "\r\n", "\r"))).kept == Map<Size, Int>.of_pairs([(0, 4)])
}

test "a line with none of the forms is a mistake" {
  line = each(
    "keep",
    "Keep a.js",
    "a.js",
    "keepa.js",
    "means nothing",
    "a.js means mail/*",
    "a.js means nothing else",
    "a.js has x means mail/*",
    `a.js has "x"`,
    `a.js has "x" means `,
    `a.js has "x means nothing`,
    `a.js has " means nothing`,
    `has "x" means nothing`,
    `:2 has "x" means nothing`,
  )
  expect parsed("\n{line}") fails Mistake { place: "d:2", problem: :no_form }
}

test "a keep that matches no file is a mistake" {
  pattern = each("mail", "mail/", "Mail/*", "/a.js", "a.js # mine")
  expect parsed("keep *\nkeep {pattern}") fails Mistake { place: "d:2", problem: :no_file }
}

test "a means line's paths can have spaces and colons, and its quote can have anything" {
  path = each("a.js", "my *.js", "a:b.js", "a:", "a:-2", "keep fit.js", "what it means.txt")
  (suffix, line): (Str, Int?) = each(("", none), (":12", some(12)))
  quote = each("….jpg", "", " a ", `#include file="a"`, `a has "b" means c`, "a means nothing")
  (right, meant): (Str, Pattern?) =
    each(("nothing", none), ("a means b", some(Pattern("a means b"))))
  expect parsed("{path}{suffix} has \"{quote}\" means {right}").meanings
    == [Meaning { number: 1, scope: Scope { files: Pattern(path), line, quote }, meant }]
}

test "the form without a quote has only a path" {
  path = each("a.js", "my *.js", "a.js:2", "keep fit.js")
  expect parsed("{path} means nothing").meanings
    == [Meaning { number: 1, scope: Scope { files: Pattern(path) }, meant: none }]
}

test "a line that has two forms is a keep if that matches a file" {
  found = parse("d", "keep love means nothing", [File { path: "love means nothing", bytes: 0 }])
  expect found.kept.keys() == [0] and found.meanings.is_empty()
}

test "any text can be read" (text: Text) {
  _ = parsed(text) catch Mistake(_) {}
}
