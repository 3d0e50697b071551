import glob

test "a pattern matches whole paths, in exact case" {
  expect Pattern("mail/*").matches(each("mail/a.gif", "mail/May 2026/a.html"))
  expect not Pattern("mail/*").matches(each("Mail/a.gif", "old/mail/a.gif", "mail"))
  expect not Pattern("a.gif").matches(each("a.gif.gz", "img/a.gif"))
}

test "only a star is special" {
  name = each("a?.gif", "[a].gif", "\{a,b}.gif", `\a.gif`)
  expect Pattern(name).matches(name) and not Pattern(name).matches(each("a.gif", "ab.gif"))
}

table Letter | text: Str {
  a          | "a"
  accented   | "é"
  slash      | "/"
  star       | "*"
}

type Word = List<Letter> where it.size <= 6

test "a pattern matches what the library's wildcards do" (pattern: Word, path: Word) {
  (written, name) = (pattern.map(each => each.text).join(""), path.map(each => each.text).join(""))
  expect Pattern(written).matches(name) == glob.matches_wildcard(written, name)
  expect Pattern(written).matches(written.replace("*", name))
}
