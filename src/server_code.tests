import ./code_blocks

table Piece | text: Str {
  php_start | "<?php "
  php_end   | "?>"
  asp_start | "<%"
  asp_end   | "%>"
  dashes    | "--"
  quote     | "'"
  doubled   | `"`
  backtick  | "`"
  value     | "\{$"
  backslash | `\`
  slash     | "/"
  star      | "*"
  hash      | "#"
  heredoc   | "<<<"
  listing   | "glob("
  include   | "include"
  folder    | " __DIR__."
  accent    | "é"
  newline   | "\r\n"
}

test "no page makes the reader panic" (pieces: List<Piece>) {
  page = pieces.map(piece => piece.text).join("")
  _ = listed_folders(page)
  _ = includes(page)
  _ = strings(page)
  _ = as_scripts(page)
  _ = code_blocks.replace_blocks(page, "")
}

test "any text can be scanned" (text: Text) { _ = strings("<?php '?>{text}") }

test "a string has the line that it begins on, and its own line breaks and quotes" {
  code = "<?php # a\nf('b\n\"c\\\\', /*\n*/ <<<END\nd\nEND, \"e\\\"\") ?>\n<% 'f' %>"
  expect strings(code).map(mention => (mention.text, mention.line)).last_items(4)
    == [("b\n\"c\\", 2), ("d", 4), (`e"`, 6), ("f", 7)]
}

test "a word has the line that it's on" {
  expect listed_folders("<%\n'a' %>\n<?php glob(\n'b', 'c.d', 'e/f', \"$g\", '-') ?>") == [
    Mention { kind: :folder_name, text: "b", line: 4 },
    Mention { kind: :folder_name, text: "a", line: 2 },
  ]
}

test "an include has the line of its name, and a computed one is left out" {
  code = "<?php require_once(\n'a.php'); include 'b/' . $c; include $d; include 'e.php' ?>"
  expect includes(code) == [
    Include { name: "a.php", quote: "a.php", line: 2 },
    Include { name: "e.php", quote: "e.php", line: 2 },
  ]
}
