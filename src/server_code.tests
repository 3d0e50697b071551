table Piece | text: Str {
  php_start | "<?php "
  php_end   | "?>"
  asp_start | "<%"
  asp_end   | "%>"
  dashes    | "--"
  quote     | "'"
  backslash | `\`
  slash     | "/"
  star      | "*"
  hash      | "#"
  heredoc   | "<<<"
  listing   | "glob("
  accent    | "é"
  newline   | "\r\n"
}

test "no page makes the reader panic" (pieces: List<Piece>) {
  _ = listed_folders(pieces.map(piece => piece.text).join(""))
}

test "a word has the line that it's on" {
  expect listed_folders("<%\n'a' %>\n<?php glob(\n'b', 'c.d', 'e/f', \"$g\", '-') ?>") == [
    Mention { kind: :folder_name, text: "b", line: 4 },
    Mention { kind: :folder_name, text: "a", line: 2 },
  ]
}
