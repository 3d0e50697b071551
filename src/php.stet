// Finds the PHP blocks that go on past their first ?>, because it's in a string or a comment, as in
// echo '<?xml version="1.0"?>'. A stray quote in a heredoc can mislead this, so it only adds to
// what is found by ending each block at its first ?>.
import ./mention { Lines, Mention }
import ./script

pub fn scan_long_blocks(text: Str) -> List<Mention> {
  var found = List<Mention>(), lines = Lines(text.bytes, 1), rest = text
  while rest.cut_text("<?").1 is some(block) {
    size = code_size(block.bytes)
    if block[..size].contains("?>") {
      found.append(script.scan(block[..size], lines.line_at(text.size - block.size)))
    }

    rest = block[size..]
  }

  found
}

// How much of a block comes before the ?> that ends it, or all of it if none does.
pub fn code_size(block: [u8]) -> Size {
  var at: Size = 0, is_in_line_comment = false
  loop {
    rest = block[at..]
    match rest {
      [] | ['?', '>', ..] => return at
      [c, ..] if is_in_line_comment => {
        is_in_line_comment = c is not '\r' | '\n'
        at += 1
      }
      ['#', ..] | ['/', '/', ..] => is_in_line_comment = true
      ['/', '*', ..] => at += (rest[2..].find_bytes("*/") else return block.size) + 4
      ['"' | '\'', ..] => at += string_size(rest)
      else => at += 1
    }
  }
}

// `code` begins with the string's opening quote. Unlike a script's, it may have several lines.
pub fn string_size(code: [u8]) -> Size {
  var at: Size = 1
  while code.get(at) is some(c) {
    if c == code[0] { return at + 1 }
    at += if c == '\\' { 2 } else { 1 }
  }

  code.size
}

test "a block ends at the first ?> that isn't in a string or between /* and */" {
  code = each("", `f('?>', "?>")`, `'\'?>\\'`, "'\n?>'", "/* ?> */", "// it's", "# it's\n'?>'")
  expect code_size("{code}?> it's ?>".bytes) == code.size
}

test "any text can be scanned" (text: Text) { _ = scan_long_blocks("<?'?>{text}") }
