// Finds the PHP blocks that go on past their first ?>, because it's in a string or a comment, as in
// echo '<?xml version="1.0"?>'. This only adds to what is found by ending each block at its first
// ?>.
import ./mention { Lines, Mention }
import ./script
import ./server_code

pub fn scan_long_blocks(text: Str) -> List<Mention> {
  var found = List<Mention>(), lines = Lines(text.bytes, 1), rest = text
  while rest.cut_text("<?").1 is some(block) {
    size = server_code.php_size(block)
    if block[..size].contains("?>") {
      found.append(script.scan(block[..size], lines.line_at(text.size - block.size)))
    }

    rest = block[size..]
  }

  found
}

// `code` begins with the string's opening quote. Unlike a script's, it may have several lines.
pub fn string_size(code: [u8]) -> Size {
  var at: Size = 1
  while code.get(at) is some(c) {
    if c == code[0] { return at + 1 }
    at += if c == '\\' { 2 } else { 1 }
  }

  code.size
}

test "any text can be scanned" (text: Text) { _ = scan_long_blocks("<?'?>{text}") }
