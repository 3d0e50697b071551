// Reads the insides of JavaScript's strings, templates, comments and regular expressions.

pub const spaces = ascii_set(" \t\r\n\u{b}\u{c}")
const line_ends = ascii_set("\r\n")

// Where the next token begins, after any spaces and comments.
pub fn next_token(code: [u8], from: Size) -> Size {
  var at = from
  loop {
    at = code.skip(at, spaces)
    rest = code[at..]
    match rest {
      ['/', '/', ..] => at += rest.find_in_or_end(line_ends)
      ['/', '*', ..] => at += (rest[2..].find_bytes("*/") else return code.size) + 4
      else => return at
    }
  }
}

// Moves past the next token if it's this one.
pub fn accept(code: [u8], edit at: Size, token: Str) -> Bool {
  start = next_token(code, at)
  if not code[start..].starts_with(token) { return false }
  at = start + token.size
  true
}

// Reads a string with nothing unknown in it, or several that are added together.
pub fn read_plain_string(code: [u8], edit at: Size) -> Text? {
  var text = ""
  loop {
    at = next_token(code, at)
    quote = try code.get(at)
    if quote is not '"' | '\'' | '`' { return none }
    at += 1
    quoted = read_quoted(code, edit at, quote)
    if quoted.has_substitution_next { return none }
    text.add(quoted.text)
    if not accept(code, edit at, "+") { return text }
  }
}

pub data Quoted { text: Text, has_substitution_next: Bool = false }

// Reads from just after an opening quote to just after the closing one, or in a template, to just
// after a ${. Any other string that's left open ends with its line.
pub fn read_quoted(code: [u8], edit at: Size, quote: u8) -> Quoted {
  var text = List<u8>()
  while code.get(at) is some(c) {
    at += 1
    if c == quote or (c == '\n' and quote != '`') { break }
    if c == '$' and quote == '`' and code.get(at) == '{' {
      at += 1
      return Quoted { text: text.utf8_lossy(), has_substitution_next: true }
    }

    if c == '\\' { read_escape(code, edit at, edit text) } else { text.push(c) }
  }

  Quoted { text: text.utf8_lossy() }
}

fn read_escape(code: [u8], edit at: Size, edit text: List<u8>) {
  if read_code_point(code, edit at) is some(point) {
    text.extend("{Char.of(u32(point)) else '\u{fffd}'}")
    return
  }

  if code[at..].starts_with("\r\n") { at += 1 }
  c = code.get(at) else return
  at += 1
  if c is 'n' | 'r' | 't' { text.push(' ') } else if c is not '\n' | '\r' { text.push(c) }
}

// Reads an escape such as x41, u0041 or u{41}, or the two that make a surrogate pair.
fn read_code_point(code: [u8], edit at: Size) -> Int? {
  rest = code[at..]
  (digits, size) = match rest {
    ['x', ..] => (try rest.slice(1, 3), 3)
    ['u', '{', ..] => {
      end = try rest.first_items(9).find('}')
      (rest[2..end], end + 1)
    }
    ['u', ..] => (try rest.slice(1, 5), 5)
    else => return none
  }

  point = try digits.parse_digits(16)
  at += size
  if point is 0xd800..=0xdbff
      and code[at..].starts_with(`\u`)
      and code.slice(at + 2, at + 6)?.parse_digits(16) is some(low)
      and low is 0xdc00..=0xdfff {
    at += 6
    return 0x10000 + (point - 0xd800) * 0x400 + (low - 0xdc00)
  }

  point
}

// Moves from just after a slash to just after the one that ends the regular expression. If the line
// ends first, it stops there and returns false.
pub fn ends_regex(code: [u8], edit at: Size) -> Bool {
  var is_in_class = false
  while code.get(at) is some(c) and c != '\n' {
    at += 1
    match c {
      '\\' => at = min(at + 1, code.size)
      '[' => is_in_class = true
      ']' => is_in_class = false
      '/' if not is_in_class => return true
      else => {}
    }
  }

  false
}
