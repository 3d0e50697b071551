// Finds the references in a style sheet, or in an element's style attribute.
import ./mention { Lines, Mention }

const spaces = ascii_set(" \t\r\n\u{c}")
const name_bytes = ascii_set_where(c => c.is_letter() or c.is_digit() or c is '-' | '_' | '@')

pub fn scan(source: Str, first_line: Int) -> List<Mention> {
  css = source.bytes
  var found = List<Mention>(), lines = Lines(css, first_line), at: Size = 0
  var name = "", functions = List<Text>()  // the name just read, and the calls that are open
  while at < css.size {
    start = at
    c = css[at]
    if css[at..].starts_with("/*") {
      at = if css[at + 2..].find_bytes("*/") is some(size) { at + size + 4 } else { css.size }
    } else if spaces.has(c) {
      at += 1
    } else if name_bytes.has(c) {
      at = css.skip(at, name_bytes)
      name = source[start..at].lower_ascii()
    } else if c is '"' | '\'' {
      at += 1
      text = read_until(css, edit at, c)
      if name == "@import" or (functions.last() is some(inner) and takes_address(inner)) {
        found.push(Mention { kind: :address, text, line: lines.line_at(start) })
      } else if text.has('.') {
        // Old filters have src='a.png', and a script can read a custom property.
        found.push(Mention { kind: :text, text, line: lines.line_at(start) })
      }

      name.clear()
    } else if c == '(' and name == "url" and not is_quote_next(css, at + 1) {
      at = css.skip(at + 1, spaces)
      text = read_until(css, edit at, ')')
      found.push(Mention { kind: :address, text: text.trim(), line: lines.line_at(start) })
      name.clear()
    } else {
      if c == '(' { functions.push(name) }
      if c == ')' { _ = functions.pop() }
      name.clear()
      at = min(at + if c == '\\' { 2 } else { 1 }, css.size)
    }
  }

  found
}

// The encoding that a style sheet declares, which it can only do in exactly this way.
pub fn charset(css: [u8]) -> Str? { (try css.strip_prefix(`@charset "`)).cut('"').0.utf8() }

// Whether a string that's directly inside this function is an address.
fn takes_address(function: Str) -> Bool {
  function is "url" | "src" | "image" or function.ends_with("image-set")
}

fn is_quote_next(css: [u8], at: Size) -> Bool { css.get(css.skip(at, spaces)) is some('"' | '\'') }

// Reads text with escapes in it, and passes the byte that closes it. As in a browser, a string
// that's left open ends with its line, so that one mistake doesn't hide the rest of the sheet.
fn read_until(css: [u8], edit at: Size, closer: u8) -> Text {
  var text = List<u8>()
  while css.get(at) is some(c) {
    at += 1
    if c == closer or (c == '\n' and closer != ')') { break }
    if c == '\\' { read_escape(css, edit at, edit text) } else { text.push(c) }
  }

  text.utf8_lossy()
}

// Reads what follows a backslash: a character, its code in hex, or a line break that's ignored.
fn read_escape(css: [u8], edit at: Size, edit text: List<u8>) {
  var code = 0, digits = 0
  while digits < 6 and css.get(at)?.to_digit(16) is some(digit) {
    code = code * 16 + digit
    digits += 1
    at += 1
  }

  if digits > 0 { text.extend("{Char.of(u32(code)) else '\u{fffd}'}") }
  if css[at..].starts_with("\r\n") { at += 1 }
  next = css.get(at) else return
  if digits > 0 and not spaces.has(next) { return }
  if digits == 0 and next != '\n' { text.push(next) }
  at += 1
}
