// Reads a server's code as tokens. A script's scanner won't do, since PHP has # comments, heredocs
// and long strings.

// A string is as it's written, without its quotes, and a heredoc is without its first and last
// lines. A template is between backticks, as is a command in PHP.
pub type Token = word(Str) | string(Str) | heredoc(Str) | template | mark(u8)

// A place in a block of code. `source` is the page from its start, and ends with the block unless
// that's PHP, whose ?> may be in a string. `start` is where the last token began.
pub data Reader { source: Str, at: Size, is_php: Bool, start: Size = 0 }

const word_bytes = ascii_set_where(c => c.is_letter() or c.is_digit() or c is '_' | '$')
const line_ends = ascii_set("\r\n")

// Returns none at the end of the block.
pub fn Reader.next(edit self) -> Token? {
  loop {
    @start = @at
    rest = @source.bytes[@start..]
    match rest {
      [] => return none
      ['?', '>', ..] if @is_php => return none
      ['#', ..] | ['/', '/', ..] => @at += line_comment_size(rest)
      ['/', '*', ..] => @at += if rest[2..].find_bytes("*/") is some(size) {
        size + 4
      } else {
        rest.size
      }
      ['<', '<', '<', ..] if @is_php => {
        @at += heredoc_size(@source[@start..])
        body = @source[@start..@at].cut_last('\n').0.cut('\n').1
        return :heredoc(body else "")
      }
      ['`', ..] => {
        @at += string_size(rest, has_values: false)
        return :template
      }
      ['"' | '\'', ..] => {
        // Elsewhere a string ends with its line, as does a comment that begins with ' in VBScript.
        size = string_size(rest, has_values: @is_php and rest[0] == '"')
        @at += if @is_php { size } else { rest[..size].find_in_or_end(line_ends) }
        if @at > @start + 1 and @source[@at - 1] == rest[0] {
          return :string(@source[@start + 1..@at - 1])
        }
      }
      [c, ..] if word_bytes.has(c) => {
        @at += rest.skip(0, word_bytes)
        return :word(@source[@start..@at])
      }
      [c, ..] => {
        @at += 1
        if not c.is_space() { return :mark(c) }
      }
    }
  }
}

pub fn Reader.peek(self) -> Token? {
  var ahead = copy self
  ahead.next()
}

// Moves past the next token if it's this one, in any case.
pub fn Reader.accept(edit self, token: Str) -> Bool {
  var ahead = copy self
  if ahead.next() is none { return false }
  if not @source.bytes[ahead.start..ahead.at].equals_no_case_ascii(token) { return false }
  @at = ahead.at
  true
}

// `code` begins with the string's opening quote. Unlike a script's, it may have several lines. If
// it `has_values`, those may have quotes of their own, as in "{$row["id"]}".
fn string_size(code: [u8], has_values: Bool) -> Size {
  var at: Size = 1
  while code.get(at) is some(c) {
    if c == code[0] { return at + 1 }
    at += match code[at..] {
      ['\\', ..] => 2
      ['{', '$', ..] if has_values => code[at..].find_or_end('}')
      else => 1
    }
  }

  code.size
}

fn line_comment_size(code: [u8]) -> Size {
  for at, c in code {
    if line_ends.has(c) or code[at..].starts_with("?>") { return at }
  }

  code.size
}

const before_label = ascii_set(" \t\"'")

// A heredoc goes from <<<END to the next line that begins with that word.
fn heredoc_size(code: Str) -> Size {
  var rest = code["<<<".size..].trim_start_chars(before_label)
  label = first_word(rest)
  if label.is_empty() { return "<<<".size }
  while rest.cut_in(line_ends).1 is some(line) {
    rest = line.trim_start()
    if first_word(rest) == label { return code.size - rest.size + label.size }
  }

  code.size
}

fn first_word(text: Str) -> Str { text[..text.bytes.skip(0, word_bytes)] }
