// Reads a page's server code, between <? and ?> or <% and %>. It has its own tokens, since PHP has
// # comments, heredocs and long strings, and a script doesn't.
import ./clues
import ./mention { Include, Lines, Mention }
import ./php
import ./script

// The plain words among the code's strings, if it lists a folder anywhere.
pub fn listed_folders(page: Str) -> List<Mention> {
  var words = List<Mention>(), lines = Lines(page.bytes, 1), has_listing = false
  each_token(page, (token, after) => match token {
    :word(name) => if lists_folder(name) and after.peek() is some(:mark('(')) { has_listing = true }
    :string(text) => if clues.is_plain_word(text) {
      words.push(Mention { kind: :folder_name, text, line: lines.line_at(after.at) })
    }
    :heredoc | :mark(_) => {}
  })

  if has_listing { words } else { [] }
}

fn lists_folder(name: Str) -> Bool {
  ["scandir", "opendir", "glob", "DirectoryIterator"].any(call => call.equals_no_case_ascii(name))
}

// The files that the code includes by a name that isn't computed.
pub fn includes(page: Str) -> List<Include> {
  var found = List<Include>(), lines = Lines(page.bytes, 1)
  each_token(page, (token, after) => {
    :word(word) = token else return
    if not is_include(word) { return }
    var reader = copy after
    name = reader.read_name() else return
    found.push(Include { name, quote: name, line: lines.line_at(reader.at) })
  })

  found
}

fn is_include(word: Str) -> Bool {
  ["include", "include_once", "require", "require_once"].any(
    call => call.equals_no_case_ascii(word)
  )
}

// Reads a string that isn't added to. It may be in brackets, or follow file= as it does in JSP.
fn Reader.read_name(edit self) -> Text? {
  loop {
    match try @next() {
      :mark('(' | '=') | :word("file") => {}
      :string(name) => return if @peek() is some(:mark('.' | '+')) { none } else { Text(name) }
      else => return none
    }
  }
}

// What the code after each heredoc mentions. A script's scanner takes a heredoc's text for code,
// and so may have lost its place there.
pub fn after_heredocs(page: Str) -> List<Mention> {
  if not page.contains("<<<") { return [] }
  var found = List<Mention>(), lines = Lines(page.bytes, 1)
  each_token(page, (token, after) => {
    if token is not :heredoc { return }
    var reader = copy after, end = after.at
    while reader.next() is some(next) and next is not :heredoc { end = reader.at }
    found.append(script.scan(page[after.at..end], lines.line_at(after.at)))
  })

  found
}

// Puts a mark for each block of code, and keeps the lines where they were.
pub fn replace_blocks(page: Str, mark: Str) -> Text {
  var markup = "", rest = page
  while rest.cut('<') is (before, some(after)) {
    is_in_tag_name = markup.ends_with("<") and before.bytes.all(c => c.is_letter() or c.is_digit())
    markup.add(before)
    size = block_size(after)
    if size == 0 {
      markup.add("<")
    } else {
      // The mark mustn't change a tag's name, and a tag whose name is all code needs one.
      if is_in_tag_name {
        markup.add(if before.is_empty() { "a " } else { " " })
      }

      markup.add(mark + "\n".repeat(after[..size].count("\n")))
    }

    rest = after[size..]
  }

  markup + rest
}

// How much of what follows a < is a block of code, with its closer.
fn block_size(after: Str) -> Size {
  rest = match after.bytes {
    ['?', 'x', 'm', 'l', ..] => after
    // An opener in a script's string isn't closed before the next one, as <%' a comment %> is.
    ['?', '"' | '\'', ..] if not after.cut_text("<?").0.contains("?>") => after
    ['%', '"' | '\'', ..] if not after.cut_text("<%").0.contains("%>") => after
    ['?', ..] => after[1 + php_size(after[1..])..].trim_prefix("?>")
    ['%', '-', '-', ..] => after.cut_text("--%>").1 else ""
    ['%', ..] => after[1..].cut_text("%>").1 else ""
    else => after
  }

  after.size - rest.size
}

// How much of a PHP block comes before the ?> that ends it, or all of it if none does.
pub fn php_size(block: Str) -> Size {
  var reader = Reader { source: block, at: 0, is_php: true }
  while reader.next() is not none {}
  reader.at
}

// A string is as it's written, without its quotes.
type Token = word(Str) | string(Str) | heredoc | mark(u8)

// A place in a block of code. `source` is the page from its start, and ends with the block unless
// that's PHP, whose ?> may be in a string.
data Reader { source: Str, at: Size, is_php: Bool }

// Visits each token of each block, with a reader of those after it.
fn each_token(page: Str, visit: fn(Token, Reader)) {
  for is_php in [true, false] {
    var from: Size = 0
    while next_block(page, from, is_php) is some(block) {
      var reader = copy block
      while reader.next() is some(token) { visit(token, reader) }
      from = reader.at
    }
  }
}

fn next_block(page: Str, from: Size, is_php: Bool) -> Reader? {
  from page

  var rest = page[from..]
  loop {
    rest = try rest.cut_text(if is_php { "<?" } else { "<%" }).1
    at = page.size - rest.size
    if rest.get(0) is some('"' | '\'') { continue }  // It's in a script's string.
    if is_php { return Reader { source: page, at, is_php } }
    if not rest.starts_with("--") {
      return Reader { source: page[..at + rest.cut_text("%>").0.size], at, is_php }
    }

    rest = try rest.cut_text("--%>").1  // It's a comment.
  }
}

const word_bytes = ascii_set_where(c => c.is_letter() or c.is_digit() or c is '_' | '$')
const line_ends = ascii_set("\r\n")

// Returns none at the end of the block.
fn Reader.next(edit self) -> Token? {
  loop {
    start = @at
    rest = @source.bytes[start..]
    match rest {
      [] => return none
      ['?', '>', ..] if @is_php => return none
      ['#', ..] | ['/', '/', ..] => @at += line_comment_size(rest)
      ['/', '*', ..] => @at += if rest[2..].find_bytes("*/") is some(size) {
        size + 4
      } else {
        rest.size
      }
      ['<', '<', '<', ..] if @is_php => {
        @at += heredoc_size(@source[start..])
        return :heredoc
      }
      ['"' | '\'', ..] => {
        // Elsewhere a string ends with its line, as does a comment that begins with ' in VBScript.
        size = php.string_size(rest)
        @at += if @is_php { size } else { rest[..size].find_in_or_end(line_ends) }
        if @at > start + 1 and @source[@at - 1] == rest[0] {
          return :string(@source[start + 1..@at - 1])
        }
      }
      [c, ..] if word_bytes.has(c) => {
        @at += rest.skip(0, word_bytes)
        return :word(@source[start..@at])
      }
      [c, ..] => {
        @at += 1
        if not c.is_space() { return :mark(c) }
      }
    }
  }
}

fn Reader.peek(self) -> Token? {
  var ahead = copy self
  ahead.next()
}

fn line_comment_size(code: [u8]) -> Size {
  for at, c in code {
    if line_ends.has(c) or code[at..].starts_with("?>") { return at }
  }

  code.size
}

const before_label = ascii_set(" \t\"'")

// A heredoc goes from <<<END to the next line that begins with that word.
fn heredoc_size(code: Str) -> Size {
  var rest = code["<<<".size..].trim_start_chars(before_label)
  label = first_word(rest)
  if label.is_empty() { return "<<<".size }
  while rest.cut_in(line_ends).1 is some(line) {
    rest = line.trim_start()
    if first_word(rest) == label { return code.size - rest.size + label.size }
  }

  code.size
}

fn first_word(text: Str) -> Str { text[..text.bytes.skip(0, word_bytes)] }
