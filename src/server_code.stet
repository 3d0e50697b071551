// Reads a page's server code, between <? and ?> or <% and %>. It has its own tokens, since PHP has
// # comments, heredocs and long strings, and a script doesn't.
import ./clues
import ./mention { Include, Lines, Mention }
import ./script

// The plain words among the code's strings, if it lists a folder anywhere.
pub fn listed_folders(page: Str) -> List<Mention> {
  var words = List<Mention>(), lines = Lines(page.bytes, 1), has_listing = false
  each_token(page, (token, after) => match token {
    :word(name) => if lists_folder(name) and after.peek() is some(:mark('(')) { has_listing = true }
    :string(text) => if clues.is_plain_word(text) {
      words.push(Mention { kind: :folder_name, text, line: lines.line_at(after.at) })
    }
    :heredoc(_) | :template | :mark(_) => {}
  })

  if has_listing { words } else { [] }
}

fn lists_folder(name: Str) -> Bool {
  ["scandir", "opendir", "glob", "DirectoryIterator"].any(call => call.equals_no_case_ascii(name))
}

// The files that the code includes by one string, alone or after the code's own folder.
pub fn includes(page: Str) -> List<Include> {
  var found = List<Include>(), lines = Lines(page.bytes, 1)
  each_token(page, (token, after) => {
    :word(word) = token else return
    if not is_include(word) { return }
    var reader = copy after
    is_from_own_folder = reader.accept_own_folder()
    name = reader.read_name() else return
    has_variable = page[reader.start] == '"' and name.has('$')
    if is_from_own_folder and has_variable { return }
    found.push(Include { name, quote: name, line: lines.line_at(reader.at), is_from_own_folder })
  })

  found
}

fn is_include(word: Str) -> Bool {
  ["include", "include_once", "require", "require_once"].any(
    call => call.equals_no_case_ascii(word)
  )
}

// Moves past `__DIR__ .` or `dirname(__FILE__) .`, if that comes next. It may be in brackets.
fn Reader.accept_own_folder(edit self) -> Bool {
  var ahead = copy self
  while ahead.accept("(") or ahead.accept(`\`) {}
  is_folder =
    ahead.accept("__DIR__") or ["dirname", "(", "__FILE__", ")"].all(token => ahead.accept(token))
  while ahead.accept(")") {}
  if not (is_folder and ahead.accept(".")) { return false }
  @at = ahead.at
  true
}

// Moves past the next token if it's this one, in any case.
fn Reader.accept(edit self, token: Str) -> Bool {
  var ahead = copy self
  if ahead.next() is none { return false }
  if not @source.bytes[ahead.start..ahead.at].equals_no_case_ascii(token) { return false }
  @at = ahead.at
  true
}

// Reads a string that isn't added to. It may be in brackets, or follow file= as it does in JSP.
fn Reader.read_name(edit self) -> Text? {
  loop {
    match try @next() {
      :mark('(' | '=') | :word("file") => {}
      :string(name) => return if @peek() is some(:mark('.' | '+')) { none } else { Text(name) }
      else => return none
    }
  }
}

// What the code's strings might name. A script's scanner would lose its place in a # comment, a
// heredoc or a long string, so it's given each block with those rewritten.
pub fn strings(page: Str) -> List<Mention> {
  var found = List<Mention>(), lines = Lines(page.bytes, 1)
  each_block(page, (edit reader) => {
    first_line = lines.line_at(reader.at)
    var code = List<u8>(), end = reader.at
    while reader.next() is some(token) {
      code.extend(blank_for(page.bytes[end..reader.start]))
      end = reader.at
      :string(text) | :heredoc(text) = token else {
        code.extend(page.bytes[reader.start..end])
        continue
      }

      written = page[reader.start..end]
      code.extend(as_script_string(text) + "\n".repeat(written.count("\n")))

      // Its later lines are often markup or a script, with strings of their own.
      if written.cut('\n').1 is some(rest) {
        found.append(script.scan(rest, lines.line_at(reader.start) + 1))
      }
    }

    found.append(script.scan(code.utf8_lossy(), first_line))
  })

  found.filter(mention => mention.kind != :address)  // A server has no such imports.
}

// Stands for spaces and comments, and keeps the lines where they were.
fn blank_for(gap: [u8]) -> Text {
  if gap.is_empty() { "" } else { " " + "\n".repeat(gap.count(c => c == '\n')) }
}

// Writes a string on one line, between double quotes. Its own escapes stay.
fn as_script_string(text: Str) -> Text {
  unescaped = text.replace(`\\`, `\x5c`).replace(`\"`, `"`).replace("\\\n", "\n")
  `"` + unescaped.replace(`"`, `\"`).replace("\n", `\x0a`) + `"`
}

// Puts a mark for each block of code, and keeps the lines where they were.
pub fn replace_blocks(page: Str, mark: Str) -> Text {
  var markup = "", rest = page
  while rest.cut('<') is (before, some(after)) {
    is_in_tag_name = markup.ends_with("<") and before.bytes.all(c => c.is_letter() or c.is_digit())
    markup.add(before)
    size = block_size(after)
    if size == 0 {
      markup.add("<")
    } else {
      // The mark mustn't change a tag's name, and a tag whose name is all code needs one.
      if is_in_tag_name {
        markup.add(if before.is_empty() { "a " } else { " " })
      }

      markup.add(mark + "\n".repeat(after[..size].count("\n")))
    }

    rest = after[size..]
  }

  markup + rest
}

// Whether code begins with what follows a <.
fn opens_code(after: Str) -> Bool {
  match after.bytes {
    ['?', 'x', 'm', 'l', ..] => false
    // An opener in a script's string isn't closed before the next one, as <%' a comment %> is.
    ['?', '"' | '\'', ..] => after.cut_text("<?").0.contains("?>")
    ['%', '"' | '\'', ..] => after.cut_text("<%").0.contains("%>")
    ['?' | '%', ..] => true
    else => false
  }
}

// How much of what follows a < is a block of code, with its closer.
fn block_size(after: Str) -> Size {
  if not opens_code(after) { return 0 }
  rest = match after.bytes {
    ['?', ..] => after[1 + php_size(after[1..])..].trim_prefix("?>")
    ['%', '-', '-', ..] => after.cut_text("--%>").1 else ""
    else => after[1..].cut_text("%>").1 else ""
  }

  after.size - rest.size
}

// How much of a PHP block comes before the ?> that ends it, or all of it if none does.
fn php_size(block: Str) -> Size {
  var reader = Reader { source: block, at: 0, is_php: true }
  while reader.next() is not none {}
  reader.at
}

// A string is as it's written, without its quotes, and a heredoc is without its first and last
// lines. A template is between backticks, as is a command in PHP.
type Token = word(Str) | string(Str) | heredoc(Str) | template | mark(u8)

// A place in a block of code. `source` is the page from its start, and ends with the block unless
// that's PHP, whose ?> may be in a string. `start` is where the last token began.
data Reader { source: Str, at: Size, is_php: Bool, start: Size = 0 }

// Visits each token of each block, with a reader of those after it.
fn each_token(page: Str, visit: fn(Token, Reader)) {
  each_block(page, (edit reader) => {
    while reader.next() is some(token) { visit(token, reader) }
  })
}

// `read_all` has to read the block to its end, since the next one is looked for from there.
fn each_block(page: Str, read_all: fn(edit Reader)) {
  for is_php in [true, false] {
    var from: Size = 0
    while next_block(page, from, is_php) is some(block) {
      var reader = copy block
      read_all(edit reader)
      from = reader.at
    }
  }
}

fn next_block(page: Str, from: Size, is_php: Bool) -> Reader? {
  from page

  var rest = page[from..]
  loop {
    rest = try rest.cut_text(if is_php { "<?" } else { "<%" }).1
    at = page.size - rest.size
    if not opens_code(page[at - 1..]) { continue }
    if is_php { return Reader { source: page, at, is_php } }
    if not rest.starts_with("--") {
      return Reader { source: page[..at + rest.cut_text("%>").0.size], at, is_php }
    }

    rest = try rest.cut_text("--%>").1  // It's a comment.
  }
}

const word_bytes = ascii_set_where(c => c.is_letter() or c.is_digit() or c is '_' | '$')
const line_ends = ascii_set("\r\n")

// Returns none at the end of the block.
fn Reader.next(edit self) -> Token? {
  loop {
    @start = @at
    rest = @source.bytes[@start..]
    match rest {
      [] => return none
      ['?', '>', ..] if @is_php => return none
      ['#', ..] | ['/', '/', ..] => @at += line_comment_size(rest)
      ['/', '*', ..] => @at += if rest[2..].find_bytes("*/") is some(size) {
        size + 4
      } else {
        rest.size
      }
      ['<', '<', '<', ..] if @is_php => {
        @at += heredoc_size(@source[@start..])
        body = @source[@start..@at].cut_last('\n').0.cut('\n').1
        return :heredoc(body else "")
      }
      ['`', ..] => {
        @at += string_size(rest, has_values: false)
        return :template
      }
      ['"' | '\'', ..] => {
        // Elsewhere a string ends with its line, as does a comment that begins with ' in VBScript.
        size = string_size(rest, has_values: @is_php and rest[0] == '"')
        @at += if @is_php { size } else { rest[..size].find_in_or_end(line_ends) }
        if @at > @start + 1 and @source[@at - 1] == rest[0] {
          return :string(@source[@start + 1..@at - 1])
        }
      }
      [c, ..] if word_bytes.has(c) => {
        @at += rest.skip(0, word_bytes)
        return :word(@source[@start..@at])
      }
      [c, ..] => {
        @at += 1
        if not c.is_space() { return :mark(c) }
      }
    }
  }
}

fn Reader.peek(self) -> Token? {
  var ahead = copy self
  ahead.next()
}

// `code` begins with the string's opening quote. Unlike a script's, it may have several lines. If
// it `has_values`, those may have quotes of their own, as in "{$row["id"]}".
fn string_size(code: [u8], has_values: Bool) -> Size {
  var at: Size = 1
  while code.get(at) is some(c) {
    if c == code[0] { return at + 1 }
    at += match code[at..] {
      ['\\', ..] => 2
      ['{', '$', ..] if has_values => code[at..].find_or_end('}')
      else => 1
    }
  }

  code.size
}

fn line_comment_size(code: [u8]) -> Size {
  for at, c in code {
    if line_ends.has(c) or code[at..].starts_with("?>") { return at }
  }

  code.size
}

const before_label = ascii_set(" \t\"'")

// A heredoc goes from <<<END to the next line that begins with that word.
fn heredoc_size(code: Str) -> Size {
  var rest = code["<<<".size..].trim_start_chars(before_label)
  label = first_word(rest)
  if label.is_empty() { return "<<<".size }
  while rest.cut_in(line_ends).1 is some(line) {
    rest = line.trim_start()
    if first_word(rest) == label { return code.size - rest.size + label.size }
  }

  code.size
}

fn first_word(text: Str) -> Str { text[..text.bytes.skip(0, word_bytes)] }
