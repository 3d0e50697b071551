// Finds the strings, the includes and the listed folders in a page's server code.
import ./clues
import ./code_blocks
import ./mention { Include, Lines, Mention }
import ./script
import ./server_tokens { Reader, Token }

// The plain words among the code's strings, if it lists a folder anywhere.
pub fn listed_folders(page: Str) -> List<Mention> {
  var words = List<Mention>(), lines = Lines(page.bytes, 1), has_listing = false
  each_token(page, (token, after) => match token {
    :word(name) => if lists_folder(name) and after.peek() is some(:mark('(')) { has_listing = true }
    :string(text) => if clues.is_plain_word(text) {
      words.push(Mention { kind: :folder_name, text, line: lines.line_at(after.at) })
    }
    :heredoc(_) | :template | :mark(_) => {}
  })

  if has_listing { words } else { [] }
}

fn lists_folder(name: Str) -> Bool {
  ["scandir", "opendir", "glob", "DirectoryIterator"].any(call => call.equals_no_case_ascii(name))
}

// The files that the code includes by one string, alone or after the code's own folder.
pub fn includes(page: Str) -> List<Include> {
  var found = List<Include>(), lines = Lines(page.bytes, 1)
  each_token(page, (token, after) => {
    :word(word) = token else return
    if not is_include(word) { return }
    var reader = copy after
    is_from_own_folder = accept_own_folder(edit reader)
    name = read_name(edit reader) else return
    has_variable = page[reader.start] == '"' and name.has('$')
    if is_from_own_folder and has_variable { return }
    found.push(Include { name, quote: name, line: lines.line_at(reader.at), is_from_own_folder })
  })

  found
}

fn is_include(word: Str) -> Bool {
  ["include", "include_once", "require", "require_once"].any(
    call => call.equals_no_case_ascii(word)
  )
}

// Moves past `__DIR__ .` or `dirname(__FILE__) .`, if that comes next. It may be in brackets.
fn accept_own_folder(edit reader: Reader) -> Bool {
  var ahead = copy reader
  while ahead.accept("(") or ahead.accept(`\`) {}
  is_folder =
    ahead.accept("__DIR__") or ["dirname", "(", "__FILE__", ")"].all(token => ahead.accept(token))
  while ahead.accept(")") {}
  if not (is_folder and ahead.accept(".")) { return false }
  reader.at = ahead.at
  true
}

// Reads a string that isn't added to. It may be in brackets, or follow file= as it does in JSP.
fn read_name(edit reader: Reader) -> Text? {
  loop {
    match try reader.next() {
      :mark('(' | '=') | :word("file") => {}
      :string(name) => return if is_added_to(reader) { none } else { Text(name) }
      else => return none
    }
  }
}

fn is_added_to(after: Reader) -> Bool { after.peek() is some(:mark('.' | '+')) }

// What the code's strings might name, if each block is taken for JavaScript.
pub fn as_scripts(page: Str) -> List<Mention> {
  var found = List<Mention>(), lines = Lines(page.bytes, 1)
  code_blocks.each_loose_block(page, (code, at) => {
    found.append(script.scan(code, lines.line_at(at)))
  })

  found
}

// What the code's strings might name. A script's scanner would lose its place in a # comment, a
// heredoc or a long string, so it's given each block with those rewritten.
pub fn strings(page: Str) -> List<Mention> {
  var found = List<Mention>(), lines = Lines(page.bytes, 1)
  code_blocks.each_block(page, (edit reader) => {
    first_line = lines.line_at(reader.at)
    var code = List<u8>(), end = reader.at
    while reader.next() is some(token) {
      code.extend(blank_for(page.bytes[end..reader.start]))
      end = reader.at
      :string(text) | :heredoc(text) = token else {
        code.extend(page.bytes[reader.start..end])
        continue
      }

      written = page[reader.start..end]
      code.extend(as_script_string(text) + "\n".repeat(written.count("\n")))

      // Its later lines are often markup or a script, with strings of their own.
      if written.cut('\n').1 is some(rest) {
        found.append(script.scan(rest, lines.line_at(reader.start) + 1))
      }
    }

    found.append(script.scan(code.utf8_lossy(), first_line))
  })

  found.filter(mention => mention.kind != :address)  // A server has no such imports.
}

// Stands for spaces and comments, and keeps the lines where they were.
fn blank_for(gap: [u8]) -> Text {
  if gap.is_empty() { "" } else { " " + "\n".repeat(gap.count(c => c == '\n')) }
}

// Writes a string on one line, between double quotes. Its own escapes stay.
fn as_script_string(text: Str) -> Text {
  unescaped = text.replace(`\\`, `\x5c`).replace(`\"`, `"`).replace("\\\n", "\n")
  `"` + unescaped.replace(`"`, `\"`).replace("\n", `\x0a`) + `"`
}

// Visits each token of each block, with a reader of those after it.
fn each_token(page: Str, visit: fn(Token, Reader)) {
  code_blocks.each_block(page, (edit reader) => {
    while reader.next() is some(token) { visit(token, reader) }
  })
}
