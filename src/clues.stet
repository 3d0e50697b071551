// Picks out the parts of a string that could be paths. A script's string may be a path, part of
// one, or a piece of markup with several in it. A clue is such a part, in which a * stands
// for any text.

import ./address { path_ends }
import ./unknowns { ellipsis, has_placeholder }

const quotes = ascii_set("\"'`")
const separators = ascii_set(" \t\r\n\"'`<>()[]\{},;|=?#&")

// The clues in a string that a script could use whole, or join to others.
pub fn in_string(text: Str) -> List<Text> {
  marked = mark_unknowns(text)
  var found = Set.of(in_text(text))

  // A plain word such as "logo" is only a clue if it's the whole string.
  whole = trimmed(marked)
  if not whole.has('*') and has_name(whole) { found.add(whole) }
  for phrase in [marked[..]] + marked.split_in(quotes) {
    add_path(edit found, open_ended(trimmed(phrase)))
  }

  for word in marked.split_in(separators) {
    add_path(edit found, if word.ends_with("/") { "{word}*" } else { word.trim_end_chars(".") })
  }

  for clue in found.keys() {
    for path in paths_from_unknowns(clue) { add_path(edit found, path) }
  }

  found.keys()
}

// Whether a text is JSON, or code with an escape in it. In other text, quotes may just be prose.
pub fn has_own_strings(text: Str) -> Bool { text.get(0) is some('{' | '[' | '"') or text.has('\\') }

const path_marks = ascii_set("/\\.*\r\n")

// Whether a string could be a folder's name, and has nothing that makes a path or a pattern of it.
pub fn is_plain_word(text: Str) -> Bool {
  text.bytes.find_in(path_marks) is none and has_name(text) and not has_placeholder(text)
}

// The clues in a plain word with a slash after it. A name such as "my photos" is only taken whole.
pub fn in_folder_name(word: Str) -> List<Text> {
  if is_one_word(word) { in_string("{word}/") } else { ["{word.trim()}/*"] }
}

// The clues in what a loader's string gives to its plugins, as "text!./a.html!strip" does. A file's
// own name may have a ! in it too.
pub fn in_plugin_arguments(text: Str) -> List<Text> {
  marked = mark_unknowns(text)
  var found = Set<Text>(), rest = marked[..]
  while rest.cut('!').1 is some(after) {
    for argument in [after.cut('!').0, after.first_bytes(max_name_bytes)] {
      var path = trimmed(argument)
      while (path.strip_prefix("./") else path.strip_prefix("../")) is some(end) { path = end }

      // Unlike a plain word elsewhere, this one may be a style sheet's name or a script's.
      found.add(if path.has('/') { Text(path) } else { "*/{path}" })
    }

    rest = after
  }

  found.keys()
}

pub fn is_one_word(text: Str) -> Bool { text.bytes.find_in(separators) is none }

// The host and the path of a full address.
pub fn after_scheme(text: Str) -> Str? {
  (scheme, some(remote)) = text.cut_text("//") else return none
  if scheme.is_empty() or (scheme.ends_with(":") and not scheme.has('/')) { remote } else { none }
}

// The same, if the address begins as location.protocol + "//" does.
pub fn after_unknown_scheme(text: Str) -> Str? {
  (scheme, some(remote)) = text.cut_text("//") else return none
  is_unknown = scheme.ends_with("*") or scheme.ends_with(ellipsis)
  if is_unknown and not scheme.has('/') { remote } else { none }
}

const max_host_bytes = 255

// The path may begin inside what's unknown, as in "https://example.com" + path + ".jpg".
fn paths_from_unknowns(clue: Str) -> List<Str> {
  rest =
    after_scheme(clue) else after_unknown_scheme(clue) else clue.strip_prefix("..") else return []
  var paths = List<Str>()
  for at, c in rest.cut('/').0.first_bytes(max_host_bytes).bytes {
    if c == '*' { paths.push(rest[at..]) }
  }

  paths
}

// "</a>" isn't a path.
fn mark_unknowns(text: Str) -> Text { unknowns.as_stars(text).replace("</", "<") }

// The end of a string such as "../img/slide", on either side of its last slash. The folder's name
// is at the end of `before`. In a sum such as "img/slide" + n + ".jpg", `name` goes on past its
// start.
pub data PathStart { before: Text, name: Text }

// None unless the string's last slash is followed by the start of a name, with no dot in it.
pub fn path_start(text: Str) -> PathStart? {
  if not text.has('/') { return none }
  marked = mark_unknowns(text)
  (folders, some(name)) = marked.cut_last('/') else return none
  start = name.cut('*').0
  if start.is_empty() or start.has('.') { return none }
  PathStart { before: folders.cut_last('/').1 else folders, name }
}

// Leaves out the words before the folder's name.
pub fn PathStart.shortened(self) -> Text {
  "{names_at_end(@before).last() else panic("it has the whole end")}/{@name}"
}

// No file system has longer names, and trying every end of a long text would take quadratic time.
const max_name_bytes = 1024

// The names that a text might end with, as `<img src=my pics` does with "my pics" and "pics".
pub fn names_at_end(text: Str) -> List<Str> {
  end = text.last_bytes(max_name_bytes)
  var names: List<Str> = [end]
  for at, c in end.bytes {
    if separators.has(c) or c == '*' { names.push(end[at + 1..]) }
  }

  names
}

// The clues in text that isn't code, which are only the names that are written out in full.
pub fn in_text(text: Str) -> List<Text> {
  var found = Set<Text>()
  for part in [text] + text.split_in(quotes) + text.split_in(separators) {
    name = trimmed(part).trim_end_chars(sentence_ends)
    if is_file_name(name) and not name.contains(ellipsis) { found.add(name) }
  }

  found.keys()
}

// The names in a text that have spaces or punctuation in them, as "my photo (1).jpg" does. Each is
// read backward from its extension, for as long as `is_end` says that some path ends that way.
pub fn across_separators(text: Str, is_end: fn(Str) -> Bool) -> List<Str> {
  var names = List<Str>(), word_start = 0
  for word in text.split_in(separators) {
    end = word_start + word.trim_end_chars(sentence_ends).size
    var start = word_start
    word_start += word.size + 1
    if not text[start..end].has('.') { continue }
    while start > 0 and is_end(text[start..end]) {
      start = (text.bytes[..start - 1].find_last_where(c => separators.has(c)) else -1) + 1
      names.push(text[start..end])
    }
  }

  names
}

const sentence_ends = ascii_set(".:!")

fn trimmed(path: Str) -> Str { path.cut_in(path_ends).0.trim() }

// Whether this ends with an extension, and has no part that's unknown.
pub fn is_file_name(path: Str) -> Bool {
  (stem, some(extension)) = path.cut_last('.') else return false
  not (stem.is_empty() or extension.is_empty() or path.has('*'))
    and extension.bytes.all(c => c.is_letter() or c.is_digit())
}

// The same for a clue, whose stars may stand for letters.
pub fn may_be_file_name(clue: Str) -> Bool { is_file_name(clue.replace("*", "x")) }

// Without a letter or a digit, as in "/" or a + "." + b, a string says nothing about any one file.
pub fn has_name(path: Str) -> Bool {
  path.bytes.any(c => c.is_letter() or c.is_digit() or c >= 128)
}

// A string such as "img/icon-" or "_hover.png" is likely to be joined to another somewhere else.
fn open_ended(path: Str) -> Text {
  is_suffix = path.get(0) is some('-' | '_' | '@' | '.')
    and not (path.starts_with("./") or path.starts_with("../"))
  is_prefix = path.bytes.last() is some('-' | '_' | '/' | '.')
  (if is_suffix { "*" } else { "" }) + path + (if is_prefix { "*" } else { "" })
}

// It takes some punctuation to make a path, or count + "s" would name every .js and .css file.
fn add_path(edit found: Set<Text>, path: Str) {
  is_path = ["/", ".", "*-", "*_", "*@", "-*", "_*"].any(mark => path.contains(mark))
  if not is_path or not has_name(path) { return }
  found.add(path)
  if not path.has('/') { return }

  // "img/flags" may be a folder, and what's unknown in base + "img/a.png" may end with a slash.
  if not path.ends_with("*") and not may_be_file_name(path) { found.add("{path}/*") }
  if path.strip_prefix("*") is some(rest) and not rest.starts_with("/") { found.add("*/{rest}") }
}
