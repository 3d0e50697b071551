// An unknown is a value that a script or a server only works out as it runs. How it's spelled
// depends on how far the text has come:
//
// - In a page, it's a template's own placeholder, such as {{ name }} or <?= $name ?>.
// - In markup whose server code was taken out, it's `code_mark`, which is a placeholder too.
// - In a string that script.stet has read, it's `ellipsis`, as in img/….png.
// - In a clue, each of those has become a *, which the index of paths matches with any text.
// - In a heading, it's as the mention has it. If that quotes a clue, a * is `ellipsis` again.

pub const ellipsis = "…"
pub const code_mark = "\{\{…}}"

// Spells a mention's unknowns as a clue does.
pub fn as_stars(text: Str) -> Text {
  mark_placeholders(without_stars(text).replace(ellipsis, "*"))
}

// Spells a clue's unknowns as a heading does.
pub fn as_ellipses(clue: Str) -> Text { clue.replace("*", ellipsis) }

// A text's own stars aren't unknowns. They belong to regular expressions and media types, and would
// match every path. The index has no way to escape one, so each becomes a space, which ends a word.
pub fn without_stars(text: Str) -> Text { text.replace("*", " ") }

const name_bytes = ascii_set_where(c => c.is_letter() or c.is_digit() or c is '_' | '.' | '$')
const variable_bytes = ascii_set_where(c => c.is_letter() or c.is_digit() or c == '_')

// Puts a * for each place that a template fills in, such as {name}, {{ name }}, <?= f() ?>, $name
// or %s.
fn mark_placeholders(text: Str) -> Text {
  var marked = List<u8>(), rest = text.bytes
  while rest.first() is some(c) {
    size = placeholder_size(rest)
    marked.push(if size is none { c } else { '*' })
    rest = rest[size else 1..]
  }

  marked.utf8_lossy()
}

const tag_brackets: List<(Text, Text)> = [
  ("\{\{", "}}"),
  ("\{%", "%}"),
  ("<?", "?>"),
  ("<%", "%>"),
  ("$\{", "}"),
  ("\{$", "}"),
]

// A tag's end is only looked for this far ahead, so that unclosed ones don't take quadratic time.
const max_tag_bytes = 256

fn placeholder_size(text: [u8]) -> Int? {
  if text.first() is not some('{' | '<' | '$' | '%') { return none }
  for (opener, closer) in tag_brackets {
    if text.starts_with(opener) {
      return try text.first_items(max_tag_bytes).find_bytes(closer) + closer.size
    }
  }

  match text {
    ['{', ..] => {
      end = text.skip(1, name_bytes)
      if end > 1 and text.get(end) == '}' { end + 1 } else { none }
    }
    ['$', c, ..] if variable_bytes.has(c) => variable_size(text)
    ['%', 's', ..] => 2
    ['%', '0', '1'..='9', 'd', ..] => 4
    ['%', 'd', ..] if text.get(2)?.to_digit(16) is none => 2  // %d0 is an escape in an address.
    else => none
  }
}

// In PHP's strings, a variable may go on with one property or index, as $row->id and $row[id] do.
fn variable_size(text: [u8]) -> Int {
  end = text.skip(1, variable_bytes)
  match text[end..] {
    ['-', '>', ..] => text.skip(end + 2, variable_bytes)
    ['[', ..] => end + 1 + (text[end..].first_items(max_tag_bytes).find(']') else return end)
    else => end
  }
}

pub fn has_placeholder(text: Str) -> Bool { mark_placeholders(text) != text }
