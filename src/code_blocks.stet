// Decides where a block of a server's code begins and ends in a page.
import ./server_tokens { Reader }

// Whether a page is sure to have code. A bare <? is more often XML's.
pub fn has_sure_opener(page: Str) -> Bool {
  ["<?php", "<?=", "<%"].any(opener => page.contains(opener))
}

pub fn has_php_opener(page: Str) -> Bool { page.contains(Syntax.php.opener) }

// JSP and a script's templates are written as ASP is.
table Syntax | opener: Str | closer: Str {
  php        | "<?"        | "?>"
  asp        | "<%"        | "%>"
}

// JSP's comment is between <%-- and this, and may have blocks inside it.
const comment_closer = "--%>"

// A block that's never closed goes on to the end of its page.
data Block { code: Reader, closer: Str }

// The block that begins with the < at `start`, if one does. It's tried on every tag.
inline fn block_at(page: Str, start: Size) -> Block? {
  syntax = try syntax_opened(page[start..])
  at = start + syntax.opener.size
  if syntax == :php {
    return Block { code: Reader { source: page, at, is_php: true }, closer: syntax.closer }
  }

  is_comment = page[at..].starts_with("--")
  closer = if is_comment { comment_closer } else { syntax.closer }
  end = at + page[at..].cut_text(closer).0.size
  code = Reader { source: page[..end], at: if is_comment { end } else { at }, is_php: false }
  Block { code, closer }
}

fn syntax_opened(text: Str) -> Syntax? {
  syntax: Syntax = match text.bytes {
    ['<', '?', 'x', 'm', 'l', ..] => return none
    ['<', '?', ..] => :php
    ['<', '%', ..] => :asp
    else => return none
  }

  // An opener in a script's string isn't closed before the next one, as <%' a comment %> is.
  code = text[syntax.opener.size..]
  is_in_string =
    code.get(0) is some('"' | '\'') and not code.cut_text(syntax.opener).0.contains(syntax.closer)
  if is_in_string { none } else { syntax }
}

// Where the page goes on after the block's closer. PHP's may be in a string, so what's left of its
// code has to be read to find it.
fn Block.end_in(edit self, page: Str) -> Size {
  while @code.is_php and @code.next() is not none {}
  code_end = if @code.is_php { @code.at } else { @code.source.size }
  page.size - page[code_end..].trim_prefix(@closer).size
}

// A server runs only one syntax, and it isn't known which, so each is looked for through the whole
// page, even inside the other's blocks. `read_all` has to read a block's code to its end, since the
// next one is looked for from there.
pub fn each_block(page: Str, read_all: fn(edit Reader)) {
  for syntax in Syntax.all {
    var at: Size = 0
    while page.bytes[at..].find_bytes(syntax.opener) is some(offset) {
      var block = block_at(page, at + offset) else {
        at += offset + syntax.opener.size
        continue
      }

      read_all(edit block.code)
      at = block.code.at
    }
  }
}

// Gives the text from every opener to the first closer after it, and where that text is. This
// follows none of the rules above, so that a stray quote in one block can't hide the next.
pub fn each_loose_block(page: Str, visit: fn(Str, Size)) {
  for syntax in Syntax.all {
    var rest = page
    while rest.cut_text(syntax.opener).1 is some(block) {
      (code, after) = block.cut_text(syntax.closer)
      visit(code, page.size - block.size)
      rest = after else ""
    }
  }
}

// Puts a mark for each block, of whichever syntax opens first, and keeps the lines where they were.
pub fn replace_blocks(page: Str, mark: Str) -> Text {
  var markup = "", at: Size = 0
  while page[at..].cut('<') is (before, some(_)) {
    is_in_tag_name = markup.ends_with("<") and before.bytes.all(c => c.is_letter() or c.is_digit())
    markup.add(before)
    start = at + before.size
    var block = block_at(page, start) else {
      markup.add("<")
      at = start + 1
      continue
    }

    // The mark mustn't change a tag's name, and a tag whose name is all code needs one.
    if is_in_tag_name {
      markup.add(if before.is_empty() { "a " } else { " " })
    }

    at = block.end_in(page)
    markup.add(mark + "\n".repeat(page[start..at].count("\n")))
  }

  markup + page[at..]
}
