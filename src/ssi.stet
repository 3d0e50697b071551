// Finds server-side includes, such as <!--#include virtual="top.html" -->. A server doesn't read
// the markup around one, so it counts even in a title or a script.
import ./mention { Include, Lines }

pub fn includes(page: Str) -> List<Include> {
  var found = List<Include>(), lines = Lines(page.bytes, 1), rest = page
  while rest.cut_text("<!--").1 is some(comment) {
    rest = comment
    if not comment.trim_start().starts_with_no_case_ascii("#include") { continue }
    (directive, some(after)) = comment.cut_text("-->") else break
    line = lines.line_at(page.size - comment.size)
    for name in names_in(directive) {
      found.push(Include { name, quote: directive.trim().replace("\r\n", "\n"), line })
    }

    rest = after
  }

  found
}

const spaces = ascii_set(" \t\r\n")

// The value of each `file` or `virtual`, with or without quotes.
fn names_in(directive: Str) -> List<Str> {
  var names = List<Str>(), rest = directive
  while rest.cut('=') is (label, some(after)) {
    start = after.trim_start()
    (value, more) = match start.get(0) {
      some('"') => start[1..].cut('"')
      some('\'') => start[1..].cut('\'')
      else => start.cut_in(spaces)
    }

    if label.words().last()?.lower_ascii() is some("file" | "virtual") { names.push(value) }
    rest = more else ""
  }

  names
}

test "an include has its name, its line and all of its directive" {
  expect includes(
    "<!-- a -->\n<!-- #include\r\nvirtual = 'a b' onerror=c file=d --><!--#include file=e"
  )
    == [
      Include { name: "a b", quote: "#include\nvirtual = 'a b' onerror=c file=d", line: 2 },
      Include { name: "d", quote: "#include\nvirtual = 'a b' onerror=c file=d", line: 2 },
    ]
}

test "any directive can be read" (text: Text) { _ = includes("<!--#include file={text}-->") }
