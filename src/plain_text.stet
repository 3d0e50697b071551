// Finds what might be references in a file of no known language, such as a sitemap or a playlist.
import ./mention { Mention }

const address_ends = ascii_set(" \t\"'<>()[]")

pub fn scan(source: Str) -> List<Mention> {
  var found = List<Mention>(), line = 0
  for text in source.split('\n') {
    line += 1
    if not text.has('.') { continue }
    found.push(Mention { kind: :text, text: text.trim(), line })
    if not text.contains("://") { continue }
    for word in text.trim().split_in(address_ends) {
      if word.starts_with("https://") or word.starts_with("http://") {
        found.push(Mention { kind: :address, text: word, line })
      }
    }
  }

  found
}

test "a line with a dot in it is searched, and a full address in it is followed" {
  expect scan("no names\r\n<loc>https://example.com/a/</loc>\r\n") == [
    Mention { kind: :text, text: "<loc>https://example.com/a/</loc>", line: 2 },
    Mention { kind: :address, text: "https://example.com/a/", line: 2 },
  ]
}
