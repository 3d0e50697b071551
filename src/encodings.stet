// Turns a file's bytes into text.
import extra/mime
import ./css
import ./formats { Format, is_utf16 }

// Returns a text for each encoding that the file might be read in.
pub fn texts_of(format: Format, contents: [u8]) -> List<Text> {
  // A byte order mark says the encoding, or else a page's own <meta>. Without either it's UTF-8 if
  // it can be, or else Windows-1252.
  content_type = if format is :markup | :xhtml | :server_page { "" } else { "text/plain" }
  var texts: List<Text> = [mime.decode_web_page_lossy(contents, content_type)]

  if format is :style and css.charset(contents) is some(charset) {
    texts.push_unique(mime.decode_web_page_lossy(contents, "text/plain; charset={charset}"))
  }

  // A server's header can override what a file declares. And one byte from an old editor, such as
  // a © in a comment, mustn't garble the names in the rest.
  if has_utf8(contents) {
    texts.push_unique(contents.utf8_lossy().trim_prefix("\u{feff}"))
  }

  texts
}

// Whether any character that isn't ASCII is in UTF-8.
fn has_utf8(contents: [u8]) -> Bool {
  not contents.is_ascii()
    and not is_utf16(contents)
    and contents.utf8_lossy().chars.any(c => c.utf8_size() > 1 and c != '\u{fffd}')
}
