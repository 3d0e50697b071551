// Tells from a file's name what's in it, and reads what it mentions.
import extra/mime
import ./css
import ./page { Page }
import ./script

pub type Format = markup | style | script | picture | font | other

table extension_format(extension: Str) -> Format {
  "html" or "htm" or "xhtml" or "shtml" or "svg" => :markup
  "css" => :style
  "js" or "mjs" or "cjs" or "jsx" or "ts" or "tsx" or "json" or "webmanifest" => :script
  "png" or "jpg" or "jpeg" or "gif" or "webp" or "avif" or "jxl" or "apng" or "heic" => :picture
  "ico" or "cur" or "bmp" or "tif" or "tiff" or "psd" => :picture
  "woff" or "woff2" or "ttf" or "otf" or "eot" or "ttc" => :font
  else  => :other
}

pub fn file_name(path: Str) -> Str { path.cut_last('/').1 else path }

// In lower case, and empty if there's none.
pub fn extension(path: Str) -> Text { (file_name(path).cut_last('.').1 else "").lower_ascii() }

pub fn format_of(path: Str) -> Format { extension_format(extension(path)) }

// An SVG is both a picture and markup.
pub fn is_picture(path: Str) -> Bool { format_of(path) is :picture or extension(path) == "svg" }

pub fn is_page(path: Str) -> Bool { format_of(path) is :markup and not is_picture(path) }

pub fn scan(format: Format, contents: [u8]) -> Page {
  match format {
    :markup => page.scan(mime.decode_web_page_lossy(contents, ""))
    :style => Page { mentions: css.scan(decode_text(contents), 1) }
    :script => Page { mentions: script.scan(decode_text(contents), 1) }
    :picture | :font | :other => Page {}
  }
}

// A byte order mark says the encoding. Without one it's UTF-8 if it can be, or else Windows-1252.
fn decode_text(contents: [u8]) -> Text { mime.decode_web_page_lossy(contents, "text/plain") }

test "a format goes by the last extension, in any case" {
  expect format_of(each("a.HTML", "a.png/b.min.svg")) == :markup
  expect format_of(each("html", "a.html/b", "a.html.zip")) == :other
}

test "a page is read in its own encoding" {
  latin_1 = concat([`<img src="caf`, [0xe9], `.png">`])
  utf_16 = concat([
    [0xff, 0xfe],
    `<img src="caf`.bytes.flat_map(c => [c, 0]),
    [0xe9, 0],
    `.png">`.bytes.flat_map(c => [c, 0]),
  ])
  expect scan(:markup, each(latin_1, utf_16)).mentions.map(found => found.text) == ["café.png"]
}
