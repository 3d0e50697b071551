// Tells from a file's name what's in it, and reads what it mentions.
import extra/mime
import ./code_blocks
import ./css
import ./page { Page }
import ./plain_text
import ./script
import ./server_code
import ./ssi

pub type Format = markup | xhtml | server_page | style | script | picture | font | unknown

table extension_format(extension: Str) -> Format {
  "html" or "htm" or "shtml" or "svg" => :markup
  "xhtml"                             => :xhtml
  "php" or "phtml" or "asp" or "aspx" or "jsp" or "cfm" or "inc" or "tpl" or "vue" => :server_page
  "css"                               => :style
  "js" or "mjs" or "cjs" or "jsx" or "ts" or "tsx" or "json" or "webmanifest" => :script
  "png" or "jpg" or "jpeg" or "gif" or "webp" or "avif" or "jxl" or "apng" or "heic" => :picture
  "ico" or "cur" or "bmp" or "tif" or "tiff" or "psd" or "svgz" => :picture
  "woff" or "woff2" or "ttf" or "otf" or "eot" or "ttc" => :font
  else                                => :unknown
}

pub fn file_name(path: Str) -> Str { path.cut_last('/').1 else path }

// In lower case, and empty if there's none. A mirrored site has names such as app.js?v=1.2.
pub fn extension(path: Str) -> Text {
  (file_name(path).cut('?').0.cut_last('.').1 else "").lower_ascii()
}

pub fn format_of(path: Str) -> Format { extension_format(extension(path)) }

// An SVG is both a picture and markup.
pub fn is_picture(path: Str) -> Bool { format_of(path) is :picture or extension(path) == "svg" }

pub fn is_page(path: Str) -> Bool {
  format_of(path) is :markup | :xhtml | :server_page and not is_picture(path)
}

// Whether a server runs this file, and so answers with it for any path that goes on after its own.
pub fn is_server_page(path: Str) -> Bool {
  format_of(path) is :server_page or extension(path) is "php3" | "php4" | "php5" | "cgi"
}

// A .ts file may be TypeScript, or a piece of a video.
pub fn may_be_binary(path: Str) -> Bool { format_of(path) is :unknown or extension(path) == "ts" }

// How much of such a file it takes to tell whether it's text.
pub const head_bytes = 1024

pub fn is_text(head: [u8]) -> Bool { not head.has(0) or is_utf16(head) }

fn is_utf16(head: [u8]) -> Bool {
  head.starts_with([0xff, 0xfe]) or head.starts_with([0xfe, 0xff])
}

// Returns what the file mentions, for each encoding that it might be read in.
pub fn scan(format: Format, contents: [u8]) -> List<Page> {
  // A byte order mark says the encoding, or else a page's own <meta>. Without either it's UTF-8 if
  // it can be, or else Windows-1252.
  content_type = if format is :markup | :xhtml | :server_page { "" } else { "text/plain" }
  var texts: List<Text> = [mime.decode_web_page_lossy(contents, content_type)]

  if format is :style and css.charset(contents) is some(charset) {
    texts.push_unique(mime.decode_web_page_lossy(contents, "text/plain; charset={charset}"))
  }

  // A server's header can override what a file declares. And one byte from an old editor, such as
  // a © in a comment, mustn't garble the names in the rest.
  if has_utf8(contents) {
    texts.push_unique(contents.utf8_lossy().trim_prefix("\u{feff}"))
  }

  texts.map(text => scan_text(format, text))
}

// Whether any character that isn't ASCII is in UTF-8.
fn has_utf8(contents: [u8]) -> Bool {
  not contents.is_ascii()
    and not is_utf16(contents)
    and contents.utf8_lossy().chars.any(c => c.utf8_size() > 1 and c != '\u{fffd}')
}

fn scan_text(format: Format, text: Str) -> Page {
  match format {
    :markup => scan_markup(text)
    :xhtml => scan_markup(page.as_html(text))
    :style => Page { mentions: css.scan(text, 1) }
    :script => Page { mentions: script.scan(text, 1) }
    :server_page => scan_server_page(text)
    :unknown => scan_unknown(text)
    :picture | :font => Page {}
  }
}

// A page may have been saved with no extension, or be a template in a language that isn't known
// here.
fn scan_unknown(text: Str) -> Page {
  start = text.trim_start()
  if ["<!doctype html", "<html"].any(opener => start.starts_with_no_case_ascii(opener)) {
    return scan_server_page(text)
  }

  // It may still be a page that begins with its code, so what only adds doubt is looked for.
  var found = Page { mentions: plain_text.scan(text) }
  if start.starts_with("<") { add_server_work(edit found, text) }
  found
}

// The server's language isn't JavaScript, but most of its strings look the same. Searching the
// whole page as text finds the names in the rest.
fn scan_server_page(text: Str) -> Page {
  var found = scan_with_code(text)
  found.mentions.append(plain_text.scan(text).filter(mention => mention.kind == :text))
  found
}

// A server can be set up to run the code in an .html file too, and a script's templates have <% %>.
fn scan_markup(text: Str) -> Page {
  if code_blocks.has_sure_opener(text) { return scan_with_code(text) }
  var found = page.scan(text)
  if code_blocks.has_php_opener(text) { add_markup_around_code(edit found, text) }
  found.includes.append(ssi.includes(text))
  found
}

fn scan_with_code(text: Str) -> Page {
  var found = page.scan(text)
  found.mentions.append(server_code.as_scripts(text))
  found.add_new(server_code.strings(text))
  add_markup_around_code(edit found, text)
  add_server_work(edit found, text)
  found
}

// Adds the folders that a server lists for this page, and the files that it includes.
fn add_server_work(edit found: Page, text: Str) {
  found.mentions.append(server_code.listed_folders(text))
  found.includes.append(server_code.includes(text))
  found.includes.append(ssi.includes(text))
}

// To HTML, a quote or a > in the code ends a value or a tag too soon, so the markup is read again
// without the code. The first reading still counts, since it has the tags that the code prints.
fn add_markup_around_code(edit found: Page, text: Str) {
  markup = code_blocks.replace_blocks(text, page.code_mark)
  if markup == text { return }
  around = page.scan(markup)
  found.add_new(around.mentions)
  if found.base is none and around.base is some(base) and not base.contains(page.code_mark) {
    found.base = base
  }
}
