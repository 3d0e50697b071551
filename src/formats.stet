// Tells from a file's name, or its first bytes, what's in it.

pub type Format = markup | xhtml | server_page | style | script | picture | font | unknown

table extension_format(extension: Str) -> Format {
  "html" or "htm" or "shtml" or "svg" => :markup
  "xhtml"                             => :xhtml
  "php" or "phtml" or "asp" or "aspx" or "jsp" or "cfm" or "inc" or "tpl" or "vue" => :server_page
  "css"                               => :style
  "js" or "mjs" or "cjs" or "jsx" or "ts" or "tsx" or "json" or "webmanifest" => :script
  "png" or "jpg" or "jpeg" or "gif" or "webp" or "avif" or "jxl" or "apng" or "heic" => :picture
  "ico" or "cur" or "bmp" or "tif" or "tiff" or "psd" or "svgz" => :picture
  "woff" or "woff2" or "ttf" or "otf" or "eot" or "ttc" => :font
  else                                => :unknown
}

pub fn file_name(path: Str) -> Str { path.cut_last('/').1 else path }

// In lower case, and empty if there's none. A mirrored site has names such as app.js?v=1.2.
pub fn extension(path: Str) -> Text {
  (file_name(path).cut('?').0.cut_last('.').1 else "").lower_ascii()
}

pub fn format_of(path: Str) -> Format { extension_format(extension(path)) }

// An SVG is both a picture and markup.
pub fn is_picture(path: Str) -> Bool { format_of(path) is :picture or extension(path) == "svg" }

pub fn is_page(path: Str) -> Bool {
  format_of(path) is :markup | :xhtml | :server_page and not is_picture(path)
}

// Whether a server runs this file, and so answers with it for any path that goes on after its own.
// That's more than have the format :server_page, which says how a file is read. A .cgi file may be
// in any language or be binary, so it's read by how it starts. So are the old PHP extensions, which
// is among NOTES.md's known limits.
pub fn is_run_by_server(path: Str) -> Bool {
  format_of(path) is :server_page or extension(path) is "php3" | "php4" | "php5" | "cgi"
}

// A .ts file may be TypeScript, or a piece of a video.
pub fn may_be_binary(path: Str) -> Bool { format_of(path) is :unknown or extension(path) == "ts" }

// How much of such a file it takes to tell whether it's text.
pub const head_bytes = 1024

pub fn is_text(head: [u8]) -> Bool { not head.has(0) or is_utf16(head) }

pub fn is_utf16(head: [u8]) -> Bool {
  head.starts_with([0xff, 0xfe]) or head.starts_with([0xfe, 0xff])
}
