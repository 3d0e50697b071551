// Works out where an address leads, as a browser and a static web server would between them.
// Old sites are full of addresses that a strict URL parser refuses, so this accepts any text.
import system

// `host` is none for the site's own. `path` is decoded, begins with a slash and has no . or .. in
// it.
pub data Location { host: Text? = none, path: Text }

const scheme_bytes = ascii_set_where(c => c.is_letter() or c.is_digit() or c is '+' | '-' | '.')
pub const path_ends = ascii_set("?#")
const line_breaks = ascii_set("\t\r\n")

// Returns where an address leads from a document at `base`, or none if it isn't the address of a
// file, as mailto: and data: aren't.
pub fn resolve(base: Location, written: Str) -> Location? {
  cleaned = clean(written)
  (scheme, rest) = split_scheme(cleaned)
  if rest.strip_prefix("//") is some(remote) {
    (host, path) = remote.cut('/')
    return Location { host: host.lower_ascii(), path: normalize(decode(path else "")) }
  }

  if scheme is some(name) and name.lower_ascii() is not "http" | "https" { return none }
  if rest.is_empty() { return base }
  folder = if rest.starts_with("/") { "" } else { base.path.cut_last('/').0 }
  Location { host: base.host, path: normalize("{folder}/{decode(rest)}") }
}

fn clean(written: Str) -> Text {
  written.trim().cut_in(path_ends).0.split_in(line_breaks).join("").replace(`\`, "/")
}

// Whether where an address leads can depend on the path of its document.
pub fn is_relative(written: Str) -> Bool { not split_scheme(clean(written)).1.starts_with("/") }

// Whether an address has no path, as #top and ?page=2 don't.
pub fn is_same_page(written: Str) -> Bool { written.trim().cut_in(path_ends).0.is_empty() }

// The folder that a document is in, with its last slash.
pub fn Location.folder(self) -> Location {
  Location { host: @host, path: "{@path.cut_last('/').0}/" }
}

// Where a site's folder is served, if nobody says.
pub fn top() -> Location { Location { path: "/" } }

// Reads the address that a site's folder is served at, such as https://example.com/ or /blog/.
pub fn home(written: Str) -> Location? {
  if not written.starts_with("/") and not written.contains("://") { return none }
  location = try resolve(top(), written)
  Location { ..location, path: normalize("{location.path}/") }
}

fn split_scheme(address: Str) -> (Str?, Str) {
  (before, some(after)) = address.cut(':') else return (none, address)
  is_scheme = before.get(0) is some(first)
    and first.is_letter()
    and before.bytes.all(c => scheme_bytes.has(c))
  if is_scheme { (before, after) } else { (none, address) }
}

// Decodes escapes such as %20 to the spelling that a folder's listing has.
pub fn decode(path: Str) -> Text { system.decode_file_name(path.bytes.percent_decode_lenient()) }

// A browser stops at the top if there's a .. too many, and servers take // for /.
pub fn normalize(path: Str) -> Text {
  var names = List<Str>(), is_folder = true
  for name in path.split('/') {
    is_folder = name is "" | "." | ".."
    if name == ".." { _ = names.pop() }
    if not is_folder { names.push(name) }
  }

  if is_folder { names.push("") }
  "/{names.join("/")}"
}

// No system has longer paths, and trying every end of a long text would take quadratic time.
const max_path_bytes = 4096

// What comes after each slash of a path, as a/b and b do in /a/b.
pub fn ends_of(path: Str) -> List<Str> {
  var ends = List<Str>(), rest = path.last_bytes(max_path_bytes)
  while rest.cut('/').1 is some(end) {
    ends.push(end)
    rest = end
  }

  ends
}

// What comes before each slash of a path but its first, as /a and /a/b do in /a/b/c.
pub fn starts_of(path: Str) -> List<Str> {
  var starts = List<Str>()
  for at, c in path.first_bytes(max_path_bytes).bytes {
    if c == '/' and at > 0 { starts.push(path[..at]) }
  }

  starts
}

const index_pages: List<Text> = [
  "index.html", "index.htm", "index.xhtml", "index.shtml", "index.php", "index.jsp",
  "default.html", "default.htm", "default.asp", "default.aspx",
]

// The files that a server may answer with when none has exactly this path: a folder's index page,
// or a page whose extension was left out. All of these paths are relative to the site's folder.
pub fn stand_ins(path: Str) -> List<Text> {
  bare = path.trim_suffix("/")
  if bare.is_empty() { return index_pages }
  index_pages.map(page => "{bare}/{page}") + ["{bare}.html", "{bare}.htm", "{bare}.php"]
}

// The files that a server answers a path with. Which stand-in it prefers depends on how it's set
// up, so this returns all that there are.
pub fn served_at(path: Str, position_of: fn(Str) -> Size?) -> List<Size> {
  if position_of(path) is some(file) { return [file] }
  stand_ins(path).filter_map(stand_in => position_of(stand_in))
}

pub fn is_index_page(name: Str) -> Bool { index_pages.any(page => page.equals_no_case_ascii(name)) }
