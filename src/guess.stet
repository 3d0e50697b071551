// Decides which files a clue might name. Nothing says what folder a script's string is relative to,
// so it's matched against the ends of paths. When in doubt this says that it might, since a file
// that's kept needlessly costs a few bytes, and one that's wrongly removed breaks the site.
import ./address
import ./clues { PathStart, has_name, is_file_name }
import ./folder { File }
import ./formats
import ./mention { Replacement }
import ./path_index { PathIndex, fold }
import ./unknowns { without_stars }

// Returns the files in order, each once. `home` is the path that the folder is served at.
pub fn from_clue(index: PathIndex, files: [File], clue: Str, home: Str = "/") -> List<Size> {
  var found =
    spellings_of(clue).flat_map(written => from_spelling(index, files, clue, written, home))
  found.sort()
  found.dedup()
  found
}

fn from_spelling(
  index: PathIndex,
  files: [File],
  clue: Str,
  written: Written,
  home: Str,
) -> List<Size> {
  var found = List<Size>()
  for tail in tails_of(index, written) {
    // What was found so far is deeper in the site, and may be an old copy. But "/flags/*.png"
    // mustn't go on to name every PNG.
    if not found.is_empty() and (written.is_relative or tail.path.starts_with("*")) { break }
    named = from_clue_tail(index, files, clue, tail)
    found.extend(named)
    if named.is_empty() { continue }
    from_top = Tail { ..tail, is_from_top: true }
    if not from_clue_tail(index, files, clue, from_top).is_empty() { break }
  }

  if home != "/" and written.path.strip_prefix(fold(home.trim_prefix("/"))) is some(path) {
    found.append(from_clue_tail(index, files, clue, Tail { path, is_from_top: true }))
  }

  found
}

fn from_clue_tail(index: PathIndex, files: [File], clue: Str, tail: Tail) -> List<Size> {
  if not has_name(tail.path) { return [] }
  pattern = tail.pattern()
  var found = index.matching(pattern)
  if not pattern.ends_with("*") and not pattern.starts_with("*/*.") {
    // The extension may be added later, by the script or by the server.
    is_word = not clue.trim_suffix("/").has('/') and not clue.has('.')
    found.append(
      index.matching("{pattern}.*").filter(file => not is_word or may_go_by_word(files[file].path))
    )
    found.append(index.matching("{pattern}/index.*"))
  }

  found
}

// The files that an address might mean, though it doesn't lead to one. It may be in the wrong case,
// or for a page that includes this one, or go through a host or a folder that's really the site.
pub fn from_address(index: PathIndex, path: Str) -> List<Size> {
  tails_of(index, Written(without_stars(path)))
    .flat_map(tail => from_address_tail(index, tail))
    .sorted()
}

fn from_address_tail(index: PathIndex, tail: Tail) -> List<Size> {
  // Pages have the same few names in every folder and on every host, so their whole paths must
  // match.
  is_page = not is_file_name(tail.path) or formats.is_page(tail.path)
  start = if tail.is_from_top or is_page { "/" } else { "*/" }

  // Even what looks like a file's name may be a folder's or a page's, as v1.2 is.
  stand_ins = if tail.path.is_empty() { top_endings[..] } else { stand_in_endings[..] }
  index.matching_with(start + tail.path, copy_endings)
    + index.matching_with("/{tail.path}", stand_ins)
}

// A server can answer with a compressed copy, even if the original isn't there.
const copy_endings: List<Text> = ["", ".gz", ".br"]
const top_endings = endings_of_stand_ins("")
const stand_in_endings = endings_of_stand_ins("name")

// What a server may add to this path to find a file for it.
fn endings_of_stand_ins(path: Str) -> List<Text> {
  address.stand_ins(path).flat_map(page => copy_endings.map(ending => page[path.size..] + ending))
}

// The pages that a path might mean, in another case or without its first folders.
pub fn from_page(index: PathIndex, path: Str) -> List<Size> {
  tails_of(index, Written(without_stars(path)))
    .flat_map(tail => index.matching("/{tail.path}"))
    .sorted()
}

// The parts of a text that might be paths with spaces or punctuation in them.
pub fn spaced_paths(index: PathIndex, text: Str) -> List<Str> {
  from text

  clues.across_separators(text, end => index.has_word_tail(fold_part(address.decode(end))))
}

// The files that one of those might be. It takes no other ending, so that whether it's found
// doesn't depend on what else the site has.
pub fn from_spaced_path(index: PathIndex, path: Str) -> List<Size> {
  spellings_of(without_stars(path))
    .flat_map(written => tails_of(index, written))
    .flat_map(tail => index.matching(tail.pattern()))
    .sorted()
}

// Everything in a folder, which is given by its path from the top.
pub fn from_folder(index: PathIndex, path: Str) -> List<Size> {
  index.matching(address.normalize("{fold(path)}/") + "*")
}

// The files whose names start that way, in any folder that has that name.
pub fn from_path_start(index: PathIndex, start: PathStart) -> List<Size> {
  (before, name) = (fold_part(address.decode(start.before)), fold_part(address.decode(start.name)))
  pattern = if name.has('.') { name } else { "{name}*" }
  clues.names_at_end(before)
    .filter(folder => index.has_folder(folder))
    .flat_map(folder => index.in_folders_named(folder, pattern))
    .sorted()
}

// The files that a loader's string gives to its plugins, and the modules that it might name.
pub fn from_loader_string(index: PathIndex, files: [File], text: Str, home: Str) -> List<Size> {
  var found = clues.in_plugin_arguments(text).flat_map(clue => from_clue(index, files, clue, home))
  found.append(from_module_name(index, text))
  found.sort()
  found.dedup()
  found
}

// A loader can be set up to look in any folder. Scripts with other extensions, such as .mjs, go by
// a plain word anywhere.
fn from_module_name(index: PathIndex, name: Str) -> List<Size> {
  if name.has('*') { [] } else { index.matching("*/{fold(name)}.js") }
}

// The files whose paths are another file's, with the replacement made at any one place.
pub fn from_replacement(index: PathIndex, made: Replacement) -> List<Size> {
  if made.from.is_empty() { return [] }
  var found = index.replacing(fold_part(made.from), fold_part(made.to))
  found.sort()
  found.dedup()
  found
}

// Folding a whole path may drop the spaces at its ends, which a part of one needs.
fn fold_part(part: Str) -> Text { fold("/{part}/").trim_prefix("/").trim_suffix("/") }

// Nearly every library has the words "style", "script" and "index", and doesn't mean files by them.
fn may_go_by_word(path: Str) -> Bool {
  formats.extension(path) is not "css" | "js" and not address.is_index_page(formats.file_name(path))
}

// A clue's path, folded, without its host or anything else that can't be in the site's paths.
data Written { path: Text, is_relative: Bool }

fn Written.new(clue: Str) -> Written {
  // Backslashes are more often a regular expression's than a path's.
  decoded = fold(address.decode(clue))
  folded = if clues.may_be_file_name(decoded) { decoded.replace(`\`, "/") } else { decoded }
  local = without_host(folded)
  var names = List<Str>()
  for name in local.split('/') {
    if is_dots(name) { names.clear() } else if not name.is_empty() { names.push(name) }
  }

  if names.size > 1 and names[0].trim_chars(stars_and_dots).is_empty() { _ = names.remove(0) }
  is_relative = local.size == folded.size and local.get(0) is not some('/' | '*' | '.')
  Written { path: names.join("/"), is_relative }
}

// What's unknown before two slashes may be a scheme, or a folder with a slash too many.
fn spellings_of(clue: Str) -> List<Written> {
  remote = clues.after_unknown_scheme(clue) else return [Written(clue)]
  [Written(clue), Written("//{remote}")]
}

// The part of a clue that can be compared with the site's paths.
data Tail { path: Text, is_from_top: Bool }

fn Tail.pattern(self) -> Text {
  (if @is_from_top { "/" } else { "*/" }) + @path
}

// The ways to read a clue, the longest first: whole, and then without each of its first folders.
// Those may be where the site is served from, as /blog/ is in /blog/img/a.png.
fn tails_of(index: PathIndex, written: Written) -> List<Tail> {
  path = written.path[..]
  var inside = without_missing_folders(index, path), tails = List<Tail>()
  if inside.size == path.size { tails.push(Tail { path, is_from_top: false }) }

  // A relative string such as "text/css" isn't a way into the site from a folder above it.
  if written.is_relative and not is_file_name(path) { return tails }

  if inside.size < path.size { tails.push(Tail { path: inside, is_from_top: true }) }
  while inside.cut('/') is (folder, some(rest)) and not folder.has('*') {
    inside = rest
    tails.push(Tail { path: inside, is_from_top: true })
  }

  tails
}

const stars_and_dots = ascii_set("*.")

// Whether this might be . or .. in a path. Between two unknowns, a dot begins an extension.
fn is_dots(name: Str) -> Bool {
  name.trim_start_chars("*") is "." | ".." or name.trim_end_chars("*") is "." | ".."
}

// Any host could be the site's own, or a cache of it.
fn without_host(address_text: Str) -> Str {
  remote = clues.after_scheme(address_text) else return address_text
  remote.cut('/').1 else ""
}

// Leaves out the first folders of a path if the site doesn't have them. This only saves trying
// tails that can't match, since no verdict may depend on a folder that has nothing but orphans.
fn without_missing_folders(index: PathIndex, path: Str) -> Str {
  end = path.cut('*').0.find_last('/') else return path
  var start = end + 1
  while start > 0 {
    wider = if path[..start - 1].find_last('/') is some(slash) { slash + 1 } else { 0 }
    if not index.has_folder(path[wider..end]) { break }
    start = wider
  }

  path[start..]
}
