// Finds the files whose paths match a pattern. A site's scripts can have a hundred thousand
// strings, so each is only tried on the paths that start as it does, or that contain its rarest
// three bytes.
import glob
import system
import unicode
import ./clues
import ./folder { File }

pub type PathIndex {
  paths: List<Text>,                // folded, each with a slash in front
  in_order: List<u32>,              // sorted by those paths
  by_trigram: Map<Int, List<u32>>,  // the paths that contain each three bytes
  folder_tails: Set<Text>,          // for the folder a/b: /a/b, a/b and b
  word_tails: Set<Text>,            // for the file a b (1).png: b (1).png, (1).png, 1).png and .png
}

// Spells a path so that it equals those that some server would take for it: in another case, or
// with its accents stored another way.
pub fn fold(path: Str) -> Text {
  bytes = system.raw_name_bytes(path)
  if bytes.is_ascii() { return path.lower_ascii() }
  unicode.name_key(if bytes.utf8() is some(text) { Text(text) } else { Text.from_latin1(bytes) })
}

pub fn PathIndex.new(files: [File]) -> PathIndex {
  var index = PathIndex {
    paths: [],
    in_order: [],
    by_trigram: Map(),
    folder_tails: Set(),
    word_tails: Set(),
  }

  for file in files { index.add(fold(file.path)) }
  index.in_order =
    List.filled_by(files.size, file => u32(file)).sorted_by(file => index.paths[file][..])
  index
}

fn PathIndex.add(edit self, relative: Str) {
  position = u32(@paths.size)
  path = "/{relative}"
  for at in 0..path.size - 2 {
    edit holders = @by_trigram.get_or_insert(trigram(path.bytes, at), [])
    if holders.last() != position { holders.push(position) }
  }

  var folder = path.cut_last('/').0
  while not folder.is_empty() and @folder_tails.add(folder) {
    for at, c in folder.bytes {
      if c == '/' { @folder_tails.add(folder[at + 1..]) }
    }

    folder = folder.cut_last('/').0
  }

  for tail in clues.names_at_end(relative)[1..] { _ = @word_tails.add(tail) }
  @paths.push(path)
}

fn trigram(text: [u8], at: Int) -> Int {
  (Int(text[at]) << 16) | (Int(text[at + 1]) << 8) | Int(text[at + 2])
}

// Whether the path of some folder ends with these folded names.
pub fn PathIndex.has_folder(self, tail: Str) -> Bool { @folder_tails.has(tail) }

// Whether some path ends with this folded text, after a space or some punctuation.
pub fn PathIndex.has_word_tail(self, tail: Str) -> Bool { @word_tails.has(tail) }

// The pattern is folded, and is for a whole path with a slash in front. A * in it stands for any
// text, even with slashes.
pub fn PathIndex.matching(self, pattern: Str) -> List<Size> {
  // Looking for one piece is quicker than matching, and rules out most paths.
  last_piece = pattern.trim_end_chars("*").cut_last('*').1 else ""
  var found =
    @candidates(pattern).filter(file => @paths[file].contains(last_piece)).map(file => Size(file))
  if found.is_empty() { return found }
  escaped = escape(pattern)
  found.retain(file => glob.matches_wildcard(escaped, @paths[file]))

  found.sort()
  found
}

// The files that match a pattern with each of these endings, which have no stars, after it in turn.
// A pattern is seldom in many paths, so this is far quicker than matching each one.
pub fn PathIndex.matching_with(self, pattern: Str, endings: [Text]) -> List<Size> {
  if pattern.has('*') {
    near = @matching("{pattern}*")
    if near.is_empty() { return [] }
    return endings.flat_map(ending => @matching(pattern + ending))
  }

  starting = @starting_with(pattern)
  if starting.is_empty() { return [] }
  var found = List<Size>()
  for ending in endings {
    first = starting.partition_point(file => @paths[file][pattern.size..] < ending[..])
    for file in starting[first..] {
      if @paths[file][pattern.size..] != ending { break }
      found.push(file)
    }
  }

  found
}

// The files whose own names match the pattern, and that are directly in a folder with this name.
pub fn PathIndex.in_folders_named(self, folder: Str, pattern: Str) -> List<Size> {
  @matching("*/{folder}/{pattern}").filter(file => {
    (parent, name) = @paths[file].cut_last('/')
    parent.ends_with("/{folder}") and glob.matches_wildcard(escape(pattern), name else "")
  })
}

// Makes everything but a * stand for itself.
fn escape(pattern: Str) -> Text { pattern.replace(`\`, `\\`).replace("?", `\?`) }

// The paths that might match a pattern. Every post may have an index.html, so the rarest three
// bytes of "/index.html" can be in most paths.
fn PathIndex.candidates(self, pattern: Str) -> [u32] {
  from self

  (start, some(_)) = pattern.cut('*') else return @with_path(pattern)
  starting = if start.is_empty() { @in_order[..] } else { @starting_with(start) }
  if starting.is_empty() { return starting }
  holding = @with_rarest_bytes(pattern)
  if starting.size < holding.size { starting } else { holding }
}

fn PathIndex.starting_with(self, start: Str) -> [u32] {
  from self

  rest = @in_order[@in_order.partition_point(file => @paths[file][..] < start)..]

  // Few paths start that way as a rule, so the last of them is looked for nearby first.
  var reach = 1
  while rest.get(reach - 1) is some(file) and @paths[file].starts_with(start) { reach *= 2 }
  rest[..rest.first_items(reach).partition_point(file => @paths[file].starts_with(start))]
}

// The paths that contain the pattern's rarest three bytes, or all of them if it's too short.
fn PathIndex.with_rarest_bytes(self, pattern: Str) -> [u32] {
  from self

  var fewest = @in_order[..]
  for piece in pattern.split('*') {
    for at in 0..piece.size - 2 {
      holders = @by_trigram.get(trigram(piece.bytes, at)) else return []
      if holders.size < fewest.size { fewest = holders[..] }
    }
  }

  fewest
}

// The files whose paths are another's with `to` put for `from` at one place. Both are folded. A
// file is listed once for each way that it can be made.
pub fn PathIndex.replacing(self, from: Str, to: Str) -> List<Size> {
  require not from.is_empty()

  // Either file of a pair leads to the other, so this starts from the side that has fewer.
  if @with_rarest_bytes(from).size <= @with_rarest_bytes(to).size {
    @pairs(from, to).map(((_, made)) => made)
  } else {
    @pairs(to, from).map(((made, _)) => made)
  }
}

// Each two files where the first has `part` in its path, and the second has `other_part` instead.
fn PathIndex.pairs(self, part: Str, other_part: Str) -> List<(Size, Size)> {
  var found = List<(Size, Size)>()
  for file in @with_rarest_bytes(part) {
    path = @paths[file]
    var start = 0
    while path.bytes[start..].find_bytes(part) is some(offset) {
      at = start + offset
      for other in @with_path("{path[..at]}{other_part}{path[at + part.size..]}") {
        if other != file { found.push((file, other)) }
      }

      start = at + 1  // The next place may overlap this one.
    }
  }

  found
}

// There are several if their paths differ only in case.
fn PathIndex.with_path(self, path: Str) -> [u32] {
  from self

  rest = @in_order[@in_order.partition_point(file => @paths[file][..] < path)..]
  rest[..rest.find_where(file => @paths[file] != path) else rest.size]
}
