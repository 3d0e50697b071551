// Finds the files whose paths match a pattern. A site's scripts can have a hundred thousand
// strings, so each is only tried on the paths that contain its rarest three bytes.
import glob
import system
import unicode
import ./folder { File }

pub type PathIndex {
  paths: List<Text>,                // folded, each with a slash in front
  by_trigram: Map<Int, List<u32>>,  // the paths that contain each three bytes
  folder_tails: Set<Text>,          // for the folder a/b: /a/b, a/b and b
}

// Spells a path so that it equals those that some server would take for it: in another case, or
// with its accents stored another way.
pub fn fold(path: Str) -> Text {
  bytes = system.raw_name_bytes(path)
  if bytes.is_ascii() { return path.lower_ascii() }
  unicode.name_key(if bytes.utf8() is some(text) { Text(text) } else { Text.from_latin1(bytes) })
}

pub fn PathIndex.new(files: [File]) -> PathIndex {
  var index = PathIndex { paths: [], by_trigram: Map(), folder_tails: Set() }
  for file in files { index.add(fold(file.path)) }
  index
}

fn PathIndex.add(edit self, relative: Str) {
  position = u32(@paths.size)
  path = "/{relative}"
  for at in 0..path.size - 2 {
    edit holders = @by_trigram.get_or_insert(trigram(path.bytes, at), [])
    if holders.last() != position { holders.push(position) }
  }

  var folder = path.cut_last('/').0
  while not folder.is_empty() and @folder_tails.add(folder) {
    for at, c in folder.bytes {
      if c == '/' { @folder_tails.add(folder[at + 1..]) }
    }

    folder = folder.cut_last('/').0
  }

  @paths.push(path)
}

fn trigram(text: [u8], at: Int) -> Int {
  (Int(text[at]) << 16) | (Int(text[at + 1]) << 8) | Int(text[at + 2])
}

// Whether the path of some folder ends with these folded names.
pub fn PathIndex.has_folder(self, tail: Str) -> Bool { @folder_tails.has(tail) }

// The pattern is folded, and is for a whole path with a slash in front. A * in it stands for any
// text, even with slashes.
pub fn PathIndex.matching(self, pattern: Str) -> List<Size> {
  var rarest: Int? = none, fewest = @paths.size + 1
  for piece in pattern.split('*') {
    for at in 0..piece.size - 2 {
      holders = @by_trigram.get(trigram(piece.bytes, at)) else return []
      if holders.size < fewest {
        rarest = trigram(piece.bytes, at)
        fewest = holders.size
      }
    }
  }

  escaped = pattern.replace(`\`, `\\`).replace("?", `\?`)
  var found = List<Size>()
  if rarest is some(key) {
    for file in @by_trigram.get(key) else panic("it was found above") {
      if glob.matches_wildcard(escaped, @paths[file]) { found.push(file) }
    }
  } else {
    for file, path in @paths {
      if glob.matches_wildcard(escaped, path) { found.push(file) }
    }
  }

  found
}
