// Tells by their names which pictures are different sizes of one another.
import ./folder { File }
import ./formats

pub type Families { by_name: Map<Text, List<Size>> }

pub fn Families.new(files: [File]) -> Families {
  var by_name = Map<Text, List<Size>>()
  for position, file in files {
    if formats.is_picture(file.path) {
      by_name.get_or_insert(family_name(file.path), []).push(position)
    }
  }

  Families { by_name }
}

pub fn Families.with_several_sizes(self) -> List<List<Size>> {
  @by_name.values().filter(members => members.size > 1)
}

// The sizes that there are of a picture, which needn't exist itself.
pub fn Families.sizes_of(self, path: Str) -> List<Size> { @by_name.get(family_name(path)) else [] }

// A picture's path without its sizes. The format stays, since logo.gif is more often a logo from
// before a redesign than a size of logo.png.
fn family_name(path: Str) -> Text {
  lower = path.lower_ascii()
  var folders = lower.split('/').list()
  name = folders.pop() else panic("a split has at least one part")
  folders.retain(folder => not is_size(folder))
  (stem, extension) = name.cut_last('.')
  format = if extension == "jpeg" { "jpg" } else { extension else "" }
  "{folders.join("/")}/{without_sizes(stem)}.{format}"
}

const separators = ascii_set("-_@ ")

// A name can have several, as hero-300x200@2x does. One that's only a size, as in avatar/small.png,
// comes out empty.
fn without_sizes(stem: Str) -> Str {
  var rest = stem
  if rest.cut_in(separators) is (first, some(after)) and is_size_word(first) { rest = after }
  loop {
    if is_size(rest) { return "" }
    rest = before_size(rest, c => separators.has(c))
      else before_size(rest, c => c == '.')
      else return rest
  }
}

// Returns what's before the last separator, if there's a size after it.
fn before_size(stem: Str, is_separator: fn(u8) -> Bool) -> Str? {
  at = try stem.bytes.find_last_where(is_separator)
  last = stem[at + 1..]
  if is_size(last) or is_usual_width(last) { stem[..at] } else { none }
}

// Whether this is a word for a size, or a measure such as 300x200, 640w, w640, 48px or 1.5x.
fn is_size(word: Str) -> Bool {
  is_size_word(word)
    or (word.cut('x') is (width, some(height))
      and is_number(width)
      and (height == "" or is_number(height)))
    or is_number(word.strip_suffix("w") else word.strip_suffix("px") else "")
    or is_usual_width(word.strip_prefix("w") else "")
}

const number_bytes = ascii_set("0123456789.")

fn is_number(word: Str) -> Bool {
  word.get(0) is some('0'..='9') and word.bytes.all(c => number_bytes.has(c))
}

fn is_size_word(word: Str) -> Bool {
  word is "thumb" | "thumbs" | "thumbnail" | "thumbnails" | "tn"
    or word is "tiny" | "small" | "medium" | "large" | "xlarge" | "big" | "full" | "scaled"
      | "retina"
    or word is "xs" | "sm" | "md" | "lg" | "xl" | "xxl"
}

// Any other bare number is more likely a year or a place in a series, as in slide-2.
const usual_widths = [
  128, 150, 160, 180, 192, 200, 240, 256, 300, 320, 360, 375, 384, 400, 480, 512, 600, 640, 720,
  750, 768, 800, 960, 1024, 1080, 1200, 1280, 1366, 1440, 1536, 1600, 1920, 2048, 2400, 2560, 3840,
]

fn is_usual_width(word: Str) -> Bool {
  not word.starts_with("0") and word.parse_digits(10) is some(width) and usual_widths.has(width)
}
