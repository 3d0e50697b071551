// Links and traces a site that's given as paths and texts. The tests here are of which files are
// read, and those in site_tests/ use the same helpers.
import ./trace { Roots, Verdict }

pub fn site_of(sources: [(Str, Str)], home: Str = "/") -> Site {
  files = sources.map(((path, text)) => File { path, bytes: text.size })
  texts = Map.of(sources, ((path, text)) => (Text(path), Text(text)))
  link(
    files,
    address.home(home) else panic("a bad test"),
    [],
    (file, _) => copy (texts.get(file.path) else panic("it's listed")).bytes,
  )
}

// The files that have this verdict, when the first is the entry page.
pub fn with_verdict(verdict: Verdict, sources: [(Str, Str)], home: Str = "/") -> List<Text> {
  site = site_of(sources, home)
  var paths = List<Text>()
  for at, mark in trace.trace(site, Roots { entries: [0] }) {
    if mark.verdict == verdict { paths.push(site.files[at].path) }
  }

  paths
}

pub fn orphans(sources: [(Str, Str)]) -> List<Text> { with_verdict(:orphaned, sources) }

pub fn uncertain(sources: [(Str, Str)]) -> List<Text> { with_verdict(:uncertain, sources) }

// An entry page, and some empty files.
pub fn beside(page: Str, source: Str, paths: [Text]) -> List<(Str, Str)> {
  var sources: List<(Str, Str)> = [(page, source)]
  for path in paths { sources.push((path, "")) }
  sources
}

// Which of these empty files an entry page keeps, by itself or through the `others`. It makes none
// of them reachable.
pub fn kept_by_page(
  page: Str,
  source: Str,
  paths: [Text],
  others: [(Str, Str)] = [],
) -> List<Text> {
  sources = beside(page, source, paths) + others
  expect not with_verdict(:reachable, sources).any(path => paths.has(path))
  uncertain(sources).filter(path => paths.has(path))
}

test "a file that only an orphan refers to is an orphan" {
  expect orphans([
    ("index.html", `<img src="img/new.png">`),
    ("old.html", `<img src="img/old.png"><img src="img/new.png"><a href="/">`),
    ("img/new.png", ""),
    ("img/old.png", ""),
  ]) == ["old.html", "img/old.png"]
}

test "one size of a picture keeps the others" {
  expect with_verdict(:reachable, [
    ("index.html", `<img src="a-300x200.png">`),
    ("a-300x200.png", ""),
    ("a.png", ""),
    ("a@2x.png", ""),
    ("b.png", ""),
    ("b@2x.png", ""),
  ]) == ["index.html", "a-300x200.png", "a.png", "a@2x.png"]
}

test "a compressed or converted copy goes with its original" {
  expect uncertain([
    ("index.html", "<img src=a.jpg>"),
    ("index.html.gz", ""),
    ("a.jpg", ""),
    ("a.jpg.webp", ""),
    ("b.jpg", ""),
    ("b.jpg.webp", ""),
  ]) == ["index.html.gz", "a.jpg.webp"]
}

data Unreadable {}

test "a file that can't be read isn't taken to be empty" {
  files = [File { path: each("a.html", "a.css", "a.js", "a.txt"), bytes: 1 }]
  expect link(files, address.top(), [], (_, _) => fail Unreadable {}) fails Unreadable {}
}

test "a piece of a video isn't read as TypeScript" {
  video = "G@\u{0}\u{10} '.png'"
  expect orphans([("index.html", "<video src=a.ts>"), ("a.ts", video), ("a.png", "")]) == ["a.png"]
  expect orphans([("index.html", "<script src=a.ts>"), ("a.ts", "'.png'"), ("a.png", "")]) == []
}

test "no video, sound or archive is read past its start" {
  extension =
    each("ts", "TS", "m2ts", "mts", "m4s", "mp4", "webm", "flv", "swf", "mp3", "zip", "pdf")
  _ = link([File { path: "a.{extension}", bytes: 1 << 30 }], address.top(), [], (_, limit) => {
    expect limit is not none
    [0x47, 0x40, 0]
  })
}
