// The files whose paths a script's string spells, whole or in part.
import server/scenarios
import ../linker { orphans, uncertain, with_verdict }
import ../main { expect_report }
import ./pieces { Nest, Setting, nested }

// What may follow the two slashes of a full address, in a script's string.
table Host  | text: Str {
  unknown   | "' + location.host + '"
  with_port | "' + location.hostname + ':' + location.port + '"
  partly    | "www.' + domain + '"
  written   | "example.com"
}

table Target | text: Str {
  file       | "/img/a.png"
  deeper     | "/blog/img/a.png?v=2"
  numbered   | "/img/' + n + '.png"
  folder     | "/img/"
  page       | "/blog"
  start      | "/img/sl"
  spaced     | "/img/my photo.png"
  any_path   | "' + path + '.gif"
}

// How the code has the address. A template has its unknowns between ${ and }.
table Joined | before: Str           | after: Str | is_template: Bool {
  sum        | "f('"                 | "')"       | false
  template   | "f(`"                 | "`)"       | true
  in_style   | "f('background: url(" | ") top')"  | false
  in_tag     | "f('alt=a src="       | " id=b')"  | false
}

fn Joined.code(self, address: Str) -> Text {
  inside = if @is_template { address.replace("' + ", "$\{").replace(" + '", "}") } else { address }
  @before + inside + @after
}

test "what a script might name is uncertain, and so is all that it leads to" {
  expect uncertain([
    ("index.html", `<script src="js/app.js"></script><img src="flags/en.png">`),
    ("js/app.js", `show("flags/" + language + ".png"); load("dark.css") // "old.png"`),
    ("flags/en.png", ""),
    ("flags/de.png", ""),
    ("css/dark.css", "a \{ b: url(moon.png) }"),
    ("css/moon.png", ""),
    ("css/moon@2x.png", ""),
    ("old.png", ""),
  ]) == ["flags/de.png", "css/dark.css", "css/moon.png", "css/moon@2x.png"]
}

test "a string with an unknown name and extension, or an unknown after its host, names files" {
  code = each(`"img/" + name + "." + ext`, `"https://example.com" + path + ".jpg"`)
  expect orphans([("index.html", "<script>f({code})</script>"), ("img/a.jpg", ""), ("b.gif", "")])
    == ["b.gif"]
}

test "an orphaned script's strings keep nothing" {
  expect orphans([("index.html", ""), ("old.js", `f(name + ".png")`), ("a.png", "")])
    == ["old.js", "a.png"]
}

test "an import is relative to its script, and is certain" {
  expect with_verdict(:reachable, [
    ("index.html", `<script type=module>import "./js/a.js"</script>`),
    ("js/a.js", `import b from "./b.js"; f("./c.js")`),
    ("js/b.js", ""),
    ("js/c.js", ""),
  ]) == ["index.html", "js/a.js", "js/b.js"]
}

test "an old copy of the site doesn't hide what a script's string names" {
  page = "<script>f('/blog/img/a.png')</script>"
  sources: List<(Str, Str)> = [("index.html", page), ("img/a.png", ""), ("old/blog/img/a.png", "")]
  expect with_verdict(:orphaned, sources, each("/", "/blog/")) == []
}

test "a script's string keeps the file that's served there, whatever else the folder has" (
  own: [Nest; 2],
  others: [[Nest; 3]; 6],
) {
  folder = nested(own)
  name = each("a.png", "' + n + '.png")
  page =
    "<script>f('{each("", "https://example.com", "' + root + '")}/blog/{folder}{name}')</script>"
  paths = Set.of(["{folder}a.png"] + others.map(other => "{nested(other)}a.png")).keys()
  var sources: List<(Str, Str)> = [("index.html", page)]
  for path in paths { sources.push((path, "")) }
  expect with_verdict(:uncertain, sources, "/blog/").has(paths[0])

  // Without --url, a string may be taken to mean just what it says from the top. And its last
  // folder is only left out before an unknown if nothing else fits.
  is_as_written = paths.any(path => path.starts_with("blog/"))
  if not is_as_written and (name == "a.png" or folder != "") {
    expect uncertain(sources).has(paths[0])
  }
}

test "a string keeps its first folders if it names a file with them" {
  page = "<script>f('/flags/' + code + '.png')</script>"
  expect uncertain([("index.html", page), ("img/flags/de.png", ""), ("a.png", "")])
    == ["img/flags/de.png"]
}

test "an unknown scheme keeps all that https does, and makes nothing reachable" (
  setting: Setting,
  joined: Joined,
  address: (Host, Target),
  folders: [[Nest; 3]; 4],
) {
  names = ["a.png", "b.gif", "slide.jpg", "my photo.png", "index.html"]
  paths = Set.of(folders.flat_map(folder => names.map(name => nested(folder) + name))).keys()
  rest = "//{address.0.text}{address.1.text}"
  expect setting.kept_by(joined.code("' + location.protocol + '{rest}"), paths)
    .has_all(setting.kept_by(joined.code("https:{rest}"), paths))
}

test "an unknown before two slashes may also be a folder" {
  expect orphans([("index.html", `<script>f(root + "//a.png")</script>`), ("a.png", "")]) == []
}

test "an address that begins with the page's own protocol and host might name files"
    with scenarios {
  expect_report(
    [
      (
        "index.html",
        """
          <script>
          pic.src = location.protocol + "//" + location.host + "/img/logo.png";
          big.src = `$\{location.protocol}//$\{location.host}/photos/$\{n}.jpg`;
          </script>

          """,
      ),
      ("img/logo.png", "picture\n"),
      ("old/img/logo.png", "old logo\n"),
      ("img/banner.png", "old banner\n"),
      ("photos/1.jpg", "photo\n"),
      ("scans/2.jpg", "scan\n"),
    ],
    """
                 Files  Bytes
      Reachable      1    157
      Uncertain      3     23
      Orphaned       2     16
      Total          6    196

      Removing the orphans would save 16 B, with 16 B in 2 pictures and 0 B in 0 fonts.

      Island 1: 1 file, 11 bytes
                 11  img/banner.png

      Island 2: 1 file, 5 bytes
                  5  scans/2.jpg

      Uncertain: 2 files, 17 bytes, because index.html:2 has "…//…/img/logo.png"
                  8  img/logo.png
                  9  old/img/logo.png

      Uncertain: 1 file, 6 bytes, because index.html:3 has "…//…/photos/….jpg"
                  6  photos/1.jpg
      """,
  )
}
