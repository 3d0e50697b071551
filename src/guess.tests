const paths: List<Text> = [
  "about/index.html",
  "css/style.css",
  "img/btn_on.gif",
  "img/flags/de.png",
  "img/icon-1.png",
  "img/logo.png",
  "img/my photo (1).jpg",
  "index.html",
  "js/script.js",
  "old/logo.png",
]

const every_png: List<Text> = ["img/flags/de.png", "img/icon-1.png", "img/logo.png", "old/logo.png"]

fn named_by(found: [Text]) -> List<Text> {
  files = paths.map(path => File { path, bytes: 0 })
  index = PathIndex(files)
  Set.of(found.flat_map(clue => from_clue(index, files, clue))).keys().sorted().map(at => paths[at])
}

fn might_name(text: Str) -> List<Text> { named_by(clues.in_string(text)) }

test "a path names the files whose paths end with it" {
  expect might_name(
    each(
      "img/logo.png",
      "../img/logo.png",
      "/img/logo.png?v=2",
      "IMG/Logo.PNG",
      `img\logo.png`,
      `img\/logo.png`,
      "…/img/logo.png",
      "…img/logo.png",
      "…../img/logo.png",
      "img/logo",
      "img/logo.…",
    )
  ) == ["img/logo.png"]
  expect might_name(each("logo.png", "logo", "…/logo.png")) == ["img/logo.png", "old/logo.png"]
  expect might_name(each("my photo (1).jpg", "img/my%20photo%20(1).jpg"))
    == ["img/my photo (1).jpg"]
  expect might_name(each("about", "/about", "/about/", "/about#team")) == ["about/index.html"]
}

test "a path can come through a host, or a folder above the site" {
  expect might_name(
    each(
      "https://example.com/img/logo.png",
      "//cdn/v2/img/logo.png",
      "https://…/img/logo.png",
      "/blog/img/logo.png",
      "blog/img/logo.png",
      "…blog/img/lo….png",
    )
  ) == ["img/logo.png"]
}

test "what's unknown could be anything" {
  expect might_name(each("img/icon-….png", "icon-…", "img/icon-", "…-1.png")) == ["img/icon-1.png"]
  expect might_name(each("img/flags/…", "img/flags/", "img/flags", "…/flags/…"))
    == ["img/flags/de.png"]
  expect might_name(each("….png", ".png", "…/….png")) == every_png
  expect might_name(each("_on", "_on.gif", "…_on…", "_on$1")) == ["img/btn_on.gif"]
}

test "a placeholder is unknown" {
  expect might_name(
    "img/icon-"
      + each("\{n}", "$\{n}", "\{\{ n }}", "<?= $n ?>", "<%=n%>", "%d", "%02d", "%s")
      + ".png"
  ) == ["img/icon-1.png"]
  expect might_name(`{% static 'img/logo.png' %}`) == ["img/logo.png"]
}

test "paths are found inside markup, styles and queries" {
  expect might_name(
    each(
      `<a class="logo"><img src="img/logo.png"></a>`,
      "<img src=img/logo.png>",
      "url(img/logo.png)",
      ".a\{background:url(img/logo.png)}",
      "x.png 1x, img/logo.png 2x",
      "thumb?src=img%2Flogo.png&w=9",
    )
  ) == ["img/logo.png"]
  expect might_name(`<img src="img/my photo (1).jpg">`).has("img/my photo (1).jpg")
  expect might_name(each(`<img src="img/flags/`, "url(img/flags/….png)")) == ["img/flags/de.png"]
}

test "the strings that most scripts have name nothing" {
  expect might_name(
    each(
      "",
      "/",
      "…/…",
      "….…",
      "*/*",
      "…s",
      "i…",
      "text/css",
      "img",
      "style",
      "index",
      "index/",
      "</script>",
      `\s*`,
      `\i…`,
      ".*",
      "See the logo",
      "go.png",
      "img/gone/….png",
      "https://example.com/api/…",
    )
  ) == []
}

fn might_start(text: Str) -> List<Text> {
  start = clues.path_start(text) else return []
  from_path_start(PathIndex(paths.map(path => File { path, bytes: 0 })), start).map(at => paths[at])
}

test "the start of a path is read from the end of a string" {
  expect might_start(
    each(
      "img/lo",
      "IMG/Lo",
      `<a><img src="img/lo`,
      "thumb?src=img/lo",
      "…img/lo",
      "\{\{ root }}/img/lo",
      "assets/img/lo…",
      "assets/img/lo….png",
      "some words ".repeat(200) + "img/lo",
    )
  ) == ["img/logo.png"]
  expect might_start(each("img/my ph", "img/my%20ph")) == ["img/my photo (1).jpg"]
  expect might_start("flags/d") == ["img/flags/de.png"]
}

test "without a folder that's there and a start with no dot, no path starts" {
  expect might_start(
    each(
      "lo",
      "/ind",
      "…/lo",
      "/api/lo",
      "myimg/lo",
      "img/fl",
      "img/logo.p",
      "img/lo….gif",
      "img/lo?v=1",
      `<img src="img/lo">`,
      "img</lo",
    )
  ) == []
}

test "plain text names only the files that it spells out" {
  expect named_by(clues.in_text("See img/logo.png. Disallow: /old/ *.gif logo")) == ["img/logo.png"]
}

test "any piece that's left of a path still names it" (file: u8, a: u8, b: u8) {
  path = paths[Int(file) % paths.size]

  // Some of the name is replaced, as it would be by a variable.
  dot = path.find_last('.') else panic("each has an extension")
  (start, end) = (min(Int(a) % dot, Int(b) % dot), max(Int(a) % dot, Int(b) % dot))
  expect might_name("{path[..start]}…{path[end..]}").has(path)
}

test "a path is still named whichever of its names and slashes are unknown" (
  is_unknown: [Bool; 8],
) {
  parts = each(
    ["/", "img", "/", "flags", "/", "de", ".", "png"],
    ["/", "img", "/", "", "", "logo", ".", "png"],
    ["/", "", "", "", "", "index", ".", "html"],
  )
  var written = ""
  for at, part in parts {
    written.add(if is_unknown[at] and part is not "" | "." { unknowns.ellipsis } else { part })
  }

  // A string with no letter left in it says nothing about any one file.
  if not written.bytes.any(c => c.is_letter()) { return }
  lead = each("", "..", "…", "https://example.com", "https://…", "…://….example.com")
  expect might_name(lead + written).has(parts.join("").trim_prefix("/"))
}

test "no string makes a guess panic" (text: Text) {
  _ = might_name(text)
  _ = might_start(text)
  _ = named_by(clues.in_plugin_arguments("a!{text}"))
}
