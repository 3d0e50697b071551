// Links and traces a site that's given as paths and texts. The tests here are of which files are
// read, and those in site_tests/ use the same helpers.
import ./islands
import ./trace { Roots, Verdict }
import ./site_tests/menu_site { MenuSite }
import ./site_tests/pieces { Hurdle }

pub fn site_of(sources: [(Str, Str)], home: Str = "/") -> Site {
  files = sources.map(((path, text)) => File { path, bytes: text.size })
  texts = Map.of(sources, ((path, text)) => (Text(path), Text(text)))
  link(
    files,
    address.home(home) else panic("a bad test"),
    [],
    (file, _) => copy (texts.get(file.path) else panic("it's listed")).bytes,
  )
}

// The files that have this verdict, when the first is the entry page.
pub fn with_verdict(verdict: Verdict, sources: [(Str, Str)], home: Str = "/") -> List<Text> {
  site = site_of(sources, home)
  var paths = List<Text>()
  for at, mark in trace.trace(site, Roots { entries: [0] }) {
    if mark.verdict == verdict { paths.push(site.files[at].path) }
  }

  paths
}

pub fn orphans(sources: [(Str, Str)]) -> List<Text> { with_verdict(:orphaned, sources) }

pub fn uncertain(sources: [(Str, Str)]) -> List<Text> { with_verdict(:uncertain, sources) }

// An entry page, and some empty files.
pub fn beside(page: Str, source: Str, paths: [Text]) -> List<(Str, Str)> {
  var sources: List<(Str, Str)> = [(page, source)]
  for path in paths { sources.push((path, "")) }
  sources
}

// Which of these empty files an entry page keeps, by itself or through the `others`. It makes none
// of them reachable.
pub fn kept_by_page(
  page: Str,
  source: Str,
  paths: [Text],
  others: [(Str, Str)] = [],
) -> List<Text> {
  sources = beside(page, source, paths) + others
  expect not with_verdict(:reachable, sources).any(path => paths.has(path))
  uncertain(sources).filter(path => paths.has(path))
}

test "a file that only an orphan refers to is an orphan" {
  expect orphans([
    ("index.html", `<img src="img/new.png">`),
    ("old.html", `<img src="img/old.png"><img src="img/new.png"><a href="/">`),
    ("img/new.png", ""),
    ("img/old.png", ""),
  ]) == ["old.html", "img/old.png"]
}

test "one size of a picture keeps the others" {
  expect with_verdict(:reachable, [
    ("index.html", `<img src="a-300x200.png">`),
    ("a-300x200.png", ""),
    ("a.png", ""),
    ("a@2x.png", ""),
    ("b.png", ""),
    ("b@2x.png", ""),
  ]) == ["index.html", "a-300x200.png", "a.png", "a@2x.png"]
}

test "each way to include a file keeps it, in each kind of page" {
  extension = each("html", "shtml", "xhtml", "php", "php5", "asp", "ejs", "cshtml")
  code = each(
    `<?php if ($a > 1) include "top.inc"; ?>`,
    `<?= $a->read("top.inc") ?>`,
    `<% if (a > 1) include("top.inc") %>`,
    `<script type="text/template"><%= read("top.inc") %></script>`,
    `<!--#include file="top.inc" -->`,
    `<!-- #include file="top.inc" -->`,
  )
  page = each("", "<!DOCTYPE html>") + code
  expect uncertain([("index.{extension}", page), ("top.inc", ""), ("old.inc", "")]) == ["top.inc"]
}

// Each island's paths, in no order that depends on their sizes.
fn islands_of(sources: [(Str, Str)]) -> List<List<Text>> {
  site = site_of(sources)
  islands.find(site, trace.trace(site, Roots { entries: [0] }))
    .map(island => island.files.map(file => site.files[file].path))
    .sorted()
}

fn borrowed(files: [(Text, Text)]) -> List<(Str, Str)> {
  var sources = List<(Str, Str)>()
  for (path, text) in files { sources.push((path, text)) }
  sources
}

test "an included address leaves the islands that it would if it were pasted into the page" (
  menus: MenuSite,
) {
  (included, pasted) = (menus.files(is_pasted: false), menus.files(is_pasted: true))
  expect islands_of(borrowed(included)) == islands_of(borrowed(pasted))

  only_named = menus.without_includes().files(is_pasted: false)
  expect with_verdict(:reachable, borrowed(included))
    == with_verdict(:reachable, borrowed(only_named))
}

// Whether shop/cart/ is kept, where that's only a menu's link as seen from this page in shop/.
fn keeps_cart(page: Str, source: Str, more: [(Str, Str)] = [], home: Str = "/") -> Bool {
  path = "shop/{page}"
  sources: List<(Str, Str)> = [
    (path, source),
    ("inc/nav.html", "<a href=cart/>"),
    ("shop/cart/index.html", ""),
  ]
  with_verdict(:uncertain, sources + more, home).has("shop/cart/index.html")
}

test "each way to include a menu is followed, in each kind of page" {
  extension = each("html", "shtml", "shtm", "xhtml", "php", "php5", "asp", "ejs")
  code = each(
    `<?php if ($a > 1) include "../inc/nav.html"; ?>`,
    `<% if (a > 1) include("/inc/nav.html") %>`,
    `<!--#include virtual="/inc/nav.html?page=shop" -->`,
    `<!--#include virtual=/inc/nav.html-->`,
    `<!--#include file="gone.html" file="..\inc\nav.html" -->`,
    `<textarea><!--#include virtual="/inc/nav.html" --></textarea>`,
  )
  expect keeps_cart("index.{extension}", each("", "<!DOCTYPE html>") + code)
}

test "nothing hides an include in the code after it" {
  code = `<?php ` + each(Hurdle.all).code + ` require "../inc/nav.html" ?>`
  expect keeps_cart("index.php", code)
}

test "a menu that's only named, or included in a comment or by a script, isn't followed" {
  code = each(
    `<?php // include "../inc/nav.html" ?>`,
    `<?php #include "../inc/nav.html" ?>`,
    `<?php /* include "../inc/nav.html" */ ?>`,
    `<?php f('include "../inc/nav.html"'); $include("../inc/nav.html") ?>`,
    `<?php include $a; f("../inc/nav.html"); include "../inc/nav.html" . $old ?>`,
    `<!-- include virtual="/inc/nav.html" --><!--#flastmod virtual="/inc/nav.html" -->`,
    `<script>require("../inc/nav.html")</script><iframe src="/inc/nav.html"></iframe>`,
  )
  expect not keeps_cart("index.php", code)
}

test "an include that leads to no file is followed to what it might mean" {
  name = each("/blog/inc/nav.html", "/var/www/inc/nav.html", "../INC/Nav.html", "nav.html")
  expect keeps_cart("index.php", "<?php include '{name}' ?>", home: each("/", "/blog/"))
}

test "an include that leads to a file isn't followed to others of that name" {
  expect not keeps_cart("index.php", "<?php include 'nav.html' ?>", [("shop/nav.html", "")])
}

test "an include whose name very many files go by keeps them, but isn't followed" {
  count = each(max_followed_files, max_followed_files + 1)
  paths = List.filled_by(count - 1, n => "old{n}/nav.html")
  sources = beside("shop/index.php", "<?php include 'nav.html' ?>", paths)
  expect orphans(sources + [("inc/nav.html", "<a href=cart/>"), ("shop/cart/index.html", "")]).size
    == count - max_followed_files
}

test "an include is followed through a link to a folder or to a file" {
  files = [
    File { path: "shop/index.shtml", bytes: 0 },
    File { path: "inc", bytes: 0, kind: :link("shared/v2") },
    File { path: "shared/v2/nav.html", bytes: 0, kind: :link("shared/menu.html") },
    File { path: "shared/menu.html", bytes: 0 },
    File { path: "shop/cart.html", bytes: 0 },
  ]
  site = link(files, address.top(), [], (file, _) => copy match file.path[..] {
    "shop/index.shtml" => "<!--#include virtual=/inc/nav.html -->".bytes
    "shared/menu.html" => "<a href=cart.html>".bytes
    else => "".bytes
  })

  expect trace.trace(site, Roots { entries: [0] })[4].verdict == :uncertain
}

test "an include in an included file may be relative to that file, or to the page" {
  head = "inc/deep/head." + each("php", "txt")
  code = "Menu: <?php include '{each("../nav.html", "../inc/nav.html")}' ?>"
  expect keeps_cart("index.php", "<?php include '../{head}' ?>", [
    (head, code),
    ("inc/inc/nav.html", ""),
  ])
}

test "an include from a file's own folder isn't looked for beside the page, or from the top" {
  code =
    "<?php include {each("__DIR__", "__dir__", "(__DIR__)", `\DirName(__FILE__)`)} . '/menu.txt' ?>"
  sources: List<(Str, Str)> = [
    ("shop/index.php", "<?php include '../inc/head.php' ?>"),
    ("inc/head.php", code),
    ("inc/menu.txt", "<a href=cart/>"),
    ("shop/menu.txt", "<a href=sale/>"),
    ("menu.txt", "<a href=sale/>"),
    ("shop/cart/index.html", ""),
    ("shop/sale/index.html", ""),
  ]

  expect orphans(sources) == ["shop/sale/index.html"]
}

test "a link's own folder is that of the file that it leads to" {
  files = [
    File { path: "shop/index.php", bytes: 0, kind: :link("app/page.php") },
    File { path: "app/page.php", bytes: 0 },
    File { path: "app/nav.php", bytes: 0 },
    File { path: "shop/nav.php", bytes: 0 },
    File { path: "shop/cart/index.html", bytes: 0 },
  ]
  site = link(files, address.top(), [], (file, _) => copy match file.path[..] {
    "app/page.php" => "<?php include __DIR__ . '/nav.php' ?>".bytes
    "app/nav.php" => "<a href=cart/>".bytes
    else => "".bytes
  })

  expect trace.trace(site, Roots { entries: [0] })[4].verdict == :uncertain
}

test "an include with no path doesn't keep another page that has the same menu" {
  page = "<!--#include virtual=/inc/nav.html -->"
  expect orphans([
    ("index.html", "<a href=shop/b.html>"),
    ("shop/a.html", page),
    ("shop/b.html", page),
    ("inc/nav.html", `<!--#include virtual="?part=2" -->`),
  ]) == ["shop/a.html"]
}

test "a base in one included file moves the addresses in another" {
  page = "<!--#include virtual=/inc/head.html --><!--#include virtual=/inc/nav.html -->"
  expect keeps_cart("sale/index.shtml", page, [("inc/head.html", "<base href=../>")])
}

test "an included style sheet's addresses lead from the page" {
  page = "<style><?php include '../css/a.css' ?></style>"
  expect orphans([
    ("shop/index.php", page),
    ("css/a.css", "a \{ b: url(a.gif) }"),
    ("css/a.gif", ""),
    ("shop/a.gif", ""),
    ("old/a.gif", ""),
  ]) == ["old/a.gif"]
}

test "a template of an unknown language keeps what it names, even if it starts as a page does" {
  page = each("", "<!DOCTYPE html>") + each(`{% include "top.inc" %}`, `@RenderPage("top.inc")`)
  expect uncertain([("index.template", page), ("top.inc", "")]) == ["top.inc"]
}

test "any other text file keeps what it names, and a binary one doesn't" {
  expect orphans([
    ("index.html", `<a href=feed.xml><a href=about><a href=old.zip>`),
    ("feed.xml", "<link>https://example.com/post/</link><icon>a.png</icon>"),
    ("about", "<!DOCTYPE html><a href=team/>"),
    ("old.zip", "PK\u{0} b.png"),
    ("post/index.html", ""),
    ("team/index.html", ""),
    ("a.png", ""),
    ("b.png", ""),
  ]) == ["b.png"]
}

test "a gallery's list keeps a picture with a space in its name" {
  expect orphans([
    ("index.html", "<a href=gallery.xml>"),
    ("gallery.xml", "<image>img/my photo.jpg</image>"),
    ("img/my photo.jpg", ""),
  ]) == []
}

// What people put in the names of their files and folders.
table Mark   | text: Str {
  letter     | "a"
  accent     | "É"
  space      | " "
  open       | "("
  close      | ")"
  apostrophe | "'"
  comma      | ","
  ampersand  | "&"
  folder     | "b/b"
}

// The ways in which a file can list a path, and how each spells a space and an ampersand.
table Listed | path: Str   | before: Str           | after: Str   | space: Str | ampersand: Str {
  element    | "list.xml"  | "<a><b>"              | "</b></a>"   | " "        | "&amp;"
  row        | "list.csv"  | "1,"                  | ",A caption" | " "        | "&"
  sentence   | "list.txt"  | "See "                | ". And more" | " "        | "&"
  joined     | "list.js"   | `f("x.gif|`           | `|y.gif")`   | " "        | "&"
  style      | "list.js"   | `f("url(`             | `)")`        | "%20"      | "&"
  markup     | "list.js"   | `f("<img src=\"`      | `\">")`      | " "        | "&amp;"
  attribute  | "list.html" | `<p data-all="x.gif,` | `">`         | " "        | "&amp;"
  query      | "list.html" | `<img src="?f=`       | `&w=9">`     | "+"        | "%26"
}

test "a path that's written in full keeps its file, whatever is in its name" (
  listed: Listed,
  marks: [Mark; 4],
) {
  name = "my{marks.map(mark => mark.text).join("")}.jpg"
  written = name.replace("&", listed.ampersand).replace(" ", listed.space)
  unused = orphans([
    ("index.html", "<a href={listed.path}>"),
    (listed.path, "{listed.before}img/{written}{listed.after}"),
    ("img/{name}", ""),
    ("img/not{name}", ""),
  ])

  // In a script's string, ".jpg" after a quote might end any picture's name.
  may_end_any = name.trim_suffix(".jpg").trim_end().ends_with("'")
  expect unused == ["img/not{name}"] or (unused == [] and may_end_any)
}

test "a compressed or converted copy goes with its original" {
  expect uncertain([
    ("index.html", "<img src=a.jpg>"),
    ("index.html.gz", ""),
    ("a.jpg", ""),
    ("a.jpg.webp", ""),
    ("b.jpg", ""),
    ("b.jpg.webp", ""),
  ]) == ["index.html.gz", "a.jpg.webp"]
}

data Unreadable {}

test "a file that can't be read isn't taken to be empty" {
  files = [File { path: each("a.html", "a.css", "a.js", "a.txt"), bytes: 1 }]
  expect link(files, address.top(), [], (_, _) => fail Unreadable {}) fails Unreadable {}
}

test "a piece of a video isn't read as TypeScript" {
  video = "G@\u{0}\u{10} '.png'"
  expect orphans([("index.html", "<video src=a.ts>"), ("a.ts", video), ("a.png", "")]) == ["a.png"]
  expect orphans([("index.html", "<script src=a.ts>"), ("a.ts", "'.png'"), ("a.png", "")]) == []
}

test "no video, sound or archive is read past its start" {
  extension =
    each("ts", "TS", "m2ts", "mts", "m4s", "mp4", "webm", "flv", "swf", "mp3", "zip", "pdf")
  _ = link([File { path: "a.{extension}", bytes: 1 << 30 }], address.top(), [], (_, limit) => {
    expect limit is not none
    [0x47, 0x40, 0]
  })
}

test "README.md's examples of what's missed are still missed" {
  code = `pic.src.replace(/off\.gif$/, "on.gif"); var dir = "img", base = "slide"`
  expect orphans([
    ("index.html", "<img src=img/home_off.gif><script>{code}</script>"),
    ("img/home_off.gif", ""),
    ("img/home_on.gif", ""),
    ("img/slide1.jpg", ""),
  ]) == ["img/home_on.gif", "img/slide1.jpg"]
}

test "README.md's examples of what's missed in a page are still missed" {
  page = """
    <?php scandir("."); include $root . "/inc/nav.php" ?>
    <script>fetch("/inc/nav.php")</script>
    """
  expect orphans([
    ("shop/index.php", page),
    ("inc/nav.php", "<a href=cart/>"),
    ("shop/cart/index.html", ""),
    ("shop/a.jpg", ""),
  ]) == ["shop/cart/index.html", "shop/a.jpg"]
}
