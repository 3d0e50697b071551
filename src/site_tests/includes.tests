// What a page includes, and where an included file's addresses lead.
import server/scenarios { run_command }
import ../address
import ../folder { File }
import ../islands
import ../linker { beside, link, orphans, site_of, uncertain, with_verdict }
import ../main { expect_report, with_site }
import ../trace { Roots }
import ./menu_site { MenuSite }
import ./pieces { Hurdle }

// Each island's paths, in no order that depends on their sizes.
fn islands_of(sources: [(Str, Str)]) -> List<List<Text>> {
  site = site_of(sources)
  islands.find(site, trace.trace(site, Roots { entries: [0] }))
    .map(island => island.files.map(file => site.files[file].path))
    .sorted()
}

fn borrowed(files: [(Text, Text)]) -> List<(Str, Str)> {
  var sources = List<(Str, Str)>()
  for (path, text) in files { sources.push((path, text)) }
  sources
}

// Whether shop/cart/ is kept, where that's only a menu's link as seen from this page in shop/.
fn keeps_cart(page: Str, source: Str, more: [(Str, Str)] = [], home: Str = "/") -> Bool {
  path = "shop/{page}"
  sources: List<(Str, Str)> = [
    (path, source),
    ("inc/nav.html", "<a href=cart/>"),
    ("shop/cart/index.html", ""),
  ]
  with_verdict(:uncertain, sources + more, home).has("shop/cart/index.html")
}

test "each way to include a file keeps it, in each kind of page" {
  extension = each("html", "shtml", "xhtml", "php", "php5", "asp", "ejs", "cshtml")
  code = each(
    `<?php if ($a > 1) include "top.inc"; ?>`,
    `<?= $a->read("top.inc") ?>`,
    `<% if (a > 1) include("top.inc") %>`,
    `<script type="text/template"><%= read("top.inc") %></script>`,
    `<!--#include file="top.inc" -->`,
    `<!-- #include file="top.inc" -->`,
  )
  page = each("", "<!DOCTYPE html>") + code
  expect uncertain([("index.{extension}", page), ("top.inc", ""), ("old.inc", "")]) == ["top.inc"]
}

test "an included address leaves the islands that it would if it were pasted into the page" (
  menus: MenuSite,
) {
  (included, pasted) = (menus.files(is_pasted: false), menus.files(is_pasted: true))
  expect islands_of(borrowed(included)) == islands_of(borrowed(pasted))

  only_named = menus.without_includes().files(is_pasted: false)
  expect with_verdict(:reachable, borrowed(included))
    == with_verdict(:reachable, borrowed(only_named))
}

test "each way to include a menu is followed, in each kind of page" {
  extension = each("html", "shtml", "shtm", "xhtml", "php", "php5", "asp", "ejs")
  code = each(
    `<?php if ($a > 1) include "../inc/nav.html"; ?>`,
    `<% if (a > 1) include("/inc/nav.html") %>`,
    `<!--#include virtual="/inc/nav.html?page=shop" -->`,
    `<!--#include virtual=/inc/nav.html-->`,
    `<!--#include file="gone.html" file="..\inc\nav.html" -->`,
    `<textarea><!--#include virtual="/inc/nav.html" --></textarea>`,
  )
  expect keeps_cart("index.{extension}", each("", "<!DOCTYPE html>") + code)
}

test "nothing hides an include in the code after it" {
  code = `<?php ` + each(Hurdle.all).code + ` require "../inc/nav.html" ?>`
  expect keeps_cart("index.php", code)
}

test "a menu that's only named, or included in a comment or by a script, isn't followed" {
  code = each(
    `<?php // include "../inc/nav.html" ?>`,
    `<?php #include "../inc/nav.html" ?>`,
    `<?php /* include "../inc/nav.html" */ ?>`,
    `<?php f('include "../inc/nav.html"'); $include("../inc/nav.html") ?>`,
    `<?php include $a; f("../inc/nav.html"); include "../inc/nav.html" . $old ?>`,
    `<!-- include virtual="/inc/nav.html" --><!--#flastmod virtual="/inc/nav.html" -->`,
    `<script>require("../inc/nav.html")</script><iframe src="/inc/nav.html"></iframe>`,
  )
  expect not keeps_cart("index.php", code)
}

test "an include that leads to no file is followed to what it might mean" {
  name = each("/blog/inc/nav.html", "/var/www/inc/nav.html", "../INC/Nav.html", "nav.html")
  expect keeps_cart("index.php", "<?php include '{name}' ?>", home: each("/", "/blog/"))
}

test "an include that leads to a file isn't followed to others of that name" {
  expect not keeps_cart("index.php", "<?php include 'nav.html' ?>", [("shop/nav.html", "")])
}

test "an include whose name very many files go by keeps them, but isn't followed" {
  most_followed = 16
  count = each(most_followed, most_followed + 1)
  paths = List.filled_by(count - 1, n => "old{n}/nav.html")
  sources = beside("shop/index.php", "<?php include 'nav.html' ?>", paths)
  expect orphans(sources + [("inc/nav.html", "<a href=cart/>"), ("shop/cart/index.html", "")]).size
    == count - most_followed
}

test "an include is followed through a link to a folder or to a file" {
  files = [
    File { path: "shop/index.shtml", bytes: 0 },
    File { path: "inc", bytes: 0, kind: :link("shared/v2") },
    File { path: "shared/v2/nav.html", bytes: 0, kind: :link("shared/menu.html") },
    File { path: "shared/menu.html", bytes: 0 },
    File { path: "shop/cart.html", bytes: 0 },
  ]
  site = link(files, address.top(), [], (file, _) => copy match file.path[..] {
    "shop/index.shtml" => "<!--#include virtual=/inc/nav.html -->".bytes
    "shared/menu.html" => "<a href=cart.html>".bytes
    else => "".bytes
  })

  expect trace.trace(site, Roots { entries: [0] })[4].verdict == :uncertain
}

test "an include in an included file may be relative to that file, or to the page" {
  head = "inc/deep/head." + each("php", "txt")
  code = "Menu: <?php include '{each("../nav.html", "../inc/nav.html")}' ?>"
  expect keeps_cart("index.php", "<?php include '../{head}' ?>", [
    (head, code),
    ("inc/inc/nav.html", ""),
  ])
}

test "an include from a file's own folder isn't looked for beside the page, or from the top" {
  code =
    "<?php include {each("__DIR__", "__dir__", "(__DIR__)", `\DirName(__FILE__)`)} . '/menu.txt' ?>"
  sources: List<(Str, Str)> = [
    ("shop/index.php", "<?php include '../inc/head.php' ?>"),
    ("inc/head.php", code),
    ("inc/menu.txt", "<a href=cart/>"),
    ("shop/menu.txt", "<a href=sale/>"),
    ("menu.txt", "<a href=sale/>"),
    ("shop/cart/index.html", ""),
    ("shop/sale/index.html", ""),
  ]

  expect orphans(sources) == ["shop/sale/index.html"]
}

test "a link's own folder is that of the file that it leads to" {
  files = [
    File { path: "shop/index.php", bytes: 0, kind: :link("app/page.php") },
    File { path: "app/page.php", bytes: 0 },
    File { path: "app/nav.php", bytes: 0 },
    File { path: "shop/nav.php", bytes: 0 },
    File { path: "shop/cart/index.html", bytes: 0 },
  ]
  site = link(files, address.top(), [], (file, _) => copy match file.path[..] {
    "app/page.php" => "<?php include __DIR__ . '/nav.php' ?>".bytes
    "app/nav.php" => "<a href=cart/>".bytes
    else => "".bytes
  })

  expect trace.trace(site, Roots { entries: [0] })[4].verdict == :uncertain
}

test "an include with no path doesn't keep another page that has the same menu" {
  page = "<!--#include virtual=/inc/nav.html -->"
  expect orphans([
    ("index.html", "<a href=shop/b.html>"),
    ("shop/a.html", page),
    ("shop/b.html", page),
    ("inc/nav.html", `<!--#include virtual="?part=2" -->`),
  ]) == ["shop/a.html"]
}

test "a base in one included file moves the addresses in another" {
  page = "<!--#include virtual=/inc/head.html --><!--#include virtual=/inc/nav.html -->"
  expect keeps_cart("sale/index.shtml", page, [("inc/head.html", "<base href=../>")])
}

test "an included style sheet's addresses lead from the page" {
  page = "<style><?php include '../css/a.css' ?></style>"
  expect orphans([
    ("shop/index.php", page),
    ("css/a.css", "a \{ b: url(a.gif) }"),
    ("css/a.gif", ""),
    ("shop/a.gif", ""),
    ("old/a.gif", ""),
  ]) == ["old/a.gif"]
}

test "a menu's links lead from the folder of each page that includes it" with scenarios {
  expect_report(
    [
      ("index.html", "<a href=\"shop/\">Shop</a>\n"),
      ("shop/index.shtml", "<!--#include virtual=\"/inc/nav.html\" -->\n"),
      ("inc/nav.html", "<a href=\"cart.html\">Cart</a>\n"),
      ("shop/cart.html", "<img src=\"pay.png\">\n"),
      ("shop/pay.png", "x".repeat(10)),
      ("old/index.shtml", "<!--#include virtual=\"/inc/nav.html\" -->\n"),
      ("old/cart.html", "<p>The old cart</p>\n"),
      ("2014/cart.html", "<p>An older cart</p>\n"),
    ],
    """
                 Files  Bytes
      Reachable      2     66
      Uncertain      3     59
      Orphaned       3     82
      Total          8    207

      Removing the orphans would save 82 B, with 0 B in 0 pictures and 0 B in 0 fonts.

      Island 1: 2 files, 61 bytes
                 20  old/cart.html
                 41  old/index.shtml

      Island 2: 1 file, 21 bytes
                 21  2014/cart.html

      Uncertain: 3 files, 59 bytes, because shop/index.shtml:1 has "#include virtual="/inc/nav.html""
                 29  inc/nav.html
                 20  shop/cart.html
                 10  shop/pay.png
      """,
  )
}

test "includes are followed through one another, even in a loop" with scenarios {
  expect_report(
    [
      ("index.html", "<a href=\"shop/\">Shop</a>\n"),
      ("shop/index.shtml", "<!--#include virtual=\"/inc/head.html\" -->\n"),
      ("inc/head.html", "<!--#include file=\"nav.html\" -->\n"),
      (
        "inc/nav.html",
        "<a href=\"cart/\"><img src=\"logo.png\"></a>\n<!--#include file=\"head.html\" -->\n",
      ),
      ("inc/logo.png", "x".repeat(10)),
      ("shop/logo.png", "x".repeat(20)),
      ("shop/cart/index.html", "<p>Cart</p>\n"),
      ("old/logo.png", "x".repeat(30)),
    ],
    """
                 Files  Bytes
      Reachable      2     67
      Uncertain      5    150
      Orphaned       1     30
      Total          8    247

      Removing the orphans would save 30 B, with 30 B in 1 picture and 0 B in 0 fonts.

      Island 1: 1 file, 30 bytes
                 30  old/logo.png

      Uncertain: 5 files, 150 bytes, because shop/index.shtml:1 has "#include virtual="/inc/head.html""
                 33  inc/head.html
                 10  inc/logo.png
                 75  inc/nav.html
                 12  shop/cart/index.html
                 20  shop/logo.png
      """,
  )
}

test "a server's code can include a menu" with scenarios {
  expect_report(
    [
      ("index.html", "<a href=\"shop/\">Shop</a>\n"),
      (
        "shop/index.php",
        "<?php\n$title = \"Our shop\";\nif ($n > 0) require_once \"../inc/nav.php\";\n?>\n",
      ),
      ("inc/nav.php", "<a href=\"cart/\">Cart</a>\n"),
      ("shop/cart/index.html", "<p>Cart</p>\n"),
      ("old/cart/index.html", "<p>The old cart</p>\n"),
    ],
    """
                 Files  Bytes
      Reachable      2     98
      Uncertain      2     37
      Orphaned       1     20
      Total          5    155

      Removing the orphans would save 20 B, with 0 B in 0 pictures and 0 B in 0 fonts.

      Island 1: 1 file, 20 bytes
                 20  old/cart/index.html

      Uncertain: 2 files, 37 bytes, because shop/index.php:3 has "../inc/nav.php"
                 25  inc/nav.php
                 12  shop/cart/index.html
      """,
  )
}

test "a menu can be included from the page's own folder" with scenarios {
  expect_report(
    [
      ("shop/p.php", "<?php include __DIR__ . \"/../inc/nav.php\"; ?>\n"),
      ("inc/nav.php", "<a href=\"sale/\">Sale</a>\n"),
      ("shop/sale/index.html", "<p>Sale</p>\n"),
      ("old/sale/index.html", "<p>Last year</p>\n"),
    ],
    """
                 Files  Bytes
      Reachable      1     46
      Uncertain      2     37
      Orphaned       1     17
      Total          4    100

      Removing the orphans would save 17 B, with 0 B in 0 pictures and 0 B in 0 fonts.

      Island 1: 1 file, 17 bytes
                 17  old/sale/index.html

      Uncertain: 2 files, 37 bytes, because shop/p.php:1 has "/../inc/nav.php"
                 25  inc/nav.php
                 12  shop/sale/index.html
      """,
    "site shop/p.php",
  )
}

test "--why names the include, and the included file that has the address" with scenarios {
  expect_report(
    [
      ("shop/index.shtml", "<p>\n<!--#include virtual=\"/inc/head.html\" -->"),
      ("inc/head.html", `<!--#include file="nav.html" -->`),
      ("inc/nav.html", "<a href=cart/>"),
      ("shop/cart/index.html", ""),
    ],
    """
      shop/cart/index.html is uncertain:
        shop/index.shtml is an entry page
        shop/index.shtml:2 includes inc/nav.html, which has an address that might lead to shop/cart/index.html: "#include virtual="/inc/head.html""

      inc/nav.html is uncertain:
        shop/index.shtml is an entry page
        shop/index.shtml:2 mentions inc/head.html: "#include virtual="/inc/head.html""
        inc/head.html:1 mentions inc/nav.html: "#include file="nav.html""
      """,
    "site shop/ --why shop/cart/ --why inc/nav.html",
  )
}

test "a menu and what it leads to have one cause, however it's included" with scenarios {
  padding = each(Text(), " ".repeat(100))
  code = each(
    `<!--#include` + "{padding}\r\n" + `virtual="/inc/nav.html?a=1" -->`,
    "<?php\n{padding}include '../inc/nav.html'; ?>",
    "<?php $a->b();\n{padding}include '../inc/nav.html'; ?>",
    "<% {padding}include('../inc/nav.html') %>",
  )
  files: List<(Str, Str)> = [
    ("shop/index.php", code),
    ("inc/nav.html", "<a href=cart/>"),
    ("shop/cart/index.html", ""),
  ]
  with_site(files, () => {
    expect run_command("site shop/").stdout.contains("Uncertain: 2 files, 14 bytes, because shop/")
  })
}

test "a heading quotes just the string of a plain include" with scenarios {
  files: List<(Str, Str)> = [("index.php", `<?php include "nav.php"; ?>`), ("nav.php", "")]
  with_site(files, () => {
    expect run_command("site index.php").stdout.contains("because index.php:1 has \"nav.php\"\n")
  })
}

// Even a link that's written as an include is, on its line, goes before the page's other links.
test "an include's heading goes first, whatever else has it" with scenarios {
  files: List<(Str, Str)> = [
    ("index.php", "<a href=b.html>\n<a href=a.html><?php include 'a.html' ?>"),
    ("a.html", "<img src=c.gif>"),
    ("b.html", "<img src=c.gif>"),
    ("c.gif", ""),
  ]

  with_site(files, () => {
    expect run_command("site index.php --why c.gif").stdout.contains("a.html:1 refers to c.gif")
  })
}

test "of a page's two encodings, the include's heading is in UTF-8" with scenarios {
  page = "<meta charset=iso-8859-1><?php include 'é/nav.php' ?>"
  with_site([("index.php", page), ("nav.php", "")], () => {
    expect run_command("site index.php").stdout.contains(`because index.php:1 has "é/nav.php"`)
  })
}

test "an include between <? and ?> is followed in a plain page, even inside a frame's markup" {
  code = each(
    "<? include '../inc/nav.html' ?>",
    `<iframe srcdoc="&lt;? include '../inc/nav.html' ?>"></iframe>`,
  )
  expect keeps_cart("index.html", code)
}
