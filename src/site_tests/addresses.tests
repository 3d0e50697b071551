// Where an address leads, and what it might mean if no file is there.
import server/scenarios { CommandResult, run_command }
import ../linker { beside, orphans, uncertain, with_verdict }
import ../main { expect_report, with_site }
import ./pieces { Nest, nested }

// Addresses, and files that a server might answer them with.
table Served    | address: Str        | path: Str {
  picture       | "img/a.jpg"         | "img/a.jpg"
  missing_size  | "img/É-300x200.jpg" | "img/É.jpg"
  other_case    | "IMG/B.GIF"         | "img/b.gif"
  escaped       | "img/c%2520d.gif"   | "img/c%20d.gif"
  listed        | "files/"            | "files/old/a.zip"
  rare_index    | "shop/"             | "shop/index.cgi"
  index_page    | "files/"            | "files/index.html"
  dotted_folder | "v1.2/"             | "v1.2/index.html"
  dotted_page   | "team/j.smith"      | "team/j.smith.html"
  compressed    | "a.txt"             | "a.txt.gz"
}

table Answerer | name: Str | runs_code: Bool {
  php          | "g.php"   | true
  capitals     | "G.PHP"   | true
  asp          | "g.aspx"  | true
  spaced       | "a b.jsp" | true
  plain        | "g.html"  | false
  text         | "g.txt"   | false
}

test "a link can leave out an index page or an extension" {
  expect with_verdict(:reachable, [
    ("index.html", `<a href="blog/"><a href="about">`),
    ("blog/index.html", `<img src="a.png">`),
    ("blog/a.png", ""),
    ("about.html", ""),
    ("a.png", ""),
  ]) == ["index.html", "blog/index.html", "blog/a.png", "about.html"]
}

test "each attribute that holds an address makes its file reachable" {
  attributes = [
    "href", "src", "xlink:href", "poster", "background", "data", "action", "formaction", "cite",
    "longdesc", "lowsrc", "manifest", "srcset", "imagesrcset",
  ]
  purposes = [
    "og:image", "og:image:url", "og:image:secure_url", "og:video", "og:audio", "twitter:image",
    "msapplication-TileImage", "msapplication-config",
  ]
  tag = each(
    attributes.map(name => "<a {name}=a.png>")
      + purposes.map(name => "<meta name={name} content=a.png>")
  )
  expect with_verdict(:reachable, [("index.html", tag), ("a.png", "")]) == ["index.html", "a.png"]
}

test "an address or a base that isn't a file's leads nowhere, and hides no other" {
  page = "<base href=about:blank><a href=mailto:b.png><img src=a.png>"
  expect orphans([("index.html", page), ("a.png", ""), ("b.png", "")]) == ["b.png"]
}

test "an empty text area doesn't hide the rest of an XHTML page" {
  expect orphans([("index.xhtml", `<textarea rows="2"/><img src="a.png"/>`), ("a.png", "")]) == []
}

test "in XHTML, a tag that closes itself is the same as one with an end tag" {
  name = each(
    "title",
    "textarea",
    "script",
    "style",
    "iframe",
    "noframes",
    "noembed",
    "noscript",
    "xmp",
    "plaintext",
    "svg",
    "p",
  )
  page = "<{name}/>\n".repeat(20) + `<img src="a.png"/><!-- <img src="b.png"/> -->`
  expect with_verdict(:reachable, [("index.xhtml", page), ("a.png", ""), ("b.png", "")])
    == ["index.xhtml", "a.png"]
}

test "a base moves every address in its page" {
  expect orphans([
    ("index.html", `<img src=a.png><base href="v2/">`),
    ("a.png", ""),
    ("v2/a.png", ""),
  ]) == ["a.png"]
}

test "a style sheet's addresses are relative to the sheet" {
  expect orphans([
    ("index.html", `<link rel=stylesheet href="css/site.css?v=2">`),
    ("css/site.css", `@import "fonts/all.css"; a { background: url(a.png) }`),
    ("css/fonts/all.css", `@font-face { src: url(a.eot?#iefix) }`),
    ("css/fonts/a.eot", ""),
    ("css/a.png", ""),
    ("a.png", ""),
  ]) == ["a.png"]
}

test "an address that leads nowhere keeps what it might have meant" {
  expect uncertain([
    (
      "index.html",
      `<img src="IMG/A.PNG"><a href="About/"><img src="/blog/img/b.png"><img src="c.png">`,
    ),
    ("img/a.png", ""),
    ("about/index.html", ""),
    ("img/b.png", ""),
    ("img/c.png", ""),
    ("old/a.png", ""),
  ]) == ["img/a.png", "about/index.html", "img/b.png", "img/c.png"]
}

test "an unused folder doesn't hide what a path might mean without its first folders" {
  page = each(
    "<img src=/blog/img/a.png>",
    "<img src=https://example.com/blog/img/a.png>",
    "<script>f('/blog/img/a.png')</script>",
    "<script>f('https://example.com/blog/IMG/' + name + '.png')</script>",
  )
  expect uncertain([("index.html", page), ("img/a.png", ""), ("old/blog/img/b.gif", "")])
    == ["img/a.png"]
}

test "an old copy of the site doesn't hide what an address might mean" {
  expect uncertain([
    ("index.html", "<img src=/blog/img/a.png>"),
    ("img/a.png", ""),
    ("old/blog/img/a.png", ""),
    ("old/img/a.png", ""),
  ]) == ["img/a.png", "old/blog/img/a.png"]
}

test "a broken link doesn't keep every page of that name" {
  expect orphans([
    ("index.html", `<a href="contact.html"><a href="https://other.example/index.html">`),
    ("old/contact.html", ""),
    ("old/index.html", ""),
  ]) == ["old/contact.html", "old/index.html"]
}

test "a template, a query or a folder with no index page might name files" {
  expect uncertain([
    ("index.html", `<img src="team/{{ name }}.jpg"><a href="?show=a.png"><a href="files/">`),
    ("team/ann.jpg", ""),
    ("team/ann.gif", ""),
    ("a.png", ""),
    ("files/b.zip", ""),
  ]) == ["team/ann.jpg", "a.png", "files/b.zip"]
}

test "an address might mean a file that's only there compressed" {
  expect uncertain([("index.html", "<a href=a.txt>"), ("a.txt.gz", "")]) == ["a.txt.gz"]
}

test "a size that's missing might be made from the rest of its family" {
  expect uncertain([("index.html", "<img src=a-300x200.jpg>"), ("a.jpg", ""), ("b.jpg", "")])
    == ["a.jpg"]
}

test "a full address is certain only if it's the site's own" {
  sources: List<(Str, Str)> = [
    (
      "index.html",
      `<img src="https://example.com/blog/a.png"><img src="/blog/b.png"><img src="//cdn/c.png">`,
    ),
    ("a.png", ""),
    ("b.png", ""),
    ("c.png", ""),
  ]

  expect uncertain(sources) == ["a.png", "b.png", "c.png"]
  expect with_verdict(:uncertain, sources, "/blog") == ["a.png", "c.png"]
  expect with_verdict(:uncertain, sources, "http://Example.com/blog/") == ["c.png"]
  expect with_verdict(:orphaned, sources, "https://example.org/elsewhere/") == []
}

test "--url says which addresses are the site's own" with scenarios {
  with_site([("index.html", "<img src=https://example.com/a.png>"), ("a.png", "")], () => {
    expect run_command("site index.html --why a.png").stdout.starts_with("a.png is uncertain")
    expect run_command("site index.html --why a.png --url https://example.com").stdout
      .starts_with("a.png is reachable")
    expect run_command("site index.html --url example.com")
      is CommandResult { exit_code: 2, stdout: "", .. }
  })
}

test "a full address might mean another size, a folder's files, or a folder with a dot" {
  (path, file) = each(
    ("img/a-300x200.jpg", "img/a.jpg"),
    ("files/", "files/a.zip"),
    ("v1.2/", "v1.2/index.html"),
  )
  expect orphans([("index.html", "<a href=https://example.com/{path}>"), (file, "")]) == []
}

test "leaving out --url, or giving another name of the host, makes no file an orphan" (
  linked: [Served; 3],
  present: [Served; 8],
) {
  home = each("https://example.com/", "https://example.com/blog/", "/blog/")
  page = linked.map(served => "<a href={home}{served.address}>").join("")
  var sources: List<(Str, Str)> = [("index.html", page)]
  for served in present { sources.push_unique((served.path, "")) }
  unused = with_verdict(:orphaned, sources, home)
  for path in with_verdict(:orphaned, sources, each("/", "https://www.example.com/")) {
    expect unused.has(path)
  }
}

test "another host's address doesn't keep a folder, unless it ends with a slash" {
  page = "<link href=https://fonts.googleapis.com/css?family=Lato>"
  expect orphans([("index.html", page), ("css/old.css", "")]) == ["css/old.css"]
}

test "a path after a server's page keeps what a link to the page would, and after another, nothing" (
  linked: Answerer,
  folder: [Nest; 2],
  present: [([Nest; 2], Answerer); 6],
) {
  start = each("", "/", "../", "/blog/", "https://example.com/blog/")
  home = each("/", "https://example.com/blog/")
  paths = Set.of(
    ["{nested(folder)}{linked.name}"]
      + present.map(((folders, page)) => "{nested(folders)}{page.name}")
  ).keys()

  address = "{start}{nested(folder)}{linked.name}"
  link_to_page = if linked.runs_code { "<a href='{address}'>" } else { "" }
  unused = with_verdict(:orphaned, beside("old/index.html", link_to_page, paths), home)

  for rest in ["/2019", "/2019/", "/2019/a.gif?size=2#top", "/\{\{ year }}"] {
    page = "<a href='{address}{rest}'>"
    expect with_verdict(:uncertain, beside("old/index.html", page, paths), home)
      == paths.filter(path => not unused.has(path))
  }

  // A slash alone may also be a slip, which can keep any file of that name.
  slipped = beside("old/index.html", "<a href='{address}/'>", paths)
  expect with_verdict(:orphaned, slipped, home).all(path => unused.has(path))
}

test "a path can go on after any kind of server's page" {
  page = "g." + each("phtml", "asp", "cfm", "php3", "php4", "php5", "cgi")
  expect uncertain([("index.html", "<a href={page}/2019>"), (page, "")]) == [page]
}

test "a server's page isn't kept by a longer name, or by an address that leads to a file" {
  page = `<a href="g.php2019"><a href="g.php.old/a"><a href="old.php/a.gif">`
  expect orphans([("index.html", page), ("g.php", ""), ("OLD.php", ""), ("old.php/a.gif", "")])
    == ["g.php", "OLD.php"]
}

test "a path can go on after a server's page, but not after a plain one" with scenarios {
  expect_report(
    [
      (
        "index.html",
        "<a href=\"gallery.php/2019\">Photos</a>\n<a href=\"about.html/2019\">About</a>\n",
      ),
      ("gallery.php", "<img src=\"/img/frame.png\">\n"),
      ("img/frame.png", "x".repeat(10)),
      ("about.html", "<p>About us</p>\n"),
    ],
    """
                 Files  Bytes
      Reachable      1     74
      Uncertain      2     37
      Orphaned       1     16
      Total          4    127

      Removing the orphans would save 16 B, with 0 B in 0 pictures and 0 B in 0 fonts.

      Island 1: 1 file, 16 bytes
                 16  about.html

      Uncertain: 2 files, 37 bytes, because index.html:1 has "gallery.php/2019"
                 27  gallery.php
                 10  img/frame.png
      """,
  )
}

test "a base, an import and a conditional comment are followed, and other comments aren't"
    with scenarios {
  expect_report(
    [
      (
        "index.html",
        """
          <base href="v2/">
          <link rel="stylesheet" href="a.css?v=2">
          <img srcset="hero-640w.jpg 640w">
          <!--[if IE]><img src="ie.gif"><![endif]-->
          <!-- <img src="sale.gif"> -->

          """,
      ),
      ("v2/a.css", "@import \"fonts/all.css\";\n/* url(sale.gif) */\n"),
      ("v2/fonts/all.css", "@font-face \{ src: url(new.woff2) }\n"),
      ("v2/fonts/new.woff2", "a font\n"),
      ("v2/fonts/old.woff", "an older font\n"),
      ("v2/hero-640w.jpg", "small\n"),
      ("v2/hero.jpg", "full size\n"),
      ("v2/ie.gif", "ie\n"),
      ("v2/sale.gif", "sale\n"),
      ("v2/sale@2x.gif", "larger sale\n"),
      ("a.css", "p \{ margin: 0 }\n\n\n\n"),
    ],
    """
                 Files  Bytes
      Reachable      7    272
      Uncertain      0      0
      Orphaned       4     50
      Total         11    322

      Removing the orphans would save 50 B, with 17 B in 2 pictures and 14 B in 1 font.

      Island 1: 1 file, 19 bytes
                 19  a.css

      Island 2: 2 files, 17 bytes
                  5  v2/sale.gif
                 12  v2/sale@2x.gif

      Island 3: 1 file, 14 bytes
                 14  v2/fonts/old.woff
      """,
  )
}

test "with --url, each kind of address that leads to no file has its own heading" with scenarios {
  expect_report(
    [
      (
        "index.html",
        """
          <img src="https://example.com/blog/img/a.png">
          <img src="//cdn.example.org/img/b.png">
          <img src="IMG/C.PNG">
          <img src="img/d-300x200.jpg">
          <a href="files/">Files</a>
          <a href="contact.html">Contact</a>

          """,
      ),
      ("img/a.png", "a\n"),
      ("img/b.png", "bb\n"),
      ("img/c.png", "ccc\n"),
      ("img/d.jpg", "dddd\n"),
      ("files/2019/e.zip", "eeeee\n"),
      ("old/contact.html", "<p>Old</p>\n"),
    ],
    """
                 Files  Bytes
      Reachable      2    203
      Uncertain      4     18
      Orphaned       1     11
      Total          7    232

      Removing the orphans would save 11 B, with 0 B in 0 pictures and 0 B in 0 fonts.

      Island 1: 1 file, 11 bytes
                 11  old/contact.html

      Uncertain: 1 file, 6 bytes, because index.html:5 has "files/"
                  6  files/2019/e.zip

      Uncertain: 1 file, 5 bytes, because index.html:4 has "img/d-300x200.jpg"
                  5  img/d.jpg

      Uncertain: 1 file, 4 bytes, because index.html:3 has "IMG/C.PNG"
                  4  img/c.png

      Uncertain: 1 file, 3 bytes, because index.html:2 has "//cdn.example.org/img/b.png"
                  3  img/b.png
      """,
    "site index.html --url https://example.com/blog/",
  )
}
