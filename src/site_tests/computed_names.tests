// The names that a script might work out by a `replace` call, or from the start of a path.
import server/scenarios { run_command }
import ../linker { uncertain }
import ../main { expect_report, with_site }
import ./pieces { Setting }

// There are few pieces, so that they repeat and overlap.
table Piece | text: Str {
  nothing   | ""
  a         | "a"
  b         | "b"
  capital   | "B"
  space     | " "
  folder    | "a/"
}

fn joined(pieces: [Piece]) -> Text { pieces.map(piece => piece.text).join("") }

table ReplaceCall | before: Str                | between: Str          | after: Str {
  plain           | "p.src = p.src.replace("   | ", "                  | ")"
  every_place     | "f(p.replaceAll("          | ","                   | "))"
  chained         | "p.replace(q, r).replace(" | ", "                  | ").trim()"
  optional        | "p?.replace?.("            | ", "                  | ")"
  spread_out      | "p.replace /* a */ ( "     | " /* b */ , /* c */ " | " , )"
}

// Whether the second string is put for the first at some place in `other` to make `path`.
fn is_replaced(other: Str, first: Str, second: Str, path: Str) -> Bool {
  for at in 0..other.size {
    if not first.is_empty() and other[at..].starts_with_no_case_ascii(first) {
      if path.equals_no_case_ascii(other[..at] + second + other[at + first.size..]) { return true }
    }
  }

  false
}

// What a string can have in front of a folder's name.
table Lead     | text: Str {
  nothing      | ""
  top          | "/"
  parent       | "../"
  other_folder | "assets/"
  host         | "https://example.com/"
  unknown      | "' + root + '"
  markup       | "<img src="
}

table FolderName | text: Str {
  img            | "img"
  capitals       | "IMG"
  longer         | "oldimg"
  spaced         | "my pics"
}

table Stem | text: Str {
  short    | "sl"
  slide    | "slide"
  capital  | "Slide"
  inside   | "aslide"
}

// The rest of a file's path after its stem.
table Ending | text: Str {
  numbered   | "1.gif"
  bare       | "2"
  deeper     | "x/a.gif"
}

data Slide { is_nested: Bool, folder: FolderName, stem: Stem, ending: Ending }

fn Slide.path(self) -> Text {
  "{if @is_nested { "a/" } else { "" }}{@folder.text}/{@stem.text}{@ending.text}"
}

test "a replacement keeps just the files that it could make of others" (
  setting: Setting,
  call: ReplaceCall,
  strings: [[Piece; 2]; 2],
  ends: [[Piece; 2]; 3],
) {
  (first, second) = (joined(strings[0]), joined(strings[1]))
  var names = Set<Text>()
  for end in ends {
    for middle in [first, second, first + first, first + second, second + second] {
      names.add("{end[0].text}{middle}{end[1].text}x.gif")
    }
  }

  paths = names.keys()
  code = "{call.before}'{first}'{call.between}'{second}'{call.after}"

  // Each string still names what it would anywhere else.
  var expected = setting.kept_by("f('{first}', '{second}')", paths)
  if setting.standing != :orphaned {
    expected.extend(
      paths.filter(
        path => paths.any(other => other != path and is_replaced(other, first, second, path))
      )
    )
  }

  expect setting.kept_by(code, paths) == expected
  expect setting.kept_by("// {code}", paths).is_empty()
}

test "a replacement can be in a folder's name, or have accents and spaces" {
  expect uncertain([
    ("index.html", `<script>a.replace("/day", "/night").replace("É ", "è ")</script>`),
    ("day/sky.gif", ""),
    ("night/sky.gif", ""),
    ("cafe\u{301} 1.gif", ""),
    ("cafè 1.gif", ""),
  ]) == ["day/sky.gif", "night/sky.gif", "cafè 1.gif"]  // "/day" names its folder by itself.
}

test "a rollover's other picture is uncertain" with scenarios {
  expect_report(
    [
      ("index.html", "<script src=\"js/a.js\"></script>\n<img src=\"img/home_off.gif\">\n"),
      ("js/a.js", "pic.src = pic.src.replace(\"off.gif\", \"on.gif\");\n"),
      ("img/home_off.gif", "x".repeat(10)),
      ("img/home_on.gif", "x".repeat(20)),
      ("img/button.gif", "x".repeat(30)),
    ],
    """
                 Files  Bytes
      Reachable      3    119
      Uncertain      1     20
      Orphaned       1     30
      Total          5    169

      Removing the orphans would save 30 B, with 30 B in 1 picture and 0 B in 0 fonts.

      Island 1: 1 file, 30 bytes
                 30  img/button.gif

      Uncertain: 1 file, 20 bytes, because js/a.js:1 has "on.gif"
                 20  img/home_on.gif
      """,
  )
}

test "a replacement is quoted by its second string, or by its first if that's empty"
    with scenarios {
  script = """
    a.src = a.src.replace("svg", "png");
    b.src = b.src.replaceAll('_bw', '');
    // c.replace("svg", "gif")

    """
  expect_report(
    [
      (
        "index.html",
        "<script src=\"js/a.js\"></script>\n<img src=\"logo.svg\"><img src=\"team_bw.jpg\">\n",
      ),
      ("js/a.js", script),
      ("logo.svg", "<svg></svg>"),
      ("logo.png", "x".repeat(40)),
      ("logo.gif", "x".repeat(7)),
      ("old.png", "x".repeat(25)),
      ("team_bw.jpg", "x".repeat(12)),
      ("team.jpg", "x".repeat(15)),
    ],
    """
                 Files  Bytes
      Reachable      4    200
      Uncertain      2     55
      Orphaned       2     32
      Total          8    287

      Removing the orphans would save 32 B, with 32 B in 2 pictures and 0 B in 0 fonts.

      Island 1: 1 file, 25 bytes
                 25  old.png

      Island 2: 1 file, 7 bytes
                  7  logo.gif

      Uncertain: 1 file, 40 bytes, because js/a.js:1 has "png"
                 40  logo.png

      Uncertain: 1 file, 15 bytes, because js/a.js:2 has "_bw"
                 15  team.jpg
      """,
  )
}

test "the start of a path keeps just the files in such a folder that start so" (
  setting: Setting,
  lead: Lead,
  folder: FolderName,
  stem: Stem,
  slides: [Slide; 8],
) {
  var expected = Set<Text>()
  for slide in slides {
    is_named = slide.ending != :deeper
      and slide.folder.text.equals_no_case_ascii(folder.text)
      and slide.stem.text.starts_with_no_case_ascii(stem.text)
    if is_named and setting.standing != :orphaned { expected.add(slide.path()) }
  }

  paths = Set.of(slides.map(slide => slide.path())).keys()
  code = "base = '{lead.text}{folder.text}/{stem.text}'; show(base + n)"
  expect setting.kept_by(code, paths) == expected
  expect setting.kept_by("// {code}", paths).is_empty()
}

test "the start of a path counts in all that's read as a script's strings, and nowhere else" {
  expect uncertain([
    (
      "index.html",
      `<a href=a.json><a href=a.txt><img data-base="img/a" src="{{ root }}/img/b" alt="v1.0 img/c">`,
    ),
    ("a.json", `{"base": "img/d"}`),
    ("a.txt", "v1.0 img/e"),
    ("img/a1.gif", ""),
    ("img/b1.gif", ""),
    ("img/c1.gif", ""),
    ("img/d1.gif", ""),
    ("img/e1.gif", ""),
  ]) == ["img/a1.gif", "img/b1.gif", "img/d1.gif"]
}

test "the start of a path names the files in that folder that start so" with scenarios {
  script = """
    var base = "img/slide";
    pic.src = base + n + "." + ext;
    fetch("/api/slide");

    """
  expect_report(
    [
      ("index.html", "<script src=\"js/a.js\"></script>\n"),
      ("js/a.js", script),
      ("img/slide1.jpg", "x".repeat(10)),
      ("img/Slide2.png", "x".repeat(20)),
      ("img/logo.png", "x".repeat(30)),
      ("old/slide1.jpg", "x".repeat(40)),
      ("slideshow.gif", "x".repeat(5)),
    ],
    """
                 Files  Bytes
      Reachable      2    109
      Uncertain      2     30
      Orphaned       3     75
      Total          7    214

      Removing the orphans would save 75 B, with 75 B in 3 pictures and 0 B in 0 fonts.

      Island 1: 1 file, 40 bytes
                 40  old/slide1.jpg

      Island 2: 1 file, 30 bytes
                 30  img/logo.png

      Island 3: 1 file, 5 bytes
                  5  slideshow.gif

      Uncertain: 2 files, 30 bytes, because js/a.js:1 has "img/slide"
                 20  img/Slide2.png
                 10  img/slide1.jpg
      """,
  )
}

test "a server's page can have the start of a path too" with scenarios {
  expect_report(
    [
      ("index.php", `<?php $f = "img/slide" . $n . "." . $ext; ?>` + "\n"),
      ("img/slide1.png", "x".repeat(10)),
      ("img/logo.png", "x".repeat(30)),
    ],
    """
                 Files  Bytes
      Reachable      1     45
      Uncertain      1     10
      Orphaned       1     30
      Total          3     85

      Removing the orphans would save 30 B, with 30 B in 1 picture and 0 B in 0 fonts.

      Island 1: 1 file, 30 bytes
                 30  img/logo.png

      Uncertain: 1 file, 10 bytes, because index.php:1 has "img/slide"
                 10  img/slide1.png
      """,
    "site index.php",
  )
}

test "only the end of a long string is quoted for the start of a path" with scenarios {
  page = "<script>f('{"x".repeat(500)} img/slide')</script>"
  with_site([("index.html", page), ("img/slide1.jpg", "")], () => {
    expect run_command("site index.html").stdout.contains(`has "img/slide"`)
  })
}

test "an orphaned script is one island with all that it might name" with scenarios {
  script = """
    pic.src = pic.src.replace("off.gif", "on.gif");
    var base = "img/slide";
    require(["gallery"]);

    """
  expect_report(
    [
      ("index.html", "<img src=\"img/home_off.gif\">\n"),
      ("js/old.js", script),
      ("js/gallery.js", "open();\n"),
      ("img/home_off.gif", "x".repeat(10)),
      ("img/home_on.gif", "x".repeat(20)),
      ("img/slide1.jpg", "x".repeat(30)),
    ],
    """
                 Files  Bytes
      Reachable      2     39
      Uncertain      0      0
      Orphaned       4    152
      Total          6    191

      Removing the orphans would save 152 B, with 50 B in 2 pictures and 0 B in 0 fonts.

      Island 1: 4 files, 152 bytes
                 20  img/home_on.gif
                 30  img/slide1.jpg
                  8  js/gallery.js
                 94  js/old.js
      """,
  )
}
