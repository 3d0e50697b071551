// The strings in a server's code, and what mustn't hide them.
import server/scenarios
import ../linker { kept_by_page, orphans }
import ../main { expect_report }

// What might begin or end something, if a string or a comment were taken for code.
table Stray  | text: Str {
  word       | "a "
  apostrophe | "'"
  quote      | `"`
  backtick   | "`"
  comment    | "/*"
  slashes    | "//"
  hash       | "#"
  backslash  | `\\`
  closer     | "?>"
  newline    | "\n"
}

// The parts of PHP that hold any text, and what would end each too soon.
table Aside | before: Str  | after: Str | end: Str {
  doubled   | `f("`        | `");`      | `"`
  single    | "f('"        | "');"      | "'"
  command   | "f(`"        | "`);"      | "`"
  key       | `f("{$a["`   | `"]}");`   | `"`
  heredoc   | "f(<<<END\n" | "\nEND);"  | "END"
  hash      | "# "         | "\n"       | "\n"
  slashes   | "// "        | "\n"       | "\n"
  stars     | "/* "        | " */"      | "*/"
}

fn Aside.holding(self, strays: [Stray]) -> Text {
  is_line_comment = @end == "\n"
  held = strays.filter(stray => stray.text != @end and not (is_line_comment and stray == :closer))
  "{@before}{held.map(stray => stray.text).join(" ")}{@after}"
}

// Statements that each keep a file of their own.
table Statement | code: Str                                        | path: Str {
  folder        | `thumb("photos/" . $name);`                      | "photos/1.jpg"
  variable      | `f("team/$name.jpg");`                           | "team/ann.jpg"
  start         | "$base = 'img/sl';"                              | "img/slide.gif"
  long_string   | "echo 'Accept: */*\n// scans/' . $name;"         | "scans/2.jpg"
  long_script   | "echo '<script>\nrequire([\"menu\"])</script>';" | "js/menu.js"
  heredoc       | "f(<<<END\nimage/* url(maps/$n.png)\nEND);"      | "maps/3.png"
  heredoc_word  | "f(<<<END\nshow('logo')\nEND);"                  | "logo.svg"
}

test "a server's page is read as markup and as code" {
  expect orphans([
    (
      "index.php",
      `<?php include "top.inc"; $a = "team/$name.jpg"; ?><img src="flags/<?= $c ?>.png">`,
    ),
    ("top.inc", "<img src=logo.gif><?php echo <<<END\n<b style='background:url(a.gif)'>\nEND;"),
    ("team/ann.jpg", ""),
    ("flags/de.png", ""),
    ("logo.gif", ""),
    ("a.gif", ""),
    ("old.gif", ""),
  ]) == ["old.gif"]
}

test "a server's code counts in a page whose name doesn't say that it has any" {
  page = `<html><?php if ($user->is_new) include "welcome.inc"; ?>`
  expect orphans([(each("index.html", "index.php5"), page), ("welcome.inc", "")]) == []
}

test "a ?> in a string doesn't hide the rest of a server's code" {
  page = `<?php echo '<?xml version="1.0"?>'; $a = "team/$name.jpg"; ?> "old/"`
  expect orphans([("index.php", page), ("team/ann.jpg", ""), ("old/a.gif", "")]) == ["old/a.gif"]
}

test "a heredoc doesn't hide the rest of a server's code" {
  before = each("f(<<<END\nAccept: image/*\nEND);", "f(<<<END\nIt's ?> /*\n  END);".repeat(2))
  page = "<?php {before}\n$a = \"team/$name.jpg\"; ?>"
  expect orphans([("index.php", page), ("team/ann.jpg", "")]) == []
}

test "whatever is in its heredocs, a server's code keeps what the strings after them name" (
  texts: [[Stray; 3]; 2],
) {
  var code = ""
  for at, text in texts {
    code.add("f(<<<END\n{text.map(stray => stray.text).join("")}\nEND, \"d{at}/$name.jpg\");\n")
  }

  expect orphans([("index.php", "<?php {code} ?>"), ("d0/a.jpg", ""), ("d1/a.jpg", "")]) == []
}

test "no string or comment in PHP hides the strings after it" (
  code: [(Aside, [Stray; 3], Statement); 3],
) {
  source = code.map(((aside, strays, statement)) => aside.holding(strays) + statement.code).join("")
  paths = Statement.all.map(statement => Text(statement.path))
  page = "<?php {source}{each("", " ?>")}"
  expect Set.of(kept_by_page(each("index.php", "index.html"), page, paths))
    == Set.of(code.map(((_, _, statement)) => Text(statement.path)))
}

test "a # comment hides nothing between <% and %> either" {
  page = "<% # Shows one of photos/*\nsrc = 'photos/' + name %>"
  expect orphans([("index.html", page), ("photos/1.jpg", "")]) == []
}

test "an import that PHP prints isn't its own" {
  code = "<?php # /*\nf('\nimport \"./a.js\"'); ?>"
  expect kept_by_page("index.php", code, ["a.js"]) == ["a.js"]
}

test "a long string or a # comment in PHP doesn't hide the strings after it" with scenarios {
  expect_report(
    [
      (
        "index.php",
        """
          <?php
          echo "<li>
          " . thumb("photos/" . $name) . "</li>";

          """,
      ),
      (
        "scan.php",
        """
          <?php
          # Shows one of scans/*
          $src = "scans/" . $name;

          """,
      ),
      ("photos/1.jpg", "photo\n"),
      ("scans/2.jpg", "scan\n"),
      ("old/3.jpg", "old photo\n"),
    ],
    """
                 Files  Bytes
      Reachable      2    111
      Uncertain      2     11
      Orphaned       1     10
      Total          5    132

      Removing the orphans would save 10 B, with 10 B in 1 picture and 0 B in 0 fonts.

      Island 1: 1 file, 10 bytes
                 10  old/3.jpg

      Uncertain: 1 file, 6 bytes, because index.php:3 has "photos/"
                  6  photos/1.jpg

      Uncertain: 1 file, 5 bytes, because scan.php:3 has "scans/"
                  5  scans/2.jpg
      """,
    "site index.php scan.php",
  )
}

test "each reading of a server's page adds what only it finds" with scenarios {
  expect_report(
    [
      (
        "index.php",
        """
          <img <?php if ($day) \{ ?> src="sun.gif" <?php } else \{ ?> src="moon.gif" <?php } ?>>
          <?php
          if ($n > 0) echo "<img src='new.gif'>";
          # f("scans/" . $n);
          // See notes.pdf
          ?>
          <a href="short.html">Short</a> <a href="old.php5">Old</a>

          """,
      ),
      ("sun.gif", "sun\n"),
      ("moon.gif", "moon\n"),
      ("new.gif", "new\n"),
      ("scans/1.jpg", "a scan\n"),
      ("notes.pdf", "notes\n"),
      ("short.html", "<a <? echo $on ?> href=\"about/\">About</a>\n"),
      ("about/index.html", "<p>About</p>\n"),
      ("old.php5", "<?php\n\ninclude \"top.inc\";\n"),
      ("top.inc", "<p>Top</p>\n"),
      ("unused.gif", "unused\n"),
    ],
    """
                 Files  Bytes
      Reachable      7    323
      Uncertain      3     24
      Orphaned       1      7
      Total         11    354

      Removing the orphans would save 7 B, with 7 B in 1 picture and 0 B in 0 fonts.

      Island 1: 1 file, 7 bytes
                  7  unused.gif

      Uncertain: 1 file, 11 bytes, because old.php5:3 has "top.inc"
                 11  top.inc

      Uncertain: 1 file, 7 bytes, because index.php:4 has "scans/"
                  7  scans/1.jpg

      Uncertain: 1 file, 6 bytes, because index.php:5 has "// See notes.pdf"
                  6  notes.pdf
      """,
    "site index.php",
  )
}
