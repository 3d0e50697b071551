// The folders that a server's code lists.
import server/scenarios
import ../linker { kept_by_page }
import ../main { expect_report }
import ./pieces { Hurdle, Setting, Standing }

// Pieces of a server's code that do or don't call a function that lists a folder.
table Lister  | code: Str                              | is_called: Bool {
  scandir     | "foreach (scandir($dir) as $f) f($f);" | true
  opendir     | "$open = @opendir ($dir);"             | true
  glob        | "$all = glob/* all */($pattern);"      | true
  iterator    | `$all = new \DirectoryIterator($dir);` | true
  capitals    | "ScanDir($dir);"                       | true
  slashes     | "// scandir($dir);\n"                  | false
  hash        | "$a = 1;# scandir($dir);\n"            | false
  stars       | "/*\n scandir($dir); */"               | false
  in_string   | "f('scandir($dir)');"                  | false
  longer_name | "my_glob($dir); globe($dir);"          | false
  variable    | "$glob($dir);"                         | false
  not_called  | "$a->glob = 1;"                        | false
}

table Album | word: Str {
  photos    | "photos"
  capitals  | "PHOTOS"
  dashed    | "old-photos"
  year      | "2019"
  accented  | "été"
  absent    | "videos"
}

const album_files: List<Text> = [
  "photos/a.gif", "photos/2019/b.gif", "old/Photos/c.gif", "old-photos/d.gif", "été/e.gif",
  "my photos/f.gif", "photos2/g.gif", "photos.gif", "img/h.gif",
]

test "a server's plain word keeps what it would with a slash, just if its page lists a folder" (
  standing: Standing,
  lister: Lister,
  hurdles: [Hurdle; 2],
  albums: [Album; 2],
) {
  setting = Setting { place: :php, standing }
  code = "$dir = '{albums[0].word}'; {hurdles[0].code} {lister.code} {hurdles[1].code}\n"
    + "f(\"{albums[1].word}\"); // f('img')\n# f('photos2')\n"

  ending = if lister.is_called { "/" } else { "" }
  var expected = setting.kept_by(code.replace(lister.code, ""), album_files)
  for album in albums {
    expected.add_all(setting.kept_by("f('{album.word}{ending}')", album_files))
  }

  expect setting.kept_by(code, album_files) == expected
}

test "a folder can be listed in each kind of page that has a server's code" {
  page = each("index.php", "index.php5", "index.html", "index.asp")
  code = each(
    `<?php $dir = "été" ?><p><?= f(scandir($dir)) ?>`,
    `<% dir = "été" ' It's a word` + "\n" + `f(glob(dir)) %>`,
  )
  expect kept_by_page(page, code, album_files) == ["été/e.gif"]
}

test "a listing and a word only count in a server's code" {
  code = each(
    `<?php $dir = "été" ?> scandir($dir) <script>glob(dir)</script>`,
    `<?php scandir($dir) ?> "été" <script>f("été")</script><p data-dir="été">`,
    `<% dir = "été" %><%-- glob(dir) --%><% ' glob(dir) %>`,
  )
  expect kept_by_page("index.php", code, album_files) == []
}

test "a listed folder's name can have spaces, but a phrase doesn't name its last word" {
  code = `<?php $title = "Our photos"; $sql = "*"; scandir("my photos") ?>`
  expect kept_by_page("index.php", code, album_files.filter(path => path != "photos.gif"))
    == ["my photos/f.gif"]
}

test "the photos in a folder that a page lists are uncertain" with scenarios {
  expect_report(
    [
      (
        "index.php",
        "<?php\n$dir = \"photos\";\nforeach (scandir($dir) as $f) show($dir, $f);\n?>\n",
      ),
      ("photos/a.jpg", "x".repeat(10)),
      ("photos/2019/b.jpg", "x".repeat(20)),
      ("img/old.jpg", "x".repeat(30)),
    ],
    """
                 Files  Bytes
      Reachable      1     72
      Uncertain      2     30
      Orphaned       1     30
      Total          4    132

      Removing the orphans would save 30 B, with 30 B in 1 picture and 0 B in 0 fonts.

      Island 1: 1 file, 30 bytes
                 30  img/old.jpg

      Uncertain: 2 files, 30 bytes, because index.php:2 has "photos"
                 20  photos/2019/b.jpg
                 10  photos/a.jpg
      """,
    "site index.php",
  )
}

test "a listing keeps nothing from a comment or from an orphaned page" with scenarios {
  expect_report(
    [
      ("index.php", "<?php\n$title = \"photos\";\n// scandir($title);\n?>\n"),
      ("photos/a.jpg", "x".repeat(10)),
      ("old.php", "<?php\n$list = opendir(\"scans\");\n?>\n"),
      ("scans/a.jpg", "x".repeat(20)),
      ("scans/b.jpg", "x".repeat(30)),
    ],
    """
                 Files  Bytes
      Reachable      1     48
      Uncertain      0      0
      Orphaned       4     95
      Total          5    143

      Removing the orphans would save 95 B, with 60 B in 3 pictures and 0 B in 0 fonts.

      Island 1: 3 files, 85 bytes
                 35  old.php
                 20  scans/a.jpg
                 30  scans/b.jpg

      Island 2: 1 file, 10 bytes
                 10  photos/a.jpg
      """,
    "site index.php",
  )
}
