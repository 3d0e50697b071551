// The names that are written in full, in a text file or among other text.
import ../linker { orphans, uncertain }

// What people put in the names of their files and folders.
table Mark   | text: Str {
  letter     | "a"
  accent     | "É"
  space      | " "
  open       | "("
  close      | ")"
  apostrophe | "'"
  comma      | ","
  ampersand  | "&"
  folder     | "b/b"
}

// The ways in which a file can list a path, and how each spells a space and an ampersand.
table Listed | path: Str   | before: Str           | after: Str   | space: Str | ampersand: Str {
  element    | "list.xml"  | "<a><b>"              | "</b></a>"   | " "        | "&amp;"
  row        | "list.csv"  | "1,"                  | ",A caption" | " "        | "&"
  sentence   | "list.txt"  | "See "                | ". And more" | " "        | "&"
  joined     | "list.js"   | `f("x.gif|`           | `|y.gif")`   | " "        | "&"
  style      | "list.js"   | `f("url(`             | `)")`        | "%20"      | "&"
  markup     | "list.js"   | `f("<img src=\"`      | `\">")`      | " "        | "&amp;"
  attribute  | "list.html" | `<p data-all="x.gif,` | `">`         | " "        | "&amp;"
  query      | "list.html" | `<img src="?f=`       | `&w=9">`     | "+"        | "%26"
}

test "a template of an unknown language keeps what it names, even if it starts as a page does" {
  page = each("", "<!DOCTYPE html>") + each(`{% include "top.inc" %}`, `@RenderPage("top.inc")`)
  expect uncertain([("index.template", page), ("top.inc", "")]) == ["top.inc"]
}

test "any other text file keeps what it names, and a binary one doesn't" {
  expect orphans([
    ("index.html", `<a href=feed.xml><a href=about><a href=old.zip>`),
    ("feed.xml", "<link>https://example.com/post/</link><icon>a.png</icon>"),
    ("about", "<!DOCTYPE html><a href=team/>"),
    ("old.zip", "PK\u{0} b.png"),
    ("post/index.html", ""),
    ("team/index.html", ""),
    ("a.png", ""),
    ("b.png", ""),
  ]) == ["b.png"]
}

test "a gallery's list keeps a picture with a space in its name" {
  expect orphans([
    ("index.html", "<a href=gallery.xml>"),
    ("gallery.xml", "<image>img/my photo.jpg</image>"),
    ("img/my photo.jpg", ""),
  ]) == []
}

test "a path that's written in full keeps its file, whatever is in its name" (
  listed: Listed,
  marks: [Mark; 4],
) {
  name = "my{marks.map(mark => mark.text).join("")}.jpg"
  written = name.replace("&", listed.ampersand).replace(" ", listed.space)
  unused = orphans([
    ("index.html", "<a href={listed.path}>"),
    (listed.path, "{listed.before}img/{written}{listed.after}"),
    ("img/{name}", ""),
    ("img/not{name}", ""),
  ])

  // In a script's string, ".jpg" after a quote might end any picture's name.
  may_end_any = name.trim_suffix(".jpg").trim_end().ends_with("'")
  expect unused == ["img/not{name}"] or (unused == [] and may_end_any)
}
