// The modules that a loader is given by name, and the files that its plugins are given.
import server/scenarios { run_command }
import ../formats
import ../linker { beside, kept_by_page, orphans }
import ../main { expect_report, with_site }
import ./pieces { Nest, Setting }

table Callee | text: Str          | is_loader: Bool {
  plain      | "require"          | true
  longer     | "requirejs"        | true
  defining   | "define"           | true
  property   | "window.require"   | true
  spaced     | "require /* a */ " | true
  other      | "show"             | false
  alike      | "required"         | false
  setup      | "require.config"   | false
  loaded     | "require(a)"       | false
}

// Where a word can be among a call's arguments.
table Position | before: Str                 | after: Str              | is_given: Bool {
  alone        | ""                          | ""                      | true
  listed       | "["                         | "], start"              | true
  among_others | "a, [b, f(c), "             | ", d], function () \{}" | true
  chosen       | "[(a ? "                    | " : b)]"                | true
  spread       | "[...["                     | "], a]"                 | true
  in_callback  | "[a], function () \{ b = [" | "] }"                   | false
  in_arrow     | "[a], () => b = "           | ""                      | false
  in_call      | "[f("                       | ")]"                    | false
  in_index     | "a["                        | "]"                     | false
  in_object    | "\{ a: "                    | " }"                    | false
  afterward    | "[a]); ("                   | ""                      | false
}

table Word | text: Str {
  gallery  | "gallery"
  capital  | "Gallery"
  dashed   | "gallery-ui"
  style    | "style"
  index    | "index"
}

data WordUse { callee: Callee, position: Position, word: Word }

const modular_site: List<(Str, Str)> = [
  ("index.html", "<script src=\"js/a.js\"></script>\n"),
  ("js/a.js", "require([\"gallery\"], start);\nshow(\"menu\");\n"),
  ("js/gallery.js", "define([\"zoom\"], function () \{});\n"),
  ("js/lib/zoom.js", "pic.src = \"img/lens.png\";\n"),
  ("js/menu.js", "open();\n"),
  ("img/lens.png", "xxxxxxxxxx"),
]

// What a loader's string has around the name of a plugin's file.
table Plugin | before: Str         | after: Str {
  text       | "text!"             | ""
  with_path  | "lib/text!"         | ""
  chained    | "raw!pack?level=2!" | ""
  option     | "text!"             | "!strip"
  versioned  | "text!"             | "?v=2"
  unknown    | "' + plugin + '!"   | ""
}

// The end of a file's path, with or without its extension.
data Resource { folder: Nest, stem: Word, extension: Extension, has_extension: Bool }

type Extension = html | css | js

fn Resource.stem_path(self) -> Text { @folder.text + @stem.text }

fn Resource.path(self) -> Text { "{@stem_path()}.{@extension.name}" }

test "a word keeps the scripts of that name just when it's given to a module loader" (
  setting: Setting,
  calls: [WordUse; 3],
) {
  paths: List<Text> = [
    "gallery.js", "js/lib/GALLERY.js", "js/gallery-ui.js", "js/mygallery.js", "gallery.old/a.js",
    "js/style.js", "css/style.css", "js/index.js", "old/index.html",
  ]

  var code = "", expected = Set<Text>()
  for call in calls {
    word = call.word.text
    code.add("{call.callee.text}({call.position.before}'{word}'{call.position.after}); ")

    // Each word still names what it would anywhere else.
    expected.add_all(setting.kept_by("f('{word}')", paths))
    if call.callee.is_loader and call.position.is_given and setting.standing != :orphaned {
      expected.extend(
        paths.filter(path => formats.file_name(path).equals_no_case_ascii("{word}.js"))
      )
    }
  }

  expect setting.kept_by(code, paths) == expected
  expect setting.kept_by("// {code}", paths).is_empty()
}

test "a module can be any kind of script, and its name is never a pattern" {
  expect orphans([
    ("index.html", `<script>define("a", ["b", "*", "c" + n])</script>`),
    ("a.js", ""),
    ("js/b.mjs", ""),
    ("js/b.ts", ""),
    ("c.js", ""),
  ]) == ["c.js"]
}

test "a module that's loaded by name is uncertain, with what it uses" with scenarios {
  expect_report(modular_site, """
               Files  Bytes
    Reachable      2     75
    Uncertain      3     70
    Orphaned       1      8
    Total          6    153

    Removing the orphans would save 8 B, with 0 B in 0 pictures and 0 B in 0 fonts.

    Island 1: 1 file, 8 bytes
                8  js/menu.js

    Uncertain: 3 files, 70 bytes, because js/a.js:1 has "gallery"
               10  img/lens.png
               34  js/gallery.js
               26  js/lib/zoom.js
    """)
}

test "a chain can go through modules that are loaded by name" with scenarios {
  expect_report(
    modular_site,
    """
      img/lens.png is uncertain:
        index.html is an entry page
        index.html:1 refers to js/a.js: "js/a.js"
        js/a.js:1 has a string that might name js/gallery.js: "gallery"
        js/gallery.js:1 has a string that might name js/lib/zoom.js: "zoom"
        js/lib/zoom.js:1 has a string that might name img/lens.png: "img/lens.png"
      """,
    "site index.html --why img/lens.png",
  )
}

test "a word in data-main is as if given to require, and in another data- attribute it isn't" {
  paths: List<Text> = [
    "gallery.js", "js/lib/GALLERY.js", "js/gallery-ui.js", "js/mygallery.js", "js/gallery.mjs",
    "img/gallery.png", "js/style.js", "css/style.css", "js/index.js", "old/index.html",
  ]

  word = each(Word.all).text
  (attribute, callee) = each(
    ("data-main", "require"),
    ("DATA-Main", "require"),
    ("data-show", "f"),
    ("data-mainly", "f"),
  )
  page = each("index.html", "index.xhtml", "index.php")
  tag = "<script {attribute}='{each(Text(word), " {word} ")}'></script>"
  call = "<script>{callee}('{word}')</script>"
  expect kept_by_page(page, tag, paths) == kept_by_page(page, call, paths)
}

test "a loader's first script is uncertain, with what it uses" with scenarios {
  expect_report(
    [
      (
        "index.html",
        "<script data-main=\"main\" src=\"require.js\"></script>\n<p data-show=\"menu\"></p>\n",
      ),
      ("require.js", "load();\n"),
      ("main.js", "require([\"gallery\"]);\n"),
      ("js/gallery.js", "start();\n"),
      ("js/menu.js", "open();\n"),
    ],
    """
                 Files  Bytes
      Reachable      2     85
      Uncertain      2     31
      Orphaned       1      8
      Total          5    124

      Removing the orphans would save 8 B, with 0 B in 0 pictures and 0 B in 0 fonts.

      Island 1: 1 file, 8 bytes
                  8  js/menu.js

      Uncertain: 2 files, 31 bytes, because index.html:1 has "main"
                  9  js/gallery.js
                 22  main.js
      """,
  )
}

test "what follows a ! keeps the files whose paths end that way, just when it's given to a loader" (
  setting: Setting,
  call: (Callee, Position),
  plugin: Plugin,
  named: Resource,
  others: [(Nest, Resource); 6],
) {
  (callee, position) = call
  var files: List<(Nest, Resource)> = [(:top, named), (:old, named)]
  files.extend(others)
  paths = Set.of(files.map(((folder, file)) => folder.text + file.path())).keys()
  end = if named.has_extension { named.path() } else { named.stem_path() }
  string = "'{plugin.before}{each("", "./", "../../")}{end}{plugin.after}'"

  // The string still names what it would anywhere else.
  var expected = setting.kept_by("f({string})", paths)
  if callee.is_loader and position.is_given and setting.standing != :orphaned {
    ending = "/{end}".lower_ascii()
    for path in paths {
      whole = "/{path}".lower_ascii()
      if whole.ends_with(ending) or whole.cut('.').0.ends_with(ending) { expected.add(path) }
    }
  }

  code = "{callee.text}({position.before}{string}{position.after})"
  expect setting.kept_by(code, paths) == expected
}

test "a plugin's file can have an unknown or a ! in its name, and a plugin needs no file" {
  code = `require(["text!views/" + name + ".html", "image!wow!.png", "ready!", "text!" + name])`
  paths: List<Text> = ["js/views/a.html", "img/wow!.png", "b.html"]
  expect orphans(beside("a.js", code, paths)) == ["b.html"]
}

test "what a loader's plugin is given is uncertain, with what it uses" with scenarios {
  expect_report(
    [
      (
        "index.html",
        """
          <script>
          require(["text!templates/home.html"], show);
          define(["css!styles/main"], start);
          </script>

          """,
      ),
      ("templates/home.html", "<img src=\"/img/logo.png\">\n"),
      ("img/logo.png", "picture\n"),
      ("templates/old.html", "<p>Old</p>\n"),
      ("styles/main.css", "p \{ margin: 0 }\n"),
      ("styles/print.css", "p \{ color: black }\n"),
    ],
    """
                 Files  Bytes
      Reachable      1    100
      Uncertain      3     50
      Orphaned       2     30
      Total          6    180

      Removing the orphans would save 30 B, with 0 B in 0 pictures and 0 B in 0 fonts.

      Island 1: 1 file, 19 bytes
                 19  styles/print.css

      Island 2: 1 file, 11 bytes
                 11  templates/old.html

      Uncertain: 2 files, 34 bytes, because index.html:2 has "text!templates/home.html"
                  8  img/logo.png
                 26  templates/home.html

      Uncertain: 1 file, 16 bytes, because index.html:3 has "css!styles/main"
                 16  styles/main.css
      """,
  )
}

test "a plugin's string is quoted whole, however long it is" with scenarios {
  name = "{"x".repeat(90)}!./home.html"
  files: List<(Str, Str)> = [("js/v.js", "define(['{name}'])"), ("js/home.html", "")]
  with_site(files, () => {
    expect run_command("site js/v.js").stdout.contains("because js/v.js:1 has \"{name}\"\n")
  })
}
