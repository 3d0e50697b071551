// The placeholders, JSON and code in an attribute's value.
import server/scenarios { run_command }
import ../linker { kept_by_page, orphans, uncertain }
import ../main { expect_report, with_site }

// The places where a page can have a path.
table Slot  | before: Str                  | after: Str {
  src       | `<img src="`                 | `">`
  srcset    | `<source srcset="b.gif 1x, ` | ` 2x">`
  query     | `<img src="index.php?w=9&f=` | `&h=9">`
  framework | `<img ng-src="`              | `">`
  data      | `<img data-src="`            | `">`
  other     | `<option value="`            | `">`
  style     | `<p style="background: url(` | `)">`
  script    | `<script>f("`                | `")</script>`
}

fn expect_pattern_is_kept(before: Str, placeholder: Str, after: Str) {
  path = each("img/p{placeholder}.jpg", "img/{placeholder}.jpg", "{placeholder}.jpg")
  page = before + path + after
  expect uncertain([("index.php", page), ("img/p1.jpg", ""), ("old.png", "")]) == ["img/p1.jpg"]
}

// Strings that name files in different ways.
table Setup | text: Str {
  path      | "img/café.jpg"
  full      | "https://example.com/about/"
  markup    | `<img src="img/a.png">`
  lines     | "img/a.png\nimg/my photo.png"
  spaced    | "url(img/my photo.png)"
  folder    | "photos/"
  start     | "img/sl"
  ending    | "_on.gif"
  word      | "logo"
  pattern   | "photos/\{n}.jpg"
}

// How much of a string an encoder escapes, beyond what it has to.
type Escapes = least | slashes | everything

fn Escapes.json_of(self, text: Str) -> Text {
  plain = text.replace(`"`, `\"`).replace("\n", `\n`)
  inside = match self {
    :least => plain
    :slashes => plain.replace("/", `\/`).replace("é", `\u00e9`)
    :everything => text.to_utf16().map(unit => `\u` + Int(unit).hex(4)).join("")
  }

  "\"{inside}\""
}

table Shape | before: Str           | after: Str {
  string    | ""                    | ""
  list      | " [1, "               | "]"
  nested    | "\{\"k\":\n\{\"j\": " | "}}"
}

test "a placeholder counts in a srcset, a query, a framework's attribute or PHP's own string" {
  page = each(
    `<img ng-src="img/p{{phone.id}}.jpg">`,
    `<source srcset="img/p<?= $n ?>.jpg">`,
    `<img src="index.php?show=img/p<?= $n ?>.jpg">`,
    `<img src="img/p<?php echo $row["id"]; ?>.jpg">`,
    `<?php echo "img/p{$row['id']}.jpg"; ?>`,
  )
  expect orphans([("index.php", page), ("img/p1.jpg", ""), ("img/old.jpg", "")]) == ["img/old.jpg"]
}

test "a placeholder stands for any text, wherever a page has it and whatever is in it" {
  slot = each(Slot.all)
  placeholder = each(
    "\{\{id}}",
    "\{\{ item.id }}",
    "$\{item.id+1}",
    "<?=$n?>",
    "<?= $item->id ?>",
    `<?php echo f($row["id"], 'a'); ?>`,
    `<%= row("id") %>`,
  )
  expect_pattern_is_kept(slot.before, placeholder, slot.after)
}

test "a value in PHP's own string stands for any text, however it's written" {
  (before, after) = each((`<?php f("`, `");`), (`<?php echo "<img src='`, `'>"; ?>`))
  value = each("$id", "$item->id", "$row[id]", `{$id}`, `{$row['id']}`, `{$item->id()}`)
  expect_pattern_is_kept(before, value, after)
}

test "the strings inside a placeholder are a script's" {
  page = `<img src="{{ 'img/p' + id + '.jpg' }}"><img src="{{ '_on.gif' | add }}">`
  expect orphans([("index.html", page), ("img/p1.jpg", ""), ("a_on.gif", "")]) == []
}

test "a placeholder can be the scheme too" {
  page = each(
    `<img src="<?= $scheme ?>//<?= $host ?>/img/a.png">`,
    `<img ng-src="{{ scheme }}//{{ host }}/img/{{ n }}.png">`,
    `<?php f("$scheme//$host/img/$n.png") ?>`,
  )
  expect orphans([("index.php", page), ("img/a.png", ""), ("b.png", "")]) == ["b.png"]
}

test "a data attribute or a placeholder can hold JSON or code that computes a name" {
  page = """
    <div data-show='\{"base": "img/slide"}' data-load="require(['gallery']); import './a.css'">
    <img src="\{\{ name.replace('svg', 'png') }}"><i data-bind="p.replace('off', 'on')">
    """
  expect uncertain([
    ("index.html", page),
    ("img/slide1.png", ""),
    ("js/gallery.js", ""),
    ("a.css", ""),
    ("a_off.png", ""),
    ("a_on.png", ""),
    ("b.svg", ""),
    ("b.png", ""),
  ]) == ["img/slide1.png", "js/gallery.js", "a.css", "a_on.png", "b.png"]
}

test "JSON in a data- attribute keeps all that it would in a script" (
  setup: Setup,
  escapes: Escapes,
  shape: Shape,
) {
  paths: List<Text> = [
    "img/café.jpg", "about/index.html", "img/a.png", "img/my photo.png", "photos/1.jpg",
    "img/slide.jpg", "home_on.gif", "logo.svg", "old.png",
  ]

  json = shape.before + escapes.json_of(setup.text) + shape.after
  value = each("'{json}'", "\"{json.replace(`"`, "&quot;")}\"")
  in_script = kept_by_page("index.html", "<script>f({json})</script>", paths)
  in_attribute = kept_by_page("index.html", "<p data-settings={value}>", paths)
  expect not in_script.is_empty() and not in_attribute.has("old.png")
  expect in_script.filter(path => not in_attribute.has(path)) == []
}

test "code in a data- attribute has escapes too, and a word that prose quotes isn't a string" {
  page = `<p data-click="show('caf\u00e9.jpg')" data-title="Click the 'logo' here">`
  expect orphans([("index.html", page), ("café.jpg", ""), ("logo.svg", "")]) == ["logo.svg"]
}

test "JSON in a data- attribute might name files by its escapes" with scenarios {
  expect_report(
    [
      (
        "index.html",
        """
          <div data-settings='\{"url":"https:\\/\\/example.com\\/img\\/caf\\u00e9.jpg"}'></div>
          <div data-settings='\{"link":"https:\\/\\/example.com\\/about\\/"}'></div>
          <div data-settings='\{"html":"<img src=\\"img\\/a.png\\">"}'></div>

          """,
      ),
      ("img/café.jpg", "a picture of the cafe\n"),
      ("img/tea.jpg", "tea\n"),
      ("about/index.html", "<p>About</p>\n"),
      ("img/a.png", "picture\n"),
    ],
    """
                 Files  Bytes
      Reachable      1    214
      Uncertain      3     43
      Orphaned       1      4
      Total          5    261

      Removing the orphans would save 4 B, with 4 B in 1 picture and 0 B in 0 fonts.

      Island 1: 1 file, 4 bytes
                  4  img/tea.jpg

      Uncertain: 1 file, 22 bytes, because index.html:1 has "\{"url":"https:\\/\\/example.com\\/img\\/caf\\u00e9.jpg"}"
                 22  img/café.jpg

      Uncertain: 1 file, 13 bytes, because index.html:2 has "\{"link":"https:\\/\\/example.com\\/about\\/"}"
                 13  about/index.html

      Uncertain: 1 file, 8 bytes, because index.html:3 has "\{"html":"<img src=\\"img\\/a.png\\">"}"
                  8  img/a.png
      """,
  )
}

test "a heading quotes an attribute whole, a placeholder's string, or part of a long text"
    with scenarios {
  expect_report(
    [
      (
        "index.html",
        """
          <p data-a='\{"k":"img\\/a.png"}'>
          <p data-b="\{\{ 'team/' + id + '.jpg' }}">
          <script>f("A caption that goes on for so long that a heading would have no room for it: img/c.png")</script>
          <!--#include                                                                      virtual="/nav.html?page=home" -->

          """,
      ),
      ("img/a.png", "a\n"),
      ("team/ann.jpg", "ann\n"),
      ("img/c.png", "ccccc\n"),
      ("nav.html", "<p>Menu</p>\n"),
      ("img/old.png", "old\n"),
    ],
    """
                 Files  Bytes
      Reachable      1    298
      Uncertain      4     24
      Orphaned       1      4
      Total          6    326

      Removing the orphans would save 4 B, with 4 B in 1 picture and 0 B in 0 fonts.

      Island 1: 1 file, 4 bytes
                  4  img/old.png

      Uncertain: 1 file, 12 bytes, because index.html:4 has "/nav.html"
                 12  nav.html

      Uncertain: 1 file, 6 bytes, because index.html:3 has "img/c.png"
                  6  img/c.png

      Uncertain: 1 file, 4 bytes, because index.html:2 has "team/….jpg"
                  4  team/ann.jpg

      Uncertain: 1 file, 2 bytes, because index.html:1 has "\{"k":"img\\/a.png"}"
                  2  img/a.png
      """,
  )
}

test "what an attribute's code works out is quoted before what its strings spell" with scenarios {
  page = `<p data-all='["img\/\u0073lide1.jpg", "img/sl"]'>`
  with_site([("index.html", page), ("img/slide1.jpg", "")], () => {
    expect run_command("site index.html").stdout.contains(`because index.html:1 has "img/sl"`)
  })
}
