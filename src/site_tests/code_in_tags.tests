// A server's code inside a tag, which mustn't hide the tag's attributes.
import server/scenarios
import ../linker { beside, uncertain, with_verdict }
import ../main { expect_report }

// Code that could be taken for the end of a value, of a tag or of itself.
table Block | code: Str {
  plain     | "<?= $active ?>"
  short     | "<? echo $active ?>"
  quotes    | `<?php if ($page == "us") echo 'on'; ?>`
  one_quote | `<?PHP echo '"' ?>`
  arrow     | "<?php if ($a->n > 0) f('?>'); ?>"
  comment   | "<?php // it's\n?>"
  heredoc   | "<?php echo <<<END\nIt's ?>\nEND;\n?>"
  asp       | `<%= n > 0 ? "on" : '' %>`
  basic     | "<%' it's off %>"
  jsp       | `<%-- class="<%= name %>" --%>`
}

// Where in a tag the code is.
table Gap  | before: Str | after: Str {
  alone    | " "         | " "
  touching | ""          | ""
  doubled  | ` class="`  | `" `
  single   | " id='a "   | "' "
  bare     | " title="   | " "
}

// A tag's name, and attributes that each keep a file or tell how another is read.
const tags: List<(Str, List<Str>)> = [
  ("a", [`href="about/"`, `onclick="f('img/sl')"`, "style='a: url(a.gif)'"]),
  ("img", ["src=a.gif ", `srcset="b.gif 1x, c.gif 2x"`, "data-base='img/'"]),
  ("meta", ["property='og:image'", "content='a.gif'"]),
  ("base", ["href='img/'"]),
]

// The kinds of file that can have a tag. The entry page includes those that are menus.
table Around | path: Str    | before: Str                     | after: Str  | is_menu: Bool {
  php        | "p.php"      | ""                              | ""          | false
  plain      | "p.html"     | ""                              | ""          | false
  xhtml      | "p.xhtml"    | `<?xml version="1.0"?>`         | ""          | false
  template   | "p.html"     | `<script type="text/template">` | "</script>" | false
  menu       | "inc/m.html" | ""                              | ""          | true
  text_menu  | "inc/m.txt"  | ""                              | ""          | true
}

// The reachable files and the uncertain ones, if the markup is there.
fn Around.verdicts(self, markup: Str) -> (List<Text>, List<Text>) {
  paths: List<Text> = [
    "about/index.html", "a.gif", "b.gif", "c.gif", "last.gif", "img/slide.gif", "img/last.gif",
  ]

  entry = if @is_menu { "<!--#include file={@path} -->" } else { "<a href={@path}>" }
  source = "{@before}{markup}<img src=last.gif>{@after}"
  sources = beside("index.html", entry, paths) + [(@path, source[..])]
  (with_verdict(:reachable, sources), uncertain(sources))
}

test "a tag keeps the same files whatever code is among its attributes" (
  around: Around,
  code: [(Gap, Block); 4],
) {
  (name, attributes) = each(tags)
  gaps = code.map(((gap, block)) => "{gap.before}{block.code}{gap.after}")
  var tag = "<{name}{gaps[0]}"
  for at, attribute in attributes { tag.add(attribute + gaps[at + 1]) }
  expect around.verdicts("{tag}>") == around.verdicts("<{name} {attributes.join(" ")}>")
}

test "code can choose between two attributes of one name, or give a tag its name" {
  tag = each(
    `<img <?php if ($a) { ?> src="a.gif" <?php } else { ?> src="b.gif" <?php } ?>>`,
    `<img <% if (a) { %>src='a.gif'<% } else { %>src = "b.gif"<% } %>>`,
    `<<?= $tag ?> src="a.gif"><h<?= $level ?> background="b.gif">`,
  )
  around = each(Around.all)
  expect around.verdicts(tag) == around.verdicts("<img src=a.gif><img src=b.gif>")
}

test "a script's string that looks like the start of code doesn't hide a later tag's" {
  script = "<script>f({each(`"<%"`, "'<?'", `"<?xml"`)})</script>"
  tag = "<img {each(Block.all).code} src=a.gif>"
  expect Around.plain.verdicts(script + tag).0.has("a.gif")
}

test "a part of a value that has code in it isn't taken for a whole address" {
  tag = each(
    `<img src="a.gif<?= $a ?> src=b.gif">`,
    "<img src = 'a.gif<?= $a ?> src=b.gif'>",
    "<img src=a.gif<?= $a ?>src=b.gif>",
    `<base href="<?= $a["b"] ?>/">`,
  )
  expect Around.php.verdicts(tag).0 == Around.php.verdicts("").0
}

test "a server's code in a tag doesn't hide the link after it" with scenarios {
  expect_report(
    [
      (
        "index.php",
        """
          <a <?= $active ?> href="about/">About</a>
          <a class="<?php if ($page == "us") echo "on"; ?>" href="shop/">Shop</a>
          <a <?php if ($n > 0) echo "hidden"; ?> href="news/">News</a>

          """,
      ),
      ("about/index.html", "<img src=\"team.jpg\">\n"),
      ("about/team.jpg", "picture\n"),
      ("shop/index.html", "<p>Shop</p>\n"),
      ("news/index.html", "<p>News</p>\n"),
      ("old/index.html", "<p>Old</p>\n"),
    ],
    """
                 Files  Bytes
      Reachable      5    228
      Uncertain      0      0
      Orphaned       1     11
      Total          6    239

      Removing the orphans would save 11 B, with 0 B in 0 pictures and 0 B in 0 fonts.

      Island 1: 1 file, 11 bytes
                 11  old/index.html
      """,
    "site index.php",
  )
}

test "code in a tag hides nothing in an ASP page, or in a plain page's template" with scenarios {
  expect_report(
    [
      (
        "index.html",
        """
          <a href="menu.asp">Menu</a>
          <script type="text/template"><img <% if (big) \{ %>class="big"<% } %> src="img/a.png"></script>

          """,
      ),
      ("menu.asp", "<a <%= cls %> href=\"about/\">About</a>\n"),
      ("about/index.html", "<p>About</p>\n"),
      ("img/a.png", "picture\n"),
      ("img/b.png", "old picture\n"),
    ],
    """
                 Files  Bytes
      Reachable      4    182
      Uncertain      0      0
      Orphaned       1     12
      Total          5    194

      Removing the orphans would save 12 B, with 12 B in 1 picture and 0 B in 0 fonts.

      Island 1: 1 file, 12 bytes
                 12  img/b.png
      """,
  )
}
