fn found(source: Str, kind: Kind) -> List<Text> {
  scan(source, 1).filter(mention => mention.kind == kind).map(mention => mention.text)
}

fn strings(source: Str) -> List<Text> { found(source, :script_string) }

test "strings are found, with their escapes decoded" {
  expect strings(`f("a.png", {'b': ['it\'s', "\x41\u00e9\u{42}\/\ud83d\ude00"]})`)
    == ["a.png", "b", "it's", "AéB/😀"]
}

test "a sum is one string" {
  expect strings(
    each(
      `x = "img/" + name + ".png";`,
      `"img/" + a.b[i].c(d, e) + ".png"`,
      `"img/" + (i + 1) + ".png"`,
      `"im" + 'g/' + i++ * 2 + "." + "png"`,
      `"img/" + await a?.b + ".png"`,
      "`img/$\{name}.png`",
      "\"img/\" /* why */ +\n  from + `.png`",
    )
  ) == ["img/….png"]
  expect strings(`return base + "a.png"`) == ["…a.png"]
  expect strings(`path += ".png"`) == ["….png"]
  expect strings(`"img/" + (on ? "a" : "b") + ".png"`) == ["a", "b", "img/….png"]
  expect strings("`a/$\{f(`b$\{c}`, \{d: 'e'})}.png`") == ["b…", "e", "a/….png"]
}

test "separate statements aren't a sum" {
  expect strings("a = 'a.png'\nb = 'b.png'\nf()\n'c.png'; if (x) 'd.png'; y = z ? 'e' : 'f'")
    == ["a.png", "b.png", "c.png", "d.png", "e", "f"]
}

test "comments hold no strings, and strings hold no comments" {
  expect strings("// 'a'\n/* it's \"b\" */ f('http://c/*', 'd') /* 'e'") == ["http://c/*", "d"]
}

test "a quote in a regular expression hides nothing, and nor does a division" {
  expect strings(
    each(
      `s.replace(/"/g, "a.png")`,
      `if (x) /'/.test("a.png")`,
      `return /[/"]\/"/.test("a.png")`,
      `a / b; f("a.png"); c / d`,
      `f(a) / 2, "a.png", b[0] / 2`,
      `i++ / 2, "a.png", a.in / 2`,
      `<b>x</b><img src="a.png"/>`,
    )
  ) == ["a.png"]
}

test "a regular expression after `of` hides nothing" {
  expect strings(`for(x of/"/.exec(s))f("a.png")`) == ["a.png"]
}

test "a slash divides after any value, and begins a regular expression where a value is due" {
  value =
    each("a", "of", "1", "1.", "1.5", ".5", "1.e3", "a.of", "a?.in", "this.#in", "a[0]", "a--")
  expect strings(value + `/2, f("img/" + n), y = 3/4`) == ["img/…"]
  expect strings(`"img/" + ` + value + ` + ".png"`) == ["img/….png"]

  start =
    each("x =", "f(", "a ?", "!", "a =>", "typeof", "else", "for (x of", "for ([x] of", "for (x in")
  expect strings(start + ` /"/.exec(s), f("a.png")`) == ["a.png"]
}

test "a division that's taken for a regular expression is still searched" {
  expect found(`x = {} / f("a.png") / 2`, :text) == [` f("a.png") `]
}

test "an import of a path is an address" {
  source = `import "./a.js"; import b from '../b.js'; export * from "/c.js"; import("./d.js");`
    + `import "jquery"; import("./e/" + f); import(g + "./h.js"); Array.from("./i.js")`
  expect found(source, :address) == ["./a.js", "../b.js", "/c.js", "./d.js"]
}

test "a mention has the line of its first string" {
  expect scan("\nf('a' +\n'b', `c\n`,\n'd", 1).map(mention => mention.line) == [2, 3, 5]
}

table Piece    | text: Str {
  quote        | "'"
  template     | "`"
  hole         | "$\{"
  open         | "("
  close        | "}"
  replace_call | "replace('"
  loader_call  | "require("
  comma        | ","
  slash        | "/"
  star         | "*"
  backslash    | `\`
  code_point   | "u\{"
  surrogate    | `\ud83d`
  accent       | "é"
  newline      | "\r\n"
}

test "no script makes the scanner panic" (pieces: List<Piece>) {
  _ = scan(pieces.map(piece => piece.text).join(""), 1)
}

// Each replacement, as its two strings, and then the one that's quoted and its line.
fn replacements(source: Str) -> List<Text> {
  scan(source, 1).filter_map(mention => {
    :replacement(made) = mention.kind else return none
    "{made.from}>{made.to} {mention.text}:{mention.line}"
  })
}

test "a replacement is made of two plain strings" {
  expect replacements(
    each(
      `s.replace("off", 'on')`,
      `replaceAll("o" + "ff", "\x6fn", "g")`,
      "s.replace(`off`, `on`).length / 2",
      `s.replace(t.replace("off", "on"), "x")`,
    )
  ) == ["off>on on:1"]
  expect replacements("s.replace(\n'a', // b\n'c').replace(\n'd',\n'')") == ["a>c c:3", "d> d:4"]
}

test "nothing else is a replacement" {
  expect replacements(
    each(
      `s.replace(/off/, "on")`,
      `s.replace(a, "off", "on")`,
      `s.replace("off" + a, "on")`,
      `s.replace("off", "on" + a)`,
      `s.replace("off", a ? "on" : "over")`,
      `s.replace("off", "on".repeat(2))`,
      "s.replace('off', `on$\{a}`)",
      `location.replace("off")`,
      `s.replaceChild("off", "on")`,
      `s.replace(a)("off", "on")`,
      `s.replace["off", "on"]`,
      `f("s.replace('off', 'on')")`,
      `/* s.replace("off", "on") */`,
    )
  ) == []
}
