fn addresses(source: Str) -> List<Text> {
  scan(source, 1).filter(mention => mention.kind == :address).map(mention => mention.text)
}

test "url() is read with quotes or without" {
  expect addresses(`a{b:url(a.png),URL( "b (1).png" ),url('c.png'),url(  d.png  ),url(//e/*.png)}`)
    == ["a.png", "b (1).png", "c.png", "d.png", "//e/*.png"]
}

test "imports, fonts and image sets are followed" {
  expect addresses(`@import "a.css" screen; @import/**/'b.css'; @import url(c.css);`)
    == ["a.css", "b.css", "c.css"]
  expect addresses(`@font-face{font-family:"A";src:local("B"),url(a.woff2) format("woff2")}`)
    == ["a.woff2"]
  expect addresses(`a{b:-webkit-image-set("a.avif" type("image/avif") 1x,"b.png" 2x);c:"d"}`)
    == ["a.avif", "b.png"]
}

test "a comment or a string hides a url(), and a quote in either hides nothing" {
  expect addresses(`/* it's url(a.png) */ a{content:"url(b.png) /*"; b:url(c.png)} /* url(d.png)`)
    == ["c.png"]
  expect addresses(`.a\'b{c:url(a.png)}`) == ["a.png"]
}

test "escapes are decoded" {
  expect addresses(`url(a\(1\).png) url("caf\e9 .png") url(b\ c\000020d.png)`)
    == ["a(1).png", "café.png", "b c d.png"]
  expect addresses(each("url('a\\\n.png')", "url('a\\\r\n.png')")) == ["a.png"]
}

test "a string that's left open ends with its line" {
  expect scan("a\{content:'oops}\nb\{c:url(a.png)}", 7)
    == [Mention { kind: :address, text: "a.png", line: 8 }]
}

table Piece | text: Str {
  url       | "url("
  close     | ")"
  quote     | "'"
  backslash | `\`
  comment   | "/*"
  digits    | "d800"
  accent    | "é"
  newline   | "\r\n"
}

test "no sheet makes the scanner panic" (pieces: List<Piece>) {
  _ = scan(pieces.map(piece => piece.text).join(""), 1)
}

test "any other string might be a file's name" {
  expect scan(`a{filter:progid:AlphaImageLoader(src='a.png')}`, 1)
    == [Mention { kind: :text, text: "a.png", line: 1 }]
}
