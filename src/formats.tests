fn mentioned(format: Format, contents: [u8]) -> List<Text> {
  scan(format, contents).flat_map(found => found.mentions).map(mention => mention.text)
}

test "a format goes by the last extension, in any case" {
  expect format_of(each("a.HTML", "a.png/b.min.svg", "a.html?v=1.2")) == :markup
  expect format_of(each("html", "a.html/b", "a.html.zip")) == :unknown
}

test "a page is read in its own encoding" {
  latin_1 = concat([`<img src="caf`, [0xe9], `.png">`])
  utf_16 = concat([
    [0xff, 0xfe],
    `<img src="caf`.bytes.flat_map(c => [c, 0]),
    [0xe9, 0],
    `.png">`.bytes.flat_map(c => [c, 0]),
  ])
  expect mentioned(:markup, each(latin_1, utf_16)) == ["café.png"]
}

test "a stray byte in UTF-8 doesn't garble the names in it" {
  (format, code) = each(
    (Format.markup, "<img src=café.png>"),
    (Format.style, "a \{ b: url(café.png) }"),
    (Format.script, "f('café.png')"),
  )
  expect mentioned(format, concat(["/* ", [0xa9], " */", code])) == ["cafÃ©.png", "café.png"]
}

test "a page that was converted to UTF-8 may still declare its old encoding" {
  expect mentioned(:markup, "<meta charset=iso-8859-1><img src=café.png>").has("café.png")
}
