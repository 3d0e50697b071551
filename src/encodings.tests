import ./readings

fn mentioned(format: Format, contents: [u8]) -> List<Text> {
  readings.scan(format, contents).flat_map(found => found.mentions).map(mention => mention.text)
}

test "a page is read in its own encoding" {
  latin_1 = concat([`<img src="caf`, [0xe9], `.png">`])
  utf_16 = concat([
    [0xff, 0xfe],
    `<img src="caf`.bytes.flat_map(c => [c, 0]),
    [0xe9, 0],
    `.png">`.bytes.flat_map(c => [c, 0]),
  ])
  expect mentioned(:markup, each(latin_1, utf_16)) == ["café.png"]
}

test "a stray byte in UTF-8 doesn't garble the names in it" {
  (format, code) = each(
    (Format.markup, "<img src=café.png>"),
    (Format.style, "a \{ b: url(café.png) }"),
    (Format.script, "f('café.png')"),
  )
  expect mentioned(format, concat(["/* ", [0xa9], " */", code])) == ["cafÃ©.png", "café.png"]
}

test "a page that was converted to UTF-8 may still declare its old encoding" {
  expect mentioned(:markup, "<meta charset=iso-8859-1><img src=café.png>").has("café.png")
}

table Encoding | label: Str     | name: Str | stem: List<u8> {
  western      | "iso-8859-1"   | "é.png"   | [0xe9]
  cyrillic     | "windows-1251" | "ф.png"   | [0xf4]
  japanese     | "Shift_JIS"    | "表.png"  | [0x95, 0x5c]
}

test "a name is found in the encoding that a file declares, and in UTF-8" {
  encoding = each(Encoding.all)
  (format, before, after) = each(
    (Format.markup, `<meta charset="LABEL"><img src="`, `">`),
    (Format.server_page, `<meta charset="LABEL"><img src="`, `">`),
    (Format.style, `@charset "LABEL"; a { b: url("`, `") }`),
  )
  name = if each(true, false) { concat([encoding.stem, ".png"]) } else { copy encoding.name.bytes }
  contents = concat([before.replace("LABEL", encoding.label), name, after])
  expect mentioned(format, contents).has(encoding.name)
}
