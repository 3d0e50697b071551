test "a format goes by the last extension, in any case" {
  expect format_of(each("a.HTML", "a.png/b.min.svg", "a.html?v=1.2")) == :markup
  expect format_of(each("html", "a.html/b", "a.html.zip")) == :unknown
}
