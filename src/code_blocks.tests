test "a block ends at the first ?> that isn't in a string or between /* and */" {
  code = each("", `f('?>', "?>")`, `'\'?>\\'`, "'\n?>'", "/* ?> */", "// it's", "# it's\n'?>'")
  page = "<? {code}?> it's ?>"
  var block = block_at(page, 0) else panic("it begins with one")
  expect page[block.end_in(page)..] == " it's ?>"
}

test "a comment or a block that isn't PHP's ends at its first closer, or with the page" {
  expect replace_blocks(`a<% "%>"b<%-- <% c %> --%>d<%--%>e<% f`, "#") == `a#"b#d#e#`
}

test "XML's declaration, and an opener in a script's string, begin no block" {
  page = each(`<?xml version="1.0"?>`, `f("<%")`, "f('<?')")
  expect replace_blocks(page, "#") == page
}
