fn from_post(written: Str) -> Location? {
  resolve(Location { path: "/blog/2019/post.html" }, written)
}

fn leads_to(written: Str, path: Str) -> Bool { from_post(written) == Location { path } }

test "an address is relative to its document's folder, or to the top" {
  expect leads_to("a.png", "/blog/2019/a.png")
  expect leads_to("./img//a.png", "/blog/2019/img/a.png")
  expect leads_to("../a.png", "/blog/a.png")
  expect leads_to("../../../../a.png", "/a.png")
  expect leads_to("/a.png", "/a.png")
  expect leads_to("..", "/blog/")
  expect leads_to("/", "/")
}

test "a query and a fragment are no part of the path" {
  expect leads_to("font.eot?#iefix", "/blog/2019/font.eot")
  expect leads_to("icons.svg#a/b", "/blog/2019/icons.svg")
  expect leads_to(each("", "#top", "?page=2"), "/blog/2019/post.html")
}

test "what a browser repairs is repaired" {
  expect leads_to(" /my%20photo\n.png ", "/my photo.png")
  expect leads_to(`..\img\a.png`, "/blog/img/a.png")
  expect leads_to("/100%.png", "/100%.png")
  expect leads_to("/caf%C3%A9%23.png", "/café#.png")
  expect leads_to("/shots/10:30.png", "/shots/10:30.png")
}

test "other hosts are kept apart, and other schemes lead to no file" {
  expect from_post(each("https://Example.com/a.png", "//example.com/x/../a.png"))
    == Location { host: "example.com", path: "/a.png" }
  expect from_post("http://example.com") == Location { host: "example.com", path: "/" }
  expect from_post(each("mailto:a@b.png", "data:image/png;base64,AA", "tel:1")) is none
}

test "no address leads above the top" (written: Text) {
  location = from_post(written) else return
  expect location.path.starts_with("/") and not location.path.split('/').has("..")
}

test "a folder is answered by its index page, and a bare name by a page" {
  expect stand_ins("").has("index.html")
  expect stand_ins(each("about", "about/")).has("about/index.html")
  expect stand_ins("about").has("about.html")
}
