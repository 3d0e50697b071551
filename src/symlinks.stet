// Follows symbolic links by their text alone, so that nothing outside the site's folder is touched.

// As many as Linux follows before it takes them for a loop.
const max_links = 40

// Returns the path that `path` comes to, with no link in it, or none if the way leaves the folder
// or goes round in a loop. `targets` has what each link holds. Paths are relative to the folder.
pub fn follow(targets: Map<Text, Text>, path: Str) -> Text? {
  var done = List<Str>(), ahead = path.split('/').list().reversed(), followed = 0
  while ahead.pop() is some(name) {
    if name is "" | "." { continue }
    if name == ".." {
      _ = try done.pop()
      continue
    }

    done.push(name)
    target = targets.get(done.join("/")) else continue
    followed += 1
    if followed > max_links or target.starts_with("/") { return none }
    _ = done.pop()
    ahead.append(target.split('/').list().reversed())
  }

  done.join("/")
}

test "links are followed as the system would follow them" {
  targets = Map<Text, Text>.of_pairs([
    ("latest", "versions/2/"),
    ("a/logo", "../latest/./logo.png"),
    ("up", "latest/.."),
    ("top", "."),
    ("loop", "loop"),
    ("out", "../site"),
    ("full", "/srv/site"),
  ])

  expect follow(targets, "a/logo") == "versions/2/logo.png"
  expect follow(targets, "up") == "versions"
  expect follow(targets, "top") == ""
  expect follow(targets, each("loop", "out", "full")) is none
}
