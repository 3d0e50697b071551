// Reads the decisions that the site's owner has written down.
import unicode
import ./folder { File }
import ./pattern { Pattern }

// `name` is the file's, as it was given. `kept` has the first line that keeps each file.
pub data Decisions { name: Text = "", kept: Map<Size, Int> = Map() }

// `place` names the line, as in decisions.txt:3.
pub data Mistake { place: Text, problem: Problem }

pub table Problem | message: Str {
  no_form         | `expected keep PATH, PATH has "QUOTE" means PATH, or PATH means nothing`
  no_file         | "no file in the folder matches the path at the end of this line"
}

pub fn Decisions.place_of(self, number: Int) -> Text { "{@name}:{number}" }

pub fn parse(name: Str, text: Str, files: [File]) -> Decisions {
  var decisions = Decisions { name }

  // If a lone CR didn't end a line, a comment could hide all that's after it.
  for at, written in text.trim_prefix("\u{feff}")
      .replace("\r\n", "\n")
      .replace("\r", "\n")
      .lines() {
    (line, number) = (unicode.trim(written), at + 1)
    if line.is_empty() or line.starts_with("#") { continue }
    kept = line.strip_prefix("keep ")
    if kept is some(pattern) and decisions.keep(Pattern(pattern), files, number) { continue }
    fail Mistake {
      place: decisions.place_of(number),
      problem: if kept is none { :no_form } else { :no_file },
    }
  }

  decisions
}

// Returns whether any file matches.
fn Decisions.keep(edit self, pattern: Pattern, files: [File], number: Int) -> Bool {
  var has_match = false
  for position, file in files {
    if not pattern.matches(file.path) { continue }
    _ = @kept.get_or_insert(position, number)
    has_match = true
  }

  has_match
}
