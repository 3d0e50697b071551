// Reads the decisions that the site's owner has written down.
import unicode
import ./display
import ./folder { File }
import ./pattern { Pattern }

// `name` is the file's, as it was given. `kept` has the first line that keeps each file.
pub data Decisions { name: Text = "", kept: Map<Size, Int> = Map(), meanings: List<Meaning> = [] }

// A `means` line. `number` is the line's own, and `meant` is none for `nothing`.
pub data Meaning { number: Int, scope: Scope, meant: Pattern? }

// The left side of such a line. With no quote, it covers all of a file's guesses.
pub data Scope { files: Pattern, line: Int? = none, quote: Text? = none }

// A guess as an Uncertain heading would print it.
pub data Guess { line: Int?, quote: Text }

pub fn Guess.new(text: Str, line: Int?) -> Guess { Guess { line, quote: display.shown(text) } }

pub fn Scope.covers(self, path: Str, guess: Guess) -> Bool { @fits(guess) and @files.matches(path) }

// Whether it covers this guess in the files that it matches.
pub fn Scope.fits(self, guess: Guess) -> Bool {
  (@line is none or @line == guess.line) and (@quote is none or @quote == guess.quote)
}

// `place` names the line, as in decisions.txt:3.
pub data Mistake { place: Text, problem: Problem }

pub table Problem | message: Str {
  no_form         | `expected keep PATH, PATH has "QUOTE" means PATH, or PATH means nothing`
  no_file         | "no file in the folder matches the path at the end of this line"
}

pub fn Decisions.place_of(self, number: Int) -> Text { "{@name}:{number}" }

// The place of the first line that covers a guess.
pub fn Decisions.first_covering(self, path: Str, guess: Guess) -> Text {
  first = @meanings.first_where(meaning => meaning.scope.covers(path, guess))
  @place_of(first?.number else panic("some line covers the guess"))
}

// The place of the first line that says that a guess means the file `to`.
pub fn Decisions.first_meaning(self, path: Str, guess: Guess, to: Str) -> Text {
  first = @meanings.first_where(
    meaning => meaning.scope.covers(path, guess) and meaning.meant?.matches(to) == true
  )

  @place_of(first?.number else panic("some line made the reference"))
}

pub fn parse(name: Str, text: Str, files: [File]) -> Decisions {
  var decisions = Decisions { name }

  // If a lone CR didn't end a line, a comment could hide all that's after it.
  for at, written in text.trim_prefix("\u{feff}")
      .replace("\r\n", "\n")
      .replace("\r", "\n")
      .lines() {
    (line, number) = (unicode.trim(written), at + 1)
    if line.is_empty() or line.starts_with("#") { continue }
    kept = line.strip_prefix("keep ")
    if kept is some(pattern) and decisions.keep(Pattern(pattern), files, number) { continue }
    meaning = parse_meaning(line, number) else fail Mistake {
      place: decisions.place_of(number),
      problem: if kept is none { :no_form } else { :no_file },
    }

    decisions.meanings.push(meaning)
  }

  decisions
}

// Returns whether any file matches.
fn Decisions.keep(edit self, pattern: Pattern, files: [File], number: Int) -> Bool {
  var has_match = false
  for position, file in files {
    if not pattern.matches(file.path) { continue }
    _ = @kept.get_or_insert(position, number)
    has_match = true
  }

  has_match
}

fn parse_meaning(line: Str, number: Int) -> Meaning? {
  if line.starts_with(`has "`) { return none }  // The path was left out.
  (place, some(rest)) = line.cut_text(` has "`) else {
    files = Pattern(try line.strip_suffix(" means nothing"))
    return Meaning { number, scope: Scope { files }, meant: none }
  }

  // The quote may have any words in it, so it goes on as far as it can.
  var parts = rest.split_text(`" means `)
  meant = try parts.pop()
  if parts.is_empty() { return none }

  (before, after) = place.cut_last(':')
  at = after?.parse_digits(10)
  path = if at is none { place } else { before }
  if path.is_empty() { return none }
  Meaning {
    number,
    scope: Scope { files: Pattern(path), line: at, quote: parts.join(`" means `) },
    meant: if meant == "nothing" { none } else { Pattern(meant) },
  }
}
