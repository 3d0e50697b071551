// Records guesses that name no file, since a decision can cover those too. A large site has a
// million of them, so they're only recorded as far as the decisions need.
part of linker

import ./display

// What the `means` lines quote. `tails` has each quote's last word, its last two words, and so on.
data DecidedQuotes { whole: Set<Text> = Set(), tails: Set<Text> = Set() }

fn DecidedQuotes.new(meanings: [Meaning]) -> DecidedQuotes {
  var quotes = DecidedQuotes {}
  for meaning in meanings {
    quote = meaning.scope.quote else continue
    quotes.whole.add(quote)
    for tail in clues.names_at_end(as_tail(quote))[1..] { _ = quotes.tails.add(tail) }
  }

  quotes
}

// A heading shows a tab or a line break as U+FFFD, and those end a word too.
fn as_tail(text: Str) -> Text {
  display.shown(unknowns.as_ellipses(text)).replace("\u{fffd}", " ")
}

fn Linker.add_unmatched(edit self, from: Size, relation: Relation, text: Str, line: Int?) {
  claim relation.is_certain or @only_adds_guesses_to(old self)

  if @meanings.is_empty() { return }

  // A line with no quote only needs to find that the file has some guess.
  if @references[from].last() is some(last) and last.relation.is_guess() {
    is_repeat = last.text == text and last.line == line
    if is_repeat or not @decided_quotes.whole.has(Guess(text, line).quote) { return }
  }

  @references[from].push(Reference { group: @empty_group, relation, text, line })
}

// The parts of a text that would be quoted if the site had files with those names. That's one for
// each extension, and any longer one that a decision may quote.
fn Linker.unmatched_spaced_paths(self, text: Str) -> List<Str> {
  from text

  if @meanings.is_empty() { return [] }
  clues.across_separators(
    text,
    end => clues.is_one_word(end) or @decided_quotes.tails.has(as_tail(end)),
  )
}

// Whether one of these lines, which match its file, covers a guess that an address has if it leads
// to no file.
fn covers_address(meanings: [Meaning], origin: Origin) -> Bool {
  if meanings.is_empty() { return false }
  quotes = [Text(origin.text)] + template_of(origin.text).map(search => origin.quote_for(search))
  quotes.any(quote => {
    guess = Guess(quote, origin.line)
    meanings.any(meaning => meaning.scope.fits(guess))
  })
}
