// Applies the `means` lines to a site: each guess that they cover gives way to certain references.
import ./decisions { Decisions, Guess, Meaning, Mistake, Scope }
import ./folder { File }
import ./pattern { Pattern }
import ./site { Reference, Site }

// A guess that was dropped, and the group that it named.
pub data Dropped { guess: Guess, group: Size }

// `dropped` has a list for each of the site's files. `used` has the left sides that cover a guess.
pub data Settled { site: Site, dropped: List<List<Dropped>>, used: Set<Scope> }

// All the lines that have one left side, and the group of all that they mean. Hundreds of lines may
// list what one string loads, and every page may have that string.
data Rule { scope: Scope, group: Size }

// A site may have millions of guesses, so each is only tried on the rules that could quote it.
type Rules { all: List<Rule>, by_quote: Map<Text?, List<Size>> }

pub fn settle(take site: Site, meanings: [Meaning]) -> Settled {
  claim result.site.files == (old site).files

  files = take site.files
  var references = take site.references, groups = take site.groups
  rules = Rules(add_rules(edit groups, files, meanings))
  var dropped = List.filled(files.size, List<Dropped>()), used = Set<Size>()
  for from, file in files {
    if not references[from].any(reference => reference.relation.is_guess()) { continue }
    is_for_file = rules.all.map(rule => rule.scope.files.matches(file.path))
    if not is_for_file.has(true) { continue }
    references[from] = rules.apply(is_for_file, references[from], edit dropped[from], edit used)
  }

  Settled {
    site: Site { files, references, groups },
    dropped,
    used: Set.of(used.map(at => rules.all[at].scope)),
  }
}

fn add_rules(edit groups: List<List<Size>>, files: [File], meanings: [Meaning]) -> List<Rule> {
  var meant = Map<Scope, List<Pattern>>()
  for meaning in meanings {
    edit patterns = meant.get_or_insert(meaning.scope, [])
    if meaning.meant is some(pattern) { patterns.push(pattern) }
  }

  // Many rules may mean the same large folder.
  var rules = List<Rule>(), known = Map<List<Pattern>, Size>()
  for scope, patterns in meant {
    if not known.has(patterns) {
      known[patterns] = groups.size
      groups.push(matching(files, patterns))
    }

    rules.push(Rule { scope, group: known[patterns] })
  }

  rules
}

fn matching(files: [File], patterns: [Pattern]) -> List<Size> {
  var found = List<Size>()
  for position, file in files {
    if patterns.any(pattern => pattern.matches(file.path)) { found.push(position) }
  }

  found
}

fn Rules.new(take all: List<Rule>) -> Rules {
  var by_quote = Map<Text?, List<Size>>()
  for at, rule in all { by_quote.get_or_insert(rule.scope.quote, []).push(at) }
  Rules { all, by_quote }
}

// The rules that cover a guess. `is_for_file` says which rules match the path of its file.
fn Rules.covering(self, is_for_file: [Bool], guess: Guess) -> List<Size> {
  var found = List<Size>()
  for quote in [none, some(guess.quote)] {
    candidates = @by_quote.get(quote) else continue
    found.append(candidates.filter(at => is_for_file[at] and @all[at].scope.fits(guess)))
  }

  found
}

// Returns what's made of one file's references.
fn Rules.apply(
  self,
  is_for_file: [Bool],
  made: [Reference],
  edit dropped: List<Dropped>,
  edit used: Set<Size>,
) -> List<Reference> {
  var settled = List<Reference>()
  for reference in made {
    Reference { group, relation, text, line, .. } = reference
    guess = Guess(text, line)
    covering = if relation.is_guess() { @covering(is_for_file, guess) } else { [] }
    used.extend(covering)
    for at in covering {
      settled.push(Reference { group: @all[at].group, relation: :decision, text, line })
    }

    if covering.is_empty() or not relation.can_be_dropped() {
      settled.push(reference)
    } else {
      dropped.push(Dropped { guess, group })
    }
  }

  settled
}

// Returns the places of the lines that cover no guess. Any other has to mean some file, or nothing.
pub fn Settled.check(self, decided: Decisions) -> List<Text> {
  var unused = List<Text>()
  for meaning in decided.meanings {
    place = decided.place_of(meaning.number)
    if not @used.has(meaning.scope) {
      unused.push(place)
    } else if meaning.meant is some(pattern)
        and not @site.files.any(file => pattern.matches(file.path)) {
      fail Mistake { place, problem: :no_file }
    }
  }

  unused
}
