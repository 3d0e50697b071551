// Applies the `means` lines to a site: each guess that they cover gives way to certain references.
import ./decisions { Decisions, Guess, Meaning, Mistake, Scope }
import ./folder { File }
import ./pattern { Pattern }
import ./site { Reference, Site }

// A guess that some line covers, and the group that it named.
pub data Covered { guess: Guess, group: Size, is_dropped: Bool }

// `covered` has a list for each of the site's files.
pub data Settled { site: Site, covered: List<List<Covered>> }

// All the lines that have one left side, and the group of all that they mean. Hundreds of lines may
// list what one string loads, and every page may have that string.
data Rule { scope: Scope, group: Size }

pub fn settle(take site: Site, meanings: [Meaning]) -> Settled {
  claim result.site.files == (old site).files

  files = take site.files
  var references = take site.references, groups = take site.groups
  rules = add_rules(edit groups, files, meanings)
  var covered = List.filled(files.size, List<Covered>())
  for from, file in files {
    if not references[from].any(reference => reference.relation.is_guess()) { continue }
    own = rules.filter(rule => rule.scope.files.matches(file.path))
    if not own.is_empty() {
      references[from] = apply(own, references[from], edit covered[from])
    }
  }

  Settled { site: Site { files, references, groups }, covered }
}

fn add_rules(edit groups: List<List<Size>>, files: [File], meanings: [Meaning]) -> List<Rule> {
  var meant = Map<Scope, List<Pattern>>()
  for meaning in meanings {
    edit patterns = meant.get_or_insert(meaning.scope, [])
    if meaning.meant is some(pattern) { patterns.push(pattern) }
  }

  // Many rules may mean the same large folder.
  var rules = List<Rule>(), known = Map<List<Pattern>, Size>()
  for scope, patterns in meant {
    if not known.has(patterns) {
      known[patterns] = groups.size
      groups.push(matching(files, patterns))
    }

    rules.push(Rule { scope, group: known[patterns] })
  }

  rules
}

fn matching(files: [File], patterns: [Pattern]) -> List<Size> {
  var found = List<Size>()
  for position, file in files {
    if patterns.any(pattern => pattern.matches(file.path)) { found.push(position) }
  }

  found
}

// Returns what's made of one file's references by the rules that match its path.
fn apply(rules: [Rule], made: [Reference], edit covered: List<Covered>) -> List<Reference> {
  var settled = List<Reference>()
  for reference in made {
    Reference { group, relation, text, line, .. } = reference
    guess = Guess(text, line)
    covering = if relation.is_guess() { rules.filter(rule => rule.scope.fits(guess)) } else { [] }
    for rule in covering {
      settled.push(Reference { group: rule.group, relation: :decision, text, line })
    }

    is_dropped = not covering.is_empty() and relation.can_be_dropped()
    if not is_dropped { settled.push(reference) }
    if not covering.is_empty() { covered.push(Covered { guess, group, is_dropped }) }
  }

  settled
}

// Returns the places of the lines that cover no guess. Any other has to mean some file, or nothing.
pub fn Settled.check(self, decided: Decisions) -> List<Text> {
  var unused = List<Text>()
  for meaning in decided.meanings {
    place = decided.place_of(meaning.number)
    if not @has_guess_in(meaning.scope) {
      unused.push(place)
    } else if meaning.meant is some(pattern)
        and not @site.files.any(file => pattern.matches(file.path)) {
      fail Mistake { place, problem: :no_file }
    }
  }

  unused
}

fn Settled.has_guess_in(self, scope: Scope) -> Bool {
  for from, guesses in @covered {
    if guesses.any(each => scope.covers(@site.files[from].path, each.guess)) { return true }
  }

  false
}
