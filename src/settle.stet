// Applies the `means` lines to a site: each guess that they cover gives way to certain references.
import ./decisions { Decisions, Guess, Meaning, Mistake, Scope }
import ./folder { File }
import ./pattern { Pattern }
import ./site { Reference, Site }
import ./trace { refers }

// A guess that was dropped, and the group that it named.
pub data Dropped { guess: Guess, group: Size }

// `dropped` has a list for each of the site's files. `used` has the left sides that cover a guess.
pub data Settled { site: Site, dropped: List<List<Dropped>>, used: Set<Scope> }

// All the lines that have one left side, and the group of all that they mean. Hundreds of lines may
// list what one string loads, and every page may have that string.
data Rule { scope: Scope, group: Size }

// A site may have millions of guesses, so each is only tried on the rules that could quote it.
type Rules { all: List<Rule>, by_quote: Map<Text?, List<Size>> }
  claim every _, listed in @by_quote {
    every at in listed { at < @all.size }
  }
  claim every at, rule in @all {
    @by_quote.get(rule.scope.quote) is some(listed) and listed.has(at)
  }

pub spec fn covers(scope: Scope, file: File, reference: Reference) -> Bool {
  guess_of(reference) is some(guess) and scope.covers(file.path, guess)
}

pub spec fn means(meaning: Meaning, file: File) -> Bool {
  meaning.meant is some(pattern) and pattern.matches(file.path)
}

// Whether the reference is a guess that some line covers, and isn't one that no decision takes
// away.
pub spec fn is_dropped(meanings: [Meaning], file: File, reference: Reference) -> Bool {
  not reference.relation.is_certain
    and reference.relation is not :companion | :include | :included_address
    and any meaning in meanings { covers(meaning.scope, file, reference) }
}

// Whether a line covers one of a file's guesses, and says that it means the other file.
pub spec fn refers_by_decision(site: Site, meanings: [Meaning], from: Int, to: Int) -> Bool {
  0 <= from < site.files.size
    and 0 <= to < site.files.size
    and any reference in site.references[from] {
      any meaning in meanings {
        covers(meaning.scope, site.files[from], reference) and means(meaning, site.files[to])
      }
    }
}

// Like `trace.refers`, but without the guesses that are dropped.
pub spec fn still_refers(
  site: Site,
  meanings: [Meaning],
  from: Int,
  to: Int,
  certainly: Bool,
) -> Bool {
  0 <= from < site.files.size and any reference in site.references[from] {
    not is_dropped(meanings, site.files[from], reference)
      and (reference.relation.is_certain or not certainly)
      and any member in site.groups[reference.group] { member == to }
  }
}

// Whether `after` has what wasn't dropped and what the lines mean, and no other reference.
pub spec fn is_settled(before: Site, meanings: [Meaning], after: Site) -> Bool {
  after.files == before.files and every from in 0..before.files.size {
    every to in 0..before.files.size {
      every certainly: Bool {
        refers(after, from, to, certainly)
          == (still_refers(before, meanings, from, to, certainly)
            or refers_by_decision(before, meanings, from, to))
      }
    }
  }
}

// Whether a group has just the files that the lines with this left side mean.
spec fn is_meant_by(members: [Size], scope: Scope, files: [File], meanings: [Meaning]) -> Bool {
  (every member in members { member < files.size }) and every to in 0..files.size {
    members.has(to)
      == any meaning in meanings { meaning.scope == scope and means(meaning, files[to]) }
  }
}

spec fn are_rules_of(
  rules: [Rule],
  groups: [List<Size>],
  files: [File],
  meanings: [Meaning],
) -> Bool {
  (every meaning in meanings {
    any rule in rules { rule.scope == meaning.scope }
  })
    and every rule in rules {
      rule.group < groups.size
        and is_meant_by(groups[rule.group], rule.scope, files, meanings)
        and any meaning in meanings { meaning.scope == rule.scope }
    }
}

spec fn stays(rules: [Rule], file: File, reference: Reference) -> Bool {
  not reference.relation.can_be_dropped()
    or every rule in rules { not covers(rule.scope, file, reference) }
}

// Whether `settled` has all that the rules make of a reference.
spec fn is_served(settled: [Reference], reference: Reference, rules: [Rule], file: File) -> Bool {
  (if stays(rules, file, reference) { settled.has(reference) }) and every rule in rules {
    if covers(rule.scope, file, reference) {
      any added in settled { added.relation == :decision and added.group == rule.group }
    }
  }
}

spec fn comes_from(found: Reference, reference: Reference, rules: [Rule], file: File) -> Bool {
  (found == reference and stays(rules, file, reference))
    or (found.relation == :decision and any rule in rules {
      rule.group == found.group and covers(rule.scope, file, reference)
    })
}

// Whether `settled` is what the rules make of these references of a file.
spec fn is_made_from(settled: [Reference], made: [Reference], rules: [Rule], file: File) -> Bool {
  (every reference in made { is_served(settled, reference, rules, file) })
    and every found in settled {
      any reference in made { comes_from(found, reference, rules, file) }
    }
}

pub fn settle(take site: Site, meanings: [Meaning]) -> Settled {
  claim is_settled(old site, meanings, result.site)

  files = take site.files
  var references = take site.references, groups = take site.groups
  rules = Rules(add_rules(edit groups, files, meanings))
  var dropped = List.filled(files.size, List<Dropped>()), used = Set<Size>()
  for from, file in files {
    invariant every at in 0..from {
      is_made_from(references[at], (old site).references[at], rules.all, files[at])
    }

    if not references[from].any(reference => reference.relation.is_guess()) { continue }
    is_for_file = rules.all.map(rule => rule.scope.files.matches(file.path))
    if not is_for_file.has(true) { continue }
    references[from] =
      rules.apply(file, is_for_file, references[from], edit dropped[from], edit used)
  }

  Settled {
    site: Site { files, references, groups },
    dropped,
    used: Set.of(used.map(at => rules.all[at].scope)),
  }
}

fn add_rules(edit groups: List<List<Size>>, files: [File], meanings: [Meaning]) -> List<Rule> {
  claim (old groups).is_prefix_of(groups) and are_rules_of(result, groups, files, meanings)

  meant = by_scope(meanings)

  // Many rules may mean the same large folder.
  var rules = List<Rule>(), known = Map<List<Pattern>, Size>()
  for scope, patterns in meant {
    invariant (old groups).is_prefix_of(groups)
    invariant every listed, group in known {
      group < groups.size and are_matches(groups[group], files, listed)
    }

    invariant every done, _ in meant {
      _rest.has(done) or any rule in rules { rule.scope == done }
    }

    invariant every rule in rules {
      meant.get(rule.scope) is some(listed)
        and rule.group < groups.size
        and are_matches(groups[rule.group], files, listed)
    }

    if not known.has(patterns) {
      known[patterns] = groups.size
      groups.push(matching(files, patterns))
    }

    rules.push(Rule { scope, group: known[patterns] })
  }

  rules
}

// Whether `meant` has the right sides of these lines, by their left sides.
spec fn are_by_scope(meant: Map<Scope, List<Pattern>>, meanings: [Meaning]) -> Bool {
  (every meaning in meanings {
    meant.get(meaning.scope) is some(patterns)
      and if meaning.meant is some(pattern) { patterns.has(pattern) }
  })
    and every scope, patterns in meant {
      (any meaning in meanings { meaning.scope == scope }) and every pattern in patterns {
        any meaning in meanings { meaning.scope == scope and meaning.meant == pattern }
      }
    }
}

fn by_scope(meanings: [Meaning]) -> Map<Scope, List<Pattern>> {
  claim are_by_scope(result, meanings)

  var meant = Map<Scope, List<Pattern>>()
  for done, meaning in meanings {
    invariant are_by_scope(meant, meanings[..done])

    edit patterns = meant.get_or_insert(meaning.scope, [])
    if meaning.meant is some(pattern) { patterns.push(pattern) }
  }

  meant
}

spec fn are_matches(members: [Size], files: [File], patterns: [Pattern]) -> Bool {
  (every member in members { member < files.size }) and every to in 0..files.size {
    members.has(to) == any pattern in patterns { pattern.matches(files[to].path) }
  }
}

fn matching(files: [File], patterns: [Pattern]) -> List<Size> {
  claim are_matches(result, files, patterns)

  var found = List<Size>()
  for position, file in files {
    if patterns.any(pattern => pattern.matches(file.path)) { found.push(position) }
  }

  found
}

fn Rules.new(take all: List<Rule>) -> Rules {
  claim result.all == old all

  var by_quote = Map<Text?, List<Size>>()
  for at, rule in all { by_quote.get_or_insert(rule.scope.quote, []).push(at) }
  Rules { all, by_quote }
}

// The rules that cover a guess. `is_for_file` says which rules match the path of its file.
fn Rules.covering(self, is_for_file: [Bool], guess: Guess) -> List<Size> {
  proved require is_for_file.size == @all.size
  claim every at in result { at < @all.size }
  claim every at, rule in @all {
    result.has(at) == (is_for_file[at] and rule.scope.fits(guess))
  }

  var found = List<Size>()
  for quote in [none, some(guess.quote)] {
    candidates = @by_quote.get(quote) else continue
    found.append(candidates.filter(at => is_for_file[at] and @all[at].scope.fits(guess)))
  }

  found
}

// Returns what's made of one file's references.
fn Rules.apply(
  self,
  file: File,
  is_for_file: [Bool],
  made: [Reference],
  edit dropped: List<Dropped>,
  edit used: Set<Size>,
) -> List<Reference> {
  proved require is_for_file.size == @all.size
  proved require every at, rule in @all { is_for_file[at] == rule.scope.files.matches(file.path) }
  claim is_made_from(result, made, @all, file)

  var settled = List<Reference>()
  for reference in made {
    @apply_to(file, is_for_file, reference, edit settled, edit dropped, edit used)
  }

  settled
}

// Whether the only change is that what the rules make of one reference was added.
spec fn adds_for(
  before: [Reference],
  after: [Reference],
  reference: Reference,
  rules: [Rule],
  file: File,
) -> Bool {
  before.is_prefix_of(after)
    and is_served(after, reference, rules, file)
    and every at in before.size..after.size { comes_from(after[at], reference, rules, file) }
}

fn Rules.apply_to(
  self,
  file: File,
  is_for_file: [Bool],
  reference: Reference,
  edit settled: List<Reference>,
  edit dropped: List<Dropped>,
  edit used: Set<Size>,
) {
  proved require is_for_file.size == @all.size
  proved require every at, rule in @all { is_for_file[at] == rule.scope.files.matches(file.path) }
  claim adds_for(old settled, settled, reference, @all, file)

  Reference { group, relation, text, line, .. } = reference
  guess = guess_of(reference) else return settled.push(reference)
  covering = @covering(is_for_file, guess)
  used.extend(covering)
  for done, at in covering {
    invariant (old settled).is_prefix_of(settled) and settled.size == (old settled).size + done
    invariant every earlier in 0..done {
      settled[(old settled).size + earlier].relation == :decision
        and settled[(old settled).size + earlier].group == @all[covering[earlier]].group
    }

    settled.push(Reference { group: @all[at].group, relation: :decision, text, line })
  }

  if covering.is_empty() or not relation.can_be_dropped() {
    settled.push(reference)
  } else {
    dropped.push(Dropped { guess, group })
  }
}

pub fn guess_of(reference: Reference) -> Guess? {
  if reference.relation.is_guess() { Guess(reference.text, reference.line) } else { none }
}

// Returns the places of the lines that cover no guess. Any other has to mean some file, or nothing.
pub fn Settled.check(self, decided: Decisions) -> List<Text> {
  var unused = List<Text>()
  for meaning in decided.meanings {
    place = decided.place_of(meaning.number)
    if not @used.has(meaning.scope) {
      unused.push(place)
    } else if meaning.meant is some(pattern)
        and not @site.files.any(file => pattern.matches(file.path)) {
      fail Mistake { place, problem: :no_file }
    }
  }

  unused
}
