// Proofs that compare a site's verdicts with those of a changed copy. Nothing here is ever run.
import ./decisions { Meaning }
import ./islands { stands_apart }
import ./settle { covers, is_settled, refers_by_decision, still_refers }
import ./site { Site }
import ./trace { Mark, Roots, is_needed, is_reachable, is_trace, refers, survives }

pub data Traced { site: Site, roots: Roots, marks: List<Mark> }

pub spec fn Traced.is_true(self) -> Bool { is_trace(@site, @roots, @marks) }

// A guess only adds doubt. If a site gains references that aren't certain, the same files are
// reachable, and no survivor becomes an orphan.
pub proof fn guesses_only_add_doubt(before: Traced, after: Traced) {
  require before.is_true() and after.is_true()
  require after.marks.size == before.marks.size and after.roots == before.roots
  require every from in 0..before.marks.size {
    every to in 0..before.marks.size {
      refers(after.site, from, to, true) == refers(before.site, from, to, true)
        and if refers(before.site, from, to, false) { refers(after.site, from, to, false) }
    }
  }

  claim every file in 0..before.marks.size {
    is_reachable(after.marks, file) == is_reachable(before.marks, file)
      and if survives(before.marks, file) { survives(after.marks, file) }
  }

  spec same = range_list(0, before.marks.size)
  needs_carry_over(before, after, same, true)
  needs_carry_over(before, after, same, false)
  needs_carry_over(after, before, same, true)
}

// Removing orphans changes no other verdict, if the references between the files that are left stay
// as they were. File n of `after` was at `was[n]`, and file n of `before`, if it's left, is at
// `now[n]`.
pub proof fn removing_orphans_changes_nothing(
  before: Traced,
  after: Traced,
  was: [Int],
  now: [Int],
) {
  require before.is_true() and after.is_true()
  require was.size == after.marks.size and now.size == before.marks.size
  require every file in 0..was.size { 0 <= was[file] < now.size and now[was[file]] == file }
  require every file in 0..now.size {
    if survives(before.marks, file) { 0 <= now[file] < was.size and was[now[file]] == file }
  }

  require has_roots_of(before, after, was) and has_roots_of(after, before, now)
  require every from in 0..was.size {
    every to in 0..was.size {
      every certainly: Bool {
        refers(after.site, from, to, certainly)
          == refers(before.site, was[from], was[to], certainly)
      }
    }
  }

  claim every file in 0..was.size { after.marks[file].verdict == before.marks[was[file]].verdict }

  needs_carry_over(before, after, now, true)
  needs_carry_over(before, after, now, false)
  needs_carry_over(after, before, was, true)
  needs_carry_over(after, before, was, false)
}

// No decision costs me a file that a survivor needs by a guess that no line covers, or by anything
// that isn't a plain guess.
pub proof fn only_covered_guesses_are_lost(
  site: Site,
  meanings: [Meaning],
  after: Traced,
  from: Size,
) {
  require is_settled(site, meanings, after.site) and after.is_true() and survives(after.marks, from)
  claim every reference in site.references[from] {
    every to in site.groups[reference.group] {
      if reference.relation is :address | :link | :family | :companion | :include
            | :included_address
          or every meaning in meanings { not covers(meaning.scope, site.files[from], reference) } {
        survives(after.marks, to)
      }
    }
  }
}

// What a survivor's guess means survives too, and is reachable if that file is.
pub proof fn what_is_meant_is_needed(
  site: Site,
  meanings: [Meaning],
  after: Traced,
  from: Size,
  to: Size,
) {
  require is_settled(site, meanings, after.site) and after.is_true()
  require refers_by_decision(site, meanings, from, to)
  claim if survives(after.marks, from) { survives(after.marks, to) }
  claim if is_reachable(after.marks, from) { is_reachable(after.marks, to) }
}

// Whether `others` has each of these lines, wherever it is among them.
pub spec fn has_lines_of(others: [Meaning], meanings: [Meaning]) -> Bool {
  every meaning in meanings {
    any other in others {
      other.scope == meaning.scope and other.meant == meaning.meant
    }
  }
}

// The order of the lines changes no verdict.
pub proof fn order_changes_nothing(
  site: Site,
  lines: [Meaning],
  shuffled: [Meaning],
  before: Traced,
  after: Traced,
) {
  require has_lines_of(shuffled, lines) and has_lines_of(lines, shuffled)
  require is_settled(site, lines, before.site) and is_settled(site, shuffled, after.site)
  require before.is_true() and after.is_true()
  require is_permutation(after.roots.entries, before.roots.entries)
    and after.roots.kept == before.roots.kept
  claim every file in 0..site.files.size { after.marks[file].verdict == before.marks[file].verdict }

  prove every from in 0..site.files.size {
    every to in 0..site.files.size {
      every certainly: Bool {
        refers(after.site, from, to, certainly) == refers(before.site, from, to, certainly)
      }
    }
  } by {
    prove still_refers(site, lines, from, to, certainly)
      == still_refers(site, shuffled, from, to, certainly)
  }

  spec same = range_list(0, site.files.size)
  removing_orphans_changes_nothing(before, after, same, same)
}

// No file outside an island refers to it or might name it, whether it's a survivor or an orphan.
pub proof fn nothing_outside_refers_to(traced: Traced, island: [Size], from: Size, to: Size) {
  require traced.is_true() and stands_apart(traced.site, traced.marks, island)
  require every file in island {
    file < traced.marks.size and not survives(traced.marks, file)
  }

  claim if island.has(to) and refers(traced.site, from, to, false) { island.has(from) }
}

// Whether `other` has the roots that `original` does, where file n of that is at `places[n]`.
pub spec fn has_roots_of(other: Traced, original: Traced, places: [Int]) -> Bool {
  (every file in original.roots.entries {
    file < places.size and any entry in other.roots.entries { entry == places[file] }
  })
    and every file in original.roots.kept {
      file < places.size and any kept in other.roots.kept { kept == places[file] }
    }
}

// Whether `other` has the roots of `original`, and the references that its needed files make.
spec fn has_needs_of(other: Traced, original: Traced, places: [Int], certainly: Bool) -> Bool {
  original.is_true()
    and other.is_true()
    and places.size == original.marks.size
    and has_roots_of(other, original, places)
    and every from in 0..places.size {
      every to in 0..places.size {
        if is_needed(original.marks, from, certainly)
            and refers(original.site, from, to, certainly) {
          0 <= places[to] < other.marks.size
            and refers(other.site, places[from], places[to], certainly)
        }
      }
    }
}

proof fn needs_carry_over(original: Traced, other: Traced, places: [Int], certainly: Bool) {
  require has_needs_of(other, original, places, certainly)
  claim every file in 0..places.size {
    if is_needed(original.marks, file, certainly) {
      is_needed(other.marks, places[file], certainly)
    }
  } by {
    need_carries_over(original, other, places, certainly, file)
  }
}

// This goes back along the chain by which the file was found.
proof fn need_carries_over(
  original: Traced,
  other: Traced,
  places: [Int],
  certainly: Bool,
  file: Size,
) {
  require has_needs_of(other, original, places, certainly)
    and is_needed(original.marks, file, certainly)
  claim is_needed(other.marks, places[file], certainly)
  decreases original.marks[file].depth

  if original.marks[file].via is some(step) {
    need_carries_over(original, other, places, certainly, step.from)
  }
}
