// Follows references outward from the entry pages, and gives each file its verdict.
import ./site { Reference, Site }

pub type Verdict = reachable | uncertain | orphaned

// The files that a trace starts from. The `kept` ones might be needed though nothing names them.
// Those that a decision keeps are needed for certain, so they're among the `entries`.
pub data Roots { entries: List<Size>, kept: List<Size> = [] }

// One of a file's references, by its position among them.
pub data Step { from: Size, reference: Size }

// A file's verdict, and the step by which it was found, `depth` steps from a root.
pub data Mark { verdict: Verdict, via: Step? = none, depth: Int = 0 }

pub spec fn survives(marks: [Mark], file: Int) -> Bool {
  0 <= file < marks.size and marks[file].verdict != :orphaned
}

pub spec fn is_reachable(marks: [Mark], file: Int) -> Bool {
  0 <= file < marks.size and marks[file].verdict == :reachable
}

// Whether the step is a reference that the site really has, and that leads to this file.
pub spec fn leads_to(site: Site, step: Step, file: Int) -> Bool {
  step.from < site.files.size
    and step.reference < site.references[step.from].size
    and any member in site.groups[site.references[step.from][step.reference].group] {
      member == file
    }
}

// Whether a file has a reason for its verdict: it's a root, or a survivor that's nearer to a root
// refers to it. Since the depth falls at each step, files can't keep each other alive in a circle.
pub spec fn is_justified(site: Site, roots: Roots, marks: [Mark], file: Size) -> Bool {
  if not survives(marks, file) { return true }
  mark = marks[file]
  step = mark.via else {
    return if mark.verdict == :reachable { roots.entries.has(file) } else { roots.kept.has(file) }
  }

  leads_to(site, step, file)
    and survives(marks, step.from)
    and 0 <= marks[step.from].depth < mark.depth
    and (mark.verdict == :uncertain
      or (is_reachable(marks, step.from)
        and site.references[step.from][step.reference].relation.is_certain))
}

pub spec fn are_justified(site: Site, roots: Roots, marks: [Mark]) -> Bool {
  marks.size == site.files.size and every file in 0..marks.size {
    marks[file].depth >= 0 and is_justified(site, roots, marks, file)
  }
}

// Whether one file has a reference to another, and if `certainly`, one that isn't a guess.
pub spec fn refers(site: Site, from: Int, to: Int, certainly: Bool) -> Bool {
  0 <= from < site.files.size and any reference in site.references[from] {
    (reference.relation.is_certain or not certainly)
      and any member in site.groups[reference.group] { member == to }
  }
}

// Whether a file is reachable, or unless `certainly`, uncertain.
pub spec fn is_needed(marks: [Mark], file: Int, certainly: Bool) -> Bool {
  if certainly { is_reachable(marks, file) } else { survives(marks, file) }
}

// All that `trace` promises of its marks.
pub spec fn is_trace(site: Site, roots: Roots, marks: [Mark]) -> Bool {
  are_justified(site, roots, marks)
    and (every file in roots.entries { is_reachable(marks, file) })
    and (every file in roots.kept { survives(marks, file) })
    and every from in 0..marks.size {
      every to in 0..marks.size {
        every certainly: Bool {
          if is_needed(marks, from, certainly) and refers(site, from, to, certainly) {
            is_needed(marks, to, certainly)
          }
        }
      }
    }
}

// Returns a mark for each file.
pub fn trace(site: Site, roots: Roots) -> List<Mark> {
  require every file in roots.entries { file < site.files.size }
  require every file in roots.kept { file < site.files.size }

  claim every file in roots.entries { is_reachable(result, file) }
  claim every file in roots.kept { survives(result, file) }

  // Whatever a survivor refers to, or might refer to, survives too.
  claim every file, made in site.references {
    every reference in made {
      every target in site.groups[reference.group] {
        if survives(result, file) { survives(result, target) }
      }
    }
  }

  // Whatever a reachable file certainly refers to is reachable too.
  claim every file, made in site.references {
    every reference in made {
      every target in site.groups[reference.group] {
        if is_reachable(result, file) and reference.relation.is_certain {
          is_reachable(result, target)
        }
      }
    }
  }

  // Nothing else survives, so a file that only orphans refer to is an orphan.
  claim are_justified(site, roots, result)

  // The rules in verdict_proofs.stet start from this.
  claim is_trace(site, roots, result)

  var marks = List.filled(site.files.size, Mark { verdict: :orphaned })
  mark_roots(site, roots, edit marks, roots.entries, :reachable)
  spread(site, roots, edit marks, :reachable)
  mark_roots(site, roots, edit marks, roots.kept, :uncertain)
  spread(site, roots, edit marks, :uncertain)
  marks
}

// Whether the only change is that some orphans were given this verdict.
spec fn only_adds(before: [Mark], after: [Mark], verdict: Verdict) -> Bool {
  after.size == before.size and every file in 0..before.size {
    after[file] == before[file]
      or (before[file].verdict == :orphaned and after[file].verdict == verdict)
  }
}

// Certain references are followed first, while no file is uncertain yet.
spec fn is_turn_of(marks: [Mark], verdict: Verdict) -> Bool {
  verdict == :uncertain
    or (verdict == :reachable and every file in 0..marks.size { marks[file].verdict != :uncertain })
}

spec fn is_covered(site: Site, marks: [Mark], group: Int) -> Bool {
  0 <= group < site.groups.size and every member in site.groups[group] { survives(marks, member) }
}

spec fn is_followed(site: Site, marks: [Mark], file: Int, verdict: Verdict) -> Bool {
  0 <= file < site.files.size and every reference in site.references[file] {
    if can_give(reference, verdict) { is_covered(site, marks, reference.group) }
  }
}

fn can_give(reference: Reference, verdict: Verdict) -> Bool {
  reference.relation.is_certain or verdict == :uncertain
}

fn mark_roots(site: Site, roots: Roots, edit marks: List<Mark>, files: [Size], verdict: Verdict) {
  proved require are_justified(site, roots, marks)
  proved require every file in files { file < marks.size }
  proved require (verdict == :reachable and files == roots.entries)
    or (verdict == :uncertain and files == roots.kept)
  claim are_justified(site, roots, marks) and only_adds(old marks, marks, verdict)
  claim every file in files { survives(marks, file) }

  for file in files {
    if marks[file].verdict == :orphaned { marks[file] = Mark { verdict } }
  }
}

// A breadth-first search. `found` lists the survivors, in the order that they're visited.
type Search { found: List<Size>, is_spent: List<Bool> }

spec fn Search.matches(self, site: Site, marks: [Mark]) -> Bool {
  @is_spent.size == site.groups.size
    and (every group in 0..@is_spent.size {
      if @is_spent[group] { is_covered(site, marks, group) }
    })
    and (every file in @found { survives(marks, file) })
    and (every file in 0..marks.size {
      if survives(marks, file) { @found.has(file) }
    })
}

// Gives `verdict` to every orphan that the survivors lead to.
fn spread(site: Site, roots: Roots, edit marks: List<Mark>, verdict: Verdict) {
  proved require are_justified(site, roots, marks) and is_turn_of(marks, verdict)
  claim are_justified(site, roots, marks) and only_adds(old marks, marks, verdict)
  claim every file in 0..marks.size {
    if survives(marks, file) { is_followed(site, marks, file, verdict) }
  }

  var search = Search { found: survivors(marks), is_spent: List.filled(site.groups.size, false) }
  var next = 0
  while next < search.found.size {
    invariant are_justified(site, roots, marks) and only_adds(old marks, marks, verdict)

    // Every survivor is in the queue, and those before `next` have had their references followed.
    invariant search.matches(site, marks) and 0 <= next <= search.found.size
    invariant every at in 0..next { is_followed(site, marks, search.found[at], verdict) }

    from = search.found[next]
    search.visit(site, roots, edit marks, from, verdict)
    next += 1
  }
}

fn survivors(marks: [Mark]) -> List<Size> {
  claim every file in result { survives(marks, file) }
  claim every file in 0..marks.size {
    if survives(marks, file) { result.has(file) }
  }

  var files = List<Size>()
  for file, mark in marks {
    if mark.verdict != :orphaned { files.push(file) }
  }

  files
}

// Follows each of one survivor's references.
fn Search.visit(
  edit self,
  site: Site,
  roots: Roots,
  edit marks: List<Mark>,
  from: Size,
  verdict: Verdict,
) {
  proved require are_justified(site, roots, marks) and is_turn_of(marks, verdict)
  proved require @matches(site, marks) and survives(marks, from)
  claim are_justified(site, roots, marks) and only_adds(old marks, marks, verdict)
  claim @matches(site, marks) and (old @found).is_prefix_of(@found)
  claim is_followed(site, marks, from, verdict)

  for position, reference in site.references[from] {
    if can_give(reference, verdict) and not @is_spent[reference.group] {
      @follow(site, roots, edit marks, Step { from, reference: position }, verdict)
      @is_spent[reference.group] = true
    }
  }
}

// Marks the orphans that one reference leads to.
fn Search.follow(
  edit self,
  site: Site,
  roots: Roots,
  edit marks: List<Mark>,
  via: Step,
  verdict: Verdict,
) {
  proved require are_justified(site, roots, marks) and is_turn_of(marks, verdict)
  proved require @matches(site, marks) and survives(marks, via.from)
  proved require via.reference < site.references[via.from].size
  proved require can_give(site.references[via.from][via.reference], verdict)
  claim are_justified(site, roots, marks) and only_adds(old marks, marks, verdict)
  claim @matches(site, marks) and (old @found).is_prefix_of(@found)
  claim is_covered(site, marks, site.references[via.from][via.reference].group)

  members = site.groups[site.references[via.from][via.reference].group]
  for file in members {
    invariant are_justified(site, roots, marks) and only_adds(old marks, marks, verdict)

    if marks[file].verdict == :orphaned {
      marks[file] = Mark { verdict, via, depth: marks[via.from].depth + 1 }
      @found.push(file)
    }
  }
}
