// Groups the orphans into islands, each of which can be removed by itself.
import graph { UnionFind }
import ./sections { have_each_once }
import ./site { Site }
import ./totals { bytes_in, bytes_with }
import ./trace { Mark, survives }

// Orphans that are joined by references, in either direction. `files` are in the site's order.
pub data Island { files: List<Size>, bytes: Int }

// Whether no reference goes, either way, between an orphan in this part and an orphan outside it.
pub spec fn stands_apart(site: Site, marks: [Mark], part: [Size]) -> Bool {
  every file, made in site.references {
    every reference in made {
      every target in site.groups[reference.group] {
        if not survives(marks, file) and not survives(marks, target) {
          part.has(file) == part.has(target)
        }
      }
    }
  }
}

// Whether these files can't be divided: any part that stands apart has all of them or none.
pub spec fn hold_together(site: Site, marks: [Mark], files: [Size]) -> Bool {
  every part: List<Size> {
    if stands_apart(site, marks, part) {
      every file in files { part.has(file) == part.has(files[0]) }
    }
  }
}

// Returns the islands, the largest first. Those of one size are in the order of their first files.
pub fn find(site: Site, marks: [Mark]) -> List<Island> {
  require marks.size == site.files.size

  // The islands hold each orphan once and nothing else, and add up to all that's orphaned.
  claim have_each_once(result.map(island => island.files), marks, :orphaned)
  claim result.sum(island => island.files.size) == marks.count(mark => mark.verdict == :orphaned)
  claim result.sum(island => island.bytes) == bytes_with(site.files, marks, :orphaned)

  // If one orphan refers to another, an island has both or neither.
  claim every island in result { stands_apart(site, marks, island.files) }

  // An island is no larger than it has to be.
  claim every island in result { hold_together(site, marks, island.files) }

  // They're ranked by their true sizes.
  claim every island in result { island.bytes == bytes_in(site.files, island.files) }
  claim every at in 1..result.size { result[at - 1].bytes >= result[at].bytes }

  labels = label_islands(site, marks)
  parts = sections.divide(site.files, marks, :orphaned, labels)
  var islands = List<Island>()
  for done, files in parts {
    invariant islands.map(island => island.files) == parts[..done]
    invariant islands.sum(island => island.bytes)
      == parts[..done].sum(part => bytes_in(site.files, part))

    islands.push(Island { files, bytes: totals.tally_of(site.files, files).bytes })
  }

  islands.sort_by(island => -island.bytes)
  islands
}

// Whether all the orphans in a group are in the same set as this file.
spec fn is_joined(sets: UnionFind, marks: [Mark], file: Int, members: [Size]) -> Bool {
  every member in members {
    if not survives(marks, member) { sets.smallest_in_set(member) == sets.smallest_in_set(file) }
  }
}

spec fn splits_nothing(before: UnionFind, after: UnionFind) -> Bool {
  every a: Int {
    every b: Int {
      if before.smallest_in_set(a) == before.smallest_in_set(b) {
        after.smallest_in_set(a) == after.smallest_in_set(b)
      }
    }
  }
}

// Whether each set is wholly inside or outside any part that stands apart.
spec fn joins_no_more(sets: UnionFind, site: Site, marks: [Mark]) -> Bool {
  every part: List<Size> {
    if stands_apart(site, marks, part) { respects(sets, part) }
  }
}

spec fn respects(sets: UnionFind, part: [Size]) -> Bool {
  every file: Int { is_in(part, file) == is_in(part, sets.smallest_in_set(file)) }
}

spec fn is_in(part: [Size], file: Int) -> Bool {
  any member in part { member == file }
}

// Whether this is an orphan that refers to the group.
spec fn refers_to(site: Site, marks: [Mark], file: Int, group: Int) -> Bool {
  0 <= file < site.files.size
    and not survives(marks, file)
    and any reference in site.references[file] { reference.group == group }
}

// Returns a number for each file, which is the same for the orphans of one island.
fn label_islands(site: Site, marks: [Mark]) -> List<Size> {
  proved require marks.size == site.files.size
  claim result.size == marks.size
  claim every file, made in site.references {
    every reference in made {
      every target in site.groups[reference.group] {
        if not survives(marks, file) and not survives(marks, target) {
          result[file] == result[target]
        }
      }
    }
  }

  claim every part: List<Size> {
    if stands_apart(site, marks, part) {
      every file in 0..marks.size { part.has(file) == part.has(result[file]) }
    }
  }

  var joiner = Joiner { sets: UnionFind(), groups: List.filled(site.groups.size, Joined.not_yet) }
  for file, made in site.references {
    // The sets join no more than the references do, and no less than those that are done.
    invariant joins_no_more(joiner.sets, site, marks)
    invariant every done in 0..file {
      every reference in site.references[done] {
        if not survives(marks, done) {
          is_joined(joiner.sets, marks, done, site.groups[reference.group])
        }
      }
    }

    if marks[file].verdict != :orphaned { continue }
    spec before = joiner.sets
    for position, reference in made {
      invariant joiner.matches(site, marks) and splits_nothing(before, joiner.sets)
      invariant every done in made[..position] {
        is_joined(joiner.sets, marks, file, site.groups[done.group])
      }

      joiner.join(site, marks, file, reference.group)
    }
  }

  joiner.sets.labels(marks.size)
}

// A group's members are only gone through once, however many files refer to it.
type Joined = not_yet | no_orphans | to(Size)
type Joiner { sets: UnionFind, groups: List<Joined> }

spec fn Joiner.matches(self, site: Site, marks: [Mark]) -> Bool {
  @groups.size == site.groups.size and every group in 0..@groups.size {
    match @groups[group] {
      :not_yet => true
      :no_orphans => every member in site.groups[group] { survives(marks, member) }
      :to(file) => is_joined(@sets, marks, file, site.groups[group])
        and any member in site.groups[group] { not survives(marks, member) }
    }
  }
}

// Joins an orphan to the orphans in a group that it refers to.
fn Joiner.join(edit self, site: Site, marks: [Mark], file: Size, group: Size) {
  proved require @matches(site, marks) and group < site.groups.size
  proved require refers_to(site, marks, file, group) and joins_no_more(@sets, site, marks)
  claim joins_no_more(@sets, site, marks)
  claim @matches(site, marks) and splits_nothing(old @sets, @sets)
  claim is_joined(@sets, marks, file, site.groups[group])

  match @groups[group] {
    :no_orphans => {}
    :to(earlier) => _ = @sets.union(file, earlier)
    :not_yet => {
      has_orphans = join_members(edit @sets, marks, file, site.groups[group])
      @groups[group] = if has_orphans { :to(file) } else { :no_orphans }
    }
  }
}

// Returns whether any of the members is an orphan.
fn join_members(edit sets: UnionFind, marks: [Mark], file: Size, members: [Size]) -> Bool {
  claim splits_nothing(old sets, sets) and is_joined(sets, marks, file, members)
  claim result == any member in members { not survives(marks, member) }
  claim every part: List<Size> {
    if respects(old sets, part)
        and (every member in members {
          survives(marks, member) or is_in(part, member) == is_in(part, file)
        }) {
      respects(sets, part)
    }
  }

  var has_orphans = false
  for member in members {
    if marks[member].verdict == :orphaned {
      _ = sets.union(file, member)
      has_orphans = true
    }
  }

  has_orphans
}
