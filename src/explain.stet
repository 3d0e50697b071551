// Explains a file's verdict.
import ./customs { custom_for }
import ./decisions { Decisions, Guess }
import ./display { shown }
import ./settle { Dropped }
import ./site { Site }
import ./trace { Mark, Roots, Step, are_justified, is_reachable, leads_to, survives }

// A step, and the file that it led to.
pub data Hop { step: Step, to: Size }

// How a survivor was reached. `hops` go backward: the first leads to the file, the last from
// `root`.
pub data Chain { root: Size, hops: List<Hop> }

spec fn is_certain(site: Site, hop: Hop) -> Bool {
  leads_to(site, hop.step, hop.to)
    and site.references[hop.step.from][hop.step.reference].relation.is_certain
}

pub fn chain_to(site: Site, roots: Roots, marks: [Mark], file: Size) -> Chain {
  proved require are_justified(site, roots, marks) and survives(marks, file)
  claim terminates

  // The chain is unbroken from a root to the file, and each hop is a reference that the site has.
  claim roots.entries.has(result.root) or roots.kept.has(result.root)
  claim joins(result.hops, file, result.root)
  claim every hop in result.hops { leads_to(site, hop.step, hop.to) }

  // A reachable file's chain starts at an entry page, and has no guesses in it.
  claim if is_reachable(marks, file) {
    roots.entries.has(result.root) and every hop in result.hops { is_certain(site, hop) }
  }

  var hops = List<Hop>(), at = file
  while marks[at].via is some(step) {
    invariant if is_reachable(marks, file) {
      is_reachable(marks, at) and every hop in hops { is_certain(site, hop) }
    }

    decreases marks[at].depth

    hops.push(Hop { step, to: at })
    at = step.from
  }

  Chain { root: at, hops }
}

spec fn joins(hops: [Hop], file: Int, root: Int) -> Bool {
  if hops.size == 0 { return root == file }
  hops[0].to == file
    and hops[hops.size - 1].step.from == root
    and every at in 1..hops.size { hops[at].to == hops[at - 1].step.from }
}

// What an explanation needs that a trace doesn't. A trace takes the files that a decision keeps for
// entries too, and a settled site no longer has the guesses that were dropped.
pub data Reasons { entry_pages: List<Size>, decisions: Decisions, dropped: [List<Dropped>] }

pub fn explain(site: Site, roots: Roots, marks: [Mark], reasons: Reasons, file: Size) -> Text {
  proved require are_justified(site, roots, marks) and file < marks.size

  path = site.files[file].path
  var lines = List<Text>()
  if marks[file].verdict == :orphaned {
    hops = hops_into(site, file)
    lines.push(
      "{path} is an orphan. {if hops.is_empty() { "Nothing refers to it." } else { "Only orphans refer to it:" }}"
    )
    for hop in hops { lines.push("  {describe(site, reasons.decisions, hop)}") }
    for line in rulings_against(site, reasons, file) { lines.push("  {line}") }
  } else {
    chain = chain_to(site, roots, marks, file)
    lines.push("{path} is {marks[file].verdict.name}:")
    start = describe_kept(reasons, chain.root) else describe_root(site, marks, chain.root)
    lines.push("  {site.files[chain.root].path} {start}")
    for hop in reverse chain.hops { lines.push("  {describe(site, reasons.decisions, hop)}") }
  }

  lines.map(line => "{shown(line)}\n").join("")
}

fn describe_kept(reasons: Reasons, root: Size) -> Text? {
  if reasons.entry_pages.has(root) { return none }
  "is kept by {reasons.decisions.place_of(try reasons.decisions.kept.get(root))}"
}

pub fn describe_root(site: Site, marks: [Mark], root: Size) -> Text {
  if marks[root].verdict == :reachable { return "is an entry page" }
  (custom_for(site.files[root]) else panic("only a custom keeps a file")).description
}

// The first reference to this file that each other file makes.
fn hops_into(site: Site, file: Size) -> List<Hop> {
  has_file = site.groups.map(members => members.has(file))
  var hops = List<Hop>()
  for from, made in site.references {
    if from != file and made.find_where(reference => has_file[reference.group]) is some(reference) {
      hops.push(Hop { step: Step { from, reference }, to: file })
    }
  }

  hops
}

// A line for each file that had a guess at this one, until a decision dropped it.
fn rulings_against(site: Site, reasons: Reasons, file: Size) -> List<Text> {
  has_file = site.groups.map(members => members.has(file))
  var lines = List<Text>()
  for from, dropped in reasons.dropped {
    // A page's markup is scanned before its server's code, so these aren't in order of their lines.
    naming = dropped.filter(each => has_file[each.group])
    guess = naming.min_by(each => each.guess.line else 0)?.guess else continue
    path = site.files[from].path
    lines.push(
      "{reasons.decisions.first_covering(path, guess)} rules out {place_in(path, guess.line)}: \"{guess.quote}\""
    )
  }

  lines
}

fn describe(site: Site, decided: Decisions, hop: Hop) -> Text {
  reference = site.references[hop.step.from][hop.step.reference]
  quote = if reference.text.is_empty() { "" } else { ": \"{reference.text}\"" }
  through = if reference.through is some(file) {
    " includes {site.files[file].path}, which"
  } else {
    ""
  }

  (from, to) = (site.files[hop.step.from].path[..], site.files[hop.to].path[..])
  by = if reference.relation is :decision {
    " by {decided.first_meaning(from, Guess(reference.text, reference.line), to)}"
  } else {
    ""
  }

  "{place_of(site, hop.step)}{through} {reference.relation.verb} {to}{by}{quote}"
}

// The file that a reference is in, with its line if it has one, as in css/site.css:12.
pub fn place_of(site: Site, step: Step) -> Text {
  place_in(site.files[step.from].path, site.references[step.from][step.reference].line)
}

fn place_in(path: Str, line: Int?) -> Text {
  if line is some(number) { "{path}:{number}" } else { path }
}
