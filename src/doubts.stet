// Groups the uncertain files by the doubt that keeps them, so that a reader can settle each once.
import ./explain
import ./site { Site }
import ./totals { Tally }
import ./trace { Mark }

// `cause` completes a sentence that begins "because". `files` are in the site's order.
pub data Doubt { cause: Text, files: List<Size> = [], tally: Tally = Tally {} }

// Returns the doubts, the one that keeps the most bytes first.
pub fn find(site: Site, marks: [Mark]) -> List<Doubt> {
  var uncertain = List<Size>()
  for file, mark in marks {
    if mark.verdict == :uncertain { uncertain.push(file) }
  }

  // A file that was found through another uncertain one, and so is deeper, shares its cause.
  var causes = List.filled(marks.size, Text())
  for file in uncertain.sorted_by(file => marks[file].depth) {
    causes[file] = match marks[file].via {
      some(step) if marks[step.from].verdict == :uncertain => causes[step.from]
      some(step) => {
        reference = site.references[step.from][step.reference]
        if reference.relation is :companion {
          "each is a copy or a map of a file that's in use"
        } else {
          "{explain.place_of(site, step)} has \"{reference.text}\""
        }
      }
      none => "each {explain.describe_root(site, marks, file)}, or is used by one that is"
    }
  }

  var by_cause = Map<Text, Doubt>()
  for file in uncertain {
    edit doubt = by_cause.get_or_insert_by(causes[file], () => Doubt { cause: causes[file] })
    doubt.files.push(file)
    doubt.tally.add(site.files[file])
  }

  by_cause.values().sorted_by(doubt => -doubt.tally.bytes)
}
