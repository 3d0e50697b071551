// Groups the uncertain files by the doubt that keeps them, so that a reader can settle each once.
import ./explain
import ./sections { have_each_once }
import ./site { Site }
import ./totals { Tally, bytes_in, bytes_with }
import ./trace { Mark }

// `cause` completes a sentence that begins "because". `files` are in the site's order.
pub data Doubt { cause: Text, files: List<Size>, tally: Tally }

// Returns the doubts, the one that keeps the most bytes first.
pub fn find(site: Site, marks: [Mark]) -> List<Doubt> {
  require marks.size == site.files.size
  claim have_each_once(result.map(doubt => doubt.files), marks, :uncertain)

  // Their tallies are true, and add up to all that's uncertain.
  claim every doubt in result {
    doubt.tally.files == doubt.files.size and doubt.tally.bytes == bytes_in(site.files, doubt.files)
  }

  claim result.sum(doubt => doubt.tally.files) == marks.count(mark => mark.verdict == :uncertain)
  claim result.sum(doubt => doubt.tally.bytes) == bytes_with(site.files, marks, :uncertain)
  claim every at in 1..result.size { result[at - 1].tally.bytes >= result[at].tally.bytes }

  causes = causes_of(site, marks)
  parts = sections.divide(site.files, marks, :uncertain, causes)
  var doubts = List<Doubt>()
  for done, files in parts {
    invariant doubts.map(doubt => doubt.files) == parts[..done]
    invariant doubts.sum(doubt => doubt.tally.files) == parts[..done].sum(part => part.size)
    invariant doubts.sum(doubt => doubt.tally.bytes)
      == parts[..done].sum(part => bytes_in(site.files, part))

    doubts.push(Doubt { cause: causes[files[0]], files, tally: totals.tally_of(site.files, files) })
  }

  doubts.sort_by(doubt => -doubt.tally.bytes)
  doubts
}

// Returns a text for each of the site's files, which is empty unless it's uncertain.
fn causes_of(site: Site, marks: [Mark]) -> List<Text> {
  proved require marks.size == site.files.size
  claim result.size == marks.size

  // A file that was found through another uncertain one, and so is deeper, shares its cause.
  var causes = List.filled(marks.size, Text())
  uncertain = sections.files_with(site.files, marks, :uncertain)
  for file in uncertain.sorted_by(file => marks[file].depth) {
    causes[file] = match marks[file].via {
      some(step) if marks[step.from].verdict == :uncertain => causes[step.from]
      some(step) => {
        reference = site.references[step.from][step.reference]
        if reference.relation is :companion {
          "each is a copy or a map of a file that's in use"
        } else {
          "{explain.place_of(site, step)} has \"{reference.text}\""
        }
      }
      none => "each {explain.describe_root(site, marks, file)}, or is used by one that is"
    }
  }

  causes
}
