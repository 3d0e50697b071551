// Adds up the files and the bytes that have each verdict.
import ./folder { File }
import ./trace { Mark, Verdict }

pub data Tally { files: Int = 0, bytes: Int = 0 }
pub data Totals { reachable: Tally, uncertain: Tally, orphaned: Tally, folder: Tally }

pub spec fn bytes_with(files: [File], marks: [Mark], verdict: Verdict) -> Int {
  range_list(0, files.size)
    .sum(at => if marks[at].verdict == verdict { files[at].bytes } else { 0 })
}

pub fn add_up(files: [File], marks: [Mark]) -> Totals {
  require marks.size == files.size

  // The three verdicts add up exactly to the folder's total.
  claim result.folder == Tally { files: files.size, bytes: files.sum(file => file.bytes) }
  claim result.reachable.bytes + result.uncertain.bytes + result.orphaned.bytes
    == result.folder.bytes
  claim result.reachable.files + result.uncertain.files + result.orphaned.files
    == result.folder.files

  // Each counts its own files and no others, so nothing that's uncertain is in the savings.
  claim result.reachable.bytes == bytes_with(files, marks, :reachable)
  claim result.uncertain.bytes == bytes_with(files, marks, :uncertain)
  claim result.orphaned.bytes == bytes_with(files, marks, :orphaned)

  var totals = Totals {
    reachable: Tally {},
    uncertain: Tally {},
    orphaned: Tally {},
    folder: Tally {},
  }

  for at, file in files {
    totals.folder.add(file)
    match marks[at].verdict {
      :reachable => totals.reachable.add(file)
      :uncertain => totals.uncertain.add(file)
      :orphaned => totals.orphaned.add(file)
    }
  }

  totals
}

pub fn Tally.add(edit self, file: File) {
  @files += 1
  @bytes += file.bytes
}
