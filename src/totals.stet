// Adds up the files and the bytes that have each verdict.
import ./folder { File }
import ./trace { Mark, Verdict }

pub data Tally { files: Int = 0, bytes: Int = 0 }
pub data Totals { reachable: Tally, uncertain: Tally, orphaned: Tally, folder: Tally }

pub spec fn bytes_with(files: [File], marks: [Mark], verdict: Verdict) -> Int {
  range_list(0, files.size)
    .sum(at => if marks[at].verdict == verdict { files[at].bytes } else { 0 })
}

pub spec fn bytes_in(files: [File], listed: [Size]) -> Int {
  listed.sum(at => if at < files.size { Int(files[at].bytes) } else { 0 })
}

// Whether the tally counts just the files that have this verdict.
pub spec fn is_tally_of(tally: Tally, files: [File], marks: [Mark], verdict: Verdict) -> Bool {
  marks.size == files.size
    and tally.files == marks.count(mark => mark.verdict == verdict)
    and tally.bytes == bytes_with(files, marks, verdict)
}

pub fn tally_of(files: [File], listed: [Size]) -> Tally {
  claim result.files == listed.size and result.bytes == bytes_in(files, listed)

  var tally = Tally {}
  for at in listed { tally.add(files[at]) }
  tally
}

pub fn add_up(files: [File], marks: [Mark]) -> Totals {
  require marks.size == files.size

  // The three verdicts add up exactly to the folder's total.
  claim result.folder == Tally { files: files.size, bytes: files.sum(file => file.bytes) }
  claim result.reachable.bytes + result.uncertain.bytes + result.orphaned.bytes
    == result.folder.bytes
  claim result.reachable.files + result.uncertain.files + result.orphaned.files
    == result.folder.files

  // Each counts its own files and no others, so nothing that's uncertain is in the savings.
  claim is_tally_of(result.reachable, files, marks, :reachable)
  claim is_tally_of(result.uncertain, files, marks, :uncertain)
  claim is_tally_of(result.orphaned, files, marks, :orphaned)

  var totals = Totals {
    reachable: Tally {},
    uncertain: Tally {},
    orphaned: Tally {},
    folder: Tally {},
  }

  for at, file in files {
    totals.folder.add(file)
    match marks[at].verdict {
      :reachable => totals.reachable.add(file)
      :uncertain => totals.uncertain.add(file)
      :orphaned => totals.orphaned.add(file)
    }
  }

  totals
}

pub fn Tally.add(edit self, file: File) {
  @files += 1
  @bytes += file.bytes
}
