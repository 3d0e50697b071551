// Divides the files that have one verdict into sections, such as islands, and loses none.
import ./folder { File }
import ./totals { bytes_in, bytes_with }
import ./trace { Mark, Verdict }

// Whether the sections have each file with this verdict once between them, and no other file.
pub spec fn have_each_once(sections: [List<Size>], marks: [Mark], verdict: Verdict) -> Bool {
  (every section in sections {
    section.size > 0
      and every file in section { file < marks.size and marks[file].verdict == verdict }
  })
    and every file in 0..marks.size {
      if marks[file].verdict == verdict {
        sections.sum(section => section.count(listed => listed == file)) == 1
      }
    }
}

// Puts the files that have the same label together, in the site's order.
pub fn divide<K: Key + Copy>(
  files: [File],
  marks: [Mark],
  verdict: Verdict,
  labels: [K],
) -> List<List<Size>> {
  proved require marks.size == files.size and labels.size == files.size
  claim have_each_once(result, marks, verdict)
  claim result.sum(section => section.size) == marks.count(mark => mark.verdict == verdict)
  claim result.sum(section => bytes_in(files, section)) == bytes_with(files, marks, verdict)
  claim every file in 0..marks.size {
    if marks[file].verdict == verdict {
      any section in result { section.has(file) }
    }
  }

  claim every section in result {
    every file in 0..marks.size {
      if marks[file].verdict == verdict {
        section.has(file) == (labels[file] == labels[section[0]])
      }
    }
  }

  chosen = files_with(files, marks, verdict)
  var sections = List<List<Size>>(), positions = Map<K, Size>()
  for done, file in chosen {
    invariant sections.sum(section => section.size) == done
    invariant sections.sum(section => bytes_in(files, section)) == bytes_in(files, chosen[..done])
    invariant every wanted in 0..marks.size {
      sections.sum(section => section.count(listed => listed == wanted))
        == chosen[..done].count(listed => listed == wanted)
    }

    invariant every section in sections { section.size > 0 }
    invariant every _, at in positions { at < sections.size }
    invariant every label, at in positions { labels[sections[at][0]] == label }
    invariant every earlier in chosen[..done] {
      positions.get(labels[earlier]) is some(at) and sections[at].has(earlier)
    }

    invariant every at, section in sections {
      every member in section {
        chosen[..done].has(member) and positions.get(labels[member]) == at
      }
    }

    if positions.get(labels[file]) is some(at) {
      sections[at].push(file)
    } else {
      positions[labels[file]] = sections.size
      sections.push([file])
    }
  }

  sections
}

// The files that have this verdict, in the site's order.
pub fn files_with(files: [File], marks: [Mark], verdict: Verdict) -> List<Size> {
  proved require marks.size == files.size
  claim every file in result { file < marks.size and marks[file].verdict == verdict }
  claim every file in 0..marks.size {
    if marks[file].verdict == verdict {
      result.has(file) and result.count(listed => listed == file) == 1
    }
  }

  claim result.size == marks.count(mark => mark.verdict == verdict)
  claim bytes_in(files, result) == bytes_with(files, marks, verdict)

  var found = List<Size>()
  for file, mark in marks {
    if mark.verdict == verdict { found.push(file) }
  }

  found
}
