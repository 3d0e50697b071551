// Writes the orphans' paths for another program to read, such as tar or rm.
import system
import ./islands
import ./site { Site }
import ./trace { Mark }

// `left_out` has the paths of the orphans that have no line.
pub data OrphanList { bytes: List<u8> = [], left_out: List<Text> = [] }

pub spec fn line_for(path: Str) -> [u8] { "./".bytes + system.raw_name_bytes(path) }

pub spec fn has_line_feed(path: Str) -> Bool { system.raw_name_bytes(path).has('\n') }

pub spec fn lines_for(paths: [Text]) -> [[u8]] {
  paths.filter(path => not has_line_feed(path)).map(path => line_for(path))
}

pub fn OrphanList.new(site: Site, marks: [Mark]) -> OrphanList {
  require marks.size == site.files.size

  // Split at its line feeds, it has each orphan that isn't left out, in order, and nothing else.
  spec paths = orphans_in_order(site, marks).map(file => site.files[file].path)
  claim result.bytes.parts('\n') == lines_for(paths) + [[]]
  claim result.left_out == paths.filter(path => has_line_feed(path))

  // Whoever removes what a line names removes an orphan.
  claim every line in result.bytes.parts('\n') {
    line.is_empty() or any at, file in site.files {
      marks[at].verdict == :orphaned and line == line_for(file.path)
    }
  }

  orphans = orphans_in_order(site, marks)
  var list = OrphanList {}
  for done, file in orphans {
    invariant list.bytes == lines_for(paths[..done]).flat_map(line => line + ['\n'])
    invariant list.left_out == paths[..done].filter(path => has_line_feed(path))

    list.add(site.files[file].path)
  }

  proof lines_read_back(lines_for(paths))
  prove every path in paths {
    any at, file in site.files { marks[at].verdict == :orphaned and path == file.path }
  }

  prove every line in lines_for(paths) {
    any path in paths { line == line_for(path) }
  }

  prove every line in lines_for(paths) {
    any at, file in site.files {
      marks[at].verdict == :orphaned and line == line_for(file.path)
    }
  }

  list
}

// Lines that have no line feed in them come back as they were, when what's written is split.
proof fn lines_read_back(lines: [[u8]]) {
  require every line in lines { not line.has('\n') }
  claim lines.flat_map(line => line + ['\n']).parts('\n') == lines + [[]]

  if lines.size > 0 {
    lines_read_back(lines[1..])
    flat_map_join(lines[..1], lines[1..], line => line + ['\n'])
  }
}

fn orphans_in_order(site: Site, marks: [Mark]) -> List<Size> {
  proved require marks.size == site.files.size
  claim every file in result { file < marks.size and marks[file].verdict == :orphaned }
  claim every file in 0..marks.size {
    if marks[file].verdict == :orphaned { result.count(listed => listed == file) == 1 }
  }

  found = islands.find(site, marks)
  var orphans = List<Size>()
  for done, island in found {
    invariant every file in orphans { file < marks.size and marks[file].verdict == :orphaned }
    invariant every file in 0..marks.size {
      orphans.count(listed => listed == file)
        == found[..done].map(each => each.files).sum(part => part.count(listed => listed == file))
    }

    orphans.extend(island.files)
  }

  orphans
}

fn OrphanList.add(edit self, path: Str) {
  claim if has_line_feed(path) {
    @bytes == old @bytes and @left_out == old @left_out + [path]
  } else {
    @bytes == old @bytes + line_for(path) + ['\n'] and @left_out == old @left_out
  }

  name = system.raw_name_bytes(path)

  // Such a path would be read as two, and either might name a file that's in use.
  if name.has('\n') {
    @left_out.push(path)
    return
  }

  // The ./ keeps a name such as -rf from being taken for an option.
  @bytes.extend("./")
  @bytes.extend(name)
  @bytes.push('\n')
}
