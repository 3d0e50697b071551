// Writes the orphans' paths for another program to read, such as tar or rm.
import system
import ./islands
import ./site { Site }
import ./trace { Mark }

// `left_out` has the paths of the orphans that have no line.
pub data OrphanList { bytes: List<u8> = [], left_out: List<Text> = [] }

pub fn OrphanList.new(site: Site, marks: [Mark]) -> OrphanList {
  require marks.size == site.files.size

  var list = OrphanList {}
  for file in islands.find(site, marks).flat_map(island => island.files) {
    list.add(site.files[file].path)
  }

  list
}

fn OrphanList.add(edit self, path: Str) {
  name = system.raw_name_bytes(path)

  // Such a path would be read as two, and either might name a file that's in use.
  if name.has('\n') {
    @left_out.push(path)
    return
  }

  // The ./ keeps a name such as -rf from being taken for an option.
  @bytes.extend("./")
  @bytes.extend(name)
  @bytes.push('\n')
}
