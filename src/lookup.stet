// Finds the files that the command line names.
import ./address { Location }
import ./folder { File }

pub data NoSuchFile { name: Text }

// Finds a file that the command line names. The name is relative to the site's folder, or else
// begins with that folder's own name, as it does when a shell completes it.
pub fn find(files: [File], folder_name: Str, name: Str) -> Size {
  var paths: List<Text> = [address.normalize(name)]
  if name.strip_prefix("{folder_name.trim_end_chars("/")}/") is some(inside) {
    paths.push(address.normalize(inside))
  }

  for path in paths {
    relative = path.trim_prefix("/")
    if position_of(files, relative) is some(file) { return file }
    for stand_in in address.stand_ins(relative) {
      if position_of(files, stand_in) is some(file) { return file }
    }
  }

  fail NoSuchFile { name }
}

fn position_of(files: [File], path: Str) -> Size? {
  at = files.partition_point(file => file.path[..] < path)
  if files.get(at) is some(file) and file.path == path { at } else { none }
}
