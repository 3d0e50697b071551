// Finds the files that the command line names.
import ./address { Location }
import ./folder { File }

pub data NoSuchFile { name: Text }

// Finds every file that a name on the command line might mean, the likeliest first, and fails if
// there's none. The name is relative to the site's folder, or else begins with that folder's own
// name, as it does when a shell completes it.
pub fn find(files: [File], folder_name: Str, name: Str) -> List<Size> {
  var paths: List<Text> = [address.normalize(name)]
  if name.strip_prefix("{folder_name.trim_end_chars("/")}/") is some(inside) {
    paths.push(address.normalize(inside))
  }

  found = paths.flat_map(
    path => address.served_at(path.trim_prefix("/"), tried => position_of(files, tried))
  )
  if found.is_empty() { fail NoSuchFile { name } }
  found
}

fn position_of(files: [File], path: Str) -> Size? {
  at = files.partition_point(file => file.path[..] < path)
  if files.get(at) is some(file) and file.path == path { at } else { none }
}
