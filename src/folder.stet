// Reads the site's folder. No other module touches the disk, and no link in the folder is followed.
import io

pub type ByteCount = Int where it >= 0

// Anything in the folder that isn't itself a folder. Its path is relative, as in img/logo.png.
pub data File { path: Text, bytes: ByteCount }

// `files` are in order of their paths.
pub type Folder { top: io.Folder, pub readonly files: List<File> }

// Lists every file. It fails if any part of the folder can't be read, since a report on the rest
// could call a needed file an orphan.
pub fn open(path: Path) -> Folder {
  top = io.Folder.open_to_read(path)
  var files = List<File>(), total = 0
  for entry in top.walk(enter: _ => true) {
    if entry.stat.kind is :folder { continue }

    // Sparse files can be of any size. With this check, no later sum of sizes can overflow.
    bytes = ByteCount.of(entry.stat.size) else fail top.error(entry.name, :too_large)
    total = total.checked_add(bytes) else fail top.error(entry.name, :too_large)
    files.push(File { path: entry.name, bytes })
  }

  files.sort_by(file => file.path[..])
  Folder { top, files }
}

// Reads all of a file, or only its start.
pub fn Folder.read(self, file: File, max_bytes: Size? = none) -> List<u8> {
  limit = max_bytes else return @top.read(file.path)
  var head = List<u8>()
  @top.open(file.path).read_with(max_bytes: limit, chunk => head.extend(chunk))
  head
}
