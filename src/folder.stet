// Reads the site's folder. No other module touches the disk, and nothing outside the folder is
// read.
import file_details
import io
import system

pub type ByteCount = Int where it >= 0

// Anything in the folder that isn't itself a folder. Its path is relative, as in img/logo.png.
// A link's bytes are its own, and not its target's.
pub data File { path: Text, bytes: ByteCount, kind: Kind = :regular }

pub type Kind =
  | regular
  | link(Text)       // to this file or folder, which is in the site and isn't a link itself
  | lost_link(Text)  // with this target, which is missing or is reached from outside the folder
  | special          // a pipe, a socket or a device

// `files` are in order of their paths.
pub type Folder { top: io.Folder, pub readonly files: List<File> }

// Lists every file. It fails if any part of the folder can't be read, since a report on the rest
// could call a needed file an orphan.
pub fn open(path: Path) -> Folder {
  top = io.Folder.open_to_read(path)
  var files = List<File>(), total = 0
  for entry in top.walk(enter: _ => true) {
    if entry.stat.kind is :folder { continue }

    // Sparse files can be of any size. With this check, no later sum of sizes can overflow.
    bytes = ByteCount.of(entry.stat.size) else fail top.error(entry.name, :too_large)
    total = total.checked_add(bytes) else fail top.error(entry.name, :too_large)
    kind: Kind = match entry.stat.kind {
      :file => :regular
      :link => follow(path, top, entry.name)
      else => :special
    }

    files.push(File { path: entry.name, bytes, kind })
  }

  files.sort_by(file => file.path[..])
  Folder { top, files }
}

fn follow(path: Path, top: io.Folder, link: Str) -> Kind {
  target = file_details.resolve_inside_text(path, link, :follow) catch e {
    if e.reason is not :denied | :missing | :invalid | :not_folder | :is_folder { fail e }
    if e.reason is :is_folder { return :link("") }
    return :lost_link(system.decode_file_name(file_details.link_target_in(top, link)))
  }

  :link(target)
}

// Reads all of a file, or only its start.
pub fn Folder.read(self, file: File, max_bytes: Size? = none) -> List<u8> {
  limit = max_bytes else return @top.read(file.path)
  var head = List<u8>()
  @top.open(file.path).read_with(max_bytes: limit, chunk => head.extend(chunk))
  head
}
