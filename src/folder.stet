// Reads the site's folder and the decisions, and saves the list. No other module touches the disk.
import file_changes
import file_details
import io
import system
import ./symlinks

pub type ByteCount = Int where it >= 0

// Anything in the folder that isn't itself a folder. Its path is relative, as in img/logo.png.
// A link's bytes are its own, and not its target's.
pub data File { path: Text, bytes: ByteCount, kind: Kind = :regular }

pub type Kind =
  | regular
  | link(Text)       // to this path in the site, which has no links in it
  | lost_link(Text)  // with this target, which leads out of the folder or round in a loop
  | special          // a pipe, a socket or a device

pub type Folder { top: io.Folder, pub readonly files: List<File> }
  claim are_in_order(@files)

pub spec fn are_in_order(files: [File]) -> Bool {
  every at in 1..files.size { files[at - 1].path <= files[at].path }
}

// Whether the files are the entries that aren't folders, each once and with its size.
pub spec fn are_files_of(files: [File], entries: [io.Entry]) -> Bool {
  is_permutation(
    files.map(file => (file.path, Int(file.bytes))),
    entries.filter(entry => entry.stat.kind != :folder).map(entry => (entry.name, entry.stat.size)),
  )
}

// Lists every file. It fails if any part of the folder can't be read, since a report on the rest
// could call a needed file an orphan.
pub fn open(path: Path) -> Folder {
  claim if succeeds {
    any list_all(_) returned entries { are_files_of(result.files, entries) }
  }

  top = io.Folder.open_to_read(path)
  entries = list_all(top)
  targets = Map.of(
    entries.filter(entry => entry.stat.kind is :link),
    link => (link.name, system.decode_file_name(file_details.link_target_in(top, link.name))),
  )

  var files = List<File>(), total = 0
  for done, entry in entries {
    invariant files.map(file => (file.path, Int(file.bytes)))
      == entries[..done]
        .filter(entry => entry.stat.kind != :folder)
        .map(entry => (entry.name, entry.stat.size))

    if entry.stat.kind is :folder { continue }

    // Sparse files can be of any size. With this check, no later sum of sizes can overflow.
    bytes = ByteCount.of(entry.stat.size) else fail top.error(entry.name, :too_large)
    total = total.checked_add(bytes) else fail top.error(entry.name, :too_large)
    files.push(File { path: entry.name, bytes, kind: kind_of(entry, targets) })
  }

  spec unsorted = files
  files.sort_by(file => file.path[..])
  proof permutation_map(files, unsorted, file => (file.path, Int(file.bytes)))
  Folder { top, files }
}

// All that the system lists in the folder and below it.
pub fn list_all(top: io.Folder) -> List<io.Entry> { top.walk(enter: _ => true) }

fn kind_of(entry: io.Entry, targets: Map<Text, Text>) -> Kind {
  written = targets.get(entry.name)
    else return if entry.stat.kind is :file { :regular } else { :special }
  if symlinks.follow(targets, entry.name) is some(target) {
    :link(target)
  } else {
    :lost_link(written)
  }
}

// Reads all of a file, or only its start.
pub fn Folder.read(self, file: File, max_bytes: Size? = none) -> List<u8> {
  limit = max_bytes else return @top.read(file.path)
  var head = List<u8>()
  @top.open(file.path).read_with(max_bytes: limit, chunk => head.extend(chunk))
  head
}

// Whether this is a regular file, or a link to one in the folder.
pub fn Folder.is_readable(self, file: File) -> Bool {
  :link(target) = file.kind else return file.kind is :regular
  @files.any(other => other.path == target and other.kind is :regular)
}

pub fn read_decisions(path: Path) -> Text { io.read_text(path) }

// The file is as it was.
pub data NotSaved { file: Text, why: Text }

NotSaved is Shown {
  fn text(self) -> LogLine {
    system.unquoted_line("can't save the list in {@file}: {@why}")
  }
}

// The file has been replaced, but the disk then failed, so a power loss could undo that.
pub data NotSynced { cause: io.Error }

// Makes or replaces a file, unless that would change the folder `top` or the decisions.
pub fn save_outside(top: Path, decisions: Path?, file: Path, bytes: [u8]) {
  // It writes once, where the file leads, and only after it has found that to be outside the
  // folder.
  claim never uses files except [
    files.read,
    file_changes.save_by_writer,
    file_changes.Writer.add,
    file_changes.Writer.sync,
    io.sync_parent,
  ]
  claim file_changes.save_by_writer.calls.size <= 1
  claim before file_changes.save_by_writer(place) {
    file_details.resolve_link(file) returned place and io.is_within(place, top) returned false
  }

  claim if succeeds { file_changes.save_by_writer returned _ }
  claim if fails NotSaved(_) { file_changes.save_by_writer never returned _ }

  {
    // By itself, `is_within` wouldn't follow a link to a file that has yet to be made.
    place = file_details.resolve_link(file)
    if io.is_within(place, top) {
      fail NotSaved {
        file: file.display(),
        why: "it's in the site's folder, which is never changed",
      }
    }

    if decisions is some(other) and io.is_same_file(place, other) {
      fail NotSaved { file: file.display(), why: "it has the decisions" }
    }

    // A failure of `io.save` wouldn't say whether it had replaced the file, so its syncs are here.
    file_changes.save_by_writer(place, durable: false, out => {
      out.add(bytes)
      out.sync()
    })

    io.sync_parent(place) catch cause { fail NotSynced { cause } }
  } catch io.Error(failure) {
    // The failure's path only says more if it's a link's target, or has a note.
    why = if failure.path == file.display() { "{failure.reason}" } else { failure.unquoted() }
    fail NotSaved { file: file.display(), why }
  }
}
