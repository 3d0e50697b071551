// Builds a site's graph, by matching what each file mentions to the files that are there.
import ./address { Location }
import ./families
import ./folder { File }
import ./formats
import ./mention { Mention }
import ./site { Reference, Relation, Site }

// The first groups are the files themselves: group n holds just file n.
type Linker {
  positions: Map<Text, Size>,
  references: List<List<Reference>>,
  groups: List<List<Size>>,
}

// `contents` is called for each file that could refer to others, orphans included.
pub fn link<E>(files: [File], contents: fn(File) -> List<u8> fails E) -> Site {
  var linker = Linker(files)
  for position, file in files {
    format = formats.format_of(file.path)
    if format is :picture | :font | :other { continue }
    page = formats.scan(format, contents(file))
    own = Location { path: "/{file.path}" }
    base = address.resolve(own, page.base else "") else own
    for mention in page.mentions { linker.add_mention(position, base, mention) }
  }

  for members in families.find(files) { linker.add_family(members) }

  Site { files, references: linker.references, groups: linker.groups }
}

fn Linker.new(files: [File]) -> Linker {
  var positions = Map<Text, Size>(), groups = List<List<Size>>()
  for position, file in files {
    positions[file.path] = position
    groups.push([position])
  }

  Linker { positions, references: List.filled(files.size, List<Reference>()), groups }
}

fn Linker.add(edit self, from: Size, group: Size, relation: Relation, mention: Mention) {
  @references[from].push(Reference { group, relation, text: mention.text, line: mention.line })
}

fn Linker.add_group(edit self, members: [Size]) -> Size {
  @groups.push(members)
  @groups.size - 1
}

// Every size refers to all the others, so they're kept or orphaned together.
fn Linker.add_family(edit self, members: [Size]) {
  group = @add_group(members)
  for member in members {
    @references[member].push(Reference { group, relation: :family })
  }
}

fn Linker.add_mention(edit self, from: Size, base: Location, mention: Mention) {
  location = address.resolve(base, mention.text) else return
  if location.host is not none { return }
  for file in @served_at(location.path.trim_prefix("/")) { @add(from, file, :address, mention) }
}

// Which stand-in a server prefers depends on how it's set up, so this returns all that there are.
fn Linker.served_at(self, path: Str) -> List<Size> {
  if @positions.get(path) is some(file) { return [file] }
  address.stand_ins(path).filter_map(stand_in => @positions.get(stand_in))
}
