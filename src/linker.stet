// Builds a site's graph, by matching what each file mentions to the files that are there.
import ./address { Location }
import ./clues
import ./families
import ./folder { File }
import ./formats
import ./guess
import ./mention { Mention }
import ./path_index { PathIndex }
import ./site { Reference, Relation, Site }

// The first groups are the files themselves: group n holds just file n.
type Linker {
  files: [File],
  positions: Map<Text, Size>,
  index: PathIndex,
  references: List<List<Reference>>,
  groups: List<List<Size>>,
  guesses: Map<Text, Size?> = Map(),  // the group for each clue, if it might name anything
}

// `contents` is called for each file that could refer to others, orphans included.
pub fn link<E>(files: [File], contents: fn(File) -> List<u8> fails E) -> Site {
  var linker = Linker(files)
  for position, file in files {
    format = formats.format_of(file.path)
    if format is :picture | :font | :other { continue }
    page = formats.scan(format, contents(file))
    own = Location { path: "/{file.path}" }
    base = address.resolve(own, page.base else "") else own
    for mention in page.mentions { linker.add_mention(position, base, mention) }
  }

  for members in families.find(files) { linker.add_family(members) }

  Site { files, references: linker.references, groups: linker.groups }
}

fn Linker.new(files: [File]) -> Linker {
  var positions = Map<Text, Size>(), groups = List<List<Size>>()
  for position, file in files {
    positions[file.path] = position
    groups.push([position])
  }

  references = List.filled(files.size, List<Reference>())
  Linker { files, positions, index: PathIndex(files), references, groups }
}

fn Linker.add(edit self, from: Size, group: Size, relation: Relation, mention: Mention) {
  @references[from].push(Reference { group, relation, text: mention.text, line: mention.line })
}

fn Linker.add_group(edit self, members: [Size]) -> Size {
  @groups.push(members)
  @groups.size - 1
}

// Every size refers to all the others, so they're kept or orphaned together.
fn Linker.add_family(edit self, members: [Size]) {
  group = @add_group(members)
  for member in members {
    @references[member].push(Reference { group, relation: :family })
  }
}

fn Linker.add_mention(edit self, from: Size, base: Location, mention: Mention) {
  match mention.kind {
    :address => @add_address(from, base, mention)
    :script_string => @add_guesses(from, clues.in_string(mention.text), :script_string, mention)
    :text => @add_guesses(from, clues.in_text(mention.text), :text, mention)
  }
}

fn Linker.add_guesses(edit self, from: Size, found: [Text], relation: Relation, mention: Mention) {
  for clue in found {
    group = @group_for(clue) else continue

    // A long string can have thousands of clues, so it isn't copied for each.
    text = if mention.text.size <= max_quoted_bytes {
      Text(mention.text)
    } else {
      clue.replace("*", clues.unknown)
    }

    @references[from].push(Reference { group, relation, text, line: mention.line })
  }
}

const max_quoted_bytes = 80

fn Linker.group_for(edit self, clue: Str) -> Size? {
  if @guesses.get(clue) is some(known) { return known }
  members = guess.from_string(@index, @files, clue)
  group: Size? = if members.is_empty() { none } else { @add_group(members) }
  @guesses[clue] = group
  group
}

fn Linker.add_address(edit self, from: Size, base: Location, mention: Mention) {
  location = address.resolve(base, mention.text) else return
  if location.host is not none { return }
  for file in @served_at(location.path.trim_prefix("/")) { @add(from, file, :address, mention) }
}

// Which stand-in a server prefers depends on how it's set up, so this returns all that there are.
fn Linker.served_at(self, path: Str) -> List<Size> {
  if @positions.get(path) is some(file) { return [file] }
  address.stand_ins(path).filter_map(stand_in => @positions.get(stand_in))
}
