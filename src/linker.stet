// Builds a site's graph, by matching what each file mentions to the files that are there.
part linker_decisions, linker_guesses, linker_includes, linker_quotes

import html
import ./address { Location }
import ./clues { PathStart }
import ./decisions { Guess, Meaning }
import ./families { Families }
import ./folder { File }
import ./formats
import ./guess
import ./mention { Include, Mention, Replacement }
import ./page { Page }
import ./path_index { PathIndex }
import ./readings
import ./script
import ./site { Reference, Relation, Site }
import ./unknowns

// The first groups are the files themselves: group n holds just file n.
type Linker {
  home: Location,
  files: [File],
  positions: Map<Text, Size>,
  index: PathIndex,
  families: Families,
  references: List<List<Reference>>,
  groups: List<List<Size>>,
  empty_group: Size,
  meanings: [Meaning],
  decided_quotes: DecidedQuotes,
  searched: Map<FileSearch, Size?> = Map(),  // the group that each has found, if any
}

// `home` is where the folder is served. `contents` is called for each file that could refer to
// others, orphans included, and is given a limit if only the file's start is needed. The `meanings`
// aren't applied here, but the site is given what they need.
pub fn link<E>(
  files: [File],
  home: Location,
  meanings: [Meaning],
  contents: fn(File, Size?) -> List<u8> fails E,
) -> Site {
  claim if succeeds { result.files == files }

  var linker = Linker(files, home, meanings), inclusions = Inclusions {}
  for position, file in files {
    linker.add_link(position, file)
    bytes = linker.read(file, contents) else continue
    own = linker.location_of(position)
    for page in readings.scan(formats.format_of(file.path), bytes) {
      base = address.resolve(own, page.base else "") else own
      for mention in page.mentions { linker.add_mention(position, base, mention) }
      linker.add_includes(edit inclusions, position, page, contents)
      put_include_headings_first(edit linker.references[position], page.includes)
    }
  }

  for members in linker.families.with_several_sizes() { linker.add_family(members) }
  for position, file in files { linker.add_companion(position, file.path) }

  Site { files, references: linker.references, groups: linker.groups }
}

// What's in there is the site's past, which would keep everything that the site ever used.
fn is_version_control(path: Str) -> Bool {
  path.split('/').any(name => name is ".git" | ".svn" | ".hg")
}

fn Linker.new(files: [File], home: Location, meanings: [Meaning]) -> Linker {
  var positions = Map<Text, Size>(), groups = List<List<Size>>()
  for position, file in files {
    positions[file.path] = position
    groups.push([position])
  }

  groups.push([])
  references = List.filled(files.size, List<Reference>())
  Linker {
    home,
    files,
    positions,
    index: PathIndex(files),
    families: Families(files),
    references,
    groups,
    empty_group: files.size,
    meanings,
    decided_quotes: DecidedQuotes(meanings),
  }
}

fn Linker.add_group(edit self, members: [Size]) -> Size {
  @groups.push(members)
  @groups.size - 1
}

// The regular file that's served for this one. A link to a page is read as a page of its own, since
// its addresses are relative to where the link is.
fn Linker.source_of(self, file: File) -> File? {
  source = if file.kind is :link(target) { @files[try @positions.get(target)] } else { file }
  if source.kind is :regular { source } else { none }
}

// A file's contents, unless it can't refer to others.
fn Linker.read<E>(self, file: File, contents: fn(File, Size?) -> List<u8> fails E) -> List<u8>? {
  source = try @source_of(file)
  if formats.format_of(file.path) is :picture | :font or is_version_control(file.path) {
    return none
  }

  if formats.may_be_binary(file.path)
      and not formats.is_text(contents(source, formats.head_bytes)) {
    return none
  }

  contents(source, none)
}

fn Linker.location_of(self, file: Size) -> Location {
  Location { host: @home.host, path: @home.path + @files[file].path }
}

fn Linker.add_link(edit self, from: Size, file: File) {
  match file.kind {
    :link(target) => if @positions.get(target) is some(group) {
      @references[from].push(Reference { group, relation: :link })
    } else {
      @add_guess(Origin.of_link(from, "{target}/"), :folder(target))
    }
    // It may come back in by a full path.
    :lost_link(target) => @guess_each(Origin.of_link(from, target), clues.in_string(target))
    :regular | :special => {}
  }
}

// Every size refers to all the others, so they're kept or orphaned together.
fn Linker.add_family(edit self, members: [Size]) {
  group = @add_group(members)
  for member in members {
    @references[member].push(Reference { group, relation: :family })
  }
}

// A server may send a.css.gz for a.css or a.jpg.webp for a.jpg, and a debugger asks for a.js.map.
fn Linker.add_companion(edit self, file: Size, path: Str) {
  if formats.extension(path) is not "gz" | "br" | "zst" | "webp" | "avif" | "map" { return }
  original = @positions.get(path.cut_last('.').0) else return
  @references[original].push(Reference { group: file, relation: :companion })
}

// Whether this has all the references and groups that `before` has, and no more that are certain.
spec fn Linker.only_adds_guesses_to(self, before: Linker) -> Bool {
  before.groups.is_prefix_of(@groups)
    and @references.size == before.references.size
    and every file, had in before.references {
      had.is_prefix_of(@references[file]) and every at in had.size..@references[file].size {
        not @references[file][at].relation.is_certain
      }
    }
}

fn Linker.add_mention(edit self, from: Size, base: Location, mention: Mention) {
  // Whatever a string says, it takes no reference away, and adds none that's certain.
  claim mention.kind == :address or @only_adds_guesses_to(old self)

  match mention.kind {
    :address => @add_address(from, base, mention)
    :script_string => @add_script_string(from, :script_string, mention)
    :embedded => @add_embedded(from, :script_string, mention)
    :text => @guess_full_names(Origin(from, :text, mention), mention.text)
    :loader_string | :replacement(_) =>
      @guess_computed_names(Origin(from, :script_string, mention), mention)
    :folder_name =>
      @guess_each(Origin(from, :script_string, mention), clues.in_folder_name(mention.text))
  }
}

fn Linker.add_address(edit self, from: Size, base: Location, mention: Mention) {
  location = address.resolve(base, mention.text) else return

  // A query can name a file too, as in viewer.html?picture=a.png.
  if mention.text.cut_in(address.path_ends).1 is some(query) {
    origin = Origin(from, :text, mention)
    @guess_full_names(origin, query)
    if query.has('+') { @guess_full_names(origin, query.replace("+", " ")) }
    if unknowns.has_placeholder(query) {
      @guess_each(Origin(from, :template, mention), clues.in_string(query))
    }
  }

  served = @served_from(location)
  for group in served {
    @references[from].push(Reference {
      group,
      relation: :address,
      text: mention.text,
      line: mention.line,
    })
  }

  if not served.is_empty() { return }

  relation: Relation = if location.host == @home.host { :broken_address } else { :other_host }
  for search in @searches_for_unserved(mention.text, base, location) {
    @add_guess(Origin(from, relation, mention), search)
  }

  if unknowns.has_placeholder(mention.text) {
    @add_embedded(from, :template, Mention { ..mention, kind: :embedded })
  }
}

fn Linker.add_script_string(edit self, from: Size, relation: Relation, mention: Mention) {
  claim relation.is_certain or @only_adds_guesses_to(old self)

  origin = Origin(from, relation, mention)
  @guess_spelled_paths(origin, mention.text)
  @guess_computed_names(origin, mention)
}

// It's read as one string, and then for the strings and calls inside it.
fn Linker.add_embedded(edit self, from: Size, relation: Relation, mention: Mention) {
  claim relation.is_certain or @only_adds_guesses_to(old self)

  @add_script_string(from, relation, mention)
  is_template = unknowns.has_placeholder(mention.text)
  inside = script.scan(mention.text, mention.line)
  for inner in inside {
    origin = Origin(from, relation, inner)
    if is_template and inner.kind == :script_string { @guess_spelled_paths(origin, inner.text) }
    @guess_computed_names(origin, inner)
  }

  // What JSON's strings spell is quoted as the whole is. That says least, so it comes last.
  if is_template or not clues.has_own_strings(mention.text) { return }
  whole = Origin(from, relation, mention)
  for inner in inside {
    if inner.kind == :script_string { @guess_spelled_paths(whole, inner.text) }
  }
}

// How to look for what an address might mean if there's no file at its location, apart from what
// its placeholders might name.
fn Linker.searches_for_unserved(
  self,
  written: Str,
  base: Location,
  location: Location,
) -> List<FileSearch> {
  var found = List<FileSearch>()
  if @path_in_site(location) is some(path) { found.append(made_from(path)) }
  found.append(@server_pages_for(location))
  if unknowns.has_placeholder(written) { return found }

  found.push(:address(location.path.replace("%", "%25")))
  if location.host == base.host { found.push(:address(written.cut_in(address.path_ends).0)) }

  // Any end of the path may be the site's own. It takes a last slash to mean a folder here, or
  // https://fonts.googleapis.com/css would keep all that's in css/.
  if formats.is_picture(location.path) or location.path.ends_with("/") {
    for path in address.ends_of(location.path) {
      if @files_at(path).is_empty() { found.append(made_from(path)) }
    }
  }

  found
}

// The pages that may answer for a longer path, as gallery.php does for gallery.php/2019.
fn Linker.server_pages_for(self, location: Location) -> List<FileSearch> {
  var found = List<FileSearch>()
  for start in address.starts_of(location.path) {
    if not formats.is_run_by_server(start) { continue }
    page = Location { host: location.host, path: start }
    if @path_in_site(page) is some(path) and @positions.get(path) is some(file) {
      found.push(:file(file))
      break
    }

    found.push(:page(start.replace("%", "%25")))
  }

  found
}

// The files from which a server may make its answer for a path that has none of its own: the other
// sizes of a picture, or all that's in a folder that it lists.
fn made_from(path: Str) -> List<FileSearch> {
  var found = List<FileSearch>()
  if formats.is_picture(path) { found.push(:picture(path)) }
  if clues.has_name(path) { found.push(:folder(path)) }
  found
}

// A location's path from the top of the folder, unless it's somewhere else.
fn Linker.path_in_site(self, location: Location) -> Str? {
  from location

  if location.host == @home.host { location.path.strip_prefix(@home.path) } else { none }
}

fn Linker.served_from(self, location: Location) -> List<Size> {
  @files_at(@path_in_site(location) else return [])
}

fn Linker.files_at(self, path: Str) -> List<Size> {
  address.served_at(path, tried => @positions.get(tried))
}
