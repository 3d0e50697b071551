// Follows a page's includes. An included file's addresses lead from where the page is, so they're
// the page's references, and keep nothing if the page is an orphan.
part of linker

// What an included file brings to a page.
data Fragment {
  addresses: List<IncludedAddress> = [],
  bases: List<Text> = [],
  includes: List<Include> = [],
  has_references: Bool = false,  // of its own, for these addresses and includes
}

// `template` has the clues in its placeholders, which are the same in every page. It `is_covered`
// if a decision may drop what the file's own references say of it.
data IncludedAddress { text: Text, template: List<FileSearch>, is_covered: Bool }

// What a fragment includes. It `is_new` unless the fragment has its own reference to it.
data Nested { group: Size, is_new: Bool }

// What has been worked out for the pages of one folder, which share nearly all of it.
data FolderCache {
  folder: Location,
  nested: Map<Size, List<Nested>> = Map(),
  groups: Map<(Size, Location?), List<Size>> = Map(),  // by the fragment and the page's <base>
}

type Inclusions {
  fragments: Map<Size, Fragment> = Map(),
  cache: FolderCache = FolderCache { folder: address.top() },
}

// A file that ends up in a page, and the position of the page's own include that brings it in.
data Included { file: Size, by: Size }

fn Linker.add_includes<E>(
  edit self,
  edit known: Inclusions,
  from: Size,
  page: Page,
  contents: fn(File, Size?) -> List<u8> fails E,
) {
  claim @only_adds_guesses_to(old self)

  if page.includes.is_empty() { return }
  own = @location_of(from)
  folder = own.folder()
  if known.cache.folder != folder { known.cache = FolderCache { folder } }

  included = @add_included_files(edit known, from, page, contents)

  // A base in any part of the page may be the one that counts.
  var bases: List<Location?> = [
    if page.base is some(base) { address.resolve(own, base) } else { none },
  ]
  for each in included {
    for base in known.fragments[each.file].bases { bases.push_unique(address.resolve(own, base)) }
  }

  for Included { file, by } in included {
    for base in bases {
      groups = known.cache.groups.get_or_insert_by((file, base), () => {
        @groups_in(file, known.fragments[file], folder, base)
      })

      for group in groups { @add_included(from, group, page.includes[by], through: file) }
    }
  }
}

// A name that more files go by says no more than a computed one, and following them all from every
// page would take quadratic time.
const max_followed_files = 16

// Adds the files that a page includes, and those that they do in turn. Returns each once, and reads
// it if it isn't known yet.
fn Linker.add_included_files<E>(
  edit self,
  edit known: Inclusions,
  from: Size,
  page: Page,
  contents: fn(File, Size?) -> List<u8> fails E,
) -> List<Included> {
  claim @only_adds_guesses_to(old self)

  own = @location_of(from)
  var named = Map<Size, Size>()  // each group that's included, and by which of the page's includes
  for by, include in page.includes {
    // It may add no other reference.
    @add_unmatched(from, :include, quote_for_include(include), include.line)
    for group in @named_by(include, @found_beside(from, include)) {
      if named.has(group) { continue }
      named[group] = by
      @add_included(from, group, include, through: none)
    }
  }

  var included = List<Included>(), seen = Set.of([from]), ahead = named.keys(), next = 0
  while ahead.get(next) is some(group) {
    next += 1
    if @groups[group].size > max_followed_files { continue }
    by = named[group]
    for file in copy @groups[group] {
      if not seen.add(file) { continue }
      included.push(Included { file, by })
      fragment = known.fragments.get_or_insert_by(file, () => @read_fragment(file, contents))
      inside = known.cache.nested.get_or_insert_by(file, () => @nested_in(file, fragment, own))
      for nested in inside {
        if named.has(nested.group) { continue }
        named[nested.group] = by
        ahead.push(nested.group)
        if nested.is_new {
          @add_included(from, nested.group, page.includes[by], through: file)
        }
      }
    }
  }

  included
}

fn Linker.add_included(edit self, from: Size, group: Size, include: Include, through: Size?) {
  claim @only_adds_guesses_to(old self)

  @references[from].push(Reference {
    group,
    relation: if through is none { :include } else { :included_address },
    text: quote_for_include(include),
    line: include.line,
    through,
  })
}

fn Linker.read_fragment<E>(
  self,
  file: Size,
  contents: fn(File, Size?) -> List<u8> fails E,
) -> Fragment {
  bytes = @read(@files[file], contents) else return Fragment {}

  format = formats.format_of(@files[file].path)
  var fragment = Fragment { has_references: format != :unknown }, written = Map<Text, Bool>()
  own = @meanings.filter(meaning => meaning.scope.files.matches(@files[file].path))
  for page in readings.scan_included(format, bytes) {
    if page.base is some(base) { fragment.bases.push(base) }
    fragment.includes.extend(page.includes)
    for mention in page.mentions {
      // Any other address leads to the same place from every page.
      is_needed = address.is_relative(mention.text) or not fragment.has_references
      if mention.kind == :address and is_needed {
        edit is_covered = written.get_or_insert(mention.text, false)
        is_covered = is_covered or covers_address(own, Origin(file, :template, mention))
      }
    }
  }

  for text, is_covered in written {
    fragment.addresses.push(IncludedAddress { text, template: template_of(text), is_covered })
  }

  fragment
}

fn template_of(written: Str) -> List<FileSearch> {
  if not unknowns.has_placeholder(written) { return [] }
  clues.in_string(written).map(clue => FileSearch.clue(clue))
}

// PHP looks for a file beside the page that was asked for, as well as beside the one that includes
// it.
fn Linker.nested_in(edit self, file: Size, fragment: Fragment, page: Location) -> List<Nested> {
  claim @only_adds_guesses_to(old self)

  var found = List<Nested>()
  for include in fragment.includes {
    beside = @found_beside(file, include)
    by_page = if include.is_from_own_folder { [] } else { @found_from(page, include.name) }
    for group in @named_by(include, beside + by_page) {
      found.push(Nested { group, is_new: not (fragment.has_references and beside.has(group)) })
    }
  }

  found
}

// The groups that an include names, given the files that it leads to. If there are none, the server
// may look somewhere else, as PHP does on its include path, so it might mean any that its string
// might name.
fn Linker.named_by(edit self, include: Include, take found: List<Size>) -> List<Size> {
  claim @only_adds_guesses_to(old self)

  if not found.is_empty() { return found }
  [@group_for(:clue(include.name.cut_in(address.path_ends).0)) else return []]
}

// What an include leads to from the file that has it.
fn Linker.found_beside(self, file: Size, include: Include) -> List<Size> {
  if not include.is_from_own_folder { return @found_from(@location_of(file), include.name) }

  // To PHP, a link's own folder is that of the file that it leads to.
  source = @source_of(@files[file]) else panic("it was read")
  @found_from(Location { ..@home, path: @home.path + source.path }, "./{include.name}")
}

fn Linker.found_from(self, place: Location, name: Str) -> List<Size> {
  if address.is_same_page(name) { return [] }  // The answer has to suit every page in the folder.
  location = address.resolve(place, name) else return []
  path = @path_in_site(location) else return []

  // Several sites may share their includes by a link to one folder.
  var real = ""
  for step in path.split('/') {
    if @positions.get(real) is some(at) and @files[at].kind is :link(target) { real = target }
    real = if real.is_empty() { step } else { "{real}/{step}" }
  }

  @files_at(real)
}

// The groups that a fragment's addresses might lead to, from a page in this folder. The single
// files are put in one group, or a large menu would add hundreds of references to every page.
fn Linker.groups_in(
  edit self,
  file: Size,
  fragment: Fragment,
  folder: Location,
  base: Location?,
) -> List<Size> {
  claim @only_adds_guesses_to(old self)

  // The file's own references say as much, and more exactly, unless a decision drops them.
  is_at_home = fragment.has_references
    and fragment.bases.is_empty()
    and base is none
    and @location_of(file).folder() == folder

  start = base else folder
  var singles = List<Size>(), groups = Set<Size>()
  for IncludedAddress { text, template, is_covered } in fragment.addresses {
    if is_at_home and not is_covered { continue }
    if base is none and address.is_same_page(text) { continue }
    location = address.resolve(start, text) else continue
    served = @served_from(location)
    if not is_at_home { singles.extend(served) }
    if not served.is_empty() { continue }
    for search in @searches_for_unserved(text, start, location) + template {
      group = @group_for(search) else continue
      if @groups[group] is [single] { singles.push(single) } else { groups.add(group) }
    }
  }

  if not singles.is_empty() { groups.add(@add_group(singles)) }
  groups.keys()
}
