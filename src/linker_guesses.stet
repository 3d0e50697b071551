// The ways to make a guess. Each is given what to search, and apart from that, the `Origin` that
// its heading quotes.
part of linker

// A way to look for the files that a guess might name. A large site has a million of these, so none
// is wider than one text.
type FileSearch =
  | clue(Text)
  | spaced_path(Text)
  | path_start(Frozen<PathStart>)
  | loader_string(Text)
  | replacement(Frozen<Replacement>)
  | address(Text)
  | page(Text)
  | file(Size)
  | folder(Text)
  | picture(Text)

// The files whose names a text writes out in full. It suits text that isn't code.
fn Linker.guess_full_names(edit self, origin: Origin, text: Str) {
  @guess_each(origin, clues.in_text(text))
  @guess_punctuated_names(origin, text)
}

// The files whose paths a script's string spells, whole or in part.
fn Linker.guess_spelled_paths(edit self, origin: Origin, text: Str) {
  claim origin.relation.is_certain or @only_adds_guesses_to(old self)

  @guess_each(origin, clues.in_string(text))
  @guess_punctuated_names(origin, text)
}

// The names that are lost when a text is split into words: those with spaces, punctuation or an
// &amp;.
fn Linker.guess_punctuated_names(edit self, origin: Origin, text: Str) {
  claim origin.relation.is_certain or @only_adds_guesses_to(old self)

  if not text.has('.') { return }
  unescaped = html.unescape_attribute(text)
  if unescaped != text { @guess_each(origin, clues.in_text(unescaped)) }
  for path in guess.spaced_paths(@index, unescaped) { @add_guess(origin, :spaced_path(path)) }
  for path in @unmatched_spaced_paths(unescaped) {
    @add_unmatched(origin.from, origin.relation, origin.quote_for(:spaced_path(path)), origin.line)
  }
}

// The files whose names a script might work out from a mention, though it doesn't spell them.
fn Linker.guess_computed_names(edit self, origin: Origin, mention: Mention) {
  search: FileSearch = match mention.kind {
    :script_string | :embedded => :path_start(Frozen.of(clues.path_start(mention.text) else return))
    :loader_string => :loader_string(mention.text)
    :replacement(made) => :replacement(made)
    :address | :text | :folder_name => return
  }

  @add_guess(origin, search)
}

fn Linker.guess_each(edit self, origin: Origin, found: [Text]) {
  claim origin.relation.is_certain or @only_adds_guesses_to(old self)

  for clue in found { @add_guess(origin, :clue(clue)) }
}

// Adds one reference, to all that a search finds.
fn Linker.add_guess(edit self, origin: Origin, search: FileSearch) {
  claim origin.relation.is_certain or @only_adds_guesses_to(old self)

  named = @group_for(search)
  if named is none and @meanings.is_empty() { return }
  text = origin.quote_for(search)
  group = named else return @add_unmatched(origin.from, origin.relation, text, origin.line)
  @references[origin.from].push(Reference {
    group,
    relation: origin.relation,
    text,
    line: origin.line,
  })
}

fn Linker.group_for(edit self, search: FileSearch) -> Size? {
  claim (old @groups).is_prefix_of(@groups) and @references == old @references

  if @searched.get(search) is some(known) { return known }
  members: List<Size> = match search {
    :clue(text) => guess.from_clue(@index, @files, text, @home.path)
    :spaced_path(text) => guess.from_spaced_path(@index, text)
    :path_start(start) => guess.from_path_start(@index, start)
    :loader_string(text) => guess.from_loader_string(@index, @files, text, @home.path)
    :replacement(made) => guess.from_replacement(@index, made)
    :address(text) => guess.from_address(@index, text)
    :page(path) => guess.from_page(@index, path)
    :file(file) => [file]
    :folder(path) => guess.from_folder(@index, path)
    :picture(path) => @families.sizes_of(path)
  }

  // Every broken address has searches like these, and finding nothing is as quick as remembering
  // it.
  if members.is_empty() and search is :folder(_) | :picture(_) { return none }

  group: Size? = match members {
    [] => none
    [file] => file
    else => @add_group(members)
  }

  @searched[search] = group
  group
}
