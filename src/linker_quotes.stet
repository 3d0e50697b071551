// Decides what a heading quotes for a guess, and which of a file's headings goes first. Decisions
// are copied from headings, so any change here can stop one from covering its guess.
part of linker

const max_quoted_bytes = 80

// Where a guess is made: the file, and the text in it that the guess is quoted by.
data Origin { from: Size, relation: Relation, text: Str, line: Int?, may_be_shortened: Bool }

// A folder's name is quoted as it's written, however long it is.
fn Origin.new(from: Size, relation: Relation, mention: Mention) -> Origin {
  may_be_shortened = mention.kind != :folder_name
  Origin { from, relation, text: mention.text, line: mention.line, may_be_shortened }
}

// So is a symbolic link's target.
fn Origin.of_link(from: Size, target: Str) -> Origin {
  Origin { from, relation: :folder_link, text: target, line: none, may_be_shortened: false }
}

// A long string can have thousands of clues, so each is quoted in its place.
fn Origin.quote_for(self, search: FileSearch) -> Text {
  is_shortened = @may_be_shortened and @text.size > max_quoted_bytes
  match search {
    :clue(part) | :spaced_path(part) if is_shortened => unknowns.as_ellipses(part)
    :path_start(start) if is_shortened => unknowns.as_ellipses(start.shortened())
    else => Text(@text)
  }
}

// A long directive is quoted by just the path in it.
fn quote_for_include(include: Include) -> Str {
  is_long = include.quote.size > max_quoted_bytes
  if is_long { include.name.cut_in(address.path_ends).0 } else { include.quote }
}

// A file is listed under the heading of the first reference that names it. An include's should win
// over one that quotes the code around it, so that a menu and what it leads to have one heading.
//
// Adding the includes first wouldn't do. The include's string is found by other readings too, whose
// references have the same heading but may name more files, so they're told by their line and
// quote.
fn put_include_headings_first(edit references: List<Reference>, includes: [Include]) {
  claim is_permutation(references, old references)

  if includes.is_empty() { return }
  headings = Set.of(includes.map(include => (Text(quote_for_include(include)), include.line)))
  references.sort_by_int(made => {
    is_first = made.through is none and made.line is some(line) and headings.has((made.text, line))
    if is_first { 0 } else { 1 }
  })
}
