// Writes the report for a person to read.
import printf
import unicode
import ./doubts { Doubt }
import ./folder { File }
import ./formats
import ./islands { Island }
import ./site { Site }
import ./totals { Tally, Totals }
import ./trace { Mark }

pub fn report(site: Site, marks: [Mark]) -> Text {
  sums = totals.add_up(site.files, marks)
  var sections: List<Text> = [totals_table(sums), savings(site, marks, sums.orphaned)]
  if link_warning(site) is some(warning) { sections.push(warning) }
  for at, island in islands.find(site, marks) {
    sections.push(island_section(site, at + 1, island))
  }

  for doubt in doubts.find(site, marks) { sections.push(doubt_section(site, doubt)) }
  sections.join("\n")
}

fn totals_table(sums: Totals) -> Text {
  rows: List<List<Text>> = [
    ["", "Files", "Bytes"],
    tally_row("Reachable", sums.reachable),
    tally_row("Uncertain", sums.uncertain),
    tally_row("Orphaned", sums.orphaned),
    tally_row("Total", sums.folder),
  ]
  unicode.format_table(rows, [:left, :right, :right])
}

fn tally_row(label: Str, tally: Tally) -> List<Text> {
  [label, tally.files.with_commas(), tally.bytes.with_commas()]
}

fn savings(site: Site, marks: [Mark], orphaned: Tally) -> Text {
  if orphaned.files == 0 { return "There are no orphans.\n" }
  var pictures = Tally {}, fonts = Tally {}
  for at, file in site.files {
    if marks[at].verdict != :orphaned { continue }
    if formats.is_picture(file.path) { pictures.add(file) }
    if formats.format_of(file.path) is :font { fonts.add(file) }
  }

  "Removing the orphans would save {rounded(orphaned)}, with {rounded(pictures)} in "
    + "{pictures.files.with_noun("picture")} and {rounded(fonts)} in {fonts.files.with_noun("font")}.\n"
}

fn rounded(tally: Tally) -> Text { printf.format_size(tally.bytes, :decimal) }

fn link_warning(site: Site) -> Text? {
  var lines = ""
  for file in site.files {
    if file.kind is :lost_link(target) { lines.add("  {shown(file.path)} -> {shown(target)}\n") }
  }

  if lines.is_empty() { return none }
  "Warning: these links weren't followed, so a file that only their targets use may seem orphaned:\n{lines}"
}

fn island_section(site: Site, rank: Int, island: Island) -> Text {
  "Island {rank}: {island.files.size.with_noun("file")}, {island.bytes.with_noun("byte")}\n"
    + file_lines(island.files.map(file => site.files[file]))
}

fn doubt_section(site: Site, doubt: Doubt) -> Text {
  "Uncertain: {doubt.tally.files.with_noun("file")}, {doubt.tally.bytes.with_noun("byte")}, "
    + "because {shown(doubt.cause)}\n"
    + file_lines(fold_hidden_folders(doubt.files.map(file => site.files[file])))
}

// A hidden folder at the top, such as .git, takes one line and not thousands.
fn fold_hidden_folders(files: [File]) -> List<File> {
  var lines = List<File>()
  for file in files {
    (first, rest) = file.path.cut('/')
    path = if first.starts_with(".") and rest is not none { "{first}/" } else { file.path }
    if lines.last()?.path != path { lines.push(File { path, bytes: 0 }) }
    lines[lines.size - 1].bytes += file.bytes
  }

  lines
}

fn file_lines(files: [File]) -> Text {
  var lines = ""
  for file in files {
    lines.add("{file.bytes.with_commas().pad_start(13)}  {shown(file.path)}\n")
  }

  lines
}

// A name with a line break or an escape in it mustn't be able to pass for part of the report.
fn shown(text: Str) -> Text { printf.replace_control_chars(text) }
