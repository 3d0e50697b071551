// Writes the report for a person to read.
import printf
import unicode
import ./folder { File }
import ./formats
import ./islands { Island }
import ./site { Site }
import ./totals { Tally, Totals }
import ./trace { Mark }

pub fn report(site: Site, marks: [Mark]) -> Text {
  sums = totals.add_up(site.files, marks)
  var sections: List<Text> = [totals_table(sums), savings(site, marks, sums.orphaned)]
  for at, island in islands.find(site, marks) {
    sections.push(island_section(site, at + 1, island))
  }

  sections.join("\n")
}

fn totals_table(sums: Totals) -> Text {
  rows: List<List<Text>> = [
    ["", "Files", "Bytes"],
    tally_row("Reachable", sums.reachable),
    tally_row("Uncertain", sums.uncertain),
    tally_row("Orphaned", sums.orphaned),
    tally_row("Total", sums.folder),
  ]
  unicode.format_table(rows, [:left, :right, :right])
}

fn tally_row(label: Str, tally: Tally) -> List<Text> {
  [label, tally.files.with_commas(), tally.bytes.with_commas()]
}

fn savings(site: Site, marks: [Mark], orphaned: Tally) -> Text {
  if orphaned.files == 0 { return "There are no orphans.\n" }
  var pictures = Tally {}, fonts = Tally {}
  for at, file in site.files {
    if marks[at].verdict != :orphaned { continue }
    if formats.is_picture(file.path) { pictures.add(file) }
    if formats.format_of(file.path) is :font { fonts.add(file) }
  }

  "Removing the orphans would save {rounded(orphaned)}, with {rounded(pictures)} in "
    + "{pictures.files.with_noun("picture")} and {rounded(fonts)} in {fonts.files.with_noun("font")}.\n"
}

fn rounded(tally: Tally) -> Text { printf.format_size(tally.bytes, :decimal) }

fn island_section(site: Site, rank: Int, island: Island) -> Text {
  "Island {rank}: {island.files.size.with_noun("file")}, {island.bytes.with_noun("byte")}\n"
    + file_lines(island.files.map(file => site.files[file]))
}

fn file_lines(files: [File]) -> Text {
  var lines = ""
  for file in files {
    lines.add("{file.bytes.with_commas().pad_start(13)}  {shown(file.path)}\n")
  }

  lines
}

// A name with a line break or an escape in it mustn't be able to pass for part of the report.
fn shown(text: Str) -> Text { printf.replace_control_chars(text) }
