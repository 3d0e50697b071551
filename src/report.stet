// Writes the report for a person to read.
import printf
import unicode
import ./display { shown }
import ./doubts
import ./formats
import ./islands { hold_together, stands_apart }
import ./report_section { Section }
import ./sections { have_each_once }
import ./site { Site }
import ./totals { Tally, Totals, is_tally_of }
import ./trace { Mark, Verdict }

pub data Report { totals: Totals, islands: List<Section>, doubts: List<Section> }

// Whether the sections have each file with this verdict once, and add up to its row in the table.
pub spec fn make_up(
  sections: [Section],
  row: Tally,
  site: Site,
  marks: [Mark],
  verdict: Verdict,
) -> Bool {
  is_tally_of(row, site.files, marks, verdict)
    and have_each_once(sections.map(each => each.files), marks, verdict)
    and (every each in sections { each.is_true(site.files) })
    and sections.sum(each => each.tally.files) == row.files
    and sections.sum(each => each.tally.bytes) == row.bytes
    and every at in 1..sections.size { sections[at - 1].tally.bytes >= sections[at].tally.bytes }
}

pub spec fn Report.is_true(self, site: Site, marks: [Mark]) -> Bool {
  @totals.folder.files == site.files.size
    and @totals.folder.bytes == site.files.sum(file => file.bytes)
    and is_tally_of(@totals.reachable, site.files, marks, :reachable)
    and make_up(@doubts, @totals.uncertain, site, marks, :uncertain)
    and make_up(@islands, @totals.orphaned, site, marks, :orphaned)
    and are_islands(@islands, site, marks)
}

pub spec fn are_islands(sections: [Section], site: Site, marks: [Mark]) -> Bool {
  every each in sections {
    stands_apart(site, marks, each.files) and hold_together(site, marks, each.files)
  }
}

pub fn Report.new(site: Site, marks: [Mark]) -> Report {
  require marks.size == site.files.size
  claim result.is_true(site, marks)

  Report {
    totals: totals.add_up(site.files, marks),
    islands: list_islands(site, marks),
    doubts: list_doubts(site, marks),
  }
}

fn list_islands(site: Site, marks: [Mark]) -> List<Section> {
  proved require marks.size == site.files.size
  claim are_islands(result, site, marks)
  claim every row: Tally {
    if is_tally_of(row, site.files, marks, :orphaned) {
      make_up(result, row, site, marks, :orphaned)
    }
  }

  found = islands.find(site, marks)
  var sections = List<Section>()
  for done, island in found {
    invariant sections.size == done and every at, each in sections {
      each.files == found[at].files
        and each.tally.bytes == found[at].bytes
        and each.is_true(site.files)
    }

    invariant sections.map(each => each.files) == found[..done].map(each => each.files)
    invariant sections.sum(each => each.tally.files) == found[..done].sum(each => each.files.size)

    sections.push(Section {
      title: "Island {done + 1}",
      tally: Tally { files: island.files.size, bytes: island.bytes },
      remark: "",
      files: island.files,
      lines: report_section.lines_of(site.files, island.files, folds: false),
    })
  }

  sections
}

fn list_doubts(site: Site, marks: [Mark]) -> List<Section> {
  proved require marks.size == site.files.size
  claim every row: Tally {
    if is_tally_of(row, site.files, marks, :uncertain) {
      make_up(result, row, site, marks, :uncertain)
    }
  }

  found = doubts.find(site, marks)
  var sections = List<Section>()
  for done, doubt in found {
    invariant sections.size == done
      and every at, each in sections { each.tally == found[at].tally and each.is_true(site.files) }
    invariant sections.map(each => each.files) == found[..done].map(each => each.files)
    invariant sections.sum(each => each.tally.files) == found[..done].sum(each => each.tally.files)
    invariant sections.sum(each => each.tally.bytes) == found[..done].sum(each => each.tally.bytes)

    sections.push(Section {
      title: "Uncertain",
      tally: doubt.tally,
      remark: ", because {shown(doubt.cause)}",
      files: doubt.files,
      lines: report_section.lines_of(site.files, doubt.files, folds: true),
    })
  }

  sections
}

pub fn report(site: Site, marks: [Mark]) -> Text {
  // The text is the summary, and then every line of a true report's sections and nothing else.
  claim any Report.new(_, _) returned found {
    found.is_true(site, marks)
      and result
        == summary(site, marks, found.totals).bytes
          + found.islands.flat_map(each => each.spelled())
          + found.doubts.flat_map(each => each.spelled())
  }

  found = Report(site, marks)
  var text = summary(site, marks, found.totals)
  add_sections(edit text, found.islands)
  add_sections(edit text, found.doubts)
  text
}

fn add_sections(edit text: Text, sections: [Section]) {
  claim text == (old text).bytes + sections.flat_map(each => each.spelled())

  for each in sections { text.add(each.text()) }
}

pub fn summary(site: Site, marks: [Mark], sums: Totals) -> Text {
  var parts: List<Text> = [totals_table(sums), savings(site, marks, sums.orphaned)]
  if link_warning(site) is some(warning) { parts.push(warning) }
  parts.join("\n")
}

fn totals_table(sums: Totals) -> Text {
  rows: List<List<Text>> = [
    ["", "Files", "Bytes"],
    tally_row("Reachable", sums.reachable),
    tally_row("Uncertain", sums.uncertain),
    tally_row("Orphaned", sums.orphaned),
    tally_row("Total", sums.folder),
  ]
  unicode.format_table(rows, [:left, :right, :right])
}

fn tally_row(label: Str, tally: Tally) -> List<Text> {
  [label, tally.files.with_commas(), tally.bytes.with_commas()]
}

fn savings(site: Site, marks: [Mark], orphaned: Tally) -> Text {
  if orphaned.files == 0 { return "There are no orphans.\n" }
  var pictures = Tally {}, fonts = Tally {}
  for at, file in site.files {
    if marks[at].verdict != :orphaned { continue }
    if formats.is_picture(file.path) { pictures.add(file) }
    if formats.format_of(file.path) is :font { fonts.add(file) }
  }

  "Removing the orphans would save {rounded(orphaned)}, with {rounded(pictures)} in "
    + "{pictures.files.with_noun("picture")} and {rounded(fonts)} in {fonts.files.with_noun("font")}.\n"
}

fn rounded(tally: Tally) -> Text { printf.format_size(tally.bytes, :decimal) }

fn link_warning(site: Site) -> Text? {
  var lines = ""
  for file in site.files {
    if file.kind is :lost_link(target) { lines.add("  {shown(file.path)} -> {shown(target)}\n") }
  }

  if lines.is_empty() { return none }
  "Warning: these links weren't followed, so a file that only their targets use may seem orphaned:\n{lines}"
}
