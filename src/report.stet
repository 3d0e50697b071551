// Writes the report for a person to read.
import unicode
import ./site { Site }
import ./totals { Tally, Totals }
import ./trace { Mark }

pub fn report(site: Site, marks: [Mark]) -> Text { totals_table(totals.add_up(site.files, marks)) }

fn totals_table(sums: Totals) -> Text {
  rows: List<List<Text>> = [
    ["", "Files", "Bytes"],
    tally_row("Reachable", sums.reachable),
    tally_row("Uncertain", sums.uncertain),
    tally_row("Orphaned", sums.orphaned),
    tally_row("Total", sums.folder),
  ]
  unicode.format_table(rows, [:left, :right, :right])
}

fn tally_row(label: Str, tally: Tally) -> List<Text> {
  [label, tally.files.with_commas(), tally.bytes.with_commas()]
}
