// Compares a generated site's verdicts with those of a changed copy.
import server/scenarios
import ../main { sections_of, with_site }
import ../trace { Verdict }
import ./messy_site { Address, Awkward, Code, Holder, Item, MessySite, Name, Ruling, Statement }

fn MessySite.write(self) {
  for item in @items() { scenarios.write_file("site/{item.path}", @contents(item)) }
}

fn verdicts_of(items: [Item], decisions: [Text] = []) -> List<(Item, Verdict)> {
  given = sections_of(items.map(item => Text(item.path)), decisions)
  List.filled_by(items.size, at => {
    said = given[at].trim_prefix("{items[at].path} is ")
    verdict: Verdict? = if said.starts_with("an orphan.") {
      :orphaned
    } else {
      Verdict.from_name(said.cut(':').0)
    }

    (items[at], verdict else panic("no verdict in {given[at]}"))
  })
}

fn printed_islands(decisions: [Text] = []) -> List<List<Item>> {
  sections_of(decisions: decisions)
    .filter(section => section.starts_with("Island "))
    .map(section => Item.all.filter(item => "{section}\n".contains("  {item.path}\n")))
}

// Removes an island, expects the other files to keep these verdicts, and puts it back.
fn MessySite.expect_without(
  self,
  island: [Item],
  verdicts: [(Item, Verdict)],
  decisions: [Text] = [],
) {
  for item in island { scenarios.remove_file("site/{item.path}") }
  expect verdicts_of(@items().filter(item => not island.has(item)), decisions)
    == verdicts.filter(((item, _)) => not island.has(item))
  for item in island { scenarios.write_file("site/{item.path}", @contents(item)) }
}

fn expect_only_more_doubt(messy: MessySite, added: Statement, place: Int) {
  var more = messy
  more.statements.insert(place, added)
  with_site([], () => {
    messy.write()
    before = verdicts_of(messy.items())
    more.write()
    for at, after in verdicts_of(messy.items()) {
      expect after == before[at] or (before[at].1 == :orphaned and after.1 == :uncertain)
    }
  })
}

test "removing an island leaves every other verdict as it was" (messy: MessySite) with scenarios {
  set_time_limit(120s)
  with_site([], () => {
    // A rollover only names its second picture while the first is there, as the next test shows.
    others = messy.statements.filter(statement => statement.code != :rollover)
    MessySite { ..messy, statements: others }.write()
    without_rollovers = verdicts_of(messy.items())

    messy.write()
    verdicts = verdicts_of(messy.items())
    for island in printed_islands() {
      messy.expect_without(island, if island.has(:off) { without_rollovers } else { verdicts })
    }
  })
}

test "neither the order of the decisions nor removing an island changes a verdict" (
  messy: MessySite,
  rulings: [Ruling; 5],
) with scenarios {
  set_time_limit(120s)
  lines = rulings.map(ruling => messy.line_for(ruling))
  with_site([], () => {
    messy.write()
    verdicts = verdicts_of(messy.items(), lines)
    expect verdicts_of(messy.items(), lines.reversed()) == verdicts

    has_rollover = messy.statements.any(statement => statement.code == :rollover)
    for island in printed_islands(lines) {
      if not (has_rollover and island.has(:off)) { messy.expect_without(island, verdicts, lines) }
    }
  })
}

test "a rollover's second picture is an orphan once its unused first one is removed"
    with scenarios {
  page = "<script>p.replace('off.gif', 'on.gif')</script>"
  with_site([("start.html", page), (Item.off.path, ""), (Item.on.path, "")], () => {
    expect verdicts_of([:off, :on]) == [(:off, :orphaned), (:on, :uncertain)]
    scenarios.remove_file("site/{Item.off.path}")
    expect verdicts_of([:on]) == [(:on, :orphaned)]
  })
}

test "one more string in a script can only turn orphans into uncertain files" (
  messy: MessySite,
  added: Statement,
  place: u8,
) with scenarios {
  set_time_limit(120s)
  expect_only_more_doubt(messy, added, Int(place) % (messy.statements.size + 1))
}

// A generated site seldom has an awkward string just before the only one that keeps some file.
test "no awkward string hides the strings around it, in any kind of script" with scenarios {
  holder = each(Holder.all)
  codes: List<Code> = [
    :string(Name { lead: :nothing, item: :accented, part: :stem }),
    :module_name,
    :rollover,
    :listing,
  ]

  messy = MessySite {
    addresses: [
      Address { holder: :start, name: Name { lead: :top, item: holder.item, part: :whole } },
    ],
    statements: codes.map(code => Statement { holder, code }),
    absent: [:start; 4],
  }

  code = each(Awkward.all.map(strings => Code.awkward(strings)) + [:latin_1])
  expect_only_more_doubt(messy, Statement { holder, code }, each(0..=codes.size))
}
