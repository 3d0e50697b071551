// Compares the whole command with a slow model, on generated sites and decisions.
import printf
import server/scenarios { run_command }
import ../main { sections_of, split_sections, with_site }
import ./decided_site { DecidedSite, Drawn }
import ./made_site { MadeSite, Member, Need }

fn with_made_site(made: MadeSite, scene: fn()) {
  with_site([], () => {
    for member in made.members() {
      scenarios.write_file("site/{member.path}", made.contents(member))
    }

    scene()
  })
}

fn MadeSite.tally_text(self, members: [Member]) -> Text {
  "{members.size.with_noun("file")}, {@bytes_in(members).with_noun("byte")}"
}

fn MadeSite.line_for(self, member: Member) -> Text {
  name = if member == :hidden_page { ".well-known/" } else { member.path }
  "{@bytes_in([member]).with_commas().pad_start(13)}  {name}"
}

fn MadeSite.savings(self) -> Text {
  orphans = @verdicts().orphans
  if orphans.is_empty() { return "There are no orphans." }
  pictures = orphans.filter(member => member.family != "")
  fonts = orphans.filter(member => member == :font)
  sizes = [orphans, pictures, fonts].map(files => printf.format_size(@bytes_in(files), :decimal))
  "Removing the orphans would save {sizes[0]}, with {sizes[1]} in "
    + "{pictures.size.with_noun("picture")} and {sizes[2]} in {fonts.size.with_noun("font")}."
}

fn list_text(islands: [List<Member>]) -> Text {
  islands.flat_map(island => island.map(member => "./{member.path}\n")).join("")
}

fn orphan_explanation(all_needs: [Need], orphan: Member) -> Text {
  var needs = all_needs.filter(need => need.to == orphan and need.from != orphan)
  needs.dedup_by(need => need.from)
  if needs.is_empty() { return "{orphan.path} is an orphan. Nothing refers to it." }
  "{orphan.path} is an orphan. Only orphans refer to it:"
    + needs.map(need => "\n  {need.line}").join("")
}

// Expects the line that a chain starts with to be true, and returns the file that it's about.
fn DecidedSite.expect_root(self, line: Str, is_reachable: Bool) -> Member {
  root = @made.members().first_where(member => line.starts_with("{member.path} is "))
    else panic("a chain starts with {line}")
  if root != :start and @keeping(root) is some(place) {
    expect line == "{root.path} is kept by {place}"
    return root
  }

  expect root == :start or not is_reachable
  expect line == match root {
    :start => "start.html is an entry page"
    :error_page => "404.html is asked for by name, by browsers, crawlers or hosts"
    :hidden_page => ".well-known/note.html is hidden, for a server or a tool"
    else => panic("a chain starts with {line}")
  }

  root
}

// A file may have several true chains, so this walks the one that was given.
fn expect_steps(lines: [Str], needs: [Need], from: Member, to: Member, is_reachable: Bool) {
  var at = from
  for line in lines {
    need = needs.first_where(need => need.line == line) else panic("it's false that {line}")
    expect need.from == at and (need.is_certain or not is_reachable)
    at = need.to
  }

  expect at == to
}

// `given` should have an explanation of each of the site's files.
fn DecidedSite.expect_explanations(self, given: [Text]) {
  (members, needs, verdicts) = (@made.members(), @needs(), @verdicts())
  expect given.size == members.size
  for at, member in members {
    if verdicts.orphans.has(member) {
      expect given[at] == orphan_explanation(needs, member) + @rulings_against(member)
      continue
    }

    is_reachable = verdicts.reachable.has(member)
    lines = given[at].lines().map(line => line.trim_prefix("  "))
    expect lines[0] == "{member.path} is {if is_reachable { "reachable" } else { "uncertain" }}:"
    expect_steps(lines[2..], needs, @expect_root(lines[1], is_reachable), member, is_reachable)
  }
}

test "a generated site's table, savings and islands match a slow model" (made: MadeSite)
    with scenarios {
  verdicts = made.verdicts()
  rows: List<(Str, List<Member>)> = [
    ("Reachable", verdicts.reachable),
    ("Uncertain", verdicts.uncertain),
    ("Orphaned", verdicts.orphans),
    ("Total", made.members()),
  ]

  var islands = List<Text>()
  for at, island in made.islands() {
    lines = island.map(member => made.line_for(member))
    islands.push("Island {at + 1}: {made.tally_text(island)}\n{lines.join("\n")}")
  }

  with_made_site(made, () => {
    sections = sections_of()
    expect sections[0].lines()[1..].map(line => line.words().list().join(" "))
      == rows.map(((label, files)) => "{label} {files.size} {made.bytes_in(files).with_commas()}")
    expect sections[1] == made.savings()
    expect sections[2..].filter(section => not section.starts_with("Uncertain: ")) == islands
  })
}

test "a generated site's list matches a slow model" (made: MadeSite) with scenarios {
  with_made_site(made, () => {
    expect run_command("site start.html --list list.txt") == run_command("site start.html")
    expect scenarios.read_file("list.txt") == list_text(made.islands())
  })
}

test "a generated site's uncertain files are each listed once, under a true heading" (
  made: MadeSite,
) with scenarios {
  with_made_site(made, () => {
    var listed = List<Member>(), sizes = List<Int>()
    for section in sections_of() {
      if not section.starts_with("Uncertain: ") { continue }
      lines = section.lines()
      members = made.members().filter(member => lines.has(made.line_for(member)))
      expect lines[0].starts_with("Uncertain: {made.tally_text(members)}, because ")
      expect lines[1..].join("\n") == members.map(member => made.line_for(member)).join("\n")
      listed.extend(members)
      sizes.push(made.bytes_in(members))
    }

    expect listed.sorted_by(member => member.path) == made.verdicts().uncertain
    expect sizes.reversed().is_sorted()
  })
}

test "every file of a generated site has a true explanation" (made: MadeSite) with scenarios {
  with_made_site(made, () => {
    given = sections_of(made.members().map(member => Text(member.path)))
    DecidedSite { made, lines: [] }.expect_explanations(given)
  })
}

test "decisions on a generated site give a slow model's messages, islands, list and explanations" (
  drawn: Drawn,
) with scenarios {
  set_time_limit(120s)
  decided = drawn.site()
  (made, needs, verdicts) = (decided.made, decided.needs(), decided.verdicts())
  with_made_site(made, () => {
    scenarios.write_file("decisions.txt", decided.text())
    command = "site start.html --decisions decisions.txt"
    ran = run_command(command)
    places = ran.stderr.lines().map(line => Text(line.trim_prefix("orphans: ").cut_text(": ").0))
    if not decided.mistakes().is_empty() {
      expect ran.exit_code == 2 and ran.stdout == "" and decided.mistakes().has(places[0])
      return
    }

    expect ran.exit_code == 0 and places == decided.warnings()
    islands = split_sections(ran.stdout).filter(section => section.starts_with("Island "))
    expect islands.map(island => island.lines()[1..].join("\n"))
      == made.islands_of(verdicts.orphans, needs)
        .map(island => island.map(member => made.line_for(member)).join("\n"))

    asked = made.members().map(member => " --why '{member.path}'").join("")
    given = split_sections(run_command("{command}{asked} --list list.txt").stdout)
    expect scenarios.read_file("list.txt") == list_text(made.islands_of(verdicts.orphans, needs))
    decided.expect_explanations(given)
  })
}
