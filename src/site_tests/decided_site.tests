// Generated decisions about a made site, and a slow model of what they do. The model is written
// from README.md and NOTES.md, and uses none of the program's code.
import ./made_site { MadeSite, Member, Need, Quoted, Verdicts, Written }

// A pattern with one star, by what's on either side of it.
pub table Files | start: Str       | end: Str {
  every_file    | ""               | ""
  pages         | ""               | ".html"
  entry         | "start"          | ""
  script        | "js/"            | ".js"
  blog          | "blog/"          | ""
  styles        | "css/"           | ".css"
  logo          | "img/my "        | "@2x.svg"
  font          | ""               | "/serif.woff"
  thumbnail     | "photos/thumbs/" | ""
}

fn Files.has(self, member: Member) -> Bool {
  member.path.starts_with(@start) and member.path.ends_with(@end)
}

fn Files.pattern(self) -> Text { "{@start}*{@end}" }

// `like` picks the guess whose quote it has, and perhaps whose line number.
pub data Means { left: Files, like: u8, has_line: Bool, right: Files? }

pub type Decision = keep(Files) | means(Means) | means_nothing(Files)

pub data DecidedSite { made: MadeSite, lines: List<Decision> }

// A made site seldom has one string twice, nor two lines about one string, so these are added.
pub data Drawn {
  made: MadeSite,
  strings: [(u8, Bool); 6],
  means: [Means; 3],
  others: [Decision; 2],
}

pub fn Drawn.site(self) -> DecidedSite {
  holders: List<Member> = [:start, :script, :post]
  strings = @strings.map(((holder, is_font)) => Written {
    from: holders[holder % 3],
    to: if is_font { :font } else { :photo },
    spelling: :from_top,
    is_in_string: true,
  })

  DecidedSite {
    made: MadeSite { ..@made, references: strings + @made.references.first_items(18) },
    lines: [@others[0]] + @means.map(means => Decision.means(means)) + [@others[1]],
  }
}

fn DecidedSite.guesses(self) -> List<Quoted> { @made.needs().filter_map(need => need.guess) }

fn DecidedSite.model_for(self, means: Means) -> Quoted {
  guesses = @guesses().filter(guess => means.left.has(guess.from))
  if guesses.is_empty() {
    return Quoted { from: :start, line_number: 1, text: "/js/app.js" }
  }

  guesses[Int(means.like) % guesses.size]
}

pub fn DecidedSite.text(self) -> Text {
  lines = @lines.map(line => match line {
    :keep(files) => "keep {files.pattern()}"
    :means_nothing(files) => "{files.pattern()} means nothing"
    :means(means) => {
      model = @model_for(means)
      number = if means.has_line { ":{model.line_number}" } else { "" }
      right = means.right?.pattern() else "nothing"
      "{means.left.pattern()}{number} has \"{model.text}\" means {right}"
    }
  })

  lines.join("\n")
}

fn DecidedSite.covers(self, line: Decision, guess: Quoted) -> Bool {
  match line {
    :keep(_) => false
    :means_nothing(files) => files.has(guess.from)
    :means(means) => {
      model = @model_for(means)
      means.left.has(guess.from)
        and guess.text == model.text
        and (guess.line_number == model.line_number or not means.has_line)
    }
  }
}

fn DecidedSite.first_line(self, applies: fn(Decision) -> Bool) -> Text? {
  "decisions.txt:{try @lines.find_where(applies) + 1}"
}

fn DecidedSite.is_unused(self, line: Decision) -> Bool {
  line is not :keep(_) and not @guesses().any(guess => @covers(line, guess))
}

fn DecidedSite.places_where(self, is_chosen: fn(Decision) -> Bool) -> List<Text> {
  var places = List<Text>()
  for at, line in @lines {
    if is_chosen(line) { places.push("decisions.txt:{at + 1}") }
  }

  places
}

pub fn DecidedSite.warnings(self) -> List<Text> { @places_where(line => @is_unused(line)) }

pub fn DecidedSite.mistakes(self) -> List<Text> {
  @places_where(line => match line {
    :keep(files) | :means(Means { right: some(files), .. }) =>
      not @is_unused(line) and not @made.members().any(member => files.has(member))
    else => false
  })
}

// The place of the first line that keeps this file.
pub fn DecidedSite.keeping(self, member: Member) -> Text? {
  @first_line(line => line is :keep(files) and files.has(member))
}

pub fn DecidedSite.needs(self) -> List<Need> {
  var needs = List<Need>()
  for need in @made.needs() {
    if not (need.guess is some(guess) and @lines.any(line => @covers(line, guess))) {
      needs.push(need)
    }

    guess = need.guess else continue
    for to in @made.members() {
      place = @first_line(
        line => @covers(line, guess) and line is :means(means) and means.right?.has(to) == true
      ) else continue
      line = "{need.from.path}:{guess.line_number} refers to {to.path} by {place}: \"{guess.text}\""
      needs.push(Need { from: need.from, to, is_certain: true, line })
    }
  }

  needs
}

pub fn DecidedSite.verdicts(self) -> Verdicts {
  starts = @made.members().filter(member => member == :start or @keeping(member) is not none)
  @made.verdicts_from(starts, @needs())
}

// The lines that `--why` adds for an orphan.
pub fn DecidedSite.rulings_against(self, orphan: Member) -> Text {
  var text = "", done = Set<Member>()
  for need in @made.needs().filter(need => need.to == orphan) {
    guess = need.guess else continue
    place = @first_line(line => @covers(line, guess)) else continue
    if done.add(need.from) {
      text.add("\n  {place} rules out {need.from.path}:{guess.line_number}: \"{guess.text}\"")
    }
  }

  text
}
