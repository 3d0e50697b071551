// Generated sites for tests of the whole command, and a slow model of what it should say of one.
// The model is written from README.md and NOTES.md, and uses none of the program's code.

// The files that a site can have, in order of their paths. No path is the end of another.
pub table Member | path: Str               | is_custom: Bool | family: Str {
  hidden_page    | ".well-known/note.html" | true            | ""
  error_page     | "404.html"              | true            | ""
  old_post       | "blog/2009/café.html"   | false           | ""
  post           | "blog/post.html"        | false           | ""
  style          | "css/main.css"          | false           | ""
  style_map      | "css/main.css.map"      | false           | ""
  old_style      | "css/old/print.css"     | false           | ""
  font           | "fonts/serif.woff"      | false           | ""
  logo           | "img/my logo.svg"       | false           | "logo"
  large_logo     | "img/my logo@2x.svg"    | false           | "logo"
  script         | "js/app.js"             | false           | ""
  small_photo    | "photos/cat-640w.jpg"   | false           | "photo"
  photo          | "photos/cat.jpg"        | false           | "photo"
  thumbnail      | "photos/thumbs/cat.jpg" | false           | "photo"
  start          | "start.html"            | false           | ""
}

pub type Spelling = from_top | relative | with_query

// A reference that takes one line of a file.
pub data Written { from: Member, to: Member, spelling: Spelling, is_in_string: Bool }

// With many more, nearly every file would be reachable.
type References = List<Written> where it.size <= 24

// The entry page is start.html, which is never absent.
pub data MadeSite { references: References, absent: [Member; 3], padding: [u8; 15] }

pub fn MadeSite.members(self) -> List<Member> {
  Member.all.filter(member => member == :start or not @absent.has(member))
}

fn Member.is_code(self) -> Bool {
  [".html", ".svg", ".css", ".js"].any(extension => @path.ends_with(extension))
}

fn MadeSite.written_in(self, member: Member) -> List<Written> {
  @references.filter(
    written => written.from == member and member.is_code() and @members().has(written.to)
  )
}

pub fn MadeSite.contents(self, member: Member) -> Text {
  lines = @written_in(member).map(written => written.source())
  lines.join("") + " ".repeat(@padding[Int(member)])
}

pub fn MadeSite.bytes_in(self, members: [Member]) -> Int {
  members.sum(member => @contents(member).size)
}

fn Written.spelled(self) -> Text {
  match @spelling {
    :from_top => "/{@to.path}"
    :relative => "./" + "../".repeat(@from.path.count("/")) + @to.path
    :with_query => "/{@to.path.replace(" ", "%20")}?v=1#top"
  }
}

fn Written.source(self) -> Text {
  spelled = @spelled()
  if @from.path.ends_with(".css") { return "a \{ b: url('{spelled}') }\n" }
  if @from.path.ends_with(".js") {
    return if @is_in_string { "f('{spelled}')\n" } else { "import '{spelled}'\n" }
  }

  if @is_in_string { "<script>f('{spelled}')</script>\n" } else { "<a href='{spelled}'></a>\n" }
}

// One file's need of another, and the line that `--why` would have for it.
pub data Need { from: Member, to: Member, is_certain: Bool, line: Text, guess: Quoted? = none }

// A guess, as a heading would give it.
pub data Quoted { from: Member, line_number: Int, text: Text }

fn Written.needs(self, line_number: Int) -> List<Need> {
  (place, quote) = ("{@from.path}:{line_number}", "\"{@spelled()}\"")
  is_style = @from.path.ends_with(".css")
  var needs = List<Need>()
  if is_style or not @is_in_string {
    line = "{place} refers to {@to.path}: {quote}"
    needs.push(Need { from: @from, to: @to, is_certain: true, line })
  }

  // An import has a string too. Any string might get another extension.
  if @from == :script or (@is_in_string and not is_style) {
    for to in Member.all.filter(to => to == @to or to.path.starts_with("{@to.path}.")) {
      line = "{place} has a string that might name {to.path}: {quote}"
      guess = Quoted { from: @from, line_number, text: @spelled() }
      needs.push(Need { from: @from, to, is_certain: false, line, guess })
    }
  }

  needs
}

// They're in order of the files that have them, and then of their lines.
pub fn MadeSite.needs(self) -> List<Need> {
  members = @members()
  var needs = List<Need>()
  for from in members {
    for at, written in @written_in(from) { needs.append(written.needs(at + 1)) }
    for to in members {
      if from != to and from.family != "" and from.family == to.family {
        line = "{from.path} is another size of {to.path}"
        needs.push(Need { from, to, is_certain: true, line })
      } else if to.path == "{from.path}.map" {
        line = "{from.path} might be served as, or with, {to.path}"
        needs.push(Need { from, to, is_certain: false, line })
      }
    }
  }

  needs.filter(need => members.has(need.to))
}

// Goes over every need again and again, until nothing more can have been missed.
fn reached_from(starts: [Member], needs: [Need]) -> List<Member> {
  var reached = copy starts
  for _ in Member.all {
    for need in needs {
      if reached.has(need.from) { reached.push_unique(need.to) }
    }
  }

  Member.all.filter(member => reached.has(member))
}

// Each list of files is in order of their paths.
pub data Verdicts { reachable: List<Member>, uncertain: List<Member>, orphans: List<Member> }

pub fn MadeSite.verdicts(self) -> Verdicts { @verdicts_from([:start], @needs()) }

pub fn MadeSite.verdicts_from(self, starts: [Member], needs: [Need]) -> Verdicts {
  members = @members()
  reachable = reached_from(starts, needs.filter(need => need.is_certain))
  survivors = reached_from(members.filter(member => starts.has(member) or member.is_custom), needs)
  Verdicts {
    reachable,
    uncertain: survivors.filter(member => not reachable.has(member)),
    orphans: members.filter(member => not survivors.has(member)),
  }
}

pub fn MadeSite.islands(self) -> List<List<Member>> { @islands_of(@verdicts().orphans, @needs()) }

pub fn MadeSite.islands_of(self, orphans: [Member], needs: [Need]) -> List<List<Member>> {
  between = needs.filter(need => orphans.has(need.from) and orphans.has(need.to))
  both_ways = between + between.map(need => Need { ..need, from: need.to, to: need.from })
  var islands = List<List<Member>>()
  for orphan in orphans { islands.push_unique(reached_from([orphan], both_ways)) }
  islands.sorted_by(island => (-@bytes_in(island), island[0].path))
}
