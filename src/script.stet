// Finds the strings in JavaScript or JSON. Those that are added together are read as one, so
// "img/" + name + ".png" is img/….png, and doesn't seem to name every PNG on the site.
import ./mention { Kind, Lines, Mention, Replacement }
import ./script_text { accept, ends_regex, next_token, read_plain_string, read_quoted, spaces }
import ./unknowns { ellipsis }

// What an open bracket belongs to. A slash after a condition's ) begins a regular expression.
type Bracket =
  | condition
  | import_call
  | replace_call(Size)  // where its arguments begin
  | loader_arguments    // a module loader's arguments, or a list among them
  | substitution
  | other

// The sum that's being read inside one pair of brackets. `line` is that of its first string.
type Sum { bracket: Bracket, text: Text = "", line: Int? = none }

// What the last token was, as far as the next one needs to know.
type Last = separator | operator | dot | operand | condition_word | import_word | from_word

type Scanner {
  code: [u8],
  at: Size = 0,
  lines: Lines,
  last: Last = :separator,
  sum: Sum = Sum { bracket: :other },
  outer: List<Sum> = [],
  no_regex_before: Size = 0,
  found: List<Mention> = [],
}

fn is_word_byte(c: u8) -> Bool {
  c.is_letter() or c.is_digit() or c is '_' | '$' | '#' or c >= 128
}

pub fn scan(source: Str, first_line: Int) -> List<Mention> {
  var scanner = Scanner { code: source.bytes, lines: Lines(source.bytes, first_line) }
  loop {
    scanner.at = next_token(scanner.code, scanner.at)
    if scanner.at == scanner.code.size { break }
    scanner.read_token()
  }

  while not scanner.outer.is_empty() { _ = scanner.close_bracket() }
  scanner.end_sum()
  scanner.found
}

fn Scanner.read_token(edit self) {
  rest = @code[@at..]
  if is_word_byte(rest[0]) { return @read_word() }
  @at += 1
  match rest {
    ['/', ..] => @read_slash()
    ['"' | '\'', ..] => @read_string(rest[0])
    ['`', ..] => {
      @begin_operand()
      @read_template()
    }
    ['(' | '[' | '{', ..] => @open_bracket(rest[0])
    [')' | ']' | '}', ..] => match @close_bracket() {
      :substitution => @read_template()
      :condition => @separate()
      :replace_call(arguments) => {
        @add_replacement(arguments)
        @last = :operand
      }
      :import_call | :loader_arguments | :other => if rest[0] == '}' {
        @separate()
      } else {
        @last = :operand
      }
    }
    ['+', '+', ..] | ['-', '-', ..] => @at += 1
    ['+', '=', ..] => {
      @at += 1
      @last = :operator
    }
    ['=', '>', ..] => {
      @separate()
      if @sum.bracket == :loader_arguments { @sum.bracket = :other }  // The rest is its callback.
    }
    ['+' | '-' | '*' | '%', ..] => @last = :operator
    ['.', '0'..='9', ..] if @last != :operand => {}  // It begins a number.
    ['.', ..] | ['?', '.', ..] => @last = :dot
    ['<', '/', ..] => {  // This closes a tag in JSX, and doesn't begin a regular expression.
      @at += 1
      @separate()
    }
    else => @separate()
  }
}

fn Scanner.add(edit self, kind: Kind, text: Str, line: Int) {
  if not text.is_blank() { @found.push(Mention { kind, text, line }) }
}

fn Scanner.end_sum(edit self) {
  text = replace(edit @sum.text, "")
  line = @sum.line.take() else return
  @add(:script_string, text, line)
  if @sum.bracket == :loader_arguments { @add(:loader_string, text, line) }
}

fn Scanner.separate(edit self) {
  @end_sum()
  @last = :separator
}

// With no operator before it, an operand begins a new statement.
fn Scanner.begin_operand(edit self) {
  if @last != :operator { @end_sum() }
  @last = :operand
}

fn Scanner.add_unknown(edit self) {
  if not @sum.text.ends_with(ellipsis) { @sum.text.add(ellipsis) }
}

fn Scanner.add_literal(edit self, text: Str, start: Size) {
  if @sum.line is none { @sum.line = @lines.line_at(start) }
  @sum.text.add(text)
}

// What a word is to the token after it.
table word_role(word: Str) -> Last {
  "if" or "while" or "for" or "with" => :condition_word
  "import"                           => :import_word
  "from"                             => :from_word
  "return" or "case" or "typeof" or "in" or "else" or "do" or "void" or "throw" => :separator
  "yield" or "default" or "instanceof" or "delete" => :separator
  "await" or "new"                   => :operator
  else                               => :operand
}

fn Scanner.read_word(edit self) {
  start = @at
  while @code.get(@at) is some(c) and is_word_byte(c) { @at += 1 }
  if @code[start].is_digit() and is_last_dot(@code[@at..]) { @at += 1 }
  word = @code[start..@at].utf8() else ""
  if @last == :dot {
    @last = :operand  // It's a property of the operand that has been read already.
  } else {
    role: Last = if word == "of" and @last == :operand { :separator } else { word_role(word) }
    @begin_operand()
    if role is :operand | :from_word { @add_unknown() } else if role != :operator { @end_sum() }
    @last = role
  }

  match word {
    "replace" | "replaceAll" => if @opens_call() { @push_sum(:replace_call(@at)) }
    "require" | "requirejs" | "define" => if @opens_call() { @push_sum(:loader_arguments) }
    else => {}
  }
}

// Whether what follows some digits is the dot that ends a number, as in 1. / 2.
fn is_last_dot(rest: [u8]) -> Bool {
  rest.first() == '.' and not (rest.get(1) is some(c) and is_word_byte(c))
}

// Moves past the bracket that comes next, if the word that was just read is being called.
fn Scanner.opens_call(edit self) -> Bool {
  var at = @at
  _ = accept(@code, edit at, "?.")
  if not accept(@code, edit at, "(") { return false }
  @at = at
  true
}

// Reads a call's first two arguments again, and adds them if both are plain strings.
fn Scanner.add_replacement(edit self, arguments: Size) {
  var at = next_token(@code, arguments)
  from_start = at
  from = read_plain_string(@code, edit at) else return
  if not accept(@code, edit at, ",") { return }
  to_start = next_token(@code, at)
  to = read_plain_string(@code, edit at) else return
  if @code.get(next_token(@code, at)) is not some(')' | ',') { return }

  (text, start) = if to.is_empty() { (from, from_start) } else { (to, to_start) }
  line = @lines.line_at(start)
  @found.push(Mention { kind: :replacement(Frozen.of(Replacement { from, to })), text, line })
}

fn Scanner.read_string(edit self, quote: u8) {
  start = @at
  text = read_quoted(@code, edit @at, quote).text
  is_whole_argument = @last == :separator and @code.get(@code.skip(@at, spaces)) == ')'
  is_import =
    @last is :import_word | :from_word or (@sum.bracket == :import_call and is_whole_argument)

  // Any other name is looked up in an import map, so it's only a string.
  if is_import and ["/", "./", "../"].any(start_of_path => text.starts_with(start_of_path)) {
    @add(:address, text, @lines.line_at(start))
  }

  @begin_operand()
  @add_literal(text, start)
}

// Reads as far as the template's end, or its next substitution.
fn Scanner.read_template(edit self) {
  start = @at
  quoted = read_quoted(@code, edit @at, '`')
  @add_literal(quoted.text, start)
  @last = :operand
  if quoted.has_substitution_next {
    @add_unknown()
    @push_sum(:substitution)
  }
}

fn Scanner.push_sum(edit self, bracket: Bracket) {
  @outer.push(replace(edit @sum, Sum { bracket }))
  @last = :separator
}

fn Scanner.open_bracket(edit self, c: u8) {
  bracket: Bracket = match (c, @last) {
    ('(', :condition_word) => :condition
    ('(', :import_word) => :import_call
    ('(' | '[', _) if @last != :operand and @sum.bracket == :loader_arguments => :loader_arguments
    else => :other
  }

  // After an operand, it's a call or an index and so part of that operand.
  if @last is not :operand | :dot {
    @begin_operand()
    @add_unknown()
  }

  @push_sum(bracket)
}

fn Scanner.close_bracket(edit self) -> Bracket {
  @end_sum()
  outer = @outer.pop() else return :other
  replace(edit @sum, outer).bracket
}

// A regular expression is passed over whole, or a quote in it would turn the strings after it
// inside out. It's still searched for file names, in case it was really a division.
fn Scanner.read_slash(edit self) {
  if @last is not :operand | :from_word and @at >= @no_regex_before {
    start = @at
    if ends_regex(@code, edit @at) {
      body = @code[start..@at - 1]
      if body.has('"') or body.has('\'') { @add(:text, body.utf8_lossy(), @lines.line_at(start)) }
      @begin_operand()
      return
    }

    // Searching the same line again from each slash would take quadratic time.
    @no_regex_before = replace(edit @at, start)
  }

  @last = :operator
}
