// Finds the references in markup: HTML and SVG.
import html
import ./css
import ./mention { Include, Kind, Lines, Mention }
import ./script
import ./unknowns { code_mark, has_placeholder }

// `base` is the address in the page's first <base>, which all the others are relative to.
pub data Page {
  mentions: List<Mention> = [],
  includes: List<Include> = [],
  base: Text? = none,
  code_comments: List<CodeComment> = [],
}

// HTML takes what goes from a <? to the next > for a comment. `text` begins with that <?.
pub data CodeComment { text: Text, line: Int }

pub fn scan(source: Str) -> Page {
  var page = Page {}
  page.add_markup(source, 1, 0)
  page
}

// Adds what another reading of the page has found, unless it's here already.
pub fn Page.add_new(edit self, mentions: [Mention]) {
  known = Set.of(@mentions)
  @mentions.append(mentions.filter(mention => not known.has(mention)))
}

// In XHTML, any element can close itself. HTML would take all that follows <title/> for the title,
// so this gives each such element a name that means nothing to HTML, and keeps its attributes.
pub fn as_html(xhtml: Str) -> Text {
  var converted = "", rest = xhtml
  while find_empty_element(rest) is some((start, end)) {
    converted.add("{rest[..start]}<empty-{rest[start..end].trim_prefix("<")}")
    rest = rest[end..]
  }

  converted + rest
}

// The start and the end of the first tag that closes itself in a way that HTML doesn't allow.
fn find_empty_element(xhtml: Str) -> (Int, Int)? {
  var tokens = html.tokenizer(xhtml)
  loop {
    start = tokens.position
    :start(tag) = try tokens.next() else continue
    is_allowed = tag.foreign or html.is_void(tag.name)
    if tag.is_self_closing and not is_allowed { return (start, tokens.position) }
  }
}

fn Page.add(edit self, kind: Kind, text: Str, line: Int) {
  if not text.is_blank() { @mentions.push(Mention { kind, text: text.trim(), line }) }
}

// Markup can be nested in comments, templates and frames. Any that's deeper than this is searched
// as plain text, so that a hostile page can't overflow the stack.
const max_nesting = 8

fn Page.add_markup(edit self, source: Str, first_line: Int, depth: Int) {
  if depth > max_nesting { return @add(:text, source, first_line) }
  var tokens = html.tokenizer(source), lines = Lines(source.bytes, first_line)
  loop {
    start = tokens.position
    line = lines.line_at(start)
    match take tokens.next() else break {
      :start(first_reading) => {
        tag = with_attributes_after_code(first_reading, source[start..tokens.position])
        @add_tag(tag, line, depth)
        content = element_content(tag)
        if content is :other { continue }
        inner_line = lines.line_at(tokens.position)
        @add_content(content, read_text(edit tokens), inner_line, depth)
      }
      :comment(text) => @add_comment(text, line, depth)
      :text(_) | :end(_) => {}
    }
  }
}

// HTML takes code that touches an attribute's name for part of it, and keeps only the first
// attribute of each name, though the code may choose another. So each part of a tag between its
// blocks of code is read by itself too.
fn with_attributes_after_code(take tag: html.Tag, written: Str) -> html.Tag {
  if not written.contains(code_mark) { return tag }
  var attributes = Set.of(tag.attributes)
  for part in split_at_code(written)[1..] {
    source = "<a {part}>"
    var tokens = html.tokenizer(source)
    if tokens.next() is some(:start(more)) { attributes.extend(more.attributes) }
  }

  tag.attributes = attributes.into_list()
  tag
}

// Splits a tag at each block of code that isn't in an attribute's value.
fn split_at_code(tag: Str) -> List<Str> {
  var parts = List<Str>(), start: Size = 0, at: Size = 0
  while at < tag.size {
    if tag.bytes[at..].starts_with(code_mark) {
      parts.push(tag[start..at])
      at += code_mark.size
      start = at
    } else if tag[at] == '=' {
      at = tag.bytes.skip(at + 1, spaces)
      at += value_size(tag.bytes[at..])
    } else {
      at += 1
    }
  }

  parts + [tag[start..]]
}

fn value_size(rest: [u8]) -> Size {
  match rest {
    ['"' | '\'', ..] => (rest[1..].find(rest[0]) else return rest.size) + 2
    else => rest.find_in_or_end(spaces)
  }
}

// Most comments refer to nothing, but some are instructions.
fn Page.add_comment(edit self, text: Str, line: Int, depth: Int) {
  if text.trim_start().starts_with_no_case_ascii("[if") {
    @add_markup(text, line, depth + 1)  // It's for Internet Explorer.
  } else if text.starts_with("#")
      or text.starts_with("?")
      or text.trim_start().starts_with_no_case_ascii("#include") {
    @add(:text, text, line)  // It's a server-side include, or an XML style sheet.
  }

  if text.starts_with("?") { @code_comments.push(CodeComment { text: "<{text}", line }) }
}

fn element_content(tag: html.Tag) -> Content {
  if tag.foreign and tag.is_self_closing { return :other }
  match tag.name[..] {
    "style" => :style
    "script" => {
      declared = (tag.get("type") else "").lower_ascii()
      is_template = ["html", "template", "tmpl"].any(word => declared.contains(word))
      if is_template { :markup } else { :script }
    }
    "noframes" | "noembed" | "iframe" => :markup
    else => :other
  }
}

// Reads the text that comes next, up to the next tag.
fn read_text(edit tokens: html.Tokenizer) -> Text {
  var text = ""
  loop {
    var ahead = copy tokens
    match ahead.next() {
      some(:text(more)) => text.add(more)
      some(:comment(_)) => {}
      else => return text
    }

    tokens = ahead
  }
}

// What an attribute or an element holds.
type Content =
  | address
  | address_list
  | refresh
  | markup
  | style
  | script
  | expression
  | data
  | main_module
  | other

table attribute_content(name: Str) -> Content {
  "href" or "src" or "xlink:href" or "poster" or "background" or "data" => :address
  "action" or "formaction" or "cite" or "longdesc" or "lowsrc" or "manifest" => :address
  "srcset" or "imagesrcset" => :address_list
  "srcdoc"                  => :markup
  "style" or "fill" or "stroke" or "filter" or "mask" or "clip-path" or "cursor" => :style
  else                      => :other
}

// A <meta> says what its content is by another attribute.
table meta_content(purpose: Str) -> Content {
  "refresh" => :refresh
  "og:image" or "og:image:url" or "og:image:secure_url" or "og:video" or "og:audio" => :address
  "twitter:image" or "msapplication-tileimage" or "msapplication-config" => :address
  else      => :other
}

fn content_of(tag: html.Tag, attribute: Str) -> Content {
  if tag.name == "meta" and attribute == "content" {
    purpose = tag.get("http-equiv") else tag.get("property") else tag.get("name") else ""
    return meta_content(purpose.lower_ascii())
  }

  if ["on", ":", "@", "v-", "x-", "ng-", "["].any(start => attribute.starts_with(start)) {
    return :expression  // It's a handler, or an expression for a framework.
  }

  if attribute == "data-main" { return :main_module }
  if attribute.starts_with("data-") { :data } else { attribute_content(attribute) }
}

fn Page.add_tag(edit self, tag: html.Tag, line: Int, depth: Int) {
  if tag.name == "base" {
    if depth == 0 and @base is none and tag.get("href") is some(base) { @base = base }
    return
  }

  for (name, value) in tag.attributes { @add_content(content_of(tag, name), value, line, depth) }
}

fn Page.add_content(edit self, content: Content, value: Str, line: Int, depth: Int) {
  match content {
    :address => @add_address(value, line)
    :address_list => {
      for address in srcset_addresses(value) { @add(:address, address, line) }
      if has_placeholder(value) { @add(:embedded, value, line) }  // It may have spaces.
    }
    :refresh => @add(:address, refresh_address(value), line)
    :markup => @add_markup(value, line, depth + 1)
    :style => @mentions.append(css.scan(value, line))
    :script => @mentions.append(script.scan(value, line))
    :expression => {
      @mentions.append(script.scan(value, line))

      // ng-src="a.png" and ng-src="{{ name }}.png" have no quotes.
      is_template = value.contains("\{\{") or value.contains("$\{")
      @add(if is_template { :embedded } else { :text }, value, line)
    }
    :data => @add(:embedded, value, line)
    :main_module => {
      @add(:embedded, value, line)
      @add(:loader_string, value, line)
    }
    :other => if value.has('.') {
      @add(if has_placeholder(value) { :embedded } else { :text }, value, line)
    }
  }
}

fn Page.add_address(edit self, address: Str, line: Int) {
  if address.trim().cut(':') is (scheme, some(code)) and scheme.equals_no_case_ascii("javascript") {
    @mentions.append(script.scan(code.bytes.percent_decode_lenient().utf8_lossy(), line))
  } else {
    @add(:address, address, line)
  }
}

const spaces = ascii_set(" \t\r\n\u{c}")
const spaces_and_commas = ascii_set(" \t\r\n\u{c},")
const refresh_delay = ascii_set("0123456789.;, \t\r\n")
const quotes = ascii_set(`"'`)

// Reads a list such as "a.png 1x, b.png 2x". An address ends at a space, so it may have commas.
fn srcset_addresses(srcset: Str) -> List<Str> {
  var addresses = List<Str>(), rest = srcset
  loop {
    rest = rest.trim_start_chars(spaces_and_commas)
    if rest.is_empty() { return addresses }
    (address, after) = rest.cut_in(spaces)
    addresses.push(address.trim_end_chars(","))
    rest = after else ""
    if not address.ends_with(",") { rest = rest.cut(',').1 else "" }
  }
}

// Reads a value such as "5; url='next.html'". The address is empty if there's only a delay.
fn refresh_address(content: Str) -> Str {
  target = content.trim_start_chars(refresh_delay)
  (label, value) = target.cut('=')
  address = if label.trim().equals_no_case_ascii("url") { value else "" } else { target }
  address.trim().trim_chars(quotes)
}
