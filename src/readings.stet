// Says which readings each kind of file gets, and runs them. No one reading finds all that's in a
// page with a server's code, so such a page gets several, and what they find is added up.
import ./code_blocks
import ./css
import ./encodings
import ./formats { Format }
import ./mention { Include }
import ./page { Page }
import ./plain_text
import ./script
import ./server_code
import ./ssi
import ./unknowns { code_mark }

// Each comment says what only that reading finds.
type Reading =
  | style               // a style sheet's addresses
  | script              // a script's strings and imports
  | plain_text          // the names that any line spells in full, and full addresses to follow
  | names_in_text       // just those names, which in a page may be in a comment or a heredoc
  | markup              // what the tags refer to, even those that a server's code prints
  | markup_around_code  // the attributes that a quote or a > in the code hides from `markup`
  | code_as_scripts     // the strings in a template's JavaScript, and those after a stray quote
  | code_strings        // the strings after a # comment, a heredoc or a string of several lines
  | listed_folders      // the plain words in code that lists a folder
  | code_includes       // the includes in the code
  | comment_includes    // those after a bare <? in a plain page, or escaped in a frame's markup
  | ssi_includes        // each #include, even in a title or a script

// What a file is taken for, by its format and its text.
type Source =
  | style_sheet
  | script
  | text
  | tagged_text  // its language isn't known, but it may be a page that begins with its code
  | plain_page
  | short_tag_page  // it has a <? that may be code, or may be XML's
  | page_with_code  // a server can be set up to run an .html file, and templates have <% %>
  | server_page

// The order counts, since a heading quotes the first mention that names a file.
table readings_of(source: Source) -> List<Reading> {
  :style_sheet    => [:style]
  :script         => [:script]
  :text           => [:plain_text]
  :tagged_text    => [:plain_text, :listed_folders, :code_includes, :ssi_includes]
  :plain_page     => [:markup, :comment_includes, :ssi_includes]
  :short_tag_page => [:markup, :comment_includes, :markup_around_code, :ssi_includes]
  :page_with_code => markup_and_code
  :server_page    => markup_and_code + [:names_in_text]
}

const markup_and_code: List<Reading> = [
  :markup,
  :comment_includes,
  :code_as_scripts,
  :code_strings,
  :markup_around_code,
  :listed_folders,
  :code_includes,
  :ssi_includes,
]

// Returns what the file mentions, for each encoding that it might be read in.
pub fn scan(format: Format, contents: [u8]) -> List<Page> {
  encodings.texts_of(format, contents).map(text => match format {
    :markup => read_as(page_source(text), text)
    :xhtml => {
      html = page.as_html(text)
      read_as(page_source(html), html)
    }
    :server_page => read_as(:server_page, text)
    :style => read_as(:style_sheet, text)
    :script => read_as(:script, text)
    :unknown => read_as(unknown_source(text), text)
    :picture | :font => Page {}
  })
}

// Whatever its name, a file that's put into a page is part of a page.
pub fn scan_included(format: Format, contents: [u8]) -> List<Page> {
  scan(if format == :unknown { :server_page } else { format }, contents)
}

fn page_source(text: Str) -> Source {
  if code_blocks.has_sure_opener(text) { return :page_with_code }
  if code_blocks.has_php_opener(text) { :short_tag_page } else { :plain_page }
}

// A page may have been saved with no extension, or be a template in a language that isn't known
// here.
fn unknown_source(text: Str) -> Source {
  start = text.trim_start()
  if ["<!doctype html", "<html"].any(opener => start.starts_with_no_case_ascii(opener)) {
    return :server_page
  }

  if start.starts_with("<") { :tagged_text } else { :text }
}

fn read_as(source: Source, text: Str) -> Page {
  var found = Page {}
  for reading in readings_of(source) {
    match reading {
      :style => found.mentions = css.scan(text, 1)
      :script => found.mentions = script.scan(text, 1)
      :plain_text => found.mentions = plain_text.scan(text)
      :markup => found = page.scan(text)

      // The rest add to one of those.
      :names_in_text =>
        found.mentions.append(plain_text.scan(text).filter(mention => mention.kind == :text))
      :markup_around_code => add_markup_around_code(edit found, text)
      :code_as_scripts => found.mentions.append(server_code.as_scripts(text))
      :code_strings => found.add_new(server_code.strings(text))
      :listed_folders => found.mentions.append(server_code.listed_folders(text))
      :code_includes => found.includes.append(server_code.includes(text))
      :comment_includes => add_comment_includes(edit found)
      :ssi_includes => found.includes.append(ssi.includes(text))
    }
  }

  found
}

fn add_markup_around_code(edit found: Page, text: Str) {
  markup = code_blocks.replace_blocks(text, code_mark)
  if markup == text { return }
  around = page.scan(markup)
  found.add_new(around.mentions)
  if found.base is none and around.base is some(base) and not base.contains(code_mark) {
    found.base = base
  }
}

fn add_comment_includes(edit found: Page) {
  for comment in found.code_comments {
    for each in server_code.includes(comment.text) {
      found.includes.push(Include { ..each, line: comment.line + each.line - 1 })
    }
  }
}
