// Generated sites that are full of guesses: their names repeat from folder to folder, and most of
// their addresses are wrong. There's no model of them. Tests compare one with a changed copy.

pub table Item | path: Str {
  start        | "start.html"
  error_page   | "404.html"
  app          | "app.js"
  module       | "lib/b.js"
  blog         | "blog/index.html"
  server_page  | "blog/b.php"
  top_a        | "a.png"
  a            | "img/a.png"
  large_a      | "img/a@2x.png"
  converted_a  | "img/a.png.webp"
  b            | "img/b.gif"
  accented     | "img/café.png"
  blog_a       | "blog/img/a.png"
  old_c        | "old/blog/img/c.png"
  off          | "nav/home_off.gif"
  on           | "nav/home_on.gif"
}

// The files that can have code in them.
pub table Holder | item: Item   | before: Str | after: Str {
  start          | :start       | "<script>"  | "</script>"
  error_page     | :error_page  | "<script>"  | "</script>"
  blog           | :blog        | "<script>"  | "</script>"
  app            | :app         | ""          | ""
  module         | :module      | ""          | ""
  server_page    | :server_page | "<?php "    | " ?>"
}

pub table Lead | text: Str {
  nothing      | ""
  top          | "/"
  parent       | "../"
  blog         | "/blog/"
  img          | "/img/"
  old          | "old/blog/"
  host         | "https://example.com/blog/"
}

// What's written of a file's path.
pub type Part = whole | name | capitals | folder | stem | extension | continued

pub data Name { lead: Lead, item: Item, part: Part }

fn Name.text(self, unknown: Str) -> Text {
  path = @item.path
  (stem, extension) = path.cut_last('.')
  @lead.text + match @part {
    :whole => Text(path)
    :name => Text(path.cut_last('/').1 else path)
    :capitals => path.upper_ascii()
    :folder => "{path.cut_last('/').0}/"
    :stem => Text(stem)
    :continued => "{path}/2019"
    :extension => "{unknown}.{extension else ""}"
  }
}

// Strings that name nothing, but that a scanner could lose its place in.
pub table Awkward | source: Str {
  quotes          | `"it's", '"', '\''`
  backslash       | `'\\'`
  comment         | `'/*', '//'`
  bracket         | `')', '${', '/'`
  declaration     | `'<?xml version="1.0"?>'`
}

pub type Code =
  | string(Name)
  | module_name
  | rollover
  | awkward(Awkward)
  | latin_1
  | listing
  | include(Name)

fn Code.source(self) -> List<u8> {
  text = match self {
    :string(name) => "f('{name.text("' + n + '")}');"
    :module_name => "require(['b']);"
    :rollover => "p.replace('off.gif', 'on.gif');"
    :listing => "scandir('nav');"
    :include(name) => "include('{name.text("' + n + '")}');"
    :awkward(strings) => "f({strings.source});"
    :latin_1 => return concat(["f('", [0xa9], "');"])
  }

  copy text.bytes
}

pub data Statement { holder: Holder, code: Code }
pub data Address { holder: Holder, name: Name, is_included: Bool = false }

fn Address.source(self) -> Text {
  text = @name.text("\{\{ n }}")
  if @holder.before == "" { return "import '{text}';" }
  if @is_included { "<!--#include virtual='{text}' -->" } else { "<a href='{text}'></a>" }
}

type Addresses = List<Address> where it.size <= 10

// The entry page is start.html, which is never absent.
pub data MessySite { addresses: Addresses, statements: List<Statement>, absent: [Item; 4] }

pub fn MessySite.items(self) -> List<Item> {
  Item.all.filter(item => item == :start or not @absent.has(item))
}

pub fn MessySite.contents(self, item: Item) -> List<u8> {
  holder = Holder.all.first_where(holder => holder.item == item) else return []
  code = @statements.filter(each => each.holder == holder).map(each => each.code.source())
  addresses =
    @addresses.filter(address => address.holder == holder).map(address => address.source())
  concat([holder.before, code.join("\n"), holder.after, "\n", addresses.join("\n")])
}

// A decision about a messy site. `like` picks one of the site's own strings or addresses to quote.
pub type Ruling = keep(Item) | means_nothing(Holder) | means(like: u8, right: Item?)

// Leaves out a line that names an absent file, which would be a mistake.
pub fn MessySite.line_for(self, ruling: Ruling) -> Text {
  match ruling {
    :keep(item) | :means(_, some(item)) if not @items().has(item) => ""
    :keep(item) => "keep {item.path}"
    :means_nothing(holder) => "{holder.item.path} means nothing"
    :means(like, right) => {
      quotes = @statements.map(each => each.code.quote())
        + @addresses.map(address => address.name.text("\{\{ n }}"))
        + ["2019"]
      "* has \"{quotes[Int(like) % quotes.size]}\" means {right?.path else "nothing"}"
    }
  }
}

fn Code.quote(self) -> Text {
  match self {
    :string(name) | :include(name) => name.text("…")
    :module_name => "b"
    :rollover => "on.gif"
    :listing => "nav"
    :awkward(_) | :latin_1 => "it's"
  }
}
