// Generated sites whose pages include one another, and a slow model of what that means: the same
// site with each included address pasted into the page. It uses none of the program's code.

// The entry page is the first. Only pages include others.
pub table Part | path: Str            | is_page: Bool {
  start        | "start.html"         | true
  shop         | "shop/index.shtml"   | true
  sale         | "shop/sale/a.html"   | true
  old          | "old/index.shtml"    | true
  head         | "inc/head.html"      | true
  nav          | "inc/menus/nav.html" | true
  foot         | "inc/foot.inc"       | false
  side         | "shop/side.txt"      | false
}

const empty_files: List<Text> = [
  "cart.html", "shop/cart.html", "old/cart.html", "inc/cart.html", "shop/sale/cart/index.html",
  "shop/logo.png", "inc/logo.png", "old/LOGO.png", "img/logo.png", "shop/img/b.jpg",
  "shop/files/a.zip", "old/files/b.zip", "shop/g.php", "old/g.php", "v2/index.html", "v2/cart.html",
]

pub table Link | address: Str {
  page         | "cart.html"
  bare         | "cart"
  above        | "../cart.html?id=1"
  other_case   | "CART.html"
  picture      | "logo.png"
  other_size   | "img/b-300x200.jpg"
  listed       | "files/"
  after_page   | "g.php/2019"
  template     | "img/\{\{ n }}.jpg"
  folder       | "./"
  itself       | "#top"
  from_top     | "/shop/"
  sale         | "sale/a.html"
}

// The ways to include a file. `inert` only names it.
pub table Way | before: Str                                 | after: Str {
  virtual     | `<!--#include virtual="`                    | `" -->`
  file        | "<!-- #INCLUDE FILE = '"                    | "'-->"
  include     | `<?php include "`                           | `"; ?>`
  once        | "<?php if ($a > 1) Include_Once('"          | "') ?>"
  require     | "<?php # it's\n@require /* a */ '"          | "'; ?>"
  called      | `<?php $a->b(); require_once("`             | `"); ?>`
  directive   | `<%@ include file="`                        | `" %>`
  own_folder  | `<?php include __DIR__ . "/`                | `"; ?>`
  own_file    | "<?php require_once(dirname( __FILE__ ).'/" | "') ?>"
  inert       | `<?php /* include */ f("`                   | `"); ?>`
}

pub data Include { from: Part, to: Part, way: Way, is_relative: Bool }

pub data MenuSite {
  linked: [Part; 2],  // from the entry page
  based: Part,        // has a <base>, if nothing includes it
  includes: [Include; 5],
  links: [(Part, Link); 8],
  absent: [u8; 5],
}

fn Include.source(self, way: Way) -> Text {
  is_relative = @is_relative or @way is :own_folder | :own_file
  start = if is_relative { "../".repeat(@from.path.count("/")) } else { "/" }
  "{way.before}{start}{@to.path}{way.after}\n"
}

fn MenuSite.own_links(self, part: Part) -> Text {
  @links
    .filter(((holder, _)) => holder == part)
    .map(((_, link)) => "<a href='{link.address}'>")
    .join("")
}

// Goes over every include again and again, until nothing more can have been missed.
fn MenuSite.included_by(self, page: Part) -> List<Part> {
  var found: List<Part> = [page]
  for _ in Part.all {
    for each in @includes {
      if found.has(each.from) and each.from.is_page and each.way != :inert {
        found.push_unique(each.to)
      }
    }
  }

  found[1..]
}

// Each file's path and contents. If `is_pasted`, no include is left.
pub fn MenuSite.files(self, is_pasted: Bool) -> List<(Text, Text)> {
  var files = List<(Text, Text)>()
  for part in Part.all {
    var text = @own_links(part)
    if part == @based and not @includes.any(each => each.to == part) {
      text.add("<base href=/v2/>")
    }

    if part == :start {
      text.add(@linked.map(page => "<a href='/{page.path}'>").join(""))
    }

    for each in @includes {
      if each.from == part and part.is_page {
        text.add(each.source(if is_pasted { :inert } else { each.way }))
      }
    }

    if is_pasted {
      text.add(@included_by(part).map(other => @own_links(other)).join(""))
    }

    files.push((part.path, text))
  }

  for at, path in empty_files {
    if not @absent.any(number => Int(number) % empty_files.size == at) { files.push((path, "")) }
  }

  files
}

// The same site, where every include only names its file.
pub fn MenuSite.without_includes(self) -> MenuSite {
  var site = self
  for edit each in site.includes { each.way = :inert }
  site
}
