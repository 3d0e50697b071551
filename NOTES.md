# Notes

## Open questions about the spec
None.

## Rules that must always hold
In these, a file "uses" those that it refers to, or might name or lead to by the other rules. A guess
that a decision drops names nothing, and what a decision puts in its place is a reference like any
other.

1. A file that I keep, or that a surviving file uses, is never called an orphan or counted in the
   savings. If it takes a guess to get there, the file is uncertain.
2. A file that only orphans use is an orphan too. So an orphaned script keeps nothing alive, and nor
   does an orphaned page, even if it includes a menu that's in use.
3. Reachable, uncertain and orphaned bytes add up exactly to the folder's total.
4. Every orphan is in one island, no file outside an island uses it, and the largest comes first.
   With the same decisions, removing an island changes no other verdict, unless the island has the
   first file of a `replace` pair.
5. For any file that survives, I can be shown a true chain of references that leads to it.
6. Nothing in my folder is ever changed.
7. A guess only adds doubt. More strings in a script never make a file reachable, nor turn a
   survivor into an orphan. The exceptions are a string that a decision covers, one that a server may
   take for the start or the end of its code, such as `<%`, and one that a browser may take for
   markup, such as `</script>` in a page's own script or a tag in a server's code.
8. A decision drops only the guesses that it covers, and the order of the decisions changes no
   verdict. None takes away a certain reference, a picture's other sizes, a compressed copy or map,
   what's kept by custom, or an include and what its addresses lead to.
9. The list names no survivor, and has every orphan exactly once, unless I was warned about it.

## Other rules
These add to SPEC.md and README.md.

**Files**
- A file's bytes are its length. Hidden files count, each hard link counts, and folders count as 0.
- An entry or a `--why` file is named from the top of the folder, or with the folder's name in
  front. A folder stands for its index page. If an entry could mean several files, all are entries.
- src/customs.stet has the names that are kept by custom. Apart from web.config, those only count at
  the top of the folder. A .DS_Store isn't kept, though it's hidden. What's in .git, .svn and .hg is
  counted but never read.
- A symbolic link counts its own bytes and refers to its target. A link to a folder makes all of
  that folder uncertain. One that leaves the site isn't followed, and the report warns of it.
- a.css.gz, a.css.br, a.css.map and a.jpg.webp are uncertain if their original survives.
- An island may refer to a file that's still in use, as an old page links to the home page. That
  doesn't join it to anything.
- Islands of the same size are in the order of their first paths.

**References**
- Comments refer to nothing, apart from conditional comments and server-side includes. Nor does the
  text that a page shows.
- A file with any UTF-8 in it is read as UTF-8. It's also read in the encoding that it declares,
  or else as Windows-1252 if it isn't all UTF-8.
- Every `url()` in a style sheet counts, whether or not its rule applies to any page.
- `about` and `about/` lead to about.html or to the folder's index page, and to all that exist.
- An address that leads to no file, or to another host, makes uncertain what it might mean: the same
  path in another case or without its first folders, another size of the picture, the files in a
  folder with no index page, or, unless it's a page, any file whose path ends that way. On another
  host, or without its first folders, only an address that ends with a slash keeps a whole folder.
- Such an address might also mean a server's page whose path and a slash begin its own, as with
  `gallery.php/2019`. If that page isn't there, it might be in another case or without its first
  folders. A server's page goes by its extension (src/formats.stet), so about.html is never one.
- JSON, manifests, handlers, `data-` attributes, addresses with placeholders and the code in PHP or
  ASP pages are read as a script's strings. So is any attribute with a placeholder and a dot in it.
  Other attributes, and any other text file, make uncertain only the files that they name in full.
  Such a name may have spaces, punctuation or `&amp;` in it. Full addresses in a text file are
  followed.
- Each string inside a `data-` attribute is a script's string too, with its escapes decoded, if the
  attribute is JSON or has a backslash. The report quotes the attribute, unless it has a placeholder.
- Code between `<?php` and `?>`, or `<%` and `%>`, counts in any page, whatever its extension. A
  server's page, or a page with an unknown extension, is searched as a text file too, so even its
  comments can make a file uncertain.
- In that code, no `#` comment hides the strings after it, and nor does any string or comment of
  PHP's. A heredoc or a string of several lines is one string, and its later lines are read as code
  too. The strings in a `#` comment may count as well.
- Code between `<?` and `?>`, or `<%` and `%>`, hides none of a tag's other attributes, even in a
  template. If there's code between two attributes of one name, both count. `<?xml` isn't code.
- A file that a script names in full is uncertain, since nothing shows that the string is used as an
  address. Only an `import` or a decision makes a file reachable from a script.
- A string might name any file whose path ends with it, in any case, with or without an extension.
  Strings that are added together are read as one.
- If that names nothing, its first folders are left out, one by one, until the rest names a file
  from the top of the site. So `"/blog/" + name + ".png"` makes every PNG uncertain, unless a folder
  called blog has one. That isn't done for a relative string such as `text/css`, with no file name.
- If a string that isn't relative only names files deeper in the site, such as a backup's, its first
  folders are left out too, but not the last one before an unknown. With `--url /blog/`, a string
  that starts with `/blog/` always names what's served there as well.
- A string that begins with an unknown and two slashes, as `location.protocol + "//"` does, also
  names all that it would if it began with `https://`.
- A string such as `img/`, `icon-`, `_on` or `.png` is taken for part of a path, so `name + ".png"`
  makes every PNG uncertain. A plain word names a file only if it's the whole string, and never
  names a style sheet or a page called index.
- A plain word that's given to `require`, `requirejs` or `define`, alone or in a list, might name a
  script of that name in any folder and in any case. So might one in `data-main`. Elsewhere it names
  no .js file, unless that's the index.js of a folder with that name.
- In any string that's given to them, what follows a `!` might name any file whose path ends that
  way, with or without an extension, even a style sheet. That's up to the next `!` or to the end, and
  without a first `./` or `../`. The report quotes the whole string, however long it is.
- A string that ends with a folder's name, a slash and the start of a name with no dot in it, such
  as `../img/slide`, might also name each file whose name starts that way, in any case, directly in
  any folder called img. If a sum goes on to give the name's ending, the file needs that too.
- A call of `replace` or `replaceAll` whose first two arguments are plain strings might name any
  file whose path is another file's, with the second string put for the first at any one place, in
  any case. The other file has to be in the folder, but needn't be in use. An empty first string
  names nothing. The report and `--why` quote the second string, or the first if the second is empty.
- Those last four rules apply to all that's read as a script's strings, and to any JSON or code
  inside a `data-` attribute or an address with placeholders.
- If a page's server code calls `scandir`, `opendir`, `glob` or `DirectoryIterator`, in any case and
  not in a comment, each plain word among that code's strings might also name what it would with a
  slash after it. It's quoted as it's written. A phrase such as `"my photos"` only names a folder
  with that whole name. A text file with an unknown extension is a page here if it starts with `<`.

**Includes**
- A page includes a file by `#include`, wherever that is in the page, or by `include` or `require`
  (with or without `_once`, in any case) in its server code. A text file with an unknown extension
  is a page here if it starts with `<`.
- One plain string after `__DIR__ .` or `dirname(__FILE__) .` is an include of that path from the
  folder of the file that has it, or of a link's target. It isn't plain if it has a variable in it.
  A string that stands alone is an include even then, as in `include "$root/inc/nav.php"`.
- Each relative address in that file, and in what it includes in turn, might also lead where it would
  if it stood in the page, or mean what it might there. A `<base>` in the page or in any of those
  files may apply to it. An included text file is read as a page for this, whatever its extension.
- That's the including page's reference, and is never certain. The report quotes the page's include,
  and in a server's code just its string. That heading goes before any other that the page could
  give the file. `--why` also names the file that has the address.
- An include in an included file is looked for beside that file, and beside the page unless it's
  from its own folder.
- An include that leads to no file might mean any that its name might as a script's string. Those
  are kept, but their addresses are only followed from the page if there are at most 16 of them.

**Families**
- A family is kept or orphaned whole, even if only orphans name one of its sizes.
- Pictures are a family if they have one format, and their paths differ only in case and in sizes:
  `@2x`, `-300x200`, `-640w`, `-48px`, a word such as `thumb` or `large`, a folder with such a name,
  or a usual width such as `-640`. So IMG_1024.jpg and IMG_1280.jpg are taken for a family, and
  slide-1.jpg and slide-2.jpg aren't.

**Decisions**
- FILE may begin with a byte order mark, and its lines may end with LF, CR LF or CR. One that isn't
  UTF-8 can't be read. Only the first mistake that's found is reported.
- A line's words have one space between them. Its quote runs from the first ` has "` to the last
  `" means `. A line such as `keep fit.js means nothing`, which has two forms, is a `keep` if that
  matches a file.
- The form with no quote has no line number. So `a.js:2 means nothing` is about a file called
  a.js:2, and only gets a warning.
- A quote is compared with what a heading would print: a part of a string of over 80 bytes, and
  U+FFFD for a tab or a line break. A `*` in it stands for itself.
- A string that could name no file on any site, such as `dir + "/" + name`, isn't a guess. Nor is an
  address that leads to a file. One that doesn't is, and all that it might mean is dropped with it,
  even another size of its picture. A link to a folder has a guess with no line number.
- The guesses of a file that's kept by custom can be dropped like any other file's.
- A line that covers an include adds its files, though the include stays.
- An included file's address that isn't relative and leads to no file, such as `/IMG/a.png`, is that
  file's own guess, which can be dropped. What a relative one might mean always stays.
- A file's first guess, in `--why`, is the one on its lowest line. Any file whose guess was dropped
  is listed as ruled out, even an orphan or the file that was asked about.

**The list**
- If FILE is a link, the file that it leads to is saved, and that's the one that has to be outside
  the folder. /dev/null and /dev/stdout are refused like any other device.
- The list is saved before the report is printed, so the new one is there after any exit with 3. If
  the disk fails just after the save, there's no report, since a power loss could bring the old list
  back.

## Known limits
**Missed references.** Each leaves a file that may be in use among the orphans. README.md has more.
- A `replaceAll` that changes several places in one path.
- A plain word in a sum, as in `dir + "logo" + ext` or `"slide" + n + ext`.
- A module's name that isn't given to a loader's call or to `data-main`, as in
  `require.config({paths: {g: "gallery"}})`, and gallery.min.js for `require("gallery")`.
- What only some servers answer: about.shtml for `about`, a.jpg for a script's `"a-300x200.jpg"`,
  gallery.php for a script's `"gallery.php/2019"`, and the top index page for `/blog` with
  `--url /blog/`, or for `/blog/` without it.
- A page's own addresses, if its `<base>` is in a file that it includes.
- A source map that isn't beside its script, since only a comment names it.
- A script, a style sheet or an included menu in Shift_JIS or another old encoding that only its page
  declares. So too an XML file or a page with no extension, even if it declares its own.
- The links and computed names in a page with a less usual extension, such as .php5, .shtm, .ascx,
  .master or none, unless it starts with `<html` or a doctype.
- The computed names in a script or a style sheet with another extension, such as slides.php,
  slides.js.download, style.php or an included footer.ssi.
- ASP.NET's `~/` before a computed name or a folder, as in `"~/photos/" + id + ".jpg"`.
- A path that's escaped twice, as in `JSON.parse('…')` or a webpack `eval` build.
- A tag with double quotes inside a value's own, in `<!--#echo var="root" -->` or
  `{% static "img/a.png" %}`.
- The strings after a VBScript comment that has a second `'` and then `/*`, or on the last line of
  a string of several lines between `<%` and `%>`.
- The rest of an XHTML page after a `<textarea/>`, `<script/>` or the like with a server's code in it.
- The placeholders `%1$s`, `%u`, ColdFusion's `#id#` and XSLT's `{@id}`.
- A host with no scheme or slashes, as in `"www.example.com/photos/" + n + ".jpg"` or
  `host + ":" + port + "/img/a.png"`.
- `glob("$album/*.jpg")`, and `new RecursiveDirectoryIterator("photos")`.
- JSX such as `<Icon n={n} /> <img src="img/a.png" />`, on one line.
- A folder in another attribute, as in `<option value="about/">`, and `@import "base"` in a .less file.
- A server's rules, such as `RewriteRule`, `Redirect` and `ErrorDocument` in .htaccess, unless they
  name a file in full.
- WEB-INF/web.xml, 404.php, 403.html and app-ads.txt, like the server's own files that README.md
  names. So too a.webp, which a server may send for a.jpg.
- index.asp and index.cfm for `/`, and shop/index.asp for `https://example.com/shop` without `--url`.
  So too shop/Default.aspx or shop/index.asp for `shop/`, if there's also a shop.html.
- `../img/a.png` in a page that's reached by a link such as `latest -> v/2`, if it leads to a file
  from the link's target too.

**Others**
- Unless it's for an include, a heading for PHP code may quote its block from the start, as in
  `?php include $root . "/inc/nav.php"; ?`. That stays, since decisions may quote it.
- A run that saves a list doesn't warn of the limits above. With `--why`, it doesn't warn of a link
  that leaves the site either, since that's in the report.
- `--list site/robots.txt` replaces what the site serves there, if that's a link to a file outside.
- Time and memory grow with pages times pictures, if each page has its own computed address that
  might name them all: 12,000 pages and 60,000 pictures took 2 minutes and 5.5 GB. Includes that all
  lead to each other are slow too: 6,000 took 65 s and 3.7 GB. And 500 decisions that covered 2.4
  million guesses took 750 MB.
