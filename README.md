# Orphaned Asset Finder

After years of redesigns, a website's folder is full of files that nobody dares remove. This command
finds the ones that nothing seems to use. It starts from the pages that you name, follows their
markup, styles and scripts, and lists the images, fonts and other files that it never comes to. It
changes nothing in the site's folder.

## Finding the orphans

Build it with `stet release -o out/orphans`. Then give it the site's folder and its entry pages, which
are all the pages that visitors start from, including any that nothing links to. The examples here use
the small site in example/, and you can run them in order from the top of this project.

    $ out/orphans example index.html
               Files  Bytes
    Reachable      5    486
    Uncertain      1    117
    Orphaned       5    484
    Total         11  1,087

    Removing the orphans would save 484 B, with 349 B in 3 pictures and 0 B in 0 fonts.

    Island 1: 3 files, 252 bytes
               92  2014/index.html
               43  css/2014.css
              117  img/wheat.svg

    Island 2: 2 files, 232 bytes
              116  img/sale-thumb.svg
              116  img/sale.svg

    Uncertain: 1 file, 117 bytes, because js/language.js:1 has "img/flags/….svg"
              117  img/flags/fr.svg

The report gives each file one of three verdicts:

- A file is **reachable** if an entry page, or a file that you say to keep, leads to it or to another
  size of the same picture.
- A file is **uncertain** if it might be needed, so it's left out of the savings. Usually a script's
  string might name it. In a string, … stands for a value that's only known when the script runs.
- The **orphans** are the rest. They're grouped into islands, the largest first. No reference to an
  island was found outside it, so each can be removed without the others. That changes no other
  file's verdict, with one exception: a `replace` call, as under "What it can miss", only makes
  img/home_on.gif uncertain while there's an img/home_off.gif, even an orphaned one.

Some files are **kept by custom**, which means that they're uncertain even if nothing refers to them.
They are the files that browsers, crawlers and hosts ask for by name, such as favicon.ico, robots.txt,
sitemaps, 404.html and web.config, along with hidden files such as .htaccess, and symbolic links. What
they use is uncertain too.

To learn why a file has its verdict, ask with `--why`:

    $ out/orphans example index.html --why img/loaf@2x.svg
    img/loaf@2x.svg is reachable:
      index.html is an entry page
      index.html:3 refers to css/site.css: "css/site.css"
      css/site.css:1 refers to img/loaf.svg: "../img/loaf.svg"
      img/loaf.svg is another size of img/loaf@2x.svg

The whole command line is:

    orphans FOLDER ENTRY... [--url URL] [--decisions FILE] [--list FILE] [--why FILE]...

If the site refers to itself by full addresses, or isn't at the top of its host, say where the folder
is served, as in `--url https://example.com/blog/`. Without that, the files behind such addresses are
uncertain.

The command exits with 0 whether or not there are orphans. It exits with 2 and no report for a wrong
argument, a mistake in the decisions, anything that can't be read or a list that can't be saved. It
exits with 3 if its output was lost, or the disk failed just after the list was replaced.

A site of 240,000 files and 300 MB takes 5 to 10 seconds and about 250 MB of memory, though NOTES.md
names some rare kinds that take minutes. Each text file is read whole. A log takes about four times
its size in memory, and a file of numbers up to twenty times, so move such files out of the folder
first if they have hundreds of megabytes.

## Archiving the orphans

`--list FILE` saves the orphans' paths in FILE, for another program to read. What's printed stays
the same. Since this example ends by removing files, it works on a copy of the site.

    $ mkdir -p tmp/site && cp -R example/. tmp/site
    $ out/orphans tmp/site index.html --list tmp/orphans.txt > tmp/report.txt
    $ cat tmp/orphans.txt
    ./2014/index.html
    ./css/2014.css
    ./img/wheat.svg
    ./img/sale-thumb.svg
    ./img/sale.svg

    $ tar -czf tmp/orphans.tar.gz -C tmp/site --verbatim-files-from -T tmp/orphans.txt

Without `--verbatim-files-from`, GNU tar takes a backslash in a name for an escape, and may archive
another file. Once you have the archive, this removes the orphans. **The paths start at the top of
the folder, so run it there:**

    $ (cd tmp/site && xargs -r -d '\n' rm) < tmp/orphans.txt

- The lines are in the report's order. Each is `./` and a path, byte for byte as it's on the disk.
- An orphan with a line feed in its path is left out, with a warning on standard error.
- The whole list is saved with `--why` too, and decisions count as they do for the report.
- FILE is made or replaced whole, and is empty if there are no orphans. Its folder has to exist.
- FILE has to be outside the site's folder, and can't be the decisions, a pipe or a device.
- A run that exits with 2 leaves FILE as it was, so only use the list after a run that exits with 0.

## Settling doubts

If you know what a script loads, or that a file is used from outside, say so in a UTF-8 file and
give it to `--decisions`. **Keep that file outside the folder,** since inside it's traced like any
other. **Only the last `--decisions` counts,** and any earlier one is ignored with no warning, so put
all your decisions in one file. To settle a doubt, copy what its heading has after "because", and add
what it means:

    $ cat > tmp/decisions.txt <<'END'
    # The newsletter shows these.
    keep img/sale*
    js/language.js:1 has "img/flags/….svg" means img/flags/*
    END

    $ out/orphans example index.html --decisions tmp/decisions.txt
               Files  Bytes
    Reachable      8    835
    Uncertain      0      0
    Orphaned       3    252
    Total         11  1,087

    Removing the orphans would save 252 B, with 117 B in 1 picture and 0 B in 0 fonts.

    Island 1: 3 files, 252 bytes
               92  2014/index.html
               43  css/2014.css
              117  img/wheat.svg

    $ out/orphans example index.html --decisions tmp/decisions.txt --why img/flags/fr.svg
    img/flags/fr.svg is reachable:
      index.html is an entry page
      index.html:4 refers to js/language.js: "js/language.js"
      js/language.js:1 refers to img/flags/fr.svg by tmp/decisions.txt:3: "img/flags/….svg"

| The line | What it does |
|-|-|
| `keep mail/*` | Makes those files reachable, and traces them as entries |
| `js/slides.js:2 has "….jpg" means slides/*.jpg` | Drops that guess. The script refers to those files for certain instead |
| `*.html has "header" means nothing` | Drops that guess, on any line of any of those pages |
| `js/jquery.min.js means nothing` | Drops all of that file's guesses |

Each path is a pattern for whole paths from the top of the folder, in exact case. A `*` stands for
any characters or none, slashes included. Blank lines and lines that begin with `#` are skipped.

A guess is anything that an Uncertain heading could quote after "has", even if it names no file
today. If several lines cover one, their files add up. A heading gives only one cause, so settling
it may bring up another. No decision takes away a certain reference, a picture's other sizes, a
compressed copy or map, what's kept by custom, or an include and what its addresses lead to. For an
orphan, `--why` lists the decisions that ruled out a guess at it.

In a server's code, an include is one string, alone or after `__DIR__ .` or `dirname(__FILE__) .`.
**A decision can drop any other computed include,** such as `include $root . "/inc/nav.php"`.

A line with none of these forms is a mistake, and so is a pattern after `keep` or `means` that
matches no file. But a `means` line that covers no guess, as after you edit the script, has no
effect and only gets a warning on standard error.

## What it can miss

**A script can compute a name in ways that no rule foresees, so a file that's listed as an orphan
may still be in use.** Keep a copy of what you delete. Scripts are never run. Besides the paths that
their strings spell, whole or in part, these are recognized:

| The script has | Which makes uncertain |
|-|-|
| `pic.src.replace("off.gif", "on.gif")` | img/home_on.gif, if there's an img/home_off.gif |
| `var base = "img/slide"` | img/slide1.jpg |
| `require(["gallery"], start)` | js/gallery.js |
| `require(["text!./home.html", "css!styles/main"])` | js/home.html and styles/main.css |
| `location.protocol + "//" + location.host + "/img/logo.png"` | img/logo.png |

But with a regular expression, as in `pic.src.replace(/off\.gif$/, "on.gif")`, img/home_on.gif is
still called an orphan. So is img/slide1.jpg after `var dir = "img", base = "slide"`.

A server's code isn't run either, but these are recognized in a page:

| The page has | Which makes uncertain |
|-|-|
| `<!--#include virtual="/inc/nav.html" -->` or `include "../inc/nav.php"` | what the menu's links lead to from this page, such as shop/cart.html |
| `include __DIR__ . "/../inc/nav.php"`, or the same with `dirname(__FILE__)` | the same |
| `$dir = "photos"; scandir($dir)` | all that's in photos/ |
| `<script data-main="main">` | main.js |
| `<a href="gallery.php/2019">` | gallery.php |

But a gallery that lists `"."` doesn't keep its photos. The page links in a fragment that a script
fetches aren't followed from the page that shows it. Nor are those in a file whose include is
computed, as in `include $root . "/inc/nav.php"`.

**A server's own files, such as php.ini, Global.asax or bin/App.dll, need a `keep`.** No page refers
to them, so they're listed as orphans, and removing them can stop the site.

It can't see what isn't in the folder's text: links from other sites or from mail, names that come
whole from a database, or references inside PDFs and other binary or compressed files. NOTES.md lists
the other gaps that are known, and has the detailed rules.

## What's proved, and what's tested

**It isn't proved that an orphan is unused.** The proofs start from the references that were found,
and finding them is only tested. If one is missed, a file that's in use can be in the report and the
list as an orphan.

Below, a reference is either *definite*, like a page's link to a file that's there, or a *guess*, like
a script's string. A *survivor* is a file that's reachable or uncertain. A file that a decision keeps
counts as an entry, and a guess that a decision drops doesn't count at all. These are proved:

- A file is reachable exactly when definite references lead to it from an entry. Whatever a survivor
  refers to, even by a guess, survives too. Nothing else does but the entries and the files that are
  kept by custom.
- Adding guesses makes no file reachable, and no survivor an orphan. Removing orphans changes no other
  verdict, as long as the references between the other files stay the same.
- A decision drops just the guesses that it covers, and adds definite references to what it says they
  mean. It never drops a definite reference, a compressed copy or map, or an include with what that
  leads to. The order of the `means` lines changes no verdict.
- Reachable, uncertain and orphaned files and bytes add up exactly to those that the system lists in
  the folder, and the report's lines and headings add up to those totals.
- Every orphan is in exactly one island, nothing outside an island refers to it, and the largest comes
  first. Every uncertain file is in exactly one Uncertain section.
- The chain behind an explanation is unbroken, and each step is a reference that was found.
- The list has one line for each orphan whose path has no line feed, and no other line. It's only
  saved after a check has found FILE to be outside the folder.

The compiler also checks that no code runs a program, or changes a file except to save the list.

**The rest is only tested.** Above all, that's finding the references, telling a guess from a definite
one, and deciding what each might name. It's also reading and matching the decisions, telling a
picture's sizes, picking the entries and what's kept by custom, and the text that's printed for each
line and explanation. So is writing the list, and that the check of FILE sees through links. That
check can't see that a folder is mounted in two places.

The tests use examples, real folders and a failing disk, and compare generated sites with slow models.
Those of whole sites are in src/site_tests/, with a file for each subject. To run everything, use
`stet prove --thorough` and then `stet test --thorough --scripts`.
