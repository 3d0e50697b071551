# Orphaned Asset Finder

Traces a website's pages, styles and scripts outward from its entry pages, and lists the images,
fonts and other files that nothing reachable uses. It changes nothing in the site's folder.

Build it with `stet release -o out/orphans`. Then:

    orphans FOLDER ENTRY... [--url URL] [--decisions FILE] [--list FILE] [--why FILE]...

Name every page that visitors start from, including any that nothing links to. If the site refers
to itself by full addresses, or isn't at the top of its host, say where the folder is served, as in
`--url https://example.com/blog/`. Without that, the files behind such addresses are uncertain.

    $ out/orphans example index.html
               Files  Bytes
    Reachable      5    486
    Uncertain      1    117
    Orphaned       5    484
    Total         11  1,087

    Removing the orphans would save 484 B, with 349 B in 3 pictures and 0 B in 0 fonts.

    Island 1: 3 files, 252 bytes
               92  2014/index.html
               43  css/2014.css
              117  img/wheat.svg

    Island 2: 2 files, 232 bytes
              116  img/sale-thumb.svg
              116  img/sale.svg

    Uncertain: 1 file, 117 bytes, because js/language.js:1 has "img/flags/….svg"
              117  img/flags/fr.svg

- A **reachable** file is one that an entry page or a file that you keep leads to, or another size
  of a picture that it does.
- An **uncertain** file might be needed, usually because a script's string might name it. It's left
  out of the savings. In a string, … stands for a value that's only known when the script runs.
- The **orphans** are the rest. They're grouped into islands, the largest first. No reference to an
  island was found outside it, so each can be removed without the others. That changes no other
  file's verdict, with one exception: a `replace` call, as in the table below, only makes
  img/home_on.gif uncertain while there's an img/home_off.gif, even an orphaned one.

`--why` explains any file's verdict:

    $ out/orphans example index.html --why img/loaf@2x.svg
    img/loaf@2x.svg is reachable:
      index.html is an entry page
      index.html:3 refers to css/site.css: "css/site.css"
      css/site.css:1 refers to img/loaf.svg: "../img/loaf.svg"
      img/loaf.svg is another size of img/loaf@2x.svg

It exits with 0 whether or not there are orphans, with 2 and no report for a wrong argument, a
mistake in the decisions, anything that can't be read or a list that can't be saved, and with 3 if
its output was lost, or the disk failed just after the list was replaced.

Each text file is read whole, whatever its size. A log takes about four times its size in memory, and
a file of numbers up to twenty times: a 200 MB log took 750 MB, and a 199 MB CSV of numbers 2.4 GB.
So move such files out of the folder first if they have hundreds of megabytes.

## Archiving the orphans

`--list FILE` saves the orphans' paths in FILE, for another program to read. What's printed stays
the same.

    $ out/orphans example index.html --list orphans.txt > report.txt
    $ cat orphans.txt
    ./2014/index.html
    ./css/2014.css
    ./img/wheat.svg
    ./img/sale-thumb.svg
    ./img/sale.svg

    $ tar -czf orphans.tar.gz -C example --verbatim-files-from -T orphans.txt

Without `--verbatim-files-from`, GNU tar takes a backslash in a name for an escape, and may archive
another file. Once you have the archive, this removes the orphans. **The paths start at the top of
the folder, so run it there:**

    $ (cd example && xargs -r -d '\n' rm) < orphans.txt

- The lines are in the report's order. Each is `./` and a path, byte for byte as it's on the disk.
- An orphan with a line feed in its path is left out, with a warning on standard error.
- The whole list is saved with `--why` too, and decisions count as they do for the report.
- FILE is made or replaced whole, and is empty if there are no orphans. Its folder has to exist.
- FILE has to be outside the site's folder, and can't be the decisions, a pipe or a device.
- A run that exits with 2 leaves FILE as it was, so only use the list after a run that exits with 0.

## Settling doubts

If you know what a script loads, or that a file is used from outside, say so in a UTF-8 file and
give it to `--decisions`. **Keep that file outside the folder,** since inside it's traced like any
other. **Only the last `--decisions` counts,** and any earlier one is ignored with no warning, so put
all your decisions in one file. To settle a doubt, copy what its heading has after "because", and add
what it means:

    $ cat decisions.txt
    # The newsletter shows these.
    keep img/sale*
    js/language.js:1 has "img/flags/….svg" means img/flags/*

    $ out/orphans example index.html --decisions decisions.txt
               Files  Bytes
    Reachable      8    835
    Uncertain      0      0
    Orphaned       3    252
    Total         11  1,087

    Removing the orphans would save 252 B, with 117 B in 1 picture and 0 B in 0 fonts.

    Island 1: 3 files, 252 bytes
               92  2014/index.html
               43  css/2014.css
              117  img/wheat.svg

    $ out/orphans example index.html --decisions decisions.txt --why img/flags/fr.svg
    img/flags/fr.svg is reachable:
      index.html is an entry page
      index.html:4 refers to js/language.js: "js/language.js"
      js/language.js:1 refers to img/flags/fr.svg by decisions.txt:3: "img/flags/….svg"

| The line | What it does |
|-|-|
| `keep mail/*` | Makes those files reachable, and traces them as entries |
| `js/slides.js:2 has "….jpg" means slides/*.jpg` | Drops that guess. The script refers to those files for certain instead |
| `*.html has "header" means nothing` | Drops that guess, on any line of any of those pages |
| `js/jquery.min.js means nothing` | Drops all of that file's guesses |

Each path is a pattern for whole paths from the top of the folder, in exact case. A `*` stands for
any characters or none, slashes included. Blank lines and lines that begin with `#` are skipped.

A guess is anything that an Uncertain heading could quote after "has", even if it names no file
today. If several lines cover one, their files add up. A heading gives only one cause, so settling
it may bring up another. No decision takes away a certain reference, a picture's other sizes, a
compressed copy or map, what's kept by custom, or an include and what its addresses lead to. For an
orphan, `--why` lists the decisions that ruled out a guess at it.

In a server's code, an include is one string, alone or after `__DIR__ .` or `dirname(__FILE__) .`.
**A decision can drop any other computed include,** such as `include $root . "/inc/nav.php"`.

A line with none of these forms is a mistake, and so is a pattern after `keep` or `means` that
matches no file. But a `means` line that covers no guess, as after you edit the script, has no
effect and only gets a warning on standard error.

## What it can miss

**A script can compute a name in ways that no rule foresees, so a file that's listed as an orphan
may still be in use.** Keep a copy of what you delete. Scripts are never run. Besides the paths that
their strings spell, whole or in part, these are recognized:

| The script has | Which makes uncertain |
|-|-|
| `pic.src.replace("off.gif", "on.gif")` | img/home_on.gif, if there's an img/home_off.gif |
| `var base = "img/slide"` | img/slide1.jpg |
| `require(["gallery"], start)` | js/gallery.js |
| `require(["text!./home.html", "css!styles/main"])` | js/home.html and styles/main.css |
| `location.protocol + "//" + location.host + "/img/logo.png"` | img/logo.png |

But with a regular expression, as in `pic.src.replace(/off\.gif$/, "on.gif")`, img/home_on.gif is
still called an orphan. So is img/slide1.jpg after `var dir = "img", base = "slide"`.

A server's code isn't run either, but these are recognized in a page:

| The page has | Which makes uncertain |
|-|-|
| `<!--#include virtual="/inc/nav.html" -->` or `include "../inc/nav.php"` | what the menu's links lead to from this page, such as shop/cart.html |
| `include __DIR__ . "/../inc/nav.php"`, or the same with `dirname(__FILE__)` | the same |
| `$dir = "photos"; scandir($dir)` | all that's in photos/ |
| `<script data-main="main">` | main.js |
| `<a href="gallery.php/2019">` | gallery.php |

But a gallery that lists `"."` doesn't keep its photos. The page links in a fragment that a script
fetches aren't followed from the page that shows it. Nor are those in a file whose include is
computed, as in `include $root . "/inc/nav.php"`.

**A server's own files, such as php.ini, Global.asax or bin/App.dll, need a `keep`.** No page refers
to them, so they're listed as orphans, and removing them can stop the site.

It can't see what isn't in the folder's text: links from other sites or from mail, names that come
whole from a database, or references inside PDFs and other binary or compressed files. NOTES.md lists
the other gaps that are known, and has the detailed rules.

## What's proved, and what's tested

**It isn't proved that an orphan is unused.** The proofs start from the references that were found,
and finding them is only tested. If one is missed, a file that's in use can be in the report and the
list as an orphan. NOTES.md's known limits are cases where that happens.

Below, a reference is either *definite*, like a page's link to a file that's there, or a *guess*, like
a script's string. A *survivor* is a file that's reachable or uncertain.

**The files.** It's proved that the files that are traced are those in the system's listing of
FOLDER, each once and with its size. That the listing has all that's on the disk is only tested.

**The verdicts.** These are proved for any set of files and references between them. A file that a
decision keeps counts as an entry, and a guess that a decision drops doesn't count at all.

- Whatever a survivor refers to, even by a guess, survives too. Nothing else does but the entries and
  the files that are kept by custom. So a file that only orphans refer to is an orphan.
- A file is reachable exactly when definite references lead to it from an entry.
- Adding guesses makes no file reachable, and no survivor an orphan.
- A script's string adds only guesses, unless it's an `import`'s address or a decision covers it. The
  same goes for a page's include, and for a word that's taken for a module or a folder. Telling a
  string from an address is only tested. So is that one string doesn't hide another, and that an
  address such as `gallery.php/2019` adds only a guess.
- Removing orphans changes no other verdict, as long as the references between the other files stay
  the same. That they do, apart from a `replace` pair, is only tested.
- The chain behind an explanation is unbroken, and each step is a reference that was found. A
  reachable file's chain starts at an entry and has no guess in it. The text of `--why` is only
  tested.

**The decisions.** These are proved for any set of references and `means` lines:

- A guess is dropped exactly when a line covers it, with two exceptions that always stay: a file's
  compressed copy or map, and a page's include with what that leads to.
- A definite reference is never dropped.
- A file with a covered guess gets a definite reference to all that the covering lines mean, and
  nothing else is added.
- The order of those lines changes no verdict.
- The verdicts come from the references as those lines leave them, and each file that a `keep` line
  was found to match is an entry.

Reading the lines, matching their patterns and quotes, and the mistakes and warnings are only
tested. So is finding the guesses that name no file, and what an include still leads to when the
included file's own guesses are dropped.

**The report.** If it prints one and exits with 0, these are proved too:

- Reachable, uncertain and orphaned files and bytes add up exactly to the total, and each row counts
  just the files with that verdict.
- Every orphan is in exactly one island, and nothing outside an island refers to it. No island could
  be divided without cutting a reference between two of its files.
- Every uncertain file is in exactly one Uncertain section. It has a line of its own, or is counted
  in the line of a hidden folder that it's in.
- Each line has its files' true size, the lines add up to their heading, and the headings add up to
  the table's row. The islands are in order of size, and so are the Uncertain sections.
- After the summary at the top, the output is all of those headings and lines, and nothing else.

That stops short of the last step, which turns a row, a heading or a line into text. That it prints
the right name and number in the right place is only tested. So are the sentence on savings, the
warning about links, and the cause that a heading gives.

**The list.** These are proved of the list, up to the moment when it's written to the disk:

- It comes from the same verdicts as the report or `--why`.
- Each line is `./` and an orphan's path, and it has nothing else. So no line names a survivor, as
  long as the system lists no two files under one name.
- Each orphan has exactly one line, unless its path has a line feed. Then it has none.

It's also proved that a run doesn't exit with 2 after it has saved the list. Only tested are the
order of the lines, the warning that's printed for a line feed, and the write itself: that FILE gets
just those bytes, and is left as it was if the write fails. Those tests have a failing disk, kills
and power losses.

**What it changes.** The compiler checks that it has no code that runs a program, and none that
changes a file but to save the list. It's proved that the list is only saved after a check has found
FILE to be outside FOLDER. That the check sees through links is only tested, and it can't see that a
folder is mounted in two places. Refusing to save over the decisions is only tested too. As it runs,
the limits in package.stet keep it from anything outside FOLDER but the decisions and the list.

**The rest is only tested,** above all finding the references in markup, styles and scripts. So are
deciding what a string or a call might name, where an included address leads and whose reference it
is, telling a picture's sizes, following links, and picking the entries and the files that are kept
by custom.

The tests have examples and real folders. On generated sites, they compare the whole report, the list
and `--why` with a slow model, and check the verdicts again after removing each island, adding a
string, leaving out `--url` or pasting each included address into its page. With generated decisions,
they compare the islands, the list, `--why` and the messages with a slow model, and check the verdicts
after reversing the lines or removing each island. Other generated tests put code among a tag's
attributes, put strings and comments among PHP's statements, and compare JSON in an attribute with the
same in a script, an unknown scheme with `https:`, and a plugin's files with a slow model.

By hand, a site of 240,000 files and 300 MB took 5 to 10 seconds and about 250 MB of memory, and a
menu of 200 links that's included from 5,000 folders took 4 to 8 seconds. 500 decisions on 70,000
files added 1 to 3 seconds, and took 750 MB when they covered 2.4 million guesses. But 12,000 pages
that each had a different string that might name all 60,000 pictures took 2 minutes and 5.5 GB.
