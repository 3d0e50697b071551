#!/usr/bin/env python3
"""Runs the built program on a large made-up site whose verdicts are known from how it's made."""
import sys

from sites import run, write

PAGES = int(sys.argv[1]) if len(sys.argv) > 1 else 4000
expected = {"Reachable": [0, 0], "Uncertain": [0, 0], "Orphaned": [0, 0], "Total": [0, 0]}


def add(verdict, path, text):
    write(path, text)
    for row in verdict, "Total":
        expected[row][0] += 1
        expected[row][1] += len(text)


filler = '<p class="text">Some words, with <b>nothing</b> to follow in them.</p>\n' * 100
add("Reachable", "index.html", '<script src="app.js"></script><script src="names.js"></script><a href="posts/0/">')
add("Reachable", "app.js", "".join(
    f'f("key{n}","label.{n}","api/v{n}/"+a,b+"-x{n}.json",/"/);' for n in range(PAGES * 5)))
add("Reachable", "names.js", "".join(
    f'p.replace("{n}off.gif","{n}on.gif").replace("&{n};","");b="shows/s{n}x";require(["mod{n}"]);'
    for n in range(PAGES)))
for n in range(PAGES):
    # The posts are one long chain, and every one has a string that might name every flag.
    add("Reachable", f"posts/{n}/index.html", f"""{filler}
        <img src="/img/p{n}a-300x200.jpg"><a href="../{(n + 1) % PAGES}/"><img src="/nav/b{n}off.gif">
        <a href="https://example.org/{n}/more"><script>show("/flags/" + code + ".gif")</script>""")
    add("Reachable", f"img/p{n}a-300x200.jpg", "small")
    add("Reachable", f"img/p{n}a.jpg", "the full size")
    add("Uncertain", f"flags/f{n}a.gif", "flag")

    # These are only named by a replacement, the start of a path and a module's name.
    add("Reachable", f"nav/b{n}off.gif", "off")
    add("Uncertain", f"nav/b{n}on.gif", "on")
    add("Uncertain", f"shows/s{n}xa.jpg", "slide")
    add("Uncertain", f"lib/mod{n}.js", "start()")

    # The old pages are in pairs, each of which is an island.
    add("Orphaned", f"old/o{n}a.html", f'<a href="o{n ^ 1}a.html"><img src="o{n}a.png"><a href="/">')
    add("Orphaned", f"old/o{n}a.png", "x" * (n % 97))

lines = run("--list", "list.txt").stdout.splitlines()
rows = [line.replace(",", "").split() for line in lines[1:5]]
assert {row[0]: [int(row[1]), int(row[2])] for row in rows} == expected, (rows, expected)

islands = [int(line.replace(",", "").split()[4]) for line in lines if line.startswith("Island ")]
assert len(islands) == PAGES // 2, len(islands)
assert islands == sorted(islands, reverse=True)
assert sum(islands) == expected["Orphaned"][1]

# The list has the islands' files, in their order, and those are just the old pages and pictures.
with open("list.txt") as file:
    listed = file.read().splitlines()
assert listed == ["./" + line.split()[1] for line in lines if "  old/" in line]
assert sorted(listed) == sorted(f"./old/o{n}a.{kind}" for n in range(PAGES) for kind in ("html", "png"))

# The verdict, the entry page, a hop to each post, and two for the picture.
assert len(run("--why", f"img/p{PAGES - 1}a.jpg").stdout.splitlines()) == 2 + PAGES + 2
