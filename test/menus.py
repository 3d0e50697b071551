#!/usr/bin/env python3
"""A menu of 200 links that's included from 5,000 folders should take only seconds."""
from sites import file_counts, run, write

LINKS, FOLDERS = 200, 5000


def link(n):
    """An address, and the file that it leads to."""
    return [
        (f"page{n}.html", f"page{n}.html"),
        (f"part{n}/", f"part{n}/index.html"),
        (f"img/p{n}a.png", f"img/p{n}a.png"),
        (f"show{n}.php/2019", f"show{n}.php"),
    ][n % 4]


write("index.html", "".join(f'<a href="f{n}/">' for n in range(FOLDERS)))
write("inc/nav.html", "".join(f'<a href="{link(n)[0]}">\n' for n in range(LINKS)))
for n in range(FOLDERS):
    # Nearly every link is broken in every folder, which is the most work.
    write(f"f{n}/index.shtml", '<!--#include virtual="/inc/nav.html" -->')
    write(f"f{n}/{link(n % LINKS)[1]}", "used")
    write(f"f{n}/old.html", "unused")

done = run()
files = file_counts(done.stdout)
assert files == [FOLDERS + 1, FOLDERS + 1, FOLDERS], files
assert done.seconds < 30, done.seconds
