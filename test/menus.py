#!/usr/bin/env python3
"""A menu of 200 links that's included from 5,000 folders should take only seconds."""
import os
import resource
import subprocess

LINKS, FOLDERS = 200, 5000


def write(path, text):
    os.makedirs(os.path.dirname("site/" + path), exist_ok=True)
    with open("site/" + path, "w") as file:
        file.write(text)


def link(n):
    """An address, and the file that it leads to."""
    return [
        (f"page{n}.html", f"page{n}.html"),
        (f"part{n}/", f"part{n}/index.html"),
        (f"img/p{n}a.png", f"img/p{n}a.png"),
        (f"show{n}.php/2019", f"show{n}.php"),
    ][n % 4]


write("index.html", "".join(f'<a href="f{n}/">' for n in range(FOLDERS)))
write("inc/nav.html", "".join(f'<a href="{link(n)[0]}">\n' for n in range(LINKS)))
for n in range(FOLDERS):
    # Nearly every link is broken in every folder, which is the most work.
    write(f"f{n}/index.shtml", '<!--#include virtual="/inc/nav.html" -->')
    write(f"f{n}/{link(n % LINKS)[1]}", "used")
    write(f"f{n}/old.html", "unused")

command = [os.environ["PROGRAM"], "site", "index.html"]
lines = subprocess.run(command, check=True, capture_output=True, text=True).stdout.splitlines()
files = [int(line.replace(",", "").split()[1]) for line in lines[1:4]]
assert files == [FOLDERS + 1, FOLDERS + 1, FOLDERS], files

# This is processor time, which a busy machine changes less than the clock's.
seconds = resource.getrusage(resource.RUSAGE_CHILDREN).ru_utime
assert seconds < 30, seconds
