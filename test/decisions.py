#!/usr/bin/env python3
"""500 decisions on 70,000 files should take only seconds, whatever kind they are."""
from sites import file_counts, run, write

PAGES, LINES = 35_000, 500


def run_with(lines, *options):
    with open("decisions.txt", "w", encoding="utf-8") as file:
        file.write("\n".join(lines))
    return run("--decisions", "decisions.txt", *options)


def expect(line, reachable, uncertain, warnings=0):
    """Runs a line for each n, and counts the pictures with each verdict."""
    done = run_with(line.format(n=n) for n in range(LINES))
    files = file_counts(done.stdout)
    assert files == [1 + PAGES + reachable, uncertain, PAGES - reachable - uncertain], (line, files)
    assert len(done.stderr.splitlines()) == warnings, line
    print(f"{done.seconds:.1f} s  {line}")
    assert done.seconds < 10 * plain + 5, (line, done.seconds, plain)


write("index.html", "".join(f'<a href="pages/p{n}x.html">' for n in range(PAGES)))
for n in range(PAGES):
    words = "".join(f'f("w{(n + k) % LINES}");' for k in range(10))
    write(f"pages/p{n}x.html", f'<script>{words}show(dir + n + ".jpg")</script>')
    write(f"img/d{n % LINES}/i{n}x.jpg", "picture")

plain = run_with([]).seconds
print(f"{plain:.1f} s  with no decisions")
expect("keep *i{n}x*", LINES, PAGES - LINES)
expect("*p{n}x* means nothing", 0, PAGES)
expect('*.html has "….jpg" means */i{n}x.jpg', LINES, 0)
expect('*.html has "w{n}" means img/d{n}/*', PAGES, 0)
expect('pages/p{n}x.html:1 has "….jpg" means img/*', PAGES, 0)
expect('*gone{n}* has "….jpg" means *gone{n}*', 0, PAGES, warnings=LINES)

# Every page's guess is ruled out.
done = run_with(["* means nothing"], "--why", "img/d0/i0x.jpg")
assert len(done.stdout.splitlines()) == 1 + PAGES
