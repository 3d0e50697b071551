#!/usr/bin/env python3
"""A blog that refers to itself by full addresses mustn't take far longer without --url."""
from sites import run, write

POSTS = 10_000

write("index.html", '<a href="https://example.com/posts/p0/index.html">')
for n in range(POSTS):
    # Every post's files have the same names.
    write(f"posts/p{n}/cover.jpg", "picture")
    write(f"posts/p{n}/index.html", f"""
        <a href="https://example.com/posts/p{(n + 1) % POSTS}/index.html">
        <img src="https://example.com/posts/p{n}/cover.jpg">""")

known, guessed = run("--url", "https://example.com/"), run()
assert "There are no orphans." in known.stdout and "There are no orphans." in guessed.stdout
assert guessed.seconds < 20 * known.seconds + 1, (known.seconds, guessed.seconds)
