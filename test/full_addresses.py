#!/usr/bin/env python3
"""A blog that refers to itself by full addresses mustn't take far longer without --url."""
import os
import resource
import subprocess

POSTS = 10_000


def write(path, text):
    os.makedirs(os.path.dirname("site/" + path), exist_ok=True)
    with open("site/" + path, "w") as file:
        file.write(text)


def seconds(*options):
    """The processor time of a run, which a busy machine changes less than the clock's."""
    before = resource.getrusage(resource.RUSAGE_CHILDREN).ru_utime
    command = [os.environ["PROGRAM"], "site", "index.html", *options]
    report = subprocess.run(command, check=True, capture_output=True, text=True).stdout
    assert "There are no orphans." in report
    return resource.getrusage(resource.RUSAGE_CHILDREN).ru_utime - before


write("index.html", '<a href="https://example.com/posts/p0/index.html">')
for n in range(POSTS):
    # Every post's files have the same names.
    write(f"posts/p{n}/cover.jpg", "picture")
    write(f"posts/p{n}/index.html", f"""
        <a href="https://example.com/posts/p{(n + 1) % POSTS}/index.html">
        <img src="https://example.com/posts/p{n}/cover.jpg">""")

known, guessed = seconds("--url", "https://example.com/"), seconds()
assert guessed < 20 * known + 1, (known, guessed)
