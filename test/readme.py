#!/usr/bin/env python3
"""Runs README.md's examples from top to bottom, and expects each to print what's shown."""
import os
import pathlib
import re
import shutil
import subprocess

project = pathlib.Path(__file__).resolve().parent.parent
shutil.copytree(project / "example", "example")
os.mkdir("out")
os.symlink(os.environ["PROGRAM"], "out/orphans")

# A command may go on with a here-document. Its output is the indented lines up to the next one.
example = re.compile(r"^    \$ (.*<<'END'\n(?:.*\n)*?    END\n|.*\n)((?:\n|    (?!\$ ).*\n)*)", re.M)
readme = (project / "README.md").read_text(encoding="utf-8")
examples = example.findall(readme)
assert len(examples) == readme.count("\n    $ ") > 0

for indented in examples:
    command, shown = (re.sub(r"(?m)^    ", "", text) for text in indented)
    done = subprocess.run(command, shell=True, check=True, capture_output=True, encoding="utf-8")
    assert (done.stdout.rstrip("\n"), done.stderr) == (shown.rstrip("\n"), ""), (command, done)
