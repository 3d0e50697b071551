"""What the scripts here share: making a site in site/, and timing the built program on it."""
import collections
import os
import resource
import subprocess

# `seconds` is processor time, which a busy machine changes less than the clock's.
Run = collections.namedtuple("Run", "stdout stderr seconds")


def write(path, text):
    os.makedirs(os.path.dirname("site/" + path), exist_ok=True)
    with open("site/" + path, "w") as file:
        file.write(text)


def run(*options, entry="index.html"):
    """Fails unless the program exits with 0."""
    command = [os.environ["PROGRAM"], "site", entry, *options]
    before = resource.getrusage(resource.RUSAGE_CHILDREN).ru_utime
    done = subprocess.run(command, check=True, capture_output=True, encoding="utf-8")
    return Run(done.stdout, done.stderr, resource.getrusage(resource.RUSAGE_CHILDREN).ru_utime - before)


def file_counts(report):
    """How many files are reachable, uncertain and orphaned."""
    return [int(row.replace(",", "").split()[1]) for row in report.splitlines()[1:4]]
