#!/usr/bin/env python3
"""Pages of some megabytes, each with one thing many times over, should take only seconds."""
import os
import resource
import subprocess

TIMES = 200_000

# Each page keeps img/a.png, but only if it's read to its end.
pages = {
    "code in one tag": "<img " + "<?= $a ?>b=c " * TIMES + "src=img/a.png>",
    "openers in strings": "<script>" + "f('<%', '<?');" * TIMES + "</script><img <?= $a ?> src=img/a.png>",
    "comments and long strings": "<?php " + '# a/*\nf("b\nc");' * TIMES + 'f("img/" . $n);',
    "heredocs": "<?php " + "f(<<<END\n/*\nEND);" * TIMES + 'f("img/" . $n);',
    "unclosed values": "<% " + '"{$a\n' * TIMES + 'f("img/" + n) %>',
    "includes": "<?php " + 'include __DIR__ . "/b.php";\n' * TIMES + 'f("img/" . $n);',
    "plugins": '<script>require(["' + "b!" * TIMES + 'img/a"])</script>',
    "JSON": "<p data-all='[" + r'"img\/b.png",' * TIMES + r'"img\/\u0061.png"]' + "'>",
}

os.makedirs("site/img")
for path in "site/img/a.png", "site/old.gif":
    open(path, "w").close()

for name, page in pages.items():
    with open("site/index.php", "w") as file:
        file.write(page)
    command = [os.environ["PROGRAM"], "site", "index.php", "--list", "list.txt"]
    subprocess.run(command, check=True, capture_output=True)
    with open("list.txt") as file:
        assert file.read() == "./old.gif\n", name

# This is processor time, which a busy machine changes less than the clock's.
seconds = resource.getrusage(resource.RUSAGE_CHILDREN).ru_utime
assert seconds < 20, seconds
