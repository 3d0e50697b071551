#!/usr/bin/env python3
"""Pages of some megabytes, each with one thing many times over, should take only seconds."""
from sites import run, write

TIMES = 200_000

# Each page keeps img/a.png, but only if it's read to its end.
pages = {
    "code in one tag": "<img " + "<?= $a ?>b=c " * TIMES + "src=img/a.png>",
    "openers in strings": "<script>" + "f('<%', '<?');" * TIMES + "</script><img <?= $a ?> src=img/a.png>",
    "comments and long strings": "<?php " + '# a/*\nf("b\nc");' * TIMES + 'f("img/" . $n);',
    "heredocs": "<?php " + "f(<<<END\n/*\nEND);" * TIMES + 'f("img/" . $n);',
    "unclosed values": "<% " + '"{$a\n' * TIMES + 'f("img/" + n) %>',
    "includes": "<?php " + 'include __DIR__ . "/b.php";\n' * TIMES + 'f("img/" . $n);',
    "plugins": '<script>require(["' + "b!" * TIMES + 'img/a"])</script>',
    "JSON": "<p data-all='[" + r'"img\/b.png",' * TIMES + r'"img\/\u0061.png"]' + "'>",
}

write("img/a.png", "")
write("old.gif", "")

seconds = 0
for name, page in pages.items():
    write("index.php", page)
    seconds += run("--list", "list.txt", entry="index.php").seconds
    with open("list.txt") as file:
        assert file.read() == "./old.gif\n", name

assert seconds < 20, seconds
