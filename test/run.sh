#!/bin/sh
# Runs the built program, $PROGRAM, on a real folder. It starts in an empty one.
set -eu

mkdir -p site/img
printf '<img src=img/a.png>' > site/index.html
printf '123' > site/img/a.png
"$PROGRAM" site index.html > out
grep -qx 'Reachable      2     22' out
