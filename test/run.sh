#!/bin/sh
# Runs the built program, $PROGRAM, on a real folder. It starts in an empty one.
set -eu

mkdir -p site/img
printf 'hello' > site/index.html
printf '123' > site/img/a.png
"$PROGRAM" site > out
echo '2 files, 8 bytes' | diff - out
