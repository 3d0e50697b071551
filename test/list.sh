#!/bin/sh
# Saves lists with the built program, $PROGRAM, among real links and odd names, and uses one.
# It starts in an empty folder.
set -eu

snapshot() { ls -lRA --time-style=full-iso site; }

expect_refusal() {
  code=0
  "$PROGRAM" site index.html --list "$1" > report 2> err || code=$?
  test "$code" = 2 && test ! -s report && grep -qF "can't save the list in $1: " err \
    || { echo "expected $1 to be refused, but got $code:"; cat err; exit 1; }
}

# Each orphan's name could be mistaken for an option, or for a file that's in use.
mkdir -p site/img out
echo '<img src=ab.png><img src=caf%C3%A9.png><script>f("img/maybe.png")</script>' > site/index.html
for name in ab.png café.png img/maybe.png; do echo used > "site/$name"; done
for name in -rf 'a\142.png' '"ab.png"' 'ab.png ' "$(printf 'ab.png\r')" "$(printf 'caf\351.png')" \
    "$(printf 'img/x\nab.png')"; do
  echo old > "site/$name"
done
snapshot > before

"$PROGRAM" site index.html --list out/list > report 2> err
"$PROGRAM" site index.html | cmp report -
printf '%s\n' './"ab.png"' ./-rf './a\142.png' "$(printf './ab.png\r')" './ab.png ' \
  "$(printf './caf\351.png')" | cmp out/list -
test "$(wc -l < err)" = 1
grep -qF 'img/x\x0aab.png: warning' err

# No link leads a save into the folder, even to a file that isn't there yet.
ln -s site alias
ln -s ../site/ab.png out/to-used
ln -s ../site/img out/to-folder
ln -s ../site/new out/to-new
ln -s to-new out/to-link
ln -s loop out/loop
for name in alias/new "$PWD/site/new" out/to-used out/to-folder/new out/to-folder/../new \
    out/to-new out/to-link out/loop missing/../site/new missing/list; do
  expect_refusal "$name"
done
test ! -e missing

# These can't be replaced whole, and the first would put the list in the report.
mkfifo out/pipe
for name in /dev/stdout /dev/null out/pipe; do expect_refusal "$name"; done

# A link that leads elsewhere stays a link.
ln -s ../elsewhere out/latest
"$PROGRAM" site index.html --list out/latest > report 2> err
test -L out/latest
cmp out/list elsewhere
snapshot | diff before -

# The decisions may come through a pipe.
echo 'keep *' | "$PROGRAM" site index.html --decisions /dev/stdin --list elsewhere > report
test ! -s elsewhere

# Another name for one of the site's files is replaced, and not written through.
ln site/ab.png out/hard
"$PROGRAM" site index.html --list out/hard > report 2> err
cmp out/list out/hard
test "$(cat site/ab.png)" = used

# README.md's commands archive and remove just the listed files.
tar -cf orphans.tar -C site --verbatim-files-from -T out/list
tar -tf orphans.tar --quoting-style=literal | cmp out/list -
(cd site && xargs -r -d '\n' rm) < out/list
"$PROGRAM" site index.html --list out/list > report 2> err
test "$(awk 'NR >= 2 && NR <= 4 { printf "%s ", $2 }' report)" = '3 1 1 '
test ! -s out/list
