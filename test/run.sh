#!/bin/sh
# Runs the built program, $PROGRAM, on a real folder with links, a pipe and odd names in it.
# It starts in an empty folder.
set -eu

expect_verdict() {
  "$PROGRAM" site index.html --why "$1" > out
  head -n 1 out | grep -qaF " is $2" || { echo "expected $1 to be $2, but got:"; cat out; exit 1; }
}

snapshot() { ls -lRA --time-style=full-iso site; }

latin_1=$(printf 'caf\351.png')
mkdir -p site/pages site/v2 site/v3 outside
echo '<img src=top.png><img src=latest/a.png><img src=caf%E9.png><a href=pipe.html>' > site/pages/home.html
echo '<img src=secret.png>' > outside/page.html
for name in top.png v2/a.png v3/b.png old.png secret.png "$latin_1"; do echo picture > "site/$name"; done
ln -s pages/home.html site/index.html
ln -s v2 site/latest
ln -s "$PWD/site/v3" site/next
ln -s ../outside/page.html site/away.html
ln -s loop site/loop
ln -s gone site/dangling
ln site/old.png site/hard.png
mkdir -p site/empty site/.git/a/b
echo hidden > site/.git/a/b/c
mkfifo site/pipe.html
truncate -s 5G site/video.mp4
snapshot > before

expect_verdict pages/home.html reachable
expect_verdict top.png reachable
expect_verdict "$latin_1" reachable
expect_verdict pipe.html reachable
expect_verdict latest uncertain
expect_verdict v2/a.png uncertain
expect_verdict v3/b.png uncertain
expect_verdict old.png 'an orphan'

# Nothing outside the folder is read, and the report says what it left unread.
expect_verdict secret.png 'an orphan'
"$PROGRAM" site index.html > report 2> err
test ! -s err
grep -A 3 "^Warning: these links weren't followed" report | grep -qxF '  away.html -> ../outside/page.html'
for entry in away.html dangling latest pipe.html; do
  code=0
  "$PROGRAM" site "$entry" > out 2> err || code=$?
  test "$code" = 2
  test ! -s out
done

# The total is the one that the system gives, in files and in bytes.
total=$(python3 -c '
import os
sizes = [os.lstat(p).st_size for top, folders, files in os.walk("site")
         for p in (os.path.join(top, name) for name in folders + files)
         if os.path.islink(p) or not os.path.isdir(p)]
print(len(sizes), sum(sizes))')
test "$(awk '$1 == "Total" { gsub(",", ""); print $2, $3 }' report)" = "$total"

# A link to a folder has a guess, even if the folder is gone. The decisions are outside the site.
printf '%s\n' 'latest has "v2/" means old.png' 'dangling has "gone/" means secret.png' > decisions
"$PROGRAM" --decisions decisions site index.html --why old.png --why secret.png > out 2> err
test "$(grep -c '^[a-z.]* is uncertain:' out)" = 2
test ! -s err

# A report that was lost isn't a success.
if [ -w /dev/full ]; then
  code=0
  "$PROGRAM" site index.html > /dev/full 2> err || code=$?
  test "$code" = 3
fi

# The folder itself may be named by a link.
ln -s site alias
"$PROGRAM" alias index.html | diff report -

# Nothing was changed.
snapshot | diff before -

# A link to the top could lead to anything.
ln -s . site/blog
expect_verdict old.png uncertain
