#!/bin/sh
# Saves files in the ways that editors and other tools do, with the real inotify.
set -eu
. "$(dirname "$0")/helpers.sh"

mkdir part shared
echo 'Let x = 1.' > a.v
echo 'Claim x = 1.' > part/b.v
echo 'Claim x < 2.' > shared/one.v
ln -s shared/one.v c.v
start --demo a.v part/b.v c.v
wait_for shows 'checked: 3 of 3'

# Each of these saves only adds a blank line or a comment at the top, and so moves the frontier.
text() { printf '(* %s *)\n' $(seq "$1"); echo 'Claim x < 2.'; }
at_line() { wait_for shows "frontier: c.v:$1:12"; }

text 1 > c.v
at_line 2
text 2 > shared/new; mv shared/new shared/one.v
at_line 3
mv shared/one.v shared/one.v~; text 3 > shared/one.v; rm shared/one.v~
at_line 4
text 4 > shared/two.v; ln -sf shared/two.v c.v
at_line 5
rm c.v
wait_for shows 'state: waiting'
text 5 > c.v
at_line 6

# A file that's empty for a while, because its writer is slow, doesn't shift the statements after it.
exec 3> a.v
wait_for shows "reason: it's being written"
shows 'checked: 0 of 2'
echo 'Let x = (* still *) 1.' >&3
exec 3>&-
wait_for shows 'checked: 3 of 3'

# Nor does a link's file, when a new one takes its place.
text 6 > shared/two.v; ln -sf shared/two.v c.v
at_line 7
mv shared/two.v shared/two.v~; exec 3> shared/two.v
wait_for shows "reason: it's being written"
text 5 >&3
exec 3>&-
at_line 6

# Nor does a folder that's replaced, or a name that isn't a file for a while.
mv part old; mkdir part; mkfifo part/b.v
wait_for shows 'next: part/b.v'
mv old/b.v part/b.v
wait_for shows 'checked: 3 of 3'
test "$(rewinds)" = 0

# A change that keeps the size and the time is still seen.
echo 'Claim x = 7.' > wrong; touch -r part/b.v wrong; cp -p wrong part/b.v
wait_for shows "reason: 1 isn't equal to 7"
test "$(rewinds)" = 1

# Two authors save at once, many times.
author() { for n in $(seq 100); do echo "$2 = $n." > "$1"; sleep 0.01; done; }
author a.v 'Let x' & first=$!
author part/b.v 'Claim x' & second=$!
wait $first $second
wait_for shows "reason: 100 isn't less than 2"

# The status and its lock come back after a cleanup.
until rm -r .uptohere; do :; done
wait_for shows 'checked: 2 of 3'
if "$PROGRAM" watch --demo a.v 2> /dev/null; then echo "a second watcher started"; exit 1; fi
