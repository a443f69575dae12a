#!/bin/sh
# Hangs, kills and interrupts real checkers, and checks that none of their processes is left.
set -eu
. "$(dirname "$0")/helpers.sh"

# This checker ignores SIGTERM and cancels, and starts a solver that leaves its process group.
write_checker <<'END'
trap '' TERM
test "$1" = --quiet || exit 9
setsid sleep 300 &
echo $! >> solvers
echo $$ >> checkers
work() {
  case $line in
    *'"cancel"'*) result=; return ;;
    *hang*) sleep 300 ;;
    *flood*) cat /dev/zero ;;
  esac
  echo "$line" >> "accepted.$$"
}
END

is_gone() { ! grep -qs '^State:[^Z]*$' "/proc/$1/status"; }
all_gone() { for pid in $(cat solvers checkers); do is_gone "$pid" || return 1; done; }
has_started() { test "$(wc -l < checkers)" = "$1"; }
holds() { test "$(grep -so '"text":"[a-z]*' "accepted.$(tail -1 checkers)" | cut -c9- | xargs)" = "$1"; }

echo 'one. two. hang.' > a.v
start --checker ./checker --arg=--quiet --timeout 3s a.v
wait_for shows 'state: stuck'
wait_for has_started 3
wait_for holds 'one two'
shows 'checked: 2 of 3'
for pid in $(head -2 solvers) $(head -2 checkers); do is_gone "$pid"; done

# A checker that's killed while it's idle is brought back too.
kill -KILL "$(tail -1 checkers)"
wait_for has_started 4
wait_for holds 'one two'

echo 'one. two. flood.' > a.v
wait_for shows 'restarts: 4'
echo 'one. two. three.' > a.v
wait_for shows 'state: complete'
holds 'one two three'

stop
test "$(cat .uptohere/status)" = 'state: stopped'
all_gone

# An endless line is what gets a checker restarted, long before its time is up.
echo 'flood.' > b.v
start --checker ./checker --arg=--quiet b.v
wait_for shows 'reason: it wrote a line of over 64 MiB'
stop
all_gone

# Even SIGKILL leaves nothing running, and the lock then shows that the status is stale.
start --checker ./checker --arg=--quiet a.v
wait_for shows 'state: complete'
if flock -sn .uptohere/ true; then echo "the folder isn't locked"; exit 1; fi
kill -KILL $watcher
wait_for all_gone
wait_for flock -sn .uptohere/ true

# A script that asks at the same moment as another gets the same answer.
flock -sn .uptohere/ flock -sn .uptohere/ true

status=0
"$PROGRAM" watch --checker ./nowhere a.v 2> error || status=$?
test $status = 1
grep -q "can't run ./nowhere" error

# Ctrl-Z leaves the lock held, so the status can't go on marking what may now be edited. `timeout`
# gives the watcher a process group, as a shell would, without which the signal may be ignored.
echo 'Claim 1 = 1.' > c.v
timeout 200 sh -c 'echo $$ > pid; exec "$PROGRAM" watch --demo c.v' 2>> log &
wait_for shows 'frontier: c.v:1:12'
watcher=$(cat pid)
kill -TSTP $watcher
wait_for grep -q '^State:.T' "/proc/$watcher/status"
echo 'Claim 1 = 2.' > c.v
suspended=$(cat .uptohere/status)
kill -CONT $watcher
test "$suspended" = 'state: stopped'
wait_for shows 'state: rejected'

# Nor may the old marks come back when it's resumed. The save is left open, which holds off the read.
echo 'Let a = 1. Claim a = 1.' > c.v
wait_for shows 'checked: 2 of 2'
kill -TSTP $watcher
wait_for grep -q '^State:.T' "/proc/$watcher/status"
exec 3> c.v
echo 'Let a = 1. Claim a = 2.' >&3
sleep 1.1
kill -CONT $watcher
has_moved_on() { seen=$(cat .uptohere/status); test "$seen" != 'state: stopped'; }
wait_for has_moved_on
exec 3>&-
case $seen in *complete* | *'checked: 2'*) echo "$seen"; exit 1 ;; esac
wait_for shows 'state: rejected'
shows 'checked: 1 of 2'
