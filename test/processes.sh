#!/bin/sh
# Hangs, kills and interrupts real checkers, and checks that none of their processes is left.
set -eu
. "$(dirname "$0")/helpers.sh"

# This checker ignores SIGTERM and cancels, and starts a solver that leaves its process group.
write_checker <<'END'
trap '' TERM
test "$1" = --quiet || exit 9
setsid sleep 300 &
echo $! >> solvers
echo $$ >> checkers
work() {
  case $line in
    *'"cancel"'*) result=; return ;;
    *hang*) sleep 300 ;;
    *flood*) cat /dev/zero ;;
  esac
  echo "$line" >> "accepted.$$"
}
END

is_gone() { ! grep -qs '^State:[^Z]*$' "/proc/$1/status"; }
all_gone() { for pid in $(cat solvers checkers); do is_gone "$pid" || return 1; done; }
has_started() { test "$(wc -l < checkers)" = "$1"; }
holds() { test "$(grep -so '"text":"[a-z]*' "accepted.$(tail -1 checkers)" | cut -c9- | xargs)" = "$1"; }

echo 'one. two. hang.' > a.v
start --checker ./checker --arg=--quiet --timeout 3s a.v
wait_for shows 'state: stuck'
wait_for has_started 3
wait_for holds 'one two'
shows 'checked: 2 of 3'
for pid in $(head -2 solvers) $(head -2 checkers); do is_gone "$pid"; done

# A checker that's killed while it's idle is brought back too.
kill -KILL "$(tail -1 checkers)"
wait_for has_started 4
wait_for holds 'one two'

echo 'one. two. flood.' > a.v
wait_for shows 'restarts: 4'
echo 'one. two. three.' > a.v
wait_for shows 'state: complete'
holds 'one two three'

stop
test "$(cat .uptohere/status)" = 'state: stopped'
all_gone

# An endless line is what gets a checker restarted, long before its time is up.
echo 'flood.' > b.v
start --checker ./checker --arg=--quiet b.v
wait_for shows 'reason: it wrote a line of over 64 MiB'
stop
all_gone

# Even SIGKILL leaves nothing running, and the lock then shows that the status is stale.
start --checker ./checker --arg=--quiet a.v
wait_for shows 'state: complete'
if flock -sn .uptohere/ true; then echo "the folder isn't locked"; exit 1; fi
kill -KILL $watcher
wait_for all_gone
wait_for flock -sn .uptohere/ true

# A script that asks at the same moment as another gets the same answer.
flock -sn .uptohere/ flock -sn .uptohere/ true

status=0
"$PROGRAM" watch --checker ./nowhere a.v 2> error || status=$?
test $status = 1
grep -q "can't run ./nowhere" error

# A checker that can't be started again, as while it's being rebuilt, ends the watcher.
new_folder
write_checker <<'END'
work() { case $line in *'"B."'*) exit 3 ;; esac; }
END
echo 'A.' > a.v
start --checker ./checker a.v
wait_for shows 'state: complete'
rm checker
echo 'A. B.' > a.v
gives 3
ends_with 1 $watcher
sed -n '/^lost the checker: it exited with code 3$/,$p' log | grep -q "can't run"
test "$(cat .uptohere/status)" = 'state: stopped'
