#!/bin/sh
# Sends the log to a pipe that nobody is reading, which is what `2>&1 | less` comes to, and then
# gives the watcher each kind of thing that it logs.
set -eu
. "$(dirname "$0")/helpers.sh"

write_checker <<'END'
work() {
  case $line in
    *'"cancel"'*) result= ;;
    *wrong*) result=rejected ;;
    *hang*) sleep 300 ;;
    *chat*) seq 100 ;;
    *flood*) yes "$(printf '%0900d' 0)" | head -100 ;;
  esac
}
END

mkfifo pipe
exec 3<> pipe
: > log

start_unread() {
  dd if=/dev/zero of=pipe oflag=nonblock bs=4096 2> /dev/null || true
  "$PROGRAM" watch --checker ./checker "$@" a.v 2> pipe 3<&- &
  watcher=$!
  trap 'kill $watcher 2> /dev/null || true' EXIT
}

# save_and_see TEXT LINE: saves the file, and waits for that line of the status.
save_and_see() { echo "$1" > a.v; wait_for shows "$2"; }

start_unread --timeout 1s
wait_for shows 'state: waiting'
save_and_see 'one.' 'state: complete'
save_and_see 'wrong.' 'state: rejected'
save_and_see 'hang.' 'state: stuck'
save_and_see 'one. (*' 'state: waiting'
rm .uptohere/status; mkdir -p .uptohere/status/taken; sleep 1.5; rm -r .uptohere/status/taken
save_and_see 'one. two.' 'checked: 2 of 2'
stop
shows 'state: stopped'

# The lines are kept for when the reader comes back, up to a limit. Only 100 are logged for a
# statement, so it takes many to get there.
chats=$(yes chat. | head -1000)
echo "$chats" > a.v
start_unread
wait_for shows 'checked: 1000 of 1000'
save_and_see "$chats $(yes flood. | head -500)" 'checked: 1500 of 1500'
cat pipe >> log 3<&- &
wait_for grep -aq 'lines of the log were dropped' log
test "$(grep -ac 'the checker said: [1-9]' log)" = 100000
save_and_see 'chat. wrong.' 'state: rejected'
wait_for grep -aq '^a.v:1:7: rejected' log
stop
shows 'state: stopped'
exec 3<&-
wait
