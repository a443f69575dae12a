#!/bin/sh
# Sends the log to a pipe that nobody is reading, which is what `2>&1 | less` comes to.
set -eu
. "$(dirname "$0")/helpers.sh"

mkfifo pipe
exec 3<> pipe
dd if=/dev/zero of=pipe oflag=nonblock bs=4096 2> /dev/null || true
: > log

echo 'Claim 1 = 1.' > a.v
"$PROGRAM" watch --demo a.v 2> pipe 3<&- &
watcher=$!
trap 'kill $watcher 2> /dev/null || true' EXIT
wait_for shows 'state: complete'

echo 'Claim 1 = 2.' > a.v
wait_for shows 'state: rejected'
