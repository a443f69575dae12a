#!/bin/sh
# Runs checkers that print far more than their answers, and counts what gets into the log.
set -eu
. "$(dirname "$0")/helpers.sh"

# Its argument is how many lines to print before each `ok`.
write_checker <<'END'
work() {
  case $line in *Loop*) yes progress ;; esac
  yes "$(printf '%02000d' 0 | tr 0 x)" | head -"$1"
}
END

# run STATE ARGUMENT...: watches a.v with an empty log, until the status has that state.
run() {
  state=$1; shift
  : > log
  start --checker ./checker "$@" a.v
  wait_for shows "state: $state"
  cp .uptohere/status last_status
  stop
}

logged() { grep -cE "$1" log || true; }
cut_line='^the checker said: "x{1000}"$'

echo 'one. two.' > a.v
run complete --arg=5000
if grep -q restarts last_status; then echo "the checker was restarted"; exit 1; fi
test "$(logged 'the checker said')" = 200
test "$(logged "$cut_line")" = 200
test "$(logged 'left out')" = 2

run complete --arg=100
test "$(logged "$cut_line")" = 200
test "$(logged 'left out')" = 0

echo 'one. Loop.' > a.v
run stuck --arg=0 --timeout 2s
grep -qx 'checked: 1 of 2' last_status
test "$(logged progress)" = 200
test "$(logged 'left out')" = 2
