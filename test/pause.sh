#!/bin/sh
# Suspends and freezes the watcher for longer than --timeout, while the checker needs it.
set -eu
. "$(dirname "$0")/helpers.sh"

# Its arguments are how long it takes to start, and the stream for its progress.
write_checker <<'END'
sleep "$1"
work() {
  case $line in *'"B."'*) sleep 1; yes "$(printf '%099d' 0)" | head -700 >&"$2" ;; esac
}
END

# watch TEXT ARGUMENT...: watches that text in a new folder. `timeout` gives the watcher a process
# group, without which Ctrl-Z may be ignored.
watch() {
  new_folder
  echo "$1" > a.v; shift
  timeout 100 sh -c 'echo $$ > pid; exec "$PROGRAM" watch "$@" a.v' sh "$@" 2> log &
  parent=$!
  trap 'kill $parent; wait $parent || true' EXIT
  wait_for grep -qs '^checked' .uptohere/status
  watcher=$(cat pid)
}

# pause SIGNAL SECONDS
pause() { kill "-$1" $watcher; sleep "$2"; kill -CONT $watcher; }

completes() {
  wait_for grep -qE '^(state: complete|restarts)' .uptohere/status
  if grep -q restarts .uptohere/status; then fail "a healthy checker was killed"; fi
}

prints() {
  watch 'A. B.' --checker "$top/checker" --arg=0 --arg="${2-1}" --timeout 2s
  sleep 0.4; pause "$1" 3
  completes
}

warns() { prints "$1" 2; }

reads() {
  watch "A \"$(printf '%0200000d' 0)\"." --checker "$top/checker" --arg=1 --timeout 2s
  sleep 0.4; pause "$1" 3
  completes
}

hangs() {
  watch 'Let a = 1. Hang.' --demo --timeout 2s
  sleep 0.4; pause "$1" 3
  resumed=$(now)
  wait_for grep -q 'lost the checker' log
  time=$(($(now) - resumed))
  test 1000 -le $time -a $time -le 3000 || fail "it was lost $time ms after it was resumed"
  wait_for shows 'state: stuck'
  shows 'checked: 1 of 2'
}

for signal in TSTP STOP; do
  for kind in prints warns reads hangs; do
    (scene="$kind $signal"; $kind $signal) & started
  done
done

all_pass
