#!/bin/sh
# Suspends the watcher with Ctrl-Z and freezes it with SIGSTOP, and looks at what becomes of the
# checker and of the marks.
set -eu
. "$(dirname "$0")/helpers.sh"

# Its arguments are how long it takes to start, and the stream for its progress.
write_checker <<'END'
sleep "$1"
work() {
  case $line in *'"B."'*) sleep 1; yes "$(printf '%099d' 0)" | head -700 >&"$2" ;; esac
}
END

# watch_text TEXT ARGUMENT...: watches that text as a.v, in a new folder.
watch_text() {
  new_folder
  echo "$1" > a.v; shift
  start_as_job "$@" a.v
  wait_for grep -qs '^checked' .uptohere/status
}

# pause SIGNAL SECONDS
pause() { kill "-$1" $watcher; sleep "$2"; kill -CONT $watcher; }

completes() {
  wait_for grep -qE '^(state: complete|restarts)' .uptohere/status
  if grep -q restarts .uptohere/status; then fail "a healthy checker was killed"; fi
}

# Each of these pauses for longer than --timeout, by the signal that it's given.
prints() {
  watch_text 'A. B.' --checker "$top/checker" --arg=0 --arg="${2-1}" --timeout 2s
  sleep 0.4; pause "$1" 3
  completes
}

warns() { prints "$1" 2; }

reads() {
  watch_text "A \"$(printf '%0200000d' 0)\"." --checker "$top/checker" --arg=1 --timeout 2s
  sleep 0.4; pause "$1" 3
  completes
}

hangs() {
  watch_text 'Let a = 1. Hang.' --demo --timeout 2s
  sleep 0.4; pause "$1" 3
  resumed=$(now)
  wait_for grep -q 'lost the checker' log
  time=$(($(now) - resumed))
  test 1000 -le $time -a $time -le 3000 || fail "it was lost $time ms after it was resumed"
  wait_for shows 'state: stuck'
  shows 'checked: 1 of 2'
}

for signal in TSTP STOP; do
  for kind in prints warns reads hangs; do
    (scene="$kind $signal"; $kind $signal) & started
  done
done

suspend_watcher() { kill -TSTP $watcher; wait_for grep -q '^State:.T' "/proc/$watcher/status"; }
has_moved_on() { seen=$(cat .uptohere/status); test "$seen" != 'state: stopped'; }

loses_its_marks() {
  # Ctrl-Z leaves the lock held, so the status can't go on marking what may now be edited.
  watch_text 'Claim 1 = 1.' --demo
  wait_for shows 'frontier: a.v:1:12'
  suspend_watcher
  echo 'Claim 1 = 2.' > a.v
  suspended=$(cat .uptohere/status)
  kill -CONT $watcher
  test "$suspended" = 'state: stopped'
  wait_for shows 'state: rejected'

  # Nor may the old marks come back when it's resumed. The save is left open, to hold off the read.
  echo 'Let a = 1. Claim a = 1.' > a.v
  wait_for shows 'checked: 2 of 2'
  suspend_watcher
  exec 3> a.v
  echo 'Let a = 1. Claim a = 2.' >&3
  sleep 1.1
  kill -CONT $watcher
  wait_for has_moved_on
  exec 3>&-
  case $seen in *complete* | *'checked: 2'*) fail "the old marks came back: $seen" ;; esac
  wait_for shows 'state: rejected'
  shows 'checked: 1 of 2'
}

# The second that `wait` allows for a watcher to start is also allowed for one to be resumed.
is_waited_for() {
  watch_text 'Let a = 1.' --demo
  wait_for shows 'state: complete'
  kill -TSTP $watcher
  wait_for shows 'state: stopped'
  (sleep 0.5; kill -CONT $watcher) &
  gives 0
}

for scene in loses_its_marks is_waited_for; do ($scene) & started; done

all_pass
