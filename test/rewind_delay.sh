#!/bin/sh
# Runs --rewind-delay on the real clock, with real saves.
set -eu
. "$(dirname "$0")/helpers.sh"

# timed_save FILE TEXT: replaces the file, and keeps the time in $saved.
timed_save() { saved=$(now); echo "$2" > new; mv new "$1"; }
has_rewound() { test "$(rewinds)" = "$1"; }

timed_save a.v 'Let a = 1. Think 1000.'
timed_save b.v 'Claim a < 9.'
start --demo --rewind-delay 3s a.v b.v
wait_for shows 'state: complete'

timed_save a.v 'Let a = 12. Think 1000.'
wait_for shows 'checked: 0 of 3'
timed_save a.v 'Let a = 1. Think 1000.'
"$PROGRAM" wait > out
sleep 3.2
has_rewound 0

# A statement in another file starts the time again. Comments don't, or it would never be up.
timed_save a.v 'Let a = 2. Think 1000.'
sleep 0.5
timed_save b.v 'Claim a < 8.'
for _ in $(seq 100); do
  echo '(* More. *)' >> b.v
  sleep 0.2
  if has_rewound 1; then break; fi
done
has_rewound 1
test $(($(now) - saved)) -ge 3000
"$PROGRAM" wait > out
test "$(grep '^rewinding' log)" = 'rewinding to before statement 1'
