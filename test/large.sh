#!/bin/sh
# A proof of 100,000 statements in 100 files, and one statement of 10 MB.
set -eu
. "$(dirname "$0")/helpers.sh"

for file in $(seq 100 199); do
  seq 1000 | sed "s/.*/Let x${file}_& = &. (* A remark. *)/" > "$file.v"
done
{ printf 'Claim 0'; yes ' + 0' | head -2500000 | tr -d '\n'; echo ' = 0.'; } > 200.v

start --demo ./*.v
wait_for shows 'checked: 100001 of 100001'

sed -i 's/A remark/Another/' 100.v
sed -i 's/x199_999 = 999/x199_999 = y/' 199.v
wait_for shows 'state: rejected'
shows 'checked: 99998 of 100001'
test "$(grep '^rewinding' log)" = 'rewinding to before statement 99999'

"$PROGRAM" wait 199.v --line 998 > out
grep -qx 'checked: 99998 of 100001' out
if "$PROGRAM" wait 199.v --line 999 > out; then exit 1; fi
grep -qx 'state: rejected' out

# While the watcher is busy reading the large file, a save that only inotify can report comes just
# before the question.
sed 's/x100_1 = 1/x100_1 = y/' 100.v > wrong
cp -p 100.v right
touch -r right wrong
for pause in 0.06 0.08 0.1 0.12; do
  touch 200.v
  sleep $pause
  cp -p wrong 100.v
  if "$PROGRAM" wait 100.v > out; then echo "the save was missed"; exit 1; fi
  grep -qx 'next: ./100.v:1:1' out
  cp -p right 100.v
  "$PROGRAM" wait 100.v > out
done

# With a delay, a slip in the very first statement costs no checking, and one that stays is undone.
stop
: > log
sed -i 's/x199_999 = y/x199_999 = 999/' 199.v
start --demo --rewind-delay 10s ./*.v
wait_for shows 'checked: 100001 of 100001'
cp wrong 100.v
wait_for shows 'checked: 0 of 100001'
cp right 100.v
"$PROGRAM" wait > out
test "$(rewinds)" = 0
cp wrong 100.v
wait_for shows 'state: rejected'
test "$(grep '^rewinding' log)" = 'rewinding to before statement 1'
