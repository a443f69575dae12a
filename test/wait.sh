#!/bin/sh
# Runs `wait` against a real watcher, with real saves, links, locks and signals.
set -eu
. "$(dirname "$0")/helpers.sh"

questions() { test "$(ls .uptohere/waiters-* | grep -c question)" = "$1"; }

mkdir empty
(cd empty; gives 3; gives 3 --state new/state; test -z "$(ls -A)")

# The verdict is on the save just before, even one that keeps the file's size, time and inode.
echo 'Let a = 1. Claim a = 1.' | tee a.v > 1.v
echo 'Let a = 1. Claim a = 2.' > 2.v
touch -r 1.v 2.v
start --demo a.v
gives 0; printed 'state: complete' 'checked: 2 of 2'
in_place() { cat "$1" > a.v; }
by_rename() { cat "$1" > new; mv new a.v; }
with_time() { cp -p "$1" a.v; }
for save in in_place by_rename with_time; do
  for _ in $(seq 20); do
    $save 2.v; gives 1; printed 'state: rejected' 'checked: 1 of 2' 'next: a.v:1:12'
    $save 1.v; gives 0
  done
done

exec 3> a.v
printf 'Let a = 1.' >&3
"$PROGRAM" wait > out 3>&- & waiter=$!
sleep 3
test ! -s out
printf ' Claim a = 2.' >&3
exec 3>&-
ends_with 1 $waiter; printed 'state: rejected'

# A removed folder, a frozen watcher and a killed one.
echo 'Let a = 1.' > a.v
until rm -r .uptohere; do :; done
wait_for shows 'state: complete'
gives 0
kill -STOP $watcher
gives 4 --timeout 1s
"$PROGRAM" wait > out & waiter=$!
wait_for questions 1
rm -r .uptohere
echo 'Claim 1 = 2.' > a.v
kill -CONT $watcher
ends_with 1 $waiter
echo 'Let a = 1.' > a.v
gives 0
kill -KILL $watcher
gives 3; shows 'state: complete'
start --demo a.v
gives 0
stop
test "$(ls -A .uptohere)" = status

# Of many waiters, one is killed and one is frozen.
echo 'Let a = 1. Think 1500.' > a.v
echo 'Think 60000.' > b.v
start --demo a.v b.v
gives 0 ./a.v; printed 'state: checking' 'checked: 2 of 3'
gives 4 --timeout 1s
"$PROGRAM" wait & killed=$!
"$PROGRAM" wait > out.frozen & frozen=$!
others=
for n in $(seq 18); do "$PROGRAM" wait > "out.$n" & others="$others $!"; done
wait_for questions 20
kill -KILL $killed
kill -STOP $frozen
echo 'Claim a = 1.' > b.v
for waiter in $others; do ends_with 0 "$waiter"; done
kill -CONT $frozen
ends_with 0 $frozen
test "$(cat out.* | grep -cx 'checked: 3 of 3')" = 19
wait_for questions 0
stop

# A waiter gets no verdict from a watcher that ends or is suspended.
echo 'Think 60000.' > a.v
for signal in INT KILL USR1 TSTP; do
  start_as_job --demo a.v
  gives 4 --timeout 1200ms
  "$PROGRAM" wait --timeout 20s 2> error & waiter=$!
  wait_for questions 1
  kill -$signal $watcher
  ends_with 3 $waiter
  if [ $signal != TSTP ]; then wait $job || true; fi
done
gives 3
echo 'Let a = 1.' > a.v
kill -CONT $watcher
gives 0
kill -TERM $watcher
wait $job || true

# Paths, from this folder and from another, under the runtime's limits.
state=$(printf 'long%.0s' $(seq 50))
mkdir sub
echo 'Claim a = 2.' > b.v
ln a.v hard.v; ln -s a.v link.v; ln -s link.v far.v; ln -s sub/c.v dangling.v; ln -s sub folder_link
start --demo --state "$state" a.v b.v hard.v sub/c.v part/d.v
for path in a.v "$PWD/a.v" sub/../a.v hard.v link.v far.v; do gives 0 --state "$state" "$path"; done
for path in b.v dangling.v folder_link/c.v ./part/d.v; do gives 1 --state "$state" "$path"; done
for path in c.v sub part/c.v; do gives 2 --state "$state" "$path"; done
(cd sub; gives 0 --state "../$state" ../a.v; gives 1 --state "../$state" ../part/d.v)
(cd sub; gives 1 --state "../$state" c.v; gives 2 --state "../$state" a.v)
gives 2 --line 1
gives 2 a.v --line 0
rm -r .uptohere
ln -s "$state" .uptohere
gives 3
gives 1 --state .uptohere ./part/d.v
stop

# The verdict stands even if the status can't be printed. A timeout of 0 is a bad command line.
new_folder
printf 'Claim 1 = 1.\nClaim 1 = 2.\n' > a.v
start --demo a.v
"$PROGRAM" wait a.v --line 1 > /dev/full 2> error & ends_with 0 $!
grep -q "can't print the status" error
"$PROGRAM" wait > /dev/full 2> error & ends_with 1 $!
grep -q "can't print the status" error
gives 2 --timeout 0s
"$PROGRAM" watch --demo --timeout 0s a.v 2> error & ends_with 2 $!
stop

# A message that the checker cut in the middle of a character is still its rejection.
new_folder
write_checker <<'END'
work() { printf '{"id":%s,"result":"rejected","message":"caf\303"}\n' "$id"; result=; }
END
echo 'A.' > a.v
start --checker ./checker a.v
gives 1; printed 'state: rejected' "$(printf 'reason: caf\357\277\275')"
if grep -q restarts out; then fail "the checker was restarted"; fi
