#!/bin/sh
# Gives the status every chance to overwrite another file, with real links and the runtime's limits.
set -eu
. "$(dirname "$0")/helpers.sh"

# watcher_refuses CODE MESSAGE ARGUMENT...: expects the watcher to exit at once.
watcher_refuses() {
  code=$1; message=$2; shift 2
  status=0
  timeout 20 "$PROGRAM" watch --demo "$@" 2> error || status=$?
  test $status = "$code"
  grep -q "$message" error
}

mkdir project; cd project
echo 'Let x = 1.' > a.v
ln -s .uptohere/status link.v
ln -s .uptohere folder_link
for name in ./.uptohere/status "$PWD/.uptohere/status" new/../.uptohere/status link.v folder_link/status; do
  watcher_refuses 2 'the status would overwrite' a.v "$name"
  test ! -e .uptohere/status
  rm -rf .uptohere
done
watcher_refuses 2 'the status would overwrite' --state . a.v status
test ! -e status

# A watched name that's linked to the status later keeps what's saved there.
start --demo a.v b.v
wait_for shows 'next: b.v'
ln -s .uptohere/status b.v
wait_for shows 'next: b.v:1:1'
echo 'Claim x = 1.' > b.v
wait_for grep -q "can't write the status: the status would overwrite" log
stop
test "$(cat b.v)" = 'Claim x = 1.'
rm -r b.v .uptohere

mkdir ../notes
echo 'my notes' > ../notes/status
ln -s ../notes .uptohere
watcher_refuses 1 link a.v
test "$(cat ../notes/status)" = 'my notes'

# It may also become a link while the watcher runs, and then a folder again.
rm .uptohere log
start --demo a.v
wait_for shows 'state: complete'
until rm -rf .uptohere && ln -sT ../notes .uptohere; do :; done
echo 'Claim 1 = 2.' > a.v
wait_for grep -q 'a.v:1:1: rejected' log
grep -q "can't write the status" log
rm .uptohere
wait_for shows 'state: rejected'
stop
test "$(ls -A ../notes) $(cat ../notes/status)" = 'status my notes'

rm -r .uptohere
ln -s ../notes .uptohere
start --demo --state .uptohere a.v
wait_for grep -qsx 'state: rejected' ../notes/status
