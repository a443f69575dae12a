#!/bin/sh
# Gives the status every chance to overwrite another file, with real links and the runtime's limits.
set -eu
. "$(dirname "$0")/helpers.sh"

# refused CODE MESSAGE ARGUMENT...: expects the watcher to exit at once.
refused() {
  code=$1; message=$2; shift 2
  status=0
  timeout 20 "$PROGRAM" watch --demo "$@" 2> error || status=$?
  test $status = "$code"
  grep -q "$message" error
}

stop() { kill -TERM $watcher; wait $watcher || test $? = 143; }

mkdir project; cd project
echo 'Let x = 1.' > a.v
ln -s .uptohere/status link.v
ln -s .uptohere folder_link
for name in ./.uptohere/status "$PWD/.uptohere/status" new/../.uptohere/status link.v folder_link/status; do
  refused 2 'the status would overwrite' a.v "$name"
  test ! -e .uptohere/status
  rm -rf .uptohere
done
refused 2 'the status would overwrite' --state . a.v status
test ! -e status

# A watched name that's linked to the status later keeps what's saved there.
start --demo a.v b.v
wait_for shows 'next: b.v'
ln -s .uptohere/status b.v
wait_for shows 'next: b.v:1:1'
echo 'Claim x = 1.' > b.v
wait_for grep -q "can't write the status: the status would overwrite" log
stop
test "$(cat b.v)" = 'Claim x = 1.'
rm -r b.v .uptohere
