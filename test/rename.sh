#!/bin/sh
# Renames and moves folders under a running watcher. Only the built program has the runtime's limits,
# which know each place by the path that it had at the start.
set -eu
. "$(dirname "$0")/helpers.sh"

top=$PWD
fail() { echo "$1"; cat .uptohere/status log; exit 1; }
never_logged() { if grep -q "$1" log; then fail "the log says $1"; fi; }
stop() { kill $watcher; wait $watcher || test $? = 143; }

# gives CODE ARGUMENT...: expects that of `wait`.
gives() {
  expected=$1; shift
  code=0
  "$PROGRAM" wait "$@" > out 2>> log 3>&- || code=$?
  test $code = "$expected" || fail "wait $*: $code, not $expected"
}

# Enters a new folder p, where s/a.v and b.v are a true proof.
new_project() {
  cd "$(mktemp -d "$top/case.XXXXXX")"
  mkdir -p p/s
  cd p
  echo 'Claim 1 = 1. Claim 2 = 2.' > s/a.v
  echo 'Claim 3 = 3.' > b.v
}

# saves_slowly FILE: puts a new file there twice, and expects neither to be read half written.
saves_slowly() {
  rm "$1"; exec 3> "$1"
  sleep 0.3
  printf 'Claim 1 = 1. (* c *) Claim 2 = 2.' >&3; exec 3>&-
  gives 0
  never_logged rewinding

  rm "$1"; exec 3> "$1"
  printf 'Claim 1 = 1.' >&3
  sleep 0.3
  gives 4 --timeout 1s
  printf ' Claim 1 = 2.' >&3; exec 3>&-
  gives 1
}

new_project
ln -s s/a.v a.v
start --demo a.v b.v
wait_for shows 'state: complete'
mv ../p ../q
saves_slowly s/a.v
never_logged Limits
stop

new_project
start --demo nofolder/a.v
wait_for shows 'state: waiting'
shows 'reason: no such file or folder'
never_logged Limits
stop
