# Shared by the scripts here, which start in an empty folder with the built program in $PROGRAM.

top=$PWD

# The folder of the current case, and what to call that case if it fails.
here=$top
scene=

new_folder() { here=$(mktemp -d "$top/case.XXXXXX"); cd "$here"; }

fail() {
  echo "${scene:+$scene: }$1"
  cat .uptohere/status || true
  tail -n 20 log | cut -c-200
  exit 1
}

# The time in milliseconds.
now() { date +%s%3N; }

# ends_with CODE PID: waits for a child, and expects that exit code.
ends_with() {
  code=0
  wait "$2" || code=$?
  test $code = "$1" || fail "a process exited with $code, not $1"
}

# start ARGUMENT...: runs the watcher until `stop`, or until the script ends.
start() {
  "$PROGRAM" watch "$@" 2>> log &
  watcher=$!
  trap 'kill $watcher 2> /dev/null || true' EXIT
}

stop() { kill -TERM $watcher; ends_with 143 $watcher; watcher=; }

# start_as_job ARGUMENT...: runs the watcher in a process group of its own, as an interactive shell
# would. Without one, Ctrl-Z may be ignored. It's `timeout` that makes the group, so the script's
# child is $job, and $watcher is that one's child.
start_as_job() {
  rm -f pid
  timeout 200 sh -c 'echo $$ > pid; exec "$PROGRAM" watch "$@"' sh "$@" 2>> log &
  job=$!
  trap 'kill $job 2> /dev/null || true; wait $job || true' EXIT
  wait_for test -s pid
  watcher=$(cat pid)
}

# wait_for COMMAND...: waits up to a minute for the command to succeed.
wait_for() {
  for _ in $(seq 1200); do
    if "$@"; then return; fi
    sleep 0.05
  done
  fail "still not true: $*"
}

shows() { grep -qsxF "$1" .uptohere/status; }
rewinds() { grep -c '^rewinding' log || true; }

# write_checker: makes the program ./checker from the shell code on standard input, which defines
# `work`. That's called for each request, with the checker's arguments and the request in $line. The
# answer is `ok`, unless it sets $result to another, or to nothing for no answer.
write_checker() {
  { echo '#!/bin/sh'; cat; } > checker
  cat >> checker <<'END'
while read -r line; do
  id=${line#*\"id\":}; id=${id%%[,\}]*}
  result=ok
  work "$@"
  if [ "$result" ]; then echo "{\"id\":$id,\"result\":\"$result\"}"; fi
done
END
  chmod +x checker
}

# gives CODE ARGUMENT...: expects that of `wait`, with a status in `out` or else one line in `error`.
# It doesn't get fd 3, on which a script may be keeping a save open.
gives() {
  expected=$1; shift
  code=0
  timeout 60 "$PROGRAM" wait "$@" > "$here/out" 2> "$here/error" 3>&- || code=$?
  if [ "$code" -le 1 ]; then error_lines=0; else error_lines=1; test ! -s "$here/out"; fi
  if [ "$code" != "$expected" ] || [ "$(wc -l < "$here/error")" != $error_lines ]; then
    fail "wait $*: $code, not $expected: $(cat "$here/out" "$here/error")"
  fi
}

# printed LINE...: expects each of these in the status that `wait` printed.
printed() {
  for line in "$@"; do grep -qxF "$line" "$here/out" || fail "wait didn't print $line"; done
}

# To run cases side by side, follow each with `& started`, and the last with `all_pass`.
cases=
started() { cases="$cases $!"; }

all_pass() {
  failures=0
  for pid in $cases; do wait "$pid" || failures=$((failures + 1)); done
  cases=
  test $failures = 0
}
