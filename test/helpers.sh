# Shared by the scripts here, which start in an empty folder with the built program in $PROGRAM.

# start ARGUMENT...: runs the watcher until the script ends.
start() {
  "$PROGRAM" watch "$@" 2>> log &
  watcher=$!
  trap 'kill $watcher 2> /dev/null || true' EXIT
}

# wait_for COMMAND...: waits up to a minute for the command to succeed.
wait_for() {
  for _ in $(seq 1200); do
    if "$@"; then return; fi
    sleep 0.05
  done
  echo "still not true: $*"
  cat .uptohere/status log
  exit 1
}

shows() { grep -qsxF "$1" .uptohere/status; }
rewinds() { grep -c '^rewinding' log || true; }

# To run cases side by side, follow each with `& started`, and the last with `all_pass`.
cases=
started() { cases="$cases $!"; }

all_pass() {
  failures=0
  for pid in $cases; do wait "$pid" || failures=$((failures + 1)); done
  cases=
  test $failures = 0
}
