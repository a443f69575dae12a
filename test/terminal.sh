#!/bin/sh
# Runs a checker that prints warnings, with the watcher's standard error in each state that could
# hold it up.
set -eu
. "$(dirname "$0")/helpers.sh"

# It has a last word when it's stopped, which is neither a whole line nor UTF-8.
write_checker <<'END'
trap 'printf "goodbye\377" >&2; exit' TERM
work() {
  case $line in *Flood*) seq -f '%0999.0f' 50000 >&2 ;; esac
  echo "warning $id" >&2
}
END

# on_terminal SETTING: watches a.v on a terminal whose screen is `log`, and whose keys are fd 3.
on_terminal() {
  mkfifo keys
  exec 3<> keys
  SHELL=/bin/sh timeout 100 script -qfec \
    "stty ixon $1; echo \$\$ > pid; exec \"\$PROGRAM\" watch --checker ../checker --timeout 1s a.v" \
    /dev/null < keys > log 2>&1 & terminal=$!
  trap 'printf "\021" >&3; kill $(cat pid); wait $terminal || true' EXIT
}

ctrl_s() { printf '\023' >&3; sleep 0.2; }
ctrl_q() { printf '\021' >&3; }

checks() {
  wait_for grep -qsE "^(checked: $1 of $1|restarts)" .uptohere/status
  if grep -q restarts .uptohere/status; then fail "a healthy checker was killed"; fi
}

# on_pipe: watches a.v with its standard error on a full pipe, whose other end is fd 3.
on_pipe() {
  mkfifo pipe
  exec 3<> pipe
  yes '' | dd of=pipe oflag=nonblock bs=4096 2> /dev/null || true
  : > log
  "$PROGRAM" watch --checker ../checker --timeout 10s a.v 2> pipe 3<&- & watcher=$!
  trap 'kill $watcher; wait' EXIT
}

warnings() { grep -ao 'warning [0-9]*' log | tr -dc '0-9'; }
has_warned() { test "$(warnings)" = "$1"; }

paused() {
  on_terminal -tostop
  checks 2
  wait_for has_warned 12
  ctrl_s
  echo 'A. B. C. D.' > a.v
  checks 4
  sleep 5
  checks 4
  has_warned 12 || fail "the terminal wasn't paused"
  ctrl_q
  wait_for has_warned 1234
}

# The checker isn't in the terminal's foreground, so it couldn't write there itself.
tostop() {
  on_terminal tostop
  checks 2
  wait_for has_warned 12
}

closed_pipe() {
  on_pipe
  checks 2
  exec 3<&-
  echo 'A. B. C.' > a.v
  checks 3
}

# Each line is either shown whole and in order, or counted as dropped.
unread_pipe() {
  echo 'Flood.' > a.v
  on_pipe
  checks 1
  "$PROGRAM" wait > out
  exec 4< pipe 3<&-
  cat <&4 >> log &
  wait_for grep -q 'lines of the log were dropped' log
  echo 'Flood. B.' > a.v
  wait_for grep -qx 'warning 2' log
  shown=$(grep -cxE '[0-9]{999}' log)
  test "$shown" -gt 16000
  test "$(grep -xE '[0-9]{999}' log | cksum)" = "$(seq -f '%0999.0f' "$shown" | cksum)"

  # The flood is followed by a warning, and by the watcher's own `complete`.
  grep -qx "$((50002 - shown)) lines of the log were dropped" log
}

last_word() {
  start --checker ../checker a.v
  checks 2
  stop
  test "$(tail -c 8 log)" = "$(printf 'goodbye\377')"
}

for scene in paused tostop closed_pipe unread_pipe last_word; do
  (mkdir $scene; cd $scene; echo 'A. B.' > a.v; $scene) & started
done

all_pass
