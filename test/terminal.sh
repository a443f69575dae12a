#!/bin/sh
# Runs a checker that prints warnings, with the watcher on a real terminal.
set -eu
. "$(dirname "$0")/helpers.sh"

top=$PWD
fail() { echo "$scene: $1"; cat .uptohere/status; tail -5 log; exit 1; }

cat > checker <<'END'
#!/bin/sh
while read -r line; do
  id=${line#*\"id\":}; id=${id%%[,\}]*}
  echo "warning $id" >&2
  echo "{\"id\":$id,\"result\":\"ok\"}"
done
END
chmod +x checker

# on_terminal SETTING: watches a.v on a terminal whose screen is `log`, and whose keys are fd 3.
on_terminal() {
  mkfifo keys
  exec 3<> keys
  SHELL=/bin/sh timeout 100 script -qfec \
    "stty ixon $1; echo \$\$ > pid; exec \"\$PROGRAM\" watch --checker ../checker --timeout 1s a.v" \
    /dev/null < keys > log 2>&1 & terminal=$!
  trap 'printf "\021" >&3; kill $(cat pid); wait $terminal || true' EXIT
}

ctrl_s() { printf '\023' >&3; sleep 0.2; }
ctrl_q() { printf '\021' >&3; }

checks() {
  wait_for grep -qsE "^(checked: $1 of $1|restarts)" .uptohere/status
  if grep -q restarts .uptohere/status; then fail "a healthy checker was killed"; fi
}

scene=Ctrl-S
mkdir paused; cd paused
echo 'A. B.' > a.v
on_terminal -tostop
checks 2
ctrl_s
echo 'A. B. C.' > a.v
checks 3
sleep 5
checks 3
if grep -q 'warning 3' log; then fail "the terminal wasn't paused"; fi
ctrl_q
wait_for grep -q 'warning 3' log
