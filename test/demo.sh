#!/bin/sh
# Runs the example in README.md as it's printed, which checks the proof in demo/ and makes it false.
set -eu
. "$(dirname "$0")/helpers.sh"

readme=$(dirname "$0")/../README.md
mkdir demo
cp "$(dirname "$0")"/../demo/*.v demo
start $(sed -n 's/^    uptohere watch //p' "$readme")
gives 0; printed 'checked: 8 of 8'

grep '^    sed -i' "$readme" | sh
gives 1
printed 'state: rejected' 'checked: 5 of 8' 'frontier: demo/definitions.v:6:10' \
  'next: demo/theorems.v:2:1' "reason: 25 isn't equal to 36"
test "$(cat out)" = "$(sed -n '/^    state:/,/^$/s/^    //p' "$readme")"
test "$(grep '^rewinding' log)" = 'rewinding to before statement 5'
