#!/bin/sh
# Checks the proof in demo/, and then makes it false.
set -eu
. "$(dirname "$0")/helpers.sh"

mkdir demo
cp "$(dirname "$0")"/../demo/*.v demo
start --demo --timeout 5s demo/definitions.v demo/theorems.v
gives 0; printed 'checked: 8 of 8'

sed -i 's/Let c = 5/Let c = 6/' demo/definitions.v
gives 1
printed 'state: rejected' 'checked: 5 of 8' 'frontier: demo/definitions.v:6:10' \
  'next: demo/theorems.v:2:1' "reason: 25 isn't equal to 36"
test "$(grep '^rewinding' log)" = 'rewinding to before statement 5'
