#!/bin/sh
# A proof of 100,000 statements in 100 files, and one statement of 10 MB.
set -eu
. "$(dirname "$0")/helpers.sh"

for file in $(seq 100 199); do
  seq 1000 | sed "s/.*/Let x${file}_& = &. (* A remark. *)/" > "$file.v"
done
{ printf 'Claim 0'; yes ' + 0' | head -2500000 | tr -d '\n'; echo ' = 0.'; } > 200.v

start --demo ./*.v
wait_for shows 'checked: 100001 of 100001'

sed -i 's/A remark/Another/' 100.v
sed -i 's/x199_999 = 999/x199_999 = y/' 199.v
wait_for shows 'state: rejected'
shows 'checked: 99998 of 100001'
test "$(grep '^rewinding' log)" = 'rewinding to before statement 99999'
