#!/bin/sh
# Installs the commit hook as README.md prints it, and commits with the real git.
set -eu
. "$(dirname "$0")/helpers.sh"

top=$PWD
mkdir bin
sed -n '/^    #!\/bin\/sh/,/^[^ ]/s/^    //p' "$(dirname "$0")/../README.md" > hook
chmod +x hook
ln -s "$PROGRAM" bin/uptohere
export PATH="$top/bin:$PATH" GIT_CONFIG_GLOBAL=/dev/null GIT_CONFIG_NOSYSTEM=1

# Leaves the last project, if there is one, for an empty one.
new_project() {
  if [ "${watcher-}" ]; then kill $watcher; wait $watcher || true; fi
  cd "$(mktemp -d "$top/project.XXXXXX")"
  git init -q
  git config user.name Author
  git config user.email author@example.com
  cp "$top/hook" .git/hooks/pre-commit
}

commit() { git commit -q --allow-empty -m Proof "$@" > "$top/said" 2>&1; }
fail() { echo "$1"; cat "$top/said"; exit 1; }
passes() { commit "$@" || fail "a checked proof was refused"; }

# refused WHY ARGUMENT...: expects the hook to refuse a commit, with a line that has WHY in it.
refused() {
  why=$1; shift
  if commit "$@"; then fail "it was committed, though $why"; fi
  grep -qF "$why" "$top/said" || fail "it didn't say that $why"
}

# A claim is mended while the hook waits.
new_project
echo 'Think 3000. Claim 1 = 2.' > a.v
git add a.v
start --demo a.v
(sleep 1; echo 'Think 3000. Claim 1 = 1.' > a.v) & editor=$!
refused "a.v isn't staged"
wait $editor
git add a.v
passes

# A file was never added.
new_project
echo 'Let a = 1.' > a.v
echo 'Claim a = 1.' > b.v
git add b.v
start --demo a.v b.v
refused "a.v isn't staged"
git add a.v
passes
