#!/bin/sh
# Installs the commit hook as README.md prints it, and commits with the real git.
set -eu
. "$(dirname "$0")/helpers.sh"

mkdir bin
sed -n '/^    #!\/bin\/sh/,/^[^ ]/s/^    //p' "$(dirname "$0")/../README.md" > hook
chmod +x hook
ln -s "$PROGRAM" bin/uptohere
export PATH="$top/bin:$PATH" GIT_CONFIG_GLOBAL=/dev/null GIT_CONFIG_NOSYSTEM=1

watcher=
watch_until_read() { start --demo "$@"; wait_for grep -qs '^checked' .uptohere/status; }

new_repository() {
  if [ "$watcher" ]; then stop; fi
  new_folder
  git init -q
  git config user.name Author
  git config user.email author@example.com
  cp "$top/hook" .git/hooks/pre-commit
}

commit() { git commit -q --allow-empty -m Proof "$@" > "$top/said" 2>&1; }
said() { cat "$top/said"; }
hook_passes() { commit "$@" || fail "a checked proof was refused: $(said)"; }

# hook_refuses WHY ARGUMENT...: expects the hook to refuse a commit, with a line that has WHY in it.
hook_refuses() {
  why=$1; shift
  if commit "$@"; then fail "it was committed, though $why"; fi
  said | grep -qF -- "$why" || fail "it didn't say that $why: $(said)"
}

# A claim is mended while the hook waits.
new_repository
echo 'Think 3000. Claim 1 = 2.' > a.v
git add a.v
watch_until_read a.v
(sleep 1; echo 'Think 3000. Claim 1 = 1.' > a.v) & editor=$!
hook_refuses "a.v isn't staged"
wait $editor
git add a.v
hook_passes

# A file was never added.
new_repository
echo 'Let a = 1.' > a.v
echo 'Claim a = 1.' > b.v
git add b.v
watch_until_read a.v b.v
hook_refuses "a.v isn't staged"
git add a.v
hook_passes

# However a proof is kept, it's refused while the commit wouldn't have it, and passes once it would.
right='Claim 1 = 1.'
wrong='Claim 1 = 2.'
staged_wrong() { echo "$wrong" > "$1"; git add -- "$1"; echo "$right" > "$1"; }

# kept NAME SETUP: s/a.v is right, and SETUP leaves the proof at NAME right but not staged.
kept() {
  new_repository
  mkdir s; echo "$right" > s/a.v
  eval "name=$1; $2"
  watch_until_read -- "$name"
  hook_refuses "$name isn't staged"
  git update-index -q --no-assume-unchanged s/a.v 2> /dev/null || true
  git add -f -- . ':!.uptohere' ':!log'
  hook_passes
}

kept s/a.v 'staged_wrong s/a.v'
kept proof.txt 'staged_wrong proof.txt'
kept "'-* of 1 in é.v '" 'git add s; staged_wrong "$name"'
kept ./s/../s/a.v :
kept '$PWD/s/a.v' 'staged_wrong s/a.v'
kept '$PWD.link/s/a.v' 'ln -s "$PWD" "$PWD.link"'
kept s/a.v 'echo s > .gitignore'
kept s/a.v 'git add --intent-to-add s/a.v'
kept s/a.v 'staged_wrong s/a.v; git update-index --assume-unchanged s/a.v'
kept a.v 'ln -s s/a.v a.v; git add s'
kept a.v 'ln -s s/a.v a.v; git add a.v; staged_wrong s/a.v'
kept a.v 'echo "$wrong" > b.v; ln -s b.v a.v; git add .; ln -sf s/a.v a.v'
kept t/a.v 'ln -s s t; git add s'

# It's the commit that counts, whatever the index has, and only its watched files.
new_repository
echo "$wrong" | tee a.v > unwatched.v
git add .
git commit -qm Start --no-verify
echo "$right" > a.v
watch_until_read a.v
git add a.v
hook_refuses "a.v isn't staged" unwatched.v
git reset -q
hook_passes --all
echo 'More.' >> unwatched.v
hook_passes

# A file that the commit can't hold gets it refused, and so does having no watcher.
new_repository
echo "$right" > ../outside.v
ln -s ../outside.v a.v
git add a.v
for name in ../outside.v "$top/outside.v" a.v; do
  watch_until_read "$name"
  hook_refuses "$name isn't staged"
  stop
done
hook_refuses "the proof isn't checked"

# Whatever is saved or staged on either side of each verdict, what's committed is right.
rm "$top/bin/uptohere"
cat > "$top/bin/uptohere" <<'END'
#!/bin/sh
save_claim() { echo "Claim 1 = $1." > a.v; }
blob() { echo "Claim 1 = $1." | git hash-object -w --stdin; }
stage_claim() { git update-index --cacheinfo "100644,$(blob "$1"),a.v"; }
eval "$BEFORE"
"$PROGRAM" "$@" || exit
eval "$AFTER"
END
chmod +x "$top/bin/uptohere"

new_repository
watch_until_read a.v
export BEFORE=: AFTER=:
echo "$right" > a.v
git add a.v
hook_passes
for staged in "$right" "$wrong"; do
  for BEFORE in : 'save_claim 1' 'save_claim 2' 'save_claim 1; stage_claim 2'; do
    for AFTER in : 'save_claim 1' 'save_claim 2' 'stage_claim 2' 'save_claim 2; stage_claim 2'; do
      echo "$staged" > a.v
      git add a.v
      if commit && [ "$(git show HEAD:a.v)" != "$right" ]; then
        fail "a false proof was committed from '$staged', with '$BEFORE' and then '$AFTER'"
      fi
    done
  done
done
