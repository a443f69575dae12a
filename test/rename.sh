#!/bin/sh
# Renames and moves folders under a running watcher. Only the built program has the runtime's limits,
# which know each place by the path that it had at the start.
set -eu
. "$(dirname "$0")/helpers.sh"

never_logged() { if grep -q "$1" log; then fail "the log says $1"; fi; }

# saves_slowly FILE: puts a new file there twice, and expects neither to be read half written.
saves_slowly() {
  rm "$1"; exec 3> "$1"
  sleep 0.3
  printf 'Claim 1 = 1. (* c *) Claim 2 = 2.' >&3; exec 3>&-
  gives 0
  never_logged rewinding

  rm "$1"; exec 3> "$1"
  printf 'Claim 1 = 1.' >&3
  sleep 0.3
  gives 4 --timeout 1s
  printf ' Claim 1 = 2.' >&3; exec 3>&-
  gives 1
}

# Enters all/p in a new folder. The first file's text is at each of the places that a link may lead to.
new_project() {
  new_folder
  mkdir -p all/p/s all/p/t all/beside fixed deep/er
  echo 'Claim 1 = 1. Claim 2 = 2.' | tee all/p/s/a.v all/beside/a.v > fixed/a.v
  cd all/p
  echo 'Claim 3 = 3.' > b.v
}

# start_moved NAME BEFORE AFTER: watches NAME, with links that are made before or after $move.
start_moved() {
  scene="$2; $move; $3"
  new_project
  eval "$2"
  start --demo "$1" b.v
  wait_for grep -qsxE 'state: (complete|waiting)' .uptohere/status
  (cd "$here"; eval "$move")
  eval "$3"
}

# watch_moved NAME FILE BEFORE AFTER: does that, and saves FILE, which NAME leads to.
watch_moved() {
  start_moved "$1" "$3" "${4-}"
  gives 0
  saves_slowly "$2"
  gives 1 "$1"
  never_logged Limits
  stop
}

# The runtime looks for what's above the working folder where that was at the start.
is_missing_once_moved() {
  start_moved a.v "$1" :
  gives 1
  printed 'reason: no such file or folder'
  never_logged Limits
  stop
}

# However the folder is moved and the file is linked, a save goes as it does with neither.
for move in : 'mv all/p all/q' 'mv all other' 'mv all deep/er' 'mv all/p all/q; ln -s q all/p' \
    'cp -a all/p all/copy; mv all/p all/q; mv all/copy all/p'; do
  (
    watch_moved s/a.v s/a.v :
    watch_moved a.v s/a.v 'ln -s s/a.v a.v'
    watch_moved t/a.v s/a.v 'ln -s ../s/a.v t/a.v'
    watch_moved a.v s/a.v 'ln -s s u; ln -s ../u/a.v t/a.v; ln -s t/a.v a.v'
    watch_moved a.v t/fixed/a.v 'ln -s "$here/fixed" t; ln -s t/fixed/a.v a.v'
    watch_moved a.v t/fixed/a.v 'ln -s "$here/fixed" t; ln -s "$here/fixed/a.v" a.v'
    watch_moved a.v s/a.v 'ln -s ../beside/a.v a.v' 'ln -sf s/a.v a.v'
    watch_moved a.v s/a.v : 'ln -s "$(pwd -P)/s/a.v" a.v'
    case $move in
      'mv all '*) is_missing_once_moved 'ln -s ../beside/a.v a.v' ;;
      *) watch_moved a.v ../beside/a.v 'ln -s ../beside/a.v a.v' ;;
    esac
  ) & started
done
all_pass

# A second link that's absolute can't be seen, so the log has the line, but the save still goes right.
move='mv all/p all/q'
start_moved a.v : 'ln -s "$(pwd -P)/s/a.v" t/a.v; ln -s t/a.v a.v'
gives 0
saves_slowly s/a.v
stop

# However a file comes to have no folder, the log says only that it's missing.
scene=
new_project
ln -s gone dangling; ln -s s linked
for name in nofolder/a.v nofolder/status no/folder/ s/no/a.v ../no/a.v "$PWD/no/a.v" no/../a.v \
    dangling/a.v linked/no/a.v b.v/no/a.v; do
  start --demo "$name"
  gives 1 "$name"
  printed 'reason: no such file or folder'
  until rm -r .uptohere; do :; done
  wait_for shows 'state: waiting'
  never_logged Limits
  stop
done
