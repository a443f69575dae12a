#!/bin/sh
# Renames and moves folders under a running watcher. Only the built program has the runtime's limits,
# which know each place by the path that it had at the start.
set -eu
. "$(dirname "$0")/helpers.sh"

never_logged() { if grep -q "$1" log; then fail "the log says $1"; fi; }

# saves_slowly FILE: puts a new file there twice, and expects neither to be read half written.
saves_slowly() {
  rm "$1"; exec 3> "$1"
  sleep 0.3
  printf 'Claim 1 = 1. (* c *) Claim 2 = 2.' >&3; exec 3>&-
  gives 0
  never_logged rewinding

  rm "$1"; exec 3> "$1"
  printf 'Claim 1 = 1.' >&3
  sleep 0.3
  gives 4 --timeout 1s
  printf ' Claim 1 = 2.' >&3; exec 3>&-
  gives 1
}

# Enters all/p in a new folder. The first file's text is at each of the places that a link may lead to.
new_project() {
  new_folder
  mkdir -p all/p/s all/p/t all/beside fixed deep/er
  echo 'Claim 1 = 1. Claim 2 = 2.' | tee all/p/s/a.v all/beside/a.v > fixed/a.v
  cd all/p
  echo 'Claim 3 = 3.' > b.v
}

# The ways to move the project's folder, all/p, or the one above it.
no_move() { :; }
rename_project() { mv all/p all/q; }
rename_parent() { mv all other; }
move_parent() { mv all deep/er; }
rename_and_leave_link() { mv all/p all/q; ln -s q all/p; }
rename_and_leave_copy() { cp -a all/p all/copy; mv all/p all/q; mv all/copy all/p; }

# watch_and_move NAME MOVE: watches NAME and b.v, and then makes one of those moves.
watch_and_move() {
  start --demo "$1" b.v
  wait_for grep -qsxE 'state: (complete|waiting)' .uptohere/status
  (cd "$here"; "$2")
}

# is_followed NAME FILE: expects the watched NAME to follow slow saves of FILE, which it leads to.
is_followed() {
  gives 0
  saves_slowly "$2"
  gives 1 "$1"
  never_logged Limits
  stop
}

is_missing() {
  gives 1
  printed 'reason: no such file or folder'
  never_logged Limits
  stop
}

# The ways to link a file. Each is given the move to make.
no_link() {
  watch_and_move s/a.v "$1"
  is_followed s/a.v s/a.v
}

relative_link() {
  ln -s s/a.v a.v
  watch_and_move a.v "$1"
  is_followed a.v s/a.v
}

link_in_subfolder() {
  ln -s ../s/a.v t/a.v
  watch_and_move t/a.v "$1"
  is_followed t/a.v s/a.v
}

chain_of_links() {
  ln -s s u; ln -s ../u/a.v t/a.v; ln -s t/a.v a.v
  watch_and_move a.v "$1"
  is_followed a.v s/a.v
}

link_through_absolute_folder() {
  ln -s "$here/fixed" t; ln -s t/fixed/a.v a.v
  watch_and_move a.v "$1"
  is_followed a.v t/fixed/a.v
}

absolute_link() {
  ln -s "$here/fixed" t; ln -s "$here/fixed/a.v" a.v
  watch_and_move a.v "$1"
  is_followed a.v t/fixed/a.v
}

link_changed_after_move() {
  ln -s ../beside/a.v a.v
  watch_and_move a.v "$1"
  ln -sf s/a.v a.v
  is_followed a.v s/a.v
}

absolute_link_made_after_move() {
  watch_and_move a.v "$1"
  ln -s "$(pwd -P)/s/a.v" a.v
  is_followed a.v s/a.v
}

link_out_of_project() {
  ln -s ../beside/a.v a.v
  watch_and_move a.v "$1"
  case $1 in
    # The runtime looks for what's above the working folder where that was at the start.
    rename_parent | move_parent) is_missing ;;
    *) is_followed a.v ../beside/a.v ;;
  esac
}

# However the folder is moved and the file is linked, a save goes as it does with neither.
for move in no_move rename_project rename_parent move_parent rename_and_leave_link \
    rename_and_leave_copy; do
  (
    for layout in no_link relative_link link_in_subfolder chain_of_links \
        link_through_absolute_folder absolute_link link_changed_after_move \
        absolute_link_made_after_move link_out_of_project; do
      scene="$layout $move"
      new_project
      $layout $move
    done
  ) & started
done
all_pass

# A second link that's absolute can't be seen, so the log has the line, but the save still goes right.
scene='a second link'
new_project
watch_and_move a.v rename_project
ln -s "$(pwd -P)/s/a.v" t/a.v; ln -s t/a.v a.v
gives 0
saves_slowly s/a.v
stop

# However a file comes to have no folder, the log says only that it's missing.
scene='no folder'
new_project
ln -s gone dangling; ln -s s linked
for name in nofolder/a.v nofolder/status no/folder/ s/no/a.v ../no/a.v "$PWD/no/a.v" no/../a.v \
    dangling/a.v linked/no/a.v b.v/no/a.v; do
  start --demo "$name"
  gives 1 "$name"
  printed 'reason: no such file or folder'
  until rm -r .uptohere; do :; done
  wait_for shows 'state: waiting'
  never_logged Limits
  stop
done
