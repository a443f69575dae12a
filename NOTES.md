# Notes

## Rules that must always hold
1. A statement is marked checked only if it, and everything before it, match what the checker
   accepted.
2. A save rewinds only to the first statement that really changed, even if the checker was busy.
3. Editing a comment rewinds nothing, nor does adding one in a place that README.md lists.
4. A late answer about text that I've replaced neither marks nor blames my new text.
5. A checker that hangs or dies is restarted and brought back to the frontier, and none of its
   processes is left behind.
6. No save is missed, however my editor writes the file.
7. A watcher that I've stopped with Ctrl-C or Ctrl-Z marks nothing, and a paused terminal doesn't
   stop it from watching. After Ctrl-Z, nothing is marked until the files have been read again.
8. The status never replaces a file that I named to be watched, or one behind a link that I didn't
   name.
9. `wait` exits with 0 only if the checker has accepted all of the goal, in the files as they were
   when I asked or at some time since.
10. Waiting never changes what the checker is asked, and never keeps the watcher from watching.
11. What `wait` keeps in the state folder doesn't pile up, and replaces no file of mine.
12. No undo or cancel is sent sooner than `--rewind-delay` after the last save that changed a
    statement, and one that's still needed then is sent.
13. README.md's hook passes a commit only if the watched files were checked as they're committed. So
    it refuses one that can't hold a watched file.
14. Deleting the statement that's being checked costs no more than replacing it.
15. Pausing the watcher or its terminal never gets a healthy checker killed. Once the watcher is
    resumed, the checker has at least the time that it had left, and at most one whole `--timeout`.

## Other rules
- package.stet lets the program read only the state folder and what the command line names, even
  where that costs a file that's reached by `..`. Two odd paths log `Limits: denied a read`, though
  both are watched as they should be: a relative link that goes on into the renamed working folder by
  its new name, and a path that's spelled like the status's but leads through a link and `..` to a
  missing folder.
- These stay as README.md gives them, by the owner's choice: the punctuation, with `...` and quotes in
  comments; `A *(* why *)m` being sent as `A *m`; our own protocol; two tries for a statement; the
  waits of 10 s and 50 ms; exit code 1 when the checker can't be started again; and the limits of
  `wait` on links to a missing file.
- How much space there is never counts. At a bracket, a name is made of Unicode's letters, marks and
  numbers, `_` and `'`. Elsewhere, all that's outside ASCII counts as a letter, and so does a period.
- Outside the places that README.md lists, a comment that touches two letters or two symbols counts
  as a space, unless one of them is a parenthesis or a comma.
- A statement, a comment or a string can't run on into the next file. Nothing after an unfinished
  one is checked, nor after a statement that isn't UTF-8. A comment may hold any bytes.
- The checker isn't told which file a statement is in, so moving one across the boundary between two
  files rewinds nothing, if they're saved together.
- Saves are together if each begins within 50 ms of another's last write. They take effect as one
  when the last is over. After a second, those that are over take effect anyway, and the other files
  are shown as being written.
- Nothing is undone until there's a different statement to check. Nor is a check canceled until then,
  unless its statement is gone and no file is missing, unreadable, unfinished or being written. So a
  missing file or an unclosed comment takes the marks away, and mending it brings them back with no
  checking. So does putting back accepted statements that were removed from the end.
- The time for `--rewind-delay` runs from when a save takes effect. Each file's statements are
  compared with those last read from it, even past a file that's missing or unfinished. So moving a
  statement to another file starts the time again, and a slow save or Ctrl-Z alone doesn't.
- A file that goes missing or unreadable, or a comment left open above other statements, starts that
  time again, since it takes statements away. So does mending it, if that brings any back.
- When that time is up, a save that's under way is waited for until it takes effect. One that isn't
  over within a second holds up no rewind in an earlier file, and counts once it's over.
- A check that goes on during the delay keeps its timeout. If it's accepted while its text is
  replaced, that counts when the text comes back. If it's rejected then, it's tried again.
- A checker that's lost during the delay leaves nothing to undo, so the new one starts on the files as
  they are.
- A rejected or stuck statement is tried again only once it, or one before it, has changed.
- A lost checker counts against a statement only if its check hadn't been canceled. Any answer to a
  check at that place, or a change before it, gives the statement both of its tries again.
- The frontier keeps its marks while a new checker is brought back to it. If that checker rejects a
  statement on the way, or is stuck on one, the frontier drops to there.
- A checker starts when there's first something to check, and a second after the last one has gone.
  Its time to start counts toward its first statement. It's stopped by SIGTERM, and SIGKILL a second
  later, along with all that it started.
- A pause that ends with SIGCONT gives the checker up to 100 ms more than it had left. Any other time
  that the watcher is held up for over a second, as in a frozen container, counts as 100 ms.
- A line from the checker of over 64 MiB gets it restarted.
- A cancel doesn't start the count of 100 logged lines again, and nor does an answer.
- The watcher doesn't wait for its log to be read. It keeps 16 MiB of lines, then drops them and says
  how many, and gives the last ones a second when it ends. The checker's standard error counts among
  them. If it stops in the middle of a line, the watcher's next line starts a new one.
- If a save isn't over within a second, the file is shown as being written. At the start and after
  Ctrl-Z, the files count as having been quiet for 50 ms.
- A file that's another user's or on NFS counts as open only from a write that inotify reports until
  its next close.
- What inotify can't report, such as a save over NFS, is found within about half a second by the
  file's size, time and inode. Such a save is missed if it keeps all three, as a write through a
  memory mapping can until the file is closed.
- The folder for `--state` can't hold the checker, nor a link to a file outside it that's watched.
- A watcher removes the old status as it starts. One that something else changes or removes is put
  right within a second.
- If a watched path comes to lead to the status after the start, as by a new link, the watcher
  replaces only its own last status there. Once anything else is saved there, it leaves that alone,
  logs that it can't write the status, and goes on.
- If the status can't be written, the old one is removed if it can be, and the watcher goes on and
  keeps trying.
- If `.uptohere` becomes a link, the status can't be written. Nothing behind the link is changed or
  stays locked, even the watcher's own old status. A link at the status's own name is replaced.
- SIGTTIN and SIGTTOU count as freezing the watcher, so `wait` gets no answer until it's resumed.
- `wait` exits with 1 only once checking has stopped, even if a file in the goal is already known to
  be missing. It waits for a save in the goal even if an earlier statement is rejected.
- A save in the goal that's together with one after the goal takes effect with it, so `wait` may take
  that second too. A save that leaves the statements and their positions as they were doesn't.
- FILE is matched to a watched file once, when the watcher reads the question. A hard link will do.
- The second for a watcher to start is also allowed for one to be resumed. It counts toward
  `--timeout`, so with no watcher, a timeout of under a second gives 4. A timeout of 0 gives 2.
- `wait` goes on through a removal of the state folder, if the same watcher puts it back.
- `wait` needs to write in the state folder. If it can't, or the watcher can't read its question, it
  exits with 3. An answer that the watcher can't write, as on a full disk, is tried until it can be.
- If `wait` can't print the status, it says so, and its exit code is still the verdict's.
