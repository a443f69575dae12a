# Notes
A name after "Limit" is an entry in [README.md's limits](README.md#limits), which says where the rule
stops.

## Rules that must always hold
1. A statement is marked checked only if it, and everything before it, match what the checker
   accepted. Limits: *Quotes in comments*, *Joined symbols* and *A stale status*.
2. A save rewinds only to the first statement that really changed, even if the checker was busy.
   Editing a comment rewinds nothing, nor does adding one in a place that README.md lists. Limit:
   *Half-written files*.
3. A late answer about text that I've replaced neither marks nor blames my new text.
4. A checker that hangs or dies is restarted and brought back to the frontier, and none of its
   processes is left behind. Limit: *Killing every process*.
5. No save is missed, however my editor writes the file. Limit: *Unseen saves*.
6. Deleting the statement that's being checked costs no more than replacing it. Otherwise nothing is
   undone or canceled until there's a different statement to check, and a deletion counts only while
   no file is missing, unreadable, unfinished or being written. So a missing file or an unclosed
   comment takes the marks away, and mending it brings them back with no checking. So does putting
   back accepted statements that were removed from the end. Limit: *Adding after deleting*.
7. No undo or cancel is sent sooner than `--rewind-delay` after the last save that changed a
   statement, and one that's still needed then is sent. Limits: *Quick or slow saves* and *The delay
   and the timeout*.
8. Stopping or pausing does no harm. A watcher that I've stopped with Ctrl-C or Ctrl-Z marks nothing,
   and after Ctrl-Z nothing is marked until the files have been read again. A paused terminal doesn't
   stop it from watching. Pausing either never gets a healthy checker killed: once the watcher is
   resumed, the checker has at least the time that it had left, and at most one whole `--timeout`.
   Limits: *A stale status* and *Resuming at once*.
9. The status never replaces a file that I named to be watched, or one behind a link that I didn't
   name. Limit: *A file named `status`*.
10. `wait` exits with 0 only if the checker has accepted all of the goal, in the files as they were
    when I asked or at some time since. Limits: *Quotes in comments*, *Joined symbols*, *Half-written
    files* and *Unseen saves*.
11. Waiting never changes what the checker is asked, and never keeps the watcher from watching. What
    it keeps in the state folder doesn't pile up, and replaces no file of mine.
12. README.md's hook passes a commit only if the watched files were checked as they're committed. It
    has the limits of rule 10, and *Files that a commit can't hold*.

## Other rules
### Statements
- At a bracket, a name is made of Unicode's letters, marks and numbers, `_` and `'`. Elsewhere, all
  that's outside ASCII counts as a letter, and so does a period.
- Outside the places that README.md lists, a comment that touches two letters or two symbols counts
  as a space, unless one of them is a parenthesis or a comma. Limit: *Joined symbols*.
- A statement, a comment or a string can't run on into the next file. Nothing is checked after a
  statement that isn't UTF-8, but a comment may hold any bytes.
- The checker isn't told which file a statement is in, so moving one across the boundary between two
  files rewinds nothing, if they're saved together.

### Saves
- Saves are together if each begins within 50 ms of another's last write. They take effect as one
  when the last is over. After a second, those that are over take effect anyway, and a file whose save
  isn't is shown as being written.
- At the start and after Ctrl-Z, the files count as having been quiet for 50 ms.
- A file that's another user's or on NFS counts as open only from a write that inotify reports until
  its next close. Limit: *Half-written files*.
- What inotify can't report, such as a save over NFS, is found within about half a second by the
  file's size, time and inode. Limit: *Unseen saves*.

### The rewind delay
- The time starts when a save takes effect, if a file's statements differ from those last read from
  it, even past a file that's missing or unfinished. So it starts again when a statement moves to
  another file, or when a file that's missing or unreadable, or an open comment, takes statements away
  or gives them back. A slow save or Ctrl-Z alone doesn't start it.
- When the time is up, a save that's under way is waited for, for up to a second. Limit: *Quick or
  slow saves*.
- A check that's accepted during the delay, while its text is replaced, counts when the text comes
  back. One that's rejected then is tried again. If the checker is lost, there's nothing to undo, so
  the new one starts on the files as they are. Limit: *The delay and the timeout*.

### The checker
- A rejected statement, like a stuck one, is tried again only once it or one before it has changed.
  A change before a statement gives it both of its tries again.
- If a new checker rejects a statement on its way back to the frontier, the frontier drops to there.
- A checker starts when there's first something to check, and a second after the last one has gone.
  Its time to start counts toward its first statement. It's stopped by SIGTERM, and SIGKILL a second
  later, along with all that it started.
- A line from the checker of over 64 MiB gets it restarted.
- A pause that ends with SIGCONT gives the checker up to 100 ms more than it had left. Any other time
  that the watcher is held up for over a second, as in a frozen container, counts as 100 ms. SIGTTIN
  and SIGTTOU freeze the watcher as SIGSTOP does.
- The watcher's own log doesn't wait to be read either. It shares the 16 MiB of the checker's standard
  error, and the last lines get a second when the watcher ends. If the checker stops in the middle of
  a line, the watcher's next line starts a new one.

### The state folder
- The folder for `--state` can't hold the checker, nor a link to a file outside it that's watched.
- A watcher removes the old status as it starts. One that something else changes or removes is put
  right within a second, and a link at the status's own name is replaced.
- If the status can't be written, the old one is removed if it can be, and the watcher goes on and
  keeps trying.
- If a watched path comes to lead to the status after the start, as by a new link, the watcher
  replaces only its own last status there. Once anything else is saved there, it leaves that alone,
  logs that it can't write the status, and goes on.
- If `.uptohere` becomes a link, the status can't be written. Nothing behind the link is changed or
  stays locked, even the watcher's own old status.

### Waiting
- `wait` exits with 1 only once checking has stopped, even if a file in the goal is already known to
  be missing. It waits for a save in the goal even if an earlier statement is rejected.
- A save in the goal that's together with one after the goal takes effect with it, so `wait` may take
  that second too. A save that leaves the statements and their positions as they were doesn't.
- FILE is matched to a watched file once, when the watcher reads the question. A hard link will do.
  Limit: *Naming a missing file to `wait`*.
- The second for a watcher to start is also allowed for one to be resumed. It counts toward
  `--timeout`, so with no watcher, a timeout of under a second gives 4. A timeout of 0 gives 2.
- `wait` goes on through a removal of the state folder, if the same watcher puts it back. Limit:
  *Removing the state folder twice*.
- `wait` needs to write in the state folder. If it can't, or the watcher can't read its question, it
  exits with 3. An answer that the watcher can't write, as on a full disk, is tried until it can be.
- If `wait` can't print the status, it says so, and its exit code is still the verdict's.
