# Reviews

## 2027-01-07, of 92abd31
Five bugs. The first two can pass a false proof. The code is as it was for the review below, whose
findings aren't repeated here.

### Bugs
**1. README.md's commit hook lets a false proof be committed.**
- Input: install the hook as it's printed. a.v is `Think 3000. Claim 1 = 2.` Stage it, start
  `watch --demo a.v`, and run `git commit`. A second later, while the hook waits, save a.v as
  `Think 3000. Claim 1 = 1.` The hook may wait for ten minutes, so there's time to go on editing.
- Right answer: the commit is refused, as it is without that save. The hook is there to see that what's
  committed is checked, and its own comment says that the saved files have to be what's staged.
- What it did: it printed `state: complete`, and the commit was made, with `Claim 1 = 2.` in it.
  `wait` itself was right about the saved text.
- A watched file that was never added gets through too. Watch a.v, which is `Let a = 1.`, and b.v, which
  is `Claim a = 1.`, and stage only b.v. The commit is made, without the definition.

**2. Once the project's folder is renamed, a file behind a link is read half written.**
- Input: in a folder p, a.v is a link to s/a.v, which is `Claim 1 = 1. Claim 2 = 2.` Run
  `watch --demo a.v` there until `complete`, and rename p to q. Remove s/a.v, open a new one, and write
  `Claim 1 = 1.` After 0.3 s run `wait --timeout 1s`, and then write ` Claim 1 = 2.` and close it.
- Right answer: `wait` exits with 4, as it does without the rename or without the link. README.md says
  that a file isn't read while it's open for writing, even behind a link, and that `wait` waits for it.
- What it did: `wait` exited with 0 at once, and printed `complete` and `checked: 1 of 1`. The log said
  `Limits: denied a read of "…/q/s/a.v", which package.stet doesn't list`.
- It loses work too. Watch another file after a.v, and have the new s/a.v stay empty for 0.3 s and then
  differ only by a comment. The log says `rewinding to before statement 1` twice, against rule 3.

**3. On a terminal with `stty tostop`, a checker that prints a warning is stuck.**
- Input: in an interactive shell, run `stty tostop` and then the watcher, in the foreground. a.v is
  `A. B.`, and the checker prints one line on standard error before each `ok`.
- Right answer: `complete`, with the warnings shown, as without `tostop`. README.md says that the
  checker's standard error is the watcher's, and nothing was put in the background.
- What it did: it killed two checkers, and showed `stuck`, `checked: 0 of 2` and
  `reason: it needed the terminal`. No warning was shown.

**4. Freezing the watcher can get a healthy checker killed, even one that prints only its answers.**
- Input: a.v is one statement with a string of 200 KB, watched with `--timeout 2s`. The checker takes
  1 s to start, and then accepts anything. Send the watcher SIGTSTP at 0.5 s, and SIGCONT 3 s later.
- Or, for the loss that the review below couldn't repeat: watch 1,000,000 of `Claim 1 = 1.` with
  `--demo --timeout 200ms`, and send SIGSTOP, then SIGCONT 230 ms later, again and again.
- Right answer: no restart, since neither checker hung.
- What it did: it logged `lost the checker: it gave no answer in …` and began from the top. For the
  second input that was 7 times in 804, and never in 708 with SIGTSTP in place of SIGSTOP.

**5. `wait` gives up if the state folder is removed twice in quick succession.**
- Input: `wait` is waiting on `Think 600000.` Run `rm -rf .uptohere`, and run it again as soon as the
  status is back.
- Right answer: it goes on waiting. NOTES.md says so if the same watcher puts the folder back, as it did.
- What it did: it exited with 3 and `the watcher ended or was suspended before it answered`, 10 times
  in 10. It also happened in a run with random gaps of 0.2 to 1.3 s, but never in 500 removals that were
  further apart than that.

### For the owner to decide
README.md or NOTES.md allows each of these, or is silent. Each was seen, and could hurt.
1. **Pausing the terminal can take away every mark, and unpausing doesn't bring them back.** Use the
   checker of bug 3 with `--timeout 1s` and no `tostop`. Once it's `complete`, press Ctrl-S and add a
   statement. The checker blocks on its warning and counts as hung, and so do the next two, on the first
   statement. After Ctrl-Q the status stays `stuck` with `checked: 0 of 3`, until that first statement is
   changed or the watcher is restarted. Rule 7 reads as if a paused terminal did no harm.
2. **Quotes in comments can hide a false statement.** `(* "(*" *) Claim 1 = 2. (* "*)" *)` is `complete`
   with `checked: 0 of 0`, and `wait` exits with 0. Where quotes count in comments, as in Rocq, that's a
   claim between two comments. README.md shows only a comment that closes early, which is soon noticed.
3. **`--state .` replaces a file of mine named `status`,** with no warning, unless it's watched. If
   `status` is a link to a folder and `status/a.v` is watched, the link is removed.
4. **`kill -9 $(pidof PROGRAM)` leaves the checker's own children running,** since `pidof` also finds the
   helper process that clears them up. Killing only the watcher leaves nothing.

### What else was tried
All on the built program, and nothing more was found.
- A real terminal and shell: Ctrl-Z, `bg`, `fg`, `kill %1`, Ctrl-\, a pipe to `tee`, and closing it. In
  over 2,000 Ctrl-Zs, most under load, the status was always `stopped`. A SIGCONT within about 1 ms of
  SIGTSTP is lost, and the watcher stays suspended until another.
- Checkers that are wrapped in `sh`, `env` or `timeout`, close a stream, stop themselves, kill their
  group, or are rebuilt or relinked. Their environment, their time to clean up, and odd JSON.
- Paths with `/./`, `..` or bytes that aren't UTF-8, `wait` from another folder, and links that appear
  late. A watched folder that's missing at the start only logs a needless `Limits: denied a read`.
- Another user's files and unreadable ones, with the watcher's capabilities dropped. Failing writes and
  no free descriptors, by lowering its limits. It recovered from each.
- The rewind delay with Ctrl-Z, a missing file, and a rejected or stuck statement.
- 300 waiters, 800 saves with a backup kept of each, and 5,000,000 lines from a checker. With 16,000
  files, a `wait` doubles the time that the stand-in's checking takes, from 13 s to 27 s.

Still not tried: a real proof checker, NFS and a disk that's really full.

## 2027-01-07, of 4179182
Two bugs. Each has a whole proof checked again for nothing. Neither marks anything wrongly.

### Bugs
**1. Ctrl-Z gets a healthy checker killed, if it has more than about 64 KB to print meanwhile.**
- Input: a.v is `A. B.`, watched with `--checker ./c.py --timeout 2s`. The checker accepts `A.` at
  once. On `B.` it works for 1 s, prints 700 lines of 100 bytes on standard output, and answers `ok`.
  Send the watcher SIGTSTP at 0.5 s, and SIGCONT 3 s later. One rejection with a message of 200 KB,
  and no other output, does the same. With the default timeout, it takes a Ctrl-Z of five minutes.
- Right answer: `complete` on resuming, with no restart. SPEC.md restarts a hung checker, and this one
  had its answer in half of its time. README.md lets a checker print other lines, and NOTES.md
  counts only one that blocks on standard *error* as hung. With 500 lines, or without Ctrl-Z, the
  answer is taken.
- What it did: on resuming, it logged `lost the checker: it gave no answer in 2s`, showed
  `restarts: 1`, and sent every statement again from `A.` SIGSTOP does the same.

**2. A run of quick saves in a later file doesn't hold off a rewind.**
- Input: a.v is `Let a = 1. Think 1000.` and b.v is `Claim 0 < 1.`, watched in that order with
  `--demo --rewind-delay 2s` until `complete`. Save a.v with `Let a = 12.` From 0.5 s to 3.5 s after
  that, save b.v every 33 ms as `Claim 0 < 2.`, `Claim 0 < 3.` and so on, closing it each time. An
  editor that saves at every key does that when one is held down. Then put a.v back.
- Right answer: a.v is never rewound. The time runs from the last save that changed a statement, in
  any watched file (README.md, and rule 12 in NOTES.md), so it's never up while the slip is there.
  With saves 52 ms apart or more, that's what happens.
- What it did: it logged `rewinding to before statement 1` at 2.05 s, after some 45 of those saves and
  within 33 ms of the last. It then rewound there again for the mended text. NOTES.md makes an
  exception for one save that isn't over within a second, but each of these was over at once.

### For the owner to decide
README.md or NOTES.md allows each of these. Each was seen, and could hurt.
1. **Deleting a last statement that loops doesn't cancel it, so the whole proof is checked again.**
   Watch `Let a = 1. Think 2000. Think 60000.` with `--demo --timeout 4s`, and delete or comment out
   the last statement while it's being checked. The status says `complete`, but the check runs on to
   its timeout, and then the checker is killed and starts from the top. Putting any other statement
   there cancels it at once. NOTES.md holds the cancel back so that a missing file or an unclosed
   comment loses no work, but this is an everyday edit, and SPEC.md says that a save rewinds "even if
   the checker was busy".
2. **The delay can use up a check's timeout.** With `--timeout 3s --rewind-delay 2s` on the same file,
   replace the last statement 2 s into its check. The checker is killed before the cancel is due, and
   starts from the top. Each further edit to a statement puts the cancel off again.
3. **A slow save in a later file lets a rewind go early.** As in bug 2, but b.v is written with a new
   statement at 0.5 s and kept open. The undo still goes out at 2 s.
4. **`wait` can exit with 0 on a false proof,** in two ways. A writer puts the true first half of a
   file and then is silent for 10 s. Or `Claim 1 = 1.` is made `Claim 1 = 2.` through a memory mapping
   that has been written before and is still open.
5. **The checker can get other tokens than the file has.** `a , , b` is sent as `a,, b`, `( | x | )` as
   `(| x |)`, `x ∘ ; y` as `x ∘; y` and `x →(* c *)> y` as `x →> y`. Where those are notations, the
   marks are for a different proof. The owner's earlier choice names only `A *(* why *)m`.
6. **Adding a statement at the end can wait for the whole delay,** if another was deleted from there,
   however long ago. Its undo is only sent then. README.md gives adding one as work that starts at
   once.

### What else was tried
All on the built program, and nothing more was found.
- Over 4,000 drawn saves of three files, made in five ways, with delays of 0 to 0.6 s, Ctrl-Z, a
  removed state folder, and a checker that's slow, rejects, crashes and ignores cancels. Every `wait`
  gave the right verdict. A change that's taken back within about 0.1 s, or while another file is
  being saved, may never be taken, and then doesn't start the delay again. That explains each early
  undo that I traced in those runs.
- Links that are retargeted, dangling or looped, folders that are replaced or appear later, a named
  pipe, odd file names, a file that's watched twice, one project inside another, and a second watcher.
- Answers with extra fields, control characters or half a character, `cat` and `yes` as checkers, a
  checker that leaves a daemon, `nohup`, SIGKILL, and durations up to 292 years.
- 1,000,000 statements, 8,000 files, a statement of 44 MB, a rejection of 5,000,000 lines, and
  comments nested 3,000,000 deep.
- 170 SIGSTOPs in the middle of a fast run, each longer than the timeout. One lost the checker, with
  `--timeout 300ms`, and that couldn't be repeated.

Not tried: a real proof checker, NFS, another user's files and a full disk.
