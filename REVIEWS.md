# Reviews

## 2027-01-07, of 4179182
Two bugs. Each has a whole proof checked again for nothing. Neither marks anything wrongly.

### Bugs
**1. Ctrl-Z gets a healthy checker killed, if it has more than about 64 KB to print meanwhile.**
- Input: a.v is `A. B.`, watched with `--checker ./c.py --timeout 2s`. The checker accepts `A.` at
  once. On `B.` it works for 1 s, prints 700 lines of 100 bytes on standard output, and answers `ok`.
  Send the watcher SIGTSTP at 0.5 s, and SIGCONT 3 s later. One rejection with a message of 200 KB,
  and no other output, does the same. With the default timeout, it takes a Ctrl-Z of five minutes.
- Right answer: `complete` on resuming, with no restart. SPEC.md restarts a hung checker, and this one
  had its answer in half of its time. README.md lets a checker print other lines, and NOTES.md
  counts only one that blocks on standard *error* as hung. With 500 lines, or without Ctrl-Z, the
  answer is taken.
- What it did: on resuming, it logged `lost the checker: it gave no answer in 2s`, showed
  `restarts: 1`, and sent every statement again from `A.` SIGSTOP does the same.

**2. A run of quick saves in a later file doesn't hold off a rewind.**
- Input: a.v is `Let a = 1. Think 1000.` and b.v is `Claim 0 < 1.`, watched in that order with
  `--demo --rewind-delay 2s` until `complete`. Save a.v with `Let a = 12.` From 0.5 s to 3.5 s after
  that, save b.v every 33 ms as `Claim 0 < 2.`, `Claim 0 < 3.` and so on, closing it each time. An
  editor that saves at every key does that when one is held down. Then put a.v back.
- Right answer: a.v is never rewound. The time runs from the last save that changed a statement, in
  any watched file (README.md, and rule 12 in NOTES.md), so it's never up while the slip is there.
  With saves 52 ms apart or more, that's what happens.
- What it did: it logged `rewinding to before statement 1` at 2.05 s, after some 45 of those saves and
  within 33 ms of the last. It then rewound there again for the mended text. NOTES.md makes an
  exception for one save that isn't over within a second, but each of these was over at once.

### For the owner to decide
README.md or NOTES.md allows each of these. Each was seen, and could hurt.
1. **Deleting a last statement that loops doesn't cancel it, so the whole proof is checked again.**
   Watch `Let a = 1. Think 2000. Think 60000.` with `--demo --timeout 4s`, and delete or comment out
   the last statement while it's being checked. The status says `complete`, but the check runs on to
   its timeout, and then the checker is killed and starts from the top. Putting any other statement
   there cancels it at once. NOTES.md holds the cancel back so that a missing file or an unclosed
   comment loses no work, but this is an everyday edit, and SPEC.md says that a save rewinds "even if
   the checker was busy".
2. **The delay can use up a check's timeout.** With `--timeout 3s --rewind-delay 2s` on the same file,
   replace the last statement 2 s into its check. The checker is killed before the cancel is due, and
   starts from the top. Each further edit to a statement puts the cancel off again.
3. **A slow save in a later file lets a rewind go early.** As in bug 2, but b.v is written with a new
   statement at 0.5 s and kept open. The undo still goes out at 2 s.
4. **`wait` can exit with 0 on a false proof,** in two ways. A writer puts the true first half of a
   file and then is silent for 10 s. Or `Claim 1 = 1.` is made `Claim 1 = 2.` through a memory mapping
   that has been written before and is still open.
5. **The checker can get other tokens than the file has.** `a , , b` is sent as `a,, b`, `( | x | )` as
   `(| x |)`, `x ∘ ; y` as `x ∘; y` and `x →(* c *)> y` as `x →> y`. Where those are notations, the
   marks are for a different proof. The owner's earlier choice names only `A *(* why *)m`.
6. **Adding a statement at the end can wait for the whole delay,** if another was deleted from there,
   however long ago. Its undo is only sent then. README.md gives adding one as work that starts at
   once.

### What else was tried
All on the built program, and nothing more was found.
- Over 4,000 drawn saves of three files, made in five ways, with delays of 0 to 0.6 s, Ctrl-Z, a
  removed state folder, and a checker that's slow, rejects, crashes and ignores cancels. Every `wait`
  gave the right verdict. A change that's taken back within about 0.1 s, or while another file is
  being saved, may never be taken, and then doesn't start the delay again. That explains each early
  undo that I traced in those runs.
- Links that are retargeted, dangling or looped, folders that are replaced or appear later, a named
  pipe, odd file names, a file that's watched twice, one project inside another, and a second watcher.
- Answers with extra fields, control characters or half a character, `cat` and `yes` as checkers, a
  checker that leaves a daemon, `nohup`, SIGKILL, and durations up to 292 years.
- 1,000,000 statements, 8,000 files, a statement of 44 MB, a rejection of 5,000,000 lines, and
  comments nested 3,000,000 deep.
- 170 SIGSTOPs in the middle of a fast run, each longer than the timeout. One lost the checker, with
  `--timeout 300ms`, and that couldn't be repeated.

Not tried: a real proof checker, NFS, another user's files and a full disk.
