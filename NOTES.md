# Notes

## Open questions
- **Which proof language?** SPEC.md names none. The watcher uses Rocq's punctuation: a period ends a
  statement, `(* comments *)` nest, and strings have double quotes. Only src/statements.stet knows.
- **Which checker protocol?** SPEC.md gives none, so README.md defines one. A real checker needs a
  small adapter.
- **What if a statement hangs the checker every time?** Retrying forever would keep the checker
  from ever being ready. The statement gets two tries, and then waits for an edit.

## Rules that must always hold
1. A statement is marked checked only if it, and everything before it, match what the checker
   accepted.
2. A save rewinds only to the first statement that really changed, even if the checker was busy.
3. Editing a comment rewinds nothing.
4. A late answer about text that I've replaced neither marks nor blames my new text.
5. A checker that hangs or dies is restarted and brought back to the frontier, and none of its
   processes is left behind.
6. No save is missed, however my editor writes the file.
