// What `wait` is waiting for, and whether the marks have settled it. It does no input or output.
import ./document { File, checkable, is_at, statement_count }
import ./session { Session }
import ./status

pub type Line = Int where it >= 1, "has to be at least 1"

// The files before the one at this index, and that one up to `line` or else to its end.
pub data Goal { file: Size, line: Line? = none }

pub type Verdict = met | stopped_short

// Whether the goal has what begins on this line of the file at `at`.
spec fn Goal.has(self, at: Int, line: Int) -> Bool {
  match @line {
    none => at <= @file
    some(last) => at < @file or (at == @file and line <= last)
  }
}

// Every statement in the goal is marked, and nothing in it is missing, unreadable or unfinished.
spec fn Goal.holds(self, files: [File], checked: Int) -> Bool {
  every at, file in files { @holds_in(file, at, checked - statement_count(files[..at])) }
}

// The same of one file, given how many marks are left over from those before it.
spec fn Goal.holds_in(self, file: File, at: Int, marks: Int) -> Bool {
  (if file.blocker is some(blocker) { not @has(at, blocker.first_line) })
    and every offset, statement in file.statements {
      if @has(at, statement.start.line) { offset < marks }
    }
}

// Returns none if there's more to wait for. Only the first `up_to_date` files are as last saved.
pub fn Goal.verdict(self, files: [File], up_to_date: Size, session: Session) -> Verdict? {
  proved require session.statements == checkable(files)

  claim (result == :met) == (@file < up_to_date and @holds(files, session.checked))
  claim (result == :stopped_short)
    == (@file < up_to_date
      and not @holds(files, session.checked)
      and status.summarize(files, session).state is :rejected | :stuck | :waiting)

  // No statement in the goal passes unless the checker accepted that very text, at that place.
  claim every at, file in files {
    every offset, statement in file.statements {
      every index: Int {
        if result == :met and @has(at, statement.start.line) and is_at(files, index, at, offset) {
          index < session.accepted.size and session.accepted[index] == statement.text
        }
      }
    }
  }

  // A proof that's complete never leaves anyone waiting, or fails them.
  claim if @file < up_to_date and status.summarize(files, session).state is :complete {
    result == :met
  }

  prove every at, file in files {
    every offset, statement in file.statements {
      every index: Int {
        if is_at(files, index, at, offset) and index < session.checked {
          session.accepted[index] == statement.text
        }
      }
    }
  } by {
    document.order_is_kept(files, index, at, offset)
  }

  if @file >= up_to_date { return none }
  if @is_met(files, session.checked) { return :met }
  if status.summarize(files, session).state is :checking { none } else { :stopped_short }
}

fn Goal.is_met(self, files: [File], checked: Size) -> Bool {
  claim result == @holds(files, checked)

  var rest: Int = checked
  for at, file in files {
    // So far, all of the goal that's in the files before this one is met.
    invariant rest == max(checked - statement_count(files[..at]), 0)
    invariant every done, earlier in files[..at] {
      @holds_in(earlier, done, checked - statement_count(files[..done]))
    }

    if at > @file { break }
    last_line = if at == @file { @line } else { none }
    marked = min(rest, file.statements.size)
    if file.statements[marked..].any(each => is_within(each.start.line, last_line)) { return false }
    if file.blocker is some(blocker) and is_within(blocker.first_line, last_line) { return false }
    rest -= marked
  }

  true
}

fn is_within(line: Int, last_line: Line?) -> Bool { line <= (last_line else return true) }
