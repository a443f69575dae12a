// The text of the status file. README.md describes its lines.
import printf
import ./document { File, checkable, is_at, statement_count }
import ./session { Session }
import ./statements { Position }

pub type State = checking | complete | rejected | stuck | waiting

// What's happening just past the frontier.
pub data Summary { state: State, place: Text? = none, reason: Text? = none }

pub fn Summary.headline(self) -> Text {
  [@place, @state.name, @reason].filter_map(part => part).join(": ")
}

// With no watcher, the files may change unseen, so nothing is marked.
pub const stopped: Str = "state: stopped\n"

pub fn summarize(files: [File], session: Session) -> Summary {
  proved require session.statements == checkable(files)

  // A proof is never called complete with a statement unchecked, or a file missing or unfinished.
  claim (result.state is :complete)
    == (session.checked == statement_count(files) and every file in files { file.blocker is none })

  // Until the session runs out of statements, it's about the first one that isn't marked.
  claim every at, file in files {
    every offset, next in file.statements {
      if is_at(files, session.checked, at, offset) and session.checked < session.statements.size {
        result.place == place_text(file.name, next.start)
      }
    }
  }

  claim if session.checked < session.statements.size {
    match session.trouble() {
      none => result.state is :checking and result.reason is none
      some(:rejected(message)) => result.state is :rejected and result.reason == message
      some(:stuck(cause)) => result.state is :stuck and result.reason == cause
    }
  }

  // After that, it's about the first file that has a blocker.
  claim every at, file in files {
    if session.checked == session.statements.size
        and file.blocker is some(blocker)
        and every earlier in files[..at] { earlier.blocker is none } {
      result.state is :waiting
        and result.place == place_text(file.name, blocker.at)
        and result.reason == blocker.message
    }
  }

  proof document.checking_stops_at_a_blocker(files)
  if session.checked < session.statements.size {
    next = document.locate(files, session.checked)
    place = place_text(next.file, next.start)
    return match session.trouble() {
      none => Summary { state: :checking, place }
      some(:rejected(message)) => Summary { state: :rejected, place, reason: message }
      some(:stuck(cause)) => Summary { state: :stuck, place, reason: cause }
    }
  }

  for file in files {
    if file.blocker is some(blocker) {
      place = place_text(file.name, blocker.at)
      return Summary { state: :waiting, place, reason: blocker.message }
    }
  }

  Summary { state: :complete }
}

pub fn render(files: [File], session: Session, checker: Str, restarts: Int) -> Text {
  proved require session.statements == checkable(files)
  claim result.starts_with(printable(progress_lines(files, session)))

  var lines: List<Text> = ["checker: {checker}"]
  if restarts > 0 { lines.push("restarts: {restarts}") }
  if session.is_restoring() { lines.push("restored: {session.held} of {session.checked}") }
  printable(progress_lines(files, session)) + printable(lines)
}

// A line break in a message or a name could otherwise pass for a line of the status.
fn printable(lines: [Text]) -> Text {
  lines.map(line => "{printf.replace_control_chars(line.replace("\n", " "))}\n").join("")
}

// The lines that say what's marked checked, and what comes next.
fn progress_lines(files: [File], session: Session) -> List<Text> {
  proved require session.statements == checkable(files)
  claim result.size >= files.size + 2
  claim result[0] == "state: {summarize(files, session).state.name}"
  claim result[1] == "checked: {session.checked} of {statement_count(files)}"

  // The frontier is the closing period of the last statement that's marked.
  claim every at, file in files {
    every offset, last in file.statements {
      if is_at(files, session.checked - 1, at, offset) {
        result[2] == "frontier: {file.name}:{last.end.line}:{last.end.column}"
      }
    }
  }

  claim if session.checked == 0 {
    every line in result { not line.starts_with("frontier") }
  }

  claim if summarize(files, session).place is some(place) { result.has("next: {place}") }
  claim if summarize(files, session).reason is some(reason) { result.has("reason: {reason}") }

  // Each file has a line at the end, which counts its statements that are behind the frontier.
  claim every at, file in files {
    result[result.size - files.size + at]
      == "file: {marks_in(files, at, session.checked)} of {file.statements.size} in {file.name}"
  }

  summary = summarize(files, session)
  var lines: List<Text> = [
    "state: {summary.state.name}",
    "checked: {session.checked} of {files.sum(file => file.statements.size)}",
  ]

  if session.checked > 0 {
    last = document.locate(files, session.checked - 1)
    lines.push("frontier: {place_text(last.file, last.end)}")
  }

  if summary.place is some(place) { lines.push("next: {place}") }
  if summary.reason is some(reason) { lines.push("reason: {reason}") }
  lines + file_lines(files, session.checked)
}

// How many of the first `checked` statements are in the file at `at`.
spec fn marks_in(files: [File], at: Int, checked: Int) -> Int {
  if not (0 <= at < files.size) { return 0 }
  min(checked, statement_count(files[..at + 1])) - min(checked, statement_count(files[..at]))
}

fn file_lines(files: [File], checked: Size) -> List<Text> {
  claim result.size == files.size
  claim every at, file in files {
    result[at] == "file: {marks_in(files, at, checked)} of {file.statements.size} in {file.name}"
  }

  var lines = List<Text>(), rest: Int = checked
  for done, file in files {
    invariant lines.size == done and rest == max(checked - statement_count(files[..done]), 0)
    invariant every at, each in files[..done] {
      lines[at] == "file: {marks_in(files, at, checked)} of {each.statements.size} in {each.name}"
    }

    marked = min(rest, file.statements.size)
    rest -= marked
    lines.push("file: {marked} of {file.statements.size} in {file.name}")
  }

  lines
}

fn place_text(file: Str, position: Position?) -> Text {
  claim if position is some(at) { result == "{file}:{at.line}:{at.column}" } else { result == file }

  if position is some(at) { "{file}:{at.line}:{at.column}" } else { file }
}
