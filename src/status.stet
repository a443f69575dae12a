// The text of the status file. README.md describes its lines.
import printf
import ./document { File }
import ./session { Session }
import ./statements { Position }

pub type State = checking | complete | rejected | stuck | waiting

// What's happening just past the frontier.
pub data Summary { state: State, place: Text? = none, reason: Text? = none }

pub fn Summary.headline(self) -> Text {
  [@place, @state.name, @reason].filter_map(part => part).join(": ")
}

// With no watcher, the files may change unseen, so nothing is marked.
pub const stopped: Str = "state: stopped\n"

pub fn summarize(files: [File], session: Session) -> Summary {
  if session.checked < session.statements.size {
    next = document.locate(files, session.checked)
    place = place_text(next.file, next.start)
    return match session.trouble() {
      none => Summary { state: :checking, place }
      some(:rejected(message)) => Summary { state: :rejected, place, reason: message }
      some(:stuck(cause)) => Summary { state: :stuck, place, reason: cause }
    }
  }

  for file in files {
    if file.blocker is some(blocker) {
      place = place_text(file.name, blocker.at)
      return Summary { state: :waiting, place, reason: blocker.message }
    }
  }

  Summary { state: :complete }
}

pub fn render(files: [File], session: Session, checker: Str, restarts: Int) -> Text {
  summary = summarize(files, session)
  var lines: List<Text> = [
    "state: {summary.state.name}",
    "checked: {session.checked} of {files.sum(file => file.statements.size)}",
  ]

  if session.checked > 0 {
    last = document.locate(files, session.checked - 1)
    lines.push("frontier: {place_text(last.file, last.end)}")
  }

  if summary.place is some(place) { lines.push("next: {place}") }
  if summary.reason is some(reason) { lines.push("reason: {reason}") }

  var rest: Int = session.checked
  for file in files {
    marked = min(rest, file.statements.size)
    rest -= marked
    lines.push("file: {marked} of {file.statements.size} in {file.name}")
  }

  lines.push("checker: {checker}")
  if restarts > 0 { lines.push("restarts: {restarts}") }
  if session.is_restoring() { lines.push("restored: {session.held} of {session.checked}") }

  // A line break in a message or a name could otherwise pass for a line of the status.
  lines.map(line => "{printf.replace_control_chars(line.replace("\n", " "))}\n").join("")
}

fn place_text(file: Str, position: Position?) -> Text {
  if position is some(at) { "{file}:{at.line}:{at.column}" } else { file }
}
