// Checkers that keep a record of what they're asked. `with_files` installs them.
import io
import streams
import system
import tasks
import server/scenarios { start_command }
import /src/protocol
import /src/session { Answer, Judgment }
import ./watching { expect_after }

// A checker that takes its time and ignores cancels. It adds a line to the file `requests` for each
// check and undo, and one to `stacks` for each stack that it comes to hold, before it answers.
pub fn recording_checker() {
  var stack = List<Text>(), lines = streams.LineReader.new(system.no_limit)
  while lines.next(() => io.read_stdin_chunk()) {
    var judgment = Judgment.ok
    id = match protocol.parse_message(lines.line()) else panic("it's sent only requests") {
      :check(check) => {
        io.append_lines("requests", "check {check.text}\n")
        _ = tasks.sleep(300ms)
        if check.text == "wrong." { judgment = :rejected("no") } else { stack.push(check.text) }
        check.id
      }
      :undo(undo) => {
        io.append_lines("requests", "undo {undo.keep}\n")
        stack.truncate(undo.keep)
        undo.id
      }
      :cancel(_) => continue
    }

    io.append_lines("stacks", "{stack.join(" ")}\n")
    io.write_stdout(protocol.answer_line(Answer { id, judgment }))
  }
}

pub fn start_with_recorder() { _ = start_command("watch --checker recorder a.v b.v") }

// A checker that finishes only `one.`, and works on anything else until it's canceled. It adds the
// time of each undo and cancel to the file `rewinds`, and keeps its open check in `working_on`.
pub fn timing_checker() {
  var lines = streams.LineReader.new(system.no_limit)
  while lines.next(() => io.read_stdin_chunk()) {
    message = protocol.parse_message(lines.line()) else panic("it's sent only requests")
    if message is not :check(_) { io.append_lines("rewinds", "{Clock.now().ms()}\n") }
    answer = match message {
      :check(check) if check.text != "one." => {
        io.save("working_on", "{check.text} {check.id}")
        continue
      }
      :check(check) => Answer { id: check.id, judgment: :ok }
      :undo(undo) => Answer { id: undo.id, judgment: :ok }
      :cancel(cancel) => Answer { id: cancel.id, judgment: :canceled }
    }

    io.remove("working_on")
    io.write_stdout(protocol.answer_line(answer))
  }
}

// Waits until the timing checker is working on `two.`, the second of two statements.
pub fn start_with_timer(options: Str) {
  _ = start_command("watch --checker timer {options} a.v b.v")
  expect_after(300ms, ["checked: 1 of 2"])
}
