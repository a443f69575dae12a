// A checker for demonstrations, on standard input and output.
import error
import io
import streams
import system
import tasks
import ./arithmetic { Theory }
import ./protocol { Check, Message }
import ./session { Answer, Judgment }

type StandIn { theory: Theory, lines: streams.LineReader }

// Answers requests until the input ends.
pub fn serve() {
  var stand_in = StandIn { theory: Theory.new(), lines: streams.LineReader.new(system.no_limit) }
  while stand_in.next_message() is some(message) {
    answer = match message {
      :check(check) => Answer { id: check.id, judgment: stand_in.check(check) }
      :undo(undo) => Answer { id: undo.id, judgment: stand_in.undo(undo.keep) }
      :cancel(_) => continue  // It crossed with the answer.
    }

    io.write_stdout(protocol.answer_line(answer))
  }
}

fn StandIn.next_message(edit self) -> Message? {
  if not @lines.next(() => io.read_stdin_chunk()) { return none }
  protocol.parse_message(@lines.line()) else fail error.other("that line isn't a request")
}

fn StandIn.undo(edit self, keep: Size) -> Judgment {
  if @theory.undo(keep) { :ok } else { :rejected("there aren't {keep} statements") }
}

fn StandIn.check(edit self, check: Check) -> Judgment {
  step = @theory.check(check.text) catch e { return :rejected(e.message) }
  match step.effect {
    :nothing => {}
    :think(time) => if @is_canceled_within(time, check.id) { return :canceled }
    :hang => { _ = tasks.sleep(forever) }
    :crash => fail error.other("the stand-in was told to crash")
  }

  @theory.push(step)
  :ok
}

// The end of the input counts as a cancel, since the watcher has gone.
fn StandIn.is_canceled_within(edit self, time: Duration, id: Int) -> Bool {
  message = tasks.limit_waits(time, () => @next_message()) catch io.Error {
    reason: :busy | :canceled,
    ..,
  } {
    return false
  }

  match message {
    none => true
    some(:cancel(cancel)) if cancel.id == id => true
    else => fail error.other("a request came before the last one was answered")
  }
}
