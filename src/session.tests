fn loaded(statements: List<Text>) -> Session {
  var session = Session.new()
  session.load(statements)
  session
}

fn Session.send(edit self) -> Action? { @next_request()?.action }

fn Session.reply(edit self, verdict: Verdict) -> Outcome {
  @receive(Answer { id: @last_id, verdict })
}

// Answers every request with `ok`, and returns the requests.
fn Session.agree(edit self) -> List<Action> {
  var actions = List<Action>()
  while @send() is some(action) {
    actions.push(action)
    _ = @reply(:ok)
  }

  actions
}

test "an edit rewinds to the first statement that changed" {
  var session = loaded(["a", "b", "c"])
  expect session.agree() == [:check("a"), :check("b"), :check("c")]
  session.load(["a", "x", "c"])
  expect session.checked == 1
  expect session.agree() == [:undo(1), :check("x"), :check("c")] and session.checked == 3
}

test "statements that vanish and come back aren't checked again" {
  var session = loaded(["a", "b"])
  _ = session.agree()
  session.load([])
  expect session.checked == 0 and session.agree().is_empty()
  session.load(["a", "b"])
  expect session.checked == 2 and session.agree().is_empty()
}

test "a late acceptance marks nothing, and is undone" {
  var session = loaded(["a"])
  _ = session.send()
  session.load(["b"])
  expect session.next_cancel() == 1 and session.next_cancel() is none and session.send() is none
  expect session.reply(:ok) == :stale and session.checked == 0
  expect session.agree() == [:undo(0), :check("b")]
}

test "a late rejection blames nothing" {
  var session = loaded(["a"])
  _ = session.send()
  session.load(["b"])
  expect session.reply(:rejected("no")) == :stale and session.trouble() is none
  expect session.agree() == [:check("b")]
}

test "a check is canceled by an edit before it, and not by one after it" {
  var session = loaded(["a"])
  _ = session.agree()
  session.load(["a", "b", "c"])
  _ = session.send()
  session.load(["a", "b", "x"])
  expect session.next_cancel() is none
  session.load(["x", "b", "c"])
  expect session.next_cancel() == 2

  session.load(["a", "b"])
  _ = session.reply(:canceled)
  expect session.agree() == [:check("b")]
}

test "a rejected statement waits until it, or one before it, changes" {
  var session = loaded(["a"])
  _ = session.agree()
  session.load(["a", "bad"])
  _ = session.send()
  _ = session.reply(:rejected("no"))
  session.load(["a", "bad", "c"])
  expect session.trouble() == :rejected("no") and session.send() is none
  session.load(["x", "bad"])
  expect session.trouble() is none
  expect session.agree() == [:undo(0), :check("x"), :check("bad")]
}

test "an answer with the wrong id is ignored, and an impossible one is reported" {
  var session = loaded(["a"])
  _ = session.send()
  expect session.receive(Answer { id: 7, verdict: :ok }) == :stale and session.checked == 0
  expect session.reply(:canceled) == :nonsense
  expect session.reply(:ok) == :taken and session.reply(:ok) == :stale
  session.load(["b"])
  expect session.send() == :undo(0) and session.reply(:rejected("can't")) == :nonsense
}
