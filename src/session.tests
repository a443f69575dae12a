// Takes a proof with nothing missing or unfinished.
fn Session.save(edit self, statements: List<Text>) { @load(statements, is_whole: true) }

fn loaded(statements: List<Text>) -> Session {
  var session = Session.new()
  session.save(statements)
  session
}

fn Session.send(edit self) -> Action? { @next_request()?.action }

fn Session.reply(edit self, judgment: Judgment) -> Outcome {
  @receive(Answer { id: @last_id, judgment })
}

// A session on these files, whose first requests have had these answers.
pub fn session_after(files: [File], judgments: [Judgment]) -> Session {
  var session = Session.new()
  session.load_files(files)
  for judgment in judgments {
    expect session.send() is not none
    _ = session.reply(judgment)
  }

  session
}

// Answers every request with `ok`, and returns the requests.
fn Session.agree(edit self) -> List<Action> {
  var actions = List<Action>()
  while @send() is some(action) {
    actions.push(action)
    _ = @reply(:ok)
  }

  actions
}

test "an edit rewinds to the first statement that changed" {
  var session = loaded(["a", "b", "c"])
  expect session.agree() == [:check("a"), :check("b"), :check("c")]
  session.save(["a", "x", "c"])
  expect session.checked == 1
  expect session.agree() == [:undo(1), :check("x"), :check("c")] and session.checked == 3
}

test "statements that vanish and come back aren't checked again" {
  var session = loaded(["a", "b"])
  _ = session.agree()
  session.save([])
  expect session.checked == 0 and session.agree().is_empty()
  session.save(["a", "b"])
  expect session.checked == 2 and session.agree().is_empty()
}

test "a late acceptance marks nothing, and is undone" {
  var session = loaded(["a"])
  _ = session.send()
  session.save(["b"])
  expect session.next_cancel() == 1 and session.next_cancel() is none and session.send() is none
  expect session.reply(:ok) == :stale and session.checked == 0
  expect session.agree() == [:undo(0), :check("b")]
}

test "a late rejection blames nothing" {
  var session = loaded(["a"])
  _ = session.send()
  session.save(["b"])
  expect session.reply(:rejected("no")) == :stale and session.trouble() is none
  expect session.agree() == [:check("b")]
}

test "a check is canceled by an edit before it, and not by one after it" {
  var session = loaded(["a"])
  _ = session.agree()
  session.save(["a", "b", "c"])
  _ = session.send()
  session.save(["a", "b", "x"])
  expect session.next_cancel() is none
  session.save(["x", "b", "c"])
  expect session.next_cancel() == 2

  session.save(["a", "b"])
  _ = session.reply(:canceled)
  expect session.agree() == [:check("b")]
}

test "deleting the end cancels a check there, and what was accepted still comes back" {
  var session = loaded(["a", "b"])
  _ = session.agree()
  is_restoring = each(false, true)
  if is_restoring { session.lose_checker("killed while idle") }
  session.save(["a", "b", "c"])
  _ = session.send()
  session.load([], is_whole: false)
  expect session.next_cancel() is none
  session.save([])
  expect session.next_cancel() == 3 and session.reply(:canceled) == :stale
  expect session.agree().is_empty()
  session.save(["a", "b"])
  expect session.checked == 2 and session.agree().size == if is_restoring { 2 } else { 0 }
}

test "a rejected statement waits until it, or one before it, changes" {
  var session = loaded(["a"])
  _ = session.agree()
  session.save(["a", "bad"])
  _ = session.send()
  _ = session.reply(:rejected("no"))
  session.save(["a", "bad", "c"])
  expect session.trouble() == :rejected("no") and session.send() is none
  session.save(["x", "bad"])
  expect session.trouble() is none
  expect session.agree() == [:undo(0), :check("x"), :check("bad")]
}

test "an answer with the wrong id is ignored, and an impossible one is reported" {
  var session = loaded(["a"])
  _ = session.send()
  expect session.receive(Answer { id: 7, judgment: :ok }) == :stale and session.checked == 0
  expect session.reply(:canceled) == :nonsense
  expect session.reply(:ok) == :taken and session.reply(:ok) == :stale
  session.save(["b"])
  expect session.send() == :undo(0) and session.reply(:rejected("can't")) == :nonsense
}

test "a check that was canceled is tried again if its text comes back" {
  var session = loaded(["a"])
  _ = session.send()
  session.save(["b"])
  _ = session.next_cancel()
  session.save(["a"])
  _ = session.reply(:rejected("interrupted"))
  expect session.agree() == [:check("a")]
}

test "a rewind is needed only to replace what the checker holds or is checking, or to delete that" {
  is_whole = each(false, true)
  (statements, is_replaced) = each<(List<Text>, Bool)>(
    (["x", "b"], true),
    (["a", "x"], true),
    (["a", "b", "c"], false),
    (["a"], false),
  )
  var session = loaded(["a", "b"])
  _ = session.send()
  _ = session.reply(:ok)
  _ = session.send()
  session.load(statements, is_whole)
  expect session.needs_rewind() == (is_replaced or (is_whole and statements == ["a"]))
  _ = session.reply(:ok)
  expect session.needs_rewind() == is_replaced

  session.save(["a", "b"])
  expect not session.needs_rewind() and session.checked == 2
}

test "mending a rejected statement needs no rewind, and a slip before it forgets nothing" {
  var session = loaded(["a"])
  _ = session.agree()
  session.save(["a", "bad"])
  _ = session.send()
  _ = session.reply(:rejected("no"))
  session.save(["x", "bad"])
  expect session.needs_rewind()
  session.save(["a", "bad"])
  expect session.trouble() == :rejected("no")
  session.save(["a", "good"])
  expect not session.needs_rewind()
}

fn lost_at_c() -> Session {
  var session = loaded(["a", "b"])
  _ = session.agree()
  session.save(["a", "b", "c"])
  _ = session.send()
  session.lose_checker("hung")
  session
}

test "a new checker is brought back to the frontier, and the old one's answer is ignored" {
  var session = lost_at_c()
  expect session.checked == 2 and session.is_restoring() and session.reply(:ok) == :stale
  expect session.agree() == [:check("a"), :check("b"), :check("c")]
}

test "a statement that loses two checkers is stuck, and the third stops before it" {
  var session = lost_at_c()
  while session.send() != :check("c") { _ = session.reply(:ok) }
  session.lose_checker("hung again")
  expect session.trouble() == :stuck("hung again")
  expect session.agree() == [:check("a"), :check("b")]
  session.save(["a", "b", "d"])
  expect session.agree() == [:check("d")]
}

test "an edit during a restore replays only what still stands" {
  var session = lost_at_c()
  session.save(["a", "x"])
  expect session.agree() == [:check("a"), :check("x")] and session.checked == 2
}

test "a statement that the new checker rejects loses its mark" {
  var session = lost_at_c()
  _ = session.send()
  _ = session.reply(:rejected("no"))
  expect session.checked == 0 and session.trouble() == :rejected("no") and session.send() is none
}

// Loses the checker on the first statement that it's asked for.
fn Session.lose_on(edit self, text: Str) {
  expect @send() == :check(text)
  @lose_checker("hung")
}

test "two losses with an acceptance between them aren't in a row" {
  var session = loaded(["a"])
  session.lose_on("a")
  expect session.agree() == [:check("a")]
  session.lose_checker("killed while idle")
  session.lose_on("a")
  expect session.trouble() is none and session.checked == 1
  session.lose_on("a")
  expect session.trouble() == :stuck("hung") and session.checked == 0
}

test "two losses with a rejection between them aren't in a row" {
  var session = loaded(["a"])
  session.lose_on("a")
  for text in ["a", "b"] {
    session.save([text])
    expect session.send() == :check(text) and session.reply(:rejected("no")) == :taken
  }

  session.save(["a"])
  session.lose_on("a")
  expect session.trouble() is none
}

test "a loss during a canceled check isn't one of its tries" {
  var session = loaded(["a"])
  _ = session.send()
  session.save(["b"])
  expect session.next_cancel() == 1
  session.save(["a"])
  session.lose_checker("it died of the cancel")
  session.lose_on("a")
  expect session.trouble() is none
  session.lose_on("a")
  expect session.trouble() == :stuck("hung")
}

test "a statement gets both tries again once one before it has changed" {
  var session = lost_at_c()
  session.save(["x", "b"])
  _ = session.agree()
  session.save(["x", "b", "c"])
  session.lose_on("c")
  expect session.trouble() is none
}

table Word | text: Str {
  a        | "a"
  b        | "b"
  wrong    | "wrong"
  hang     | "hang"
}

type Event = save(List<Word>, is_whole: Bool) | change(u8, Word) | answer | obey_cancel | crash

// A checker with a stack of its own, and a record of every stack that it has had.
type Model { stack: List<Text> = [], history: Set<List<Text>> = Set(), inbox: Request? = none }

fn Model.answer(edit self, edit session: Session) {
  request = @inbox.take() else return
  var judgment = Judgment.ok
  match request.action {
    :check("hang") => return @crash(edit session)
    :check("wrong") => judgment = :rejected("no")
    :check(text) => {
      @stack.push(text)
      @history.add(@stack)
    }
    :undo(keep) => {
      expect keep < @stack.size
      @stack.truncate(keep)
    }
  }

  expect session.receive(Answer { id: request.id, judgment }) != :nonsense
}

fn Model.crash(edit self, edit session: Session) {
  @stack.clear()
  @inbox = none
  session.lose_checker("lost")
}

fn Model.take_request(edit self, edit session: Session) {
  if session.next_request() is some(request) {
    expect @inbox is none
    @inbox = request
  }

  expect session.checked == 0 or @history.has(session.statements[..session.checked])
}

test "marks are only ever for stacks that a checker had, and it ends up at the frontier" (
  events: List<Event>,
) {
  var session = Session.new(), checker = Model {}, crashes = 0
  for event in events {
    match event {
      :save(words, is_whole) => session.load(words.map(word => copy word.text), is_whole)
      :change(place, word) => {
        var statements = copy session.statements
        if place < statements.size {
          statements[place] = word.text
        } else {
          statements.push(word.text)
        }

        session.save(statements)
      }
      :answer => checker.answer(edit session)
      :obey_cancel => if session.next_cancel() is some(id) {
        checker.inbox = none
        expect session.receive(Answer { id, judgment: :canceled }) == :stale
      }
      :crash => {
        crashes += 1
        checker.crash(edit session)
      }
    }

    checker.take_request(edit session)
  }

  while checker.inbox is not none {
    checker.answer(edit session)
    checker.take_request(edit session)
  }

  good =
    session.statements.find_where(text => text is "wrong" | "hang") else session.statements.size
  expect session.checked == good or (crashes >= 2 and session.trouble() == :stuck("lost"))
  expect checker.stack.first_items(session.checked) == session.statements[..session.checked]
  expect (session.trouble() is none) == (session.checked == session.statements.size)
}
