import ./session { session_after }

// The first `count` answers of a checker that rejects only `wrong.`, or as many as it's asked for.
fn first_answers(files: [File], count: Size) -> List<session.Judgment> {
  var judgments = List<session.Judgment>()
  for text in document.texts(files).first_items(count) {
    if text == "wrong." { return judgments + [:rejected("no")] }
    judgments.push(:ok)
  }

  judgments
}

test "a goal has no verdict while a file in it or before it isn't up to date" {
  files = [File.parse("a.v", "one."), File.parse("b.v", "wrong.")]
  session = session_after(files, [:ok, :rejected("no")])
  expect [0, 1, 2].map(count => Goal { file: 0 }.verdict(files, count, session))
    == [none, :met, :met]
  expect [0, 1, 2].map(count => Goal { file: 1 }.verdict(files, count, session))
    == [none, none, :stopped_short]
}

// Each piece knows what it is and how many lines it takes, so the model needs no scanner.
table Piece  | text: Str {
  right      | "one. "
  wrong      | "wrong. "
  two_lines  | "one\nmore. "
  remark     | "(* A\nremark. *) "
  line_break | "\n"
}

table Ending   | text: Str {
  finished     | ""
  missing      | ""
  no_period    | "one\nmore"
  open_comment | "(* why\n"
  open_inside  | "one\n(* why"
  open_string  | "one\n\"why"
}

type Pieces = List<Piece> where it.size <= 5
data Draft { pieces: Pieces, ending: Ending }
type Drafts = List<Draft> where 1 <= it.size <= 3

fn Draft.file(self) -> File {
  if @ending is :missing { return File.unavailable("a.v", "it's missing") }
  File.parse("a.v", @pieces.map(piece => piece.text).join("") + @ending.text)
}

type Hurdle = right | wrong | blocked

// What's in the goal, from the top.
fn hurdles(drafts: [Draft], goal: Goal) -> List<Hurdle> {
  var found = List<Hurdle>()
  for at, draft in drafts[..goal.file + 1] {
    if draft.ending is :missing { return found + [:blocked] }
    var line = 1
    for piece in draft.pieces {
      if piece is :right | :two_lines { found.push(:right) }
      if piece is :wrong { found.push(:wrong) }
      line += piece.text.count("\n")
      if at == goal.file and goal.line is some(last) and line > last { return found }
    }

    if draft.ending is not :finished { found.push(:blocked) }
  }

  found
}

test "the verdict is that of a walk from the top to the end of the goal" (drafts: Drafts) {
  files = drafts.map(draft => draft.file())
  for count in 0..=16 {
    session = session_after(files, first_answers(files, count))
    for file in 0..drafts.size {
      for line in 0..=8 {
        goal = Goal { file, line: Line.of(line) }
        ahead = hurdles(drafts, goal)
        expected: Verdict? = match ahead.find_where(hurdle => hurdle is not :right) {
          none => if count >= ahead.size { :met } else { none }
          // A wrong statement needs an answer of its own.
          some(at) if ahead[at] is :wrong => if count > at { :stopped_short } else { none }
          some(at) => if count >= at { :stopped_short } else { none }
        }

        expect goal.verdict(files, files.size, session) == expected
      }
    }
  }
}
