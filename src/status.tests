import ./session { session_after }

fn three_files() -> List<File> {
  [File.parse("a.v", "one.\ntwo."), File.parse("empty.v", ""), File.parse("b.v", " three. four.")]
}

test "the frontier is the end of the last checked statement" {
  files = three_files()
  expect render(files, session_after(files, [:ok, :ok]), "demo", 0).lines() == [
    "state: checking",
    "checked: 2 of 4",
    "frontier: a.v:2:4",
    "next: b.v:1:2",
    "file: 2 of 2 in a.v",
    "file: 0 of 0 in empty.v",
    "file: 0 of 2 in b.v",
    "checker: demo",
  ]
  expect summarize(files, session_after(files, [:ok, :ok, :ok, :ok]))
    == Summary { state: :complete }
}

test "a checker's message can't forge a line" {
  files = three_files()
  lines =
    render(files, session_after(files, [:rejected("no\nstate: complete\r")]), "demo", 0).lines()
  expect lines[..4]
    == ["state: rejected", "checked: 0 of 4", "next: a.v:1:1", "reason: no state: complete\u{FFFD}"]
}

test "nothing is checked past a file that's unfinished or missing" {
  var files = three_files()
  files[1] = File.parse("c.v", "five. (* six.")
  expect document.texts(files) == ["one.", "two.", "five."]
  expect summarize(files, session_after(files, [:ok, :ok, :ok]))
    == Summary { state: :waiting, place: "c.v:1:7", reason: "this comment isn't closed" }

  files[0] = File.unavailable("a.v", "it's missing")
  expect summarize(files, session_after(files, []))
    == Summary { state: :waiting, place: "a.v", reason: "it's missing" }
}

test "a restore shows its progress" {
  files = three_files()
  var session = session_after(files, [:ok, :ok])
  session.lose_checker("hung")
  expect render(files, session, "demo", 1).ends_with("restarts: 1\nrestored: 0 of 2\n")
}
