// Which edits to comments and white space the checker hears of.
import tasks
import server/scenarios { consistently, write_file }
import /src/main { with_files }
import ./helpers/checkers { start_with_recorder }
import ./helpers/disk { lines_in }
import ./helpers/watching { expect_status, shows, start_demo }

test "editing a comment moves the frontier's position, and rewinds nothing" with scenarios {
  with_files("Think 20000.", "Think 20000.", () => {
    process = start_demo()
    expect_status(30s, ["checked: 1 of 2"])
    write_file("a.v", "(* Not finished. \nThink 20000.")
    expect_status(200ms, ["state: waiting", "checked: 0 of 1"])
    write_file("a.v", "(* Finished. *)\nThink (* hard *) 20000.")
    expect_status(200ms, ["checked: 1 of 2", "frontier: a.v:2:23"])
    expect_status(20s, ["state: complete"])
    expect not process.stderr().contains("rewinding")
  })
}

test "the checker hears nothing of saves that only edit comments, even while it's busy"
    with scenarios {
  with_files("one. two.", "f (x, α). wrong.", () => {
    start_with_recorder()
    for (first, second) in [
      ("(* Title *)\none.(* a *)two.", "f ((* b *) x (* c *), α(* d *)). wrong."),
      ("(* (* Nested. *) \" *) one. two.", "f (x, (* never closed"),
      ("one. (* two. *) two. (* three. *)", "f\n  (x, α). wrong (* still *)."),
      ("one. two.", "f (x, α). wrong."),
    ] {
      _ = tasks.sleep(450ms)
      write_file("a.v", first)
      write_file("b.v", second)
    }

    _ = tasks.sleep(2s)
    expect shows(["state: rejected", "checked: 3 of 4"])
    expect lines_in("requests") == ["check one.", "check two.", "check f (x, α).", "check wrong."]
  })
}

// Starts the recording checker on one file, and waits until all of it is checked.
fn with_checked(source: Str, scene: fn()) {
  with_files(source, "", () => {
    start_with_recorder()
    expect_status(2s, ["state: complete"])
    scene()
  })
}

test "a comment just inside a bracket rewinds nothing" with scenarios {
  with_checked("f [a; b]. next.", () => {
    for source in ["f [a; b (* why *)]. next.", "f [ (* why *) a; b ]. next."] {
      write_file("a.v", source)
      expect consistently(2s, () => shows(["state: complete", "checked: 2 of 2"]))
      expect shows(["frontier: a.v:1:{source.size}"])
    }

    expect lines_in("requests") == ["check f [a; b].", "check next."]
  })
}

test "the checker gets the text without the gaps at brackets and semicolons" with scenarios {
  plain = `split; [a | b]; idtac "s"; f {α} ["s"] [g (x)].`
  remarked =
    `split; [a | b] (* 1 *); idtac "s" (* 2 *); f { (* 3 *) α } [ "s" (* 4 *)] [g (x) (* 5 *)].`
  with_checked(each(plain, remarked), () => {
    write_file("a.v", remarked)
    expect consistently(2s, () => shows(["state: complete"]))
    expect lines_in("requests") == ["check {plain}"]
  })
}

test "a space between a bracket and another symbol rewinds" with scenarios {
  (before, after, sent) = each(
    ("f [| a |].", "f [ | a | ].", "f [ | a | ]."),
    ("f [[1]].", "f [ [1] ].", "f [ [1] ]."),
    ("f [-1].", "f [(* why *)-1].", "f [ -1]."),
  )
  with_checked("{before} next.", () => {
    write_file("a.v", "{after} next.")
    _ = tasks.sleep(2s)
    expect lines_in("requests")[2..] == ["undo 0", "check {sent}", "check next."]
  })
}
