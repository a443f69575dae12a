// A statement is marked only if it and all before it are what the checker accepted.
import tasks
import server/scenarios
import /src/main { with_files }
import ./helpers/checkers { start_with_recorder }
import ./helpers/disk { lines_in }
import ./helpers/drawn_saves { Save, Ticks, UpToSix, Version, known_steps }
import ./helpers/watching { counts, expect_status, shows, start_demo, status_text }

test "the files are checked in order, and a signal clears the marks" with scenarios {
  with_files("Let x = 2.\nThink 10000.", "Claim x = 2.", () => {
    process = start_demo()
    expect_status(1s, ["state: checking", "checked: 1 of 3", "frontier: a.v:1:10", "next: a.v:2:1"])
    expect_status(11s, ["state: complete", "checked: 3 of 3"])
    process.signal(:term)
    expect process.wait_for_exit(3s) == 143 and status_text() == "state: stopped\n"
  })
}

test "checking stops at a rejected statement" with scenarios {
  with_files("Let x = 2.", "Claim x = 3. Claim x = 2.", () => {
    process = start_demo()
    expect_status(1s, ["state: rejected", "checked: 1 of 3", "reason: 2 isn't equal to 3"])
    expect process.stderr() == "b.v:1:1: rejected: 2 isn't equal to 3\n"
  })
}

table Line   | text: Str {
  define_one | "Let x = 1."
  define_two | "Let x = 2."
  claim_one  | "Claim x = 1."
  think      | "Think 300."
  comment    | "(* A remark. *)"
  crash      | "Crash."
}

type Draft = List<Line> where it.size <= 4

// How many statements are right, from the top.
fn right_count(lines: [Line]) -> Int {
  var x: Int? = none, count = 0
  for line in lines {
    match line {
      :define_one | :define_two if x is not none => break
      :define_one => x = 1
      :define_two => x = 2
      :claim_one => if x != 1 { break }
      :think => {}
      :comment => continue
      :crash => break
    }

    count += 1
  }

  count
}

test "whenever two authors save, the frontier ends up where a fresh check would put it" (
  saves: UpToSix<(Save<Draft>, u8)>,
) with scenarios {
  set_time_limit(120s)
  with_files("", "", () => {
    _ = start_demo()
    var files: List<Draft> = [[], []]
    for (save, pause) in saves {
      save.apply(edit files, draft => draft.map(line => line.text).join("\n"))
      _ = tasks.sleep(2ms * Int(pause))
    }

    _ = tasks.sleep(12s)
    lines = files[0] + files[1]
    total = lines.count(line => line is not :comment)
    expect_status(0s, ["checked: {right_count(lines)} of {total}"])
    expect shows(["state: complete"]) == (right_count(lines) == total)
  })
}

test "at every moment, what the status marks is a stack that the checker has held" (
  saves: UpToSix<(Save<Version>, Ticks)>,
) with scenarios {
  set_time_limit(120s)
  var files: List<Version> = [Version { steps: [:one, :two] }, Version { steps: [:one] }]
  with_files(files[0].source(), files[1].source(), () => {
    start_with_recorder()
    for (save, ticks) in saves {
      save.apply(edit files, version => version.source())
      (steps, _) = known_steps([files[0], files[1]])
      for _ in 0..ticks {
        _ = tasks.sleep(120ms)
        checked = counts("checked")[0]
        expect checked <= steps.size
        marked = steps[..checked].map(step => step.text).join(" ")
        expect checked == 0 or lines_in("stacks").has(marked)
        in_first = min(checked, files[0].steps.size)
        expect counts("file") == [in_first, checked - in_first]
      }
    }

    // A watcher that marked nothing would have passed so far.
    _ = tasks.sleep(3s)
    (steps, _) = known_steps([files[0], files[1]])
    expect counts("checked") == [steps.find(:wrong) else steps.size]
  })
}
