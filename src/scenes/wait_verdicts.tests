// `wait` gives the verdict on every save from before it asked, and changes nothing by asking.
import tasks
import server/scenarios { HostProcess, consistently, start_command, write_file }
import /src/main { with_files }
import ./helpers/checkers { start_with_recorder }
import ./helpers/disk { lines_in, save_by_rename, save_in_place, save_slowly }
import ./helpers/drawn_saves { ProofFile, Save, Step, Ticks, Version }
import ./helpers/waiting { expect_verdict, expect_wait }
import ./helpers/watching { expect_status, start_demo, status_text }

test "wait gives the verdict on what was saved just before it" with scenarios {
  is_in_place = each(false, true)
  with_files("Let a = 1. Claim a = 1.", "", () => {
    _ = start_demo()
    expect_wait("", 0, ["state: complete", "checked: 2 of 2"])
    for round in 0..40 {
      text = "Let a = 1. Claim a = {2 - round % 2}."
      if is_in_place { save_in_place("a.v", text) } else { save_by_rename("a.v", text) }
      waiter = start_command("wait")
      if round % 2 == 0 {
        expect_verdict(waiter, 500ms, 1, ["state: rejected", "checked: 1 of 2", "next: a.v:1:12"])
      } else {
        expect_verdict(waiter, 500ms, 0, ["state: complete"])
      }

      expect waiter.stdout() == status_text()
    }
  })
}

test "wait goes on through a restart of the checker" with scenarios {
  with_files("Let a = 1. Hang.", "", () => {
    waiter = start_command("wait")
    _ = start_command("watch --demo --timeout 1s a.v")
    expect_verdict(waiter, 4s, 1, ["state: stuck", "checked: 1 of 2", "restarts: 2"])
  })
}

test "a save that's under way is waited for, unless it's after the goal" with scenarios {
  with_files("Let a = 1.", "Claim a = 1.", () => {
    _ = start_demo()
    expect_status(1s, ["state: complete"])
    _ = tasks.all(
      () => save_slowly("b.v", "Claim a = 1.", " Claim a = 2."),
      () => {
        _ = tasks.sleep(each(10ms, 1500ms))
        waiter = start_command(each("wait", "wait b.v --line 1"))
        expect_wait("a.v", 0)
        expect consistently(1s, () => waiter.exit_code() is none)
        expect_verdict(waiter, 3s, 1, ["state: rejected", "checked: 2 of 3"])
      },
    )
  })
}

data Ask { file: ProofFile, line: AskedLine }
type AskedLine = Int where 1 <= it <= 4
data Round { save: Save<Version>, ask: Ask, ticks: Ticks }
type Rounds = List<Round> where it.size <= 5

// The statements in the goal, or none if something unfinished is in it too. Each has its own line.
fn Ask.statements(self, first: Version, second: Version) -> List<Step>? {
  if @file is :second and first.is_unfinished { return none }
  (earlier, last) = if @file is :first { (List<Step>(), first) } else { (copy first.steps, second) }
  if last.is_unfinished and @line >= last.steps.size { return none }
  earlier + last.steps.first_items(@line)
}

fn Ask.is_right(self, exit_code: Int, first: Version, second: Version) -> Bool {
  steps = @statements(first, second) else return exit_code == 1
  if steps.has(:wrong) { return exit_code == 1 }
  held = steps.map(step => step.text).join(" ")
  exit_code == 0 and (steps.is_empty() or lines_in("stacks").has(held))
}

data Asked { ask: Ask, waiter: HostProcess, first_version: Int }

test "every answer is true of the files as they were when it was asked for, or since" (
  rounds: Rounds,
) with scenarios {
  set_time_limit(120s)
  var files: List<Version> = [Version { steps: [:one, :two] }, Version { steps: [:one] }]
  with_files(files[0].source(), files[1].source(), () => {
    start_with_recorder()
    var versions = List<(Version, Version)>(), open = List<Asked>()
    for count, Round { save, ask, ticks } in rounds {
      save.apply(edit files, version => version.source())
      versions.push((files[0], files[1]))
      waiter = start_command("wait {ask.file.path} --line {ask.line}")
      open.push(Asked { ask, waiter, first_version: count })

      for _ in 0..(if count == rounds.size - 1 { 40 } else { ticks }) {
        _ = tasks.sleep(80ms)
        open.retain(asked => {
          code = asked.waiter.exit_code() else return true
          expect versions[asked.first_version..].any(((a, b)) => asked.ask.is_right(code, a, b))
          false
        })
      }
    }

    expect open.is_empty()
  })
}

test "the checker is asked the same, however many are waiting" with scenarios {
  waiter_count = each(0, 4)
  with_files("one. two.", "three.", () => {
    start_with_recorder()

    // The statement that moves is in neither file for a moment, and then one file is missing.
    for (path, text, pause) in [
      ("b.v", "three.", 1500ms),
      ("a.v", "one.", 30ms),
      ("b.v", "two. three.", 1s),
      ("a.v", "", 1s),
      ("a.v", "one.", 1s),
      ("b.v", "two. wrong.", 1s),
    ] {
      if text.is_empty() { scenarios.remove_file(path) } else { write_file(path, text) }
      for arguments in ["", "a.v", "b.v --line 1", "c.v"][..waiter_count] {
        _ = start_command("wait {arguments}")
      }

      _ = tasks.sleep(pause)
    }

    expect lines_in("requests")
      == ["check one.", "check two.", "check three.", "undo 2", "check wrong."]
  })
}
