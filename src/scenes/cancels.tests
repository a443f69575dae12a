// Replacing or deleting the statement that's being checked.
import exec { Script }
import tasks
import server/scenarios { consistently, read_file, start_command, write_file }
import /src/main { with_files }
import ./helpers/checkers { start_with_timer }
import ./helpers/drawn_saves { Save, Step, UpToSix, Version, known_steps }
import ./helpers/waiting { expect_verdict }
import ./helpers/watching {
  expect_after, expect_status, shows, start_delayed, start_demo, status_text,
}

test "a save interrupts a busy checker" with scenarios {
  with_files("Let x = 1.", "Think 50000.", () => {
    _ = start_demo()
    expect_status(1s, ["checked: 1 of 2"])
    write_file("a.v", "Let x = 2. Claim x = 2.")
    expect_status(200ms, ["checked: 2 of 3"])
    expect not status_text().contains("restarts")
  })
}

test "a late answer from a checker that ignores cancels marks nothing" with scenarios {
  with_files("old.", "", () => {
    steps: List<exec.ScriptStep> = [
      :sleep(10s),
      :stdout(`{"id":1,"result":"ok"}` + "\n"),
      :read_until(`{"op":"undo","id":2,"keep":0}`),
      :stdout(`{"id":2,"result":"ok"}` + "\n"),
      :read_until(`{"op":"check","id":3,"text":"new."}`),
      :sleep(10s),
      :stdout(`{"id":3,"result":"ok"}` + "\n"),
      :read_to_end,
    ]
    Exec.register("prover", Script { steps })
    _ = start_command("watch --checker prover a.v")
    expect_status(1s, ["state: checking"])
    write_file("a.v", "new.")
    expect consistently(18s, () => shows(["checked: 0 of 1"]))
    expect_status(4s, ["state: complete"])
  })
}

test "replacing a statement that hangs the checker lets it go on" with scenarios {
  with_files("Let x = 1. Hang.", "", () => {
    _ = start_demo()
    expect_status(1s, ["checked: 1 of 2"])
    write_file("a.v", "Let x = 1. Claim x = 1.")
    expect_status(65s, ["state: complete", "restarts: 1"])
  })
}

test "deleting the statement that's being checked cancels it, and keeps the rest" with scenarios {
  text = each("Let a = 1. Think 2000.", "Let a = 1. Think 2000. (* Think 60000. *)")
  with_files("Let a = 1. Think 2000. Think 60000.", "", () => {
    _ = start_command("watch --demo --timeout 4s a.v")
    _ = tasks.sleep(3s)
    write_file("a.v", text)
    expect_after(5s, ["state: complete", "checked: 2 of 2"])
    expect not status_text().contains("restarts")
    write_file("a.v", "{text} Claim a = 1.")
    expect_status(200ms, ["state: complete", "checked: 3 of 3"])
  })
}

test "a check goes on through a deletion that's taken back in time, or an unclosed comment"
    with scenarios {
  (delay, slip) = each(("2s", "Let a = 1."), ("0s", "Let a = 1. (* Think 4000."))
  with_files("Let a = 1. Think 4000.", "", () => {
    _ = start_delayed(delay)
    _ = tasks.sleep(1s)
    write_file("a.v", slip)
    _ = tasks.sleep(1s)
    write_file("a.v", "Let a = 1. Think 4000.")
    expect_after(1900ms, ["state: checking"])
    expect_status(500ms, ["state: complete", "checked: 2 of 2"])
  })
}

// A file with no version is missing.
test "a check that's rejected while an unclosed comment hides it is made again" with scenarios {
  with_files("A.", "", () => {
    checks = [`{"op":"check","id":1,"text":"A."}`, `{"op":"check","id":2,"text":"A."}`]
    steps: List<exec.ScriptStep> = [
      :read_until(checks[0]),
      :sleep(1s),
      :stdout(`{"id":1,"result":"rejected","message":"no"}` + "\n"),
      :read_until(checks[1]),
      :sleep(1s),
      :stdout(`{"id":2,"result":"rejected","message":"no"}` + "\n"),
      :read_to_end,
    ]
    Exec.register("prover", Script { steps })
    _ = start_command("watch --checker prover a.v")
    _ = tasks.sleep(500ms)
    write_file("a.v", "(* A.")
    expect_after(1500ms, ["state: waiting"])
    write_file("a.v", "A.")
    expect_verdict(start_command("wait"), 2s, 1, ["state: rejected", "reason: no"])
    expect Exec.calls.size == 1 and Exec.stdin_of(0) == checks.join("\n") + "\n"
  })
}

test "the checker works on nothing that's gone, and gives up nothing that may still be there" (
  saves: UpToSix<Save<Version?>>,
) with scenarios {
  set_time_limit(120s)
  with_files("one.", "two.", () => {
    start_with_timer("--timeout 1h")
    var files: List<Version?> = [Version { steps: [:one] }, Version { steps: [:two] }]

    // The statement that the checker should be working on, after all those before it.
    var work: List<Step> = [:one, :two]
    for save in saves {
      (earlier_work, earlier_check) = (copy work, read_file("working_on"))
      save.apply(edit files, content => content.map(version => version.source()))
      _ = tasks.sleep(700ms)

      (steps, is_whole) = known_steps(files)
      if steps.find_where(step => step != :one) is some(at) {
        work = steps[..at + 1]
      } else if is_whole or steps.size >= work.size {
        work = []
      }

      check = read_file("working_on")
      expect check?.cut(' ').0 == work.last()?.text
      expect (check == earlier_check) == (work == earlier_work)
    }
  })
}
