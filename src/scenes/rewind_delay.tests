// What --rewind-delay holds off, and for how long.
import tasks
import server/scenarios { becomes_true, read_file, start_command, write_file }
import /src/main { with_files }
import ./helpers/checkers { start_with_timer }
import ./helpers/disk { lines_in, save_slowly }
import ./helpers/drawn_saves { Save, Steps, UpToSix, Version }
import ./helpers/waiting { expect_verdict }
import ./helpers/watching {
  expect_after, expect_rewind_after, expect_status, rewinds, shows, start_delayed, start_demo,
  status_text, with_delay,
}

test "a slip that's taken back in time costs nothing, and without the delay it does"
    with scenarios {
  has_delay = each(true, false)
  with_files("Let a = 1. Think 3000. Claim a = 1.", "", () => {
    process = if has_delay { start_delayed("2s") } else { start_demo() }
    expect_status(4s, ["state: complete"])
    write_file("a.v", "Let a = 12. Think 3000. Claim a = 1.")
    _ = tasks.sleep(500ms)
    expect shows(["state: checking", if has_delay { "checked: 0 of 3" } else { "checked: 1 of 3" }])
    write_file("a.v", "Let a = 1. Think 3000. Claim a = 1.")
    if not has_delay { expect_after(3s, ["state: checking"]) }
    expect_after(200ms, ["state: complete", "checked: 3 of 3"])
    _ = tasks.sleep(5s)
    expect rewinds(process) == if has_delay { [] } else { [1, 1] }
  })
}

test "a change that stays is rewound to when the delay is up" with scenarios {
  (option, delay) = each(("2s", 2s), ("0s", 0s), ("1500ms", 1500ms))
  with_files("Let a = 1. Think 3000. Claim a = 1.", "", () => {
    process = start_delayed(option)
    expect_status(4s, ["state: complete"])
    write_file("a.v", "Let a = 1. Think 3000. Claim a = 2.")
    expect_rewind_after(process, delay, 3)
    expect_status(100ms, ["state: rejected", "checked: 2 of 3"])
  })
}

test "a check goes on through a slip, even if it ends before that's taken back" with scenarios {
  (slip, lead) = (each("Let a = 1. Think 500.", "Let a = 12. Think 5000."), each(2s, 4500ms))
  with_files("Let a = 1. Think 5000.", "", () => {
    process = start_delayed("2s")
    _ = tasks.sleep(lead)
    write_file("a.v", slip)
    expect_after(1s, ["state: checking"])
    write_file("a.v", "Let a = 1. Think 5000.")
    if lead == 2s { expect_after(2s, ["state: checking"]) }

    expect_after(200ms, ["state: complete", "checked: 2 of 2"])
    expect rewinds(process).is_empty()
  })
}

test "a cancel is held off too, and a waiter doesn't hurry it" with scenarios {
  with_files("Let a = 1. Think 60000.", "", () => {
    process = start_delayed("2s")
    expect_status(1s, ["checked: 1 of 2"])
    write_file("a.v", "Let a = 1. Claim a = 1.")
    waiter = start_command("wait")
    expect_after(2s, ["state: checking"])
    expect waiter.exit_code() is none
    expect_after(200ms, ["state: complete"])
    expect not status_text().contains("restarts") and rewinds(process).is_empty()
    expect_verdict(waiter, 500ms, 0)
  })
}

test "the cancel of a deleted statement waits for the delay" with scenarios {
  with_files("one.", "two.", () => {
    start_with_timer("--rewind-delay 2s")
    write_file("b.v", "")
    expect_after(2s, ["state: complete"])
    expect read_file("working_on") is not none
    expect becomes_true(150ms, () => read_file("working_on") is none)
  })
}

test "mending a rejected statement, or adding one at the end, isn't held off" with scenarios {
  with_files("Let a = 1. Claim a = 2.", "", () => {
    _ = start_delayed("1h")
    expect_status(1s, ["state: rejected"])
    write_file("a.v", "Let a = 1. Claim a = 1.")
    expect_status(200ms, ["state: complete"])
    write_file("a.v", "Let a = 1. Claim a = 1. Claim a < 5.")
    expect_status(200ms, ["state: complete", "checked: 3 of 3"])
  })
}

test "a checker that hangs during the delay is replaced, and the new one isn't held off"
    with scenarios {
  with_files("Let a = 1. Hang.", "", () => {
    process = start_command("watch --demo --timeout 5s --rewind-delay 1h a.v")
    expect_status(1s, ["checked: 1 of 2"])
    write_file("a.v", "Let a = 2. Claim a = 2.")
    expect_status(7s, ["state: complete", "restarts: 1"])
    expect rewinds(process).is_empty()
  })
}

test "a delay that's longer than the timeout costs an idle checker nothing" with scenarios {
  with_files("Let a = 1. Claim a < 9.", "", () => {
    process = start_command("watch --demo --timeout 1s --rewind-delay 3s a.v")
    expect_status(1s, ["state: complete"])
    write_file("a.v", "Let a = 2. Claim a < 9.")
    expect_rewind_after(process, 3s, 1)
    expect_status(100ms, ["state: complete"])
    expect not status_text().contains("restarts")
  })
}

test "a statement that's added where an accepted one was deleted waits for the delay"
    with scenarios {
  with_delay("Let a = 1. Claim a < 9.", "", process => {
    write_file("a.v", "Let a = 1.")
    expect_after(3s, ["state: complete", "checked: 1 of 1"])
    write_file("a.v", "Let a = 1. Claim a = 1.")
    expect_rewind_after(process, 2s, 2)
    expect_status(100ms, ["state: complete", "checked: 2 of 2"])
  })
}

test "the delay runs from the last save that changed a statement" with scenarios {
  with_delay("Let a = 1. Claim a < 9.", "", process => {
    for value in [2, 3, 4] {
      _ = tasks.sleep(1s)
      write_file("a.v", "Let a = {value}. Claim a < 9.")
    }

    expect_rewind_after(process, 2s, 1)
    expect_status(100ms, ["state: complete"])
  })
}

test "a statement in another file starts the delay again, even if it can't be checked yet"
    with scenarios {
  with_delay("Let a = 1.", "Claim a < 9.", process => {
    write_file("a.v", each("Let a = 2.", "Let a = 2. (* to do"))
    _ = tasks.sleep(1s)
    write_file("b.v", each("Claim a < 8.", "Claim a < 9. Claim a < 8.", ""))
    expect_rewind_after(process, 2s, 1)
  })
}

test "saves of comments don't put off a rewind" with scenarios {
  with_delay("Let a = 1. Claim a < 9.", "", process => {
    for count in 0..=10 {
      write_file("a.v", "Let a = 2. Claim a < 9.{" (* More. *)".repeat(count)}")
      expect rewinds(process) == if count <= 4 { [] } else { [1] }
      _ = tasks.sleep(500ms)
    }
  })
}

test "a save just before the time is up counts, though it hasn't been read by then" with scenarios {
  lead = 10ms * each(0..=6)
  (text, time_left) =
    each<(Str, Duration?)>(("Let a = 1.", none), ("Let a = 3.", 2s), ("Let a = 2. (* Why. *)", 0s))
  with_delay("Let a = 1.", "", process => {
    write_file("a.v", "Let a = 2.")
    _ = tasks.sleep(1980ms + lead)
    write_file("a.v", text)
    if time_left is some(time) {
      expect_rewind_after(process, time, 1)
    } else {
      expect_after(3s, ["state: complete"])
      expect rewinds(process).is_empty()
    }
  })
}

test "a file that appears just before the time is up counts, though no event reports it"
    with scenarios {
  lead = 100ms * each(0..5)
  with_files("Let a = 1.", "", () => {
    scenarios.remove_file("b.v")
    process = start_delayed("2s")
    expect_after(1s + lead, ["state: waiting", "checked: 1 of 1"])
    write_file("a.v", "Let a = 2.")
    _ = tasks.sleep(2s)
    write_file("b.v", "Claim a = 2.")
    _ = tasks.sleep(2s)
    expect rewinds(process).is_empty()
    expect_after(600ms, ["state: complete"])
  })
}

test "a slow save of a later file holds up a rewind for a second at most" with scenarios {
  (lead, time) = each((100ms, 2s), (1500ms, 2500ms))
  with_delay("Let a = 1.", "Claim a < 9.", process => {
    write_file("a.v", "Let a = 2.")
    _ = tasks.all(
      () => {
        _ = tasks.sleep(lead + 10ms)
        save_slowly("b.v", "Claim a < 9.", " (* Why. *)")
      },
      () => expect_rewind_after(process, time, 1),
    )
  })
}

// The pauses are on each side of a delay of 500 ms, and of the 50 ms that a save takes to settle.
table Pause | time: Duration {
  short     | 150ms
  just_in   | 495ms
  settling  | 530ms
  just_out  | 580ms
  long      | 900ms
}

// A save with no content keeps the file's statements, and changes only a comment.
test "no undo or cancel comes within the delay of a change, and those that are needed come" (
  saves: UpToSix<(Save<Steps?>, Pause)>,
) with scenarios {
  set_time_limit(120s)
  with_files("one.", "two.", () => {
    start_with_timer("--rewind-delay 500ms")
    var files: List<Steps> = [[:one], [:two]], changes = List<Int>()
    for count, (drawn, pause) in saves {
      earlier = copy files[Int(drawn.file)]
      save = Save { file: drawn.file, content: drawn.content else earlier }
      if save.content != earlier { changes.push(Clock.now().ms()) }
      save.apply(edit files, steps => "{Version { steps }.source()} (* {count} *)")
      _ = tasks.sleep(pause.time)
    }

    // Only an undo or a cancel can clear the way for these marks.
    all = files[0] + files[1]
    expect_after(700ms, [
      "checked: {all.find_where(step => step != :one) else all.size} of {all.size}",
    ])
    for line in lines_in("rewinds") {
      sent = line.to_int() else panic("it's a time")

      // One that was sent just before a save takes a few milliseconds to reach the checker.
      expect not changes.any(changed => changed + 10 <= sent < changed + 500)
    }
  })
}
