// Suspending the watcher with Ctrl-Z, and freezing it.
import exec { Script }
import tasks
import unix
import server/scenarios { main_host, start_command, write_file }
import /src/main { with_files }
import ./helpers/waiting { expect_no_verdict }
import ./helpers/watching {
  counts, expect_after, expect_rewind_after, expect_status, shows, start_demo, with_delay,
}

// The simulated machine resumes a process as soon as it suspends itself.
test "after Ctrl-Z the files are read again, and the checker's work is kept" with scenarios {
  with_files("Think 20000. Think 20000.", "Claim 1 = 1.", () => {
    process = start_demo()
    expect_status(21s, ["checked: 1 of 3"])
    _ = tasks.sleep(10s)
    write_file("b.v", "Claim 1 = 2.")
    process.signal(:tstp)
    expect_status(11s, ["state: rejected", "checked: 2 of 3"])
    expect not process.stderr().contains("rewinding")
  })
}

// It's resumed at once here, so this tries each moment of the second between two writes of the
// status.
test "after Ctrl-Z, no status marks what was read before it, however briefly" with scenarios {
  lead = 25ms * each(0..40)
  with_files("Let a = 1. Claim a = 1.", "", () => {
    process = start_demo()
    expect_status(1s, ["state: complete"])
    _ = tasks.sleep(lead)
    write_file("a.v", "Let a = 1. Claim a = 2.")
    process.signal(:tstp)
    _ = tasks.sleep(5ms)
    for _ in 0..100 {
      expect not shows(["state: complete"]) and not counts("checked").has(2)
      _ = tasks.sleep(2ms)
    }

    expect shows(["state: rejected", "checked: 1 of 2"])
  })
}

test "Ctrl-Z neither ends the delay nor starts it again, unless a statement changed"
    with scenarios {
  (text, time_left) = each(("Let a = 2.", 1s), ("Let a = 3.", 2s))
  with_delay("Let a = 1.", "", process => {
    write_file("a.v", "Let a = 2.")
    _ = tasks.sleep(1s)
    write_file("a.v", text)
    process.signal(:tstp)
    expect_rewind_after(process, time_left, 1)
  })
}

test "wait gives up when the watcher ends or is suspended, however briefly" with scenarios {
  signal: unix.SignalKind = each(:int, :term, :tstp, :kill)
  with_files("Think 50000.", "", () => {
    process = start_demo()
    waiter = start_command("wait")
    expect_no_verdict(start_command("wait --timeout 1s"), 1200ms, 4)
    process.signal(signal)
    expect_no_verdict(waiter, 500ms, 3)
  })
}

// A freeze, as of a container, ends with no signal.
table Halt   | time: Duration {
  blink      | 30ms
  short_stop | 400ms
  long_stop  | 5s
  freeze     | 5s
}

data Stretch { running_ms: RunningMs, halt: Halt }
type RunningMs = Int where 1 <= it <= 350
type Stretches = List<Stretch> where it.size <= 4

test "however the watcher is paused, a checker keeps the time it had left, and gets little more" (
  stretches: Stretches,
) with scenarios {
  set_time_limit(120s)
  with_files("one.", "", () => {
    Exec.register("prover", Script { steps: [:sleep(1h)] })
    process = start_command("watch --checker prover --timeout 2s a.v")
    expect_after(100ms, ["state: checking"])
    var time_left = 1900ms
    for Stretch { running_ms, halt } in stretches {
      _ = tasks.sleep(Duration.from_ms(running_ms))
      time_left -= Duration.from_ms(running_ms)
      if halt is :freeze { main_host().pause(halt.time) } else { process.signal(:stop) }
      _ = tasks.sleep(halt.time)
      if halt is not :freeze { process.signal(:cont) }
    }

    // A freeze can't be told from the watcher's own slow work, so it may cost 100 ms.
    cost = 100ms * stretches.count(stretch => stretch.halt is :freeze)
    _ = tasks.sleep(time_left - cost - 10ms)
    expect Exec.signals.is_empty()

    // It can't tell to within 100 ms when a pause began, and takes up to 50 ms to start.
    _ = tasks.sleep(cost + min(100ms * stretches.size, 2s - time_left) + 60ms)
    expect Exec.signals.has(:term)
  })
}
