// A checker that hangs, dies or breaks the protocol is stopped and replaced.
import exec { Script }
import tasks
import server/scenarios { becomes_true, consistently, start_command, write_file }
import /src/main { with_files }
import ./helpers/watching { expect_status, shows, start_demo, status_text }

test "a checker that hangs or dies is restarted and brought back to the frontier" with scenarios {
  (statement, reason) =
    each(("Hang.", "reason: it gave no answer in 60s"), ("Crash.", "reason: it exited with code 1"))
  with_files("Let x = 2. Think 5000.", statement, () => {
    _ = start_demo()
    expect_status(70s, ["checked: 2 of 3", "restarts: 1", "restored: 1 of 2"])
    expect_status(70s, [
      "state: stuck",
      "checked: 2 of 3",
      reason,
      "restarts: 2",
      "restored: 1 of 2",
    ])
    expect becomes_true(6s, () => not status_text().contains("restored"))
    expect consistently(3m, () => shows(["state: stuck", "restarts: 2"]))
  })
}

test "a checker that dies at once is started again only after a second" with scenarios {
  with_files("one.", "", () => {
    Exec.register("prover", Script { code: 3 })
    _ = start_command("watch --checker prover a.v")
    _ = tasks.sleep(900ms)
    expect shows(["state: checking", "restarts: 1"])
    expect_status(400ms, ["state: stuck", "reason: it exited with code 3", "restarts: 2"])
  })
}

test "a checker that can't undo is replaced by one that starts afresh" with scenarios {
  with_files("old.", "", () => {
    refuses: List<exec.ScriptStep> = [
      :stdout(`{"id":1,"result":"ok"}` + "\n"),
      :read_until(`"undo"`),
      :stdout(`{"id":2,"result":"rejected"}` + "\n"),
      :sleep(1h),
    ]
    agrees: List<exec.ScriptStep> = [
      :read_until(`{"op":"check","id":3,"text":"new."}`),
      :stdout(`{"id":3,"result":"ok"}` + "\n"),
      :sleep(1h),
    ]
    Exec.register_once("prover", Script { steps: refuses })
    Exec.register_once("prover", Script { steps: agrees })
    _ = start_command("watch --checker prover a.v")
    expect_status(1s, ["state: complete"])
    write_file("a.v", "new.")
    expect_status(500ms, ["checked: 0 of 1", "restarts: 1"])
    expect_status(3s, ["state: complete", "restarts: 1"])
  })
}

test "each statement has the whole timeout, and an idle checker has none" with scenarios {
  with_files("Think 50000. Think 50000.", "", () => {
    _ = start_demo()
    expect_status(101s, ["state: complete"])
    expect consistently(2m, () => not status_text().contains("restarts"))
  })
}

test "chatter and answers to other requests mark nothing, and don't put off the deadline"
    with scenarios {
  with_files("one.", "", () => {
    noise = "Welcome!\n" + `{"id":9,"result":"ok"}` + "\n"
    Exec.register("prover", Script { steps: [:sleep(8s), :stdout(noise), :sleep(1h)] }, ["-q"])
    _ = start_command("watch --checker prover --arg=-q --timeout 10s a.v")
    expect_status(11s, ["checked: 0 of 1", "restarts: 1"])
  })
}

test "a hung checker gets SIGTERM, and SIGKILL a second later" with scenarios {
  with_files("one.", "", () => {
    Exec.register("prover", Script { steps: [:sleep(1h)], ignores_signals: true })
    _ = start_command("watch --checker prover --timeout 10s a.v")
    _ = tasks.sleep(9900ms)
    expect Exec.signals.is_empty()
    _ = tasks.sleep(1s)
    expect Exec.signals.has(:term) and not Exec.signals.has(:kill)
    _ = tasks.sleep(300ms)
    expect Exec.signals.has(:kill)
  })
}

test "an answer that comes while a hung checker is being stopped marks nothing" with scenarios {
  with_files("one.", "", () => {
    answers = `{"id":1,"result":"ok"}` + "\n" + `{"id":2,"result":"ok"}` + "\n"
    steps: List<exec.ScriptStep> = [:sleep(10500ms), :stdout(answers), :sleep(1h)]
    Exec.register_once("prover", Script { steps, ignores_signals: true })
    Exec.register_once("prover", Script { steps: [:sleep(1h)] })
    _ = start_command("watch --checker prover --timeout 10s a.v")
    expect_status(1s, ["state: checking"])
    expect consistently(18s, () => shows(["checked: 0 of 1"]))
    expect shows(["restarts: 1"]) and Exec.calls.size == 2
  })
}

test "what a lost checker left unread isn't taken for the new one's answer" with scenarios {
  // The first checker breaks the protocol, and has by then written some or all of an `ok` to the
  // request that the second will get. The second writes only the rest.
  (early, late) = each((`{"id":2,"result":"ok"}` + "\n", ""), (`{"id":2,"res`, `ult":"ok"}` + "\n"))
  is_lost_by_exit = late != "" and each(false, true)
  with_files("one.", "", () => {
    first: List<exec.ScriptStep> = if is_lost_by_exit {
      [:stdout(early)]
    } else {
      [:stdout(`{"id":1,"result":"canceled"}` + "\n" + early), :sleep(1h)]
    }

    second: List<exec.ScriptStep> = [
      :read_until(`{"op":"check","id":2,"text":"one."}`),
      :stdout(late),
      :sleep(10s),
      :stdout(`{"id":2,"result":"rejected","message":"no"}` + "\n"),
      :sleep(1h),
    ]
    Exec.register_once("prover", Script { steps: first })
    Exec.register_once("prover", Script { steps: second })
    _ = start_command("watch --checker prover a.v")
    expect_status(500ms, ["restarts: 1"])
    expect consistently(9s, () => shows(["state: checking", "checked: 0 of 1"]))
    expect_status(3s, ["state: rejected", "checked: 0 of 1", "restarts: 1"])
  })
}
