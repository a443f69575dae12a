// These tests run the real main on a simulated machine.
import server/scenarios { becomes_true, consistently, start_command }

test "the stand-in answers, takes its time and obeys a cancel" with scenarios {
  scenarios.run(main, autostart: false, () => {
    checker = start_command("stand-in")
    checker.type_text(`{"op":"check","id":1,"text":"Think 5000."}` + "\n")
    expect consistently(4s, () => checker.stdout() == "")
    expect becomes_true(2s, () => checker.stdout() != "")

    for line in [
      `{"op":"cancel","id":1}`,
      `{"op":"check","id":2,"text":"Think 5000."}`,
      `{"op":"cancel","id":2}`,
      `{"op":"undo","id":3,"keep":2}`,
      `{"op":"undo","id":4,"keep":0}`,
    ] {
      checker.type_text("{line}\n")
    }

    checker.close_input()
    expect checker.wait_for_exit(1s) == 0
    expect checker.stdout().lines() == [
      `{"id":1,"result":"ok"}`,
      `{"id":2,"result":"canceled"}`,
      `{"id":3,"result":"rejected","message":"there aren't 2 statements"}`,
      `{"id":4,"result":"ok"}`,
    ]
  })
}
