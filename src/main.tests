// A scene runs the real main on a simulated machine. Those here are about the command line, and
// scenes/ has the rest, in a file for each subject.
import server/scenarios { becomes_true, consistently, run_command, start_command }
import ./scenes/helpers/checkers { recording_checker, timing_checker }
import ./scenes/helpers/watching { expect_status, shows, start_demo }

// Runs the scene on a machine that has these texts in a.v and b.v, and has every checker installed.
pub fn with_files(first: Str, second: Str, scene: fn()) {
  files: [(Str, [u8])] = [("a.v", first), ("b.v", second)]
  scenarios.run(main, autostart: false, files: files, other_programs: run_checker, scene)
}

fn run_checker(name: Str) -> u8 {
  match name {
    "recorder" => recording_checker() catch _ { return 1 }
    "timer" => timing_checker() catch _ { return 1 }
    else => return main()  // The stand-in is this same program.
  }

  0
}

test "the stand-in answers, takes its time and obeys a cancel" with scenarios {
  scenarios.run(main, autostart: false, () => {
    checker = start_command("stand-in")
    checker.type_text(`{"op":"check","id":1,"text":"Think 5000."}` + "\n")
    expect consistently(4s, () => checker.stdout() == "")
    expect becomes_true(2s, () => checker.stdout() != "")

    for line in [
      `{"op":"cancel","id":1}`,
      `{"op":"check","id":2,"text":"Think 5000."}`,
      `{"op":"cancel","id":2}`,
      `{"op":"undo","id":3,"keep":2}`,
      `{"op":"undo","id":4,"keep":0}`,
    ] {
      checker.type_text("{line}\n")
    }

    checker.close_input()
    expect checker.wait_for_exit(1s) == 0
    expect checker.stdout().lines() == [
      `{"id":1,"result":"ok"}`,
      `{"id":2,"result":"canceled"}`,
      `{"id":3,"result":"rejected","message":"there aren't 2 statements"}`,
      `{"id":4,"result":"ok"}`,
    ]
  })
}

test "a second watcher, a missing checker and bad options are refused" with scenarios {
  with_files("Let x = 2.", "", () => {
    _ = start_demo()
    expect_status(1s, ["state: complete"])
    second = run_command("watch --demo b.v")
    expect second.exit_code == 1 and second.stderr.contains("another watcher")
    expect shows(["checked: 1 of 1"])

    Exec.only_scripts = true
    missing = run_command("watch --checker nowhere --state other a.v")
    expect missing.exit_code == 1 and missing.stderr.contains("can't run nowhere")
    for arguments in ["a.v", "--demo", "--demo --checker x a.v", "--demo .uptohere/status"] {
      expect run_command("watch {arguments}").exit_code == 2
    }
  })
}

test "a bad delay is refused, and the help describes the option" with scenarios {
  with_files("", "", () => {
    for delay in ["soon", "-1s", "2", ""] {
      expect run_command("watch --demo --rewind-delay={delay} a.v").exit_code == 2
    }

    expect run_command("watch --help").stdout.contains("--rewind-delay DURATION")
  })
}
