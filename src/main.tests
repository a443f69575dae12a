// These tests run the real main on a simulated machine.
import tasks
import server/scenarios {
  HostProcess, becomes_true, consistently, main_host, read_file, run_command, set_disk_fault,
  start_command, write_file,
}
import ./scenes/helpers/checkers {
  recording_checker, start_with_recorder, start_with_timer, timing_checker,
}
import ./scenes/helpers/disk {
  lines_in, make_folder, make_link, remove_tree, save_by_rename, save_slowly, text_at,
}
import ./scenes/helpers/drawn_saves { ProofFile, Save, Step, Steps, Ticks, UpToSix, Version }
import ./scenes/helpers/waiting { expect_bad_wait, expect_no_verdict, expect_verdict, expect_wait }
import ./scenes/helpers/watching {
  expect_after, expect_rewind_after, expect_status, rewinds, shows, start_delayed, start_demo,
  status_text, with_delay,
}

// Runs the scene on a machine that has these texts in a.v and b.v, and has every checker installed.
pub fn with_files(first: Str, second: Str, scene: fn()) {
  files: [(Str, [u8])] = [("a.v", first), ("b.v", second)]
  scenarios.run(main, autostart: false, files: files, other_programs: run_checker, scene)
}

fn run_checker(name: Str) -> u8 {
  match name {
    "recorder" => recording_checker() catch _ { return 1 }
    "timer" => timing_checker() catch _ { return 1 }
    else => return main()  // The stand-in is this same program.
  }

  0
}

test "the stand-in answers, takes its time and obeys a cancel" with scenarios {
  scenarios.run(main, autostart: false, () => {
    checker = start_command("stand-in")
    checker.type_text(`{"op":"check","id":1,"text":"Think 5000."}` + "\n")
    expect consistently(4s, () => checker.stdout() == "")
    expect becomes_true(2s, () => checker.stdout() != "")

    for line in [
      `{"op":"cancel","id":1}`,
      `{"op":"check","id":2,"text":"Think 5000."}`,
      `{"op":"cancel","id":2}`,
      `{"op":"undo","id":3,"keep":2}`,
      `{"op":"undo","id":4,"keep":0}`,
    ] {
      checker.type_text("{line}\n")
    }

    checker.close_input()
    expect checker.wait_for_exit(1s) == 0
    expect checker.stdout().lines() == [
      `{"id":1,"result":"ok"}`,
      `{"id":2,"result":"canceled"}`,
      `{"id":3,"result":"rejected","message":"there aren't 2 statements"}`,
      `{"id":4,"result":"ok"}`,
    ]
  })
}

test "a second watcher, a missing checker and bad options are refused" with scenarios {
  with_files("Let x = 2.", "", () => {
    _ = start_demo()
    expect_status(1s, ["state: complete"])
    second = run_command("watch --demo b.v")
    expect second.exit_code == 1 and second.stderr.contains("another watcher")
    expect shows(["checked: 1 of 1"])

    Exec.only_scripts = true
    missing = run_command("watch --checker nowhere --state other a.v")
    expect missing.exit_code == 1 and missing.stderr.contains("can't run nowhere")
    for arguments in ["a.v", "--demo", "--demo --checker x a.v", "--demo .uptohere/status"] {
      expect run_command("watch {arguments}").exit_code == 2
    }
  })
}

fn save_in_place(path: Path, text: Str) {
  main_host().run_function(() => {
    writer = io.open_to_write(path)
    writer.resize(0)
    writer.add(text)
  })
}

test "wait gives the verdict on what was saved just before it" with scenarios {
  is_in_place = each(false, true)
  with_files("Let a = 1. Claim a = 1.", "", () => {
    _ = start_demo()
    expect_wait("", 0, ["state: complete", "checked: 2 of 2"])
    for round in 0..40 {
      text = "Let a = 1. Claim a = {2 - round % 2}."
      if is_in_place { save_in_place("a.v", text) } else { save_by_rename("a.v", text) }
      waiter = start_command("wait")
      if round % 2 == 0 {
        expect_verdict(waiter, 500ms, 1, ["state: rejected", "checked: 1 of 2", "next: a.v:1:12"])
      } else {
        expect_verdict(waiter, 500ms, 0, ["state: complete"])
      }

      expect waiter.stdout() == status_text()
    }
  })
}

test "wait goes on through a restart of the checker" with scenarios {
  with_files("Let a = 1. Hang.", "", () => {
    waiter = start_command("wait")
    _ = start_command("watch --demo --timeout 1s a.v")
    expect_verdict(waiter, 4s, 1, ["state: stuck", "checked: 1 of 2", "restarts: 2"])
  })
}

test "with no watcher, wait allows a second for one and makes no folder" with scenarios {
  with_files("Let a = 1.", "", () => {
    expect_no_verdict(start_command(each("wait", "wait --timeout 1s")), 1200ms, 3)
    expect_no_verdict(start_command("wait --timeout 200ms"), 300ms, 4)
    expect not main_host().run_function(() => io.exists(".uptohere"))

    waiter = start_command("wait")
    _ = tasks.sleep(900ms)
    _ = start_demo()
    expect_verdict(waiter, 500ms, 0)
  })
}

test "a goal takes in each statement that begins by its line" with scenarios {
  with_files("Let a = 1.\nClaim a\n= 1.\nClaim a = 2.", "Claim a = 1.", () => {
    _ = start_demo()
    expect_status(1s, ["state: rejected"])
    for line in [2, 3] {
      expect_wait("a.v --line {line}", 0, ["state: rejected", "checked: 2 of 4"])
    }

    for words in ["a.v --line 4", "a.v --line 99", "a.v", "b.v", ""] { expect_wait(words, 1) }

    write_file("a.v", "Let a = 1.\nClaim a\n= 3.\nClaim a = 2.")
    expect_wait("a.v --line 1", 0)
    expect_wait("a.v --line 2", 1)
    for arguments in ["c.v", "--line 1", "a.v --line 0", "a.v --line -1"] {
      expect_bad_wait(arguments)
    }
  })
}

test "what's unfinished or missing fails only the goals that it's in" with scenarios {
  with_files("Let a = 1.\nClaim a\n(* why", "", () => {
    scenarios.remove_file("b.v")
    _ = start_demo()
    expect_wait("a.v --line 1", 0)
    expect_wait("a.v --line 2", 1, ["state: waiting"])

    write_file("a.v", "Let a = 1.")
    expect_wait("a.v", 0)
    for words in ["b.v", "b.v --line 1", ""] {
      expect_wait(words, 1, ["state: waiting", "next: b.v"])
    }

    expect_bad_wait("c.v")

    // No event reports a file that appears.
    write_file("b.v", "Claim a = 1.")
    expect_wait("", 0, ["checked: 2 of 2"])
  })
}

test "a save that's under way is waited for, unless it's after the goal" with scenarios {
  with_files("Let a = 1.", "Claim a = 1.", () => {
    _ = start_demo()
    expect_status(1s, ["state: complete"])
    _ = tasks.all(
      () => save_slowly("b.v", "Claim a = 1.", " Claim a = 2."),
      () => {
        _ = tasks.sleep(each(10ms, 1500ms))
        waiter = start_command(each("wait", "wait b.v --line 1"))
        expect_wait("a.v", 0)
        expect consistently(1s, () => waiter.exit_code() is none)
        expect_verdict(waiter, 3s, 1, ["state: rejected", "checked: 2 of 3"])
      },
    )
  })
}

test "a save during a wait moves the goal to the new text's lines" with scenarios {
  (text, code) = each(("\nThink 50000.", 0), ("Claim 1 = 2.\nThink 50000.", 1))
  with_files("Think 50000.", "", () => {
    _ = start_demo()
    waiter = start_command("wait a.v --line 1")
    expect consistently(2s, () => waiter.exit_code() is none)
    write_file("a.v", text)
    expect_verdict(waiter, 500ms, code, ["checked: 0 of {code + 1}"])
  })
}

test "any path that leads to a watched file will do, and it's the first that's meant"
    with scenarios {
  is_there = each(false, true)
  with_files("Let a = 1.", "", () => {
    make_folder("sub/deep")
    make_link("sub", "folder_link")
    make_link("sub/c.v", "link.v")
    make_link("sub/deep", "deep_link")
    write_file("b.v", "Claim a = 2.")
    if is_there { write_file("sub/c.v", "Claim a = 1.") }
    _ = start_command("watch --demo a.v {each("sub/c.v", "link.v")} b.v ./sub/c.v")
    for path in [
      "sub/c.v", "./sub//c.v", "/here/sub/c.v", "folder_link/c.v", "link.v", "deep_link/../c.v",
    ] {
      expect_wait(path, if is_there { 0 } else { 1 })
    }

    for path in ["c.v", "sub", "deep_link/../a.v"] { expect_bad_wait(path) }
  })
}

test "a watched file is found though its folder is missing" with scenarios {
  with_files("Let a = 1.", "", () => {
    _ = start_command("watch --demo a.v part/c.v")
    expect_wait(each("part/c.v", "./part/c.v", "/here/part/c.v"), 1, ["next: part/c.v"])
    expect_bad_wait("part/d.v")
  })
}

test "wait works through a removal of the state folder, and after one" with scenarios {
  with_files("Let a = 1. Think 5000.", "", () => {
    _ = start_demo()
    waiter = start_command("wait")
    _ = tasks.sleep(1s)
    remove_tree(".uptohere")
    expect_status(1100ms, ["state: checking"])
    expect_no_verdict(start_command("wait --timeout 200ms"), 500ms, 4)
    expect_verdict(waiter, 5s, 0, ["checked: 2 of 2"])
    expect_wait("", 0)
  })
}

test "a new watcher doesn't answer what was asked of one that was killed" with scenarios {
  with_files("Think 2000.", "", () => {
    process = start_demo()
    waiter = start_command("wait")
    _ = tasks.sleep(1s)
    process.signal(:kill)
    _ = start_demo()
    expect_no_verdict(waiter, 500ms, 3)
    expect_verdict(start_command("wait"), 3s, 0)
  })
}

test "wait doesn't follow a link at .uptohere, unless --state names it" with scenarios {
  with_files("Let a = 1.", "", () => {
    make_folder("state")
    make_link("state", ".uptohere")
    _ = start_command("watch --demo --state state a.v")
    expect_wait("--state {each("state", ".uptohere")}", 0)
    expect_no_verdict(start_command("wait"), 500ms, 3)
  })
}

fn state_names() -> List<Text> {
  main_host().run_function(() => io.walk(".uptohere", _ => true).map(each => each.name))
}

test "nothing piles up in the state folder, whoever is killed" with scenarios {
  with_files("Think 50000.", "", () => {
    for signal in [unix.SignalKind.kill, :kill, :term] {
      process = start_demo()
      killed = start_command("wait")
      _ = tasks.sleep(300ms)
      killed.signal(:kill)
      expect_no_verdict(start_command("wait --timeout 300ms"), 500ms, 4)
      expect_bad_wait("c.v")
      expect state_names().size == 2

      last = start_command("wait")
      _ = tasks.sleep(300ms)
      last.signal(:kill)
      process.signal(signal)
      _ = process.wait_for_exit(3s)
    }

    expect state_names() == ["status"]
  })
}

test "a file that's put in the mailbox's place is left alone" with scenarios {
  with_files("Let a = 1.", "", () => {
    process = start_demo()
    expect_wait("", 0)
    taken: Path = ".uptohere/{state_names()[1]}"
    remove_tree(taken)
    save_by_rename(taken, "mine")
    _ = tasks.sleep(2100ms)
    expect_wait("", 0)
    process.signal(:term)
    expect process.wait_for_exit(3s) == 143 and text_at(taken) == "mine"
  })
}

test "a full disk delays an answer, and refuses a question" with scenarios {
  with_files("Think 1000.", "", () => {
    _ = start_demo()
    waiter = start_command("wait")
    _ = tasks.sleep(500ms)
    set_disk_fault(:full)
    expect_no_verdict(start_command("wait"), 500ms, 3)
    expect consistently(2s, () => waiter.exit_code() is none)
    set_disk_fault(:ok)
    expect_verdict(waiter, 500ms, 0)
  })
}

data Ask { file: ProofFile, line: AskedLine }
type AskedLine = Int where 1 <= it <= 4
data Round { save: Save<Version>, ask: Ask, ticks: Ticks }
type Rounds = List<Round> where it.size <= 5

// The statements in the goal, or none if something unfinished is in it too. Each has its own line.
fn Ask.statements(self, first: Version, second: Version) -> List<Step>? {
  if @file is :second and first.is_unfinished { return none }
  (earlier, last) = if @file is :first { (List<Step>(), first) } else { (copy first.steps, second) }
  if last.is_unfinished and @line >= last.steps.size { return none }
  earlier + last.steps.first_items(@line)
}

fn Ask.is_right(self, exit_code: Int, first: Version, second: Version) -> Bool {
  steps = @statements(first, second) else return exit_code == 1
  if steps.has(:wrong) { return exit_code == 1 }
  held = steps.map(step => step.text).join(" ")
  exit_code == 0 and (steps.is_empty() or lines_in("stacks").has(held))
}

data Asked { ask: Ask, waiter: HostProcess, first_version: Int }

test "every answer is true of the files as they were when it was asked for, or since" (
  rounds: Rounds,
) with scenarios {
  set_time_limit(120s)
  var files: List<Version> = [Version { steps: [:one, :two] }, Version { steps: [:one] }]
  with_files(files[0].source(), files[1].source(), () => {
    start_with_recorder()
    var versions = List<(Version, Version)>(), open = List<Asked>()
    for count, Round { save, ask, ticks } in rounds {
      save.apply(edit files, version => version.source())
      versions.push((files[0], files[1]))
      waiter = start_command("wait {ask.file.path} --line {ask.line}")
      open.push(Asked { ask, waiter, first_version: count })

      for _ in 0..(if count == rounds.size - 1 { 40 } else { ticks }) {
        _ = tasks.sleep(80ms)
        open.retain(asked => {
          code = asked.waiter.exit_code() else return true
          expect versions[asked.first_version..].any(((a, b)) => asked.ask.is_right(code, a, b))
          false
        })
      }
    }

    expect open.is_empty()
  })
}

test "the checker is asked the same, however many are waiting" with scenarios {
  waiter_count = each(0, 4)
  with_files("one. two.", "three.", () => {
    start_with_recorder()

    // The statement that moves is in neither file for a moment, and then one file is missing.
    for (path, text, pause) in [
      ("b.v", "three.", 1500ms),
      ("a.v", "one.", 30ms),
      ("b.v", "two. three.", 1s),
      ("a.v", "", 1s),
      ("a.v", "one.", 1s),
      ("b.v", "two. wrong.", 1s),
    ] {
      if text.is_empty() { scenarios.remove_file(path) } else { write_file(path, text) }
      for arguments in ["", "a.v", "b.v --line 1", "c.v"][..waiter_count] {
        _ = start_command("wait {arguments}")
      }

      _ = tasks.sleep(pause)
    }

    expect lines_in("requests")
      == ["check one.", "check two.", "check three.", "undo 2", "check wrong."]
  })
}

test "a watched link is still the goal if it's pointed elsewhere just after the question"
    with scenarios {
  lead = 20ms * each(1..=5)
  with_files("Claim 1 = 1.", "Claim 1 = 1. Think 2000.", () => {
    write_file("c.v", "Claim 1 = 2.")
    make_link("b.v", "link.v")
    make_link("c.v", "new_link.v")
    _ = start_command("watch --demo a.v link.v")
    _ = tasks.sleep(500ms + lead)
    waiter = start_command("wait link.v")
    _ = tasks.sleep(10ms)
    main_host().run_function(() => io.rename("new_link.v", "link.v"))
    expect_verdict(waiter, 500ms, 1, ["next: link.v:1:1"])
  })
}

test "a slip that's taken back in time costs nothing, and without the delay it does"
    with scenarios {
  has_delay = each(true, false)
  with_files("Let a = 1. Think 3000. Claim a = 1.", "", () => {
    process = if has_delay { start_delayed("2s") } else { start_demo() }
    expect_status(4s, ["state: complete"])
    write_file("a.v", "Let a = 12. Think 3000. Claim a = 1.")
    _ = tasks.sleep(500ms)
    expect shows(["state: checking", if has_delay { "checked: 0 of 3" } else { "checked: 1 of 3" }])
    write_file("a.v", "Let a = 1. Think 3000. Claim a = 1.")
    if not has_delay { expect_after(3s, ["state: checking"]) }
    expect_after(200ms, ["state: complete", "checked: 3 of 3"])
    _ = tasks.sleep(5s)
    expect rewinds(process) == if has_delay { [] } else { [1, 1] }
  })
}

test "a change that stays is rewound to when the delay is up" with scenarios {
  (option, delay) = each(("2s", 2s), ("0s", 0s), ("1500ms", 1500ms))
  with_files("Let a = 1. Think 3000. Claim a = 1.", "", () => {
    process = start_delayed(option)
    expect_status(4s, ["state: complete"])
    write_file("a.v", "Let a = 1. Think 3000. Claim a = 2.")
    expect_rewind_after(process, delay, 3)
    expect_status(100ms, ["state: rejected", "checked: 2 of 3"])
  })
}

test "the delay runs from the last save that changed a statement" with scenarios {
  with_delay("Let a = 1. Claim a < 9.", "", process => {
    for value in [2, 3, 4] {
      _ = tasks.sleep(1s)
      write_file("a.v", "Let a = {value}. Claim a < 9.")
    }

    expect_rewind_after(process, 2s, 1)
    expect_status(100ms, ["state: complete"])
  })
}

test "a statement in another file starts the delay again, even if it can't be checked yet"
    with scenarios {
  with_delay("Let a = 1.", "Claim a < 9.", process => {
    write_file("a.v", each("Let a = 2.", "Let a = 2. (* to do"))
    _ = tasks.sleep(1s)
    write_file("b.v", each("Claim a < 8.", "Claim a < 9. Claim a < 8.", ""))
    expect_rewind_after(process, 2s, 1)
  })
}

test "saves of comments don't put off a rewind" with scenarios {
  with_delay("Let a = 1. Claim a < 9.", "", process => {
    for count in 0..=10 {
      write_file("a.v", "Let a = 2. Claim a < 9.{" (* More. *)".repeat(count)}")
      expect rewinds(process) == if count <= 4 { [] } else { [1] }
      _ = tasks.sleep(500ms)
    }
  })
}

test "a check goes on through a slip, even if it ends before that's taken back" with scenarios {
  (slip, lead) = (each("Let a = 1. Think 500.", "Let a = 12. Think 5000."), each(2s, 4500ms))
  with_files("Let a = 1. Think 5000.", "", () => {
    process = start_delayed("2s")
    _ = tasks.sleep(lead)
    write_file("a.v", slip)
    expect_after(1s, ["state: checking"])
    write_file("a.v", "Let a = 1. Think 5000.")
    if lead == 2s { expect_after(2s, ["state: checking"]) }

    expect_after(200ms, ["state: complete", "checked: 2 of 2"])
    expect rewinds(process).is_empty()
  })
}

test "a cancel is held off too, and a waiter doesn't hurry it" with scenarios {
  with_files("Let a = 1. Think 60000.", "", () => {
    process = start_delayed("2s")
    expect_status(1s, ["checked: 1 of 2"])
    write_file("a.v", "Let a = 1. Claim a = 1.")
    waiter = start_command("wait")
    expect_after(2s, ["state: checking"])
    expect waiter.exit_code() is none
    expect_after(200ms, ["state: complete"])
    expect not status_text().contains("restarts") and rewinds(process).is_empty()
    expect_verdict(waiter, 500ms, 0)
  })
}

test "mending a rejected statement, or adding one at the end, isn't held off" with scenarios {
  with_files("Let a = 1. Claim a = 2.", "", () => {
    _ = start_delayed("1h")
    expect_status(1s, ["state: rejected"])
    write_file("a.v", "Let a = 1. Claim a = 1.")
    expect_status(200ms, ["state: complete"])
    write_file("a.v", "Let a = 1. Claim a = 1. Claim a < 5.")
    expect_status(200ms, ["state: complete", "checked: 3 of 3"])
  })
}

test "a checker that hangs during the delay is replaced, and the new one isn't held off"
    with scenarios {
  with_files("Let a = 1. Hang.", "", () => {
    process = start_command("watch --demo --timeout 5s --rewind-delay 1h a.v")
    expect_status(1s, ["checked: 1 of 2"])
    write_file("a.v", "Let a = 2. Claim a = 2.")
    expect_status(7s, ["state: complete", "restarts: 1"])
    expect rewinds(process).is_empty()
  })
}

test "a bad delay is refused, and the help describes the option" with scenarios {
  with_files("", "", () => {
    for delay in ["soon", "-1s", "2", ""] {
      expect run_command("watch --demo --rewind-delay={delay} a.v").exit_code == 2
    }

    expect run_command("watch --help").stdout.contains("--rewind-delay DURATION")
  })
}

test "a save just before the time is up counts, though it hasn't been read by then" with scenarios {
  lead = 10ms * each(0..=6)
  (text, time_left) =
    each<(Str, Duration?)>(("Let a = 1.", none), ("Let a = 3.", 2s), ("Let a = 2. (* Why. *)", 0s))
  with_delay("Let a = 1.", "", process => {
    write_file("a.v", "Let a = 2.")
    _ = tasks.sleep(1980ms + lead)
    write_file("a.v", text)
    if time_left is some(time) {
      expect_rewind_after(process, time, 1)
    } else {
      expect_after(3s, ["state: complete"])
      expect rewinds(process).is_empty()
    }
  })
}

test "a file that appears just before the time is up counts, though no event reports it"
    with scenarios {
  lead = 100ms * each(0..5)
  with_files("Let a = 1.", "", () => {
    scenarios.remove_file("b.v")
    process = start_delayed("2s")
    expect_after(1s + lead, ["state: waiting", "checked: 1 of 1"])
    write_file("a.v", "Let a = 2.")
    _ = tasks.sleep(2s)
    write_file("b.v", "Claim a = 2.")
    _ = tasks.sleep(2s)
    expect rewinds(process).is_empty()
    expect_after(600ms, ["state: complete"])
  })
}

test "a slow save of a later file holds up a rewind for a second at most" with scenarios {
  (lead, time) = each((100ms, 2s), (1500ms, 2500ms))
  with_delay("Let a = 1.", "Claim a < 9.", process => {
    write_file("a.v", "Let a = 2.")
    _ = tasks.all(
      () => {
        _ = tasks.sleep(lead + 10ms)
        save_slowly("b.v", "Claim a < 9.", " (* Why. *)")
      },
      () => expect_rewind_after(process, time, 1),
    )
  })
}

// The pauses are on each side of a delay of 500 ms, and of the 50 ms that a save takes to settle.
table Pause | time: Duration {
  short     | 150ms
  just_in   | 495ms
  settling  | 530ms
  just_out  | 580ms
  long      | 900ms
}

// A save with no content keeps the file's statements, and changes only a comment.
test "no undo or cancel comes within the delay of a change, and those that are needed come" (
  saves: UpToSix<(Save<Steps?>, Pause)>,
) with scenarios {
  set_time_limit(120s)
  with_files("one.", "two.", () => {
    start_with_timer("--rewind-delay 500ms")
    var files: List<Steps> = [[:one], [:two]], changes = List<Int>()
    for count, (drawn, pause) in saves {
      earlier = copy files[Int(drawn.file)]
      save = Save { file: drawn.file, content: drawn.content else earlier }
      if save.content != earlier { changes.push(Clock.now().ms()) }
      save.apply(edit files, steps => "{Version { steps }.source()} (* {count} *)")
      _ = tasks.sleep(pause.time)
    }

    // Only an undo or a cancel can clear the way for these marks.
    all = files[0] + files[1]
    expect_after(700ms, [
      "checked: {all.find_where(step => step != :one) else all.size} of {all.size}",
    ])
    for line in lines_in("rewinds") {
      sent = line.to_int() else panic("it's a time")

      // One that was sent just before a save takes a few milliseconds to reach the checker.
      expect not changes.any(changed => changed + 10 <= sent < changed + 500)
    }
  })
}

test "the cancel of a deleted statement waits for the delay" with scenarios {
  with_files("one.", "two.", () => {
    start_with_timer("--rewind-delay 2s")
    write_file("b.v", "")
    expect_after(2s, ["state: complete"])
    expect read_file("working_on") is not none
    expect becomes_true(150ms, () => read_file("working_on") is none)
  })
}
