// A save rewinds only to the first statement that changed, and a missing file rewinds nothing.
import tasks
import server/scenarios { start_command, write_file }
import /src/main { with_files }
import ./helpers/checkers { start_with_recorder }
import ./helpers/disk { lines_in }
import ./helpers/watching { expect_status, start_demo }

test "a save rewinds to the first statement that changed" with scenarios {
  with_files("Think 20000. Let x = 2.", "Claim x = 2.", () => {
    process = start_demo()
    expect_status(21s, ["state: complete"])
    write_file("a.v", "Think 20000. Let x = 3.")
    expect_status(200ms, ["state: rejected", "checked: 2 of 3", "reason: 3 isn't equal to 2"])
    write_file("b.v", "Claim x = 3.")
    expect_status(200ms, ["state: complete"])
    expect process.stderr().lines().filter(line => line.starts_with("rewinding"))
      == ["rewinding to before statement 2"]
  })
}

test "moving a statement to the next file rewinds nothing, if the two are saved together"
    with scenarios {
  with_files("one. two.", "three.", () => {
    start_with_recorder()
    expect_status(2s, ["state: complete"])
    write_file("a.v", "one.")
    _ = tasks.sleep(2ms)
    write_file("b.v", "two. three.")
    expect_status(2s, ["state: complete", "file: 2 of 2 in b.v"])
    expect lines_in("requests") == ["check one.", "check two.", "check three."]
  })
}

test "a file that goes missing and comes back loses no work" with scenarios {
  with_files("Think 20000.", "Think 20000.", () => {
    _ = start_demo()
    expect_status(41s, ["state: complete"])
    scenarios.remove_file("a.v")
    expect_status(1s, ["state: waiting", "checked: 0 of 1", "next: a.v"])
    write_file("a.v", "Think 20000.")
    expect_status(1s, ["state: complete", "checked: 2 of 2"])
  })
}

test "a folder in place of a file is called that" with scenarios {
  with_files("", "", () => {
    _ = start_command("watch --demo .uptohere")
    expect_status(1s, ["state: waiting", "reason: it's a folder"])
  })
}
