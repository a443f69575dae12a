// What `wait` makes of its FILE and its --line.
import io
import tasks
import server/scenarios { consistently, main_host, start_command, write_file }
import /src/main { with_files }
import ./helpers/disk { make_folder, make_link }
import ./helpers/waiting { expect_bad_wait, expect_verdict, expect_wait }
import ./helpers/watching { expect_status, start_demo }

test "a goal takes in each statement that begins by its line" with scenarios {
  with_files("Let a = 1.\nClaim a\n= 1.\nClaim a = 2.", "Claim a = 1.", () => {
    _ = start_demo()
    expect_status(1s, ["state: rejected"])
    for line in [2, 3] {
      expect_wait("a.v --line {line}", 0, ["state: rejected", "checked: 2 of 4"])
    }

    for words in ["a.v --line 4", "a.v --line 99", "a.v", "b.v", ""] { expect_wait(words, 1) }

    write_file("a.v", "Let a = 1.\nClaim a\n= 3.\nClaim a = 2.")
    expect_wait("a.v --line 1", 0)
    expect_wait("a.v --line 2", 1)
    for arguments in ["c.v", "--line 1", "a.v --line 0", "a.v --line -1"] {
      expect_bad_wait(arguments)
    }
  })
}

test "what's unfinished or missing fails only the goals that it's in" with scenarios {
  with_files("Let a = 1.\nClaim a\n(* why", "", () => {
    scenarios.remove_file("b.v")
    _ = start_demo()
    expect_wait("a.v --line 1", 0)
    expect_wait("a.v --line 2", 1, ["state: waiting"])

    write_file("a.v", "Let a = 1.")
    expect_wait("a.v", 0)
    for words in ["b.v", "b.v --line 1", ""] {
      expect_wait(words, 1, ["state: waiting", "next: b.v"])
    }

    expect_bad_wait("c.v")

    // No event reports a file that appears.
    write_file("b.v", "Claim a = 1.")
    expect_wait("", 0, ["checked: 2 of 2"])
  })
}

test "a save during a wait moves the goal to the new text's lines" with scenarios {
  (text, code) = each(("\nThink 50000.", 0), ("Claim 1 = 2.\nThink 50000.", 1))
  with_files("Think 50000.", "", () => {
    _ = start_demo()
    waiter = start_command("wait a.v --line 1")
    expect consistently(2s, () => waiter.exit_code() is none)
    write_file("a.v", text)
    expect_verdict(waiter, 500ms, code, ["checked: 0 of {code + 1}"])
  })
}

test "any path that leads to a watched file will do, and it's the first that's meant"
    with scenarios {
  is_there = each(false, true)
  with_files("Let a = 1.", "", () => {
    make_folder("sub/deep")
    make_link("sub", "folder_link")
    make_link("sub/c.v", "link.v")
    make_link("sub/deep", "deep_link")
    write_file("b.v", "Claim a = 2.")
    if is_there { write_file("sub/c.v", "Claim a = 1.") }
    _ = start_command("watch --demo a.v {each("sub/c.v", "link.v")} b.v ./sub/c.v")
    for path in [
      "sub/c.v", "./sub//c.v", "/here/sub/c.v", "folder_link/c.v", "link.v", "deep_link/../c.v",
    ] {
      expect_wait(path, if is_there { 0 } else { 1 })
    }

    for path in ["c.v", "sub", "deep_link/../a.v"] { expect_bad_wait(path) }
  })
}

test "a watched file is found though its folder is missing" with scenarios {
  with_files("Let a = 1.", "", () => {
    _ = start_command("watch --demo a.v part/c.v")
    expect_wait(each("part/c.v", "./part/c.v", "/here/part/c.v"), 1, ["next: part/c.v"])
    expect_bad_wait("part/d.v")
  })
}

test "a watched link is still the goal if it's pointed elsewhere just after the question"
    with scenarios {
  lead = 20ms * each(1..=5)
  with_files("Claim 1 = 1.", "Claim 1 = 1. Think 2000.", () => {
    write_file("c.v", "Claim 1 = 2.")
    make_link("b.v", "link.v")
    make_link("c.v", "new_link.v")
    _ = start_command("watch --demo a.v link.v")
    _ = tasks.sleep(500ms + lead)
    waiter = start_command("wait link.v")
    _ = tasks.sleep(10ms)
    main_host().run_function(() => io.rename("new_link.v", "link.v"))
    expect_verdict(waiter, 500ms, 1, ["next: link.v:1:1"])
  })
}
