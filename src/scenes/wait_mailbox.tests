// How `wait` finds the watcher, and what it keeps in the state folder.
import io
import tasks
import unix
import server/scenarios { consistently, main_host, set_disk_fault, start_command }
import /src/main { with_files }
import ./helpers/disk { make_folder, make_link, remove_tree, save_by_rename, text_at }
import ./helpers/waiting { expect_bad_wait, expect_no_verdict, expect_verdict, expect_wait }
import ./helpers/watching { expect_status, start_demo }

test "with no watcher, wait allows a second for one and makes no folder" with scenarios {
  with_files("Let a = 1.", "", () => {
    expect_no_verdict(start_command(each("wait", "wait --timeout 1s")), 1200ms, 3)
    expect_no_verdict(start_command("wait --timeout 200ms"), 300ms, 4)
    expect not main_host().run_function(() => io.exists(".uptohere"))

    waiter = start_command("wait")
    _ = tasks.sleep(900ms)
    _ = start_demo()
    expect_verdict(waiter, 500ms, 0)
  })
}

test "a new watcher doesn't answer what was asked of one that was killed" with scenarios {
  with_files("Think 2000.", "", () => {
    process = start_demo()
    waiter = start_command("wait")
    _ = tasks.sleep(1s)
    process.signal(:kill)
    _ = start_demo()
    expect_no_verdict(waiter, 500ms, 3)
    expect_verdict(start_command("wait"), 3s, 0)
  })
}

test "wait doesn't follow a link at .uptohere, unless --state names it" with scenarios {
  with_files("Let a = 1.", "", () => {
    make_folder("state")
    make_link("state", ".uptohere")
    _ = start_command("watch --demo --state state a.v")
    expect_wait("--state {each("state", ".uptohere")}", 0)
    expect_no_verdict(start_command("wait"), 500ms, 3)
  })
}

test "wait works through a removal of the state folder, and after one" with scenarios {
  with_files("Let a = 1. Think 5000.", "", () => {
    _ = start_demo()
    waiter = start_command("wait")
    _ = tasks.sleep(1s)
    remove_tree(".uptohere")
    expect_status(1100ms, ["state: checking"])
    expect_no_verdict(start_command("wait --timeout 200ms"), 500ms, 4)
    expect_verdict(waiter, 5s, 0, ["checked: 2 of 2"])
    expect_wait("", 0)
  })
}

test "a full disk delays an answer, and refuses a question" with scenarios {
  with_files("Think 1000.", "", () => {
    _ = start_demo()
    waiter = start_command("wait")
    _ = tasks.sleep(500ms)
    set_disk_fault(:full)
    expect_no_verdict(start_command("wait"), 500ms, 3)
    expect consistently(2s, () => waiter.exit_code() is none)
    set_disk_fault(:ok)
    expect_verdict(waiter, 500ms, 0)
  })
}

fn state_names() -> List<Text> {
  main_host().run_function(() => io.walk(".uptohere", _ => true).map(each => each.name))
}

test "nothing piles up in the state folder, whoever is killed" with scenarios {
  with_files("Think 50000.", "", () => {
    for signal in [unix.SignalKind.kill, :kill, :term] {
      process = start_demo()
      killed = start_command("wait")
      _ = tasks.sleep(300ms)
      killed.signal(:kill)
      expect_no_verdict(start_command("wait --timeout 300ms"), 500ms, 4)
      expect_bad_wait("c.v")
      expect state_names().size == 2

      last = start_command("wait")
      _ = tasks.sleep(300ms)
      last.signal(:kill)
      process.signal(signal)
      _ = process.wait_for_exit(3s)
    }

    expect state_names() == ["status"]
  })
}

test "a file that's put in the mailbox's place is left alone" with scenarios {
  with_files("Let a = 1.", "", () => {
    process = start_demo()
    expect_wait("", 0)
    taken: Path = ".uptohere/{state_names()[1]}"
    remove_tree(taken)
    save_by_rename(taken, "mine")
    _ = tasks.sleep(2100ms)
    expect_wait("", 0)
    process.signal(:term)
    expect process.wait_for_exit(3s) == 143 and text_at(taken) == "mine"
  })
}
