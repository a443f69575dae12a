// The status is put right after something else removes it, changes it or fills the disk.
import server/scenarios { becomes_true, set_disk_fault, write_file }
import /src/main { with_files }
import ./helpers/watching { expect_status, start_demo, status_text }

test "a status that's removed comes back, though nothing has changed" with scenarios {
  with_files("Let x = 1.", "", () => {
    _ = start_demo()
    expect_status(1s, ["state: complete"])
    scenarios.remove_file(".uptohere/status")
    expect_status(1100ms, ["state: complete"])
  })
}

test "an old status that's put back, as by git, doesn't stay" with scenarios {
  with_files("Claim 1 = 1.", "", () => {
    _ = start_demo()
    expect_status(1s, ["state: complete"])
    old_status = status_text()
    write_file("a.v", "Claim 1 = 2.")
    expect_status(1s, ["state: rejected"])
    write_file(".uptohere/status", old_status)
    expect_status(1100ms, ["state: rejected", "checked: 0 of 1"])
  })
}

test "a full disk leaves no false marks, and the status comes back" with scenarios {
  with_files("Let x = 1.", "", () => {
    _ = start_demo()
    expect_status(1s, ["state: complete"])
    write_file("a.v", "Claim 1 = 2.")
    set_disk_fault(:full)
    expect becomes_true(1s, () => status_text() == "")
    set_disk_fault(:ok)
    expect_status(2s, ["state: rejected"])
  })
}
