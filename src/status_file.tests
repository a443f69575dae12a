import system { Disks, FakeDisk }

with Fs, Disk, Disks, FileInfo, FileControl = FakeDisk.new()

fn on_disk() -> Text? {
  io.read_text("state/status") catch io.Error { reason: :missing, .. } { return none }
}

test "a killed watcher's status is gone once the next one holds the lock" {
  io.make_folders("state")
  io.save("state/status", "state: complete\n")
  _file = StatusFile.open("state")
  expect on_disk() is none
}
