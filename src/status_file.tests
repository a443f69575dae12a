import system { Disks, FakeDisk }

with Fs, Disk, Disks, FileInfo, FileControl = FakeDisk.new()

fn on_disk() -> Text? {
  io.read_text("state/status") catch io.Error { reason: :missing, .. } { return none }
}

test "a killed watcher's status is gone once the next one holds the lock" {
  io.make_folders("state")
  io.save("state/status", "state: complete\n")
  _file = StatusFile.open("state", [])
  expect on_disk() is none
}

table Content | text: Str {
  complete    | "state: complete\n"
  rejected    | "state: rejected\n"
  longer      | "state: complete\nchecked: 1 of 1\n"
  empty       | ""
}

// What something else may do to the status, with or without a watcher running.
type Meddling =
  | nothing
  | overwrite(Content)
  | replace(Content)
  | remove
  | replace_folder(Content)
  | garble

fn meddle(meddling: Meddling) {
  match meddling {
    :nothing => {}
    :overwrite(content) => {
      writer = io.open_to_write("state/status")
      writer.resize(0)
      writer.add(content.text)
    }
    :replace(content) => io.save("state/status", content.text)
    :remove => io.remove("state/status")
    :replace_folder(content) => {
      io.remove_tree("state")
      io.make_folders("state")
      io.save("state/status", content.text)
    }
    :garble => io.save("state/status", [0xFF])
  }
}

test "whatever was done to it, the status holds just what this watcher last showed" (
  runs: List<(Meddling, List<(Meddling, Content)>)>,
) {
  io.make_folders("state")
  for (before_start, steps) in runs {
    meddle(before_start)
    var file = StatusFile.open("state", [])
    expect on_disk() is none
    for (meddling, content) in steps {
      meddle(meddling)
      file.show(content.text)
      expect on_disk() == content.text
    }
  }
}

test "a status that's right isn't written again" {
  var file = StatusFile.open("state", [])
  file.show("state: complete\n")
  written = io.stat("state/status")
  file.show("state: complete\n")
  expect io.stat("state/status") == written
}
