import file_details
import system { Disks, FakeDisk }

with Fs, Disk, Disks, FileInfo, FileControl = FakeDisk.new()

fn open_state() -> StatusFile {
  StatusFile.open(Location { folder: "state", may_be_link: false }, [])
}

fn on_disk() -> Text? {
  io.read_text("state/status") catch io.Error { reason: :missing, .. } { return none }
}

test "a killed watcher's status is gone once the next one holds the lock" {
  io.make_folders("state")
  io.save("state/status", "state: complete\n")
  _file = open_state()
  expect on_disk() is none
}

table Content | text: Str {
  complete    | "state: complete\n"
  rejected    | "state: rejected\n"
  longer      | "state: complete\nchecked: 1 of 1\n"
  empty       | ""
}

// What something else may do to the status, with or without a watcher running.
type Meddling =
  | nothing
  | overwrite(Content)
  | replace(Content)
  | remove
  | replace_folder(Content)
  | garble

fn meddle(meddling: Meddling) {
  match meddling {
    :nothing => {}
    :overwrite(content) => {
      writer = io.open_to_write("state/status")
      writer.resize(0)
      writer.add(content.text)
    }
    :replace(content) => io.save("state/status", content.text)
    :remove => io.remove("state/status")
    :replace_folder(content) => {
      io.remove_tree("state")
      io.make_folders("state")
      io.save("state/status", content.text)
    }
    :garble => io.save("state/status", [0xFF])
  }
}

test "whatever was done to it, the status holds just what this watcher last showed" (
  runs: List<(Meddling, List<(Meddling, Content)>)>,
) {
  io.make_folders("state")
  for (before_start, steps) in runs {
    meddle(before_start)
    var file = open_state()
    expect on_disk() is none
    for (meddling, content) in steps {
      meddle(meddling)
      file.show(content.text)
      expect on_disk() == content.text
    }
  }
}

test "a status that's right isn't written again" {
  var file = open_state()
  file.show("state: complete\n")
  written = io.stat("state/status")
  file.show("state: complete\n")
  expect io.stat("state/status") == written
}

test "a link that's made just after the look for one isn't followed" {
  io.make_folders("notes")
  io.save("notes/status", "my notes")
  file_details.make_symlink("notes", "state")
  for _ in 0..2 { Fs.stat_path.answer_next(:failed(:missing)) }
  expect open_state() fails io.Error { reason: :changed, .. }
  expect io.read_text("notes/status") == "my notes"
}

test "a folder that's moved behind a link is left alone and unlocked, until it's back" {
  var file = open_state()
  file.show("state: complete\n")
  io.rename("state", "moved")
  file_details.make_symlink("moved", "state")
  file.show("state: rejected\n")
  expect io.read_text("moved/status") == "state: complete\n"
  _ = io.lock("moved/", 0s)

  io.remove("state")
  io.rename("moved", "state")
  file.show("state: rejected\n")
  expect on_disk() == "state: rejected\n"
  expect io.lock("state/", 0s) fails io.Error { reason: :busy, .. }
}
