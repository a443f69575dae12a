// These tests save files on a fake disk, and look at every version that's believed.
import file_details
import sim
import system { Disks, FakeDisk, FakeEnv }
import unix { FakeWatch }

with Fs, Disk, Disks, FileInfo, FileControl = FakeDisk.new(),
  Watch = FakeWatch.new(),
  Env = FakeEnv { arguments: ["a.v"] }

data Names { files: List<cli.File> }
Names is cli.Cli { files as "FILE" }

// Watches a.v, whose first version has been read.
fn watching() -> Sources {
  var sources = Sources.open(cli.read<Names>("test").files)
  expect sources.versions_within(200ms) == ["old."]
  sources
}

// Runs the watcher's loop, and returns the statements of each version, or why there are none.
fn Sources.versions_within(edit self, time: Duration) -> List<Text> {
  end = Clock.monotonic() + time
  var versions = List<Text>()
  while Clock.monotonic() < end {
    if @read_finished_saves() {
      versions.push(@files[0].blocker?.message else document.texts(@files).join(" "))
    }

    time_left = max(min(@wake_time(), end) - Clock.monotonic(), 0s)
    @notice_events(tasks.limit_waits(time_left, () => @wait_for_events()))
  }

  versions
}

// Empties the file, and leaves it open.
fn begin_save(path: Path) -> io.File {
  writer = io.open_to_write(path)
  writer.resize(0)
  writer
}

test "a save in several steps is read once, when it has been quiet for 50 ms" {
  io.save("a.v", "old.")
  var sources = watching()
  for text in ["", "one.", "one. two."] {
    begin_save("a.v").add(text)
    expect sources.versions_within(45ms).is_empty()
  }

  expect sources.versions_within(60ms) == ["one. two."]
}

test "a file isn't read while it's open, and after a second is shown as being written" {
  io.save("a.v", "old.")
  var sources = watching()
  writer = begin_save("a.v")
  expect sources.versions_within(950ms).is_empty()
  expect sources.versions_within(150ms) == ["it's being written"]
  writer.add("new.")
  writer.close()
  expect sources.versions_within(110ms) == ["new."]
}

test "a file that's never closed is read once it has been quiet for 10 s" {
  io.save("a.v", "old.")
  var sources = watching()
  writer = begin_save("a.v")
  expect sources.versions_within(6s) == ["it's being written"]
  writer.add("new.")
  expect sources.versions_within(9900ms).is_empty()
  expect sources.versions_within(300ms) == ["new."]
  writer.close()
}

fn hide_writers_once() { FileInfo.has_writer_in.answer_next(:unknown) }

test "if the system can't tell who has a file open, the events do" {
  io.save("a.v", "old.")
  var sources = watching()
  writer = begin_save("a.v")
  file_details.chmod("a.v", 0o600)
  hide_writers_once()
  expect sources.versions_within(900ms).is_empty()
  writer.add("new.")
  writer.close()
  hide_writers_once()
  expect sources.versions_within(110ms) == ["new."]
}

test "after events are lost, even a save that kept the size and the time is found" {
  io.save("a.v", "old.")
  var sources = watching()
  Fs.files["a.v"] = copy "new.".bytes
  expect sources.versions_within(2s).is_empty()  // So polling can't be what finds it.
  Watch.emit(-1, :events_lost, false, 0, "")
  expect sources.versions_within(60ms) == ["new."]
}

test "polling finds a save that has no event" {
  io.save("a.v", "old.")
  if each(false, true) { Watch.open.answer_next(:failed(:full)) } else { Fs.max_watches = 0 }
  var sources = watching()
  io.save("a.v", "new.")
  expect sources.versions_within(600ms) == ["new."]
}

test "a file that can't be read is tried again, though nothing about it changes" {
  io.save("a.v", "old.")
  var sources = watching()
  io.save("a.v", "new.")
  Fs.read.answer_next(:failed(:denied))
  expect sources.versions_within(1s) == ["access is denied", "new."]

  reads = Fs.read.calls.size
  expect sources.versions_within(2s).is_empty() and Fs.read.calls.size == reads
}

// A disk on which a save begins and ends during the next read, which gets half of it.
type SaveDuringRead { has_saved: Bool = false }

SaveDuringRead is Fs {
  forward begin,
    write,
    list,
    list_with_stat,
    stat_path,
    prefetch,
    mkdir,
    mkdir_above,
    rename,
    remove

  fn read(edit self, at: system.At, max_bytes: Int) -> Fs.read {
    if @has_saved { return Fs.read(at, max_bytes) }
    @has_saved = true
    _ = Fs.write("a.v", "one. two.")
    :ok(copy "one.".bytes)
  }
}

test "a read that overlaps a save isn't believed" {
  io.save("a.v", "old.")
  var sources = watching()
  io.save("a.v", "old.")
  with Fs = SaveDuringRead {} { expect sources.versions_within(1s) == ["one. two."] }
}

test "a slow save to a link's file isn't read while it's open" {
  io.save("real.v", "old.")
  file_details.make_symlink("real.v", "a.v")
  var sources = watching()
  io.rename("real.v", "real.v~")
  writer = begin_save("real.v")
  expect sources.versions_within(900ms).is_empty()
  writer.add("new.")
  writer.close()
  expect sources.versions_within(110ms) == ["new."]
}

test "a stream of saves is shown as being written until it ends, with or without events" {
  io.save("a.v", "old.")
  Fs.max_watches = each(0, 100)
  is_in_place = each(false, true)
  var sources = watching(), text = "", versions = List<Text>()
  for _ in 0..100 {
    text += "a. "
    if is_in_place { begin_save("a.v").add(text) } else { io.save("a.v", text) }
    versions += sources.versions_within(20ms)
  }

  expect versions == ["it's being written"]
  expect sources.versions_within(110ms) == [text.trim()]
}

test "a file that has no events and is still being written isn't read after 10 s" {
  io.save("a.v", "old.")
  Fs.max_watches = 0
  var sources = watching(), versions = List<Text>()
  writer = begin_save("a.v")
  for _ in 0..15 {
    writer.add("a. ")
    versions += sources.versions_within(1s)
  }

  expect versions == ["it's being written"]
}

const three_names: List<Text> = ["a.v", "b.v", "c.v"]
const proof_words: List<Text> = ["one.", "two.", "three.", "four."]

// Watches three files, which hold `proof_words` between them.
fn watching_three() -> Sources {
  for index, text in ["one.", "two. three.", "four."] { io.save("./{three_names[index]}", text) }
  with Env = FakeEnv { arguments: three_names } {
    var sources = Sources.open(cli.read<Names>("test").files)
    expect sources.versions_within(200ms) == [proof_words.join(" ")]
    sources
  }
}

type Cut = Int where 0 <= it <= 4
type PauseMs = Int where 0 <= it <= 45
type OpenMs = Int where 0 <= it <= 250

// The saves go in order of `rank`. One with no `open_ms` puts a new file at the name.
data Turn { rank: u8, pause_ms: PauseMs, open_ms: OpenMs? }

test "files that are saved together are never believed half old and half new" (
  cuts: (Cut, Cut),
  turns: [Turn; 3],
  has_events: Bool,
  lead_ms: u8,
) {
  sim.set_max_delay(0ms)  // A delay would add to the pauses, which have to be under 50 ms.
  if not has_events { Fs.max_watches = 0 }
  var sources = watching_three()
  var versions = sources.versions_within(Duration.from_ms(Int(lead_ms) * 2))
  bounds = [0, min(cuts.0, cuts.1), max(cuts.0, cuts.1), proof_words.size]
  for index in [0, 1, 2].sorted_by(each => turns[each].rank) {
    path: Path = "./{three_names[index]}"
    text = proof_words[bounds[index]..bounds[index + 1]].join(" ") + "\n"
    versions += sources.versions_within(Duration.from_ms(turns[index].pause_ms))
    if turns[index].open_ms is some(open_ms) {
      writer = begin_save(path)
      versions += sources.versions_within(Duration.from_ms(open_ms))
      writer.add(text)
    } else {
      io.save(path, text)
    }
  }

  versions += sources.versions_within(600ms)
  for version in versions { expect version == proof_words.join(" ") }
  for index, file in sources.files {
    expect file.statements.size == bounds[index + 1] - bounds[index]
  }
}

test "other files' saves hold one back for only a second, however they overlap" {
  is_one_long_save = each(false, true)
  var sources = watching_three(), versions = List<Text>()
  io.save("a.v", "new.")
  for turn in 0..55 {
    // Taking turns, each file is quiet for long enough to be read, but never both at once.
    io.save(if is_one_long_save or turn % 8 < 4 { "b.v" } else { "c.v" }, "more.")
    versions += sources.versions_within(20ms)
    if turn == 30 { expect versions.is_empty() }
  }

  expect versions.first()?.starts_with("new.") == true
}

// What the watcher does before it answers a `wait`.
fn Sources.count_after_a_look(edit self) -> Size {
  @notice_all_saves()
  _ = @read_finished_saves()
  @up_to_date_count()
}

test "a look finds a save that has only a queued event, or has none" {
  sim.set_max_delay(0ms)  // The real read doesn't wait if there's an event, but the fake's would.
  has_event = each(false, true)
  io.save("a.v", "old.")
  if not has_event { Fs.max_watches = 0 }
  var sources = watching()
  expect sources.count_after_a_look() == 1

  if has_event {
    Fs.files["a.v"] = copy "new.".bytes
    Watch.emit(-1, :events_lost, false, 0, "")
  } else {
    io.save("a.v", "new.")
  }

  expect sources.count_after_a_look() == 0
  expect sources.versions_within(45ms).is_empty() and sources.count_after_a_look() == 0
  expect sources.versions_within(60ms) == ["new."] and sources.count_after_a_look() == 1
}

test "a look tries a failed read again at once" {
  io.save("a.v", "old.")
  var sources = watching()
  io.save("a.v", "new.")
  Fs.read.answer_next(:failed(:denied))
  expect sources.versions_within(110ms) == ["access is denied"]
  expect sources.count_after_a_look() == 1 and document.texts(sources.files) == ["new."]
}

test "a file isn't up to date while its new text is held back for another's save" {
  (text, count) = each(("one.", 1), ("new.", 0))
  var sources = watching_three()
  io.save("a.v", text)
  writer = begin_save("b.v")
  expect sources.versions_within(200ms).is_empty() and sources.count_after_a_look() == count
  expect sources.versions_within(1s) == [text] and sources.count_after_a_look() == 1
  writer.close()
  _ = sources.versions_within(110ms)
  expect sources.count_after_a_look() == 3
}
