// Notices when the proof's files are saved, and reads each once its save is over.
//
// Each file has an inotify watch, which is set again before every read, since a save often puts a
// new file at the name. Polling finds what that can't: a file that appears, a folder or a link
// that's replaced, and a save from another machine.
//
// A function whose name begins with `notice` only records that a file has a save. The files are
// read by `read_finished_saves`, and nothing else changes `Sources.files`.
//
// Saves that overlap, as those of "save all" do, are passed on as one. A mix of old and new files
// would look like an edit that nobody made, and rewind the checker.
import cli
import io
import system
import tasks
import unix
import ./document { File }
import ./link_files

// A save is often several steps, such as a rename, a write and a chmod.
const settle_time = 50ms

// A file that's open for writing may be half written. But a writer may never close it.
const open_settle_time = 10s

// After this long, what was read before a save can't stand for the file any more.
const patience = 1s

const poll_interval = 500ms

// This many reads take in far more events than inotify queues, and no writer can make them endless.
const max_event_reads = 100

// A change that hasn't been read yet. `is_open` is what the events suggest.
data Save { last_change: MonotonicTime, next_look: MonotonicTime, is_open: Bool }

// A save that counts as over at this time, unless the file changes again or is open.
fn Save.over_at(time: MonotonicTime) -> Save {
  Save { last_change: time - settle_time, next_look: time, is_open: false }
}

type Source {
  name: cli.File,
  watch_id: Int? = none,
  // As it was at the last change that was noticed, or just before the last read.
  stat: io.Stat?,
  has_read_failed: Bool = false,
  save: Save? = none,
  // What has been read, and is waiting for other files' saves to end.
  held_back: File? = none,
  // When `files` fell behind this file. It isn't behind while it says that it's being written.
  behind_since: MonotonicTime? = none,
}

pub type Sources {
  pub readonly files: List<File>,
  sources: List<Source>,
  // This is none if the system has no inotify to spare, and then there's only polling.
  watcher: unix.Watcher?,
  next_poll: MonotonicTime = MonotonicTime.distant_past(),
}

pub fn Sources.open(names: [cli.File]) -> Sources {
  claim result.files.size == names.size
  claim every file in result.files {
    file.statements.is_empty() and file.is_being_written and file.blocker is not none
  }

  watcher: unix.Watcher? = match Watch.open() {
    :ok(opened) => opened
    :failed(cause) => {
      Log.line("saves will be found by polling, since files can't be watched: {cause}")
      none
    }
  }

  // The first `read_finished_saves` reads every file that isn't open for writing.
  save = Save.over_at(Clock.monotonic())
  files = names.map(name => File.being_written(name.text()))
  Sources { files, sources: names.map(name => Source { name, stat: stat_of(name), save }), watcher }
}

// A failure is reported by the read.
fn stat_of(name: cli.File) -> io.Stat? {
  io.stat(name.path()) catch _ { none }
}

// When `read_finished_saves` next has something to do, if no change comes before then.
pub fn Sources.wake_time(self) -> MonotonicTime {
  var earliest = @next_poll
  for source in @sources {
    if source.save is some(save) { earliest = min(earliest, save.next_look) }
  }

  earliest
}

// Waits for changes to pass to `notice_events`. Canceling it loses nothing.
pub fn Sources.wait_for_events(self) -> List<unix.Change> {
  if @watcher is some(watcher) {
    match Watch.read(watcher) {
      :ok(changes) => return changes
      :timed_out | :canceled => return []
      :failed(_) | :malformed => {}  // Polling still works.
    }
  }

  _ = tasks.sleep(forever)
  []
}

pub fn Sources.notice_events(edit self, changes: [unix.Change]) {
  now = Clock.monotonic()
  for change in changes {
    for edit source in @sources {
      if source.watch_id == change.id or change.kind is :events_lost {
        source.notice_event(change.kind, now)
      }
    }
  }
}

fn Source.notice_event(edit self, kind: unix.ChangeKind, now: MonotonicTime) {
  is_open = match kind {
    :written => true
    :metadata_changed => @seems_open()
    else => false
  }

  @notice_change(is_open, now)
}

// Notices a change that no event has reported. That says nothing new of whether the file is open.
fn Source.notice_by_stat(edit self, now: MonotonicTime) {
  if stat_of(@name) != @stat { @notice_change(@seems_open(), now) }
}

fn Source.seems_open(self) -> Bool { @save?.is_open else false }

fn Source.notice_change(edit self, is_open: Bool, now: MonotonicTime) {
  // A stream of changes mustn't put off the look that marks the file as being written.
  next_look = @save?.next_look else (now + settle_time)
  if @save is none { @fall_behind(now) }
  @save = Save { last_change: now, next_look, is_open }
  @stat = stat_of(@name)
}

fn Source.fall_behind(edit self, now: MonotonicTime) { @behind_since = @behind_since else now }

// Counts a read that failed as a save that's over after `delay`, so that it's tried again. A file
// may become readable with no change that can be seen.
fn Source.notice_failed_read(edit self, now: MonotonicTime, delay: Duration) {
  if not @has_read_failed or @save is not none { return }
  @save = Save.over_at(now + delay)
  @fall_behind(now)
}

fn Sources.notice_by_polling(edit self, now: MonotonicTime) {
  @next_poll = now + poll_interval
  for edit source in @sources {
    if source.save is not none { continue }
    source.notice_by_stat(now)
    source.notice_failed_read(now, delay: settle_time)
  }
}

// Notices every save so far that can be seen at all, without waiting for an event or the next poll.
pub fn Sources.notice_all_saves(edit self) {
  claim @files == old @files

  for _ in 0..max_event_reads {
    // This cancels the read only if it has to wait. A time limit of 0 wouldn't let it start.
    (_, changes) = tasks.race(() => {}, () => @wait_for_events())
    if changes.is_empty() { break }
    @notice_events(changes)
  }

  now = Clock.monotonic()
  for edit source in @sources {
    source.notice_by_stat(now)

    // A delay here would hold back other files' saves at each call.
    source.notice_failed_read(now, delay: 0s)
  }
}

// How many of `files`, from the first, have no save that's been noticed and is yet to take effect.
pub fn Sources.up_to_date_count(self) -> Size {
  claim result <= @sources.size
  claim every index, source in @sources[..result] {
    source.save is none and (source.held_back is none or source.held_back == @files[index])
  }

  for index, source in @sources {
    if source.save is not none { return index }
    if source.held_back is some(file) and file != @files[index] { return index }
  }

  @sources.size
}

// Whether a save has been noticed that `files` doesn't show yet, not even as being written.
pub fn Sources.is_behind(self) -> Bool { @sources.any(source => source.behind_since is not none) }

// Whether each file that's known to be in the middle of a save stops the checking there.
pub spec fn Sources.shows_every_save(self) -> Bool {
  every index, source in @sources {
    if source.save is not none { index < @files.size and @files[index].blocker is not none }
  }
}

// Reads the files whose saves are over. Returns whether `files` changed.
pub fn Sources.read_finished_saves(edit self) -> Bool {
  claim result or @files == old @files

  // One file's new text is never put together with the old text of another that's being saved.
  claim if result { @shows_every_save() }

  now = Clock.monotonic()
  if now >= @next_poll { @notice_by_polling(now) }

  for edit source in @sources {
    if now < (source.save?.next_look else continue) { continue }

    // The watch begins before the read, so that no write can come unseen between the two.
    if @watcher is some(watcher) { source.watch(watcher) }
    source.read_or_look_later(now)
  }

  if not @should_catch_up(now) { return false }

  // Another file's save may have begun, with no event or with one that's still on its way.
  for edit source in @sources { source.notice_by_stat(Clock.monotonic()) }
  @should_catch_up(now) and @catch_up()
}

// Reads the file if its save is over, and otherwise sets the time to look again.
fn Source.read_or_look_later(edit self, now: MonotonicTime) {
  // A file that has no events, or has had none until its watch, isn't quiet for that reason.
  @notice_by_stat(now)
  save = @save else panic("only a read ends a save")
  if @read_if_saved(save, now) is some(file) {
    @held_back = file
    @fall_behind(now)
  } else {
    @save = Save { ..save, next_look: now + settle_time }
  }
}

// Whether `files` is behind, and has no save left to wait for or has waited long enough.
fn Sources.should_catch_up(self, now: MonotonicTime) -> Bool {
  since = @sources.filter_map(source => source.behind_since).min() else return false
  now - since >= patience
    or not @sources.any(source => source.behind_since is not none and source.save is not none)
}

// Returns whether `files` changed.
fn Sources.catch_up(edit self) -> Bool {
  claim result or @files == old @files
  claim @shows_every_save()

  var has_changed = false
  for index, edit source in @sources {
    source.behind_since = none
    latest = source.held_back.take()
    file = if source.save is none {
      latest else continue
    } else {
      File.being_written(source.name.text())
    }

    if file != @files[index] {
      @files[index] = file
      has_changed = true
    }
  }

  has_changed
}

fn Source.watch(edit self, watcher: unix.Watcher) {
  // If this fails, as for a missing file, polling takes over.
  @watch_id = if Watch.add(watcher, @name.path()) is :ok(id) { id } else { none }
}

// Returns none if the save is still going on.
fn Source.read_if_saved(edit self, save: Save, now: MonotonicTime) -> File? {
  quiet_time = now - save.last_change
  if quiet_time < settle_time { return none }

  path = @name.path()
  file = {
    before = io.stat(path) else fail io.error(path, :missing)

    if before.kind is :folder { fail io.error(path, :is_folder) }

    // Reading a named pipe could wait forever.
    if before.kind is not :file { fail io.error(path, :not_file) }
    if quiet_time < open_settle_time and (has_writer(path) else save.is_open) { return none }

    contents = io.read(path)
    if io.stat(path) != before { return none }
    @stat = before
    @has_read_failed = false
    File.parse(@name.text(), contents)
  } catch e {
    @has_read_failed = true
    File.unavailable(@name.text(), "{e.reason}")
  }

  @save = none
  file
}

// Returns none if the system can't tell. It never can of a link, so this asks about the link's
// file.
fn has_writer(path: Path) -> Bool? {
  if io.is_open_for_writing(path) is some(is_open) { return is_open }
  file = link_files.spellings(path) catch _ { return none }
  is_link_file_open(file.likely) catch _ {
    is_link_file_open(try file.fallback) catch _ { none }
  }
}

// This path leads where the user's does, and nothing is read by it.
fn is_link_file_open(spelling: Str) -> Bool? { io.is_open_for_writing(system.any_path(spelling)) }
