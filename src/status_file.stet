// Keeps FOLDER/status up to date. The folder stays locked while the watcher runs.
import cli
import io
import system
import tasks
import ./same_file
import ./status

// Only a folder that the user named may be a link, since anyone may have made any other.
pub data Location { folder: Path, may_be_link: Bool }

pub data WouldOverwrite { file: cli.File }

pub WouldOverwrite is Shown {
  fn text(self) -> LogLine { "the status would overwrite {@file}" }
}

const name: Str = "status"

// Every change goes through the open folder, so a link that takes its place can't redirect one.
type Locked { folder: io.Folder, lock: io.Lock }

pub type StatusFile {
  location: Location,
  watched: List<cli.File>,
  locked: Locked?,
  last_written: Text? = none,
  has_write_failed: Bool = false,
}

// Fails with `busy` if another watcher has the folder.
pub fn StatusFile.open(location: Location, watched: [cli.File]) -> StatusFile {
  location.refuse_link()
  location.refuse_if_watched(watched)
  locked = location.lock()

  // The lock would vouch for what an earlier watcher left. If this fails, `show` will say why.
  locked.folder.remove(name, durable: false) catch _ {}
  location.refuse_if_linked_to(locked.folder, watched)
  StatusFile { location, watched, locked }
}

fn Location.refuse_link(self) {
  if not @may_be_link and io.stat_no_follow(@folder)?.kind is some(:link) {
    fail io.error(@folder, :link)
  }
}

fn Location.refuse_if_watched(self, watched: [cli.File]) {
  for file in watched {
    // A file that can't be looked at is reported in the status instead.
    is_status = same_file.are_same(file.path(), "{@folder}/status") catch _ { false }
    if is_status { fail WouldOverwrite { file } }
  }
}

// A link to a missing file can't be followed, so this puts a file there for a moment.
fn Location.refuse_if_linked_to(self, folder: io.Folder, watched: [cli.File]) {
  if watched.all(file => (io.stat(file.path()) is not none) catch _ { true }) { return }
  folder.save_new(name, status.stopped, durable: false) catch _ { return }
  @refuse_if_watched(watched) catch e {
    folder.remove(name, durable: false)
    fail e
  }

  folder.remove(name, durable: false)
}

// Opens the folder without making it or locking it.
pub fn Location.open(self) -> io.Folder {
  @refuse_link()
  folder = io.Folder.open_to_edit(@folder)
  if not @leads_to(folder) { fail io.error(@folder, :changed) }
  folder
}

fn Location.lock(self) -> Locked {
  @refuse_link()
  io.make_folders(@folder)
  folder = io.Folder.open_to_edit(@folder)

  // A reader may hold the lock for a moment, to see whether a watcher is running.
  lock = folder.lock(500ms)

  // Opening it follows a link, which may have been made just now.
  if not @leads_to(folder) { fail io.error(@folder, :changed) }
  Locked { folder, lock }
}

fn Location.leads_to(self, folder: io.Folder) -> Bool {
  found = if @may_be_link { io.stat(@folder) } else { io.stat_no_follow(@folder) }
  found is some(now) and folder.stat() is some(opened) and now.is_same_file(opened)
}

// The state folder, if it's still in its place and this watcher has it locked.
pub fn StatusFile.folder(self) -> read io.Folder? {
  held = try @locked
  if (@location.leads_to(held.folder) catch _ { false }) { held.folder } else { none }
}

// A failure doesn't end the watcher, since that would throw away all of the checker's work. The
// next call tries again.
pub fn StatusFile.show(edit self, text: Str) {
  @write(text) catch e {
    if tasks.is_canceled() { return }
    if not @has_write_failed { Log.line("can't write the status: {e}") }
    @has_write_failed = true
    return
  }

  @has_write_failed = false
}

fn StatusFile.write(edit self, text: Str) {
  // `git clean` may have removed the folder or the file.
  if not (@locked is some(held) and @location.leads_to(held.folder)) {
    @locked = none  // Its lock would vouch for a status that's no longer kept up to date.
    @locked = @location.lock()
  }

  Locked { folder, .. } = @locked else panic("it has just been locked")
  if holds(folder, text) { return }

  // A link may have changed since the start, so what this watcher didn't write may be a proof.
  if not (@last_written is some(last) and holds(folder, last)) {
    @location.refuse_if_watched(@watched)
    if folder.stat(name)?.kind is some(:link) { folder.remove(name, durable: false) }
  }

  // It's rebuilt at each start, so it needn't outlast a power cut.
  folder.save(name, text, durable: false) catch e {
    // The old status may mark text that has changed, which is worse than having none.
    folder.remove(name, durable: false)
    fail e
  }

  @last_written = text
}

// Anything may have been put at that name, even a named pipe, whose read could wait forever. What
// can't be read is written again.
fn holds(folder: io.Folder, text: Str) -> Bool {
  some(stat) = (folder.stat(name) catch _ { none }) else return false
  if stat.kind is not :file or stat.size != text.size { return false }
  (folder.read(name) == text.bytes) catch _ { false }
}
