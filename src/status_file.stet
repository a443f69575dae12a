// Keeps FOLDER/status up to date. The folder stays locked while the watcher runs.
import cli
import io
import system
import tasks
import ./places
import ./status

pub data WouldOverwrite { file: cli.File }

pub WouldOverwrite is Shown {
  fn text(self) -> LogLine { "the status would overwrite {@file}" }
}

pub type StatusFile {
  folder: Path,
  watched: List<cli.File>,
  lock: io.Lock,
  // The folder that's locked, which its path may no longer lead to.
  locked: io.Stat?,
  last_written: Text? = none,
  has_write_failed: Bool = false,
}

// Fails with `busy` if another watcher has the folder.
pub fn StatusFile.open(folder: Path, watched: [cli.File]) -> StatusFile {
  path = path_in(folder)
  refuse_if_watched(path, watched)
  lock = lock_folder(folder)

  // The lock would vouch for what an earlier watcher left. If this fails, `show` will say why.
  io.remove(path, durable: false) catch _ {}
  refuse_if_linked_to(path, watched)
  StatusFile { folder, watched, lock, locked: io.stat(folder) }
}

fn refuse_if_watched(path: Path, watched: [cli.File]) {
  for file in watched {
    // A file that can't be looked at is reported in the status instead.
    is_status = places.are_same(file.path(), path) catch _ { false }
    if is_status { fail WouldOverwrite { file } }
  }
}

// A link to a missing file can't be followed, so this puts a file there for a moment.
fn refuse_if_linked_to(path: Path, watched: [cli.File]) {
  if watched.all(file => (io.stat(file.path()) is not none) catch _ { true }) { return }
  io.save_new(path, status.stopped) catch _ { return }
  refuse_if_watched(path, watched) catch e {
    io.remove(path, durable: false)
    fail e
  }

  io.remove(path, durable: false)
}

fn lock_folder(folder: Path) -> io.Lock {
  io.make_folders(folder)

  // A reader may hold the lock for a moment, to see whether a watcher is running.
  io.lock("{folder}/", 500ms)
}

fn path_in(folder: Path) -> Path { "{folder}/status" }

// A failure doesn't end the watcher, since that would throw away all of the checker's work. The
// next call tries again.
pub fn StatusFile.show(edit self, text: Str) {
  @write(text) catch e {
    if tasks.is_canceled() { return }
    if not @has_write_failed { Log.line("can't write the status: {e}") }
    @has_write_failed = true
    return
  }

  @has_write_failed = false
}

fn StatusFile.write(edit self, text: Str) {
  // `git clean` may have removed the folder or the file.
  if not (io.stat(@folder) is some(now) and @locked is some(then) and now.is_same_file(then)) {
    @lock = lock_folder(@folder)
    @locked = io.stat(@folder)
  }

  path = path_in(@folder)
  if holds(path, text) { return }

  // A link may have changed since the start, so what this watcher didn't write may be a proof.
  if not (@last_written is some(last) and holds(path, last)) { refuse_if_watched(path, @watched) }

  // It's rebuilt at each start, so it needn't outlast a power cut.
  io.save(path, text, durable: false) catch e {
    // The old status may mark text that has changed, which is worse than having none.
    io.remove(path, durable: false)
    fail e
  }

  @last_written = text
}

// Anything may have been put at that name, even a named pipe, whose read could wait forever. What
// can't be read is written again.
fn holds(path: Path, text: Str) -> Bool {
  some(stat) = (io.stat(path) catch _ { none }) else return false
  if stat.kind is not :file or stat.size != text.size { return false }
  (io.read(path) == text.bytes) catch _ { false }
}
