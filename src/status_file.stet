// Keeps FOLDER/status up to date. The folder stays locked while the watcher runs.
import io
import system
import tasks

pub type StatusFile {
  folder: Path,
  lock: io.Lock,
  // The folder that's locked, which its path may no longer lead to.
  locked: io.Stat?,
  has_write_failed: Bool = false,
}

// Fails with `busy` if another watcher has the folder.
pub fn StatusFile.open(folder: Path) -> StatusFile {
  lock = lock_folder(folder)

  // The lock would vouch for what an earlier watcher left. If this fails, `show` will say why.
  io.remove(path_in(folder), durable: false) catch _ {}
  StatusFile { folder, lock, locked: io.stat(folder) }
}

fn lock_folder(folder: Path) -> io.Lock {
  io.make_folders(folder)

  // A reader may hold the lock for a moment, to see whether a watcher is running.
  io.lock("{folder}/", 500ms)
}

pub fn path_in(folder: Path) -> Path { "{folder}/status" }

// A failure doesn't end the watcher, since that would throw away all of the checker's work. The
// next call tries again.
pub fn StatusFile.show(edit self, text: Str) {
  @write(text) catch e {
    if tasks.is_canceled() { return }
    if not @has_write_failed { Log.line("can't write the status: {e}") }
    @has_write_failed = true
    return
  }

  @has_write_failed = false
}

fn StatusFile.write(edit self, text: Str) {
  // `git clean` may have removed the folder or the file.
  if not (io.stat(@folder) is some(now) and @locked is some(then) and now.is_same_file(then)) {
    @lock = lock_folder(@folder)
    @locked = io.stat(@folder)
  }

  path = path_in(@folder)
  is_right = holds(path, text) catch _ { false }  // What can't be read is written again.
  if is_right { return }

  // It's rebuilt at each start, so it needn't outlast a power cut.
  io.save(path, text, durable: false) catch e {
    // The old status may mark text that has changed, which is worse than having none.
    io.remove(path, durable: false)
    fail e
  }
}

// Anything may have been put at that name, even a named pipe, whose read could wait forever.
fn holds(path: Path, text: Str) -> Bool {
  stat = io.stat(path) else return false
  stat.kind is :file and stat.size == text.size and io.read(path) == text.bytes
}
