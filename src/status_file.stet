// Keeps FOLDER/status up to date. The folder stays locked while the watcher runs.
import io
import system
import tasks

pub type StatusFile {
  folder: Path,
  lock: io.Lock,
  // The folder that's locked, which its path may no longer lead to.
  locked: io.Stat?,
  // What the file holds, or none if the last write failed.
  shown: Text? = "",
}

// Fails with `busy` if another watcher has the folder.
pub fn StatusFile.open(folder: Path) -> StatusFile {
  StatusFile { folder, lock: lock_folder(folder), locked: io.stat(folder) }
}

fn lock_folder(folder: Path) -> io.Lock {
  io.make_folders(folder)

  // A reader may hold the lock for a moment, to see whether a watcher is running.
  io.lock("{folder}/", 500ms)
}

pub fn path_in(folder: Path) -> Path { "{folder}/status" }

// A failure doesn't end the watcher, since that would throw away all of the checker's work. The
// next call tries again.
pub fn StatusFile.show(edit self, text: Str) {
  @write(text) catch e {
    if tasks.is_canceled() { return }
    if @shown is not none { Log.line("can't write the status: {e}") }
    @shown = none
  }
}

fn StatusFile.write(edit self, text: Str) {
  // `git clean` may have removed the folder or the file.
  if not (io.stat(@folder) is some(now) and @locked is some(then) and now.is_same_file(then)) {
    @lock = lock_folder(@folder)
    @locked = io.stat(@folder)
    @shown = ""
  }

  path = path_in(@folder)
  if @shown == text and io.exists(path) { return }

  // It's rebuilt at each start, so it needn't outlast a power cut.
  io.save(path, text, durable: false) catch e {
    // The old status may mark text that has changed, which is worse than having none.
    io.remove(path, durable: false)
    fail e
  }

  @shown = text
}
