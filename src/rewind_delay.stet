// The time that an author has to take back a slip, before an undo or a cancel makes it costly.
import ./document { File }

pub type RewindDelay {
  pub readonly duration: Duration,
  // The statements that were last read from each file, even one that can't be checked yet.
  pub readonly seen: List<List<Text>>,
  pub readonly ends_at: MonotonicTime = MonotonicTime.distant_past(),
}

pub fn RewindDelay.new(duration: Duration, file_count: Size) -> RewindDelay {
  RewindDelay { duration, seen: List.filled(file_count, List<Text>()) }
}

pub fn RewindDelay.is_off(self) -> Bool { @duration == 0s }

// Whether every file that has been read has the statements that were last seen in it.
pub spec fn RewindDelay.has_seen(self, files: [File]) -> Bool {
  every at, file in files {
    file.is_being_written
      or (at < @seen.size and @seen[at] == file.statements.map(statement => statement.text))
  }
}

// Takes the files as they are after a save, and starts the time again if a statement has changed.
pub fn RewindDelay.note(edit self, files: [File], now: MonotonicTime) {
  claim @duration == old @duration and (@is_off() or @has_seen(files))
  claim @ends_at
    == if @is_off() or (old self).has_seen(files) { old @ends_at } else { now + @duration }

  // A file that's being written is compared, once it's read, with what it had before.
  claim every at, file in files {
    if file.is_being_written { @seen.get(at) == (old @seen).get(at) }
  }

  if @is_off() { return }
  for at, file in files {
    if file.is_being_written { continue }
    texts = file.statements.map(statement => statement.text)
    if texts != @seen[at] {
      @seen[at] = texts
      @ends_at = now + @duration
    }
  }
}

pub fn RewindDelay.is_running(self, now: MonotonicTime) -> Bool { now < @ends_at }

pub fn RewindDelay.wake_time(self, now: MonotonicTime) -> MonotonicTime {
  if @is_running(now) { @ends_at } else { MonotonicTime.distant_future() }
}
