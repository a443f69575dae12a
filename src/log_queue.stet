// A log that never makes its writer wait. The usual one holds up the whole program while nobody is
// reading standard error, and the status would then go on marking text that has changed.
import exec
import net
import system { LogLevel, LogRecord }
import tasks

// A checker's chatter mustn't fill memory while nobody is reading.
const max_unwritten_bytes = 16 << 20

// How long the last lines have to be read, once the work is over.
const drain_time = 1s

const changed = tasks.Notify.new()

pub port Backlog {
  // Takes all that there is to write, which is only empty once the log is closed.
  next() -> Text?
  close()
  is_closed() -> Bool
}

pub shared type LogQueue { text: Text = "", dropped: Int = 0, has_closed: Bool = false }

pub fn LogQueue.new() -> LogQueue { LogQueue {} }

pub LogQueue is Log {
  fn line(edit self, line: LogLine) {
    if @text.size < max_unwritten_bytes { @text.add("{Str(line)}\n") } else { @dropped += 1 }
    changed.wake_all()
  }

  fn record(edit self, record: LogRecord) { @line(record.text()) }
  fn is_enabled(self, _level: LogLevel) -> Bool { true }
}

pub LogQueue is Backlog {
  fn next(edit self) -> Text? {
    if @text.is_empty() and not @has_closed { return none }
    if @dropped > 0 { @text.add("{@dropped} lines of the log were dropped\n") }

    @dropped = 0
    replace(edit @text, "")
  }

  fn close(edit self) {
    @has_closed = true
    changed.wake_all()
  }

  fn is_closed(self) -> Bool { @has_closed }
}

// Writes the backlog to standard error while `work` runs, and while it cleans up after a cancel.
pub fn write_during(work: fn() -> u8) -> u8 {
  (exit_code, _) = tasks.all(
    () => {
      code = work()
      Backlog.close()
      code
    },
    () => tasks.uncanceled(forever, () => tasks.cancel_when(write_backlog, wait_for_drain_time)),
  )

  exit_code
}

// What can't be written is lost, since there's nowhere to report it.
fn write_backlog() {
  opened = Exec.standard_stream(:error)
  while changed.wait_for_item(() => Backlog.next()) is :ok(text) and not text.is_empty() {
    match opened {
      :ok(output) => _ = Net.write(output, text)
      // A log that may hold up the program is still better than none.
      :failed(_) => _ = Stderr.write(text)
    }
  }
}

fn wait_for_drain_time() {
  _ = changed.wait_until(() => Backlog.is_closed())
  _ = tasks.sleep(drain_time)
}
