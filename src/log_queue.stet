// A log that never makes its writer wait. The usual one holds up the whole program while nobody is
// reading standard error, and the status would then go on marking text that has changed. The
// checker's standard error goes the same way.
import exec
import net
import system { LogLevel, LogRecord }
import tasks

// A checker's chatter mustn't fill memory while nobody is reading.
const max_unwritten_bytes = 16 << 20

// How long the last lines have to be read, once the work is over.
const drain_time = 1s

const changed = tasks.Notify.new()

pub port Backlog {
  // Adds part of the checker's standard error, which may begin or end in the middle of a line.
  pass_on(bytes: [u8])

  // Takes all that there is to write, which is only empty once the log is closed.
  next() -> List<u8>?
  close()
  is_closed() -> Bool
}

// The checker's latest line is `open` until its end comes, or `cut` if the rest is to be dropped.
type LastLine = ended | open | cut

pub shared type LogQueue {
  bytes: List<u8> = [],
  last_line: LastLine = :ended,
  dropped: Int = 0,
  has_closed: Bool = false,
}

pub fn LogQueue.new() -> LogQueue { LogQueue {} }

fn LogQueue.is_full(self) -> Bool { @bytes.size >= max_unwritten_bytes }

fn LogQueue.end_line(edit self) {
  if @last_line is :open { @bytes.push('\n') }
  @last_line = :ended
}

pub LogQueue is Log {
  fn line(edit self, line: LogLine) {
    @end_line()
    if @is_full() { @dropped += 1 } else { @bytes.extend("{Str(line)}\n") }
    changed.wake_all()
  }

  fn record(edit self, record: LogRecord) { @line(record.text()) }
  fn is_enabled(self, _level: LogLevel) -> Bool { true }
}

pub LogQueue is Backlog {
  fn pass_on(edit self, bytes: [u8]) {
    var rest = bytes
    while not rest.is_empty() {
      size = min(rest.find_or_end('\n') + 1, rest.size)
      if @last_line is not :cut {
        if @is_full() {
          @end_line()
          @dropped += 1
          @last_line = :cut
        } else {
          @bytes.extend(rest[..size])
          @last_line = :open
        }
      }

      if rest[size - 1] == '\n' { @last_line = :ended }
      rest = rest[size..]
    }

    changed.wake_all()
  }

  fn next(edit self) -> List<u8>? {
    if @bytes.is_empty() and not @has_closed { return none }
    if @dropped > 0 { @bytes.extend("{@dropped} lines of the log were dropped\n") }

    @dropped = 0
    replace(edit @bytes, [])
  }

  fn close(edit self) {
    @has_closed = true
    changed.wake_all()
  }

  fn is_closed(self) -> Bool { @has_closed }
}

// Writes the backlog to standard error while `work` runs, and while it cleans up after a cancel.
pub fn write_during(work: fn() -> u8) -> u8 {
  (exit_code, _) = tasks.all(
    () => {
      code = work()
      Backlog.close()
      code
    },
    () => tasks.uncanceled(forever, () => tasks.cancel_when(write_backlog, wait_for_drain_time)),
  )

  exit_code
}

// What can't be written is lost, since there's nowhere to report it.
fn write_backlog() {
  opened = Exec.standard_stream(:error)
  while changed.wait_for_item(() => Backlog.next()) is :ok(bytes) and not bytes.is_empty() {
    match opened {
      :ok(output) => _ = Net.write(output, bytes)
      // A log that may hold up the program is still better than none.
      :failed(_) => _ = Stderr.write(bytes)
    }
  }
}

fn wait_for_drain_time() {
  _ = changed.wait_until(() => Backlog.is_closed())
  _ = tasks.sleep(drain_time)
}
