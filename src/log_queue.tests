// A queue that has room for this many more bytes.
fn with_room(room: Int) -> LogQueue {
  LogQueue { bytes: List.filled(max_unwritten_bytes - room, u8('\n')) }
}

fn next_text() -> Text { (Backlog.next() else []).trim_start().utf8_lossy() }

test "a warning that doesn't fit is counted once, and its end isn't shown as a line of its own" {
  with Log, Backlog = with_room(6) {
    for chunk in ["one\ntw", "o\nthr", "ee\nfo"] { Backlog.pass_on(chunk) }
    expect next_text() == "one\ntw\n3 lines of the log were dropped\n"
    Backlog.pass_on("ur\nfive\n")
    expect next_text() == "five\n"
  }
}

test "a line that a lost checker left unfinished hides nothing of the next checker's" {
  with Log, Backlog = with_room(0) {
    Backlog.pass_on("on")
    Log.line("lost")
    expect next_text() == "2 lines of the log were dropped\n"
    Backlog.pass_on("two\n")
    expect next_text() == "two\n"
  }
}
