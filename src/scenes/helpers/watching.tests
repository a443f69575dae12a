// Starting a watcher, and reading its status and its log.
import tasks
import server/scenarios { HostProcess, becomes_true, read_file, start_command }
import /src/main { with_files }

pub fn start_demo() -> HostProcess { start_command("watch --demo --timeout 1m a.v b.v") }

pub fn start_delayed(delay: Str) -> HostProcess {
  start_command("watch --demo --rewind-delay {delay} a.v b.v")
}

// Starts the stand-in with a delay of 2 s, and waits until all of the proof is checked.
pub fn with_delay(first: Str, second: Str, scene: fn(HostProcess)) {
  with_files(first, second, () => {
    process = start_delayed("2s")
    expect_status(4s, ["state: complete"])
    scene(process)
  })
}

pub fn status_text() -> Text { read_file(".uptohere/status") else "" }

pub fn shows(lines: [Str]) -> Bool { lines.all(line => status_text().lines().has(line)) }

// The number before " of " in each line of the status that has this label.
pub fn counts(label: Str) -> List<Int> {
  status_text().lines().filter_map(line => line.strip_prefix("{label}: ")?.cut(' ').0.to_int())
}

pub fn expect_status(time: Duration, lines: [Str]) {
  _ = becomes_true(time, () => shows(lines))
  for line in lines { expect status_text().lines().has(line) }
}

pub fn expect_after(time: Duration, lines: [Str]) {
  _ = tasks.sleep(time)
  expect_status(0s, lines)
}

pub fn rewinds(process: HostProcess) -> List<Int> {
  process.stderr().lines().filter_map(line => {
    line.strip_prefix("rewinding to before statement ")?.to_int()
  })
}

// Expects the first rewind when this much more time has passed, and no sooner.
pub fn expect_rewind_after(process: HostProcess, time: Duration, statement: Int) {
  _ = tasks.sleep(time)
  expect rewinds(process).is_empty()
  _ = tasks.sleep(150ms)
  expect rewinds(process) == [statement]
}
