// What to expect of a `wait`.
import server/scenarios { HostProcess, start_command }

// Expects a `wait` to end in time, and to print a status with these lines.
pub fn expect_verdict(waiter: HostProcess, time: Duration, code: Int, lines: [Str] = []) {
  expect waiter.wait_for_exit(time) == code and waiter.stderr() == ""
  expect waiter.stdout().starts_with("state: ")
  for line in lines { expect waiter.stdout().lines().has(line) }
}

pub fn expect_no_verdict(waiter: HostProcess, time: Duration, code: Int) {
  expect waiter.wait_for_exit(time) == code
  expect waiter.stdout() == "" and waiter.stderr().lines().size == 1
}

pub fn expect_wait(arguments: Str, code: Int, lines: [Str] = []) {
  expect_verdict(start_command("wait {arguments}"), 500ms, code, lines)
}

pub fn expect_bad_wait(arguments: Str) {
  expect_no_verdict(start_command("wait {arguments}"), 500ms, 2)
}
