// The side of `wait` that asks the watcher, and waits for its answer.
import io
import tasks
import ./mailbox { Reply, Mailbox, Question }
import ./status_file { Location }

pub type NoReply = no_watcher | watcher_gone | timed_out

// A script may start the watcher at the same moment.
const start_time = 1s

const poll_interval = 40ms

pub fn ask(location: Location, question: Question, timeout: Duration) -> Reply {
  deadline = Clock.monotonic() + timeout
  var box = find_watcher(location, timeout)
  loop {
    if ask_once(box, question, deadline) is some(reply) { return reply }
    if not box.is_served() {
      // If the folder was removed, the same watcher has by now put back a mailbox of the same name.
      successor = served_mailbox(location) else fail NoReply.watcher_gone
      if successor.name != box.name { fail NoReply.watcher_gone }
      box = successor
    }

    pause(deadline)
  }
}

fn find_watcher(location: Location, timeout: Duration) -> Mailbox {
  deadline = Clock.monotonic() + min(timeout, start_time)
  loop {
    if served_mailbox(location) is some(box) { return box }
    pause(deadline) catch e {
      fail if timeout < start_time { e } else { NoReply.no_watcher }
    }
  }
}

fn served_mailbox(location: Location) -> Mailbox? {
  state = location.open() catch io.Error { reason: :missing | :changed, .. } { return none }
  for name in mailbox.names_in(state) {
    box = Mailbox.open(state, name) catch io.Error { reason: :missing | :not_folder | :link, .. } {
      continue
    }

    if box.is_served() { return box }
  }

  none
}

// Returns none if the question has been lost, or nobody is left to answer it.
fn ask_once(box: Mailbox, question: Question, deadline: MonotonicTime) -> Reply? {
  letter = try box.post(question)
  reply = wait_for_reply(box, letter, deadline) catch e {
    box.withdraw(letter)
    fail e
  }

  box.withdraw(letter)
  reply
}

fn wait_for_reply(box: Mailbox, letter: mailbox.Letter, deadline: MonotonicTime) -> Reply? {
  loop {
    is_open = box.is_served() and box.has(letter)
    reply = box.reply_to(letter)
    if reply is not none or not is_open { return reply }
    pause(deadline)
  }
}

// The last pause ends at the deadline, so that there's one more look before this fails.
fn pause(deadline: MonotonicTime) {
  time_left = deadline - Clock.monotonic()
  if time_left <= 0s or tasks.sleep(min(time_left, poll_interval)) is not :woke {
    fail NoReply.timed_out
  }
}
