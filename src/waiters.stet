// The watcher's side of `wait`: it keeps a mailbox open, and reads the goals that are asked for.
import cli
import io
import tasks
import ./goal { Goal, Verdict }
import ./mailbox { Reply, Mailbox, Settled }
import ./places { Place }

const poll_interval = 100ms

type Served { mailbox: Mailbox, lock: io.Lock }

pub type Waiters {
  watched: List<cli.File>,
  // It's kept when a removed mailbox is put back, which tells a waiter that it's the same watcher.
  name: Text,
  served: Served? = none,
  // Each question is read once, since a save may break the hard link that its file was found by.
  goals: Map<Text, Goal> = Map(),
  pub readonly next_poll: MonotonicTime = MonotonicTime.distant_past(),
  has_open_failed: Bool = false,
}

pub fn Waiters.new(watched: [cli.File]) -> Waiters { Waiters { watched, name: mailbox.new_name() } }

// Makes sure that there's a mailbox in the state folder, which is none if it isn't this watcher's.
pub fn Waiters.serve(edit self, state: read io.Folder?) {
  some(folder) = state else return @close(none)
  if @served is some(served) and served.mailbox.is_in(folder) { return }

  // The new one is locked before the old one is let go.
  @served = open(folder, @name) catch e {
    if not @has_open_failed and not tasks.is_canceled() { Log.line("can't answer `wait`: {e}") }
    @has_open_failed = true
    return @close(folder)
  }

  @has_open_failed = false
}

fn open(state: io.Folder, name: Str) -> Served {
  // This watcher has the state folder's lock, so any mailbox there is a leftover.
  for leftover in mailbox.names_in(state) {
    mailbox.remove(state, leftover) catch _ {}
  }

  state.make_folders(name, durable: false)
  made = Mailbox.open(state, name)
  lock = made.lock()
  Served { mailbox: made, lock }
}

// Everyone who is waiting gets no answer, even if another mailbox is opened at once.
pub fn Waiters.close(edit self, state: read io.Folder?) {
  @served = none

  // If this fails, the next `open` tries again.
  if state is some(folder) {
    mailbox.remove(folder, @name) catch _ {}
  }

  @name = mailbox.new_name()
}

// The goal of each question that's still open, by its id. What fails is tried at the next poll.
pub fn Waiters.poll(edit self) -> Map<Text, Goal> {
  var goals = Map<Text, Goal>(), found = List<Place>()
  if @served is some(served) {
    for id in (served.mailbox.unanswered() catch _ { [] }) {
      goals[id] = @goals.get(id) else @read_goal(served.mailbox, id, edit found) else continue
    }
  }

  @goals = goals
  @next_poll = Clock.monotonic() + poll_interval
  goals
}

// Returns none if the question isn't whole yet, or has been refused. The watched files' places are
// `found` once for all the questions of a poll.
fn Waiters.read_goal(self, box: Mailbox, id: Str, edit found: List<Place>) -> Goal? {
  whole = box.question(id) catch _ {
    @send(id, :unreadable)
    return none
  }

  question = try whole
  place = question.file else return Goal { file: @watched.size - 1 }
  if found.is_empty() { found = @watched.map(name => Place.of(name.path())) }
  file = place.find_in(found) else {
    @send(id, :not_watched)
    return none
  }

  Goal { file, line: question.line }
}

pub fn Waiters.reply(self, id: Str, verdict: Verdict, status: Str) {
  @send(id, :settled(Settled { verdict, status }))
}

// If this fails, the question is still open at the next poll.
fn Waiters.send(self, id: Str, reply: Reply) {
  if @served is some(served) {
    served.mailbox.reply(id, reply) catch _ {}
  }
}
