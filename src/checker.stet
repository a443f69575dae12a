// The checker's process: starting it, timing its answers, and stopping it.
import children
import cli
import exec
import streams
import system
import tasks
import ./countdown { Countdown }
import ./log_queue { Backlog }
import ./protocol
import ./session { Answer, Request }

pub type Program = stand_in | external(name: cli.Setting, arguments: List<Text>)

// After `lost`, nothing more comes from that process.
pub type Event = answer(Answer) | lost(cause: Text)

pub data CannotStart { reason: Text }

// How long the checker has to clean up, between SIGTERM and SIGKILL.
pub const grace = 1s

// This keeps a checker that dies at once from being restarted in a tight loop.
const restart_delay = 1s

// A runaway checker mustn't fill memory with one endless line.
const max_answer_bytes = 64 << 20

// Nor may it fill the disk, so this much is logged from one check or undo to the next.
const max_logged_lines = 100
const max_logged_chars = 1000

// The most that a character takes in UTF-8.
const max_char_bytes = 4

// A log line quotes any text that's put in it, and keeps only this much of it. That's Stet's limit.
const log_quote_bytes = 1000

// There's never more than one child, so it always has this key.
const key = 0

type Phase = off(until: MonotonicTime) | idle | busy(Countdown) | stopping

pub type Checker {
  program: Program,
  timeout: Duration,
  phase: Phase = :off(MonotonicTime.distant_past()),
  process: children.Children<Int>,
  lines: streams.LineReader,
  unread: List<u8> = [],
  // How many lines since the last request weren't answers.
  chatter_count: Int = 0,
}

pub fn Program.name(self) -> Text {
  match self {
    :stand_in => "the stand-in, which is only for demonstrations"
    :external(name, _) => name.text()
  }
}

pub fn Checker.new(take program: Program, timeout: Duration) -> Checker {
  process = children.Children<Int>.new(system.no_limit)
  Checker { program, timeout, process, lines: answer_reader() }
}

fn answer_reader() -> streams.LineReader { streams.LineReader.new_fail_fast(max_answer_bytes) }

// Whether a request can be sent now.
pub fn Checker.is_ready(self) -> Bool {
  match @phase {
    :off(until) => Clock.monotonic() >= until
    :idle => true
    :busy(_) | :stopping => false
  }
}

// When there's next something to do, if nothing happens before then.
pub fn Checker.wake_time(self, has_work: Bool) -> MonotonicTime {
  match @phase {
    :off(until) if has_work => until
    :busy(time) => time.next_count()
    :off(_) | :idle | :stopping => MonotonicTime.distant_future()
  }
}

pub fn Checker.send(edit self, request: Request) {
  require @phase is :off(_) | :idle

  if @phase is :off(_) { @start() }
  @write(protocol.request_line(request))
  @phase = :busy(Countdown.new(@timeout, Clock.monotonic()))
  @chatter_count = 0
}

pub fn Checker.cancel(edit self, id: Int) { @write(protocol.cancel_line(id)) }

// If the checker has closed its input, its exit or its timeout will report that.
fn Checker.write(edit self, line: Str) { _ = @process.send(key, line) }

// Stops the clock, once the open request has had its answer.
pub fn Checker.rest(edit self) {
  if @phase is :busy(_) { @phase = :idle }
}

// Counts the time until `now` against the open request.
pub fn Checker.count_time(edit self, now: MonotonicTime) {
  if edit @phase is :busy(time) { time.count(now) }
}

pub fn Checker.pause_time(edit self) {
  if edit @phase is :busy(time) { time.pause() }
}

fn Checker.start(edit self) {
  // The checker has only its pipes to the watcher, so no terminal or other reader can hold it up.
  claim before exec.start(_, options) {
    options.input is :pipe
      and options.output is :pipe
      and options.error is :pipe
      and options.extra_fds.is_empty()
      and not options.passes_inherited_fds
  }

  command: Command = match @program {
    :stand_in => "/proc/self/exe stand-in"
    :external(name, arguments) => exec.any_program(name.setting(), arguments)
  }

  options = exec.Start {
    input: :pipe,
    output: :pipe,
    error: :pipe,
    // Whatever it starts, such as a solver, ends with it. That holds even if the watcher is killed.
    group: :tree(0s),
    input_permit: exec.any_input(),
  }

  started = exec.start(command, options)
  if started is :not_runnable { fail CannotStart { reason: "it isn't a program" } }
  if started is :failed(cause) { fail CannotStart { reason: "{cause}" } }
  if not @process.add(key, started, stop: exec.StopOptions { grace }) {
    panic("the last checker has exited before a new one starts")
  }

  @lines = answer_reader()
  @unread.clear()
}

// Moves bytes until there may be an event. Canceling it loses nothing.
pub fn Checker.wait(edit self) { @process.wait() }

// Goes through what `wait` has gathered, as far as the next event.
pub fn Checker.next_event(edit self) -> Event? {
  loop {
    if @read_to_next_answer() is some(event) { return event }
    match @process.next() else break {
      :output(_, bytes) => if @phase is not :stopping { @unread.extend(bytes) }
      :error(_, bytes) => Backlog.pass_on(bytes)
      :exited(_, result) => if @handle_exit(result.status) is some(loss) { return loss }
      :writable(_) => {}
    }
  }

  // This comes last, so that an answer that arrived while the watcher was held up still counts.
  @give_up_if_late()
}

// Takes whole lines from `unread`, and logs those that aren't answers. A line that's too long loses
// the checker.
fn Checker.read_to_next_answer(edit self) -> Event? {
  if @phase is :off(_) | :stopping { return none }
  loop {
    has_line = @lines.next_from_buffer(edit @unread, false) catch _ {
      @give_up()
      return :lost("it wrote a line of over 64 MiB")
    }

    if not has_line { return none }
    if protocol.parse_answer(@lines.line()) is some(answer) { return :answer(answer) }
    @log_chatter()
  }
}

// A checker that was being stopped has been reported as lost already.
fn Checker.handle_exit(edit self, status: exec.ExitStatus) -> Event? {
  was_expected = @phase is :stopping
  @phase = :off(Clock.monotonic() + restart_delay)
  if was_expected { none } else { :lost(describe(status)) }
}

fn Checker.give_up_if_late(edit self) -> Event? {
  if not (@phase is :busy(time) and time.is_up()) { return none }
  @give_up()
  :lost("it gave no answer in {@timeout}")
}

fn Checker.log_chatter(edit self) {
  @chatter_count += 1
  if @chatter_count <= max_logged_lines {
    Log.line(chatter_line(@lines.line().utf8_lossy()))
  } else if @chatter_count == max_logged_lines + 1 {
    Log.line("the rest of the checker's lines are left out")
  }
}

fn chatter_line(line: Str) -> LogLine {
  // A line may be huge, so only as much as could be kept is split into characters.
  chars = line.first_bytes(max_logged_chars * max_char_bytes).char_list()
  var text = ""
  for char in chars.first_items(max_logged_chars) { text.push_char(char) }

  if text.size <= log_quote_bytes { return "the checker said: {text}" }

  // The log's own quoting would cut it to fewer characters than are promised.
  "the checker said: {system.unquoted_line(text).quoted(system.no_limit)}"
}

// Starts stopping the process, without waiting for it.
pub fn Checker.give_up(edit self) {
  @process.stop(key)
  @phase = :stopping
}

// Stops the process and waits for it, passing on what it prints on standard error meanwhile.
pub fn Checker.shut_down(edit self) {
  @give_up()
  while not @process.is_empty() {
    tasks.uncanceled(forever, () => @wait())
    while @process.next() is some(event) {
      if event is :error(_, bytes) { Backlog.pass_on(bytes) }
    }
  }
}

fn describe(status: exec.ExitStatus) -> Text {
  match status {
    :exited(code) => "it exited with code {code}"
    :killed(signal) => "it was killed by signal {signal}"
    :needs_terminal => "it needed the terminal"
    :failed(cause) => "it failed: {cause}"
    :not_runnable | :timed_out | :too_large | :canceled => "it was stopped"
  }
}
