// The event loop, which joins the files, the session, the checker, the status file and the waiters.
import cli
import sockets { SignalQueue }
import system
import tasks
import unix
import ./checker { Checker, Program }
import ./document
import ./goal { Goal }
import ./rewind_delay { RewindDelay }
import ./session { Session }
import ./sources { Sources }
import ./status { Summary }
import ./status_file { StatusFile }
import ./waiters { Waiters }

pub data Options {
  files: List<cli.File>,
  program: Program,
  timeout: Duration,
  rewind_delay: Duration,
}

// A fast checker would otherwise spend its time waiting for the status to be written.
const status_interval = 50ms

// How often to try again a status that couldn't be written, or was removed or replaced.
const refresh_interval = 1s

// Whether the watcher has been paused since it last looked, or is about to be.
type Pause = not_paused(until: MonotonicTime) | ctrl_z | resumed

type Rewind = allowed | held_off

type Watcher {
  sources: Sources,
  session: Session,
  delay: RewindDelay,
  checker: Checker,
  checker_name: Text,
  restarts: Int = 0,
  status_file: StatusFile,
  waiters: Waiters,
  published_at: MonotonicTime = MonotonicTime.distant_past(),
  is_status_stale: Bool = true,
  logged: Summary? = none,
}
  // The session's marks are on the files as they were last read, and never on an earlier version.
  claim @session.statements == document.checkable(@sources.files)
  // It takes the proof to end there just when no file is missing, unreadable or unfinished.
  claim @session.is_whole == every file in @sources.files { file.blocker is none }
  // No change to a statement takes effect without the delay's knowing of it.
  claim @delay.is_off() or @delay.has_seen(@sources.files)

// Runs until the task is canceled, or the checker can't be started.
pub fn run(options: Options, take status_file: StatusFile) {
  require not options.files.is_empty()

  // The checker is asked only what the session chose, and the session gets only its real answers.
  claim before Checker.send(_, request) {
    last Session.next_request returned some(next) and next == request
  }

  claim before Checker.cancel(_, id) { last Session.next_cancel returned some(next) and next == id }
  claim before Session.receive(_, answer) {
    last Checker.next_event returned some(:answer(heard)) and heard == answer
  }

  // Nothing reaches the checker by a way that skips the delay.
  claim never uses Checker.send except [Watcher.send_requests]
  claim never uses Checker.cancel except [Watcher.send_requests]

  // No status is written but the one that was just worked out, or the one that marks nothing.
  claim before StatusFile.show(_, text) {
    text == status.stopped or (last status.render returned rendered and rendered == text)
  }

  // A waiter gets only a verdict and a status that were just worked out.
  claim before Waiters.reply(_, _, verdict, text) {
    (last Goal.verdict returned some(reached) and reached == verdict)
      and (last status.render returned rendered and rendered == text)
  }

  // It takes the marks away before it suspends itself, and before it ends.
  claim before ProcessControl.signal(_, _) {
    last StatusFile.show(text: shown) returned _ and shown == status.stopped
  }

  claim last StatusFile.show(text: shown) returned _ and shown == status.stopped

  var watcher = Watcher {
    sources: Sources.open(options.files),
    session: Session.new(),
    delay: RewindDelay.new(options.rewind_delay, options.files.size),
    checker: Checker.new(options.program, options.timeout),
    checker_name: options.program.name(),
    status_file,
    waiters: Waiters.new(options.files),
  }

  watcher.work_between_suspensions(options.files) catch e {
    watcher.stop()
    if tasks.is_canceled() { return }
    fail e
  }

  watcher.stop()
}

fn Watcher.stop(edit self) {
  as_cleanup(() => @publish_stopped())
  @checker.shut_down()
}

// Takes the marks away, and closes the mailbox so that every waiter gives up.
fn Watcher.publish_stopped(edit self) {
  @status_file.show(status.stopped)
  @waiters.close(@status_file.folder())
}

fn Watcher.work_between_suspensions(edit self, files: [cli.File]) {
  proved require @session.statements.is_empty()

  loop {
    invariant @session.statements.is_empty()

    sockets.receive_signals([:tstp, :cont], signals => @keep_in_step(signals))
    if tasks.is_canceled() { return }

    // The signal isn't being caught now, so it does whatever it would have done. The first process
    // of a container can't be suspended.
    @publish_stopped()
    if Process.pid() > 1 { _ = ProcessControl.signal(Process.pid(), :tstp) }

    // What was read may be hours old, so nothing is marked until it has been read again.
    @sources = Sources.open(files)
    @session.load_files(@sources.files)
  }
}

// Runs until the task is canceled or Ctrl-Z is pressed.
fn Watcher.keep_in_step(edit self, signals: SignalQueue) {
  // Nobody was watching until now, so only what's read from here on may be marked.
  proved require @session.statements.is_empty()

  // Time counts against the checker only up to a reading of the clock with no pause before it.
  claim before Checker.count_time(_, now) {
    (last look_for_pause returned :not_paused(until) and until == now)
      and (last Clock.monotonic returned time and time == now)
  }

  // The first read may take longer than a waiter allows for a watcher to start.
  @keep_mailbox_open()
  while not tasks.is_canceled() {
    @read_and_publish_saves()
    if Clock.monotonic() >= @waiters.next_poll { @reply_to_waiters() }
    @send_requests()
    if Clock.monotonic() >= @publish_time() { @publish() }

    heard = @wait(signals)
    pause = look_for_pause(heard, signals)
    if pause is :not_paused(until) { @checker.count_time(until) } else { @checker.pause_time() }
    while @checker.next_event() is some(event) { @handle(event) }
    if pause is :ctrl_z { return }
  }
}

// Marks on text that has changed are taken back at once.
fn Watcher.read_and_publish_saves(edit self) {
  // The delay runs from the latest reading of the clock, and never from an earlier time.
  claim before RewindDelay.note(_, _, now) { last Clock.monotonic returned time and time == now }

  if not @sources.read_finished_saves() { return }
  @session.load_files(@sources.files)
  @delay.note(@sources.files, Clock.monotonic())
  @publish()
}

fn Watcher.reply_to_waiters(edit self) {
  // Saves are looked for after the questions are read, so none from before a question is left out.
  claim before Sources.up_to_date_count(_) {
    after Waiters.poll returned _ { Sources.notice_all_saves returned _ }
  }

  claim before Goal.verdict(_, _, up_to_date, _) {
    last Sources.up_to_date_count returned count and count == up_to_date
  }

  claim Checker.send never called and Checker.cancel never called

  goals = @waiters.poll()
  if goals.is_empty() { return }

  @sources.notice_all_saves()
  @read_and_publish_saves()
  up_to_date = @sources.up_to_date_count()
  for id, asked in goals {
    verdict = asked.verdict(@sources.files, up_to_date, @session) else continue

    // A script that reads the status next mustn't find an older one than it has just been given.
    if @is_status_stale { @publish() }
    @waiters.reply(id, verdict, status.render(@sources.files, @session, @checker_name, @restarts))
  }
}

// Waits until there's something to do. Returns the signal that it heard meanwhile, if any.
fn Watcher.wait(edit self, signals: SignalQueue) -> unix.SignalKind? {
  checker_time = min(@checker.wake_time(@session.has_work()), @delay.wake_time(Clock.monotonic()))
  wake_time = min(min(@publish_time(), @sources.wake_time()), min(checker_time, @waiters.next_poll))
  time_left = max(wake_time - Clock.monotonic(), 0s)
  (_, changes, signal) = tasks.race(
    () => @checker.wait(),
    () => tasks.limit_waits(time_left, () => @sources.wait_for_events()),
    () => signals.next(),
  )

  @sources.notice_events(changes)
  signal
}

// Looks for SIGTSTP and SIGCONT, unless one has already been `heard`.
fn look_for_pause(heard: unix.SignalKind?, signals: SignalQueue) -> Pause {
  // A pause that ended before `now` has left its SIGCONT, so the signals are looked at afterward.
  claim if result is :not_paused(until) {
    heard is none
      and (last Clock.monotonic returned time and time == until)
      and after Clock.monotonic returned _ { SignalQueue.next returned none }
  }

  now = Clock.monotonic()
  match heard else signals.next(wait: 0s) {
    none => :not_paused(now)
    some(:tstp) => :ctrl_z
    some(_) => :resumed
  }
}

fn Watcher.send_requests(edit self) {
  claim before Checker.cancel(_, _) { last Watcher.catch_up_for_rewind returned :allowed }
  claim before Checker.send(_, request) {
    request.action is :check(_) or last Watcher.catch_up_for_rewind returned :allowed
  }

  // Nothing else is held off.
  claim if not (old @session).needs_rewind() { Watcher.catch_up_for_rewind never called }

  if @session.needs_rewind() and @catch_up_for_rewind() is :held_off { return }
  if @session.next_cancel() is some(id) { @checker.cancel(id) }
  if @checker.is_ready() and @session.next_request() is some(request) {
    if request.action is :undo(keep) { Log.line("rewinding to before statement {keep + 1}") }

    @checker.send(request)
  }
}

// Once the delay is up, reads and publishes the latest saves, since they may take the slip back or
// start the time again. Returns whether an undo or a cancel may go out after that.
fn Watcher.catch_up_for_rewind(edit self) -> Rewind {
  // With no delay, nothing is held off, and nothing else is done differently.
  claim if old @delay.duration == 0s { result is :allowed and identical(self, old self) }

  // Otherwise the time has to be up, even after a look for saves, and none may be yet to count.
  claim if result is :allowed and old @delay.duration != 0s {
    Sources.notice_all_saves returned _
      and not @sources.is_behind()
      and (last Clock.monotonic returned now and now >= @delay.ends_at)
  }

  if @delay.is_off() { return :allowed }
  if @delay.is_running(Clock.monotonic()) { return :held_off }

  @sources.notice_all_saves()
  @read_and_publish_saves()
  if @sources.is_behind() or @delay.is_running(Clock.monotonic()) { :held_off } else { :allowed }
}

fn Watcher.handle(edit self, event: checker.Event) {
  @is_status_stale = true
  match event {
    :answer(answer) => {
      if @session.receive(answer) is :nonsense {
        @checker.give_up()
        @lose_checker("its answer to request {answer.id} broke the protocol")
      }

      if @session.pending is none { @checker.rest() }
    }
    :lost(cause) => @lose_checker(cause)
  }
}

fn Watcher.lose_checker(edit self, cause: Str) {
  Log.line("lost the checker: {system.unquoted_line(cause)}")
  @session.lose_checker(cause)
  @restarts += 1
}

fn Watcher.publish_time(self) -> MonotonicTime {
  @published_at + (if @is_status_stale { status_interval } else { refresh_interval })
}

// Brings all that others can see up to date: the status file, the mailbox and the log.
fn Watcher.publish(edit self) {
  @status_file.show(status.render(@sources.files, @session, @checker_name, @restarts))

  // Writing the status puts back a state folder that was removed. Waiters expect its mailbox too.
  @keep_mailbox_open()
  @published_at = Clock.monotonic()
  @is_status_stale = false
  @log_new_summary()
}

fn Watcher.keep_mailbox_open(edit self) { @waiters.serve(@status_file.folder()) }

fn Watcher.log_new_summary(edit self) {
  summary = status.summarize(@sources.files, @session)
  if summary.state is not :checking and @logged != summary {
    Log.line("{system.unquoted_line(summary.headline())}")
  }

  @logged = summary
}
