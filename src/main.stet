import cli
import io
import sockets
import system
import unix
import ./asking { NoReply }
import ./checker { Program }
import ./goal
import ./log_queue { Backlog, LogQueue }
import ./mailbox { Question }
import ./path_limits { default_state_folder }
import ./places { Place }
import ./stand_in
import ./status_file { Location, StatusFile, WouldOverwrite }
import ./watcher

// Keeps a proof checker in step with files as they're edited.
type UpToHere =
  | watch(files: Files, WatchOptions)  // check the files in this order, and again at each save
  | wait(WaitOptions)                  // wait for the running watcher's verdict on what was saved
  | stand_in                           // be a checker of simple arithmetic, for demonstrations

data WatchOptions {
  checker: cli.Setting?,     // the checker to run
  arguments: List<Text>,     // an argument for the checker
  demo: Bool,                // run the stand-in checker
  timeout: Timeout = 5m,     // how long the checker may take over one statement
  rewind_delay: Delay = 0s,  // how long after a statement changes to hold off an undo or a cancel
  state: cli.File?,          // where to keep the status file, in place of .uptohere
}
  where demo == (checker is none), "give either --checker or --demo",
    not demo or arguments.is_empty(), "--arg needs --checker"

data WaitOptions {
  file: cli.File?,    // wait only for this file and those before it
  line: goal.Line?,   // and only for its statements that begin on or before this line
  timeout: Timeout?,  // how long to wait, which has no limit by default
  state: cli.File?,   // the watcher's folder, in place of .uptohere
} where line is none or file is not none, "--line needs a FILE"

type Files = List<cli.File> where it.size > 0
type Timeout = Duration where it > 0s
type Delay = Duration where it >= 0s

UpToHere is cli.Cli

WatchOptions is cli.Cli {
  checker as "--checker PROGRAM"
  arguments as "--arg WORD"
  timeout as "--timeout DURATION"
  rewind_delay as "--rewind-delay DURATION"
  state as "--state FOLDER"
}

WaitOptions is cli.Cli {
  file as "FILE"
  line as "--line N"
  timeout as "--timeout DURATION"
  state as "--state FOLDER"
}

const stop_signals: List<unix.SignalKind> = [:int, :term, :hup, :quit, :xcpu]

fn state_location(state: cli.File?) -> Location {
  folder: Path = if state is some(named) { named.path() } else { default_state_folder }
  Location { folder, may_be_link: state is not none }
}

fn watch(files: [cli.File], options: WatchOptions) -> u8 {
  location = state_location(options.state)
  opened = StatusFile.open(location, files) catch e {
    return match e {
      WouldOverwrite(_) => io.report(2, "uptohere: {e}")
      io.Error { reason: :busy, .. } =>
        io.report(1, "uptohere: another watcher is using {location.folder}")
      io.Error(_) => io.report(1, "uptohere: {e}")
    }
  }

  program: Program = if options.checker is some(name) {
    :external(name, options.arguments)
  } else {
    :stand_in
  }

  settings = watcher.Options {
    files,
    program,
    timeout: options.timeout,
    rewind_delay: options.rewind_delay,
  }

  watcher.run(settings, opened) catch e {
    return io.report(1, "uptohere: can't run {program.name()}: {system.unquoted_line(e.reason)}")
  }

  0
}

fn watch_until_signal(files: [cli.File], options: WatchOptions) -> u8 {
  (exit_code, received) = sockets.until_signal(stop_signals, checker.grace * 5, () => {
    with Log, Backlog = LogQueue.new() { log_queue.write_during(() => watch(files, options)) }
  })

  if received is some(signal) { Signals.exit_with_signal(signal) }
  exit_code
}

fn wait(options: WaitOptions) -> u8 {
  claim (result == 0) == (last asking.ask returned :settled(heard) and heard.verdict is :met)

  location = state_location(options.state)
  question = Question { file: options.file.map(file => Place.of(file.path())), line: options.line }
  reply = asking.ask(location, question, options.timeout else forever) catch e {
    return match e {
      NoReply(:no_watcher) =>
        io.report(3, "uptohere: no watcher is running in {location.folder}, or it's suspended")
      NoReply(:watcher_gone) =>
        io.report(3, "uptohere: the watcher ended or was suspended before it answered")
      NoReply(:timed_out) => io.report(4, "uptohere: the time ran out before there was an answer")
      else => io.report(3, "uptohere: can't ask the watcher: {e}")
    }
  }

  match reply {
    :settled(settled) => {
      io.write_stdout(settled.status) catch e { Log.line("uptohere: can't print the status: {e}") }
      if settled.verdict is :met { 0 } else { 1 }
    }
    :not_watched => io.report(2, "uptohere: {options.file?.text() else "FILE"} isn't watched")
    :unreadable => io.report(3, "uptohere: the watcher can't read the question")
  }
}

fn main() -> u8 {
  command = cli.read<UpToHere>("uptohere") catch e { return cli.report(e) }
  match command {
    :watch(files, options) => watch_until_signal(files, options)
    :wait(options) => wait(options)
    :stand_in => {
      stand_in.serve() catch e { return io.report(1, "uptohere: {e}") }
      0
    }
  }
}
