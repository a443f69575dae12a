import cli
import io
import sockets
import system
import unix
import ./checker { Program }
import ./log_queue { Backlog, LogQueue }
import ./stand_in
import ./status_file { StatusFile, WouldOverwrite }
import ./watcher

// Keeps a proof checker in step with files as they're edited.
type UpToHere =
  | watch(files: Files, WatchOptions)  // check the files in this order, and again at each save
  | stand_in                           // be a checker of simple arithmetic, for demonstrations

data WatchOptions {
  checker: cli.Setting?,  // the checker to run
  arguments: List<Text>,  // an argument for the checker
  demo: Bool,             // run the stand-in checker
  timeout: Timeout = 5m,  // how long the checker may take over one statement
  state: cli.File?,       // where to keep the status file, in place of .uptohere
}
  where demo == (checker is none), "give either --checker or --demo",
    not demo or arguments.is_empty(), "--arg needs --checker"

type Files = List<cli.File> where it.size > 0
type Timeout = Duration where it > 0s

UpToHere is cli.Cli

WatchOptions is cli.Cli {
  checker as "--checker PROGRAM"
  arguments as "--arg WORD"
  timeout as "--timeout DURATION"
  state as "--state FOLDER"
}

const stop_signals: List<unix.SignalKind> = [:int, :term, :hup, :quit, :xcpu]

fn watch(files: [cli.File], options: WatchOptions) -> u8 {
  folder: Path = if options.state is some(state) { state.path() } else { ".uptohere" }
  location = status_file.Location { folder, may_be_link: options.state is not none }
  opened = StatusFile.open(location, files) catch e {
    return match e {
      WouldOverwrite(_) => io.report(2, "uptohere: {e}")
      io.Error { reason: :busy, .. } => io.report(1, "uptohere: another watcher is using {folder}")
      io.Error(_) => io.report(1, "uptohere: {e}")
    }
  }

  program: Program = if options.checker is some(name) {
    :external(name, options.arguments)
  } else {
    :stand_in
  }

  watcher.run(watcher.Options { files, program, timeout: options.timeout }, opened) catch e {
    return io.report(1, "uptohere: can't run {program.name()}: {system.unquoted_line(e.reason)}")
  }

  0
}

fn main() -> u8 {
  command = cli.read<UpToHere>("uptohere") catch e { return cli.report(e) }
  :watch(files, options) = command else {
    stand_in.serve() catch e { return io.report(1, "uptohere: {e}") }
    return 0
  }

  (exit_code, received) = sockets.until_signal(stop_signals, checker.grace * 5, () => {
    with Log, Backlog = LogQueue.new() { log_queue.write_during(() => watch(files, options)) }
  })

  if received is some(signal) { Signals.exit_with_signal(signal) }
  exit_code
}
