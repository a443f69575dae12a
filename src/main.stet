import cli
import io
import ./stand_in

// Keeps a proof checker in step with files as they're edited.
type UpToHere =
  | stand_in  // be a checker of simple arithmetic, for demonstrations

UpToHere is cli.Cli

fn main() -> u8 {
  command = cli.read<UpToHere>("uptohere") catch e { return cli.report(e) }
  match command {
    :stand_in => stand_in.serve() catch e { return io.report(1, "uptohere: {e}") }
  }

  0
}
