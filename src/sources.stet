// Reads the proof's files.
import cli
import io
import ./document { File }

pub fn read(source: cli.File) -> File {
  File.parse(source.text(), io.read(source.path())) catch e {
    File.unavailable(source.text(), "{e.reason}")
  }
}
