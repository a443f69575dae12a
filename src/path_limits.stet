// Works out where a path leads, as far as the limits in package.stet let the program look.
//
// The limits list the state folder and the paths on the command line. The runtime denies a question
// about anything else, and logs `Limits: denied a read`. That shapes all the code that
// compares or follows paths:
//
// 1. A listed file's folder isn't listed. It can be opened only as that file's parent, and only if
//    it exists. So a missing folder can't be asked about at all.
// 2. A listed link can be read, and followed to its file. But a second link on the way isn't
//    listed, so its own target can't be read.
// 3. The runtime knows the working folder by the path that it had at the start. Once the folder is
//    renamed, it allows a listed link's file in there by just one spelling: the absolute path if
//    any link on the way is absolute, and otherwise the path from the working folder.
import system

// The limits always list this name, whatever the command line says.
pub const default_state_folder: Path = ".uptohere"

// The real path of the folder that holds `path`, or none if that's missing.
pub fn real_parent(path: Path) -> Text? {
  :ok(parent) = FileInfo.open_parent(path, :read) else return none
  if FileInfo.real_path_of(parent) is :ok(text) { text } else { none }
}

// It isn't listed itself, so it's found as the parent of a name that is.
pub fn working_folder() -> Text? { real_parent(default_state_folder) }

// This goes by the path's spelling, and follows none of its links.
pub fn absolute(path: Path) -> Text { joined(working_folder() else ".", path.display()) }

pub fn joined(folder: Str, path: Str) -> Text {
  as_written(if path.starts_with("/") { path } else { "{folder}/{path}" })
}

// The path with no `.`, doubled slash or name that `..` takes back.
pub fn as_written(text: Str) -> Text {
  var names = List<Str>()
  for name in text.split('/') {
    if name == ".." and names.last() is some(last) and last != ".." {
      _ = names.pop()
    } else if name != "" and name != "." {
      names.push(name)
    }
  }

  if text.starts_with("/") { "/{names.join("/")}" } else { names.join("/") }
}
