// Tells where a path leads, and whether two paths name one file, which needn't exist yet.
import file_details
import io
import json { Json }
import system

// A link that leads to nothing isn't followed.
pub fn are_same(first: Path, second: Path) -> Bool {
  if io.is_same_file(first, second) { return true }

  // `is_within` would ask about a missing folder, which the limits don't list.
  has_folders = real_parent(first) is not none and real_parent(second) is not none
  if not has_folders and absolute(first) != absolute(second) { return false }

  is_inside = io.is_within(first, second) catch io.Error { reason: :invalid, .. } {
    // The system can't follow `..` out of a folder that's yet to be made.
    return as_written(first.display()) == as_written(second.display())
  }

  is_inside and io.is_within(second, first)
}

// The path with no `.`, doubled slash or name that `..` takes back.
fn as_written(text: Str) -> Text {
  var names = List<Str>()
  for name in text.split('/') {
    if name == ".." and names.last() is some(last) and last != ".." {
      _ = names.pop()
    } else if name != "" and name != "." {
      names.push(name)
    }
  }

  if text.starts_with("/") { "/{names.join("/")}" } else { names.join("/") }
}

// Where a path leads, in a form that another process can compare. Neither the watcher nor `wait`
// may look at the other's paths, and they may be in different folders.
pub data Place is Json {
  // Absolute paths. A link has its own as well as its target's, since it may be about to change.
  paths: List<Text>,
  identity: Identity? = none,
}

pub data Identity { device: Int, inode: Int }

pub fn Place.of(path: Path) -> Place {
  (some(folder), some(name)) = (real_parent(path), path.name())
    else return Place { paths: [absolute(path)] }

  own = joined(folder, system.decode_file_name(name.bytes))
  {
    stat = io.stat(path) else fail io.error(path, :missing)
    identity = Identity { device: stat.device, inode: stat.inode }
    Place { paths: [own, io.real_path(path)], identity }
  } catch _ {
    // The system won't follow a link to a missing file.
    target = file_details.link_target(path) catch _ { return Place { paths: [own] } }
    Place { paths: [own, joined(folder, system.decode_file_name(target))] }
  }
}

fn real_parent(path: Path) -> Text? {
  :ok(parent) = FileInfo.open_parent(path, :read) else return none
  if FileInfo.real_path_of(parent) is :ok(text) { text } else { none }
}

// The limits hide the working folder, except as the parent of a name that they list.
fn working_folder() -> Text? { real_parent(".uptohere") }

fn absolute(path: Path) -> Text { joined(working_folder() else ".", path.display()) }

// The paths of a link's file, with the one that the limits should allow first.
//
// They know the working folder by the path that it had at the start. Once that's renamed, they
// allow a file in it only by a relative path, or only by an absolute one if a link on the way is
// absolute. They show no link but the first.
pub fn paths_behind(link: Path) -> List<Text> {
  real = io.real_path(link)
  folder = working_folder() else return [real]
  relative = real.strip_prefix("{folder}/") else return [real]
  is_absolute = link.display().starts_with("/") or file_details.link_target(link).starts_with("/")
  if is_absolute { [real] } else { [relative, real] }
}

fn joined(folder: Str, path: Str) -> Text {
  as_written(if path.starts_with("/") { path } else { "{folder}/{path}" })
}

// The first of `watched` that's the same file.
pub fn Place.find_in(self, watched: [Place]) -> Size? {
  // Paths come first, since a save may by now have given this file's inode to another.
  named = watched.first_where(each => each.shares_path(self)) else self
  watched.find_where(
    each => each.shares_path(self)
      or (each.identity is not none and each.identity == named.identity)
  )
}

fn Place.shares_path(self, other: Place) -> Bool { @paths.any(path => other.paths.has(path)) }
