// Finds which watched file is meant by the FILE that `wait` was given.
import file_details
import io
import json { Json }
import system
import ./path_limits { absolute, joined, real_parent }

// Where a path leads, in a form that another process can compare. Neither the watcher nor `wait`
// may look at the other's paths, and they may be in different folders.
pub data Place is Json {
  // Absolute paths. A link has its own as well as its target's, since it may be about to change.
  paths: List<Text>,
  identity: Identity? = none,
}

pub data Identity { device: Int, inode: Int }

pub fn Place.of(path: Path) -> Place {
  (some(folder), some(name)) = (real_parent(path), path.name())
    else return Place { paths: [absolute(path)] }

  own = joined(folder, system.decode_file_name(name.bytes))
  {
    stat = io.stat(path) else fail io.error(path, :missing)
    identity = Identity { device: stat.device, inode: stat.inode }
    Place { paths: [own, io.real_path(path)], identity }
  } catch _ {
    // The system won't follow a link to a missing file.
    target = file_details.link_target(path) catch _ { return Place { paths: [own] } }
    Place { paths: [own, joined(folder, system.decode_file_name(target))] }
  }
}

// The first of `watched` that's the same file.
pub fn Place.find_in(self, watched: [Place]) -> Size? {
  // Paths come first, since a save may by now have given this file's inode to another.
  named = watched.first_where(each => each.shares_path(self)) else self
  watched.find_where(
    each => each.shares_path(self)
      or (each.identity is not none and each.identity == named.identity)
  )
}

fn Place.shares_path(self, other: Place) -> Bool { @paths.any(path => other.paths.has(path)) }
