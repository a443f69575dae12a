// Tells whether two paths name one file, which needn't exist yet. It's how the status is kept off a
// watched file.
import io
import ./path_limits { absolute, as_written, real_parent }

// A link that leads to nothing isn't followed.
pub fn are_same(first: Path, second: Path) -> Bool {
  if io.is_same_file(first, second) { return true }

  // `is_within` would be denied for a missing folder (point 1 in path_limits.stet). So where one is
  // missing, paths that are spelled differently are taken to differ.
  has_folders = real_parent(first) is not none and real_parent(second) is not none
  if not has_folders and absolute(first) != absolute(second) { return false }

  is_inside = io.is_within(first, second) catch io.Error { reason: :invalid, .. } {
    // The system can't follow `..` out of a folder that's yet to be made.
    return as_written(first.display()) == as_written(second.display())
  }

  is_inside and io.is_within(second, first)
}
