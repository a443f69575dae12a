// Tells whether two paths name one file, which needn't exist yet.
import io

// A link that leads to nothing isn't followed.
pub fn are_same(first: Path, second: Path) -> Bool {
  if io.is_same_file(first, second) { return true }
  is_inside = io.is_within(first, second) catch io.Error { reason: :invalid, .. } {
    // The system can't follow `..` out of a folder that's yet to be made.
    return as_written(first) == as_written(second)
  }

  is_inside and io.is_within(second, first)
}

// The path with no `.`, doubled slash or name that `..` takes back.
fn as_written(path: Path) -> Text {
  text = path.display()
  var names = List<Str>()
  for name in text.split('/') {
    if name == ".." and names.last() is some(last) and last != ".." {
      _ = names.pop()
    } else if name != "" and name != "." {
      names.push(name)
    }
  }

  if text.starts_with("/") { "/{names.join("/")}" } else { names.join("/") }
}
