// Finds the file behind a watched link, by a path that the limits allow.
import file_details
import io
import ./path_limits { working_folder }

// Two spellings of one file. The fallback is for when the limits deny the likely one.
pub data Spellings { likely: Text, fallback: Text? = none }

// Which spelling is allowed depends on whether any link on the way is absolute, and only the first
// link can be read (points 3 and 2 in path_limits.stet). So if that's relative, it may be either.
pub fn spellings(link: Path) -> Spellings {
  real = io.real_path(link)
  folder = working_folder() else return Spellings { likely: real }
  relative = real.strip_prefix("{folder}/") else return Spellings { likely: real }
  is_absolute = link.display().starts_with("/") or file_details.link_target(link).starts_with("/")
  if is_absolute {
    Spellings { likely: real }
  } else {
    Spellings { likely: relative, fallback: real }
  }
}
