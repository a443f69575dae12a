// The files on the simulated machine.
import file_details
import io
import tasks
import server/scenarios { main_host, read_file }

pub fn lines_in(path: Str) -> List<Text> {
  (read_file(path) else "").lines().map(line => copy line)
}

// This follows links.
pub fn text_at(path: Path) -> Text { main_host().run_function(() => io.read_text(path)) }

pub fn make_folder(path: Path) { main_host().run_function(() => io.make_folders(path)) }

pub fn make_link(target: Path, at: Path) {
  main_host().run_function(() => file_details.make_symlink(target, at))
}

pub fn remove_tree(path: Path) { main_host().run_function(() => io.remove_tree(path)) }

pub fn save_in_place(path: Path, text: Str) {
  main_host().run_function(() => {
    writer = io.open_to_write(path)
    writer.resize(0)
    writer.add(text)
  })
}

pub fn save_by_rename(path: Path, text: Str) { main_host().run_function(() => io.save(path, text)) }

pub fn save_slowly(path: Path, first: Str, rest: Str) {
  main_host().run_function(() => {
    writer = io.open_to_write(path)
    writer.resize(0)
    writer.add(first)
    _ = tasks.sleep(3s)
    writer.add(rest)
  })
}
