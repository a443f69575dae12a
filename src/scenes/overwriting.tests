// The status never replaces a watched file, or one behind a link that the user didn't name.
import io
import tasks
import server/scenarios {
  becomes_true, consistently, main_host, read_file, start_command, write_file,
}
import /src/main { with_files }
import ./helpers/disk { make_folder, make_link, remove_tree, text_at }
import ./helpers/drawn_saves { Ticks }
import ./helpers/watching { expect_status, start_demo }

fn expect_refused(arguments: Str, name: Str) {
  process = start_command("watch --demo {arguments}")
  expect process.wait_for_exit(2s) == 2
  expect process.stderr().starts_with("uptohere: the status would overwrite ")
  expect process.stderr().contains(name)
}

// A folder with a link to each of state and state/status, which needn't exist.
fn with_links(scene: fn()) {
  with_files("Let x = 1.", "", () => {
    make_folder("sub/deep")
    make_link("state", "folder_link")
    make_link("state/status", "link.v")
    make_link("link.v", "far_link.v")
    make_link("sub/deep", "deep_link")
    scene()
  })
}

test "the status isn't put where a watched file is yet to be written" with scenarios {
  with_files("Let x = 1.", "", () => {
    expect_refused("--state . a.v status", "status")
    expect_refused("a.v ./.uptohere/status", "./.uptohere/status")
    expect read_file("status") is none and read_file(".uptohere/status") is none

    _ = start_command("watch --demo a.v status")
    expect_status(1s, ["state: waiting", "checked: 1 of 1", "next: status"])
  })
}

test "a watched file is refused as the status by any path, whatever exists so far" with scenarios {
  folder = each("state", "./state/", "/here/sub/../state")
  name = each(
    "state/status",
    "./state//./status",
    "/here/state/status",
    "sub/../state/status",
    "state/../state/status",
    "deep_link/../../state/status",
    "folder_link/status",
    "link.v",
    "far_link.v",
  )
  (has_folder, text) = each<(Bool, Text?)>((false, none), (true, none), (true, "mine."))
  with_links(() => {
    if has_folder { make_folder("state") }
    if text is some(mine) { write_file("state/status", mine) }
    expect_refused("--state {folder} a.v {name}", name)
    expect read_file("state/status") == text
  })
}

test "a path through a folder that's yet to be made is refused too" with scenarios {
  with_files("Let x = 1.", "", () => {
    expect_refused("--state . a.v new/../status", "new/../status")
    expect read_file("status") is none
  })
}

test "a path that only looks like the status's is watched" with scenarios {
  name =
    each("status", "state/status.v", "state/sub/status", "deep_link/../state/status", "new/../c.v")
  with_links(() => {
    _ = start_command("watch --demo --state state a.v {name}")
    expect becomes_true(1s, () => read_file("state/status")?.contains("next: {name}\n") == true)
  })
}

// Ways for the path of a watched file, sub/status, to come to lead to the status.
type Collision = file_to_status | folder_to_state | status_to_file | state_to_folder

test "a watched file that comes to be the status is never replaced or removed" with scenarios {
  collision = each(Collision.all)
  pause = each(0s, 2s)
  with_links(() => {
    make_folder("state")
    process = start_command("watch --demo --state folder_link a.v sub/status")
    _ = tasks.sleep(1s)
    match collision {
      :file_to_status => make_link("../state/status", "sub/status")
      :folder_to_state => {
        remove_tree("sub")
        make_link("state", "sub")
      }
      :status_to_file => {
        remove_tree("state/status")
        make_link("../sub/status", "state/status")
      }
      :state_to_folder => {
        remove_tree("folder_link")
        make_link("sub", "folder_link")
      }
    }

    _ = tasks.sleep(pause)
    main_host().run_function(() => io.save("sub/status", "Claim x = 1."))
    expect consistently(3s, () => text_at("sub/status") == "Claim x = 1.")
    process.signal(:term)
    expect process.wait_for_exit(3s) == 143 and text_at("sub/status") == "Claim x = 1."
  })
}

test "a link in place of .uptohere is refused, unless --state names it" with scenarios {
  with_files("Let x = 1.", "", () => {
    make_folder("/notes")
    write_file("/notes/status", "my notes")
    make_link("../notes", ".uptohere")
    refused = start_command("watch --demo a.v")
    expect refused.wait_for_exit(2s) == 1 and refused.stderr().contains("link")
    expect text_at("/notes/status") == "my notes"

    _ = start_command("watch --demo --state .uptohere a.v")
    expect becomes_true(
      1s,
      () => read_file("/notes/status")?.starts_with("state: complete") == true,
    )
  })
}

// The folders that someone else's link can lead to.
type Target = notes | empty | missing

fn Target.path(self) -> Path {
  match self {
    :notes => "/outside/notes"
    :empty => "/outside/empty"
    :missing => "/outside/missing"
  }
}

type Planting = folder_link(Target) | status_link(Target) | clean_up
data Planted { planting: Planting, ticks: Ticks }
type Plantings = List<Planted> where it.size <= 4

fn plant(planting: Planting) {
  remove_tree(".uptohere")
  match planting {
    :folder_link(target) => make_link(target.path(), ".uptohere")
    :status_link(target) => {
      make_folder(".uptohere")
      make_link("{target.path()}/status", ".uptohere/status")
    }
    :clean_up => {}
  }
}

fn outside() -> List<(Text, io.Stat)> {
  main_host().run_function(() => io.walk("/outside", _ => true).map(each => (each.name, each.stat)))
}

test "whatever links are planted, and whenever, nothing outside the project changes" (
  at_start: Planting,
  later: Plantings,
) with scenarios {
  set_time_limit(120s)
  with_files("Let x = 1.", "", () => {
    make_folder("/outside/empty")
    make_folder("/outside/notes")
    write_file("/outside/notes/status", "my notes")
    untouched = outside()
    plant(at_start)
    process = start_demo()
    if at_start is :folder_link(_) {
      expect process.wait_for_exit(2s) == 1 and outside() == untouched
      return
    }

    expect_status(1s, ["state: complete"])
    for count, step in later {
      plant(step.planting)
      write_file("b.v", "Claim x = 1. ".repeat(count + 1))
      _ = tasks.sleep(200ms * step.ticks)
      expect outside() == untouched
      if step.planting is :folder_link(_) {
        expect process.stderr().contains("can't write the status")
      } else {
        expect_status(1100ms, ["checked: {count + 2} of {count + 2}"])
      }
    }

    process.signal(:term)
    expect process.wait_for_exit(3s) == 143 and outside() == untouched
  })
}
