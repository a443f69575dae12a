// What the checker prints besides its answers, and how that gets into the log.
import exec { Script }
import tasks
import server/scenarios { start_command, write_file }
import /src/main { with_files }
import ./helpers/watching { expect_status, shows, status_text }

// Characters of each size in UTF-8.
table Glyph | text: Str {
  latin     | "x"
  greek     | "α"
  arrow     | "→"
  emoji     | "🙂"
}

table Length | chars: Int {
  short      | 5
  exact      | 1000
  long       | 1001
}

type LineCount = Int where 0 <= it <= 110
data Burst { count: LineCount, glyph: Glyph, length: Length }

fn Burst.lines(self) -> List<Text> {
  List.filled_by(@count, index => "{index.zero_pad(3)} {@glyph.text.repeat(@length.chars - 4)}")
}

fn Burst.text(self) -> Text { @lines().map(line => "{line}\n").join("") }

fn Burst.printed(self) -> exec.ScriptStep { :stdout(@text()) }

fn expected_log(first: Burst, second: Burst) -> List<Text> {
  lines = first.lines() + second.lines()
  var log = List<Text>()
  for line in lines.first_items(100) {
    log.push("the checker said: \"{line.char_list().first_items(1000).map(c => "{c}").join("")}\"")
  }

  if lines.size > 100 { log.push("the rest of the checker's lines are left out") }
  log
}

test "from one check or undo to the next, just the first 100 lines are logged, and cut" (
  bursts: [Burst; 6],
) with scenarios {
  set_time_limit(120s)
  with_files("old.", "", () => {
    // Neither a cancel, nor an answer to another request, nor the right one starts the count again.
    steps: List<exec.ScriptStep> = [
      bursts[0].printed(),
      :read_until(`"cancel"`),
      bursts[1].printed(),
      :stdout(`{"id":1,"result":"ok"}` + "\n"),
      :read_until(`"undo"`),
      bursts[2].printed(),
      :stdout(`{"id":9,"result":"ok"}` + "\n"),
      bursts[3].printed(),
      :stdout(`{"id":2,"result":"ok"}` + "\n"),
      :read_until(`"new."`),
      bursts[4].printed(),
      :stdout(`{"id":3,"result":"ok"}` + "\n"),
      :sleep(1s),
      bursts[5].printed(),
      :read_to_end,
    ]
    Exec.register("prover", Script { steps })
    process = start_command("watch --checker prover a.v")
    expect_status(1s, ["state: checking"])
    write_file("a.v", "new.")
    _ = tasks.sleep(3s)
    expect shows(["state: complete"]) and not status_text().contains("restarts")
    log = process.stderr().lines().map(line => copy line)
    expect log.filter(line => line.contains("the checker"))
      == [0, 2, 4].flat_map(at => expected_log(bursts[at], bursts[at + 1]))
  })
}

test "the checker's warnings are all passed on as they are, and before word of its loss" (
  bursts: [Burst; 2],
  is_unfinished: Bool,
) with scenarios {
  set_time_limit(120s)
  (first, second) = (bursts[0].text(), bursts[1].text())
  with_files("one.", "", () => {
    last = if is_unfinished { "and th" } else { "" }
    steps: List<exec.ScriptStep> = [:stderr(first), :sleep(1s), :stderr(second + last)]
    Exec.register("prover", Script { steps, code: 3 })
    process = start_command("watch --checker prover a.v")
    _ = tasks.sleep(500ms)
    expect process.stderr() == first
    _ = tasks.sleep(1s)
    warnings = first + second + if is_unfinished { "and th\n" } else { "" }
    expect process.stderr() == warnings + "lost the checker: it exited with code 3\n"
  })
}
