fn at(time: Duration) -> MonotonicTime { MonotonicTime.distant_past() + time }

fn files_of(first: Str, second: Str) -> List<File> {
  [File.parse("a.v", first), File.parse("b.v", second)]
}

// A delay of 2 s that has run for 1 s when the files come to be `saved`.
fn delay_after(saved: [File]) -> RewindDelay {
  var delay = RewindDelay.new(2s, 2)
  delay.note(files_of("one. two.", "three."), at(0s))
  delay.note(saved, at(1s))
  delay
}

test "changing, adding or removing a statement in any file starts the time again" {
  (first, second) = each(
    ("won. two.", "three."),
    ("one. two.", "three. four."),
    ("one. two.", ""),
    ("one.", "two. three."),
    ("one. two. (* to do", "tree."),
    ("one. (* two.", "three."),
  )
  delay = delay_after(files_of(first, second))
  expect delay.is_running(at(2999ms)) and not delay.is_running(at(3s))
}

test "a save that changes no statement leaves the time running" {
  first = each("one. two.", "(* Title *)\none.\ntwo.", "one. two. (* to do", "one. two. thr")
  expect delay_after(files_of(first, "three.")).ends_at == at(2s)
}

test "a slow save counts once it's over, and only if it changed a statement" {
  (second, end) = each(("three. (* why *)", 2s), ("tree.", 7s))
  var delay = delay_after([File.parse("a.v", "one. two."), File.being_written("b.v")])
  expect delay.ends_at == at(2s)
  delay.note(files_of("one. two.", second), at(5s))
  expect delay.ends_at == at(end)
}

test "a file that goes missing has had its statements removed" {
  files = [File.parse("a.v", "one. two."), File.unavailable("b.v", "it's missing")]
  expect delay_after(files).ends_at == at(3s)
}

test "a delay of 0 never runs, and the longest doesn't overflow" {
  (duration, is_running) = each((0s, false), (forever, true))
  var delay = RewindDelay.new(duration, 2)
  now = Clock.monotonic()
  delay.note(files_of("one.", ""), now)
  expect delay.is_running(now) == is_running and delay.is_running(now + 9000h) == is_running
}
