fn first_blocked_line(source: Str) -> Int? { File.parse("a.v", source).blocker?.first_line }

test "what's unfinished begins with its statement, wherever the flaw is" {
  expect first_blocked_line("one.\ntwo\n(* why") == 2
  expect first_blocked_line("one.\ntwo\n\"why") == 2
  expect first_blocked_line("one.\n(* closed *)\ntwo\nmore") == 3
  expect first_blocked_line("one.\n(* closed *)\n(* why\n(* nested") == 3
  expect first_blocked_line("one.\n") is none
  expect File.unavailable("a.v", "it's missing").blocker?.first_line == 1
}
