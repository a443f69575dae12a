fn with_x() -> Theory {
  var theory = Theory.new()
  theory.push(theory.check("Let x = 2 + 3 * (4 - 3)."))
  theory
}

fn complaint(statement: Str) -> Text? {
  _ = with_x().check(statement) catch e { return e.message }
  none
}

test "true claims are accepted, and anything else says what's wrong" {
  expect complaint(each("Claim x * x = 25.", "Claim 9 - x - 1 < 4.", "Let y = x.")) is none
  expect complaint("Claim x = 6.") == "5 isn't equal to 6"
  expect complaint("Claim x < 5.") == "5 isn't less than 5"
  expect complaint("Claim y = 1.") == "y isn't defined"
  expect complaint("Let x = 1.") == "x is already defined"
  expect complaint("Claim 9223372036854775807 + 1 = 0.") == "a number is too large"
  expect complaint("Claim {"(".repeat(5000)}.") == "it's nested too deeply"
  expect complaint(each("", "Qed.", "Claim 1 = 1", "Hang now.", "Think 0 - 1.")) is not none
}

test "an undo forgets definitions" {
  var theory = with_x()
  expect not theory.undo(2) and theory.undo(1) and theory.values.has("x")
  expect theory.undo(0) and theory.values.is_empty()
}

test "no statement makes it panic" (rest: Text) {
  _ = complaint(each("Let ", "Claim ", "Think ") + rest)
}
