// The stand-in checker's little language. Names can be defined only once, so a missed or a wrong
// undo soon shows as a rejected statement.
import scan

// What a statement asks of the stand-in, besides being accepted.
pub type Effect = nothing | think(Duration) | hang | crash

// `steps` has an item for each accepted statement, which is the name that it defined, if any.
pub type Theory { values: Map<Text, Int> = Map(), steps: List<Text?> = [] }

// A statement that's right, and that `Theory.push` can add.
pub data Step { definition: (Text, Int)? = none, effect: Effect = :nothing }

pub data Rejection { message: Text }

const digits = ascii_set("0123456789")
const name_bytes = ascii_set_where(byte => byte.is_letter() or byte.is_digit() or byte == '_')

pub fn Theory.new() -> Theory { Theory {} }

pub fn Theory.push(edit self, step: Step) {
  if step.definition is some((name, value)) { @values[name] = value }
  @steps.push(step.definition?.0)
}

// Returns false if there aren't that many statements.
pub fn Theory.undo(edit self, keep: Size) -> Bool {
  if keep > @steps.size { return false }
  for step in @steps.split_off(keep) {
    if step is some(name) { @values.swap_remove(name) }
  }

  true
}

pub fn Theory.check(self, statement: Str) -> Step {
  var input = scan.new(statement)
  @statement(edit input) catch e {
    match e {
      scan.ParseError(error) => fail Rejection { message: error.message }
      TooDeep(_) => fail Rejection { message: "it's nested too deeply" }
    }
  }
}

fn Theory.statement(self, edit input: scan.Scanner) -> Step {
  step = match input.eat_word(name_bytes) {
    "Let" => Step { definition: @definition(edit input) }
    "Claim" => {
      @comparison(edit input)
      Step {}
    }
    "Think" => {
      ms = @sum(edit input)
      if ms < 0 { fail input.error("a time can't be negative") }
      Step { effect: :think(Duration.from_ms(ms)) }
    }
    "Hang" => Step { effect: :hang }
    "Crash" => Step { effect: :crash }
    else => fail input.error("expected Let, Claim, Think, Hang or Crash")
  }

  input.expect_token(".")
  input.expect_end()
  step
}

fn Theory.definition(self, edit input: scan.Scanner) -> (Text, Int) {
  name = input.eat_word(name_bytes)
  if name.is_empty() or name[0].is_digit() { fail input.error("expected a name") }
  if @values.has(name) { fail input.error("{name} is already defined") }
  input.expect_token("=")
  (name, @sum(edit input))
}

fn Theory.comparison(self, edit input: scan.Scanner) {
  left = @sum(edit input)
  is_less = input.eat_token("<")
  if not is_less { input.expect_token("=") }
  right = @sum(edit input)
  if is_less and left >= right { fail input.error("{left} isn't less than {right}") }
  if not is_less and left != right { fail input.error("{left} isn't equal to {right}") }
}

fn Theory.sum(self, edit input: scan.Scanner) -> Int {
  max_depth 1000

  var total = @product(edit input)
  loop {
    is_plus = input.eat_token("+")
    if not is_plus and not input.eat_token("-") { return total }
    term = @product(edit input)
    next = if is_plus { total.checked_add(term) } else { total.checked_sub(term) }
    total = next else fail input.error("a number is too large")
  }
}

fn Theory.product(self, edit input: scan.Scanner) -> Int {
  var total = @factor(edit input)
  while input.eat_token("*") {
    total = total.checked_mul(@factor(edit input)) else fail input.error("a number is too large")
  }

  total
}

fn Theory.factor(self, edit input: scan.Scanner) -> Int {
  if input.eat_token("(") {
    value = @sum(edit input)
    input.expect_token(")")
    return value
  }

  number = input.eat_word(digits)
  if not number.is_empty() {
    return number.to_int() else fail input.error("a number is too large")
  }

  name = input.eat_word(name_bytes)
  if name.is_empty() { fail input.error("expected a number or a name") }
  @values.get(name) else fail input.error("{name} isn't defined")
}
