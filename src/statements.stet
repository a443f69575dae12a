// Splits a file into statements, in a form that leaves out comments and layout. Two statements are
// the same if their texts are equal, and that text is also what the checker gets.
part grammar, comments

// Both count from 1, and the column counts characters.
pub data Position { line: Int = 1, column: Int = 1 }

// `end` is the position of the closing period.
pub data Statement { text: Text, start: Position, end: Position }

pub table FlawKind | message: Str {
  open_comment     | "this comment isn't closed"
  open_string      | "this string isn't closed"
  no_period        | "this statement has no closing period"
  not_utf8         | "this statement isn't UTF-8"
}

pub data Flaw { kind: FlawKind, at: Position }

// If there's a flaw, these are the statements before it.
pub data Split { statements: List<Statement> = [], flaw: Flaw? = none }

pub fn split(source: [u8]) -> Split {
  claim result.as_reading() == reading(source)

  var scanner = Scanner { source: source.strip_prefix(byte_order_mark) else source }
  var statements = List<Statement>()
  loop {
    invariant texts_of(statements) + read_on(scanner.rest(), [], :nothing) == reading(source)

    next = scanner.next_statement() catch flaw { return Split { statements, flaw } }
    statements.push(next else return Split { statements })
  }
}

const byte_order_mark: [u8; 3] = [0xEF, 0xBB, 0xBF]

// What lies between two pieces of a statement. It's `blank` if any of it is white space.
type Gap = nothing | comment | blank

type Scanner { source: [u8], at: Size = 0, position: Position = Position {} }

spec fn Scanner.rest(self) -> [u8] {
  if @at <= @source.size { @source[@at..] } else { [] }
}

fn Scanner.next_statement(edit self) -> Statement? {
  spec whole = read_on((old self).rest(), [], :nothing)
  claim if fails { whole == [none] }
  claim if succeeds {
    match result {
      some(statement) => whole == [some(statement.text.bytes)] + read_on(@rest(), [], :nothing)
      none => whole.is_empty()
    }
  }

  first_gap = @skip_gap()
  proof first_gap_is_ignored(@rest(), first_gap)
  if @is_at_end() { return none }

  start = @position
  var text = List<u8>()
  loop {
    invariant read_on(@rest(), text, :nothing) == whole
    invariant not text.is_empty() or not starts_with_gap(@rest())

    gap = @skip_gap()
    if @is_at_end() { fail Flaw { kind: :no_period, at: start } }

    byte = @source[@at]
    position = @position
    from = @at
    if byte == '"' { @skip_string() } else { @advance(1) }

    // The last period of `..` ends nothing.
    follows_period = text.last() == '.'
    is_closing = byte == '.' and @is_at_gap() and not (follows_period and gap is :nothing)
    if text.last() is some(before) {
      if (if is_closing { follows_period } else { needs_space(before, gap, byte) }) {
        text.push(' ')
      }
    }

    text.extend(@source[from..@at])
    if is_closing {
      valid = text.into_text() else fail Flaw { kind: :not_utf8, at: start }
      return Statement { text: valid, start, end: position }
    }
  }
}

fn Scanner.skip_gap(edit self) -> Gap {
  claim every text: List<u8> {
    read_on((old self).rest(), text, :nothing)
      == if succeeds { read_on(@rest(), text, result) } else { [none] }
  }

  claim if succeeds { @is_at_end() or not starts_with_gap(@rest()) }
  claim if not starts_with_gap((old self).rest()) { succeeds and @rest() == (old self).rest() }

  var gap = Gap.nothing
  while not @is_at_end() {
    invariant every text: List<u8> {
      read_on((old self).rest(), text, :nothing) == read_on(@rest(), text, gap)
    }

    invariant starts_with_gap((old self).rest()) or @rest() == (old self).rest()

    if @source[@at].is_space() {
      @advance(1)
      gap = :blank
    } else if @sees("(*") {
      @skip_comment()
      if gap is :nothing { gap = :comment }
    } else {
      break
    }
  }

  gap
}

// A quote means nothing in a comment, so that prose can't swallow the statements after it.
fn Scanner.skip_comment(edit self) {
  proved require opens_comment(@rest())
  spec after = after_comment((old self).rest()[2..], 1)
  claim if succeeds { after == some(@rest()) } else { after is none }

  start = @position
  @advance(2)
  var depth = 1
  while depth > 0 {
    invariant after_comment(@rest(), depth) == after

    if @is_at_end() { fail Flaw { kind: :open_comment, at: start } }
    change = if @sees("(*") { 1 } else if @sees("*)") { -1 } else { 0 }
    depth += change
    @advance(if change == 0 { 1 } else { 2 })
  }
}

// A doubled quote needs no care, since it reads as two strings with no gap between them.
fn Scanner.skip_string(edit self) {
  size = @source[@at + 1..].find('"') else fail Flaw { kind: :open_string, at: @position }
  @advance(size + 2)
}

fn Scanner.advance(edit self, count: Int) {
  claim @at == old @at + count and @at <= @source.size and @source == old @source

  for byte in @source[@at..@at + count] {
    if byte == '\n' {
      @position = Position { line: @position.line + 1 }
    } else if (byte & 0xC0) != 0x80 {
      @position.column += 1
    }
  }

  @at += count
}

fn Scanner.is_at_end(self) -> Bool { @at >= @source.size }
fn Scanner.sees(self, text: [u8]) -> Bool { @source[@at..].starts_with(text) }
fn Scanner.is_at_gap(self) -> Bool { @is_at_end() or @source[@at].is_space() or @sees("(*") }

// Adding a comment mustn't change a statement's text, and dropping one mustn't join two tokens.
// People put a space beside a new comment, so that's dropped too where layout usually has none.
fn needs_space(before: u8, gap: Gap, after: u8) -> Bool {
  // No token is cut in two.
  claim if gap is :nothing { not result }

  // No two names or operators run together, and no mark of a comment appears.
  claim if gap is not :nothing and is_name_byte(before) and is_name_byte(after) { result }
  claim if gap is not :nothing and is_operator_byte(before) and is_operator_byte(after) { result }
  claim if gap is not :nothing and (before, after) is ('(', '*') | ('*', ')') { result }

  // A comment alone doesn't count between a name and an operator.
  claim if gap is :comment and is_name_byte(before) and is_operator_byte(after) { not result }
  claim if gap is :comment and is_operator_byte(before) and is_name_byte(after) { not result }

  // White space counts, except just inside a parenthesis and before a separator.
  claim if gap is :blank and before != '(' and after is not ')' | ',' | ';' { result }
  claim if (before == '(' and after != '*') or (after is ')' | ',' and before != '*') { not result }

  match gap {
    :nothing => false
    :comment => would_join(before, after)
    :blank => would_join(before, after) or not (before == '(' or after is ')' | ',' | ';')
  }
}

fn would_join(before: u8, after: u8) -> Bool {
  if (before, after) is ('(', '*') | ('*', ')') { return true }
  if before is '(' | ')' | ',' or after is '(' | ')' | ',' { return false }
  is_in_word(before) == is_in_word(after)
}

fn is_in_word(byte: u8) -> Bool {
  byte.is_letter() or byte.is_digit() or byte is '_' | '\'' | '.' or byte >= 0x80
}

// Names may be in any alphabet, and every byte of a character outside ASCII is over 127.
spec fn is_name_byte(byte: u8) -> Bool {
  byte is 'a'..='z' | 'A'..='Z' | '0'..='9' | '_' | '\'' or byte > 127
}

spec fn is_operator_byte(byte: u8) -> Bool {
  byte is '!' | '#'..='&' | '*' | '+' | '-' | '/' | ':'..='@' | '['..='^' | '`' | '{'..='~'
}
