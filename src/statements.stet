// Splits a file into statements, in a form that leaves out comments and layout. Two statements are
// the same if their texts are equal, and that text is also what the checker gets.
part grammar, comments

import unicode

// Both count from 1, and the column counts characters.
pub data Position { line: Int = 1, column: Int = 1 }

// `end` is the position of the closing period.
pub data Statement { text: Text, start: Position, end: Position }

pub table FlawKind | message: Str {
  open_comment     | "this comment isn't closed"
  open_string      | "this string isn't closed"
  no_period        | "this statement has no closing period"
  not_utf8         | "this statement isn't UTF-8"
}

// A comment or a string that's left open may be `inside` a statement, which starts there.
pub data Flaw { kind: FlawKind, at: Position, inside: Position? = none }

// If there's a flaw, these are the statements before it.
pub data Split { statements: List<Statement> = [], flaw: Flaw? = none }

pub fn split(source: [u8]) -> Split {
  claim result.as_reading() == reading(source)

  var scanner = Scanner { source: source.strip_prefix(byte_order_mark) else source }
  var statements = List<Statement>()
  loop {
    invariant texts_of(statements) + read_on(scanner.rest(), [], :nothing) == reading(source)

    next = scanner.next_statement() catch flaw { return Split { statements, flaw } }
    statements.push(next else return Split { statements })
  }
}

const byte_order_mark: [u8; 3] = [0xEF, 0xBB, 0xBF]

// What lies between two pieces of a statement. It's `blank` if any of it is white space.
type Gap = nothing | comment | blank

type Scanner { source: [u8], at: Size = 0, position: Position = Position {} }

spec fn Scanner.rest(self) -> [u8] {
  if @at <= @source.size { @source[@at..] } else { [] }
}

fn Scanner.next_statement(edit self) -> Statement? {
  spec whole = read_on((old self).rest(), [], :nothing)
  claim if fails { whole == [none] }
  claim if succeeds {
    match result {
      some(statement) => whole == [some(statement.text.bytes)] + read_on(@rest(), [], :nothing)
      none => whole.is_empty()
    }
  }

  first_gap = @skip_gap()
  proof first_gap_is_ignored(@rest(), first_gap)
  if @is_at_end() { return none }

  start = @position
  var text = List<u8>()
  loop {
    invariant read_on(@rest(), text, :nothing) == whole
    invariant not text.is_empty() or not starts_with_gap(@rest())

    gap = @skip_gap() catch flaw { fail Flaw { ..flaw, inside: start } }
    if @is_at_end() { fail Flaw { kind: :no_period, at: start } }

    byte = @source[@at]
    position = @position
    from = @at
    if byte == '"' { @skip_string(start) } else { @advance(1) }

    // The last period of `..` ends nothing.
    follows_period = text.last() == '.'
    is_closing = byte == '.' and @is_at_gap() and not (follows_period and gap is :nothing)
    if gap is not :nothing and not text.is_empty() {
      before = last_char(text)
      after = char_at(@source, from)
      if (if is_closing { follows_period } else { needs_space(before, gap, after) }) {
        text.push(' ')
      }
    }

    text.extend(@source[from..@at])
    if is_closing {
      valid = text.into_text() else fail Flaw { kind: :not_utf8, at: start }
      return Statement { text: valid, start, end: position }
    }
  }
}

fn Scanner.skip_gap(edit self) -> Gap {
  claim every text: List<u8> {
    read_on((old self).rest(), text, :nothing)
      == if succeeds { read_on(@rest(), text, result) } else { [none] }
  }

  claim if succeeds { @is_at_end() or not starts_with_gap(@rest()) }
  claim if not starts_with_gap((old self).rest()) { succeeds and @rest() == (old self).rest() }

  var gap = Gap.nothing
  while not @is_at_end() {
    invariant every text: List<u8> {
      read_on((old self).rest(), text, :nothing) == read_on(@rest(), text, gap)
    }

    invariant starts_with_gap((old self).rest()) or @rest() == (old self).rest()

    if @source[@at].is_space() {
      @advance(1)
      gap = :blank
    } else if @sees("(*") {
      @skip_comment()
      if gap is :nothing { gap = :comment }
    } else {
      break
    }
  }

  gap
}

// A quote means nothing in a comment, so that prose can't swallow the statements after it.
fn Scanner.skip_comment(edit self) {
  proved require opens_comment(@rest())
  spec after = after_comment((old self).rest()[2..], 1)
  claim if succeeds { after == some(@rest()) } else { after is none }

  start = @position
  @advance(2)
  var depth = 1
  while depth > 0 {
    invariant after_comment(@rest(), depth) == after

    if @is_at_end() { fail Flaw { kind: :open_comment, at: start } }
    change = if @sees("(*") { 1 } else if @sees("*)") { -1 } else { 0 }
    depth += change
    @advance(if change == 0 { 1 } else { 2 })
  }
}

// A doubled quote needs no care, since it reads as two strings with no gap between them.
fn Scanner.skip_string(edit self, inside: Position) {
  size = @source[@at + 1..].find('"') else fail Flaw { kind: :open_string, at: @position, inside }
  @advance(size + 2)
}

fn Scanner.advance(edit self, count: Int) {
  claim @at == old @at + count and @at <= @source.size and @source == old @source

  for byte in @source[@at..@at + count] {
    if byte == '\n' {
      @position = Position { line: @position.line + 1 }
    } else if begins_char(byte) {
      @position.column += 1
    }
  }

  @at += count
}

fn Scanner.is_at_end(self) -> Bool { @at >= @source.size }
fn Scanner.sees(self, text: [u8]) -> Bool { @source[@at..].starts_with(text) }
fn Scanner.is_at_gap(self) -> Bool { @is_at_end() or @source[@at].is_space() or @sees("(*") }

// This stands for bytes that aren't UTF-8, whose statement is never sent.
const replacement_char: Char = '\u{FFFD}'

fn char_at(bytes: [u8], at: Size) -> Char {
  claim if at <= bytes.size { result == first_of(bytes[at..]) }

  if bytes.decode_char(at) is some((char, _)) { char } else { replacement_char }
}

fn last_char(bytes: [u8]) -> Char {
  claim result == last_of(bytes)

  char_at(bytes, bytes.find_last_where(byte => begins_char(byte)) else 0)
}

fn begins_char(byte: u8) -> Bool { (byte & 0xC0) != 0x80 }

// Adding a comment mustn't change a statement's text, and dropping one mustn't join two tokens.
// People put a space beside a new comment, so that's dropped too where layout usually has none.
fn needs_space(before: Char, gap: Gap, after: Char) -> Bool {
  // No token is cut in two.
  claim if gap is :nothing { not result }

  // Nothing counts between a bracket and its operand, or between two tactics.
  claim if is_listed_place(before, after) { not result }

  // No two names or operators run together, and no mark of a comment appears.
  claim if gap is not :nothing and may_be_name(before) and may_be_name(after) { result }
  claim if gap is not :nothing and is_operator(before) and is_operator(after) {
    result or (before is ']' | '}' and after == ';')
  }

  claim if gap is not :nothing and (before, after) is ('(', '*') | ('*', ')') { result }

  // A comment alone doesn't count between a name and an operator.
  claim if gap is :comment and may_be_name(before) and is_operator(after) { not result }
  claim if gap is :comment and is_operator(before) and may_be_name(after) { not result }

  // White space counts, except in those places, just inside a parenthesis and before a separator.
  claim if gap is :blank and before != '(' and after is not ')' | ',' | ';' {
    result == not is_listed_place(before, after)
  }

  claim if (before == '(' and after != '*') or (after is ')' | ',' and before != '*') { not result }

  if before is '[' | '{' and is_operand(after) { return false }
  if after is ']' | '}' and is_operand(before) { return false }
  if after == ';' and before is ']' | '}' | '"' { return false }
  match gap {
    :nothing => false
    :comment => would_join(before, after)
    :blank => would_join(before, after) or not (before == '(' or after is ')' | ',' | ';')
  }
}

// Whether it's part of a name, a number or a string, or is a parenthesis.
fn is_operand(char: Char) -> Bool {
  if char >= '\u{80}' { return is_in_alphabet(char) }
  char is 'a'..='z' | 'A'..='Z' | '0'..='9' | '_' | '\'' | '"' | '(' | ')'
}

// A name may end in an accent or a subscript. Symbols such as `→` and `∀` are in no alphabet.
fn is_in_alphabet(char: Char) -> Bool { unicode.category(char).label[0] is 'L' | 'M' | 'N' }

fn would_join(before: Char, after: Char) -> Bool {
  if (before, after) is ('(', '*') | ('*', ')') { return true }
  if before is '(' | ')' | ',' or after is '(' | ')' | ',' { return false }
  is_in_word(before) == is_in_word(after)
}

fn is_in_word(char: Char) -> Bool {
  char is 'a'..='z' | 'A'..='Z' | '0'..='9' | '_' | '\'' | '.' or char >= '\u{80}'
}

// The places at brackets, braces and semicolons where README.md says that no gap counts.
pub spec fn is_listed_place(before: Char, after: Char) -> Bool {
  match (before, after) {
    ('[' | '{', '"' | '(' | ')') | ('"' | '(' | ')', ']' | '}') | (']' | '}' | '"', ';') => true
    ('[' | '{', other) | (other, ']' | '}') => is_name(other)
    else => false
  }
}

spec fn is_name(char: Char) -> Bool {
  may_be_name(char) and (char <= '\u{7F}' or is_in_alphabet(char))
}

// Names may be in any alphabet, so this takes in all that's outside ASCII.
spec fn may_be_name(char: Char) -> Bool {
  char is 'a'..='z' | 'A'..='Z' | '0'..='9' | '_' | '\'' or char > '\u{7F}'
}

spec fn is_operator(char: Char) -> Bool {
  char is '!' | '#'..='&' | '*' | '+' | '-' | '/' | ':'..='@' | '['..='^' | '`' | '{'..='~'
}
