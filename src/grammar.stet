// What a file says, by the rules in README.md and NOTES.md. Only proofs use this: `split` is proved
// to agree with it, so it's kept apart from the scanner and shares only `needs_space` with it.
part of statements

// The text of each statement in a file. A flaw is a `none`, and nothing follows one.
pub spec fn reading(source: [u8]) -> [[u8]?] {
  read_on(if has_mark(source) { source[3..] } else { source }, [], :nothing)
}

// Whether it begins with a byte order mark.
pub spec fn has_mark(source: [u8]) -> Bool {
  source.size >= 3 and source[0] == 0xEF and source[1] == 0xBB and source[2] == 0xBF
}

// The same for the rest of a file, given the statement so far and the gap that has followed it.
spec fn read_on(rest: [u8], text: [u8], gap: Gap) -> [[u8]?] {
  decreases rest.size

  if rest.size == 0 {
    return if text.size == 0 { [] } else { [none] }
  }

  if rest[0].is_space() { return read_on(rest[1..], text, :blank) }
  if opens_comment(rest) {
    after = after_comment(rest[2..], 1) else return [none]
    return read_on(after, text, wider(gap, :comment))
  }

  size = piece_size(rest) else return [none]
  follows_period = text.size > 0 and text[text.size - 1] == '.'
  if rest[0] == '.' and starts_with_gap(rest[1..]) and not (follows_period and gap is :nothing) {
    whole = if follows_period { text + [' ', '.'] } else { text + ['.'] }
    return if is_utf8(whole) { [some(whole)] + read_on(rest[1..], [], :nothing) } else { [none] }
  }

  read_on(rest[size..], spaced(text, gap, first_of(rest)) + rest[..size], :nothing)
}

// The statement so far, with any space that the gap before its next character leaves.
spec fn spaced(text: [u8], gap: Gap, next: Char) -> [u8] {
  if text.size > 0 and needs_space(last_of(text), gap, next) { text + [' '] } else { text }
}

// The character that these bytes begin with.
pub spec fn first_of(bytes: [u8]) -> Char {
  if bytes.size == 0 or not utf8_whole(bytes, 0) { return replacement_char }
  Char.of(u32(utf8_point(bytes, 0))) else replacement_char
}

// The last character that begins in these bytes.
pub spec fn last_of(bytes: [u8]) -> Char {
  first_of(bytes[(bytes.find_last_where(byte => byte < 0x80 or byte >= 0xC0) else 0)..])
}

spec fn opens_comment(rest: [u8]) -> Bool { rest.size >= 2 and rest[0] == '(' and rest[1] == '*' }

// The end of the file counts as a gap.
spec fn starts_with_gap(rest: [u8]) -> Bool {
  rest.size == 0 or rest[0].is_space() or opens_comment(rest)
}

spec fn wider(a: Gap, b: Gap) -> Gap {
  if a is :nothing or b is :blank { b } else { a }
}

// What's left once `depth` open comments have been closed, or none if they never are.
spec fn after_comment(rest: [u8], depth: Int) -> [u8]? {
  decreases rest.size
  claim if result is some(after) { after.size <= rest.size }

  if depth <= 0 { return rest }
  if rest.size < 2 { return none }
  if opens_comment(rest) { return after_comment(rest[2..], depth + 1) }
  if rest[0] == '*' and rest[1] == ')' { return after_comment(rest[2..], depth - 1) }
  after_comment(rest[1..], depth)
}

// A piece of a statement is a whole string, or else one byte. It's none if the string isn't closed.
spec fn piece_size(rest: [u8]) -> Int? {
  claim if result is some(size) { 1 <= size <= rest.size }

  if rest.size == 0 { return none }
  if rest[0] != '"' { return 1 }
  (try rest[1..].find_where(byte => byte == '"')) + 2
}

// A split, in the form that `reading` gives.
pub spec fn Split.as_reading(self) -> [[u8]?] {
  found = texts_of(@statements)
  if @flaw is none { found } else { found + [none] }
}

pub spec fn texts_of(statements: [Statement]) -> [[u8]?] {
  statements.map(statement => some(statement.text.bytes))
}

proof fn first_gap_is_ignored(rest: [u8], gap: Gap) {
  claim read_on(rest, [], gap) == read_on(rest, [], :nothing)
}
