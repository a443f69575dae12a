// Proves that comments and layout change no statement, and that nothing else is left out of one.
// The theorems are about `reading`, which is what `split` is proved to return.
part of statements

// What these bytes amount to, or none unless they're only white space and whole comments.
pub spec fn gap_of(bytes: [u8]) -> Gap? {
  decreases bytes.size
  claim (result == some(Gap.nothing)) == (bytes.size == 0)

  if bytes.size == 0 { return Gap.nothing }
  if bytes[0].is_space() { return wider(:blank, try gap_of(bytes[1..])) }
  if not opens_comment(bytes) { return none }
  wider(:comment, try gap_of(try after_comment(bytes[2..], 1)))
}

// Whether a file that begins with these bytes is then outside any comment or string.
pub spec fn ends_outside(bytes: [u8]) -> Bool {
  decreases bytes.size

  if bytes.size == 0 { return true }
  if opens_comment(bytes) {
    after = after_comment(bytes[2..], 1) else return false
    return ends_outside(after)
  }

  size = piece_size(bytes) else return false
  ends_outside(bytes[size..])
}

// A comment can be reworded anywhere. It can be added or removed beside white space or another
// comment, and white space can be changed for any other. At the end of a file, any gap will do.
pub spec fn are_alike(gap: [u8], new_gap: [u8], after: [u8]) -> Bool {
  gap_of(gap) is not none
    and gap_of(new_gap) is not none
    and (gap_of(gap) == gap_of(new_gap) or after.size == 0)
}

pub proof fn a_gap_can_be_rewritten(before: [u8], gap: [u8], new_gap: [u8], after: [u8]) {
  require ends_outside(before) and are_alike(gap, new_gap, after)

  claim reading(before + gap + after) == reading(before + new_gap + after)

  if gap.size > 0 or new_gap.size > 0 {
    if has_mark(before) {
      reads_alike(before[3..], gap, new_gap, after, [], :nothing)
    } else {
      reads_alike(before, gap, new_gap, after, [], :nothing)
    }
  }
}

// Whether these bytes are one whole string or one character, which doesn't open a comment.
pub spec fn is_one_token(bytes: [u8]) -> Bool {
  bytes.size > 0
    and if bytes[0] == '"' {
      piece_size(bytes) == some(bytes.size)
    } else {
      utf8_whole(bytes, 0) and utf8_width(bytes[0]) == bytes.size
    }
}

// In a listed place, any white space and comments can be added where there were none.
pub proof fn a_gap_can_be_added(before: [u8], left: [u8], gap: [u8], after: [u8]) {
  require ends_outside(before) and is_one_token(left) and not has_mark(left)
  require gap_of(gap) is not none and not starts_with_gap(after)
  require is_listed_place(last_of(left), first_of(after))

  claim reading(before + left + gap + after) == reading(before + left + after)

  if has_mark(before) {
    added_gap_is_ignored(before[3..], left, gap, after, [], :nothing)
  } else {
    added_gap_is_ignored(before, left, gap, after, [], :nothing)
  }
}

// The top of a file needs no white space for a comment to go beside. Nor does a byte order mark.
pub proof fn a_gap_can_begin_a_file(gap: [u8], source: [u8]) {
  require gap_of(gap) is not none

  claim if not has_mark(source) { reading(gap + source) == reading(source) }
  claim reading([0xEF, 0xBB, 0xBF] + gap + source) == reading([0xEF, 0xBB, 0xBF] + source)

  gap_is_skipped(gap, source, [], :nothing)
  if gap_of(gap) is some(kind) { first_gap_is_ignored(source, kind) }
}

pub spec fn without_comments(rest: [u8]) -> [u8] {
  decreases rest.size

  if opens_comment(rest) {
    after = after_comment(rest[2..], 1) else return []
    return without_comments(after)
  }

  size = piece_size(rest) else return []
  rest[..size] + without_comments(rest[size..])
}

pub spec fn without_space(bytes: [u8]) -> [u8] { bytes.filter(byte => not byte.is_space()) }

// No real edit can hide from the checker: between them, the statements of a finished file have
// every byte of it that isn't white space or in a comment, in order, and no other.
pub proof fn nothing_else_is_left_out(source: [u8]) {
  require not reading(source).has(none)

  claim without_space(reading(source).flat_map(text => text else []))
    == without_space(without_comments(if has_mark(source) { source[3..] } else { source }))

  rest_is_kept(if has_mark(source) { source[3..] } else { source }, [], :nothing)
}

// So that the theorems aren't about nothing: prose in comment marks is a gap.
pub proof fn prose_is_a_comment(prose: [u8]) {
  require not prose.has('*') and not prose.has('(')

  claim gap_of(['(', '*'] + prose + ['*', ')']) == some(Gap.comment)

  prose_is_skipped(prose)
}

// And a comment can follow any text that has no quote or comment in it.
pub proof fn plain_text_ends_outside(bytes: [u8]) {
  require not bytes.has('"') and not bytes.has('*')
  decreases bytes.size

  claim ends_outside(bytes)

  if bytes.size > 0 { plain_text_ends_outside(bytes[1..]) }
}

// And there are places to add one, such as the end of `[a; b]`.
pub proof fn a_gap_can_end_a_list(before: [u8], gap: [u8], after: [u8]) {
  require ends_outside(before) and gap_of(gap) is not none

  claim reading(before + ['b'] + gap + ([']'] + after)) == reading(before + ['b'] + ([']'] + after))

  a_gap_can_be_added(before, ['b'], gap, [']'] + after)
}

proof fn rest_is_kept(rest: [u8], text: [u8], gap: Gap) {
  require not read_on(rest, text, gap).has(none)
  decreases rest.size

  claim without_space(read_on(rest, text, gap).flat_map(each => each else []))
    == without_space(text) + without_space(without_comments(rest))

  if rest.size > 0 {
    if rest[0].is_space() {
      rest_is_kept(rest[1..], text, :blank)
    } else if opens_comment(rest) {
      if after_comment(rest[2..], 1) is some(after) {
        rest_is_kept(after, text, wider(gap, :comment))
      }
    } else if piece_size(rest) is some(size) {
      follows_period = text.size > 0 and text[text.size - 1] == '.'
      if rest[0] == '.'
          and starts_with_gap(rest[1..])
          and not (follows_period and gap is :nothing) {
        rest_is_kept(rest[1..], [], :nothing)
      } else {
        rest_is_kept(rest[size..], spaced(text, gap, first_of(rest)) + rest[..size], :nothing)
      }
    }
  }
}

proof fn prose_is_skipped(prose: [u8]) {
  require not prose.has('*') and not prose.has('(')
  decreases prose.size

  claim after_comment(prose + ['*', ')'], 1) is some(after) and after.size == 0

  if prose.size > 0 { prose_is_skipped(prose[1..]) }
}

proof fn reads_alike(before: [u8], gap: [u8], new_gap: [u8], after: [u8], text: [u8], so_far: Gap) {
  require ends_outside(before) and are_alike(gap, new_gap, after)
  require gap.size > 0 or new_gap.size > 0
  decreases before.size

  claim read_on(before + (gap + after), text, so_far)
    == read_on(before + (new_gap + after), text, so_far)

  prove starts_with_gap(gap + after) and starts_with_gap(new_gap + after)

  if before.size == 0 {
    gap_is_skipped(gap, after, text, so_far)
    gap_is_skipped(new_gap, after, text, so_far)
  } else if before[0].is_space() {
    reads_alike(before[1..], gap, new_gap, after, text, :blank)
  } else if opens_comment(before) {
    comment_ends_alike(before[2..], 1, gap + after)
    comment_ends_alike(before[2..], 1, new_gap + after)
    if after_comment(before[2..], 1) is some(rest) {
      reads_alike(rest, gap, new_gap, after, text, wider(so_far, :comment))
    }
  } else if piece_size(before) is some(size) {
    piece_ends_alike(before, gap + after)
    piece_ends_alike(before, new_gap + after)
    reads_alike(before[size..], gap, new_gap, after, [], :nothing)
    reads_alike(
      before[size..],
      gap,
      new_gap,
      after,
      spaced(text, so_far, first_of(before)) + before[..size],
      :nothing,
    )
  }
}

proof fn added_gap_is_ignored(
  before: [u8],
  left: [u8],
  gap: [u8],
  after: [u8],
  text: [u8],
  so_far: Gap,
) {
  require ends_outside(before) and is_one_token(left)
  require gap_of(gap) is not none and not starts_with_gap(after)
  require is_listed_place(last_of(left), first_of(after))
  decreases before.size

  claim read_on(before + (left + (gap + after)), text, so_far)
    == read_on(before + (left + after), text, so_far)

  gapped = left + (gap + after)
  plain = left + after
  prove not starts_with_gap(gapped) and not starts_with_gap(plain)
  if before.size == 0 {
    so_far_text = spaced(text, so_far, first_of(left))
    token_is_read(left, gap + after, text, so_far)
    token_is_read(left, after, text, so_far)
    gap_is_skipped(gap, after, so_far_text + left, :nothing)
    token_is_last(so_far_text, left)
  } else if before[0].is_space() {
    added_gap_is_ignored(before[1..], left, gap, after, text, :blank)
  } else if opens_comment(before) {
    comment_ends_alike(before[2..], 1, gapped)
    comment_ends_alike(before[2..], 1, plain)
    if after_comment(before[2..], 1) is some(rest) {
      added_gap_is_ignored(rest, left, gap, after, text, wider(so_far, :comment))
    }
  } else if piece_size(before) is some(size) {
    piece_ends_alike(before, gapped)
    piece_ends_alike(before, plain)
    prove first_of(before + gapped) == first_of(before)
      and first_of(before + plain) == first_of(before)
    added_gap_is_ignored(before[size..], left, gap, after, [], :nothing)
    longer = spaced(text, so_far, first_of(before)) + before[..size]
    added_gap_is_ignored(before[size..], left, gap, after, longer, :nothing)
  }
}

proof fn token_is_read(token: [u8], rest: [u8], text: [u8], gap: Gap) {
  require is_one_token(token) and token[0] != '.' and not starts_with_gap(token + rest)

  claim read_on(token + rest, text, gap)
    == read_on(rest, spaced(text, gap, first_of(token)) + token, :nothing)

  prove first_of(token + rest) == first_of(token)

  if token[0] != '"' {
    rest_of_char_is_read(token[1..], rest, spaced(text, gap, first_of(token)) + token[..1])
  }
}

proof fn rest_of_char_is_read(bytes: [u8], rest: [u8], text: [u8]) {
  require every byte in bytes { byte >= 0x80 }
  decreases bytes.size

  claim read_on(bytes + rest, text, :nothing) == read_on(rest, text + bytes, :nothing)

  if bytes.size > 0 { rest_of_char_is_read(bytes[1..], rest, text + bytes[..1]) }
}

proof fn token_is_last(text: [u8], token: [u8]) {
  require is_one_token(token)

  claim last_of(text + token) == last_of(token)
}

proof fn piece_ends_alike(bytes: [u8], more: [u8]) {
  require piece_size(bytes) is not none

  claim piece_size(bytes + more) == piece_size(bytes)
}

proof fn comment_ends_alike(bytes: [u8], depth: Int, more: [u8]) {
  require after_comment(bytes, depth) is not none
  decreases bytes.size

  claim if after_comment(bytes, depth) is some(after) {
    after_comment(bytes + more, depth) == some(after + more)
  }

  if depth > 0 {
    if opens_comment(bytes) {
      comment_ends_alike(bytes[2..], depth + 1, more)
    } else if bytes[0] == '*' and bytes[1] == ')' {
      comment_ends_alike(bytes[2..], depth - 1, more)
    } else {
      comment_ends_alike(bytes[1..], depth, more)
    }
  }
}

proof fn gap_is_skipped(gap: [u8], after: [u8], text: [u8], so_far: Gap) {
  require gap_of(gap) is not none
  decreases gap.size

  claim if gap_of(gap) is some(kind) {
    read_on(gap + after, text, so_far) == read_on(after, text, wider(so_far, kind))
  }

  if gap.size > 0 {
    if gap[0].is_space() {
      gap_is_skipped(gap[1..], after, text, :blank)
    } else if after_comment(gap[2..], 1) is some(rest) {
      comment_ends_alike(gap[2..], 1, after)
      gap_is_skipped(rest, after, text, wider(so_far, :comment))
    }
  }
}
