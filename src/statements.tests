fn texts(source: [u8]) -> List<Text> { split(source).statements.map(each => each.text) }

fn flaw_at(kind: FlawKind, line: Int, column: Int, inside: Position? = none) -> Flaw {
  Flaw { kind, at: Position { line, column }, inside }
}

test "a period ends a statement if a gap or the end of the file follows it" {
  expect texts("a. b.\nc.(* d. *)e.") == ["a.", "b.", "c.", "e."]
  expect texts("Nat.add 1.5 x.(f).") == ["Nat.add 1.5 x.(f)."]
  expect texts("sum 1 .. n. a.. .") == ["sum 1 .. n.", "a.. ."]
  expect split("") == Split {} and split(" (* only this. *)\n") == Split {}
}

test "comments and layout are left out" {
  expect texts("a  (* x (* y. *) \" *)\r\n\tb (* why *).") == ["a b."]
  expect texts("f ( (* first *) x (* then *), y (* last *)).") == ["f (x, y)."]
  expect texts("α(**)+(**)β ; γ.") == ["α+β; γ."]
  expect texts(concat([byte_order_mark, "a."])) == ["a."]
}

test "dropping a gap never joins two tokens" {
  expect texts("a(**)b. <(**)=. \"a\"(**)\"b\".") == ["a b.", "< =.", "\"a\" \"b\"."]
  expect texts("α(**)β. x(**)₁. é(**)x. x'(**)_y. n(**)1.")
    == ["α β.", "x ₁.", "é x.", "x' _y.", "n 1."]
  expect texts("Nat(**).add.") == ["Nat .add."]
  expect texts("( * ). ((**)*(**)).") == ["( * ).", "( * )."]
}

test "a string is kept exactly" {
  source = "say \"a.  (* b *)\n\"\" c\"."
  expect texts(source) == [source]
}

test "positions count lines and characters" {
  expect split("(* é *) ∀x.\n  b\n c.").statements.map(each => (each.start, each.end)) == [
    (Position { line: 1, column: 9 }, Position { line: 1, column: 11 }),
    (Position { line: 2, column: 3 }, Position { line: 3, column: 3 }),
  ]
}

test "a flaw ends the statements" {
  expect split("a.\nb (* (* *) c.").flaw == flaw_at(:open_comment, 2, 3, Position { line: 2 })
  expect split("a. (*)").flaw == flaw_at(:open_comment, 1, 4)
  expect split("a. b \"c.").flaw == flaw_at(:open_string, 1, 6, Position { column: 4 })
  expect split("a. b c").flaw == flaw_at(:no_period, 1, 4)
  expect texts("a. b c") == ["a."]
}

test "bytes that aren't UTF-8 only matter outside comments" {
  latin: [u8] = [0xE9]
  expect texts(concat(["a (* ", latin, " *)."])) == ["a."]
  expect split(concat(["a. b", latin, ". c."])).flaw == flaw_at(:not_utf8, 1, 4)
}

table Piece | text: Str {
  word      | "ab"
  open      | "("
  close     | ")"
  comma     | ","
  times     | " * "
  arrow     | "x->"
  quoted    | "x\"s. (* \"y"
  space     | " "
  line      | "\n"
  period    | "z. "
}

table Remark | text: Str {
  empty      | "(**)"
  prose      | "(* It's \"done. Really. *)"
  nested     | "(* a (* b. *)\n c *)"
}

test "a comment between two tokens changes no statement" (pieces: List<(Piece, Remark?)>) {
  var plain = "", remarked = ""
  for (piece, remark) in pieces {
    splits_word =
      plain.bytes.last() is some(last) and last.is_letter() and piece.text[0].is_letter()
    if remark is some(comment) and not splits_word { remarked += comment.text }
    plain += piece.text
    remarked += piece.text
  }

  expect texts("{remarked} end.") == texts("{plain} end.")
  expect split("{remarked} end.").flaw is none
}

table Symbol | text: Str {
  letter     | "a"
  open       | "("
  close      | ")"
  star       | "*"
  quote      | "\""
  period     | "."
  space      | " "
  comment    | "(**)"
}

test "a statement's text reads back as that one statement" (symbols: List<Symbol>) {
  for text in texts(symbols.map(symbol => symbol.text).join("") + " .") {
    expect texts(text) == [text]
  }
}

test "with no comments, only white space is ever dropped" (bytes: List<u8>) {
  source = concat(["a", bytes, " ."])
  if source.contains("(*") or split(source).flaw is not none { return }
  kept = texts(source).join("")
  expect kept.bytes.filter(byte => not byte.is_space())
    == source.filter(byte => not byte.is_space())
}

// An operand is a name, a number, a string or a parenthesis.
table Token     | text: Str   | is_operand: Bool {
  latin         | "ab"        | true
  primed        | "_x'"       | true
  greek         | "α"         | true
  subscripted   | "x₁"        | true
  chinese       | "定理"      | true
  hindi         | "का"        | true
  double_struck | "𝔸"         | true
  number        | "1.5"       | true
  string        | "\"[ s ]\"" | true
  open          | "("         | true
  close         | ")"         | true
  open_bracket  | "["         | false
  close_bracket | "]"         | false
  open_brace    | "\{"        | false
  close_brace   | "}"         | false
  semicolon     | ";"         | false
  comma         | ","         | false
  bar           | "|"         | false
  minus         | "-"         | false
  dots          | ".."        | false
  arrow         | "→"         | false
  for_all       | "∀"         | false
  negation      | "¬"         | false
  white_bracket | "⟧"         | false
  emoji         | "🙂"        | false
}

// The places that README.md lists for brackets, braces and semicolons.
fn is_listed(left: Token, right: Token) -> Bool {
  (left is :open_bracket | :open_brace and right.is_operand)
    or (left.is_operand and right is :close_bracket | :close_brace)
    or (left is :close_bracket | :close_brace | :string and right is :semicolon)
}

test "no gap counts in a listed place, and a space beside a bracket counts in any other" {
  for left in Token.all {
    for right in Token.all {
      joined = "({left.text}{right.text})."
      spaced = "({left.text} {right.text})."
      for gap in [" ", "\r\n\t", " (* why *)", "(* why *) ", "(* a *) (* (* b *) *)", "(**)"] {
        found = texts("({left.text}{gap}{right.text}).")
        if is_listed(left, right) {
          expect found == [joined]
        } else if gap != "(**)"
            and left is not :open
            and right is not :close | :comma | :semicolon {
          expect found == [spaced]
        }
      }
    }
  }
}

test "before a semicolon, a space counts after any other symbol of ASCII" {
  symbol = each("|", "-", "[", "\{", ";", "*")
  expect texts("a{symbol} ; b.") == ["a{symbol} ; b."]
}
