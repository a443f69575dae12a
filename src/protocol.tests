test "requests are written as README.md shows them" {
  expect request_line(Request { id: 1, action: :check("a \"b\nc\".") })
    == `{"op":"check","id":1,"text":"a \"b\nc\"."}` + "\n"
  expect request_line(Request { id: 2, action: :undo(0) }) == `{"op":"undo","id":2,"keep":0}` + "\n"
  expect cancel_line(3) == `{"op":"cancel","id":3}` + "\n"
}

test "an answer needs an id and a known result" {
  expect parse_answer(`{"result": "ok", "id": 4, "ms": 3}`) == Answer { id: 4, judgment: :ok }
  expect parse_answer(`{"id":4,"result":"rejected"}`) == Answer { id: 4, judgment: :rejected("") }
  expect parse_answer(each("", "ok", `{"id":4}`, `{"result":"ok"}`, `{"id":4,"result":"OK"}`))
    is none
}

test "any statement reaches the checker unchanged, on one line" (id: Int, text: Text) {
  line = request_line(Request { id, action: :check(text) })
  expect line.count("\n") == 1 and parse_message(line) == :check(Check { id, text })
}

test "any answer reads back" (answer: Answer) { expect parse_answer(answer_line(answer)) == answer }
