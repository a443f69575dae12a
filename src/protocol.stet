// The lines of JSON that the watcher and a checker exchange. README.md describes them.
import json { Json }
import ./session { Answer, Request, Judgment }

// What a checker reads. A cancel has no answer of its own.
pub type Message = check(Check) | undo(Undo) | cancel(Cancel)
pub data Check { id: Int, text: Text }
pub data Undo { id: Int, keep: Size }
pub data Cancel { id: Int }
pub Message is Json { tag = :member("op") }

data AnswerLine is Json { id: Int, result: Result, message: Text? = none }
type Result = ok | rejected | canceled

pub fn request_line(request: Request) -> Text {
  message: Message = match request.action {
    :check(text) => :check(Check { id: request.id, text })
    :undo(keep) => :undo(Undo { id: request.id, keep })
  }

  "{json.encode(message)}\n"
}

pub fn cancel_line(id: Int) -> Text { "{json.encode(Message.cancel(Cancel { id }))}\n" }

pub fn parse_message(line: [u8]) -> Message? { json.try_decode<Message>(try line.utf8()) }

pub fn answer_line(answer: Answer) -> Text {
  id = answer.id
  fields = match answer.judgment {
    :ok => AnswerLine { id, result: :ok }
    :rejected(message) => AnswerLine { id, result: :rejected, message }
    :canceled => AnswerLine { id, result: :canceled }
  }

  "{json.encode(fields)}\n"
}

// A message that was cut in the middle of a character mustn't hide its judgment.
pub fn parse_answer(line: [u8]) -> Answer? {
  fields = try json.try_decode<AnswerLine>(line.utf8_lossy())
  judgment: Judgment = match fields.result {
    :ok => :ok
    :rejected => :rejected(fields.message else "")
    :canceled => :canceled
  }

  Answer { id: fields.id, judgment }
}
