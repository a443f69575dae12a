// The lines of JSON that the watcher and a checker exchange. README.md describes them.
import json { Json }
import ./session { Answer, Request, Verdict }

// What a checker reads. A cancel has no answer of its own.
pub type Message = check(Check) | undo(Undo) | cancel(Cancel)
pub data Check { id: Int, text: Text }
pub data Undo { id: Int, keep: Size }
pub data Cancel { id: Int }
pub Message is Json { tag = :member("op") }

data Reply is Json { id: Int, result: Result, message: Text? = none }
type Result = ok | rejected | canceled

pub fn request_line(request: Request) -> Text {
  message: Message = match request.action {
    :check(text) => :check(Check { id: request.id, text })
    :undo(keep) => :undo(Undo { id: request.id, keep })
  }

  "{json.encode(message)}\n"
}

pub fn cancel_line(id: Int) -> Text { "{json.encode(Message.cancel(Cancel { id }))}\n" }

pub fn parse_message(line: [u8]) -> Message? { json.try_decode<Message>(try line.utf8()) }

pub fn answer_line(answer: Answer) -> Text {
  id = answer.id
  reply = match answer.verdict {
    :ok => Reply { id, result: :ok }
    :rejected(message) => Reply { id, result: :rejected, message }
    :canceled => Reply { id, result: :canceled }
  }

  "{json.encode(reply)}\n"
}

// A message that was cut in the middle of a character mustn't hide its verdict.
pub fn parse_answer(line: [u8]) -> Answer? {
  reply = try json.try_decode<Reply>(line.utf8_lossy())
  verdict: Verdict = match reply.result {
    :ok => :ok
    :rejected => :rejected(reply.message else "")
    :canceled => :canceled
  }

  Answer { id: reply.id, verdict }
}
