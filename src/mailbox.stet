// The folder through which `wait` asks the watcher. It's in the state folder, under a random name,
// and is locked for as long as the watcher will answer there.
//
// A waiter writes ID.question and keeps it locked, and the watcher writes ID.answer. Each is a line
// of JSON, which is whole once it has its line break.
//
// A socket would do, but package.stet would then have to let the program connect to anything.
import codec
import io
import json { Json }
import ./goal { Line, Verdict }
import ./places { Place }

// With no file, it's about the whole proof.
pub data Question is Json { file: Place? = none, line: Line? = none }

pub type Reply =
  | settled(Settled)
  | not_watched
  | unreadable  // The question is another user's, or from another version.

pub data Settled { verdict: Verdict, status: Text }
pub Reply is Json

pub type Mailbox { pub readonly name: Text, folder: io.Folder }

// It counts as abandoned once this is dropped.
pub type Letter { id: Text, file: io.File }

const prefix: Str = "waiters-"

fn new_id() -> Text { codec.hex(Random.bytes(8)) }
fn is_id(text: Str) -> Bool { text.size == 16 and codec.from_hex(text) is not none }

pub fn new_name() -> Text { prefix + new_id() }

// Every mailbox in the state folder, including any that a killed watcher left.
pub fn names_in(state: io.Folder) -> List<Text> {
  state.list_names().filter(name => name.strip_prefix(prefix) is some(id) and is_id(id))
}

pub fn Mailbox.open(state: io.Folder, name: Str) -> Mailbox {
  Mailbox { name, folder: state.subfolder(name) }
}

// The watcher's side.

// A waiter may hold the lock for a moment, in `is_served`.
pub fn Mailbox.lock(self) -> io.Lock { @folder.lock(100ms) }

// Whether it's still at its name in this folder.
pub fn Mailbox.is_in(self, state: io.Folder) -> Bool {
  (state.stat(@name) is some(there)
      and @folder.stat() is some(opened)
      and there.is_same_file(opened)) catch _ {
    false
  }
}

// Removes the mailbox, unless something else has been put in it.
pub fn remove(state: io.Folder, name: Str) {
  if state.stat(name)?.kind is not some(:folder) { return }
  mailbox = Mailbox.open(state, name)
  for id, _ in mailbox.letters() { mailbox.discard(id) }
  _ = state.remove_folder_if_empty(name, durable: false)
}

// Each id that has a file, and whether it has an answer.
fn Mailbox.letters(self) -> Map<Text, Bool> {
  // The watcher does this all the time, and unlike `list_names` it doesn't give up its turn.
  entries = match FileInfo.read_folder(@folder.handle) {
    :ok(listed) => listed
    :failed(reason) => fail @folder.error("", reason)
  }

  var found = Map<Text, Bool>()
  for entry in entries {
    name = entry.text()
    (id, some(kind)) = name.cut('.') else continue
    if not is_id(id) { continue }
    if kind == "answer" { found[id] = true }
    if kind == "question" and not found.has(id) { found[id] = false }
  }

  found
}

// The ids that still want an answer. This clears away what killed waiters have left.
pub fn Mailbox.unanswered(self) -> List<Text> {
  var ids = List<Text>()
  for id, is_answered in @letters() {
    if @is_abandoned(id) { @discard(id) } else if not is_answered { ids.push(id) }
  }

  ids
}

fn Mailbox.is_abandoned(self, id: Str) -> Bool {
  @folder.open("{id}.question").lock(0s, shared: true) catch e { return e.reason is :missing }
  true
}

// What can't be removed now is tried again by the next `unanswered` or `remove`.
fn Mailbox.discard(self, id: Str) {
  for kind in ["question", "answer"] {
    @folder.remove("{id}.{kind}", durable: false) catch _ {}
  }
}

// Returns none if it's yet to be written whole.
pub fn Mailbox.question(self, id: Str) -> Question? {
  json.decode<Question>(try @line_in("{id}.question"))
}

pub fn Mailbox.reply(self, id: Str, reply: Reply) {
  name = "{id}.answer"
  @folder.create_new(name, none).add("{json.encode(reply)}\n") catch e {
    @folder.remove(name, durable: false)
    fail e
  }
}

fn Mailbox.line_in(self, name: Str) -> Text? {
  bytes = @folder.read(name) catch io.Error { reason: :missing | :changed, .. } { return none }
  (try bytes.strip_suffix("\n")).utf8_lossy()
}

// The waiter's side.

// Whether a watcher will answer here, even if it's frozen for now.
pub fn Mailbox.is_served(self) -> Bool {
  _lock = @folder.lock(0s, shared: true) catch io.Error { reason: :busy, .. } { return true }
  false
}

// Returns none if the mailbox has been removed, or the watcher is clearing the question away since
// it saw it before it was locked.
pub fn Mailbox.post(self, question: Question) -> Letter? {
  id = new_id()
  {
    file = @folder.create_new("{id}.question", none)
    file.lock(0s)
    file.add("{json.encode(question)}\n")
    Letter { id, file }
  } catch e {
    @discard(id)
    if e.reason is :missing | :busy { return none }
    fail e
  }
}

pub fn Mailbox.has(self, letter: Letter) -> Bool { @folder.exists("{letter.id}.question") }

pub fn Mailbox.reply_to(self, letter: Letter) -> Reply? {
  json.decode<Reply>(try @line_in("{letter.id}.answer"))
}

pub fn Mailbox.withdraw(self, letter: Letter) { @discard(letter.id) }
