import system { Disks, FakeDisk }

with Fs, Disk, Disks, FileInfo, FileControl = FakeDisk.new()

fn new_mailbox() -> Mailbox {
  name = new_name()
  state = io.Folder.open_or_create("state")
  state.make_folders(name)
  Mailbox.open(state, name)
}

fn Mailbox.posted(self) -> Letter { @post(Question {}) else panic("the mailbox is there") }

test "a question is open until it has its own answer" {
  mailbox = new_mailbox()
  first = mailbox.posted()
  second = mailbox.posted()
  expect mailbox.unanswered().sorted() == [first.id, second.id].sorted()
  expect mailbox.question(first.id) == Question {}

  reply = Reply.settled(Settled { verdict: :met, status: "state: complete\nchecked: 1 of 1\n" })
  mailbox.reply(first.id, reply)
  expect mailbox.unanswered() == [second.id]
  expect mailbox.reply_to(first) == reply and mailbox.reply_to(second) is none

  mailbox.withdraw(first)
  expect mailbox.folder.list_names() == ["{second.id}.question"]
}

test "a line that's half written isn't read" {
  mailbox = new_mailbox()
  letter = mailbox.posted()
  letter.file.resize(letter.file.size() - 1)
  mailbox.folder.save("{letter.id}.answer", json.encode(Reply.unreadable))
  expect mailbox.question(letter.id) is none and mailbox.reply_to(letter) is none
}

test "what a killed waiter left is cleared away" {
  mailbox = new_mailbox()
  letter = mailbox.posted()
  if each(false, true) { mailbox.reply(letter.id, :unreadable) }
  _ = take letter
  expect mailbox.unanswered().is_empty() and mailbox.folder.list_names().is_empty()
}

test "a mailbox is served for as long as it's locked" {
  mailbox = new_mailbox()
  seen = Mailbox.open(io.Folder.open_to_edit("state"), mailbox.name)
  expect not seen.is_served()
  lock = mailbox.lock()
  expect seen.is_served()
  _ = take lock
  expect not seen.is_served()
}

test "removing mailboxes removes nothing else" {
  state = io.Folder.open_or_create("state")
  plain = new_mailbox()
  _ = plain.posted()
  used = new_mailbox()
  mine = ["{used.name}/my.question", new_name(), "waiters-notes/{new_id()}.question"]
  state.make_folders("waiters-notes")
  for name in mine { state.save(name, "mine") }

  for name in names_in(state) { remove(state, name) }
  expect not state.exists(plain.name)
  for name in mine { expect state.read_text(name) == "mine" }
}
