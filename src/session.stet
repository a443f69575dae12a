// Decides what to ask the checker next, and what its answers mean. It does no input or output.
//
// The checker is a stack of statements. It's asked one thing at a time, and only a request that's
// about to be sent changes what the session expects it to hold.

pub type Action =
  | check(Text)       // Push this statement, if it's right.
  | undo(keep: Size)  // Pop all but the first `keep` statements.

pub data Request { id: Int, action: Action }

pub type Verdict = ok | rejected(message: Text) | canceled
pub data Answer { id: Int, verdict: Verdict }

// `stale` is an answer to no open request, or about text that has been replaced. `nonsense` is one
// that the protocol rules out, after which nobody knows what the checker holds.
pub type Outcome = taken | stale | nonsense

pub type Trouble = rejected(message: Text)
pub data Obstacle { text: Text, trouble: Trouble }

pub data Pending { request: Request, is_canceled: Bool = false }

pub type Session {
  // The statements of all the files, in order.
  pub readonly statements: List<Text> = [],
  // What the checker has accepted, each on top of those before it.
  pub readonly accepted: List<Text> = [],
  // The frontier: how many statements are marked checked.
  pub readonly checked: Size = 0,
  pub readonly pending: Pending? = none,
  // A statement that failed on top of exactly `accepted`.
  pub readonly obstacle: Obstacle? = none,
  pub readonly last_id: Int = 0,
}
  // A statement is marked checked only if it and all before it match what the checker accepted.
  claim @checked <= @statements.size and @checked <= @accepted.size
  claim every i in 0..@checked { @statements[i] == @accepted[i] }
  // The frontier is never further back than it has to be.
  claim if @checked < @statements.size and @checked < @accepted.size {
    @statements[@checked] != @accepted[@checked]
  }
  claim if @pending is some(open) { open.request.id == @last_id and @obstacle is none }

pub fn Session.new() -> Session {
  claim result.accepted.is_empty()

  Session {}
}

// Takes the statements of the files as they are now.
pub fn Session.load(edit self, take statements: List<Text>) {
  claim identical(self, Session { ..old self, statements: old statements, checked: @checked })

  // A save that changes no statement changes nothing at all.
  claim if old statements == old @statements { identical(self, old self) }

  @checked = common_prefix(statements, @accepted)
  @statements = statements
}

fn common_prefix(a: [Text], b: [Text]) -> Size {
  claim result <= a.size and result <= b.size
  claim every i in 0..result { a[i] == b[i] }
  claim if result < a.size and result < b.size { a[result] != b[result] }

  var count = 0
  while count < a.size and count < b.size and a[count] == b[count] { count += 1 }
  count
}

// Why the first unchecked statement can't be checked, if that's known.
pub fn Session.trouble(self) -> Trouble? {
  obstacle = try @obstacle
  if not @is_next(obstacle.text) { return none }
  obstacle.trouble
}

// Whether the files have this statement straight after all that the checker holds.
pub fn Session.is_next(self, text: Str) -> Bool {
  @checked == @accepted.size and @checked < @statements.size and @statements[@checked] == text
}

// Returns the request to send now. Nothing is undone until there's a different statement to put in
// its place, so a file that's missing or unfinished for a while loses no work.
pub fn Session.next_request(edit self) -> Request? {
  claim @statements == old @statements and @checked == old @checked
  claim (result is none)
    == (old @pending is not none
      or @checked == @statements.size
      or (old self).trouble() is not none)
  claim match result {
    none => identical(self, old self)
    some(request) => @pending == Pending { request }
      and request.id > old @last_id
      and match request.action {
        :check(text) => @accepted == old @accepted and @is_next(text)
        // The first statement to be undone really changed, and none before it did.
        :undo(keep) => keep < @statements.size
          and keep < old @accepted.size
          and @statements[keep] != (old @accepted)[keep]
          and @accepted == (old @accepted)[..keep]
          and @checked == keep
      }
  }

  if @pending is not none or @checked == @statements.size or @trouble() is not none { return none }

  var action = Action.check(@statements[@checked])
  if @accepted.size > @checked {
    action = :undo(@checked)
    @accepted.truncate(@checked)
  }

  @obstacle = none
  @last_id += 1
  request = Request { id: @last_id, action }
  @pending = Pending { request }
  request
}

// Returns the id of a check that an edit has made pointless, once.
pub fn Session.next_cancel(edit self) -> Int? {
  claim identical(self, Session { ..old self, pending: @pending })
  claim @pending?.request == old @pending?.request

  edit open = @pending else return none
  :check(text) = open.request.action else return none
  if open.is_canceled or @checked == @statements.size { return none }
  if @checked == @accepted.size and @statements[@checked] == text { return none }
  open.is_canceled = true
  open.request.id
}

// The statement that an answer is about, if it answers an open check.
pub spec fn Session.subject_of(self, answer: Answer) -> Text? {
  open = try @pending
  :check(text) = open.request.action else return none
  if open.request.id == answer.id { text } else { none }
}

pub fn Session.receive(edit self, answer: Answer) -> Outcome {
  claim @statements == old @statements

  // Only an `ok` to the open check adds to what's accepted, and it adds the text that was sent.
  claim if answer.verdict is :ok and (old self).subject_of(answer) is some(text) {
    @accepted == old @accepted + [text]
  } else {
    @accepted == old @accepted
  }

  // An answer about anything but the statement that's now next neither marks nor blames.
  claim if (old self).subject_of(answer) is some(text) and (old self).is_next(text) {
    @checked == old @checked + (if answer.verdict is :ok { 1 } else { 0 })
  } else {
    @checked == old @checked and @trouble() == (old self).trouble()
  }

  open = copy (@pending else return :stale)
  if open.request.id != answer.id { return :stale }
  :check(text) = open.request.action else {
    if answer.verdict is not :ok { return :nonsense }
    @pending = none
    return :taken
  }

  is_current = @is_next(text)
  match answer.verdict {
    :ok => {
      // Even a replaced statement is on the checker's stack now, and will have to be undone.
      @accepted.push(text)
      if is_current { @checked += 1 }
    }
    :rejected(message) => if is_current {
      @obstacle = Obstacle { text, trouble: :rejected(message) }
    }
    :canceled => if not open.is_canceled { return :nonsense }
  }

  @pending = none
  if is_current { :taken } else { :stale }
}
