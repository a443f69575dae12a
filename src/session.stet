// Decides what to ask the checker next, and what its answers mean. It does no input or output.
//
// The checker is a stack of statements. It's asked one thing at a time, and only a request that's
// about to be sent changes what the session expects it to hold.
import ./document { File }

pub type Action =
  | check(Text)       // Push this statement, if it's right.
  | undo(keep: Size)  // Pop all but the first `keep` statements.

pub data Request { id: Int, action: Action }

pub type Judgment = ok | rejected(message: Text) | canceled
pub data Answer { id: Int, judgment: Judgment }

// `stale` is an answer to no open request, or about text that has been replaced. `nonsense` is one
// that the protocol rules out, after which nobody knows what the checker holds.
pub type Outcome = taken | stale | nonsense

// A statement is `stuck` if the checker hung or died on it twice in a row.
pub type Trouble = rejected(message: Text) | stuck(cause: Text)
pub data Obstacle { text: Text, trouble: Trouble }

pub data Pending { request: Request, is_canceled: Bool = false }

pub type Session {
  // The statements of all the files, in order.
  pub readonly statements: List<Text> = [],
  // Whether those are all that there are, since no file is missing, unreadable or unfinished.
  pub readonly is_whole: Bool = false,
  // What the checker has accepted, each on top of those before it.
  pub readonly accepted: List<Text> = [],
  // How many of those the running checker holds. It's less than all of them after a restart.
  pub readonly held: Size = 0,
  // The frontier: how many statements are marked checked.
  pub readonly checked: Size = 0,
  pub readonly pending: Pending? = none,
  // A statement that failed on top of exactly `accepted`.
  pub readonly obstacle: Obstacle? = none,
  // The statements that a checker was lost on at their last try, by their place in the stack.
  pub readonly suspects: Map<Int, Text> = Map(),
  pub readonly last_id: Int = 0,
}
  // A statement is marked checked only if it and all before it match what the checker accepted.
  claim @checked <= @statements.size and @checked <= @accepted.size
  claim every i in 0..@checked { @statements[i] == @accepted[i] }
  // The frontier is never further back than it has to be.
  claim if @checked < @statements.size and @checked < @accepted.size {
    @statements[@checked] != @accepted[@checked]
  }
  claim @held <= @accepted.size
  claim if @pending is some(open) { open.request.id == @last_id }
  claim if @pending?.request.action is some(:check(text)) {
    if @held < @accepted.size { @accepted[@held] == text } else { @obstacle is none }
  }

pub fn Session.new() -> Session {
  claim result.statements.is_empty() and result.accepted.is_empty() and not result.is_whole
  claim result.obstacle is none and result.suspects.is_empty()

  Session {}
}

// Takes the files as they are now.
pub fn Session.load_files(edit self, files: [File]) {
  claim @statements == document.checkable(files)
  claim @is_whole == every file in files { file.blocker is none }

  @load(document.texts(files), document.is_whole(files))
}

fn Session.load(edit self, take statements: List<Text>, is_whole: Bool) {
  claim identical(self, Session {
    ..old self,
    statements: old statements,
    is_whole,
    checked: @checked,
  })

  // A save that changes no statement changes nothing but whether the proof is whole.
  claim if old statements == old @statements { identical(self, Session { ..old self, is_whole }) }

  @checked = common_prefix(statements, @accepted)
  @statements = statements
  @is_whole = is_whole
}

fn common_prefix(a: [Text], b: [Text]) -> Size {
  claim result <= a.size and result <= b.size
  claim every i in 0..result { a[i] == b[i] }
  claim if result < a.size and result < b.size { a[result] != b[result] }

  var count = 0
  while count < a.size and count < b.size and a[count] == b[count] { count += 1 }
  count
}

// Why the first unchecked statement can't be checked, if that's known.
pub fn Session.trouble(self) -> Trouble? {
  // A failure is shown just when the files have that statement, after the same ones as it had then.
  claim result
    == if @obstacle is some(failed) and (@accepted + [failed.text]).is_prefix_of(@statements) {
      failed.trouble
    } else {
      none
    }

  obstacle = try @obstacle
  if @checked < @accepted.size or @checked == @statements.size { return none }
  if @statements[@checked] == obstacle.text { obstacle.trouble } else { none }
}

// What the running checker would hold if it accepted this statement.
pub spec fn Session.stack_with(self, text: Text) -> [Text] { @accepted[..@held] + [text] }

// Whether the files have this statement straight after all that the running checker holds.
pub fn Session.is_next(self, text: Text) -> Bool {
  claim result == @stack_with(text).is_prefix_of(@statements)

  @held <= @checked and @held < @statements.size and @statements[@held] == text
}

// Whether a restarted checker has yet to reach the frontier.
pub fn Session.is_restoring(self) -> Bool { @held < @checked }

pub fn Session.has_work(self) -> Bool {
  // The checker is only left idle at the frontier, when that's at the end or at a failure.
  claim result
    == not (@held >= @checked and (@checked == @statements.size or @trouble() is not none))

  @is_restoring() or (@checked < @statements.size and @trouble() is none)
}

// Whether the next thing to send is an undo or a cancel, which would throw work away.
pub fn Session.needs_rewind(self) -> Bool { @needs_undo() or @needs_cancel() }

fn Session.needs_undo(self) -> Bool { @pending is none and @held > @checked and @has_work() }

fn Session.needs_cancel(self) -> Bool {
  open = @pending else return false
  :check(text) = open.request.action else return false
  not open.is_canceled and not @is_next(text) and (@is_whole or @checked < @statements.size)
}

// Returns the request to send now. Nothing is undone until there's a different statement to put in
// its place, so a file that's missing or unfinished for a while loses no work.
pub fn Session.next_request(edit self) -> Request? {
  claim @statements == old @statements and @checked == old @checked
  claim @accepted.size <= old @accepted.size and @accepted == (old @accepted)[..@accepted.size]

  claim (result is none) == (old @pending is not none or not (old self).has_work())
  claim match result {
    none => identical(self, old self)
    some(request) => @pending == Pending { request }
      and request.id > old @last_id
      and match request.action {
        // The checker holds exactly what comes before the statement in the files.
        :check(text) => @held == old @held and @held <= @checked and @statements[@held] == text
        // The first statement to be undone really changed, and none before it did.
        :undo(keep) => keep < @statements.size
          and keep < old @held
          and @statements[keep] != (old @accepted)[keep]
          and @held == keep
          and @checked == keep
      }
  }

  // `needs_rewind` foretells each undo, and no check.
  claim if result is some(request) { (request.action is :undo(_)) == (old self).needs_rewind() }

  // A failure is remembered through a restore, and so is a loss until an earlier statement changes.
  claim @trouble() == (old self).trouble()
  claim every place: Int {
    @suspects.get(place)
      == if result is none or old @held < @checked or place <= @checked {
        (old @suspects).get(place)
      } else {
        none
      }
  }

  if @pending is not none or not @has_work() { return none }
  action: Action = if @held > @checked { :undo(@checked) } else { :check(@statements[@held]) }
  if not @is_restoring() {
    @forget_from(@checked)
    @obstacle = none
  }

  @last_id += 1
  request = Request { id: @last_id, action }
  @pending = Pending { request }
  request
}

// The statement that the checker is working on, unless it has been told to stop.
pub spec fn Session.wanted_check(self) -> Text? {
  open = try @pending
  :check(text) = open.request.action else return none
  if open.is_canceled { none } else { text }
}

// Whether the proof is known not to begin with these statements. If a missing or unfinished file
// cuts it short, the rest of them may still be there.
pub spec fn Session.rules_out(self, stack: [Text]) -> Bool {
  not stack.is_prefix_of(@statements) and (@is_whole or not @statements.is_prefix_of(stack))
}

// Returns the id of a check that an edit has made pointless, once.
pub fn Session.next_cancel(edit self) -> Int? {
  claim identical(self, Session { ..old self, pending: @pending })
  claim @pending?.request == old @pending?.request

  // A check is canceled just when its statement, or one before it, has been replaced or deleted.
  claim if (old self).wanted_check() is some(text) and @rules_out(@stack_with(text)) {
    result == @pending?.request.id and @pending?.is_canceled == true
  } else {
    result is none and @pending == old @pending
  }

  // `needs_rewind` foretells each cancel, and is otherwise false while a request is open.
  claim (result is not none) == (old @pending is not none and (old self).needs_rewind())

  open = try @pending
  if not @needs_cancel() { return none }
  @pending = Pending { ..open, is_canceled: true }
  @last_id
}

// The statement that an answer is about, if it answers an open check.
pub spec fn Session.subject_of(self, answer: Answer) -> Text? {
  open = try @pending
  :check(text) = open.request.action else return none
  if open.request.id == answer.id { text } else { none }
}

// Whether the protocol lets a checker give this answer.
pub spec fn Pending.allows(self, judgment: Judgment) -> Bool {
  match judgment {
    :ok => true
    :rejected(_) => @request.action is :check(_)
    :canceled => @request.action is :check(_) and @is_canceled
  }
}

pub fn Session.receive(edit self, answer: Answer) -> Outcome {
  claim @statements == old @statements

  // Only an `ok` to the open check adds to what's accepted, and it adds the text that was sent.
  claim if answer.judgment is :ok and (old self).subject_of(answer) is some(text) {
    @held == old @held + 1
      and @accepted[old @held] == text
      and @accepted
        == if old @held < old @accepted.size { old @accepted } else { old @accepted + [text] }
  } else {
    @held == old @held
      and @accepted.size <= old @accepted.size
      and @accepted == (old @accepted)[..@accepted.size]
  }

  // An answer about anything but the statement that's now next neither marks nor blames.
  claim if (old self).subject_of(answer) is some(text) and (old self).is_next(text) {
    match answer.judgment {
      :ok => @checked == max(old @checked, @held) and @obstacle == old @obstacle
      // A rejection is shown, in the checker's words and at the statement that it's about.
      :rejected(message) if (old self).wanted_check() is not none => {
        @checked == @held and @trouble() == :rejected(message)
      }
      :rejected(_) | :canceled => @checked == old @checked and @obstacle == old @obstacle
    }
  } else {
    @checked == old @checked and @trouble() == (old self).trouble()
  }

  // Nor does it blame a statement that comes back later, or lose anything that was accepted.
  claim if not ((old self).wanted_check() is some(text) and (old self).is_next(text)) {
    @obstacle == old @obstacle and (old @accepted).is_prefix_of(@accepted)
  }

  // The open request's own answer frees the checker for the next one, if the protocol allows it.
  claim if old @pending is some(open) and open.request.id == answer.id {
    if open.allows(answer.judgment) {
      result != :nonsense and @pending is none
    } else {
      result == :nonsense and identical(self, old self)
    }
  } else {
    result == :stale and identical(self, old self)
  }

  // An answer ends the run of losses at its own place. A restore doesn't end those further on.
  claim if (old self).subject_of(answer) is not none and result != :nonsense {
    not @suspects.has(old @held)
  }

  claim every place: Int {
    if @suspects.has(place) or place < old @held or (place > old @held and answer.judgment is :ok) {
      @suspects.get(place) == (old @suspects).get(place)
    }
  }

  open = copy (@pending else return :stale)
  if open.request.id != answer.id { return :stale }
  :check(text) = open.request.action else {
    if answer.judgment is not :ok { return :nonsense }
    @pending = none
    return :taken
  }

  if answer.judgment is :canceled and not open.is_canceled { return :nonsense }
  is_current = @is_next(text)
  @pending = none

  // Whatever the answer is, the losses here are no longer in a row.
  @suspects.swap_remove(@held)
  match answer.judgment {
    :ok => {
      // Even a replaced statement is on the checker's stack now, and will have to be undone.
      if @held == @accepted.size {
        @accepted.push(text)
        if is_current { @checked += 1 }
      }

      @held += 1
    }
    // Some checkers report being interrupted as an error, so a canceled check blames nothing.
    :rejected(message) => if is_current and not open.is_canceled {
      @block(Obstacle { text, trouble: :rejected(message) })
    }
    :canceled => {}
  }

  if is_current { :taken } else { :stale }
}

// Notes that the checker hung or died, so that the next requests bring a new one to the frontier.
pub fn Session.lose_checker(edit self, cause: Str) {
  claim @held == 0 and @pending is none and @statements == old @statements
  claim @accepted.size <= old @accepted.size and @accepted == (old @accepted)[..@accepted.size]

  // The frontier stays, unless a statement behind it has now lost two checkers.
  claim @checked == old @checked
    or (@checked == old @held and (old @suspects).has(@checked) and @trouble() == :stuck(cause))

  // A loss counts only against a statement that's still wanted. It's stuck at the second in a row.
  claim if (old self).wanted_check() is some(text) and (old self).is_next(text) {
    if (old @suspects).get(old @held) == text {
      @checked == old @held and @trouble() == :stuck(cause)
    } else {
      @suspects.get(old @held) == text
        and identical(self, Session { ..old self, held: 0, pending: none, suspects: @suspects })
    }
  } else {
    identical(self, Session { ..old self, held: 0, pending: none })
  }

  claim every place: Int {
    if place != old @held and @suspects.has(place) {
      @suspects.get(place) == (old @suspects).get(place)
    }
  }

  if @pending.take() is some(open) and not open.is_canceled {
    if open.request.action is :check(text) and @is_next(text) {
      if @suspects.get(@held) == text {
        @block(Obstacle { text, trouble: :stuck(cause) })
      } else {
        @suspects[@held] = text
      }
    }
  }

  @held = 0
}

// Stops the frontier at the running checker's, even if an earlier checker got further.
fn Session.block(edit self, take obstacle: Obstacle) {
  proved require @pending is none and @held <= @checked

  @forget_from(@held)
  @obstacle = obstacle
}

fn Session.forget_from(edit self, keep: Size) {
  proved require @pending is none and keep <= @checked

  @accepted.truncate(keep)
  @held = min(@held, keep)
  @checked = keep
  @suspects.retain((place, _) => place <= keep)
}
