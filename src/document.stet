// The files in order, as one run of statements.
import ./statements { Position, Statement }

// Why a file's statements stop short of its end. What's unread or unfinished begins on
// `first_line`, which may be before the flaw that's `at`.
pub data Blocker { message: Text, at: Position? = none, first_line: Int = 1 }

pub data File {
  name: Text,
  statements: List<Statement> = [],
  blocker: Blocker? = none,
  // It hasn't been read, so nobody knows yet whether its statements have changed.
  is_being_written: Bool = false,
}

// The file in the form that `statements.reading` gives.
pub spec fn File.as_reading(self) -> [[u8]?] {
  found = statements.texts_of(@statements)
  if @blocker is none { found } else { found + [none] }
}

pub fn File.parse(name: Str, source: [u8]) -> File {
  claim result.name == name and result.as_reading() == statements.reading(source)
  claim not result.is_being_written

  statements.Split { statements: found, flaw } = statements.split(source)
  blocker = flaw.map(each => Blocker {
    message: each.kind.message,
    at: each.at,
    first_line: (each.inside else each.at).line,
  })

  File { name, statements: found, blocker }
}

pub fn File.unavailable(name: Str, reason: Str) -> File {
  claim result.statements.is_empty() and result.blocker is not none
  claim result.blocker?.first_line == 1

  File { name, blocker: Blocker { message: reason } }
}

pub fn File.being_written(name: Str) -> File {
  File { ..File.unavailable(name, "it's being written"), is_being_written: true }
}

pub spec fn statement_count(files: [File]) -> Int {
  claim result >= 0

  files.sum(file => file.statements.size)
}

// Whether the statement at `index` of the whole run is the one at `offset` of the file at `at`.
pub spec fn is_at(files: [File], index: Int, at: Int, offset: Int) -> Bool {
  0 <= at < files.size
    and 0 <= offset < files[at].statements.size
    and index == statement_count(files[..at]) + offset
}

// How many files there are up to the first blocker, counting its own.
pub spec fn reach(files: [File]) -> Int {
  claim 0 <= result <= files.size

  if files.find_where(file => file.blocker is not none) is some(at) { at + 1 } else { files.size }
}

pub spec fn checkable(files: [File]) -> [Text] {
  files[..reach(files)].flat_map(file => file.statements.map(statement => statement.text))
}

// The statements that can be checked. Nothing after a blocker can be, since what comes before it
// isn't known.
pub fn texts(files: [File]) -> List<Text> {
  claim result == checkable(files)

  var all = List<Text>()
  for at, file in files {
    // So far, it has every statement of the files before this one, and none of them had a blocker.
    invariant all == files[..at].flat_map(each => each.statements.map(statement => statement.text))
    invariant every earlier in files[..at] { earlier.blocker is none }

    spec earlier_texts = all
    for offset, statement in file.statements {
      invariant all == earlier_texts + file.statements[..offset].map(each => each.text)

      all.push(statement.text)
    }

    if file.blocker is not none { break }
  }

  all
}

// Whether `texts` is the whole proof.
pub fn is_whole(files: [File]) -> Bool { files.all(file => file.blocker is none) }

// Nothing past a missing or unfinished file is checked, and nothing before one is left out.
pub proof fn checking_stops_at_a_blocker(files: [File]) {
  claim every at, file in files {
    if file.blocker is not none { checkable(files).size <= statement_count(files[..at + 1]) }
  }

  claim checkable(files).size <= statement_count(files)
  claim if files.all(file => file.blocker is none) {
    checkable(files).size == statement_count(files)
  }

  count_is_size(files[..reach(files)])
}

// Each statement that's checked is the one at its place in the files.
pub proof fn order_is_kept(files: [File], index: Int, at: Int, offset: Int) {
  require is_at(files, index, at, offset) and index < checkable(files).size

  claim checkable(files)[index] == files[at].statements[offset].text

  count_is_size(files[..reach(files)])
  prove files[..reach(files)] == files[..at] + [files[at]] + files[at + 1..reach(files)]
}

proof fn count_is_size(files: [File]) {
  claim files.flat_map(file => file.statements.map(statement => statement.text)).size
    == statement_count(files)
}

// Files that read the same, as they do after an edit to a comment, give the same run to check.
pub proof fn only_readings_count(files: [File], edited: [File]) {
  require files.size == edited.size
  require every at, file in files { file.as_reading() == edited[at].as_reading() }

  claim checkable(files) == checkable(edited)
}

pub data Located { file: Text, start: Position, end: Position }

// Where the statement at this index of `texts` is.
pub fn locate(files: [File], index: Int) -> Located {
  claim every at, file in files {
    every offset, statement in file.statements {
      if is_at(files, index, at, offset) {
        result == Located { file: file.name, start: statement.start, end: statement.end }
      }
    }
  }

  var rest = index
  for file in files {
    if file.statements.get(rest) is some(statement) {
      return Located { file: file.name, start: statement.start, end: statement.end }
    }

    rest -= file.statements.size
  }

  panic("the session's statements come from these files")
}
