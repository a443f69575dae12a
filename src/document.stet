// The files in order, as one run of statements.
import ./statements { Position, Statement }

// Why a file's statements stop short of its end.
pub data Blocker { message: Text, at: Position? = none }

pub data File { name: Text, statements: List<Statement> = [], blocker: Blocker? = none }

pub fn File.parse(name: Str, source: [u8]) -> File {
  statements.Split { statements: found, flaw } = statements.split(source)
  blocker = flaw.map(each => Blocker { message: each.kind.message, at: each.at })
  File { name, statements: found, blocker }
}

pub fn File.unavailable(name: Str, reason: Str) -> File {
  File { name, blocker: Blocker { message: reason } }
}

// The statements that can be checked. Nothing after a blocker can be, since what comes before it
// isn't known.
pub fn texts(files: [File]) -> List<Text> {
  var all = List<Text>()
  for file in files {
    for statement in file.statements { all.push(statement.text) }
    if file.blocker is not none { break }
  }

  all
}

pub data Located { file: Text, start: Position, end: Position }

// Where the statement at this index of `texts` is.
pub fn locate(files: [File], index: Int) -> Located {
  var rest = index
  for file in files {
    if file.statements.get(rest) is some(statement) {
      return Located { file: file.name, start: statement.start, end: statement.end }
    }

    rest -= file.statements.size
  }

  panic("the session's statements come from these files")
}
