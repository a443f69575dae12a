// The saves that the tests draw, and a model of what the files then hold.
import server/scenarios { write_file }
import ./disk { remove_tree }

pub table ProofFile | path: Str {
  first             | "a.v"
  second            | "b.v"
}

// Each test chooses what a file can hold, and what happens before the next save.
pub data Save<Content> { file: ProofFile, content: Content }

pub type UpToSix<T> = List<T> where it.size <= 6

// How many of a test's own ticks pass before the next save.
pub type Ticks = Int where 1 <= it <= 8

// Saves the content's text, or removes the file if it has none. `files` is the test's own record of
// what each file holds.
pub fn Save.apply<Content: Copy + Owned>(
  self,
  edit files: [Content],
  text_of: fn(Content) -> Text?,
) {
  files[Int(@file)] = @content
  if text_of(@content) is some(text) {
    write_file(@file.path, text)
  } else {
    remove_tree("./{@file.path}")
  }
}

// The statements that the checkers in checkers.tests know.
pub table Step | text: Str {
  one          | "one."
  two          | "two."
  wrong        | "wrong."
}

pub type Steps = List<Step> where it.size <= 3
pub data Version { steps: Steps, is_unfinished: Bool = false }

pub fn Version.source(self) -> Text {
  @steps.map(step => step.text).join("\n") + if @is_unfinished { " (* to do" } else { "" }
}

// The statements up to the first file that's missing or unfinished, and whether there's no such
// file.
pub fn known_steps(files: [Version?]) -> (List<Step>, Bool) {
  var steps = List<Step>()
  for file in files {
    version = file else return (steps, false)
    steps += version.steps
    if version.is_unfinished { return (steps, false) }
  }

  (steps, true)
}
