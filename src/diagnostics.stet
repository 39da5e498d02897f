// The errors that a log can have, and how they're printed.

// Both count from 1, and a column counts bytes.
pub data Position { line: Int, column: Int }

pub Position is Ordered

pub table Problem | word: Str {
  bad_byte        | "bad-byte"
  unknown_word    | "unknown-word"
  misplaced       | "misplaced"
  unended         | "unended"
  missing         | "missing"
  surplus         | "surplus"
  malformed       | "malformed"
  cut_short       | "cut-short"
  repeat          | "repeat"
  range           | "range"
  no_grades       | "no-grades"
  order           | "order"
  undeclared      | "undeclared"
  not_run         | "not-run"
  already_open    | "already-open"
  not_open        | "not-open"
  mismatch        | "mismatch"
  zero_run        | "zero-run"
  unclosed        | "unclosed"
}

pub data Diagnostic { problem: Problem, at: Position }

pub fn Diagnostic.new(problem: Problem, at: Position) -> Diagnostic {
  // R4's claims build their errors with this too, so they couldn't see a slip here.
  claim result.problem == problem and result.at == at

  Diagnostic { problem, at }
}

pub Diagnostic is Shown {
  fn text(self) -> Text { "{@at.line}:{@at.column}: {@problem.word}" }
}
