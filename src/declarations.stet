// What the valid lines so far have declared: the grades, the codes and the pipes' IDs (R6 to R8).
import ./diagnostics { Diagnostic }
import ./scoring { Score, Thresholds }
import ./statements { CodeLine, GradesLine, PipeLine }

pub data Code { score: Score, can_run: Bool }

pub type Declarations { thresholds: Thresholds?, codes: Map<Text, Code>, pipe_ids: Set<Text> }
  // R12: a wrong statement has no effect.
  claim every method {
    if fails { identical(self, old self) }
  }

pub fn Declarations.new() -> Declarations {
  Declarations { thresholds: none, codes: Map(), pipe_ids: Set() }
}

pub fn Declarations.add_grades(edit self, line: GradesLine) {
  if @thresholds is not none { fail Diagnostic(:repeat, line.at) }

  var previous = 0
  for threshold in line.thresholds {
    if threshold.value <= previous { fail Diagnostic(:range, threshold.at) }
    previous = threshold.value
  }

  [a, b, c, d] = line.thresholds
  @thresholds = [a.value, b.value, c.value, d.value]
}

pub fn Declarations.add_code(edit self, line: CodeLine) {
  if @codes.has(line.name.value) { fail Diagnostic(:repeat, line.name.at) }
  score = Score.of(line.score.value) else fail Diagnostic(:range, line.score.at)
  @codes[line.name.value] = Code { score, can_run: line.can_run }
}

// Returns the thresholds that the pipe is graded by.
pub fn Declarations.add_pipe(edit self, line: PipeLine) -> Thresholds {
  thresholds = @thresholds else fail Diagnostic(:no_grades, line.at)
  if @pipe_ids.has(line.id.value) { fail Diagnostic(:repeat, line.id.at) }
  if line.length.value == 0 { fail Diagnostic(:range, line.length.at) }
  @pipe_ids.add(line.id.value)
  thresholds
}

pub fn Declarations.code(self, name: Str) -> Code? { try @codes.get(name) }
