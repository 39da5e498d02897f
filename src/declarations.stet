// What the valid lines so far have declared: the thresholds, the codes and the pipes' IDs (R6 to
// R8, and R14).
import ./diagnostics { Diagnostic }
import ./scoring { CodeKind, Score, Thresholds }
import ./statements { CodeLine, Field, GradesLine, PeaksLine, PipeLine }

pub data Code { kind: CodeKind, score: Score, can_run: Bool }

// The first of these lines that declares a name.
pub spec fn line_declaring(lines: [CodeLine], name: Text) -> CodeLine? {
  lines.first_where(line => line.name.value == name)
}

// The first of these lines that has a kind.
pub spec fn peaks_line_for(lines: [PeaksLine], kind: CodeKind) -> PeaksLine? {
  lines.first_where(line => line.kind.value == kind)
}

pub spec fn thresholds_in(fields: [Field<Int>; 4]) -> [Int] {
  [a, b, c, d] = fields
  [a.value, b.value, c.value, d.value]
}

// R6
pub spec fn may_add_grades(earlier: GradesLine?, line: GradesLine) -> Bool {
  least = thresholds_in(line.thresholds)
  earlier is none and 1 <= least[0] < least[1] < least[2] < least[3]
}

// R14
pub spec fn may_add_peaks(earlier: [PeaksLine], line: PeaksLine) -> Bool {
  least = thresholds_in(line.thresholds)
  peaks_line_for(earlier, line.kind.value) is none
    and 1 <= least[0] < least[1] < least[2] < least[3]
}

// R7
pub spec fn may_add_code(earlier: [CodeLine], line: CodeLine) -> Bool {
  line_declaring(earlier, line.name.value) is none and 1 <= line.score.value <= 100
}

pub spec fn are_scores_in_range(lines: [CodeLine]) -> Bool {
  every line in lines { 1 <= line.score.value <= 100 }
}

// R8
pub spec fn may_add_pipe(grades: GradesLine?, earlier: [PipeLine], line: PipeLine) -> Bool {
  grades is not none
    and (every other in earlier { other.id.value != line.id.value })
    and line.length.value > 0
}

pub type Declarations {
  thresholds: Thresholds?,
  peak_thresholds: Map<CodeKind, Thresholds>,
  codes: Map<Text, Code>,
  pipe_ids: Set<Text>,

  // The lines that were accepted.
  pub readonly grades_line: ProofOnly<GradesLine?>,
  pub readonly peaks_lines: ProofOnly<List<PeaksLine>>,
  pub readonly code_lines: ProofOnly<List<CodeLine>>,
  pub readonly pipe_lines: ProofOnly<List<PipeLine>>,
}
  // What's stored is just what those lines say.
  claim match @grades_line {
    some(line) => @thresholds is some(stored) and stored == thresholds_in(line.thresholds)
    none => @thresholds is none
  }
  claim every kind: CodeKind {
    are_peak_thresholds_as_declared(@peak_thresholds.get(kind), peaks_line_for(@peaks_lines, kind))
  }
  claim every name: Text {
    is_code_as_declared(@codes.get(name), line_declaring(@code_lines, name))
  }
  claim are_scores_in_range(@code_lines)
  claim every id: Text {
    @pipe_ids.has(id) == @pipe_lines.any(line => line.id.value == id)
  }

  // R12: a wrong statement has no effect.
  claim every method {
    if fails { identical(self, old self) }
  }

  // No later line changes what a pipe is scored or graded by.
  claim every method {
    (old @thresholds is none or @thresholds == old @thresholds)
      and (every kind, least in old @peak_thresholds { @peak_thresholds.get(kind) == least })
      and every name, code in old @codes { @codes.get(name) == code }
  }

pub spec fn is_code_as_declared(code: Code?, line: CodeLine?) -> Bool {
  declared = line else return code is none
  code is some(stored)
    and stored.kind == declared.kind
    and stored.score == declared.score.value
    and stored.can_run == declared.can_run
}

pub spec fn are_peak_thresholds_as_declared(thresholds: Thresholds?, line: PeaksLine?) -> Bool {
  declared = line else return thresholds is none
  thresholds is some(stored) and stored == thresholds_in(declared.thresholds)
}

pub fn Declarations.new() -> Declarations {
  claim result.grades_line is none and result.peaks_lines == []
  claim result.code_lines == [] and result.pipe_lines == []

  Declarations {
    thresholds: none,
    peak_thresholds: Map(),
    codes: Map(),
    pipe_ids: Set(),
    grades_line: proof_only(none),
    peaks_lines: proof_only([]),
    code_lines: proof_only([]),
    pipe_lines: proof_only([]),
  }
}

pub fn Declarations.add_grades(edit self, line: GradesLine) {
  claim succeeds == may_add_grades(old @grades_line, line)
  claim if succeeds { @grades_line == line }
  claim @code_lines == old @code_lines and @pipe_lines == old @pipe_lines
  claim @peaks_lines == old @peaks_lines

  if @thresholds is not none { fail Diagnostic(:repeat, line.at) }
  @thresholds = check_rising(line.thresholds)
  @grades_line = proof_only(line)
}

pub fn Declarations.add_peaks(edit self, line: PeaksLine) {
  claim succeeds == may_add_peaks(old @peaks_lines, line)
  claim if succeeds { @peaks_lines == old @peaks_lines + [line] }
  claim @code_lines == old @code_lines and @pipe_lines == old @pipe_lines
  claim @grades_line == old @grades_line

  if @peak_thresholds.has(line.kind.value) { fail Diagnostic(:repeat, line.kind.at) }
  @peak_thresholds[line.kind.value] = check_rising(line.thresholds)
  @peaks_lines = proof_only(@peaks_lines + [line])
}

fn check_rising(fields: [Field<Int>; 4]) -> Thresholds {
  var previous = 0
  for threshold in fields {
    if threshold.value <= previous { fail Diagnostic(:range, threshold.at) }
    previous = threshold.value
  }

  [a, b, c, d] = fields
  [a.value, b.value, c.value, d.value]
}

pub fn Declarations.add_code(edit self, line: CodeLine) {
  claim succeeds == may_add_code(old @code_lines, line)
  claim if succeeds { @code_lines == old @code_lines + [line] }
  claim @grades_line == old @grades_line and @pipe_lines == old @pipe_lines
  claim @peaks_lines == old @peaks_lines

  if @codes.has(line.name.value) { fail Diagnostic(:repeat, line.name.at) }
  score = Score.of(line.score.value) else fail Diagnostic(:range, line.score.at)
  @codes[line.name.value] = Code { kind: line.kind, score, can_run: line.can_run }
  @code_lines = proof_only(@code_lines + [line])
}

// Returns the thresholds that the pipe is graded by.
pub fn Declarations.add_pipe(edit self, line: PipeLine) -> Thresholds {
  claim succeeds == may_add_pipe(old @grades_line, old @pipe_lines, line)
  claim if succeeds { @pipe_lines == old @pipe_lines + [line] }
  claim if succeeds {
    @grades_line is some(grades) and result == thresholds_in(grades.thresholds)
  }

  claim @grades_line == old @grades_line and @code_lines == old @code_lines
  claim @peaks_lines == old @peaks_lines

  thresholds = @thresholds else fail Diagnostic(:no_grades, line.at)
  if @pipe_ids.has(line.id.value) { fail Diagnostic(:repeat, line.id.at) }
  if line.length.value == 0 { fail Diagnostic(:range, line.length.at) }
  @pipe_ids.add(line.id.value)
  @pipe_lines = proof_only(@pipe_lines + [line])
  thresholds
}

pub fn Declarations.code(self, name: Str) -> Code? {
  claim is_code_as_declared(result, line_declaring(@code_lines, name))

  try @codes.get(name)
}

// The thresholds of this kind's `peaks` line, if it has had one.
pub fn Declarations.peaks(self, kind: CodeKind) -> Thresholds? {
  claim are_peak_thresholds_as_declared(result, peaks_line_for(@peaks_lines, kind))

  try @peak_thresholds.get(kind)
}
