// An open pipe block. It checks and scores each observation, and gives each error its position (R9
// to R11, R13, R15 and R17).
import ./declarations { Code, Declarations, is_code_as_declared, line_declaring }
import ./diagnostics { Diagnostic, Position, Problem }
import ./rating { Rater, Rating }
import ./scoring { CodeKind, Distance, Grade, Thresholds, Total, grade, run_score }
import ./statements { CodeLine, Field, ObservationLine, PeaksLine, PipeLine }
import ./survey {
  Fault, Observation, RunNumber, Survey, is_nothing_open, max_run_number, open_start,
}
import ./written_output { lines_for }
import ./written_pipe { ClosedPipe, WrittenPipe }
import ./written_rating { are_ratings_of, rated_kinds, thresholds_for }

pub data GradedPipe {
  id: Text,
  total: Total,
  grade: Grade,
  ratings: List<Rating>,
  is_abandoned: Bool,
}

// All that's printed for the pipe: its own line, and then one for each rating (R15 and R17).
pub fn GradedPipe.printed_lines(self) -> Text {
  claim result == lines_for(self)

  ending = if @is_abandoned { " abandoned\n" } else { "\n" }
  var lines = "{@id} total={@total} grade={@grade}{ending}"
  for rating in @ratings { lines.add("{@id} {rating}{ending}") }
  lines
}

pub spec fn GradedPipe.is_right_for(self, closed: ClosedPipe) -> Bool {
  pipe = closed.scored()
  @id == pipe.id
    and @is_abandoned == (closed.abandoned_at is not none)
    and @total == pipe.total()
    and @grade == pipe.grade()
    and are_ratings_of(@ratings, pipe)
}

pub type Block {
  pub readonly opened_at: Position,
  id: Text,
  thresholds: Thresholds,
  survey: Survey,
  latest_starts: Map<RunNumber, Position>,  // The MARK of each number's latest S, open or not.
  total: Total,
  raters: List<Rater>,  // One for each kind that had a `peaks` line before this block.
  peaks_lines: ProofOnly<List<PeaksLine>>,
  code_lines: ProofOnly<List<CodeLine>>,
}
  // R13: the running total is the sum over all of the block's observations.
  claim @total == @written().total()
  claim are_raters_of(@raters, @written())
  claim every number: RunNumber {
    if @survey.is_open(number) { @latest_starts.has(number) }
  }
  claim every number: RunNumber {
    if open_start(@survey.accepted, number) is some(start) {
      line_declaring(@code_lines, start.code) is some(code) and code.can_run
    }
  }

spec fn are_raters_of(raters: [Rater], pipe: WrittenPipe) -> Bool {
  raters.map(rater => rater.kind) == rated_kinds(pipe) and every rater in raters {
    rater.pipe == pipe and rater.thresholds == thresholds_for(pipe, rater.kind)
  }
}

// Whether each position that this block could report later is from its `pipe` line up to this one.
pub spec fn Block.reaches_no_further(self, line_number: Int) -> Bool {
  @opened_at.line <= line_number
    and every _, start in @latest_starts { @opened_at.line <= start.line <= line_number }
}

// The lines that this block has accepted.
pub spec fn Block.written(self) -> WrittenPipe {
  WrittenPipe {
    id: @id,
    direction: @survey.direction,
    length: @survey.length,
    thresholds: @thresholds,
    peaks_lines: @peaks_lines,
    code_lines: @code_lines,
    observations: @survey.accepted,
  }
}

pub fn Block.new(line: PipeLine, thresholds: Thresholds, declarations: Declarations) -> Block {
  proved require line.length.value > 0
  spec pipe = WrittenPipe {
    id: line.id.value,
    direction: line.direction,
    length: line.length.value,
    thresholds,
    peaks_lines: declarations.peaks_lines,
    code_lines: declarations.code_lines,
    observations: [],
  }

  claim result.opened_at == line.at
  claim result.written() == pipe

  var raters = List<Rater>()
  for kind in [CodeKind.structural, :service] {
    if declarations.peaks(kind) is some(least) {
      raters.push(Rater.new(kind, least, line, proof_only(pipe)))
    }
  }

  Block {
    opened_at: line.at,
    id: line.id.value,
    thresholds,
    survey: Survey.new(line.direction, line.length.value),
    latest_starts: Map(),
    total: 0,
    raters,
    peaks_lines: declarations.peaks_lines,
    code_lines: declarations.code_lines,
  }
}

spec fn has_token_at(line: ObservationLine, at: Position) -> Bool {
  at == line.distance.at or at == line.name.at or at == line.mark?.at
}

pub fn Block.observe(edit self, line: ObservationLine, declarations: Declarations) {
  // A block is scored by one table of codes from start to end.
  proved require declarations.code_lines == @written().code_lines

  spec before = old @written()
  claim succeeds == before.allows(line)
  claim @written() == if succeeds { before.followed_by(line) } else { before }
  claim @opened_at == old @opened_at
  claim if fails Diagnostic(error) { has_token_at(line, error.at) }
  claim every number, start in @latest_starts {
    (old @latest_starts).get(number) == start or has_token_at(line, start)
  }

  @survey.check_distance(line.distance.value) catch fault { fail locate(fault, line) }
  code = declarations.code(line.name.value) else fail Diagnostic(:undeclared, line.name.at)
  if line.mark is some(mark) and not code.can_run { fail Diagnostic(:not_run, mark.at) }
  @record(observation_in(line), code, line.mark?.at) catch fault { fail locate(fault, line) }
}

// Pairs and scores an observation whose code has been checked, or fails with a Fault. `mark_at` is
// where its MARK is written, if it has one.
fn Block.record(edit self, observation: Observation, code: Code, mark_at: Position?) {
  proved require is_code_as_declared(code, line_declaring(@code_lines, observation.code))
  proved require if observation.role is :start(_) { code.can_run and mark_at is not none }

  started_at = @survey.observe(observation)
  if observation.role is :start(number) { @latest_starts[number] = mark_at else never }

  amount = match observation.role {
    :point => code.score
    :start(_) => 0
    :finish(_) => run_score(code.score, started_at else never, observation.distance)
  }

  @total += amount
  for edit rater in @raters { rater.observe(observation, code, amount) }
}

pub fn Block.close(self) -> GradedPipe {
  // P1 and R13, on the command's own path.
  claim succeeds == @written().is_paired()
  claim if succeeds {
    result.is_right_for(ClosedPipe { written: @written(), abandoned_at: none })
  }

  @survey.check_closed() catch _ { fail Diagnostic(:unclosed, @earliest_open_start()) }
  @graded(is_abandoned: false)
}

// Closes the block where the camera stopped. Each open run finishes as if it had an F line there.
pub fn Block.abandon(
  take self,
  distance: Field<Distance>,
  declarations: Declarations,
) -> GradedPipe {
  proved require declarations.code_lines == @written().code_lines

  // R17
  spec before = old @written()
  claim succeeds == before.may_stop_at(distance.value)
  claim if succeeds {
    result.is_right_for(ClosedPipe { written: before, abandoned_at: distance.value })
  }

  claim if fails Diagnostic(error) { error.at == distance.at }

  // P1: no run is left unscored, and none is graded that `end` would refuse with those F lines.
  claim if succeeds { before.finished_at(distance.value).is_paired() }

  @finish_open_runs(distance.value, declarations) catch fault {
    fail Diagnostic(problem_for(fault), distance.at)
  }

  @graded(is_abandoned: true)
}

// Moves the camera to a distance and finishes every open run there, or fails with a Fault.
fn Block.finish_open_runs(edit self, distance: Distance, declarations: Declarations) {
  proved require declarations.code_lines == @written().code_lines

  spec before = old @written()
  claim succeeds == before.may_stop_at(distance)
  claim if succeeds {
    @written() == before.finished_at(distance) and @written().is_paired()
  }

  @survey.check_distance(distance)

  // Any order would give the same grades. The claims finish the runs by number, so this does too.
  for number in 1..=max_run_number {
    invariant @written() == before.finished_below(number, distance)

    // None of the runs so far started at this distance, since that's a `zero-run`.
    invariant every earlier: RunNumber {
      if earlier < number {
        open_start(before.observations, earlier)?.distance != distance
      }
    }

    finish = @survey.finish_for(number, distance) else continue
    @record(finish, declarations.code(finish.code) else never, mark_at: none)
  }
}

fn Block.graded(self, is_abandoned: Bool) -> GradedPipe {
  proved require @written().is_paired()
  claim are_ratings_of(result.ratings, @written())

  ratings = @raters.map(rater => rater.rating())
  GradedPipe { id: @id, total: @total, grade: grade(@thresholds, @total), ratings, is_abandoned }
}

fn Block.earliest_open_start(self) -> Position {
  proved require not is_nothing_open(@survey.accepted)
  claim any _, start in @latest_starts { start == result }

  open_starts = @latest_starts.filter((number, _) => @survey.is_open(number)).values()
  open_starts.min() else never
}

fn observation_in(line: ObservationLine) -> Observation {
  role = line.mark?.value else :point
  Observation { distance: line.distance.value, code: line.name.value, role }
}

table problem_for(fault: Fault) -> Problem {
  :range        => :range
  :order        => :order
  :already_open => :already_open
  :not_open     => :not_open
  :mismatch     => :mismatch
  :zero_run     => :zero_run
}

// The error for a fault in an observation's line, at the token that R9 or R10 gives.
fn locate(fault: Fault, line: ObservationLine) -> Diagnostic {
  proved require if fault is :already_open | :not_open { line.mark is not none }

  at = match fault {
    :range | :order | :zero_run => line.distance.at
    :mismatch => line.name.at
    :already_open | :not_open => line.mark?.at else never
  }

  Diagnostic(problem_for(fault), at)
}
