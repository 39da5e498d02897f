// An open pipe block. It checks and scores each observation, and gives each error its position (R9
// to R11, and R13).
import ./declarations { Declarations }
import ./diagnostics { Diagnostic, Position }
import ./scoring { Grade, Thresholds, Total, grade, run_score }
import ./statements { ObservationLine, PipeLine }
import ./survey { Fault, Observation, RunNumber, Survey, is_nothing_open, may_follow, open_start }

pub data GradedPipe { id: Text, total: Total, grade: Grade }

pub GradedPipe is Shown {
  fn text(self) -> Text { "{@id} total={@total} grade={@grade}" }
}

pub type Block {
  pub readonly opened_at: Position,
  id: Text,
  thresholds: Thresholds,
  survey: Survey,
  latest_starts: Map<RunNumber, Position>,  // The MARK of each number's latest S, open or not.
  total: Total,
}

pub fn Block.new(line: PipeLine, thresholds: Thresholds) -> Block {
  Block {
    opened_at: line.at,
    id: line.id.value,
    thresholds,
    survey: Survey.new(line.direction, line.length.value),
    latest_starts: Map(),
    total: 0,
  }
}

pub fn Block.observe(edit self, line: ObservationLine, declarations: Declarations) {
  // P1 holds of the command's own path: only an unusable code adds a reason to refuse a line.
  spec next = observation_in(line)
  spec has_usable_code =
    declarations.code(next.code) is some(declared) and (declared.can_run or line.mark is none)
  claim succeeds
    == (has_usable_code
      and may_follow(@survey.direction, @survey.length, old @survey.accepted, next))
  claim if succeeds { @survey.accepted == old @survey.accepted + [next] }

  // R13: each point and each finished run is added once, at its own code's score.
  claim if succeeds {
    declarations.code(next.code) is some(declared) and match next.kind {
      :point => @total == old @total + declared.score
      :start(_) => @total == old @total
      :finish(number) => open_start(old @survey.accepted, number) is some(start)
        and @total == old @total + run_score(declared.score, start.distance, next.distance)
    }
  }

  distance = line.distance.value
  @survey.check_distance(distance) catch fault { fail locate(fault, line) }
  code = declarations.code(line.name.value) else fail Diagnostic(:undeclared, line.name.at)
  if line.mark is some(mark) and not code.can_run { fail Diagnostic(:not_run, mark.at) }

  observation = observation_in(line)
  started_at = @survey.observe(observation) catch fault { fail locate(fault, line) }
  match observation.kind {
    :point => @total += code.score
    :start(number) => @latest_starts[number] = mark_position(line)
    :finish(_) => {
      start = started_at else panic("an accepted finish has a start")
      @total += run_score(code.score, start, distance)
    }
  }
}

pub fn Block.close(self) -> GradedPipe {
  claim succeeds == is_nothing_open(@survey.accepted)
  claim if succeeds {
    result.total == @total and result.grade == grade(@thresholds, @total)
  }

  @survey.check_closed() catch _ { fail Diagnostic(:unclosed, @earliest_open_start()) }
  GradedPipe { id: @id, total: @total, grade: grade(@thresholds, @total) }
}

fn Block.earliest_open_start(self) -> Position {
  open_starts = @latest_starts.filter((number, _) => @survey.is_open(number)).values()
  open_starts.min() else panic("each open run's start was recorded")
}

fn observation_in(line: ObservationLine) -> Observation {
  kind = line.mark?.value else :point
  Observation { distance: line.distance.value, code: line.name.value, kind }
}

fn locate(fault: Fault, line: ObservationLine) -> Diagnostic {
  match fault {
    :range => Diagnostic(:range, line.distance.at)
    :order => Diagnostic(:order, line.distance.at)
    :already_open => Diagnostic(:already_open, mark_position(line))
    :not_open => Diagnostic(:not_open, mark_position(line))
    :mismatch => Diagnostic(:mismatch, line.name.at)
    :zero_run => Diagnostic(:zero_run, line.distance.at)
  }
}

fn mark_position(line: ObservationLine) -> Position {
  line.mark?.at else panic("only a line with a mark starts or finishes a run")
}
