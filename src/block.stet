// An open pipe block. It checks and scores each observation, and gives each error its position (R9
// to R11, and R13).
import ./declarations { Declarations }
import ./diagnostics { Diagnostic, Position }
import ./scoring { Grade, Thresholds, Total, grade, run_score }
import ./statements { ObservationLine, PipeLine }
import ./survey { Fault, Observation, RunNumber, Survey }

pub data GradedPipe { id: Text, total: Total, grade: Grade }

pub GradedPipe is Shown {
  fn text(self) -> Text { "{@id} total={@total} grade={@grade}" }
}

pub type Block {
  pub readonly opened_at: Position,
  id: Text,
  thresholds: Thresholds,
  survey: Survey,
  latest_starts: Map<RunNumber, Position>,  // The MARK of each number's latest S, open or not.
  total: Total,
}

pub fn Block.new(line: PipeLine, thresholds: Thresholds) -> Block {
  Block {
    opened_at: line.at,
    id: line.id.value,
    thresholds,
    survey: Survey.new(line.direction, line.length.value),
    latest_starts: Map(),
    total: 0,
  }
}

pub fn Block.observe(edit self, line: ObservationLine, declarations: Declarations) {
  distance = line.distance.value
  @survey.check_distance(distance) catch fault { fail locate(fault, line) }
  code = declarations.code(line.name.value) else fail Diagnostic(:undeclared, line.name.at)
  if line.mark is some(mark) and not code.can_run { fail Diagnostic(:not_run, mark.at) }

  observation = Observation { distance, code: line.name.value, kind: line.mark?.value else :point }
  started_at = @survey.observe(observation) catch fault { fail locate(fault, line) }
  match observation.kind {
    :point => @total += code.score
    :start(number) => @latest_starts[number] = mark_position(line)
    :finish(_) => {
      start = started_at else panic("an accepted finish has a start")
      @total += run_score(code.score, start, distance)
    }
  }
}

pub fn Block.close(self) -> GradedPipe {
  @survey.check_closed() catch _ { fail Diagnostic(:unclosed, @earliest_open_start()) }
  GradedPipe { id: @id, total: @total, grade: grade(@thresholds, @total) }
}

fn Block.earliest_open_start(self) -> Position {
  open_starts = @latest_starts.filter((number, _) => @survey.is_open(number)).values()
  open_starts.min() else panic("each open run's start was recorded")
}

fn locate(fault: Fault, line: ObservationLine) -> Diagnostic {
  match fault {
    :range => Diagnostic(:range, line.distance.at)
    :order => Diagnostic(:order, line.distance.at)
    :already_open => Diagnostic(:already_open, mark_position(line))
    :not_open => Diagnostic(:not_open, mark_position(line))
    :mismatch => Diagnostic(:mismatch, line.name.at)
    :zero_run => Diagnostic(:zero_run, line.distance.at)
  }
}

fn mark_position(line: ObservationLine) -> Position {
  line.mark?.at else panic("only a line with a mark starts or finishes a run")
}
