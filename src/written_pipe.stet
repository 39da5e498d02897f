// What the spec says of one pipe block as a whole: when it's valid, and its total and grade (R9 to
// R11, R13 and R17). Only claims use this, and it has to stay apart from the code that it judges.
import ./declarations { line_declaring }
import ./scoring { Distance }
import ./statements { CodeLine, ObservationLine, PeaksLine }
import ./survey {
  Direction, Observation, RunNumber, is_each_allowed, is_nothing_open, may_follow, open_start,
}

// A block's lines so far, with what was declared before it.
pub spec data WrittenPipe {
  id: Text,
  direction: Direction,
  length: Int,
  thresholds: [Int],
  peaks_lines: [PeaksLine],
  code_lines: [CodeLine],
  observations: [Observation],
}

pub spec fn written_observation(line: ObservationLine) -> Observation {
  kind = if line.mark is some(mark) { mark.value } else { :point }
  Observation { distance: line.distance.value, code: line.name.value, kind }
}

// R9 and R10
pub spec fn WrittenPipe.allows(self, line: ObservationLine) -> Bool {
  line_declaring(@code_lines, line.name.value) is some(code)
    and (code.can_run or line.mark is none)
    and may_follow(@direction, @length, @observations, written_observation(line))
}

pub spec fn WrittenPipe.followed_by(self, line: ObservationLine) -> WrittenPipe {
  @with_observation(written_observation(line))
}

pub spec fn WrittenPipe.with_observation(self, next: Observation) -> WrittenPipe {
  WrittenPipe { ..self, observations: @observations + [next] }
}

// P1
pub spec fn WrittenPipe.is_paired(self) -> Bool {
  is_each_allowed(@direction, @length, @observations) and is_nothing_open(@observations)
}

// R17, with R9's range and order. By P1, no run may finish where it starts.
pub spec fn WrittenPipe.may_stop_at(self, distance: Distance) -> Bool {
  may_follow(@direction, @length, @observations, Observation { distance, code: "", kind: :point })
    and every number: RunNumber { open_start(@observations, number)?.distance != distance }
}

// R17: the pipe with a finish at this distance for each open run.
pub spec fn WrittenPipe.finished_at(self, distance: Distance) -> WrittenPipe {
  @finished_below(100, distance)
}

// The same, for just the run numbers below a limit.
pub spec fn WrittenPipe.finished_below(self, limit: Int, distance: Distance) -> WrittenPipe {
  decreases limit
  claim result == WrittenPipe { ..self, observations: result.observations }

  number = limit - 1
  if not (1 <= number <= 99) { return self }
  earlier = @finished_below(number, distance)
  start = open_start(@observations, number) else return earlier
  earlier.with_observation(Observation { distance, code: start.code, kind: :finish(number) })
}

// A whole block, with the DISTANCE of its `abandon` line if that's what closed it.
pub spec data ClosedPipe { written: WrittenPipe, abandoned_at: Distance? }

// What its totals and ratings are worked out from.
pub spec fn ClosedPipe.scored(self) -> WrittenPipe {
  if @abandoned_at is some(distance) { @written.finished_at(distance) } else { @written }
}

// R13: what an observation adds to the total. A run is counted at its finish.
pub spec fn amount(code_lines: [CodeLine], earlier: [Observation], next: Observation) -> Int {
  score = line_declaring(code_lines, next.code)?.score.value else 0
  match next.kind {
    :point => score
    :start(_) => 0
    :finish(number) => {
      start = open_start(earlier, number) else return 0
      centimetres = max(next.distance - start.distance, start.distance - next.distance)
      score * ((centimetres + 99) / 100)
    }
  }
}

pub spec fn WrittenPipe.total(self) -> Int {
  range_list(0, @observations.size)
    .sum(at => amount(@code_lines, @observations[..at], @observations[at]))
}

pub spec fn WrittenPipe.grade(self) -> Int { 1 + @thresholds.count(least => least <= @total()) }

// No defect goes unscored: each point and each finished run adds at least its code's score.
pub proof fn each_defect_counts(pipe: WrittenPipe, line: ObservationLine) {
  require pipe.allows(line), written_observation(line).kind is not :start(_)
  require every code in pipe.code_lines { code.score.value >= 1 }
  claim line_declaring(pipe.code_lines, line.name.value) is some(code)
    and pipe.followed_by(line).total() >= pipe.total() + code.score.value
}

// Whether one pipe is the other as a camera would see it from the opposite manhole.
pub spec fn WrittenPipe.is_mirror_of(self, other: WrittenPipe) -> Bool {
  self == WrittenPipe { ..other, direction: @direction, observations: @observations }
    and @direction != other.direction
    and are_mirrored(@length, @observations, other.observations)
}

pub spec fn are_mirrored(length: Int, these: [Observation], those: [Observation]) -> Bool {
  these.size == those.size
    and every at in 0..these.size { is_mirrored(length, these[at], those[at]) }
}

pub spec fn is_mirrored(length: Int, this: Observation, that: Observation) -> Bool {
  this.distance == length - that.distance and this.code == that.code and this.kind == that.kind
}

// P4
pub proof fn mirror_is_graded_alike(pipe: WrittenPipe, mirror: WrittenPipe) {
  require mirror.is_mirror_of(pipe)
  claim mirror.is_paired() == pipe.is_paired()
  claim mirror.total() == pipe.total() and mirror.grade() == pipe.grade()

  (these, those) = (mirror.observations, pipe.observations)
  prove every at in 0..these.size {
    may_follow(mirror.direction, pipe.length, these[..at], these[at])
        == may_follow(pipe.direction, pipe.length, those[..at], those[at])
      and amount(pipe.code_lines, these[..at], these[at])
        == amount(pipe.code_lines, those[..at], those[at])
  } by {
    if these[at].kind is :start(number) | :finish(number) {
      open_starts_are_mirrored(pipe.length, these[..at], those[..at], number)
    }
  }
}

pub proof fn open_starts_are_mirrored(
  length: Int,
  these: [Observation],
  those: [Observation],
  number: RunNumber,
) {
  require are_mirrored(length, these, those)

  claim match open_start(those, number) {
    some(that) => open_start(these, number) is some(this) and is_mirrored(length, this, that)
    none => open_start(these, number) is none
  }
}
