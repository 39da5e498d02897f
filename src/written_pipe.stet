// What the spec says of one pipe block as a whole: when it's valid, and its total and grade (R9 to
// R11, R13 and R17). Only claims use this, and it has to stay apart from the code that it judges.
import ./declarations { line_declaring }
import ./scoring { Distance }
import ./statements { CodeLine, ObservationLine, PeaksLine }
import ./survey {
  Direction, Observation, RunNumber, is_each_allowed, is_nothing_open, may_follow, may_move_to,
  open_start,
}

// A block's lines so far, with what was declared before it.
pub spec data WrittenPipe {
  id: Text,
  direction: Direction,
  length: Int,
  thresholds: [Int],
  peaks_lines: [PeaksLine],
  code_lines: [CodeLine],
  observations: [Observation],
}

pub spec fn written_observation(line: ObservationLine) -> Observation {
  role = if line.mark is some(mark) { mark.value } else { :point }
  Observation { distance: line.distance.value, code: line.name.value, role }
}

// R9 and R10
pub spec fn WrittenPipe.allows(self, line: ObservationLine) -> Bool {
  line_declaring(@code_lines, line.name.value) is some(code)
    and (code.can_run or line.mark is none)
    and may_follow(@direction, @length, @observations, written_observation(line))
}

pub spec fn WrittenPipe.followed_by(self, line: ObservationLine) -> WrittenPipe {
  @with_observation(written_observation(line))
}

pub spec fn WrittenPipe.with_observation(self, next: Observation) -> WrittenPipe {
  WrittenPipe { ..self, observations: @observations + [next] }
}

// P1
pub spec fn WrittenPipe.is_paired(self) -> Bool {
  is_each_allowed(@direction, @length, @observations) and is_nothing_open(@observations)
}

// R17, with R9's range and order. By P1, no run may finish where it starts.
pub spec fn WrittenPipe.may_stop_at(self, distance: Distance) -> Bool {
  may_move_to(@direction, @length, @observations, distance)
    and every number: RunNumber { open_start(@observations, number)?.distance != distance }
}

// R17: the pipe with a finish at this distance for each open run.
pub spec fn WrittenPipe.finished_at(self, distance: Distance) -> WrittenPipe {
  @finished_below(100, distance)
}

// The same, for just the run numbers below a limit.
pub spec fn WrittenPipe.finished_below(self, limit: Int, distance: Distance) -> WrittenPipe {
  decreases limit
  claim result == WrittenPipe { ..self, observations: result.observations }

  // Just those runs are finished, and the camera can still stop where it could before.
  claim every number: RunNumber {
    open_start(result.observations, number)
      == if number < limit <= 100 { none } else { open_start(@observations, number) }
  }

  claim if may_move_to(@direction, @length, @observations, distance) {
    may_move_to(@direction, @length, result.observations, distance)
  }

  number = limit - 1
  if not (1 <= number <= 99) { return self }
  earlier = @finished_below(number, distance)
  start = open_start(@observations, number) else return earlier
  earlier.with_observation(Observation { distance, code: start.code, role: :finish(number) })
}

// A whole block, with the DISTANCE of its `abandon` line if that's what closed it.
pub spec data ClosedPipe { written: WrittenPipe, abandoned_at: Distance? }

// What its totals and ratings are worked out from.
pub spec fn ClosedPipe.scored(self) -> WrittenPipe {
  if @abandoned_at is some(distance) { @written.finished_at(distance) } else { @written }
}

// R13: what an observation adds to the total. A run is counted at its finish.
pub spec fn amount(code_lines: [CodeLine], earlier: [Observation], next: Observation) -> Int {
  score = line_declaring(code_lines, next.code)?.score.value else 0
  match next.role {
    :point => score
    :start(_) => 0
    :finish(number) => {
      start = open_start(earlier, number) else return 0
      centimetres = max(next.distance - start.distance, start.distance - next.distance)
      score * ((centimetres + 99) / 100)
    }
  }
}

pub spec fn WrittenPipe.total(self) -> Int {
  range_list(0, @observations.size)
    .sum(at => amount(@code_lines, @observations[..at], @observations[at]))
}

pub spec fn WrittenPipe.grade(self) -> Int { 1 + @thresholds.count(least => least <= @total()) }

// No defect goes unscored: each point and each finished run adds at least its code's score.
pub proof fn each_defect_counts(pipe: WrittenPipe, line: ObservationLine) {
  require pipe.allows(line), written_observation(line).role is not :start(_)
  require every code in pipe.code_lines { code.score.value >= 1 }
  claim line_declaring(pipe.code_lines, line.name.value) is some(code)
    and pipe.followed_by(line).total() >= pipe.total() + code.score.value
}

// Abandoning a survey hides nothing. All that was observed is kept, and each open run adds its
// code's score for each metre that it has begun, which is at least one.
pub proof fn open_runs_count(pipe: WrittenPipe, distance: Distance) {
  require pipe.may_stop_at(distance)

  spec finished = pipe.finished_at(distance)
  claim pipe.observations.is_prefix_of(finished.observations)
  claim finished.total()
    == pipe.total() + range_list(1, 100).sum(number => open_amount(pipe, number, distance))
  claim every number: RunNumber {
    if open_start(pipe.observations, number) is some(start) {
      metres_begun(start.distance, distance) >= 1
    }
  }

  open_runs_count_below(pipe, 100, distance)
}

spec fn metres_begun(from: Int, to: Int) -> Int { (max(to - from, from - to) + 99) / 100 }

spec fn open_amount(pipe: WrittenPipe, number: Int, distance: Int) -> Int {
  if not (1 <= number <= 99) { return 0 }
  start = open_start(pipe.observations, number) else return 0
  (line_declaring(pipe.code_lines, start.code)?.score.value else 0)
    * metres_begun(start.distance, distance)
}

proof fn open_runs_count_below(pipe: WrittenPipe, limit: Int, distance: Distance) {
  require 1 <= limit <= 100
  decreases limit

  spec finished = pipe.finished_below(limit, distance)
  claim pipe.observations.is_prefix_of(finished.observations)
  claim finished.total()
    == pipe.total() + range_list(1, limit).sum(number => open_amount(pipe, number, distance))

  if limit > 1 { open_runs_count_below(pipe, limit - 1, distance) }
}

// Whether one pipe is the other as a camera would see it from the opposite manhole.
pub spec fn WrittenPipe.is_mirror_of(self, other: WrittenPipe) -> Bool {
  self == WrittenPipe { ..other, direction: @direction, observations: @observations }
    and @direction != other.direction
    and are_mirrored(@length, @observations, other.observations)
}

pub spec fn are_mirrored(length: Int, these: [Observation], those: [Observation]) -> Bool {
  these.size == those.size
    and every at in 0..these.size { is_mirrored(length, these[at], those[at]) }
}

pub spec fn is_mirrored(length: Int, this: Observation, that: Observation) -> Bool {
  this.distance == length - that.distance and this.code == that.code and this.role == that.role
}

// P4
pub proof fn mirror_is_graded_alike(pipe: WrittenPipe, mirror: WrittenPipe) {
  require mirror.is_mirror_of(pipe)
  claim mirror.is_paired() == pipe.is_paired()
  claim mirror.total() == pipe.total() and mirror.grade() == pipe.grade()

  (these, those) = (mirror.observations, pipe.observations)
  prove every at in 0..these.size {
    may_follow(mirror.direction, pipe.length, these[..at], these[at])
        == may_follow(pipe.direction, pipe.length, those[..at], those[at])
      and amount(pipe.code_lines, these[..at], these[at])
        == amount(pipe.code_lines, those[..at], those[at])
  } by {
    if these[at].role is :start(number) | :finish(number) {
      open_starts_are_mirrored(pipe.length, these[..at], those[..at], number)
    }
  }
}

// P4 and P7 hold of abandoned pipes too, since finishing their runs leaves them mirrored.
pub proof fn mirror_is_abandoned_alike(
  pipe: WrittenPipe,
  distance: Distance,
  mirror: WrittenPipe,
  mirror_distance: Distance,
) {
  require mirror.is_mirror_of(pipe), mirror_distance == pipe.length - distance
  claim mirror.may_stop_at(mirror_distance) == pipe.may_stop_at(distance)
  claim mirror.finished_at(mirror_distance).is_mirror_of(pipe.finished_at(distance))

  prove every number: RunNumber {
    (open_start(mirror.observations, number)?.distance == mirror_distance)
      == (open_start(pipe.observations, number)?.distance == distance)
  } by {
    open_starts_are_mirrored(pipe.length, mirror.observations, pipe.observations, number)
  }

  finishes_are_mirrored(pipe, distance, mirror, mirror_distance, 100)
}

proof fn finishes_are_mirrored(
  pipe: WrittenPipe,
  distance: Distance,
  mirror: WrittenPipe,
  mirror_distance: Distance,
  limit: Int,
) {
  require mirror.is_mirror_of(pipe), mirror_distance == pipe.length - distance
  decreases limit
  claim mirror.finished_below(limit, mirror_distance)
    .is_mirror_of(pipe.finished_below(limit, distance))

  if 2 <= limit <= 100 {
    finishes_are_mirrored(pipe, distance, mirror, mirror_distance, limit - 1)
    open_starts_are_mirrored(pipe.length, mirror.observations, pipe.observations, limit - 1)
  }
}

pub proof fn open_starts_are_mirrored(
  length: Int,
  these: [Observation],
  those: [Observation],
  number: RunNumber,
) {
  require are_mirrored(length, these, those)

  claim match open_start(those, number) {
    some(that) => open_start(these, number) is some(this) and is_mirrored(length, this, that)
    none => open_start(these, number) is none
  }
}
