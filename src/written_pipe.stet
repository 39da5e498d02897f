// What the spec says of one pipe block as a whole: when it's valid, and its total and grade (R9 to
// R11, and R13). Only claims use this, and it has to stay apart from the code that it judges.
import ./declarations { line_declaring }
import ./statements { CodeLine, ObservationLine }
import ./survey { Direction, Observation, is_each_allowed, is_nothing_open, may_follow, open_start }

// A block's lines so far, with what was declared before it.
pub spec data WrittenPipe {
  id: Text,
  direction: Direction,
  length: Int,
  thresholds: [Int],
  code_lines: [CodeLine],
  observations: [Observation],
}

pub spec fn written_observation(line: ObservationLine) -> Observation {
  kind = if line.mark is some(mark) { mark.value } else { :point }
  Observation { distance: line.distance.value, code: line.name.value, kind }
}

// R9 and R10
pub spec fn WrittenPipe.allows(self, line: ObservationLine) -> Bool {
  line_declaring(@code_lines, line.name.value) is some(code)
    and (code.can_run or line.mark is none)
    and may_follow(@direction, @length, @observations, written_observation(line))
}

pub spec fn WrittenPipe.followed_by(self, line: ObservationLine) -> WrittenPipe {
  WrittenPipe { ..self, observations: @observations + [written_observation(line)] }
}

// P1
pub spec fn WrittenPipe.is_paired(self) -> Bool {
  is_each_allowed(@direction, @length, @observations) and is_nothing_open(@observations)
}

// R13: what an observation adds to the total. A run is counted at its finish.
pub spec fn amount(code_lines: [CodeLine], earlier: [Observation], next: Observation) -> Int {
  score = line_declaring(code_lines, next.code)?.score.value else 0
  match next.kind {
    :point => score
    :start(_) => 0
    :finish(number) => {
      start = open_start(earlier, number) else return 0
      centimetres = max(next.distance - start.distance, start.distance - next.distance)
      score * ((centimetres + 99) / 100)
    }
  }
}

pub spec fn WrittenPipe.total(self) -> Int {
  range_list(0, @observations.size)
    .sum(at => amount(@code_lines, @observations[..at], @observations[at]))
}

pub spec fn WrittenPipe.grade(self) -> Int { 1 + @thresholds.count(least => least <= @total()) }
