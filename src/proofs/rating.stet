// Why what the camera has passed comes to the same as the spec's points and runs.
part of rating

spec fn sightings_in(
  code_lines: [CodeLine],
  kind: CodeKind,
  observations: [Observation],
) -> [Sighting] {
  last = observations.last() else return []
  earlier = sightings_in(code_lines, kind, observations[..observations.size - 1])
  score = score_as(code_lines, kind, last.code) else return earlier
  earlier + [sighting(last.distance, last.role, score)]
}

spec fn sightings_of(pipe: WrittenPipe, kind: CodeKind) -> [Sighting] {
  sightings_in(pipe.code_lines, kind, pipe.observations)
}

spec fn is_allowed(pipe: WrittenPipe) -> Bool {
  is_each_allowed(pipe.direction, pipe.length, pipe.observations)
}

spec fn without_last(pipe: WrittenPipe) -> WrittenPipe {
  WrittenPipe { ..pipe, observations: pipe.observations[..max(pipe.observations.size - 1, 0)] }
}

proof fn earlier_are_allowed(pipe: WrittenPipe) {
  require is_allowed(pipe), pipe.observations.size > 0

  spec earlier = without_last(pipe)
  claim is_allowed(earlier)
  claim may_follow(
    pipe.direction,
    pipe.length,
    earlier.observations,
    pipe.observations[earlier.observations.size],
  )
}

// Whether a distance is in the pipe, and the camera has come at least that far.
spec fn is_passed(pipe: WrittenPipe, distance: Int) -> Bool {
  0 <= distance <= pipe.length
    and pipe.observations.last() is some(last)
    and not is_before(pipe.direction, last.distance, distance)
}

proof fn open_start_is_passed(pipe: WrittenPipe, number: RunNumber) {
  require is_allowed(pipe)
  decreases pipe.observations.size
  claim if open_start(pipe.observations, number) is some(start) { is_passed(pipe, start.distance) }

  if pipe.observations.size > 0 { open_start_is_passed(without_last(pipe), number) }
}

proof fn all_are_passed(pipe: WrittenPipe, kind: CodeKind) {
  require is_allowed(pipe)
  decreases pipe.observations.size
  claim every item in sightings_of(pipe, kind) { is_passed(pipe, item.distance) }
  claim every defect in defects_of(pipe, kind) { 0 <= defect.low <= defect.high <= pipe.length }

  last = pipe.observations.last() else return
  all_are_passed(without_last(pipe), kind)
  if last.role is :finish(number) { open_start_is_passed(without_last(pipe), number) }
}

// The score of the run with this number, if it's open and the camera has seen it cover a piece.
spec fn open_score(pipe: WrittenPipe, kind: CodeKind, piece: Int, number: Int) -> Int {
  if not (1 <= number <= 99) { return 0 }
  start = open_start(pipe.observations, number) else return 0
  if not is_before_piece(pipe.direction, start.distance, piece) { return 0 }
  score_as(pipe.code_lines, kind, start.code) else 0
}

spec fn open_weight(pipe: WrittenPipe, kind: CodeKind, piece: Int) -> Int {
  range_list(0, 100).sum(number => open_score(pipe, kind, piece, number))
}

proof fn open_weight_changes(pipe: WrittenPipe, kind: CodeKind, piece: Int, changed: Int) {
  require pipe.observations.last() is some(last) and match last.role {
    :point => changed == 0
    :start(number) | :finish(number) => changed == number
  }

  spec earlier = without_last(pipe)
  claim open_weight(pipe, kind, piece) - open_score(pipe, kind, piece, changed)
    == open_weight(earlier, kind, piece) - open_score(earlier, kind, piece, changed)

  sum_differs_at(
    range_list(0, 100),
    changed,
    number => open_score(pipe, kind, piece, number),
    number => open_score(earlier, kind, piece, number),
  )
}

proof fn weights_agree(pipe: WrittenPipe, kind: CodeKind, piece: Int) {
  require is_allowed(pipe)
  decreases pipe.observations.size
  claim weight_sighted(pipe.direction, sightings_of(pipe, kind), piece)
    == weight_on(defects_of(pipe, kind), piece) + open_weight(pipe, kind, piece)

  if pipe.observations.last() is some(last) {
    earlier_are_allowed(pipe)
    weights_agree(without_last(pipe), kind, piece)
    match last.role {
      :point => open_weight_changes(pipe, kind, piece, 0)
      :start(number) => open_weight_changes(pipe, kind, piece, number)
      :finish(number) => {
        open_weight_changes(pipe, kind, piece, number)
        open_start_is_passed(without_last(pipe), number)
      }
    }
  } else {
    sum_bounds(range_list(0, 100), number => open_score(pipe, kind, piece, number), 0, 0)
  }
}

proof fn points_agree(pipe: WrittenPipe, kind: CodeKind, from: Int) {
  require is_allowed(pipe)
  decreases pipe.observations.size
  claim points_sighted(sightings_of(pipe, kind), from) == points_in(defects_of(pipe, kind), from)

  if pipe.observations.size > 0 { points_agree(without_last(pipe), kind, from) }
}

spec fn is_open_at(pipe: WrittenPipe, kind: CodeKind, number: RunNumber, distance: Int) -> Bool {
  open_start(pipe.observations, number) is some(start)
    and start.distance == distance
    and score_as(pipe.code_lines, kind, start.code) is not none
}

proof fn distances_agree(pipe: WrittenPipe, kind: CodeKind, distance: Int) {
  require is_allowed(pipe)
  decreases pipe.observations.size
  claim is_sighted(sightings_of(pipe, kind), distance)
    == (is_observed(defects_of(pipe, kind), distance)
      or any number: RunNumber { is_open_at(pipe, kind, number, distance) })

  last = pipe.observations.last() else return
  earlier = without_last(pipe)
  earlier_are_allowed(pipe)
  distances_agree(earlier, kind, distance)
  prove every number: RunNumber {
    is_open_at(pipe, kind, number, distance)
      == if last.role == :start(number) {
        last.distance == distance and score_as(pipe.code_lines, kind, last.code) is not none
      } else {
        last.role != :finish(number) and is_open_at(earlier, kind, number, distance)
      }
  }
}

// At most 99 runs are open, and each scores at most 100.
proof fn open_weight_fits(pipe: WrittenPipe, kind: CodeKind) {
  require is_allowed(pipe), are_scores_in_range(pipe.code_lines)
  claim 0 <= sightings_of(pipe, kind).sum(item => item.change) <= 9900

  beyond = if pipe.direction == :down { pipe.length } else { -1 }
  all_are_passed(pipe, kind)
  weights_agree(pipe, kind, beyond)
  prove weight_on(defects_of(pipe, kind), beyond) == 0
  sum_bounds(range_list(1, 100), number => open_score(pipe, kind, beyond, number), 0, 100)
}

// What `Rater.observe` has to know of the next observation.
proof fn observation_fits(pipe: WrittenPipe, kind: CodeKind, next: Observation) {
  require is_allowed(pipe), are_scores_in_range(pipe.code_lines), pipe.length <= 999_999
  require may_follow(pipe.direction, pipe.length, pipe.observations, next)

  spec after = pipe.with_observation(next)
  spec amount = written_pipe.amount(pipe.code_lines, pipe.observations, next)
  claim is_allowed(after) and 0 <= amount <= max_amount
  claim every item in sightings_of(pipe, kind) {
    not is_before(pipe.direction, next.distance, item.distance)
  }

  claim if score_as(pipe.code_lines, kind, next.code) is some(score) {
    added = sighting(next.distance, next.role, score)
    sightings_of(after, kind) == sightings_of(pipe, kind) + [added]
      and 0 <= sightings_of(pipe, kind).sum(item => item.change) + added.change <= 9900
      and total_of(defects_of(after, kind)) == total_of(defects_of(pipe, kind)) + amount
  } else {
    sightings_of(after, kind) == sightings_of(pipe, kind)
      and defects_of(after, kind) == defects_of(pipe, kind)
  }

  prove after.observations[..pipe.observations.size] == pipe.observations
  prove is_allowed(after)
  all_are_passed(pipe, kind)
  open_weight_fits(after, kind)
  if next.role is :finish(number) { open_start_is_passed(pipe, number) }
}

proof fn scores_agree(pipe: WrittenPipe, kind: CodeKind, from: Int, piece: Int) {
  require pipe.is_paired()
  claim score_sighted(pipe.direction, sightings_of(pipe, kind), from, piece)
    == points_in(defects_of(pipe, kind), from) + weight_on(defects_of(pipe, kind), piece)
  claim is_sighted(sightings_of(pipe, kind), from) == is_observed(defects_of(pipe, kind), from)

  points_agree(pipe, kind, from)
  weights_agree(pipe, kind, piece)
  distances_agree(pipe, kind, from)
}

proof fn peak_is_worst_metre(pipe: WrittenPipe, kind: CodeKind, peak: Peak?) {
  require pipe.is_paired(), pipe.length <= 999_999
  require is_peak(pipe.direction, sightings_of(pipe, kind), peak)
  claim match peak {
    some(found) => is_worst_metre(defects_of(pipe, kind), found.score, found.at)
    none => defects_of(pipe, kind) == []
  }

  (defects, seen) = (defects_of(pipe, kind), sightings_of(pipe, kind))
  if peak is some(found) {
    prove every from: Int {
      stretch_score(defects, from) < found.score
        or (stretch_score(defects, from) == found.score
          and (found.at <= from or not is_observed(defects, from)))
    } by {
      piece = heaviest_piece(defects, from - 1, from + 99)
      scores_agree(pipe, kind, from, piece)

      // A stretch that's wholly outside the pipe scores nothing.
      if not (-99 <= from <= pipe.length + 1) { all_are_passed(pipe, kind) }
    }

    prove every piece: Int {
      if found.is_reached(pipe.direction, seen, piece) {
        is_observed(defects, found.at) and stretch_score(defects, found.at) >= found.score
      }
    } by {
      scores_agree(pipe, kind, found.at, piece)
    }
  } else if defects.first() is some(defect) {
    distances_agree(pipe, kind, defect.low)
  }
}
