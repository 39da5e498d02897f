// Finds the worst metre among one kind's observations (R16). It takes them one at a time, in the
// camera's order, and keeps only what it needs of the last metre.
part proofs/peak_finder

import ./scoring { Distance, Score, Total }
import ./sightings {
  Sighting, is_before, is_before_piece, is_sighted, points_sighted, score_sighted, weight_sighted,
}
import ./survey { Direction, Role }

// A stretch takes in this many centimetres past its beginning.
const reach = 99

// The scores of some runs, added up. At most 99 runs are open at once.
type Weight = Int where 0 <= it <= 9900

pub data Peak { score: Total, at: Distance }

// A distance that has observations, and how things stood as the camera came up to it. Weights are
// only compared between stops, so a run isn't added to one that starts where it finishes.
data Stop { distance: Distance, points_before: Total, weight_before: Weight }

pub type PeakFinder {
  points: Total,        // The scores of all the points so far.
  weight: Weight,       // The runs that are open.
  stops: Deque<Stop>,   // Those in reach of the latest one.
  earlier_peak: Peak?,  // As it was before the latest stop.
  pub readonly direction: ProofOnly<Direction>,
  pub readonly seen: ProofOnly<List<Sighting>>,
}
  claim @points == @seen.sum(item => item.points) and @weight == @seen.sum(item => item.change)
  claim every item in @seen { item.points >= 0 }
  claim every stop in @stops.items() { stop.points_before <= @points }
  claim are_latest_stops(@direction, @seen, @stops.items())
  claim match @stops.items().last() {
    some(latest) => is_peak_before(@direction, @seen, latest.distance, @earlier_peak)
    none => @earlier_peak is none
  }

// The stretch at the peak scores at least this much, by the bundle on this piece.
pub spec fn Peak.is_reached(self, direction: Direction, seen: [Sighting], piece: Int) -> Bool {
  is_sighted(seen, @at)
    and @at - 1 <= piece <= @at + 99
    and score_sighted(direction, seen, @at, piece) >= @score
}

// This stretch and piece score no more than the peak, and wouldn't win a tie with it.
pub spec fn is_within(
  peak: Peak?,
  direction: Direction,
  seen: [Sighting],
  from: Int,
  piece: Int,
) -> Bool {
  score = score_sighted(direction, seen, from, piece)
  match peak {
    some(found) => score < found.score
      or (score == found.score and (found.at <= from or not is_sighted(seen, from)))
    none => score <= 0 and not is_sighted(seen, from)
  }
}

pub spec fn sighting(distance: Int, role: Role, score: Int) -> Sighting {
  match role {
    :point => Sighting { distance, points: score, change: 0 }
    :start(_) => Sighting { distance, points: 0, change: score }
    :finish(_) => Sighting { distance, points: 0, change: -score }
  }
}

pub fn PeakFinder.new(direction: Direction) -> PeakFinder {
  claim result.direction == direction and result.seen == []

  PeakFinder {
    points: 0,
    weight: 0,
    stops: Deque(),
    earlier_peak: none,
    direction: proof_only(direction),
    seen: proof_only([]),
  }
}

pub fn PeakFinder.add(edit self, distance: Distance, role: Role, score: Score) {
  spec next = sighting(distance, role, score)
  proved require every item in @seen { not is_before(@direction, distance, item.distance) }
  proved require 0 <= @seen.sum(item => item.change) + next.change <= 9900
  claim @seen == old @seen + [next] and @direction == old @direction

  spec before = @stops.items()
  spec var dropped = 0
  if @stops.last()?.distance != distance {
    @earlier_peak = @peak()
    proof peak_is_left_behind(@direction, @seen, before, distance, @earlier_peak)
    while @stops.first() is some(first) and (distance - first.distance).abs() > reach {
      invariant 0 <= dropped <= before.size and @stops.items() == before[dropped..]

      // Only stops that are out of reach are dropped.
      invariant every at in 0..dropped { not is_in_reach(before[at].distance, distance) }

      @stops.pop_front()
      spec dropped += 1
    }

    stop = Stop { distance, points_before: @points, weight_before: @weight }
    @stops.push_back(stop)
    proof stops_after_moving(@direction, @seen, before, dropped, stop, next)
  } else {
    proof stops_after_staying(@direction, @seen, before, next)
  }

  match role {
    :point => @points += score
    :start(_) => @weight += score
    :finish(_) => @weight -= score
  }

  proof earlier_peak_stands(@direction, @seen, next, @earlier_peak)
  @seen = proof_only(@seen + [next])
}

// This is none if there are no observations.
pub fn PeakFinder.peak(self) -> Peak? {
  claim is_peak(@direction, @seen, result)

  first = try @stops.first()
  last = try @stops.last()
  points: Total = @points - first.points_before
  latest = Peak {
    score: points + heaviest(@stops, @weight),
    at: min(first.distance, last.distance),
  }

  proof latest_is_reached(@direction, @seen, @stops.items(), heaviest(@stops, @weight), latest)
  proof latest_bounds_the_rest(@direction, @seen, @stops.items(), heaviest(@stops, @weight), latest)
  if @earlier_peak is some(earlier) and earlier.outranks(latest) { earlier } else { latest }
}

pub spec fn is_peak(direction: Direction, seen: [Sighting], peak: Peak?) -> Bool {
  found = peak else return seen == []
  (any piece: Int { found.is_reached(direction, seen, piece) }) and every from: Int, piece: Int {
    if from - 1 <= piece <= from + 99 { is_within(found, direction, seen, from, piece) }
  }
}

fn heaviest(stops: Deque<Stop>, open_weight: Weight) -> Weight {
  claim is_heaviest(stops.items(), open_weight, result)

  var weight = open_weight
  for stop in stops { weight = max(weight, stop.weight_before) }
  weight
}

fn Peak.outranks(self, other: Peak) -> Bool {
  @score > other.score or (@score == other.score and @at < other.at)
}
