// Finds the worst metre among one kind's observations (R16). It takes them one at a time, in the
// camera's order, and keeps only what it needs of the last metre.
import ./scoring { Distance, Score, Total }
import ./survey { Kind }

// A stretch takes in this many centimetres past its beginning.
const reach = 99

// The scores of some runs, added up. At most 99 runs are open at once.
type Weight = Int where 0 <= it <= 9900

pub data Peak { score: Total, at: Distance }

// A distance that has observations, and how things stood as the camera came up to it. Weights are
// only compared between stops, so a run isn't added to one that starts where it finishes.
data Stop { distance: Distance, points_before: Total, weight_before: Weight }

pub type PeakFinder {
  points: Total,        // The scores of all the points so far.
  weight: Weight,       // The runs that are open.
  stops: Deque<Stop>,   // Those in reach of the latest one, so there are at most 100.
  earlier_peak: Peak?,  // As it was before the latest stop.
}

pub fn PeakFinder.new() -> PeakFinder {
  PeakFinder { points: 0, weight: 0, stops: Deque(), earlier_peak: none }
}

pub fn PeakFinder.add(edit self, distance: Distance, kind: Kind, score: Score) {
  if @stops.last()?.distance != distance {
    @earlier_peak = @peak()
    while @stops.first() is some(first) and (distance - first.distance).abs() > reach {
      @stops.pop_front()
    }

    @stops.push_back(Stop { distance, points_before: @points, weight_before: @weight })
  }

  match kind {
    :point => @points += score
    :start(_) => @weight += score
    :finish(_) => @weight -= score
  }
}

// This is none if there are no observations.
pub fn PeakFinder.peak(self) -> Peak? {
  first = try @stops.first()
  last = try @stops.last()
  var heaviest = @weight
  for stop in @stops { heaviest = max(heaviest, stop.weight_before) }

  latest = Peak {
    score: @points - first.points_before + heaviest,
    at: min(first.distance, last.distance),
  }

  if @earlier_peak is some(earlier) and earlier.outranks(latest) { earlier } else { latest }
}

fn Peak.outranks(self, other: Peak) -> Bool {
  @score > other.score or (@score == other.score and @at < other.at)
}
