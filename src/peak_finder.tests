data Seen { distance: Distance, role: Role, score: Score }

// Returns the score and the place of the peak, having checked that both directions agree on it.
fn peak_of(points: [(Distance, Score)], runs: [(Distance, Distance, Score)] = []) -> Text {
  var found = List<Text>()
  for is_down in [true, false] {
    var seen = points.map(((distance, score)) => Seen { distance, role: :point, score })

    // The sort is stable, so at one distance each start comes before any finish.
    for (from, to, score) in runs {
      seen.push(Seen { distance: if is_down { from } else { to }, role: :start(1), score })
    }

    for (from, to, score) in runs {
      seen.push(Seen { distance: if is_down { to } else { from }, role: :finish(1), score })
    }

    seen.sort_by(item => if is_down { Int(item.distance) } else { -item.distance })
    var finder = PeakFinder.new(if is_down { :down } else { :up })
    for item in seen { finder.add(item.distance, item.role, item.score) }
    found.push(finder.peak().map(peak => "{peak.score} at {peak.at}") else "none")
  }

  expect found[0] == found[1]
  found[0]
}

expect peak_of([]) == "none"

test "a stretch takes in 0.99 m, with both ends" {
  expect peak_of([(150, 3), (249, 3)]) == "6 at 150"
  expect peak_of([(150, 3), (250, 3)]) == "3 at 150"
  expect peak_of([(0, 1), (60, 2), (120, 4), (120, 4), (999_999, 9)]) == "10 at 60"
}

test "a tie goes to the least distance" {
  expect peak_of([(50, 3), (90, 3), (2000, 3), (2050, 3)]) == "6 at 50"
}

test "a run weighs its score, whatever its length" {
  expect peak_of([], [(100, each(101, 9000), 7)]) == "7 at 100"
}

test "runs add up only where they share a piece of pipe" {
  expect peak_of([], [(0, 500, 2), (500, 1000, 5)]) == "5 at 500"
  expect peak_of([], [(0, 500, 2), (499, 1000, 5)]) == "7 at 499"
  expect peak_of([], [(200, 220, 2), (250, 260, 5)]) == "5 at 200"
}

test "a run counts in a stretch that it touches only by its end" {
  expect peak_of([(599, 3)], [(0, 500, 2)]) == "5 at 500"
  expect peak_of([(600, 3)], [(0, 500, 2)]) == "3 at 600"
  expect peak_of([(401, 3)], [(500, 1000, 2)]) == "5 at 401"
  expect peak_of([(400, 3)], [(500, 1000, 2)]) == "3 at 400"
}

test "a run counts in a stretch that holds neither of its ends" {
  expect peak_of([(500, 3)], [(0, 1000, 2)]) == "5 at 500"
}

test "it keeps one stop for each distance in the last metre" {
  var finder = PeakFinder.new(:down)
  for step in 0..3000 { finder.add(step / 10, :point, 1) }
  expect finder.stops.size == 100 and finder.peak() == Peak { score: 1000, at: 0 }
}
