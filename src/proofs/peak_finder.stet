// Why the last metre's stops are enough to find the peak.
part of peak_finder

spec fn is_in_reach(this: Int, that: Int) -> Bool { -99 <= this - that <= 99 }

spec fn points_before(direction: Direction, seen: [Sighting], distance: Int) -> Int {
  seen.sum(item => if is_before(direction, item.distance, distance) { item.points } else { 0 })
}

// The pieces on which the camera comes up to a distance, and leaves it.
spec fn piece_before(direction: Direction, distance: Int) -> Int {
  if direction == :down { distance - 1 } else { distance }
}

spec fn piece_after(direction: Direction, distance: Int) -> Int {
  if direction == :down { distance } else { distance - 1 }
}

spec fn Stop.is_right_for(self, direction: Direction, seen: [Sighting]) -> Bool {
  is_sighted(seen, @distance)
    and @points_before == points_before(direction, seen, @distance)
    and @weight_before == weight_sighted(direction, seen, piece_before(direction, @distance))
}

// There's one stop for each sighted distance in reach of the latest, in the camera's order.
spec fn are_latest_stops(direction: Direction, seen: [Sighting], stops: [Stop]) -> Bool {
  latest = stops.last()?.distance else return seen == []
  (every stop in stops {
    is_in_reach(stop.distance, latest) and stop.is_right_for(direction, seen)
  })
    and (every later in 0..stops.size, earlier in 0..later {
      is_before(direction, stops[earlier].distance, stops[later].distance)
    })
    and (every item in seen { not is_before(direction, latest, item.distance) })
    and every item in seen {
      if is_in_reach(item.distance, latest) {
        any stop in stops { stop.distance == item.distance }
      }
    }
}

// Whether the camera has passed the whole of a stretch by the time it's at this distance.
spec fn is_behind(direction: Direction, from: Int, distance: Int) -> Bool {
  if direction == :down { from + 99 < distance } else { from > distance }
}

// Like `is_peak`, for just the stretches that no later observation can change.
spec fn is_peak_before(direction: Direction, seen: [Sighting], distance: Int, peak: Peak?) -> Bool {
  (if peak is some(found) {
    any piece: Int {
      found.is_reached(direction, seen, piece) and not is_before_piece(direction, distance, piece)
    }
  })
    and every from: Int, piece: Int {
      if is_behind(direction, from, distance) and from - 1 <= piece <= from + 99 {
        is_within(peak, direction, seen, from, piece)
      }
    }
}

spec fn is_heaviest(stops: [Stop], open_weight: Int, weight: Int) -> Bool {
  weight >= open_weight
    and (every stop in stops { weight >= stop.weight_before })
    and (weight == open_weight or any stop in stops { weight == stop.weight_before })
}

proof fn stops_after_staying(
  direction: Direction,
  seen: [Sighting],
  stops: [Stop],
  next: Sighting,
) {
  require are_latest_stops(direction, seen, stops), stops.last()?.distance == next.distance
  claim are_latest_stops(direction, seen + [next], stops)
}

proof fn stops_after_moving(
  direction: Direction,
  seen: [Sighting],
  stops: [Stop],
  dropped: Int,
  stop: Stop,
  next: Sighting,
) {
  require are_latest_stops(direction, seen, stops), 0 <= dropped <= stops.size
  require every item in seen { is_before(direction, item.distance, next.distance) }
  require every at in 0..dropped { not is_in_reach(stops[at].distance, next.distance) }
  require dropped == stops.size or is_in_reach(stops[dropped].distance, next.distance)
  require stop.distance == next.distance
  require stop.points_before == seen.sum(item => item.points)
  require stop.weight_before == seen.sum(item => item.change)
  claim are_latest_stops(direction, seen + [next], stops[dropped..] + [stop])

  prove every earlier in stops { is_before(direction, earlier.distance, next.distance) }
  prove every earlier in stops { earlier.is_right_for(direction, seen + [next]) }
  prove stop.is_right_for(direction, seen + [next])
}

proof fn peak_is_left_behind(
  direction: Direction,
  seen: [Sighting],
  stops: [Stop],
  distance: Int,
  peak: Peak?,
) {
  require are_latest_stops(direction, seen, stops), is_peak(direction, seen, peak)
  require every item in seen { is_before(direction, item.distance, distance) }
  claim is_peak_before(direction, seen, distance, peak)

  if peak is some(found) and stops.last() is some(latest) {
    prove every piece: Int {
      if found.is_reached(direction, seen, piece) and is_before_piece(direction, distance, piece) {
        found.is_reached(direction, seen, piece_after(direction, latest.distance))
      }
    }
  }
}

proof fn earlier_peak_stands(direction: Direction, seen: [Sighting], next: Sighting, peak: Peak?) {
  require is_peak_before(direction, seen, next.distance, peak), next.points >= 0
  claim is_peak_before(direction, seen + [next], next.distance, peak)
}

// The peak that `PeakFinder.peak` works out from the stops.
spec fn is_latest(
  direction: Direction,
  seen: [Sighting],
  stops: [Stop],
  weight: Int,
  peak: Peak,
) -> Bool {
  stops.size > 0
    and are_latest_stops(direction, seen, stops)
    and (every item in seen { item.points >= 0 })
    and is_heaviest(stops, seen.sum(item => item.change), weight)
    and peak.score == seen.sum(item => item.points) - stops[0].points_before + weight
    and peak.at == min(stops[0].distance, stops[stops.size - 1].distance)
}

proof fn latest_is_reached(
  direction: Direction,
  seen: [Sighting],
  stops: [Stop],
  weight: Int,
  peak: Peak,
) {
  require is_latest(direction, seen, stops, weight, peak)
  claim any piece: Int { peak.is_reached(direction, seen, piece) }

  last = stops[stops.size - 1].distance
  if stops.first_where(stop => stop.weight_before == weight) is some(stop) {
    prove peak.is_reached(direction, seen, piece_before(direction, stop.distance))
  } else {
    prove weight_sighted(direction, seen, piece_after(direction, last))
      == seen.sum(item => item.change)
  }
}

proof fn latest_bounds_the_rest(
  direction: Direction,
  seen: [Sighting],
  stops: [Stop],
  weight: Int,
  peak: Peak,
) {
  require is_latest(direction, seen, stops, weight, peak)
  claim every from: Int, piece: Int {
    if not is_behind(direction, from, stops[stops.size - 1].distance)
        and from - 1 <= piece <= from + 99 {
      is_within(peak, direction, seen, from, piece)
    }
  } by {
    latest_bounds(direction, seen, stops, weight, peak, from, piece)
  }
}

proof fn latest_bounds(
  direction: Direction,
  seen: [Sighting],
  stops: [Stop],
  weight: Int,
  peak: Peak,
  from: Int,
  piece: Int,
) {
  require is_latest(direction, seen, stops, weight, peak)
  require not is_behind(direction, from, stops[stops.size - 1].distance),
    from - 1 <= piece <= from + 99
  claim is_within(peak, direction, seen, from, piece)

  // The stretch holds nothing from before the first stop, so it has no more points than the peak.
  prove points_before(direction, seen, stops[0].distance) + points_sighted(seen, from)
    <= seen.sum(item => item.points)

  // Nothing opens or closes between a piece and the next stop.
  if stops.find_where(stop => not is_before_piece(direction, stop.distance, piece)) is some(at) {
    other = piece_before(direction, stops[at].distance)
    prove every item in seen {
      is_before_piece(direction, item.distance, piece)
        == is_before_piece(direction, item.distance, other)
    }

    prove weight_sighted(direction, seen, piece) == weight_sighted(direction, seen, other)
    prove weight_sighted(direction, seen, piece) <= weight
  } else {
    prove every item in seen { is_before_piece(direction, item.distance, piece) }
    prove weight_sighted(direction, seen, piece) == seen.sum(item => item.change)
  }
}
