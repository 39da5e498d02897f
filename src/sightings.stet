// A peak in terms of what the camera passes, which is all that's known partway through a block.
// Only claims use this. written_rating ties it to the spec's points and runs.
import ./survey { Direction }

// A point has `points`. A start's `change` is its code's score, and a finish's is minus that.
pub spec data Sighting { distance: Int, points: Int, change: Int }

// Whether the camera comes to one distance before another.
pub spec fn is_before(direction: Direction, this: Int, that: Int) -> Bool {
  if direction == :down { this < that } else { this > that }
}

// Whether the camera comes to a distance before the centimetre of pipe from `piece` to `piece + 1`.
pub spec fn is_before_piece(direction: Direction, distance: Int, piece: Int) -> Bool {
  if direction == :down { distance <= piece } else { distance > piece }
}

pub spec fn is_sighted(seen: [Sighting], distance: Int) -> Bool {
  any item in seen { item.distance == distance }
}

// The scores of the points in the stretch that begins at `from`.
pub spec fn points_sighted(seen: [Sighting], from: Int) -> Int {
  seen.sum(item => if from <= item.distance <= from + 99 { item.points } else { 0 })
}

// The scores of the runs that are open as the camera goes along a piece.
pub spec fn weight_sighted(direction: Direction, seen: [Sighting], piece: Int) -> Int {
  seen.sum(item => if is_before_piece(direction, item.distance, piece) { item.change } else { 0 })
}

// What a stretch would score if its heaviest bundle were the one on this piece.
pub spec fn score_sighted(direction: Direction, seen: [Sighting], from: Int, piece: Int) -> Int {
  points_sighted(seen, from) + weight_sighted(direction, seen, piece)
}
