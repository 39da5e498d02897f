// What the spec says of a pipe's ratings (R15 and R16). Only claims use this, and it has to stay
// apart from the code that it judges.
import ./declarations { line_declaring, peaks_line_for, thresholds_in }
import ./rating { Rating }
import ./scoring { CodeKind }
import ./statements { CodeLine }
import ./survey { Observation, open_start }
import ./written_pipe { WrittenPipe }

// A run, or a point if its ends are the same. It doesn't say which way the camera went.
pub spec data Defect { low: Int, high: Int, score: Int }

// The score of a code, if it's of this kind.
pub spec fn score_as(code_lines: [CodeLine], kind: CodeKind, name: Text) -> Int? {
  line = try line_declaring(code_lines, name)
  if line.kind == kind { line.score.value } else { none }
}

// A run is listed at its finish.
pub spec fn defects_in(
  code_lines: [CodeLine],
  kind: CodeKind,
  observations: [Observation],
) -> [Defect] {
  last = observations.last() else return []
  earlier = observations[..observations.size - 1]
  defects = defects_in(code_lines, kind, earlier)
  score = score_as(code_lines, kind, last.code) else return defects
  match last.kind {
    :point => defects + [Defect { low: last.distance, high: last.distance, score }]
    :start(_) => defects
    :finish(number) => {
      start = open_start(earlier, number) else return defects
      (low, high) = (min(start.distance, last.distance), max(start.distance, last.distance))
      defects + [Defect { low, high, score }]
    }
  }
}

pub spec fn defects_of(pipe: WrittenPipe, kind: CodeKind) -> [Defect] {
  defects_in(pipe.code_lines, kind, pipe.observations)
}

// R13
pub spec fn Defect.amount(self) -> Int {
  if @low == @high { @score } else { @score * ((@high - @low + 99) / 100) }
}

pub spec fn total_of(defects: [Defect]) -> Int { defects.sum(defect => defect.amount()) }

// Whether a point, a start or a finish is at this distance.
pub spec fn is_observed(defects: [Defect], distance: Int) -> Bool {
  any defect in defects { defect.low == distance or defect.high == distance }
}

pub spec fn points_in(defects: [Defect], from: Int) -> Int {
  defects.sum(point => if point.low == point.high and from <= point.low <= from + 99 {
    point.score
  } else {
    0
  })
}

// The weight of all the runs that cover the centimetre of pipe from `piece` to `piece + 1`. No
// bundle on a longer piece is heavier than this is for each of its centimetres.
pub spec fn weight_on(defects: [Defect], piece: Int) -> Int {
  defects.sum(run => if run.low <= piece and piece + 1 <= run.high { run.score } else { 0 })
}

// A piece from `first` to `last` that has the greatest weight.
pub spec fn heaviest_piece(defects: [Defect], first: Int, last: Int) -> Int {
  decreases last - first
  claim first <= result <= max(first, last)
  claim every piece in first..=last { weight_on(defects, piece) <= weight_on(defects, result) }

  if last <= first { return first }
  other = heaviest_piece(defects, first, last - 1)
  if weight_on(defects, last) > weight_on(defects, other) { last } else { other }
}

// R16. The first piece that touches a stretch ends where that begins, and the last begins at its
// end.
pub spec fn stretch_score(defects: [Defect], from: Int) -> Int {
  points_in(defects, from) + weight_on(defects, heaviest_piece(defects, from - 1, from + 99))
}

// R15's P and D. This covers P6's stretches too, which may begin anywhere.
pub spec fn is_worst_metre(defects: [Defect], peak: Int, at: Int?) -> Bool {
  begin = at else return defects == [] and peak == 0
  is_observed(defects, begin)
    and stretch_score(defects, begin) == peak
    and (every from: Int { stretch_score(defects, from) <= peak })
    and every from: Int {
      if from < begin and is_observed(defects, from) { stretch_score(defects, from) < peak }
    }
}

// R15's M. The mean is in hundredths and the length in centimetres.
pub spec fn is_rounded_mean(mean: Int, total: Int, length: Int) -> Bool {
  (2 * mean - 1) * length <= 2 * total * 10_000 < (2 * mean + 1) * length
}

pub spec fn is_rating_of(rating: Rating, pipe: WrittenPipe, thresholds: [Int]) -> Bool {
  defects = defects_of(pipe, rating.kind)
  rating.total == total_of(defects)
    and is_rounded_mean(rating.mean, rating.total, pipe.length)
    and is_worst_metre(defects, rating.peak, rating.at)
    and rating.grade == 1 + thresholds.count(least => least <= rating.peak)
}

// The kinds that had a `peaks` line before the pipe, structural first.
pub spec fn rated_kinds(pipe: WrittenPipe) -> [CodeKind] {
  if_rated(pipe, :structural) + if_rated(pipe, :service)
}

spec fn if_rated(pipe: WrittenPipe, kind: CodeKind) -> [CodeKind] {
  if peaks_line_for(pipe.peaks_lines, kind) is none { [] } else { [kind] }
}

pub spec fn thresholds_for(pipe: WrittenPipe, kind: CodeKind) -> [Int] {
  line = peaks_line_for(pipe.peaks_lines, kind) else return []
  thresholds_in(line.thresholds)
}

pub spec fn are_ratings_of(ratings: [Rating], pipe: WrittenPipe) -> Bool {
  ratings.map(rating => rating.kind) == rated_kinds(pipe) and every rating in ratings {
    is_rating_of(rating, pipe, thresholds_for(pipe, rating.kind))
  }
}
