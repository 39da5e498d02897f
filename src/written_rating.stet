// What the spec says of a pipe's ratings (R15 and R16). Only claims use this, and it has to stay
// apart from the code that it judges.
part proofs/written_rating

import ./declarations { are_scores_in_range, line_declaring, peaks_line_for, thresholds_in }
import ./rating { Rating }
import ./scoring { CodeKind }
import ./statements { CodeLine }
import ./survey { Observation, open_start }
import ./written_pipe { WrittenPipe, amount, are_mirrored, open_starts_are_mirrored }

// A run, or a point if its ends are the same. It doesn't say which way the camera went.
pub spec data Defect { low: Int, high: Int, score: Int }

// The score of a code, if it's of this kind.
pub spec fn score_as(code_lines: [CodeLine], kind: CodeKind, name: Text) -> Int? {
  line = try line_declaring(code_lines, name)
  if line.kind == kind { line.score.value } else { none }
}

// A run is listed at its finish.
pub spec fn defects_in(
  code_lines: [CodeLine],
  kind: CodeKind,
  observations: [Observation],
) -> [Defect] {
  last = observations.last() else return []
  earlier = observations[..observations.size - 1]
  defects = defects_in(code_lines, kind, earlier)
  score = score_as(code_lines, kind, last.code) else return defects
  match last.role {
    :point => defects + [Defect { low: last.distance, high: last.distance, score }]
    :start(_) => defects
    :finish(number) => {
      start = open_start(earlier, number) else return defects
      (low, high) = (min(start.distance, last.distance), max(start.distance, last.distance))
      defects + [Defect { low, high, score }]
    }
  }
}

pub spec fn defects_of(pipe: WrittenPipe, kind: CodeKind) -> [Defect] {
  defects_in(pipe.code_lines, kind, pipe.observations)
}

// R13
pub spec fn Defect.amount(self) -> Int {
  if @low == @high { @score } else { @score * ((@high - @low + 99) / 100) }
}

pub spec fn total_of(defects: [Defect]) -> Int { defects.sum(defect => defect.amount()) }

// Whether a point, a start or a finish is at this distance.
pub spec fn is_observed(defects: [Defect], distance: Int) -> Bool {
  any defect in defects { defect.low == distance or defect.high == distance }
}

pub spec fn points_in(defects: [Defect], from: Int) -> Int {
  defects.sum(point => if point.low == point.high and from <= point.low <= from + 99 {
    point.score
  } else {
    0
  })
}

// The weight of all the runs that cover the centimetre of pipe from `piece` to `piece + 1`. No
// bundle on a longer piece is heavier than this is for each of its centimetres.
pub spec fn weight_on(defects: [Defect], piece: Int) -> Int {
  defects.sum(run => if run.low <= piece and piece + 1 <= run.high { run.score } else { 0 })
}

// A piece from `first` to `last` that has the greatest weight.
pub spec fn heaviest_piece(defects: [Defect], first: Int, last: Int) -> Int {
  decreases last - first
  claim first <= result <= max(first, last)
  claim every piece in first..=last { weight_on(defects, piece) <= weight_on(defects, result) }

  if last <= first { return first }
  other = heaviest_piece(defects, first, last - 1)
  if weight_on(defects, last) > weight_on(defects, other) { last } else { other }
}

// R16. The first piece that touches a stretch ends where that begins, and the last begins at its
// end.
pub spec fn stretch_score(defects: [Defect], from: Int) -> Int {
  points_in(defects, from) + weight_on(defects, heaviest_piece(defects, from - 1, from + 99))
}

// R15's P and D. This covers P6's stretches too, which may begin anywhere.
pub spec fn is_worst_metre(defects: [Defect], peak: Int, at: Int?) -> Bool {
  begin = at else return defects == [] and peak == 0
  is_observed(defects, begin)
    and stretch_score(defects, begin) == peak
    and (every from: Int { stretch_score(defects, from) <= peak })
    and every from: Int {
      if from < begin and is_observed(defects, from) { stretch_score(defects, from) < peak }
    }
}

// R15's M. The mean is in hundredths and the length in centimetres.
pub spec fn is_rounded_mean(mean: Int, total: Int, length: Int) -> Bool {
  (2 * mean - 1) * length <= 2 * total * 10_000 < (2 * mean + 1) * length
}

pub spec fn is_rating_of(rating: Rating, pipe: WrittenPipe, thresholds: [Int]) -> Bool {
  defects = defects_of(pipe, rating.kind)
  rating.total == total_of(defects)
    and is_rounded_mean(rating.mean, rating.total, pipe.length)
    and is_worst_metre(defects, rating.peak, rating.at)
    and rating.grade == 1 + thresholds.count(least => least <= rating.peak)
}

pub spec fn two_decimals(hundredths: Int) -> [u8] {
  decimal(hundredths / 100) + ['.'] + zero_padded(hundredths % 100, 2)
}

// What follows the ID on a rating's line.
pub spec fn rating_words(rating: Rating) -> [u8] {
  kind = if rating.kind == :structural { "structural".bytes } else { "service".bytes }
  at = if rating.at is some(distance) { two_decimals(distance) } else { "-".bytes }
  kind
    + " total={rating.total} mean=".bytes
    + two_decimals(rating.mean)
    + " peak={rating.peak} at=".bytes
    + at
    + " grade={rating.grade}".bytes
}

// The kinds that had a `peaks` line before the pipe, structural first.
pub spec fn rated_kinds(pipe: WrittenPipe) -> [CodeKind] {
  if_rated(pipe, :structural) + if_rated(pipe, :service)
}

spec fn if_rated(pipe: WrittenPipe, kind: CodeKind) -> [CodeKind] {
  if peaks_line_for(pipe.peaks_lines, kind) is none { [] } else { [kind] }
}

pub spec fn thresholds_for(pipe: WrittenPipe, kind: CodeKind) -> [Int] {
  line = peaks_line_for(pipe.peaks_lines, kind) else return []
  thresholds_in(line.thresholds)
}

pub spec fn are_ratings_of(ratings: [Rating], pipe: WrittenPipe) -> Bool {
  ratings.map(rating => rating.kind) == rated_kinds(pipe) and every rating in ratings {
    is_rating_of(rating, pipe, thresholds_for(pipe, rating.kind))
  }
}

// P6: no metre of a pipe scores more than the whole of it.
pub proof fn peak_is_at_most_total(rating: Rating, pipe: WrittenPipe, thresholds: [Int]) {
  require is_rating_of(rating, pipe, thresholds), are_scores_in_range(pipe.code_lines)
  claim rating.peak <= rating.total

  defects = defects_of(pipe, rating.kind)
  defects_are_sound(pipe.code_lines, rating.kind, pipe.observations)
  if rating.at is some(at) {
    score_is_at_most_total(defects, at, heaviest_piece(defects, at - 1, at + 99))
  }
}

// No defect is hidden by the peak: the worst metre scores at least as much as any one of them.
pub proof fn peak_hides_no_defect(
  rating: Rating,
  pipe: WrittenPipe,
  thresholds: [Int],
  defect: Defect,
) {
  require is_rating_of(rating, pipe, thresholds), are_scores_in_range(pipe.code_lines)
  require defects_of(pipe, rating.kind).has(defect), 0 <= defect.low <= 999_999
  claim rating.peak >= defect.score

  defects_are_sound(pipe.code_lines, rating.kind, pipe.observations)
  defect_counts_in_its_stretch(defects_of(pipe, rating.kind), defect)
}

// P7: a rating depends only on which defects there are, and not on the order that they're seen in.
pub proof fn same_defects_are_rated_alike(
  this: Rating,
  this_pipe: WrittenPipe,
  that: Rating,
  that_pipe: WrittenPipe,
  thresholds: [Int],
) {
  require is_rating_of(this, this_pipe, thresholds), is_rating_of(that, that_pipe, thresholds)
  require this.kind == that.kind, this_pipe.length == that_pipe.length
  require is_permutation(defects_of(this_pipe, this.kind), defects_of(that_pipe, that.kind))
  claim this == that

  (these, those) = (defects_of(this_pipe, this.kind), defects_of(that_pipe, that.kind))
  if this.at is some(at) { order_is_ignored(these, those, at) }
  if that.at is some(at) { order_is_ignored(these, those, at) }
}

// P7: mirroring a pipe can change only D.
pub proof fn mirror_is_rated_alike(
  rating: Rating,
  pipe: WrittenPipe,
  mirror_rating: Rating,
  mirror: WrittenPipe,
  thresholds: [Int],
) {
  require is_rating_of(rating, pipe, thresholds), is_rating_of(mirror_rating, mirror, thresholds)
  require mirror.is_mirror_of(pipe), mirror_rating.kind == rating.kind, pipe.length <= 999_999
  claim mirror_rating == Rating { ..rating, at: mirror_rating.at }

  (defects, length) = (defects_of(pipe, rating.kind), pipe.length)
  defects_are_mirrored(pipe.code_lines, rating.kind, length, mirror.observations, pipe.observations)
  mirrored_sums(defects, length, 0, 0)
  mean_is_unique(rating.mean, mirror_rating.mean, rating.total, length)
  if rating.at is some(at) { mirrored_score(defects, length, at) }
  if mirror_rating.at is some(at) { mirrored_score(defects, length, length - 99 - at) }
}

// P8
pub proof fn totals_add_up(pipe: WrittenPipe) {
  require pipe.is_paired()
  claim total_of(defects_of(pipe, :structural)) + total_of(defects_of(pipe, :service))
    == pipe.total()

  totals_add_up_so_far(pipe, pipe.observations.size)
}
