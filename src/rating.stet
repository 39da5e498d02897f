// Rates a pipe by its observations of one kind (R15).
part proofs/rating

import ./declarations { Code, are_scores_in_range, is_code_as_declared, line_declaring }
import ./peak_finder { Peak, PeakFinder, is_peak, is_within, sighting }
import ./scoring { CodeKind, Distance, Grade, Thresholds, Total, grade, mean }
import ./sightings {
  Sighting, is_before, is_before_piece, is_sighted, points_sighted, score_sighted, weight_sighted,
}
import ./statements { CodeLine, PipeLine }
import ./survey { Observation, RunNumber, is_each_allowed, may_follow, open_start }
import ./written_pipe { WrittenPipe }
import ./written_rating {
  defects_of, heaviest_piece, is_observed, is_rating_of, is_worst_metre, points_in, rating_words,
  score_as, stretch_score, total_of, two_decimals, weight_on,
}

// The mean is in hundredths. There's no `at` if the pipe has no observation of this kind.
pub data Rating {
  kind: CodeKind,
  total: Total,
  mean: Total,
  peak: Total,
  at: Distance?,
  grade: Grade,
}

pub Rating is Shown {
  fn text(self) -> Text {
    claim result == rating_words(self)

    at = if @at is some(distance) { with_two_decimals(distance) } else { "-" }
    "{@kind.name} total={@total} mean={with_two_decimals(@mean)} peak={@peak} at={at} grade={@grade}"
  }
}

fn with_two_decimals(hundredths: Total) -> Text {
  claim result == two_decimals(hundredths)

  "{hundredths / 100}.{Int(hundredths % 100).zero_pad(2)}"
}

// The most that one observation can add: a run of the highest score, along the longest pipe.
const max_amount = 1_000_000

pub type Rater {
  pub readonly kind: CodeKind,
  pub readonly thresholds: Thresholds,
  length: Distance,
  total: Total,
  count: Int,  // Of the observations in the total. It shows that the mean can't overflow.
  finder: PeakFinder,
  pub readonly pipe: ProofOnly<WrittenPipe>,  // The block so far, with both kinds.
}
  claim @length == @pipe.length and @length > 0
  claim is_allowed(@pipe) and are_scores_in_range(@pipe.code_lines)
  claim @total == total_of(defects_of(@pipe, @kind)) and @total <= @count * max_amount
  claim @finder.direction == @pipe.direction and @finder.seen == sightings_of(@pipe, @kind)

pub fn Rater.new(
  kind: CodeKind,
  thresholds: Thresholds,
  line: PipeLine,
  pipe: ProofOnly<WrittenPipe>,
) -> Rater {
  proved require pipe.direction == line.direction and pipe.length == line.length.value > 0
  proved require pipe.observations == [] and are_scores_in_range(pipe.code_lines)
  claim result.kind == kind and result.thresholds == thresholds and result.pipe == pipe

  finder = PeakFinder.new(line.direction)
  Rater { kind, thresholds, length: line.length.value, total: 0, count: 0, finder, pipe }
}

// Takes the block's next observation, of either kind, and what that adds to a total by R13.
pub fn Rater.observe(edit self, observation: Observation, code: Code, amount: Int) {
  proved require may_follow(@pipe.direction, @pipe.length, @pipe.observations, observation)
  proved require is_code_as_declared(code, line_declaring(@pipe.code_lines, observation.code))
  proved require amount == written_pipe.amount(@pipe.code_lines, @pipe.observations, observation)
  claim @kind == old @kind and @thresholds == old @thresholds
  claim @pipe == (old @pipe).with_observation(observation)

  proof observation_fits(@pipe, @kind, observation)
  if code.kind == @kind {
    @total += amount
    @count += 1
    @finder.add(observation.distance, observation.role, code.score)
  }

  @pipe = proof_only(@pipe.with_observation(observation))
}

pub fn Rater.rating(self) -> Rating {
  proved require @pipe.is_paired()
  claim result.kind == @kind and is_rating_of(result, @pipe, @thresholds)

  found = @finder.peak()
  proof peak_is_worst_metre(@pipe, @kind, found)
  peak = found?.score else 0
  Rating {
    kind: @kind,
    total: @total,
    mean: mean(@total, @length),
    peak,
    at: found?.at,
    grade: grade(@thresholds, peak),
  }
}
