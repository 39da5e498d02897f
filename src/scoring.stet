// What a defect adds to a pipe's total, and the grade and the mean that a total gives (R13 and
// R15).

pub const centimetres_per_metre = 100

// A distance or a length, in centimetres. The notation can write up to 9999.99 m.
pub type Distance = Int where 0 <= it <= 999_999
pub type Score = Int where 1 <= it <= 100
pub type Grade = Int where 1 <= it <= 5

// A structural defect calls for repair, and a service defect for cleaning.
pub type CodeKind = structural | service

// A log can be of any size, and no input that could ever be read overflows this.
pub type Total = i128 where it >= 0

// The least totals for grades 2, 3, 4 and 5.
pub type Thresholds = [Int; 4] where it[0] < it[1] < it[2] < it[3]

pub fn grade(thresholds: Thresholds, total: Total) -> Grade {
  // P2
  claim result == 1 + thresholds.count(threshold => threshold <= total)
  claim never panics

  [for_2, for_3, for_4, for_5] = thresholds
  if total < for_2 { return 1 }
  if total < for_3 { return 2 }
  if total < for_4 { return 3 }
  if total < for_5 { return 4 }
  5
}

// A pipe in a worse state never gets a better grade.
pub proof fn grade_never_falls(thresholds: Thresholds, lower: Total, higher: Total) {
  require lower <= higher
  claim grade(thresholds, lower) <= grade(thresholds, higher)
}

spec fn is_least_metres_covering(metres: Int, centimetres: Int) -> Bool {
  (metres - 1) * 100 < centimetres <= metres * 100
}

pub fn run_score(score: Score, from: Distance, to: Distance) -> Int {
  require from != to

  // P3
  claim result % score == 0 and is_least_metres_covering(result / score, max(from - to, to - from))

  // No run is so short that it counts for less than a point.
  claim result >= score
  claim never panics

  score * (to - from).abs().ceil_div(centimetres_per_metre)
}

// P3: it doesn't matter which end of a run is its start.
pub proof fn run_score_is_symmetric(score: Score, from: Distance, to: Distance) {
  require from != to
  claim run_score(score, from, to) == run_score(score, to, from)
}

// The total for each metre, in hundredths.
pub fn mean(total: Total, length: Distance) -> Total {
  require length > 0, total <= i128.max_value() / 20_000

  (total * 100 * centimetres_per_metre + length / 2) / length
}
