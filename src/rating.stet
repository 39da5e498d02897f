// Rates a pipe by its observations of one kind (R15).
import ./peak_finder { PeakFinder }
import ./scoring { CodeKind, Distance, Grade, Score, Thresholds, Total, grade, mean }
import ./survey { Direction, Kind }

// The mean is in hundredths. There's no `at` if the pipe has no observation of this kind.
pub data Rating {
  kind: CodeKind,
  total: Total,
  mean: Total,
  peak: Total,
  at: Distance?,
  grade: Grade,
}

pub Rating is Shown {
  fn text(self) -> Text {
    at = if @at is some(distance) { with_two_decimals(distance) } else { "-" }
    "{@kind.name} total={@total} mean={with_two_decimals(@mean)} peak={@peak} at={at} grade={@grade}"
  }
}

fn with_two_decimals(hundredths: Total) -> Text {
  "{hundredths / 100}.{Int(hundredths % 100).zero_pad(2)}"
}

pub type Rater {
  pub readonly kind: CodeKind,
  thresholds: Thresholds,
  total: Total,
  finder: PeakFinder,
}

pub fn Rater.new(kind: CodeKind, thresholds: Thresholds, direction: Direction) -> Rater {
  Rater { kind, thresholds, total: 0, finder: PeakFinder.new(direction) }
}

// Takes an observation of this rater's kind, its code's score, and what it adds to a total by R13.
pub fn Rater.add(edit self, distance: Distance, kind: Kind, score: Score, amount: Int) {
  @total += amount
  @finder.add(distance, kind, score)
}

pub fn Rater.rating(self, length: Distance) -> Rating {
  found = @finder.peak()
  peak = found?.score else 0
  Rating {
    kind: @kind,
    total: @total,
    mean: mean(@total, length),
    peak,
    at: found?.at,
    grade: grade(@thresholds, peak),
  }
}
