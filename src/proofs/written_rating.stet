// The steps toward P6 to P8.
part of written_rating

spec fn are_sound(defects: [Defect]) -> Bool {
  every defect in defects { defect.low <= defect.high and defect.score >= 1 }
}

proof fn defects_are_sound(code_lines: [CodeLine], kind: CodeKind, observations: [Observation]) {
  require are_scores_in_range(code_lines)
  claim are_sound(defects_in(code_lines, kind, observations))

  if observations.size > 0 {
    defects_are_sound(code_lines, kind, observations[..observations.size - 1])
  }
}

proof fn score_is_at_most_total(defects: [Defect], from: Int, piece: Int) {
  require are_sound(defects)
  claim points_in(defects, from) + weight_on(defects, piece) <= total_of(defects)
}

proof fn defect_counts_in_its_stretch(defects: [Defect], defect: Defect) {
  require are_sound(defects), defects.has(defect)
  claim stretch_score(defects, defect.low) >= defect.score

  prove points_in(defects, defect.low) + weight_on(defects, defect.low) >= defect.score
}

proof fn mean_is_unique(this: Int, that: Int, total: Int, length: Int) {
  require is_rounded_mean(this, total, length), is_rounded_mean(that, total, length)
  claim this == that
}

proof fn order_is_ignored(these: [Defect], those: [Defect], from: Int) {
  require is_permutation(these, those)
  claim stretch_score(these, from) == stretch_score(those, from)
  claim is_observed(these, from) == is_observed(those, from)

  prove points_in(these, from) == points_in(those, from)
}

spec fn mirrored(defects: [Defect], length: Int) -> [Defect] {
  defects.map(defect => Defect {
    low: length - defect.high,
    high: length - defect.low,
    score: defect.score,
  })
}

proof fn defects_are_mirrored(
  code_lines: [CodeLine],
  kind: CodeKind,
  length: Int,
  these: [Observation],
  those: [Observation],
) {
  require are_mirrored(length, these, those)
  claim defects_in(code_lines, kind, these) == mirrored(defects_in(code_lines, kind, those), length)

  last = these.last() else return
  count = these.size - 1
  defects_are_mirrored(code_lines, kind, length, these[..count], those[..count])
  if last.role is :finish(number) {
    open_starts_are_mirrored(length, these[..count], those[..count], number)
  }
}

proof fn mirrored_sums(defects: [Defect], length: Int, from: Int, piece: Int) {
  claim total_of(mirrored(defects, length)) == total_of(defects)
  claim points_in(mirrored(defects, length), length - 99 - from) == points_in(defects, from)
  claim weight_on(mirrored(defects, length), length - 1 - piece) == weight_on(defects, piece)
}

proof fn mirrored_score(defects: [Defect], length: Int, from: Int) {
  spec (mirror, mirror_from) = (mirrored(defects, length), length - 99 - from)
  claim stretch_score(mirror, mirror_from) == stretch_score(defects, from)

  mirrored_sums(defects, length, from, heaviest_piece(defects, from - 1, from + 99))
  mirrored_sums(
    defects,
    length,
    from,
    length - 1 - heaviest_piece(mirror, mirror_from - 1, mirror_from + 99),
  )
}

proof fn totals_add_up_so_far(pipe: WrittenPipe, count: Int) {
  require pipe.is_paired(), 0 <= count <= pipe.observations.size

  spec (codes, observations) = (pipe.code_lines, pipe.observations)
  claim total_of(defects_in(codes, :structural, observations[..count]))
      + total_of(defects_in(codes, :service, observations[..count]))
    == range_list(0, count).sum(at => amount(codes, observations[..at], observations[at]))

  if count > 0 {
    totals_add_up_so_far(pipe, count - 1)
    prove observations[..count][..count - 1] == observations[..count - 1]
  }
}
