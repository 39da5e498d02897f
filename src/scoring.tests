test "a grade begins at its threshold" {
  (total, expected) =
    each((0, 1), (4, 1), (5, 2), (9, 2), (10, 3), (19, 3), (20, 4), (39, 4), (40, 5))
  expect grade([5, 10, 20, 40], total) == expected
}

expect grade([1, 2, 3, 999_999], i128.max_value()) == 5

test "a run is rounded up to a whole metre" {
  expect run_score(2, 200, 501) == 8
  expect run_score(2, 2000, 1700) == 6
  expect run_score(7, 99, 100) == 7
  expect run_score(100, 0, 999_999) == 1_000_000
}

test "the length is rounded, and not each end" { expect run_score(1, 150, 250) == 1 }

test "a mean is rounded to the nearest hundredth, and a half goes up" {
  expect mean(0, 1) == 0 and mean(110, 600) == 1833 and mean(3, 1) == 30_000
  expect mean(6, 1600) == 38 and mean(6, 1601) == 37
  expect mean(1, 20_000) == 1 and mean(1, 20_001) == 0
  expect mean(1, 3) == 3333 and mean(2, 3) == 6667
  expect mean(Int.max_value(), 1) == i128(Int.max_value()) * 10_000
}
