fn point(distance: Int) -> Observation { Observation { distance, code: "CR", role: :point } }

fn start(distance: Int, number: RunNumber, code: Str = "DE") -> Observation {
  Observation { distance, code, role: :start(number) }
}

fn finish(distance: Int, number: RunNumber, code: Str = "DE") -> Observation {
  Observation { distance, code, role: :finish(number) }
}

test "distances run from 0 to the length, and may be equal" {
  check_pairs(each(Direction.all), 500, [])
  check_pairs(:down, 500, [point(0), point(0), point(500)])
  check_pairs(:up, 500, [point(500), point(500), point(0)])
  expect check_pairs(:down, 500, [point(each(-1, 501))]) fails :range
}

test "distances follow the camera" {
  expect check_pairs(:down, 500, [point(2), point(1)]) fails :order
  expect check_pairs(:up, 500, [point(1), point(2)]) fails :order
  expect check_pairs(:up, 500, [point(1), point(501)]) fails :range
}

test "runs may overlap, and a finish frees its number" {
  check_pairs(:down, 500, [start(1, 1), start(1, 2), finish(2, 1), finish(3, 2)])
  check_pairs(:down, 500, [start(1, 1), finish(2, 1), start(2, 1, "FL"), finish(3, 1, "FL")])
}

test "each way for a run not to pair up" {
  expect check_pairs(:down, 500, [start(1, 1), start(2, 1, "FL")]) fails :already_open
  expect check_pairs(:down, 500, [start(1, 1), finish(2, 2)]) fails :not_open
  expect check_pairs(:down, 500, [start(1, 1), finish(2, 1), finish(3, 1)]) fails :not_open
  expect check_pairs(:down, 500, [start(1, 1), finish(1, 1, "FL")]) fails :mismatch
  expect check_pairs(:down, 500, [start(1, 1), finish(1, 1)]) fails :zero_run
  expect check_pairs(:down, 500, [start(1, 1), start(2, 2), finish(3, 1)]) fails Unclosed {}
}

test "a finish says where its run started" {
  var survey = Survey.new(:up, 500)
  expect survey.observe(start(400, 7)) == none
  expect survey.observe(point(300)) == none
  expect survey.observe(finish(100, 7)) == 400
}
