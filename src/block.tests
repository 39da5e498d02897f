import ./statements { parse_code, parse_observation, parse_pipe }
import ./tokens { tokenize }

// These pipes have no ratings.
fn GradedPipe.only_line(self) -> Text { @printed_lines().trim_suffix("\n") }

// Returns the grade or the error of a 30 m pipe. Its first observation is line 1. If it's
// abandoned, that distance is in centimetres, at column 9 of the line after the last observation.
fn outcome(direction: Str, lines: [Str], abandoned_at: Distance? = none) -> Text {
  var declarations = Declarations.new()
  for line in ["code CR 3", "code DE 2 run", "code FL 1 run"] {
    declarations.add_code(parse_code(tokenize(line, 0)))
  }

  var block =
    Block.new(parse_pipe(tokenize("pipe P {direction} 30", 0)), [5, 10, 20, 40], declarations)
  for index, line in lines {
    block.observe(parse_observation(tokenize(line, index + 1)), declarations) catch diagnostic {
      return diagnostic.text()
    }
  }

  if abandoned_at is some(value) {
    distance = Field { value, at: Position { line: lines.size + 1, column: 9 } }
    return block.abandon(distance, declarations).only_line() catch diagnostic { diagnostic.text() }
  }

  block.close().only_line() catch diagnostic { diagnostic.text() }
}

test "R13: points and runs add up" {
  expect outcome("down", []) == "P total=0 grade=1"
  expect outcome("down", ["1.5 CR", "2 DE S1", "5.01 DE F1"]) == "P total=11 grade=3"
  expect outcome("up", ["20 DE S1", "17.0 DE F1", "0 CR"]) == "P total=9 grade=2"
}

test "R9: a run code without a mark is a point" {
  expect outcome("down", ["30 CR", "30.00 DE"]) == "P total=5 grade=2"
}

test "R10: overlapping runs are each scored in full" {
  expect outcome("down", ["0 DE S1", "1 DE S2", "10 DE F1", "10 FL S1", "11 DE F2", "30 FL F1"])
    == "P total=60 grade=5"
}

test "R9: the distance is checked before the code, and the code before the mark" {
  expect outcome("up", ["5 CR", "30.01 XX F1"]) == "2:1: range"
  expect outcome("up", ["5 CR", "5.01 XX F1"]) == "2:1: order"
  expect outcome("down", ["5 CR", "4.99 CR F1"]) == "2:1: order"
  expect outcome("up", ["5 CR", "5 XX F1"]) == "2:3: undeclared"
  expect outcome("up", ["5 CR", "5 CR F1"]) == "2:6: not-run"
}

test "R10: each error is at its own token" {
  expect outcome("down", ["1 DE S1", "1 FL S1"]) == "2:6: already-open"
  expect outcome("down", ["1 DE S1", "1 FL F2"]) == "2:6: not-open"
  expect outcome("down", ["1 DE S1", "1 FL F1"]) == "2:3: mismatch"
  expect outcome("down", ["1 DE S1", "1.0 DE F1"]) == "2:1: zero-run"
}

test "R11: unclosed is at the earliest start that's still open" {
  expect outcome("down", ["1 DE S9", "2 DE S2"]) == "1:6: unclosed"
  expect outcome("down", ["1 DE S1", "2  DE S2", "3 DE S3", "4 DE F1"]) == "2:7: unclosed"
  expect outcome("down", ["1 DE S1", "2 DE S2", "3 DE F1", "4 DE S1"]) == "2:6: unclosed"
}

test "R17: each open run finishes where the camera stopped" {
  expect outcome("down", ["1.5 CR", "2 DE S1"], abandoned_at: 501) == "P total=11 grade=3 abandoned"
  expect outcome("up", ["20 DE S99", "19 FL S1", "18 DE S2", "17 DE F2"], abandoned_at: 1700)
    == "P total=10 grade=3 abandoned"
}

test "R17: a block with no observations may be abandoned anywhere in the pipe" {
  expect outcome(each("down", "up"), [], abandoned_at: each(0, 1, 3000))
    == "P total=0 grade=1 abandoned"
}

test "R17: the distance is checked for range, then order, and then against the open runs" {
  expect outcome("down", [], abandoned_at: 3001) == "1:9: range"
  expect outcome("up", ["5 DE S1"], abandoned_at: 3001) == "2:9: range"
  expect outcome("up", ["5 CR"], abandoned_at: 501) == "2:9: order"
  expect outcome("down", ["4 DE S1", "5 CR"], abandoned_at: 400) == "3:9: order"
}

test "R17: a run that starts where the camera stopped is zero-run, and isn't scored as nothing" {
  expect outcome(each("down", "up"), ["5 DE S1"], abandoned_at: 500) == "2:9: zero-run"
  expect outcome("down", ["1 DE S1", "5 FL S2"], abandoned_at: 500) == "3:9: zero-run"
  expect outcome("down", ["5 DE S1"], abandoned_at: 501) == "P total=2 grade=1 abandoned"
  expect outcome("down", ["5 DE"], abandoned_at: 500) == "P total=2 grade=1 abandoned"
}
