import ./diagnostics { Problem }
import ./model
import ./sample_logs {
  Damage, SamplePipe, abandoned, damaged, rated_lines, spare_words, valid_lines,
}

// Returns the lines that would be printed for a log, with commas between them.
fn outcome(lines: [Str], has_last_lf: Bool = true) -> Text {
  var checker = Checker.new()
  for index, line in lines {
    checker.add_line(line, has_last_lf or index < lines.size - 1)
  }

  match checker.finish() {
    :graded(pipes) => pipes.map(pipe => pipe.printed_lines()).join("").lines().join(", ")
    :rejected(errors) => errors.map(error => error.text()).join(", ")
  }
}

const grades = "grades 5 10 20 40"

test "pipes are graded in file order, by the codes declared so far" {
  expect outcome([
    grades,
    "pipe Z up 1",
    "end",
    "code CR 5",
    "",
    "# x",
    "pipe A up 1",
    "1 CR",
    "end",
  ]) == "Z total=0 grade=1, A total=5 grade=2"
}

test "service codes count in the total, and share the block's run numbers" {
  opening = [grades, "code CL 2 run", "service DE 1 run", "pipe A down 9", "1 CL S1"]
  expect outcome(opening + ["2 CL F1", "2 DE S1", "5 DE F1", "5 DE", "end"]) == "A total=6 grade=2"
  expect outcome(opening + ["2 DE S1"]) == "6:6: already-open"
  expect outcome(opening + ["2 DE F1"]) == "6:3: mismatch"
}

test "one error hides every grade, and blank lines are counted" {
  expect outcome([grades, "pipe A up 1", "end", "", "# x", "  stop"]) == "6:3: unknown-word"
}

test "R2: placement is checked before the tokens" {
  expect outcome([" 1", " end x", "end"]) == "1:2: misplaced, 2:2: misplaced, 3:1: misplaced"
  expect outcome([grades, "pipe A up 1", each(" grades", " peaks", " code", " service")])
    == "3:2: misplaced"
}

test "R3: a pipe line or the file's end leaves a block unended, and not unclosed" {
  expect outcome([grades, "code DE 1 run", " pipe A up 1", "1 DE S1"]) == "3:2: unended"
  expect outcome([grades, "pipe A up 1", "pipe B up 1", "end"]) == "2:1: unended"
  expect outcome([grades, "pipe A up 1", "pipe A up 1"]) == "2:1: unended, 3:6: repeat"
}

test "R12: a wrong statement outside a block skips nothing" {
  expect outcome(["x", "code", "grades"]) == "1:1: unknown-word, 2:5: missing, 3:7: missing"
}

test "R12: a block's error skips through its end, however that's written" {
  expect outcome([grades, "pipe A up 1", "x", "y", "end z", "end"])
    == "3:1: unknown-word, 6:1: misplaced"
  expect outcome([grades, "pipe", "y", "end", "y"]) == "2:5: missing, 5:1: unknown-word"
}

test "R12: skipping stops at a pipe line or the file's end, with no unended" {
  expect outcome([grades, "pipe A up 1", "x", "pipe A up 1", "y"])
    == "3:1: unknown-word, 4:6: repeat"
}

test "R12: a skipped or misplaced line declares nothing" {
  expect outcome([grades, "pipe A up 1", "code CR 1", "code CR 1", "pipe B up 1", "1 CR", "end"])
    == "3:1: misplaced, 6:3: undeclared"
}

test "R12: an error at end closes the block" {
  expect outcome([grades, "code DE 1 run", "pipe A up 1", "1 DE S1", "end", "end"])
    == "4:6: unclosed, 6:1: misplaced"
  expect outcome([grades, "code DE 1 run", "pipe A up 1", "1 DE S1", "end x", "end"])
    == "5:5: surplus, 6:1: misplaced"
}

test "R12: an abandon line closes the block, however that's written, and even if it's skipped" {
  expect outcome([grades, "pipe A up 1", "abandon", "end"]) == "3:8: missing, 4:1: misplaced"
  expect outcome([grades, "pipe A up 1", "abandon 1", "abandon x"]) == "4:1: misplaced"
  expect outcome([grades, "pipe", "y", "abandon", "y"]) == "2:5: missing, 5:1: unknown-word"
  expect outcome([grades, "code DE 1 run", "pipe A up 1", "1 DE S1", "abandon 1", "end"])
    == "5:9: zero-run, 6:1: misplaced"
}

test "runs and distances don't carry over to the next block" {
  expect outcome([grades, "code DE 1 run", "pipe A up 9", "1 DE S1", "pipe B up 9", "2 DE F1"])
    == "3:1: unended, 6:6: not-open"
}

// The outcome of a log that stops after this line, its fifth, with no LF.
fn cut_after(last: Str) -> Text {
  outcome([grades, "code DE 1 run", "pipe A down 9", "2 DE S1", last], has_last_lf: false)
}

test "R18: cut-short comes after R2 and R4, and before R17's checks" {
  expect outcome(["abandon 3"], has_last_lf: false) == "1:1: misplaced"
  expect cut_after("abandon") == "5:8: missing"
  expect cut_after("abandon 3 x") == "5:11: surplus"
  expect cut_after("abandon 3.") == "5:9: malformed"
  expect cut_after("abandon {each("3", "10", "1", "2")}{each("", " ", "\r", " # silt")}")
    == "5:9: cut-short"
}

test "R18: a skipped abandon line isn't checked for its LF" {
  expect outcome([grades, "pipe A up 1", "x", "abandon 1"], has_last_lf: false)
    == "3:1: unknown-word"
}

test "R19: a comment's first bad byte is its line's only error" {
  expect outcome(["x\u{0}\r #a\r\u{0}"]) == "1:7: bad-byte"
  expect outcome(["x\u{0}\r #a\r"]) == "1:1: unknown-word"
  expect outcome(["end #\u{0}\r "]) == "1:6: bad-byte"
  expect cut_after("abandon 3 #\u{0}") == "5:12: bad-byte"
}

test "R19: a line with a bad byte declares nothing" {
  expect outcome(["{grades}#\u{0}", "pipe A up 1"]) == "1:19: bad-byte, 2:1: no-grades"
  expect outcome([grades, "pipe A up 1#\u{0}", "x", "pipe A up 1", "end"]) == "2:13: bad-byte"
}

test "R19: R3 and R12 apply by the line's first token, if it has one" {
  opening = [grades, "code DE 1 run", "pipe A up 1", "1 DE S1"]
  expect outcome(opening + ["pipe #\u{0}", "x"]) == "3:1: unended, 5:7: bad-byte"
  expect outcome(opening + ["end #\u{0}", "x"]) == "5:6: bad-byte, 6:1: unknown-word"
  expect outcome(opening + ["abandon 0 #\u{0}", "x"]) == "5:12: bad-byte, 6:1: unknown-word"
  expect outcome(opening + ["#\u{0}", "x"]) == "5:2: bad-byte"
  expect outcome(["#\u{0}", "x"]) == "1:2: bad-byte, 2:1: unknown-word"
}

test "R19: a skipped line's comment isn't checked" {
  expect outcome([grades, "pipe A up 1", "x", "#\u{0}", "end #\u{0}"]) == "3:1: unknown-word"
  expect outcome([grades, "pipe A up 1", "x", "pipe #\u{0}"]) == "3:1: unknown-word, 4:7: bad-byte"
}

fn outcome_checked_by_model(lines: [Text], has_last_lf: Bool = true) -> Text {
  actual = outcome(lines.map(line => line[..]), has_last_lf)
  log = lines.join("\n") + if has_last_lf { "\n" } else { "" }
  expect actual == model.expected_output(log).lines.join(", ")
  actual
}

test "matches the model on valid and damaged logs" (
  pipes: List<SamplePipe>,
  damages: List<Damage>,
) {
  for count in 0..=min(damages.size, 3) {
    _ = outcome_checked_by_model(damaged(valid_lines(pipes), damages[..count]))
  }

  _ = outcome_checked_by_model(damaged(valid_lines(pipes), damages))
}

test "matches the model on rated logs" (pipes: List<SamplePipe>, damages: List<Damage>) {
  _ = outcome_checked_by_model(rated_lines(pipes))
  crowded = rated_lines(pipes.map(pipe => pipe.crowded()))
  for count in 0..=min(damages.size, 2) {
    _ = outcome_checked_by_model(damaged(crowded, damages[..count]))
  }
}

test "matches the model on abandoned logs" (
  samples: List<(SamplePipe, u8?)>,
  damages: List<Damage>,
) {
  (pipes, camera_stops) = (samples.map(sample => sample.0), samples.map(sample => sample.1))
  _ = outcome_checked_by_model(
    abandoned(rated_lines(pipes.map(pipe => pipe.crowded())), camera_stops)
  )
  lines = abandoned(rated_lines(pipes), camera_stops)
  for count in 0..=min(damages.size, 2) {
    _ = outcome_checked_by_model(damaged(lines, damages[..count]))
    _ = outcome_checked_by_model(damaged(lines, damages[..count]), has_last_lf: false)
  }
}

test "matches the model on every small slip in one log, which between them give every error" {
  log: List<Text> = [
    grades,
    "code CR 3",
    "code DE 2 run",
    "code FL 1 run",
    "service RT 4",
    "peaks structural 1 2 5 100",
    "pipe P0 down 100",
    "1 DE S1",
    "01.5 FL S10",
    "2 CR",
    "2 RT",
    "3 DE F1",
    "100 FL F10",
    "end",
    "peaks service 1 2 3 4",
    "pipe P1 up 9",
    "9 DE S99",
    "1 DE F99",
    "0 FL",
    "end",
    "pipe P2 down 100",
    "0 DE S99",
    "1 FL S1",
    "abandon 01.5",
  ]

  var slips = List<Damage>()
  for line in 0..u16(log.size) {
    slips.push(:drop_line(line))
    for to in 0..=u16(log.size) { slips.push(:copy_line(line, to)) }
    for word in 0..u8(spare_words.size) {
      slips.push(:add_word(line, word))
      for position in 0..u8(log[line].count(" ") + 1) {
        slips.push(:set_word(line, position, word))
      }
    }
  }

  var outcomes = outcome_checked_by_model(log, has_last_lf: false)
  for slip in slips {
    outcomes.add(", {outcome_checked_by_model(damaged(log, [slip]))}")
  }

  for problem in Problem.all { expect outcomes.contains(": {problem.word}") }
}
