// P5: whatever its input, the whole command gives grades alone or errors alone, as the model does.
import server/scenarios { CommandResult }
import /src/main { graded, rejected, run_on_stdin }
import /src/model
import /src/sample_logs { Damage, SamplePipe, abandoned, damaged, rated_lines, valid_lines }

fn is_number_after(word: Str, prefix: Str) -> Bool {
  word.strip_prefix(prefix)?.parse_digits(10) is not none
}

fn is_grade_line(line: Str) -> Bool {
  line.trim_suffix(" abandoned").split(' ').list() is [_, total, grade]
    and is_number_after(total, "total=")
    and is_number_after(grade, "grade=")
}

fn is_rating_line(line: Str) -> Bool {
  line.trim_suffix(" abandoned").split(' ').list()
      is [_, "structural" | "service", total, _, peak, _, grade]
    and is_number_after(total, "total=")
    and is_number_after(peak, "peak=")
    and is_number_after(grade, "grade=")
}

fn diagnostic_position(line: Str) -> (Int, Int)? {
  [line_number, column, _] = line.split(':').list() else return none
  (try line_number.parse_digits(10), try column.parse_digits(10))
}

fn result_by_model(input: [u8]) -> CommandResult {
  expected = model.expected_output(input)
  if expected.lines.is_empty() { return CommandResult {} }
  lines = expected.lines.join("\n")
  if expected.is_rejected { rejected(lines) } else { graded(lines) }
}

fn expect_grades_or_diagnostics(input: [u8]) {
  outcome = run_on_stdin(input)
  expect outcome == result_by_model(input)

  lines = outcome.stdout.lines()
  if outcome.exit_code == 0 {
    expect outcome.stderr == "" and lines.all(line => is_grade_line(line) or is_rating_line(line))
  } else {
    positions = lines.filter_map(line => diagnostic_position(line))
    expect outcome.exit_code == 1 and outcome.stderr == "rejected\n"
    expect positions.size == lines.size and positions.size > 0 and positions.is_sorted()
  }
}

test "P5: any bytes give grades alone or diagnostics alone" (input: List<u8>) with scenarios {
  expect_grades_or_diagnostics(input)
}

test "P5: so does a damaged log" (
  pipes: List<SamplePipe>,
  damages: List<Damage>,
  stray_bytes: List<(u16, u8)>,
  is_rated: Bool,
  camera_stops: List<u8?>,
  has_last_lf: Bool,
) with scenarios {
  lines = if is_rated { rated_lines(pipes) } else { valid_lines(pipes) }
  var input = damaged(abandoned(lines, camera_stops), damages).join("\n").into_bytes()
  if has_last_lf { input.push('\n') }
  for (position, byte) in stray_bytes { input.insert(position % (input.size + 1), byte) }
  expect_grades_or_diagnostics(input)
}

test "matches the model with an awkward byte at each place in a log" with scenarios {
  log = "grades 1 2 3 4\r\ncode D 2 run #c\npipe A up 9\n5.1 D S1\n0 D F1\nend"
  for position in 0..=log.size {
    for byte in [u8('\n'), '\r', '\t', '#', '.', '0', 0, 0xff] {
      expect_grades_or_diagnostics(concat([log.bytes[..position], [byte], log.bytes[position..]]))
    }
  }
}
