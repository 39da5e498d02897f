// These tests run the real main on a simulated machine.
import system { FakeEnv, FakeStdin, FakeStdout }
import unix { FakeStderr }
import server/scenarios { CommandResult, read_file, run_command, write_file }
import ./model
import ./sample_logs { Damage, SamplePipe, abandoned, damaged, rated_lines, valid_lines }

fn with_tool(scene: fn()) { scenarios.run(main, autostart: false, scene) }

pub fn run_on_stdin(log: [u8]) -> CommandResult {
  var outcome = CommandResult {}
  with_tool(() => { outcome = run_command("-", log) })
  outcome
}

// This also expects that the file is left as it was.
pub fn run_on_file(log: Str, name: Str = "log.txt") -> CommandResult {
  var outcome = CommandResult {}
  with_tool(() => {
    write_file(name, log)
    outcome = run_command(name)
    expect read_file(name) == log
  })

  outcome
}

// What the command gives when it prints these grades or errors. The last LF is added here.
pub fn graded(lines: Str) -> CommandResult { CommandResult { stdout: "{lines}\n" } }

pub fn rejected(lines: Str) -> CommandResult {
  CommandResult { exit_code: 1, stdout: "{lines}\n", stderr: "rejected\n" }
}

test "an empty log has no grades and no errors" with scenarios {
  expect run_on_file("") == CommandResult {}
  expect run_on_stdin("") == CommandResult {}
}

test "there has to be exactly one argument" with scenarios {
  with_tool(() => {
    expect run_command(each("", "a.txt b.txt", "- -"))
      == CommandResult { exit_code: 2, stderr: "usage\n" }
  })
}

test "a missing file or a folder is unreadable" with scenarios {
  with_tool(() => {
    expect run_command(each("none.txt", "--help", "."))
      == CommandResult { exit_code: 2, stderr: "unreadable\n" }
  })
}

const header = "grades 5 10 20 40\ncode CR 3\ncode DE 2 run\n"

test "a named file is graded, and left as it was" with scenarios {
  log = "{header}pipe A1 down 30\n1.5 CR\n2 DE S1\n5.01 DE F1\nend\n"
  expect run_on_file(log) == graded("A1 total=11 grade=3")
}

test "the given examples that are graded" with scenarios {
  expect run_on_stdin("{header}pipe B up 30\n20 DE S1\n17.0 DE F1\n0 CR\nend\n")
    == graded("B total=9 grade=2")

  log = "{header}pipe A down 30 # edge\n30 CR\n30.00 DE\nend\n\npipe B up 1\nend"
  expect run_on_stdin(log) == graded("A total=5 grade=2\nB total=0 grade=1")
}

test "the given examples that are rejected" with scenarios {
  expect run_on_stdin("{header}pipe B up 30\n17 DE S1\n20 DE F1\nend\n") == rejected("6:1: order")
  expect run_on_stdin("{header}pipe A down 30\n1 DE S1\n2 DE S2\n3 DE F2\nend\n")
    == rejected("5:6: unclosed")

  mismatched = "{header}code FL 1 run\npipe A down 30\n1 DE S1\n2 FL F1\nend\npipe B up\nend\n"
  expect run_on_stdin(mismatched) == rejected("7:3: mismatch\n9:10: missing")

  unended = "grades 5 10 20 40\ncode CR 3\npipe A down 30\n1 CR\npipe B down 30\n1 CR S1\nend\n"
  expect run_on_stdin(unended) == rejected("3:1: unended\n6:6: not-run")
}

test "R7 and R14: wrong service and peaks lines" with scenarios {
  log = """
    peaks service 1 2 3
    peaks service 1 2 3 4 5
    peaks Service 1 2 3 4
    peaks service 1 2 2 4
    peaks service 1 2 3 4
    peaks service 0 0 0 0
    peaks structural 0 2 3 4
    code CR 3
    service CR 3
    service RT 101
    service RT 5
    code RT 5
    service DE 2 runs
    pipe A down 10
    end
    grades 5 10 20 40
    grades 0 0 0 0
    """
  expected = """
    1:20: missing
    2:23: surplus
    3:7: malformed
    4:19: range
    6:7: repeat
    7:18: range
    9:9: repeat
    10:12: range
    12:6: repeat
    13:14: malformed
    14:1: no-grades
    17:1: repeat
    """
  expect run_on_stdin(log) == rejected(expected)
}

test "R2 and R10: service and peaks lines in a block, and service runs" with scenarios {
  log = """
    grades 5 10 20 40
    peaks service 1 2 3 4
    code CL 2 run
    service DE 1 run
    service RT 5
    pipe OK down 10
    1 RT
    end
    pipe A down 10
    peaks structural 1 2 3 4
    end
    pipe B down 10
    service OB 9
    end
    pipe C down 10
    1 CL S1
    2 DE S1
    end
    pipe D down 10
    1 RT S1
    end
    pipe E down 10
    1 DE S1
    end x
    peaks structural 1 2 3 4
    """
  expected = """
    10:1: misplaced
    13:1: misplaced
    17:6: already-open
    20:6: not-run
    24:5: surplus
    """
  expect run_on_stdin(log) == rejected(expected)
}

test "a line loses one CR, and keeps a byte-order mark" with scenarios {
  expect run_on_stdin("grades 1 2 3 4\r\npipe A up 1\r\nend\r") == graded("A total=0 grade=1")
  expect run_on_stdin("grades 1 2 3 4\r\r\n") == rejected("1:14: malformed")
  expect run_on_stdin("\u{feff}grades 1 2 3 4\n") == rejected("1:1: unknown-word")
}

fn is_number_after(word: Str, prefix: Str) -> Bool {
  word.strip_prefix(prefix)?.parse_digits(10) is not none
}

fn is_grade_line(line: Str) -> Bool {
  line.trim_suffix(" abandoned").split(' ').list() is [_, total, grade]
    and is_number_after(total, "total=")
    and is_number_after(grade, "grade=")
}

fn is_rating_line(line: Str) -> Bool {
  line.trim_suffix(" abandoned").split(' ').list()
      is [_, "structural" | "service", total, _, peak, _, grade]
    and is_number_after(total, "total=")
    and is_number_after(peak, "peak=")
    and is_number_after(grade, "grade=")
}

fn diagnostic_position(line: Str) -> (Int, Int)? {
  [line_number, column, _] = line.split(':').list() else return none
  (try line_number.parse_digits(10), try column.parse_digits(10))
}

fn result_by_model(input: [u8]) -> CommandResult {
  expected = model.expected_output(input)
  if expected.lines.is_empty() { return CommandResult {} }
  lines = expected.lines.join("\n")
  if expected.is_rejected { rejected(lines) } else { graded(lines) }
}

fn expect_grades_or_diagnostics(input: [u8]) {
  outcome = run_on_stdin(input)
  expect outcome == result_by_model(input)

  lines = outcome.stdout.lines()
  if outcome.exit_code == 0 {
    expect outcome.stderr == "" and lines.all(line => is_grade_line(line) or is_rating_line(line))
  } else {
    positions = lines.filter_map(line => diagnostic_position(line))
    expect outcome.exit_code == 1 and outcome.stderr == "rejected\n"
    expect positions.size == lines.size and positions.size > 0 and positions.is_sorted()
  }
}

test "P5: any bytes give grades alone or diagnostics alone" (input: List<u8>) with scenarios {
  expect_grades_or_diagnostics(input)
}

test "P5: so does a damaged log" (
  pipes: List<SamplePipe>,
  damages: List<Damage>,
  stray_bytes: List<(u16, u8)>,
  is_rated: Bool,
  cuts: List<u8?>,
  has_last_lf: Bool,
) with scenarios {
  lines = if is_rated { rated_lines(pipes) } else { valid_lines(pipes) }
  var input = damaged(abandoned(lines, cuts), damages).join("\n").into_bytes()
  if has_last_lf { input.push('\n') }
  for (position, byte) in stray_bytes { input.insert(position % (input.size + 1), byte) }
  expect_grades_or_diagnostics(input)
}

test "matches the model with an awkward byte at each place in a log" with scenarios {
  log = "grades 1 2 3 4\r\ncode D 2 run #c\npipe A up 9\n5.1 D S1\n0 D F1\nend"
  for position in 0..=log.size {
    for byte in [u8('\n'), '\r', '\t', '#', '.', '0', 0, 0xff] {
      expect_grades_or_diagnostics(concat([log.bytes[..position], [byte], log.bytes[position..]]))
    }
  }
}

// The test runs once for each place where the log can be split.
fn report_from_two_reads(log: [u8]) -> Report {
  split = each(1..log.size)
  var input = FakeStdin.new(log[..split])
  input.after(1s, log[split..])
  with Stdin = edit input { check_log(none) }
}

test "a log gives the same result however it's split between reads" {
  log = "{header}pipe A1 down 30\r\n1.5 CR\r\n2 DE S1\n5.01 DE F1\nend"
  expect report_from_two_reads(log) is :graded([pipe]) and pipe.text() == "A1 total=11 grade=3"
}

// Gives its bytes one at a time, and then fails.
shared type BrokenStdin { unread: List<u8> }

BrokenStdin is Stdin {
  fn read(edit self, _max_bytes: Int) -> Stdin.read {
    if @unread.is_empty() { :failed(:denied) } else { :ok([@unread.remove(0)]) }
  }

  fn read_into(edit self, edit into: [u8]) -> Stdin.read_into {
    if @unread.is_empty() { return :failed(:denied) }
    into[0] = @unread.remove(0)
    :ok(1)
  }

  fn open_file(self) -> Stdin.open_file { :stream }
  fn stat_file(self) -> Stdin.stat_file { :stream }
}

test "a read that fails partway prints no grades and no errors"
    with Env = FakeEnv.new(),
      Stdin = BrokenStdin { unread: [] },
      Stdout, Console = FakeStdout.new(),
      Stderr = FakeStderr {} {
  Env.arguments = ["-"]
  Stdin.unread = concat([header, "pipe A up 1\nend\n", each("", "x\n", "pipe B")])
  expect main() == 2
  expect Stdin.unread.is_empty() and Stdout.out == "" and Stderr.bytes == "unreadable\n"
}

test "R18: an LF is told from the log's end however the log is split between reads" {
  log = "grades 5 10 20 40\ncode DE 2 run\npipe A up 9\nabandon 2\r\npipe B up 9\nabandon 2"
  expect report_from_two_reads(log) is :rejected([error]) and error.text() == "6:9: cut-short"
}

// The lines that each pipe would get, or none if the log is rejected.
pub fn lines_of_each_pipe(log: [u8]) -> List<Text>? {
  report = with Stdin = FakeStdin.new(log) { check_log(none) }
  if report is :graded(pipes) { pipes.map(pipe => pipe_lines(pipe)) } else { none }
}
