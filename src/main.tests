// These tests run the real main on a simulated machine.
import system { FakeEnv, FakeStdin, FakeStdout }
import unix { FakeStderr }
import server/scenarios { CommandResult, read_file, run_command, write_file }
import ./model
import ./sample_logs { Damage, SamplePipe, damaged, valid_lines }

fn with_tool(scene: fn()) { scenarios.run(main, autostart: false, scene) }

test "an empty log has no grades and no errors" with scenarios {
  with_tool(() => {
    write_file("empty.txt", "")
    expect run_command("empty.txt") == CommandResult {}
    expect run_command("-") == CommandResult {}
  })
}

test "there has to be exactly one argument" with scenarios {
  with_tool(() => {
    expect run_command(each("", "a.txt b.txt", "- -"))
      == CommandResult { exit_code: 2, stderr: "usage\n" }
  })
}

test "a missing file or a folder is unreadable" with scenarios {
  with_tool(() => {
    expect run_command(each("none.txt", "--help", "."))
      == CommandResult { exit_code: 2, stderr: "unreadable\n" }
  })
}

const header = "grades 5 10 20 40\ncode CR 3\ncode DE 2 run\n"

fn rejected(stdout: Str) -> CommandResult {
  CommandResult { exit_code: 1, stdout, stderr: "rejected\n" }
}

test "a named file is graded, and left as it was" with scenarios {
  with_tool(() => {
    log = "{header}pipe A1 down 30\n1.5 CR\n2 DE S1\n5.01 DE F1\nend\n"
    write_file("a.txt", log)
    expect run_command("a.txt") == CommandResult { stdout: "A1 total=11 grade=3\n" }
    expect read_file("a.txt") == log
  })
}

test "the given examples that are graded" with scenarios {
  with_tool(() => {
    expect run_command("-", "{header}pipe B up 30\n20 DE S1\n17.0 DE F1\n0 CR\nend\n")
      == CommandResult { stdout: "B total=9 grade=2\n" }

    log = "{header}pipe A down 30 # edge\n30 CR\n30.00 DE\nend\n\npipe B up 1\nend"
    expect run_command("-", log)
      == CommandResult { stdout: "A total=5 grade=2\nB total=0 grade=1\n" }
  })
}

test "the given examples that are rejected" with scenarios {
  with_tool(() => {
    expect run_command("-", "{header}pipe B up 30\n17 DE S1\n20 DE F1\nend\n")
      == rejected("6:1: order\n")
    expect run_command("-", "{header}pipe A down 30\n1 DE S1\n2 DE S2\n3 DE F2\nend\n")
      == rejected("5:6: unclosed\n")

    mismatched = "{header}code FL 1 run\npipe A down 30\n1 DE S1\n2 FL F1\nend\npipe B up\nend\n"
    expect run_command("-", mismatched) == rejected("7:3: mismatch\n9:10: missing\n")

    unended = "grades 5 10 20 40\ncode CR 3\npipe A down 30\n1 CR\npipe B down 30\n1 CR S1\nend\n"
    expect run_command("-", unended) == rejected("3:1: unended\n6:6: not-run\n")
  })
}

test "R7 and R14: wrong service and peaks lines" with scenarios {
  log = """
    peaks service 1 2 3
    peaks service 1 2 3 4 5
    peaks Service 1 2 3 4
    peaks service 1 2 2 4
    peaks service 1 2 3 4
    peaks service 0 0 0 0
    peaks structural 0 2 3 4
    code CR 3
    service CR 3
    service RT 101
    service RT 5
    code RT 5
    service DE 2 runs
    pipe A down 10
    end
    grades 5 10 20 40
    grades 0 0 0 0
    """
  expected = """
    1:20: missing
    2:23: surplus
    3:7: malformed
    4:19: range
    6:7: repeat
    7:18: range
    9:9: repeat
    10:12: range
    12:6: repeat
    13:14: malformed
    14:1: no-grades
    17:1: repeat
    """
  with_tool(() => { expect run_command("-", log) == rejected("{expected}\n") })
}

test "R2 and R10: service and peaks lines in a block, and service runs" with scenarios {
  log = """
    grades 5 10 20 40
    peaks service 1 2 3 4
    code CL 2 run
    service DE 1 run
    service RT 5
    pipe OK down 10
    1 RT
    end
    pipe A down 10
    peaks structural 1 2 3 4
    end
    pipe B down 10
    service OB 9
    end
    pipe C down 10
    1 CL S1
    2 DE S1
    end
    pipe D down 10
    1 RT S1
    end
    pipe E down 10
    1 DE S1
    end x
    peaks structural 1 2 3 4
    """
  expected = """
    10:1: misplaced
    13:1: misplaced
    17:6: already-open
    20:6: not-run
    24:5: surplus
    """
  with_tool(() => { expect run_command("-", log) == rejected("{expected}\n") })
}

test "a line loses one CR, and keeps a byte-order mark" with scenarios {
  with_tool(() => {
    expect run_command("-", "grades 1 2 3 4\r\npipe A up 1\r\nend\r")
      == CommandResult { stdout: "A total=0 grade=1\n" }
    expect run_command("-", "grades 1 2 3 4\r\r\n") == rejected("1:14: malformed\n")
    expect run_command("-", "\u{feff}grades 1 2 3 4\n") == rejected("1:1: unknown-word\n")
  })
}

test "P4: a mirrored pipe has the same total and grade" (pipes: List<SamplePipe>) with scenarios {
  with_tool(() => {
    original = run_command("-", valid_lines(pipes).join("\n"))
    expect original.exit_code == 0 and original.stdout.count("\n") == pipes.size
    expect run_command("-", valid_lines(pipes.map(pipe => pipe.mirrored())).join("\n")) == original
  })
}

fn is_number_after(word: Str, prefix: Str) -> Bool {
  word.strip_prefix(prefix)?.parse_digits(10) is not none
}

fn is_grade_line(line: Str) -> Bool {
  line.split(' ').list() is [_, total, grade]
    and is_number_after(total, "total=")
    and is_number_after(grade, "grade=")
}

fn diagnostic_position(line: Str) -> (Int, Int)? {
  [line_number, column, _] = line.split(':').list() else return none
  (try line_number.parse_digits(10), try column.parse_digits(10))
}

fn result_by_model(input: [u8]) -> CommandResult {
  expected = model.expected_output(input)
  stdout = expected.lines.map(line => "{line}\n").join("")
  if expected.is_rejected { rejected(stdout) } else { CommandResult { stdout } }
}

fn expect_grades_or_diagnostics(input: [u8]) {
  outcome = run_command("-", input)
  expect outcome == result_by_model(input)

  lines = outcome.stdout.lines()
  if outcome.exit_code == 0 {
    expect outcome.stderr == "" and lines.all(line => is_grade_line(line))
  } else {
    positions = lines.filter_map(line => diagnostic_position(line))
    expect outcome.exit_code == 1 and outcome.stderr == "rejected\n"
    expect positions.size == lines.size and positions.size > 0 and positions.is_sorted()
  }
}

test "P5: any bytes give grades alone or diagnostics alone" (input: List<u8>) with scenarios {
  with_tool(() => expect_grades_or_diagnostics(input))
}

test "P5: so does a damaged log" (
  pipes: List<SamplePipe>,
  damages: List<Damage>,
  stray_bytes: List<(u16, u8)>,
) with scenarios {
  var input = damaged(valid_lines(pipes), damages).join("\n").into_bytes()
  for (position, byte) in stray_bytes { input.insert(position % (input.size + 1), byte) }
  with_tool(() => expect_grades_or_diagnostics(input))
}

test "matches the model with an awkward byte at each place in a log" with scenarios {
  log = "grades 1 2 3 4\r\ncode D 2 run #c\npipe A up 9\n5.1 D S1\n0 D F1\nend"
  with_tool(() => {
    for position in 0..=log.size {
      for byte in [u8('\n'), '\r', '\t', '#', '.', '0', 0, 0xff] {
        expect_grades_or_diagnostics(concat([log.bytes[..position], [byte], log.bytes[position..]]))
      }
    }
  })
}

test "a log gives the same result however it's split between reads" {
  log = "{header}pipe A1 down 30\r\n1.5 CR\r\n2 DE S1\n5.01 DE F1\nend".into_bytes()
  split = each(1..log.size)
  var input = FakeStdin.new(log[..split])
  input.after(1s, log[split..])
  report = with Stdin = edit input { check_log(none) }
  expect report is :graded([pipe]) and pipe.text() == "A1 total=11 grade=3"
}

// Gives its bytes one at a time, and then fails.
shared type BrokenStdin { unread: List<u8> }

BrokenStdin is Stdin {
  fn read(edit self, _max_bytes: Int) -> Stdin.read {
    if @unread.is_empty() { :failed(:denied) } else { :ok([@unread.remove(0)]) }
  }

  fn read_into(edit self, edit into: [u8]) -> Stdin.read_into {
    if @unread.is_empty() { return :failed(:denied) }
    into[0] = @unread.remove(0)
    :ok(1)
  }

  fn open_file(self) -> Stdin.open_file { :stream }
  fn stat_file(self) -> Stdin.stat_file { :stream }
}

test "a read that fails partway prints no grades and no errors"
    with Env = FakeEnv.new(),
      Stdin = BrokenStdin { unread: [] },
      Stdout, Console = FakeStdout.new(),
      Stderr = FakeStderr {} {
  Env.arguments = ["-"]
  Stdin.unread = concat([header, "pipe A up 1\nend\n", each("", "x\n", "pipe B")])
  expect main() == 2
  expect Stdin.unread.is_empty() and Stdout.out == "" and Stderr.bytes == "unreadable\n"
}
