// These tests run the real main on a simulated machine. This file has the helpers for that, and the
// tests of how a log is named and read. The tests of what a log says are in end_to_end/, by topic.
import system { FakeEnv, FakeStdin, FakeStdout }
import unix { FakeStderr }
import server/scenarios { CommandResult, read_file, run_command, write_file }

pub const header = "grades 5 10 20 40\ncode CR 3\ncode DE 2 run\n"

fn with_tool(scene: fn()) { scenarios.run(main, autostart: false, scene) }

pub fn run_on_stdin(log: [u8]) -> CommandResult {
  var outcome = CommandResult {}
  with_tool(() => { outcome = run_command("-", log) })
  outcome
}

// This also expects that the file is left as it was.
pub fn run_on_file(log: Str, name: Str = "log.txt") -> CommandResult {
  var outcome = CommandResult {}
  with_tool(() => {
    write_file(name, log)
    outcome = run_command(name)
    expect read_file(name) == log
  })

  outcome
}

// What the command gives when it prints these grades or errors. The last LF is added here.
pub fn graded(lines: Str) -> CommandResult { CommandResult { stdout: "{lines}\n" } }

pub fn rejected(lines: Str) -> CommandResult {
  CommandResult { exit_code: 1, stdout: "{lines}\n", stderr: "rejected\n" }
}

// The lines that each pipe would get, or none if the log is rejected.
pub fn lines_of_each_pipe(log: [u8]) -> List<Text>? {
  report = with Stdin = FakeStdin.new(log) { check_log(none) }
  if report is :graded(pipes) { pipes.map(pipe => pipe.printed_lines()) } else { none }
}

test "there has to be exactly one argument" with scenarios {
  with_tool(() => {
    expect run_command(each("", "a.txt b.txt", "- -"))
      == CommandResult { exit_code: 2, stderr: "usage\n" }
  })
}

test "the same file can't be named twice" with scenarios {
  with_tool(() => {
    write_file("a.txt", "grades 5 10 20 40\ncode DE 2 run\n")
    expect run_command("a.txt a.txt") == CommandResult { exit_code: 2, stderr: "usage\n" }
  })
}

test "a file may be named like an option, and a pipe like a statement" with scenarios {
  log = "grades 5 10 20 40\r\ncode CR 003\r\npipe end down 0030\r\n1.5 CR#joint\r\nend\r"
  expect run_on_file(log, name: "--help") == graded("end total=3 grade=1")
}

test "a missing file or a folder is unreadable" with scenarios {
  with_tool(() => {
    expect run_command(each("none.txt", "--help", "."))
      == CommandResult { exit_code: 2, stderr: "unreadable\n" }
  })
}

test "a named file is graded, and left as it was" with scenarios {
  log = "{header}pipe A1 down 30\n1.5 CR\n2 DE S1\n5.01 DE F1\nend\n"
  expect run_on_file(log) == graded("A1 total=11 grade=3")
}

test "an empty log has no grades and no errors" with scenarios {
  expect run_on_file("") == CommandResult {}
  expect run_on_stdin("") == CommandResult {}
}

test "a line loses one CR, and keeps a byte-order mark" with scenarios {
  expect run_on_stdin("grades 1 2 3 4\r\npipe A up 1\r\nend\r") == graded("A total=0 grade=1")
  expect run_on_stdin("grades 1 2 3 4\r\r\n") == rejected("1:14: malformed")
  expect run_on_stdin("\u{feff}grades 1 2 3 4\n") == rejected("1:1: unknown-word")
  expect run_on_stdin("\u{feff}grades 5 10 20 40\npipe A down 30\nend\n")
    == rejected("1:1: unknown-word\n2:1: no-grades")
}

// The test runs once for each place where the log can be split.
fn report_from_two_reads(log: [u8]) -> Report {
  split = each(1..log.size)
  var input = FakeStdin.new(log[..split])
  input.after(1s, log[split..])
  with Stdin = edit input { check_log(none) }
}

test "a log gives the same result however it's split between reads" {
  log = "{header}pipe A1 down 30\r\n1.5 CR\r\n2 DE S1\n5.01 DE F1\nend"
  expect report_from_two_reads(log) is :graded([pipe])
    and pipe.printed_lines() == "A1 total=11 grade=3\n"
}

test "R18: an LF is told from the log's end however the log is split between reads" {
  log = "grades 5 10 20 40\ncode DE 2 run\npipe A up 9\nabandon 2\r\npipe B up 9\nabandon 2"
  expect report_from_two_reads(log) is :rejected([error]) and error.text() == "6:9: cut-short"
}

// Gives its bytes one at a time, and then fails.
shared type BrokenStdin { unread: List<u8> }

BrokenStdin is Stdin {
  fn read(edit self, _max_bytes: Int) -> Stdin.read {
    if @unread.is_empty() { :failed(:denied) } else { :ok([@unread.remove(0)]) }
  }

  fn read_into(edit self, edit into: [u8]) -> Stdin.read_into {
    if @unread.is_empty() { return :failed(:denied) }
    into[0] = @unread.remove(0)
    :ok(1)
  }

  fn open_file(self) -> Stdin.open_file { :stream }
  fn stat_file(self) -> Stdin.stat_file { :stream }
}

test "a read that fails partway prints no grades and no errors"
    with Env = FakeEnv.new(),
      Stdin = BrokenStdin { unread: [] },
      Stdout, Console = FakeStdout.new(),
      Stderr = FakeStderr {} {
  Env.arguments = ["-"]
  Stdin.unread = concat([header, "pipe A up 1\nend\n", each("", "x\n", "pipe B")])
  expect main() == 2
  expect Stdin.unread.is_empty() and Stdout.out == "" and Stderr.bytes == "unreadable\n"
}
