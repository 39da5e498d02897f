// pipecheck FILE
//
// Checks the defect log in FILE, or on standard input if that's `-`, and grades its pipes.
must only panic explicitly

import io
import ./checker { Checker, Report }

fn check_log(path: Path?) -> Report {
  var reader = io.reader_or_stdin(path), log = Checker.new()

  // `each_line` would drop a byte-order mark, which the notation doesn't allow.
  while reader.read_until('\n') is some(line) { log.add_line(line) }

  log.finish()
}

fn print_report(report: Report) {
  io.with_stdout(add => match report {
    :graded(pipes) => for pipe in pipes { add("{pipe}\n") }
    :rejected(diagnostics) => for diagnostic in diagnostics { add("{diagnostic}\n") }
  })
}

fn exit_with(code: u8, word: Str) -> u8 {
  io.print_error(word)
  code
}

fn main() -> u8 {
  [argument] = Env.args() else return exit_with(2, "usage")
  path: Path? = if argument == "-" { none } else { "{argument}" }
  report = check_log(path) catch _ { return exit_with(2, "unreadable") }
  print_report(report) catch _ { return exit_with(3, "unwritable") }
  match report {
    :graded(_) => 0
    :rejected(_) => exit_with(1, "rejected")
  }
}
