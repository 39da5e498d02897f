// pipecheck FILE
//
// Checks the defect log in FILE, or on standard input if that's `-`, and grades its pipes.
must only panic explicitly

import io
import system
import ./checker { Checker, Report }
import ./written_output { listing }

fn check_log(path: Path?) -> Report {
  // Each line that's read is checked once, in turn, and the report waits for the end of the input.
  claim before io.Reader.read_until(_, delimiter, _) {
    delimiter == '\n' and Checker.add_line.calls.size == io.Reader.read_until.calls.size
  }

  claim before Checker.add_line(_, line) {
    last io.Reader.read_until returned some(text) and text == line
  }

  claim before Checker.finish(log) {
    (last io.Reader.read_until returned none)
      and log.entries.size == io.Reader.read_until.calls.size - 1
  }

  claim if succeeds { last Checker.finish returned report and report == result }
  claim if fails { io.reader_or_stdin failed or io.Reader.read_until failed }

  // No line is refused for its length.
  claim before io.Reader.read_until(_, _, max_bytes) { max_bytes == system.no_limit }

  var reader = io.reader_or_stdin(path), log = Checker.new(), line_start = 0

  // `each_line` would drop a byte-order mark, which the notation doesn't allow.
  while reader.read_until('\n') is some(line) {
    invariant log.entries.size == io.Reader.read_until.calls.size

    // The reader drops the LF, so only its position shows whether there was one.
    log.add_line(line, has_lf: reader.position() - line_start > line.size)
    line_start = reader.position()
  }

  log.finish()
}

fn print_report(report: Report) {
  claim if succeeds { io.printed() == listing(report) }
  claim if fails { Stdout.flush returned :failed(_) }

  io.with_stdout(add => match report {
    :graded(pipes) => for pipe in pipes { add(pipe.printed_lines()) }
    :rejected(diagnostics) => for diagnostic in diagnostics { add("{diagnostic}\n") }
  })
}

fn exit_with(code: u8, word: Str) -> u8 {
  io.print_error(word)
  code
}

fn path_named(argument: Setting) -> Path { "{argument}" }

fn main() -> u8 {
  // P5: the output is the whole report and nothing else, and the exit code says which kind it is.
  claim if result <= 1 {
    last check_log returned report
      and io.printed() == listing(report)
      and (result == 0) == (report is :graded(_))
  }

  claim if result == 2 { io.printed() == "" }

  // It only gives up for the wrong number of arguments, or if reading or writing fails.
  claim if result >= 2 {
    (last Env.args returned arguments and arguments.size != 1)
      or check_log failed
      or print_report failed
  }

  // It only opens the log that its one argument names.
  claim before io.reader_or_stdin(opened) {
    last Env.args returned arguments and arguments is [named] and match opened {
      some(file) => named != "-" and file == path_named(named)
      none => named == "-"
    }
  }

  // No file is ever changed.
  claim never uses files except [files.read]

  [argument] = Env.args() else return exit_with(2, "usage")
  path: Path? = if argument == "-" { none } else { path_named(argument) }
  report = check_log(path) catch _ { return exit_with(2, "unreadable") }
  print_report(report) catch _ { return exit_with(3, "unwritable") }
  match report {
    :graded(_) => 0
    :rejected(_) => exit_with(1, "rejected")
  }
}
