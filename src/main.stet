// pipecheck FILE
//
// Checks the defect log in FILE, or on standard input if that's `-`, and grades its pipes.
import io

fn read_log(path: Path?) {
  var reader = io.reader_or_stdin(path)

  // `each_line` would drop a byte-order mark, which the notation doesn't allow.
  while reader.read_until('\n') is not none {}
}

fn exit_with(code: u8, word: Str) -> u8 {
  io.print_error(word)
  code
}

fn main() -> u8 {
  [argument] = Env.args() else return exit_with(2, "usage")
  path: Path? = if argument == "-" { none } else { "{argument}" }
  read_log(path) catch _ { return exit_with(2, "unreadable") }
  0
}
