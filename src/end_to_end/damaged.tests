// The whole command, on logs that were cut off or that have bad bytes.
import server/scenarios
import /src/main { graded, lines_of_each_pipe, rejected, run_on_file, run_on_stdin }
import /src/sample_logs { SampleLog }

const header = "grades 5 10 20 40\ncode DE 2 run\n"

test "a log that's cut off in an abandon line doesn't get a better grade" with scenarios {
  opening = "{header}pipe A down 30\n0 DE S1\n"
  expect run_on_file("{opening}abandon 25.5\n") == graded("A total=52 grade=5 abandoned")

  expect run_on_file("{opening}abandon 2") == rejected("5:9: cut-short")
}

test "R18: neither a comment nor a CR stands in for the LF" with scenarios {
  log = "{header}pipe A down 30\r\n10 DE\r\nabandon 2 # silt\r"
  expect run_on_stdin(log) == rejected("5:9: cut-short")
}

test "P11: a log that's cut at any byte is rejected, or its pipes get the same lines" (
  sample: SampleLog,
) {
  log = sample.bytes()
  whole = lines_of_each_pipe(log) else panic("a valid log was rejected")
  for size in 0..log.size {
    if lines_of_each_pipe(log[..size]) is some(kept) { expect kept == whole.first_items(kept.size) }
  }
}

test "zero bytes from one comment to another don't make a pipe vanish" with scenarios {
  opening = "{header}pipe A down 30\n1 DE # "
  middle = "roots\n2 DE\nend\npipe B down 30\n1 DE # "
  closing = "roots\n2 DE S1\n22 DE F1\nend\n"
  expect run_on_file("{opening}{middle}{closing}")
    == graded("A total=4 grade=1\nB total=42 grade=5")

  expect run_on_file("{opening}{"\u{0}".repeat(middle.size)}{closing}") == rejected("4:8: bad-byte")
}

test "a lone CR in a comment doesn't hide the lines after it" with scenarios {
  expect run_on_stdin("{header}pipe A down 30\n1 DE # roots\r2 DE S1\r22 DE F1\nend\n")
    == rejected("4:13: bad-byte")
  expect run_on_stdin("# survey\rgrades 5 10 20 40\rcode DE 2 run\rpipe A down 30\r1 DE\rend\r")
    == rejected("1:9: bad-byte")
}

test "R19: bad bytes in each kind of line" with scenarios {
  log = """
    grades 5 10 20 40
    code DE 2 run
    code CR 3 # \u{0}\u{0}
    what # a\r\r
    pipe A down 30
    1 DE S1
    end #\u{0}
    code JD 4
    pipe B down 30
    1 JD
    pipe C down 30 #\rx
    1 XX
    end
    pipe C down 30
    1 CR
    2 DE # \u{0}
    end
    pipe D down 30
    1 D\u{0}E
    end
    pipe E down 30
     #\u{0}
    1 XX
    abandon 2
    """
  expected = """
    3:13: bad-byte
    4:9: bad-byte
    7:6: bad-byte
    9:1: unended
    11:17: bad-byte
    15:3: undeclared
    19:3: malformed
    22:3: bad-byte
    """
  expect run_on_stdin(log) == rejected(expected)
}

test "P12: a log with a zero byte or a lone CR at any place is never graded" (sample: SampleLog) {
  log = sample.bytes()
  for at in 0..=log.size {
    expect lines_of_each_pipe(concat([log[..at], "\u{0}", log[at..]])) is none
    if at < log.size and log[at] != '\n' {
      expect lines_of_each_pipe(concat([log[..at], "\r", log[at..]])) is none
    }
  }
}

test "R19: a bad byte is an abandon line's only error, and the block is closed" with scenarios {
  first = "pipe A down 30\n1 DE S1\nabandon 0 #\rx\n"
  second = "code CR 3\npipe B down 30\n1 CR\nabandon 31 #\u{0}"
  expect run_on_stdin("{header}{first}{second}") == rejected("5:12: bad-byte\n9:13: bad-byte")
}
