// The whole command, on surveys that were abandoned partway.
import server/scenarios
import /src/main { graded, rejected, run_on_file, run_on_stdin }

test "R17: only the abandoned pipe says so" with scenarios {
  log = """
    grades 5 10 20 40
    code CR 3
    code DE 2 run
    pipe A1 down 30
    1.5 CR
    2 DE S1
    abandon 5.01
    pipe A2 down 30
    1.5 CR
    end
    """
  expected = """
    A1 total=11 grade=3 abandoned
    A2 total=3 grade=1
    """
  expect run_on_file("{log}\n") == graded(expected)
}

test "R17: an abandoned pipe's open runs are rated, and M is for the whole length" with scenarios {
  log = """
    grades 5 10 20 40
    peaks structural 3 6 9 12
    peaks service 1 2 5 10
    code CR 3
    code FL 5 run
    service DE 2 run
    pipe B2 up 40
    38 DE S1
    30.5 FL S2
    28 CR
    abandon 27.6 # silt
    """
  expected = """
    B2 total=40 grade=5 abandoned
    B2 structural total=18 mean=0.45 peak=8 at=27.60 grade=3 abandoned
    B2 service total=22 mean=0.55 peak=2 at=27.60 grade=3 abandoned
    """
  expect run_on_stdin("{log}\n") == graded(expected)
}

test "R17: abandoned at the start, at an observation and at the far manhole" with scenarios {
  log = """
    grades 5 10 20 40
    code CR 3
    code DE 2 run
    peaks service 1 2 5 10
    pipe NONE down 30
    abandon 0
    pipe STOP down 30
    2 DE S1
    4 DE F1
    12.4 CR
    abandon 12.40
    pipe FAR down 30
    27 DE S1
    28.5 DE S2
    abandon 30
    """
  expected = """
    NONE total=0 grade=1 abandoned
    NONE service total=0 mean=0.00 peak=0 at=- grade=1 abandoned
    STOP total=7 grade=2 abandoned
    STOP service total=0 mean=0.00 peak=0 at=- grade=1 abandoned
    FAR total=10 grade=3 abandoned
    FAR service total=0 mean=0.00 peak=0 at=- grade=1 abandoned
    """
  for ending in ["\n", " # Ø 300\t\u{1}\u{7f}\r\n# done\r"] {
    expect run_on_stdin("{log}{ending}") == graded(expected)
  }

  expect run_on_stdin(log) == rejected("15:9: cut-short")
}

test "R17: wrong abandon lines" with scenarios {
  log = """
    grades 5 10 20 40
    code CR 3
    code DE 2 run
    abandon 5
    pipe A down 30
    abandon
    pipe B down 30
    abandon 5 CR
    pipe C down 30
    abandon 5.001
    pipe D up 30
    10 CR
    abandon 30.01
    pipe E down 30
    10 CR
    abandon 9.99
    pipe F up 30
    10 CR
    abandon 10.01
    """
  expected = """
    4:1: misplaced
    6:8: missing
    8:11: surplus
    10:9: malformed
    13:9: range
    16:9: order
    19:9: order
    """
  expect run_on_stdin("{log}\n") == rejected(expected)
}

test "R17: an abandoned run doesn't carry over, and end still gives unclosed" with scenarios {
  log = """
    grades 5 10 20 40
    code CR 3
    code DE 2 run
    pipe A down 30
    1 DE S1
    abandon 4
    pipe B down 30
    5 DE F1
    end
    pipe C down 30
    1 DE S1
    end
    """
  expected = """
    8:6: not-open
    11:6: unclosed
    """
  expect run_on_stdin(log) == rejected(expected)
}

test "R12: skipping stops after an abandon line" with scenarios {
  log = """
    grades 5 10 20 40
    code CR 3
    code DE 2 run
    pipe A down 30
    1 XX
    abandon 99
    code JD 4
    pipe B down 30
    1 JD
    abandon 31
    code RT 4
    pipe C down 30
    1 RT
    abandon 2
    end
    """
  expected = """
    5:3: undeclared
    10:9: range
    15:1: misplaced
    """
  expect run_on_stdin(log) == rejected(expected)
}

test "a forgotten finish is made by abandon, and a last peaks line rates nothing" with scenarios {
  log = """
    grades 5 10 20 40
    peaks structural 3 6 9 12
    code FL 5 run
    service DE 2 run
    pipe A up 20
    18 FL S99
    16 DE S1
    15 DE F1
    15 FL S1
    abandon 12.99
    peaks service 1 2 5 10
    """
  expected = """
    A total=47 grade=5 abandoned
    A structural total=45 mean=2.25 peak=10 at=12.99 grade=4 abandoned
    """
  expect run_on_stdin("{log}\n") == graded(expected)
}

test "R17: zero-run and order are at the distance, as they are for a finish" with scenarios {
  log = """
    grades 5 10 20 40
    code DE 2 run
    pipe A down 30
    1 DE S1
    5 DE S99
    abandon 5.00
    pipe B up 30
    5 DE S1
    5.0 DE F1
    end
    pipe C up 30
    5 DE S1
    abandon 5.01
    """
  expect run_on_stdin("{log}\n") == rejected("6:9: zero-run\n9:1: zero-run\n13:9: order")
}
