// The whole command, on logs that rate each pipe by its worst metre.
import server/scenarios
import /src/main { graded, run_on_stdin }

test "R15: light deposits and a collapse are rated apart" with scenarios {
  log = """
    grades 5 10 20 40
    peaks service 1 2 5 10
    peaks structural 10 40 80 100
    code CR 10
    code XP 100
    service DE 1 run
    pipe LONG down 90
    0 DE S1
    90 DE F1
    end
    pipe SHORT down 6
    1.2 CR
    4.5 XP
    end
    """
  expected = """
    LONG total=90 grade=5
    LONG structural total=0 mean=0.00 peak=0 at=- grade=1
    LONG service total=90 mean=1.00 peak=1 at=0.00 grade=2
    SHORT total=110 grade=5
    SHORT structural total=110 mean=18.33 peak=100 at=4.50 grade=5
    SHORT service total=0 mean=0.00 peak=0 at=- grade=1
    """
  expect run_on_stdin(log) == graded(expected)
}

test "R15: a stretch's ends, a tie, and a mean's rounding" with scenarios {
  log = """
    grades 5 10 20 40
    peaks structural 3 6 9 12
    code CR 3
    pipe IN down 30
    1.5 CR
    2.49 CR
    end
    pipe OUT down 16
    1.5 CR
    2.5 CR
    end
    pipe TIE up 32
    20.5 CR
    20 CR
    0.9 CR
    0000.5 CR
    end
    pipe TINY up 0.01
    0.01 CR
    end
    """
  expected = """
    IN total=6 grade=2
    IN structural total=6 mean=0.20 peak=6 at=1.50 grade=3
    OUT total=6 grade=2
    OUT structural total=6 mean=0.38 peak=3 at=1.50 grade=2
    TIE total=12 grade=3
    TIE structural total=12 mean=0.38 peak=6 at=0.50 grade=3
    TINY total=3 grade=1
    TINY structural total=3 mean=300.00 peak=3 at=0.01 grade=2
    """
  expect run_on_stdin(log) == graded(expected)
}

test "R15: a pipe is rated only by the peaks lines before it" with scenarios {
  log = """
    grades 5 10 20 40
    service RT 5
    code CR 3
    pipe A down 10
    1 RT
    1 CR
    end
    peaks service 5 6 7 8
    pipe B down 10
    1 RT
    1 CR
    end
    peaks structural 1 2 3 4
    pipe C down 10
    1 RT
    1 CR
    end
    """
  expected = """
    A total=8 grade=2
    B total=8 grade=2
    B service total=5 mean=0.50 peak=5 at=1.00 grade=2
    C total=8 grade=2
    C structural total=3 mean=0.30 peak=3 at=1.00 grade=4
    C service total=5 mean=0.50 peak=5 at=1.00 grade=2
    """
  expect run_on_stdin(log) == graded(expected)
}

test "R16: runs that meet, overlap or lie apart" with scenarios {
  log = """
    grades 5 10 20 40
    peaks structural 3 4 7 9
    code CL 2 run
    code FL 5 run
    pipe MEET down 10
    0 CL S1
    5 FL S2
    5 CL F1
    10 FL F2
    end
    pipe LAP down 10
    0 CL S1
    4.99 FL S2
    5 CL F1
    10 FL F2
    end
    pipe TWIN up 10
    8 CL S1
    6 CL S2
    3 CL F1
    1 CL F2
    end
    pipe GAP down 10
    2 CL S1
    2.2 CL F1
    2.5 FL S1
    2.6 FL F1
    end
    """
  expected = """
    MEET total=35 grade=4
    MEET structural total=35 mean=3.50 peak=5 at=5.00 grade=3
    LAP total=40 grade=5
    LAP structural total=40 mean=4.00 peak=7 at=4.99 grade=4
    TWIN total=20 grade=4
    TWIN structural total=20 mean=2.00 peak=4 at=3.00 grade=3
    GAP total=7 grade=2
    GAP structural total=7 mean=0.70 peak=5 at=2.00 grade=3
    """
  expect run_on_stdin(log) == graded(expected)
}

test "R16: a run that only touches a stretch" with scenarios {
  log = """
    grades 5 10 20 40
    peaks structural 2 3 5 6
    code CR 3
    code CL 2 run
    pipe AFTER down 10
    0 CL S1
    5 CL F1
    5.99 CR
    end
    pipe BEFORE up 10
    10 CL S1
    5 CL F1
    4.01 CR
    end
    pipe CLEAR down 10
    0 CL S1
    5 CL F1
    6 CL
    end
    """
  expected = """
    AFTER total=13 grade=3
    AFTER structural total=13 mean=1.30 peak=5 at=5.00 grade=4
    BEFORE total=13 grade=3
    BEFORE structural total=13 mean=1.30 peak=5 at=4.01 grade=4
    CLEAR total=12 grade=3
    CLEAR structural total=12 mean=1.20 peak=2 at=0.00 grade=2
    """
  expect run_on_stdin(log) == graded(expected)
}
