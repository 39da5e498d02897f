// The whole command, on examples of plain logs and of their errors.
import server/scenarios
import /src/main { graded, header, rejected, run_on_stdin }

test "the given examples that are graded" with scenarios {
  expect run_on_stdin("{header}pipe B up 30\n20 DE S1\n17.0 DE F1\n0 CR\nend\n")
    == graded("B total=9 grade=2")

  log = "{header}pipe A down 30 # edge\n30 CR\n30.00 DE\nend\n\npipe B up 1\nend"
  expect run_on_stdin(log) == graded("A total=5 grade=2\nB total=0 grade=1")
}

test "the given examples that are rejected" with scenarios {
  expect run_on_stdin("{header}pipe B up 30\n17 DE S1\n20 DE F1\nend\n") == rejected("6:1: order")
  expect run_on_stdin("{header}pipe A down 30\n1 DE S1\n2 DE S2\n3 DE F2\nend\n")
    == rejected("5:6: unclosed")

  mismatched = "{header}code FL 1 run\npipe A down 30\n1 DE S1\n2 FL F1\nend\npipe B up\nend\n"
  expect run_on_stdin(mismatched) == rejected("7:3: mismatch\n9:10: missing")

  unended = "grades 5 10 20 40\ncode CR 3\npipe A down 30\n1 CR\npipe B down 30\n1 CR S1\nend\n"
  expect run_on_stdin(unended) == rejected("3:1: unended\n6:6: not-run")
}

test "R7 and R14: wrong service and peaks lines" with scenarios {
  log = """
    peaks service 1 2 3
    peaks service 1 2 3 4 5
    peaks Service 1 2 3 4
    peaks service 1 2 2 4
    peaks service 1 2 3 4
    peaks service 0 0 0 0
    peaks structural 0 2 3 4
    code CR 3
    service CR 3
    service RT 101
    service RT 5
    code RT 5
    service DE 2 runs
    pipe A down 10
    end
    grades 5 10 20 40
    grades 0 0 0 0
    """
  expected = """
    1:20: missing
    2:23: surplus
    3:7: malformed
    4:19: range
    6:7: repeat
    7:18: range
    9:9: repeat
    10:12: range
    12:6: repeat
    13:14: malformed
    14:1: no-grades
    17:1: repeat
    """
  expect run_on_stdin(log) == rejected(expected)
}

test "R2 and R10: service and peaks lines in a block, and service runs" with scenarios {
  log = """
    grades 5 10 20 40
    peaks service 1 2 3 4
    code CL 2 run
    service DE 1 run
    service RT 5
    pipe OK down 10
    1 RT
    end
    pipe A down 10
    peaks structural 1 2 3 4
    end
    pipe B down 10
    service OB 9
    end
    pipe C down 10
    1 CL S1
    2 DE S1
    end
    pipe D down 10
    1 RT S1
    end
    pipe E down 10
    1 DE S1
    end x
    peaks structural 1 2 3 4
    """
  expected = """
    10:1: misplaced
    13:1: misplaced
    17:6: already-open
    20:6: not-run
    24:5: surplus
    """
  expect run_on_stdin(log) == rejected(expected)
}

test "R8: a valid pipe line uses up its ID, even if its block is wrong or unended" with scenarios {
  log = """
    grades 5 10 20 40
    pipe A down 30
    1 XX
    end
    pipe A down 30
    end
    pipe B down 0
    end
    pipe B down 30
    pipe B up 30
    end
     pipe C up 1
    """
  expected = """
    3:3: undeclared
    5:6: repeat
    7:13: range
    9:1: unended
    10:6: repeat
    12:2: unended
    """
  expect run_on_stdin("{log}\n") == rejected(expected)
}

test "R2 and R11: end closes a block that has an unclosed run" with scenarios {
  log = """
    grades 5 10 20 40
    code DE 2 run
    pipe A down 30
    1 DE S1
    \t2\tDE\tS9
    3 DE F1
    4 DE S1
    end
    1 DE
    pipe B down 30
    grades x
    end
    """
  expect run_on_stdin("{log}\n") == rejected("5:7: unclosed\n9:1: misplaced\n11:1: misplaced")
}
