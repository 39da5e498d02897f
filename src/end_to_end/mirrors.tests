// The whole command, on the same pipe as it's seen from either end.
import server/scenarios
import /src/main { graded, run_on_stdin }
import /src/sample_logs { SamplePipe, abandoned, rated_lines, turned_around, valid_lines }

test "P7: both kinds, seen from either end" with scenarios {
  log = """
    grades 5 10 20 40
    peaks structural 5 10 20 40
    peaks service 2 4 8 16
    code CR 3
    code FL 8 run
    service DE 2 run
    service RT 5
    pipe D down 24
    2 DE S1
    6.8 RT
    7 FL S2
    7.4 CR
    9.5 FL F2
    12 DE F1
    20 RT
    end
    pipe U up 24
    20 RT
    12 DE S7
    9.5 FL S1
    7.4 CR
    7 FL F1
    6.8 RT
    2 DE F7
    end
    """
  expected = """
    D total=57 grade=5
    D structural total=27 mean=1.13 peak=11 at=7.00 grade=3
    D service total=30 mean=1.25 peak=7 at=6.80 grade=3
    U total=57 grade=5
    U structural total=27 mean=1.13 peak=11 at=7.00 grade=3
    U service total=30 mean=1.25 peak=7 at=6.80 grade=3
    """
  expect run_on_stdin(log) == graded(expected)
}

test "P4: a mirrored pipe has the same total and grade" (pipes: List<SamplePipe>) with scenarios {
  original = run_on_stdin(valid_lines(pipes).join("\n"))
  expect original.exit_code == 0 and original.stdout.count("\n") == pipes.size
  expect run_on_stdin(valid_lines(pipes.map(pipe => pipe.mirrored())).join("\n")) == original
}

fn without_places(output: Str) -> Text {
  output.split(' ').filter(word => not word.starts_with("at=")).join(" ")
}

test "P7: the camera's direction changes nothing, and mirroring only D" (samples: List<SamplePipe>)
    with scenarios {
  pipes = samples.map(pipe => pipe.crowded())
  original = run_on_stdin(rated_lines(pipes).join("\n"))
  expect original.exit_code == 0 and original.stdout.count("\n") == 3 * pipes.size
  expect run_on_stdin(turned_around(rated_lines(pipes)).join("\n")) == original

  mirror = run_on_stdin(rated_lines(pipes.map(pipe => pipe.mirrored())).join("\n"))
  expect without_places(mirror.stdout) == without_places(original.stdout)
}

test "P4 and P7: mirroring an abandoned pipe changes only D" (pipe: SamplePipe, camera_stop: u8)
    with scenarios {
  original = run_on_stdin(abandoned(rated_lines([pipe]), [camera_stop]).join("\n") + "\n")
  expect original.stdout.count(" abandoned\n") == 3 or original.stdout.ends_with(":9: zero-run\n")

  mirror = run_on_stdin(abandoned(rated_lines([pipe.mirrored()]), [camera_stop]).join("\n") + "\n")
  expect without_places(mirror.stdout) == without_places(original.stdout)
}
