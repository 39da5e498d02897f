# Pipe Defect Notation Checker

Checks a sewer defect log, and grades each pipe in it. If the log has errors, it gives the line and
column of each instead. SPEC.md describes the notation, and NOTES.md what that leaves open.

Build it with `stet build -o tmp/pipecheck`, and give it a file, or `-` for standard input:

    $ cat survey.txt
    grades 5 10 20 40
    code CR 3
    code DE 2 run
    pipe A1 down 30
    1.5 CR
    2 DE S1
    5.01 DE F1
    end
    $ tmp/pipecheck survey.txt
    A1 total=11 grade=3
    $ sed 's/F1/F2/' survey.txt | tmp/pipecheck -
    7:9: not-open
    rejected

It exits with 0 for grades, 1 for errors in the log, 2 for wrong arguments or an unreadable file,
and 3 if its output can't be written. It reads a line at a time, so its memory grows with the longest
line and the number of codes, pipes and errors, but not with the size of a block.

## Proved
- **P1** (src/survey.stet). A list of observations is accepted exactly when its distances are in
  range and in order, and its runs pair up. Each number is then finished as often as it's started.
  The command doesn't build that list: it takes the same steps a line at a time, and the same
  conditions are proved of those steps (src/block.stet).
- **P2** (src/scoring.stet). A grade is 1 plus the number of thresholds that the total reaches, so a
  higher total never gets a lower grade.
- **P3** (src/scoring.stet). A run scores its code's score for each metre that it has begun,
  whichever end is its start.
- Each accepted point or finish adds just its own score to its block's total, and a start adds
  nothing. Reading the line and looking up its code are only tested.
- A refused `grades`, `code` or `pipe` line declares nothing.
- No index or arithmetic in the program's own code can fail, apart from a running count or total
  overflowing. Lines are counted in 64 bits, and totals in 128.

## Only tested
- Reading tokens and numbers, which error is reported and where, skipping after an error, and the
  output. These have examples, and are compared with a separate plain model of the spec
  (src/model.tests) on generated logs and on thousands of single slips in one log.
- **P4** and **P5**, on generated logs and bytes (src/main.tests).
- Exit codes, odd paths and very large logs, on the built program (test/).

## Checked at run time
- The program can read only the file that its argument names, and can write none (package.stet).
- src/block.stet stops with a panic if it has lost track of a run's start or mark, which only a bug
  could cause.
