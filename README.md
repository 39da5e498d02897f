# Pipe Defect Notation Checker

Checks a sewer defect log, and grades each pipe in it. If the log has errors, it gives the line and
column of each instead. SPEC.md describes the notation, and NOTES.md what that leaves open.

Build it with `stet build -o tmp/pipecheck`, and give it a file, or `-` for standard input:

    $ cat survey.txt
    grades 5 10 20 40
    code CR 3
    code DE 2 run
    pipe A1 down 30
    1.5 CR
    2 DE S1
    5.01 DE F1
    end
    $ tmp/pipecheck survey.txt
    A1 total=11 grade=3
    $ sed 's/F1/F2/' survey.txt | tmp/pipecheck -
    7:9: not-open
    rejected

A `peaks` line also rates each later pipe by its worst metre, for structural codes (`code`) or for
service codes (`service`). That shows whether it needs repair or cleaning, and where:

    $ cat rated.txt
    grades 5 10 20 40
    peaks structural 10 40 80 100
    peaks service 1 2 5 10
    code XP 100
    service DE 1 run
    pipe B2 down 6
    0 DE S1
    4.5 XP
    6 DE F1
    end
    $ tmp/pipecheck rated.txt
    B2 total=106 grade=5
    B2 structural total=100 mean=16.67 peak=100 at=4.50 grade=5
    B2 service total=6 mean=1.00 peak=1 at=0.00 grade=2

If the camera can't reach the far manhole, write `abandon` and the distance where it stopped, in
place of `end`. Runs that are still open finish there, and each of the pipe's lines says `abandoned`:

    $ cat blocked.txt
    grades 5 10 20 40
    peaks service 1 2 5 10
    service DE 2 run
    pipe C3 down 40
    2 DE S1
    abandon 5.01
    $ tmp/pipecheck blocked.txt
    C3 total=8 grade=2 abandoned
    C3 service total=8 mean=0.20 peak=2 at=2.00 grade=3 abandoned

The mean (M) still divides by the pipe's whole LENGTH, and not by the part that was seen, so it can
understate an abandoned pipe. A run that starts just where the camera stopped has no length, and is
`zero-run`. Write that defect as a point, without its mark.

It exits with 0 for grades, 1 for errors in the log, 2 for wrong arguments or an unreadable file,
and 3 if its output can't be written. It reads a line at a time, so its memory grows with the longest
line and the number of codes, pipes and errors, but not with the size of a block. A file that grows
during a run is checked only as far as it reached when it was opened, with no warning.

## Proved
The proofs follow a log from the bytes of each line to what's printed. They assume Stet's library,
and that memory doesn't run out.

- **A log is graded exactly when it's valid** (src/checker.stet). Each pipe then gets its own ID,
  total, grade and ratings, in file order, and no pipe or observation is left out.
  src/written_log.stet, src/written_pipe.stet and src/written_rating.stet say what's valid and what
  the totals and ratings are, so read those beside SPEC.md.
- **P5.** Any other log gets at least one error and no grades. Errors come in position order, with
  at most one for a line, and no later line takes one back (src/checker.stet).
- **The command** opens a log only if it has exactly one argument, and takes standard input just
  when that's `-`. It checks each line that it reads, however long, once and in turn, up to the end
  of the input. If it exits with 0 or 1, it has printed just the grades or just the errors, and 0
  means grades. It gives another code only for the wrong number of arguments or a failed read or
  write, prints nothing to standard output if that's 2, and writes no file (src/main.stet).
- **Reading a line.** Its first seven tokens, which are all that can matter, are found whole and at
  their own columns (src/tokens.stet). Each shape is accepted exactly as the spec gives it, and
  metres become the right centimetres, so `5.1` is 510 and `5.01` is 501 (src/shapes.stet). The first
  token picks the statement by R1, and its parser gives just R4's error, or else just what the tokens
  say (src/statements.stet).
- **Declarations** are accepted exactly by R6 to R8 and R14. An accepted line is stored as written,
  and changes no earlier code or threshold. A refused one declares nothing (src/declarations.stet).
- **P1.** Observations are accepted exactly when their distances are in range and in order, and their
  runs pair up. That holds of a list (src/survey.stet), and of a block as the command reads it
  (src/block.stet).
- **P2** (src/scoring.stet). A grade is 1 plus the number of thresholds that the total reaches, so a
  higher total never gets a lower grade.
- **P3 and R13.** A run scores its code's score for each metre that it has begun, whichever end is
  its start (src/scoring.stet). A block's total is the sum over all of its points and runs
  (src/block.stet), and each adds at least its code's score (src/written_pipe.stet).
- **P4** (src/written_pipe.stet). Mirroring a pipe's observations changes neither its total, nor its
  grade, nor whether it meets P1.
- **R15 and R16** (src/block.stet and src/rating.stet). A pipe gets one rating for each kind that had
  a `peaks` line before it, structural first. Its total, mean, peak, place and grade are the spec's,
  and are printed in the spec's form. The claims weigh a bundle one centimetre of pipe at a time.
- **P6** (src/written_rating.stet). The stretch at D scores P, and no stretch scores more, at
  whichever centimetre it begins. P is never above T, nor below the code score of any one defect of
  its kind.
- **P7** (src/written_rating.stet). Two pipes of one length with the same points and runs, in any
  order, get the same ratings from the same thresholds. Mirroring a pipe can change only D.
- **P8** (src/written_rating.stet). The structural and service totals add up to the pipe's total.
- **R17** (src/block.stet). A block may be abandoned exactly when the distance is in range and in
  order, and no open run starts there. It's then graded and rated as if each open run had a finish
  there, so P6 to P8 hold of it too. All that was observed is kept, and each open run adds its code's
  score for each metre that it has begun, which is at least one. Mirroring it keeps P4 and P7
  (src/written_pipe.stet).
- **P9** (src/written_log.stet, src/checker.stet and src/main.stet). Each of a pipe's lines ends with
  `abandoned` if its block was closed by `abandon`, and none does if it was closed by `end`.
- Nothing in the program's own code can panic, apart from a running count or total overflowing.
  Lines and observations are counted in 64 bits, and totals in 128.

## Only tested
- Which errors a rejected log gets: their words and exact positions, beyond what the parsers give
  for R4, and which lines R12 skips. These have examples, and are compared with a separate plain
  model of the spec (src/model.tests) on generated logs and on thousands of single slips in one log.
- That the argument becomes the right path, and that the lines read are the whole input, split at
  each LF. The whole command is compared with the model on generated and awkward bytes
  (src/main.tests).
- That a log which is rewritten backward, with its starts and finishes swapped, has the same points
  and runs, and so gives the same output (src/main.tests).
- P10, that logs without `abandon` get the answers that they got before. The earlier examples are
  still tests, but no proof compares the two versions.
- The words on standard error, and which failure gets 2, 3 or 141 (src/main.tests and test/run.sh).
- Odd paths and very large logs, on the built program (test/). A rating keeps at most 100 distances
  (src/peak_finder.tests). Time and memory are only measured by hand.

## Checked at run time
- The program can read only the file that its argument names (package.stet).
- An overflow of a count or of a total would stop it with a panic, and not give a wrong answer.
