# Pipe Defect Notation Checker

Checks a sewer defect log, and grades each pipe in it. If the log has errors, it gives the line and
column of each instead. SPEC.md describes the notation, and NOTES.md what that leaves open.

Build it with `stet build -o tmp/pipecheck`, and give it a file, or `-` for standard input:

    $ cat survey.txt
    grades 5 10 20 40
    code CR 3
    code DE 2 run
    pipe A1 down 30
    1.5 CR
    2 DE S1
    5.01 DE F1
    end
    $ tmp/pipecheck survey.txt
    A1 total=11 grade=3
    $ sed 's/F1/F2/' survey.txt | tmp/pipecheck -
    7:9: not-open
    rejected

A `peaks` line also rates each later pipe by its worst metre, for structural codes (`code`) or for
service codes (`service`). That shows whether it needs repair or cleaning, and where:

    $ cat rated.txt
    grades 5 10 20 40
    peaks structural 10 40 80 100
    peaks service 1 2 5 10
    code XP 100
    service DE 1 run
    pipe B2 down 6
    0 DE S1
    4.5 XP
    6 DE F1
    end
    $ tmp/pipecheck rated.txt
    B2 total=106 grade=5
    B2 structural total=100 mean=16.67 peak=100 at=4.50 grade=5
    B2 service total=6 mean=1.00 peak=1 at=0.00 grade=2

If the camera can't reach the far manhole, write `abandon` and the distance where it stopped, in
place of `end`. Runs that are still open finish there, and each of the pipe's lines says `abandoned`:

    $ cat blocked.txt
    grades 5 10 20 40
    peaks service 1 2 5 10
    service DE 2 run
    pipe C3 down 40
    2 DE S1
    abandon 5.01
    $ tmp/pipecheck blocked.txt
    C3 total=8 grade=2 abandoned
    C3 service total=8 mean=0.20 peak=2 at=2.00 grade=3 abandoned

The mean (M) still divides by the pipe's whole LENGTH, and not by the part that was seen, so it can
understate an abandoned pipe. A run that starts just where the camera stopped has no length, and is
`zero-run`. Write that defect as a point, without its mark.

An `abandon` line has to end in LF, even if it has a comment, since `abandon 2` may be all that's left
of `abandon 25.5`. Otherwise it's `cut-short`. To cure that, check the distance, and then end the
line. A cut between blocks can't be noticed: the pipes before it are graded as usual, and those after
it are left out with no warning.

A zero byte in a comment is `bad-byte`, and so is a CR there that isn't at the line's end. Either can
hide whole lines, so don't just delete it. For zero bytes, get a sound copy of the log. If its lines
end in CR alone, change each CR to LF.

Each error has the spec's word and position, and the rest of its block is skipped as R12 says. The
slip itself may be on an earlier line. If `25` is written for `2.5`, a `3` after it gets `order`, and
a misspelt `abandon` skips a `code` line after it, so that code is later `undeclared`.

It exits with 0 for grades, 1 for errors in the log, 2 for wrong arguments or an unreadable file,
and 3 if its output can't be written. It reads a line at a time, so its memory grows with the longest
line and the number of codes, pipes and errors, but not with the size of a block. A file that grows
during a run is checked only as far as it reached when it was opened, with no warning. A file that's
overwritten in place during a run can be graded as a mix of its old and new contents, also with no
warning. So check a log only when nothing is writing to it.

## Proved
The proofs follow a log from each line that's read to what's printed. They assume that Stet's library
is right, and that memory doesn't run out. The two main gaps, which are only tested, are that the
lines read, with their LFs, are the whole of the log that you named, and which errors a rejected log
gets.

The proofs use their own wording of the spec, so read that beside SPEC.md. It's in src/written_*.stet,
and in the `spec fn`s and claims of the files below. Labels such as P5 and R13 are SPEC.md's.

Checking a log:
- **A log is graded exactly when it's valid.** Each pipe then gets its own ID, total, grade and
  ratings, in file order, and no pipe or observation is left out (src/checker.stet).
- **Any other log gets at least one error, and no grades.** Errors come in file order, with at most
  one for a line (P5, src/checker.stet).
- **Each line is read as it's written.** Its statement and its tokens are accepted exactly as the
  spec gives them, and metres become the right centimetres, so `5.1` is 510 and `5.01` is 501 (R1 and
  R4, src/tokens.stet, src/shapes.stet and src/statements.stet).
- **Thresholds, codes and pipes are declared exactly when the spec allows it.** No later line changes
  a threshold or a code, and a refused line declares nothing (R6 to R8 and R14,
  src/declarations.stet).
- **A pipe's observations are accepted exactly when** their distances are in range and in order,
  their runs pair up, and their codes are declared, with `run` if they have a mark (P1,
  src/survey.stet and src/block.stet).

Totals and grades:
- **A pipe's total is the sum of all its points and runs.** A run scores its code's score for each
  metre that it has begun, whichever end is its start. So every defect adds at least its code's score
  (P3 and R13, src/scoring.stet and src/block.stet).
- **A grade is 1 plus the number of thresholds that the total reaches,** so a higher total never gets
  a lower grade (P2, src/scoring.stet).
- **The structural and service totals add up to the pipe's total** (P8).
- **Mirroring a pipe changes nothing but where its worst metre is.** To mirror it is to swap `up` and
  `down`, and replace each distance by the pipe's length minus that distance (P4 and P7).

Ratings:
- **A pipe gets one rating for each kind that had a `peaks` line before it,** structural first. Its
  total, mean, peak, place and grade are the spec's, and are printed in the spec's form (R15 and R16,
  src/rating.stet).
- **The peak is the pipe's true worst metre.** The metre that begins at the printed place (`at=`)
  scores the peak, and no metre scores more, at whichever centimetre it begins. The peak is never
  above that kind's total, nor below the code score of any one defect of that kind (P6).
- **The order in which defects were seen doesn't matter.** Two pipes with the same length, defects
  and thresholds get the same ratings (P7).

Abandoned surveys:
- **`abandon` is accepted exactly when** its line ends in LF and has no bad byte, its distance is in
  range and in order, and no open run starts there (R17 to R19, src/block.stet and src/checker.stet).
- **Nothing that was observed is lost.** The pipe is scored as if each open run had a finish at that
  distance, and all of the rules above on totals, grades and ratings hold for it (R17).
- **Each of a pipe's lines ends with `abandoned`** if its block was closed by `abandon`, and none does
  if it was closed by `end` (P9).

Damaged logs (src/written_log.stet and src/checker.stet):
- **A valid log that's cut is either rejected, or has just its first pipes, unchanged,** whether the
  cut is between lines or at any byte of one (P11). Noticing that a line has no LF is only tested.
- **A log is never graded if a line has a zero byte, or a CR anywhere but at its end,** in a comment
  or outside one (P12).

The command (src/main.stet):
- **It opens a log only if it has exactly one argument,** and takes standard input just when that's
  `-`. It checks each line that it reads, however long, once and in turn. It writes no file.
- **Exit 0 means that it printed just the grades, and exit 1 just the errors.** It gives another code
  only for the wrong number of arguments or a failed read or write. With exit 2, standard output is
  empty.
- **Its own code can't panic,** unless a count or a total overflows. Lines and observations are
  counted in 64 bits, and totals in 128.

## Only tested
- Which errors a rejected log gets: their words, lines and columns, and which lines are skipped after
  an error (R12). A line's parser is proved to find the right `missing`, `surplus` or `malformed`
  error, and a comment's check to find its first `bad-byte`, but that this error is the one printed
  is only tested too. These have examples, and are compared with a separate plain model of the spec
  (src/model.tests) on generated logs and on thousands of single slips in one log.
- That the argument becomes the right path, that the lines read are the whole input, split at each
  LF, and that a last line with no LF is told from one that has it. The whole command is compared with
  the model on generated and awkward bytes. Generated logs are also cut at each byte, and given a zero
  byte or a CR there (src/main.tests).
- That a log which is rewritten backward, with its starts and finishes swapped, has the same points
  and runs, and so gives the same output (src/main.tests).
- P10 and P13, that `abandon`, `cut-short` and `bad-byte` changed no other log's answers. The earlier
  examples are still tests, but no proof compares the versions.
- The words on standard error, and which failure gets 2, 3 or 141 (src/main.tests and test/run.sh).
- Odd paths and very large logs, on the built program (test/). A rating keeps at most 100 distances
  (src/peak_finder.tests). Time and memory are only measured by hand.

## Checked at run time
- The program can read only the file that its argument names (package.stet).
- An overflow of a count or of a total would stop it with a panic, and not give a wrong answer.
