# Pipe Defect Notation Checker

This program is for sewer inspectors, who send a camera along each pipe and write down the defects
that it sees, and for the people who review their surveys. It reads such a log, and gives each pipe a
grade from 1 (best) to 5 (worst). If the log has mistakes, it gives the line and column of each
instead, so that they can be corrected before the log is delivered.

SPEC.md describes the whole notation and each error, and NOTES.md has what that leaves open.

## Grading a log
From the top of a checkout, build the program, write a small log, and check it:

```sh
stet build -o tmp/pipecheck
cat > tmp/survey.txt <<'LOG'
grades 5 10 20 40
code CR 3
code DE 2 run
pipe A1 down 30
1.5 CR
2 DE S1
5.01 DE F1
end
LOG
tmp/pipecheck tmp/survey.txt
```

The last command prints this:

    A1 total=11 grade=3

Here is what the log says.
- `grades 5 10 20 40` gives the least totals for grades 2, 3, 4 and 5. A total below 5 is grade 1.
- `code CR 3` declares a defect called CR, which scores 3 each time that it's seen.
- `code DE 2 run` declares one that may also be a *run*, which goes on along the pipe. A run of DE
  scores 2 for each metre, and its length is rounded up to a whole metre.
- `pipe A1 down 30` opens the block of lines for pipe A1, which is 30 m long. The camera went
  downstream. Distances are always from the upstream manhole, so in an `up` pipe they fall.
- `1.5 CR` is a defect at one point, 1.5 m along the pipe.
- `S1` marks the start of run number 1, at 2 m, and `F1` marks its finish, at 5.01 m. The numbers tell
  apart runs that overlap.
- `end` closes the block.

The run is 3.01 m long, so it counts as 4 m and scores 8. With CR, the total is 11, which is grade 3.

The program reads standard input if you give it `-` in place of a file. This gives it the same log
with a mistake:

```sh
sed 's/F1/F2/' tmp/survey.txt | tmp/pipecheck -
```

It says that line 7, at column 9, finishes a run that isn't open. The word `rejected` goes to
standard error.

    7:9: not-open
    rejected

The exit code is 0 for grades, 1 for errors in the log, 2 for wrong arguments or an unreadable file,
and 3 if the output can't be written.

## Finding the worst metre
A defect that's declared by `code` is structural, and calls for repair. One that's declared by
`service` calls for cleaning. A `peaks` line asks for each later pipe to be rated by its worst metre
of one kind, and gives the least scores of that metre for grades 2, 3, 4 and 5.

```sh
tmp/pipecheck - <<'LOG'
grades 5 10 20 40
peaks structural 10 40 80 100
peaks service 1 2 5 10
code XP 100
service DE 1 run
pipe B2 down 6
0 DE S1
4.5 XP
6 DE F1
end
LOG
```

Each rating gives that kind's total, its mean for each metre of the pipe, the score of the worst metre
(`peak`), where that metre begins (`at`), and its grade.

    B2 total=106 grade=5
    B2 structural total=100 mean=16.67 peak=100 at=4.50 grade=5
    B2 service total=6 mean=1.00 peak=1 at=0.00 grade=2

## Abandoning a survey
If the camera can't reach the far manhole, write `abandon` and the distance where it stopped, in
place of `end`.

```sh
tmp/pipecheck - <<'LOG'
grades 5 10 20 40
peaks service 1 2 5 10
service DE 2 run
pipe C3 down 40
2 DE S1
abandon 5.01
LOG
```

Runs that are still open finish there, and each of the pipe's lines says `abandoned`.

    C3 total=8 grade=2 abandoned
    C3 service total=8 mean=0.20 peak=2 at=2.00 grade=3 abandoned

## Curing errors
- The slip may be on an earlier line than its error. If `25` is written for `2.5`, a `3` after it gets
  `order`. After an error, the rest of its block is skipped. So a misspelt `abandon` skips a `code`
  line after it, and that code is later `undeclared`.
- A run that starts just where the camera stopped has no length, and is `zero-run`. Write that defect
  as a point, without its `S` mark.
- An `abandon` line has to end in a line feed (LF), even if it has a `#` comment, since `abandon 2`
  may be all that's left of `abandon 25.5`. Otherwise it's `cut-short`. Check the distance, and then
  end the line.
- A zero byte in a comment is `bad-byte`, and so is a carriage return (CR) there that isn't at the
  line's end. Either can hide whole lines, so don't just delete it. For zero bytes, get a sound copy
  of the log. If its lines end in CR alone, change each CR to LF.

## Limits
The program gives no warning of any of these.
- `abandon` also finishes a run whose `F` line was forgotten. That run is scored all the way to where
  the camera stopped, which can worsen the grade. With `end`, the same slip is `unclosed`.
- An abandoned pipe's mean still divides by its whole length, and not by the part that was seen, so it
  can understate the damage.
- A `peaks` line after the last pipe rates nothing. Put it before the first pipe that it should rate.
- If a file is cut off between blocks, the pipes before the cut are graded as usual, and those after
  it are left out.
- A file that grows during a check is read only as far as it reached when it was opened. One that's
  overwritten in place can be graded as a mix of its old and new contents. So check a log only when
  nothing is writing to it.

A log may be of any size. Memory grows with the longest line and the number of codes, pipes and
errors, but not with the size of a block.

## What is proved
`stet prove --thorough` proves these for every log, from the lines that are read to what's printed.
- A log is graded exactly when it's valid. Each pipe then gets its own lines, in file order, and no
  defect is left out. Any other log gets errors, in file order, and no grades.
- Totals, grades and ratings are worked out and printed as the spec says. A higher total never gets a
  lower grade, and the structural and service totals add up to the pipe's total.
- The peak is the pipe's true worst metre. The metre at the printed place scores the peak, and no
  metre scores more, wherever it begins.
- The order in which the same defects were seen doesn't change a rating. Measuring a pipe from its
  other end changes only where its worst metre is.
- An abandoned pipe is scored as if each open run had finished where the camera stopped. Its lines say
  `abandoned`, and no other pipe's do.
- A valid log that's cut off is either rejected, or gives just its first pipes, unchanged. A log with
  a zero byte, or with a CR anywhere but at a line's end, is never graded.
- The program opens only the log that you name, and writes no file. It exits with 0 only if it printed
  just the grades, and with 1 only if it printed just the errors.
- Its own code can't crash, unless a 64-bit count or a 128-bit total overflows. That would stop it,
  and not give a wrong answer.

The proofs assume that Stet's library is right, and that memory doesn't run out. They use their own
wording of the spec, which is in src/written_*.stet and in the claims beside the code.

## What is only tested
`stet test --thorough --scripts` runs the tests. Many of them compare the program with a separate,
plain model of the spec, on generated and damaged logs. These things are tested, and not proved:
- A rejected log gets the right errors, with the right words, lines and columns, and the right lines
  are skipped after each.
- The argument becomes the right path, and the lines that are read are the whole log, split at each
  LF. A missing last LF is noticed, which the proof about a cut-off log relies on.
- A log that's rewritten backward, with its starts and finishes swapped, has the same defects, and so
  gives the same output.
- Adding `abandon`, `cut-short` and `bad-byte` changed no other log's answers. The earlier examples
  are still tests, but no proof compares the versions.
- Each failure gets the right word on standard error, and the right exit code.
- The built program copes with odd paths and very large logs. Its time and memory are only measured by
  hand.

While the program runs, Stet also stops it from reading any file but the one that its argument names.
