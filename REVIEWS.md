# Reviews

The owner has since decided all ten cases below. Case 1 is now `cut-short`, and 2 and 8 are
`bad-byte`. README.md gives case 5 as a limit, and NOTES.md's rule 6 was reworded for 6 and 10. The
rest stay as built.

## 2027-01-06, at 4e5bde3
**No bug found.**

### Tried, on the built program
- The given cases, and 20,000 generated logs against a new model written from SPEC.md. The output
  and exit code agreed on every one. About 8,000 were valid, with `end` and `abandon`, both
  directions, tied peaks, runs that overlap or meet, gaps of 0.98 to 1.01 m, and IDs such as `end`.
  The rest were damaged or cut short, and gave all 17 errors between them.
- A log given twice, the program's own output as a log, and output appended to the log being read.
- Links, odd names, a named pipe, a socket, a terminal, a writer that stalls for 35 s, closed and
  non-blocking streams, and a full disk. A file that grows, shrinks, is renamed over or is
  overwritten during a run.
- A million observations in one metre, both kinds at every centimetre of the longest pipe, a million
  abandoned pipes with every possible code declared, a million errors, and a 400 MB line. Time grew
  in step with size. The slowest took about 3 s, and the long line took twice its size in memory.

### For the owner to decide
SPEC.md allows each of these, or doesn't speak of it, but each could hurt a user. The worst is first.
Each log begins with `grades 5 10 20 40` and `code DE 2 run`, and ` / ` separates lines.

1. **A log that's cut short can get a better grade, with exit 0.** `pipe A down 30 / 0 DE S1 /
   abandon 25.5` gives `A total=52 grade=5 abandoned`. Cut the file after `abandon 2`, and it gives
   `A total=4 grade=1 abandoned`, since the last line may lack its LF. A cut inside a block that
   closes with `end` is always an error. A cut between blocks drops the later pipes without warning.
   A file that's still being written is open to both, as it's read only as far as it reached when
   opened. Should a last `abandon` line need its LF, and should a file that grew get a warning?
2. **A lone CR doesn't end a comment, so it can hide defects.** In a pipe block, the bytes
   `1 DE # root\r2 DE\n` give `total=2`, though an editor that breaks lines at CR shows two defects.
   A whole log with CR line ends and `# survey` as its first line prints nothing, and exits with 0.
   Should a CR inside a comment, or a log with no pipes, be reported?
3. **A run that starts where the camera stopped rejects the whole log** (the open question in
   NOTES.md). `pipe A down 30 / 5 DE S1 / abandon 5` gives `5:9: zero-run`. That follows R17, but the
   ticket says that open runs "are no error here", and roots that stop the camera are a likely case.
   The error points at the `abandon` line, while README.md's cure is to change the `S1` line.
4. **An abandoned pipe's lines don't say how much was seen.** In a `down` pipe of 30 m, `abandon 0`
   and `abandon 29.99` both give `total=0 grade=1 abandoned`. The mean also understates, as README.md
   warns: a 40 m pipe with DE along the one metre that was seen has `mean=0.05`, against 2.00 for that
   metre. Should the lines give the distance?
5. **A file that's overwritten in place during a run can be graded as a mix of both versions.** A
   180 MB log had `total=6` before two of its lines were overwritten, and `total=200` after. The run
   that was under way gave `total=103`, with exit 0. This is unlikely with a log of ordinary size.
6. **A misspelt `end` or `abandon` can set off a false error,** though NOTES.md's rule 6 says that
   one mistake in a block doesn't. `pipe A down 30 / abandoned 5 / code CR 3 / pipe B down 3 / 1 CR /
   end` gives `4:1: unknown-word`, and also `7:3: undeclared`, because R12 skips the `code` line.

## 2027-01-06, second review, at 42b06f2
**No bug found.** The code hasn't changed since the review above, whose six cases are still open.

### Tried, on the built program
- Every case of five small families, where the review above drew logs at random. Output, standard
  error and exit code all agreed with another new model of SPEC.md:
  - each sequence of up to four lines, out of 17 right and wrong statements (94,000 logs)
  - each block of up to four observations, out of 19, in both directions, closed by `end` or by
    `abandon` at three distances (1.1 million blocks)
  - each of the 256 bytes, inserted or substituted at each place in one valid log (96,000 logs)
  - each LENGTH from 0.01 to 9999.99, for the rounding of runs and means
  - each byte of a CRLF block, placed at eight likely buffer edges from 4 KB to 1 MB
- P10, against a build of 177f9fb, from before `abandon`. The 62,000 of those logs that have no
  `abandon` line got the same answers from both.
- 51 paths, such as `link/../log`, `a/./../b`, `log/`, and odd or very long names. Each was read or
  refused just as the system does it. Also standard input that's partly read or comes a byte at a
  time, and files that are deleted, locked or leased. A traced run opened only its log.
- Thirteen signals partway through a log, injected read and write errors, tight limits on memory and
  files, and small files that grow or shrink just after they're opened. None gave a wrong or partial
  answer with exit 0.
- A line number, a column and a file size past 2^32 were all handled exactly. Memory stayed under
  1 MB for a block of 20 million observations, and was about 320 MB for a million rated pipes.

### For the owner to decide
SPEC.md allows each of these, but each could hurt a user. The worst is first, and the numbers go on
from those above. Logs begin and are written as above.

7. **In an abandoned block, a forgotten finish changes the grade without warning.** `pipe A down 30 /
   2 DE S1 / 3 DE F1 / abandon 25` gives `A total=2 grade=1 abandoned`. Leave out the `F1`, and it
   gives `A total=48 grade=5 abandoned`, since R17 runs the defect on to 25 m. With `end`, the same
   slip is `unclosed`. Should the output say how many runs `abandon` finished?
8. **A damaged file can lose pipes, and give one pipe another's defects, with exit 0.** A crash or a
   broken download can leave a stretch of zero bytes, and a comment may hold those. `pipe A down 30 /
   1 DE # roots / 2 DE / end / pipe B down 30 / 1 DE # roots / 2 DE S1 / 22 DE F1 / end` gives A
   grade 1 and B grade 5. With zeros from the first `roots` up to the second, it gives just
   `A total=42 grade=5`. In a heavily commented log of 200 pipes, 4 KB of zeros passed at 850 of 1,960
   offsets, with 73 or 74 pipes gone. Should a zero byte in a comment be an error?
9. **A `peaks` line that comes too late is ignored without warning.** `pipe A down 30 / 1 DE / end /
   peaks structural 1 2 3 4` gives just `A total=2 grade=1`, by R15. With the `peaks` line first, A
   also gets structural grade 3. A late `grades` line, or a late `code` line for a code in use, is
   always noticed. Should a `peaks` line that rates no pipe be reported?
10. **Some errors point at lines that are right,** though NOTES.md's rule 6 says that each points at
    what has to be corrected. `pipe A down 30 / 25 DE / 3 DE / end`, where `25` is a slip for `2.5`,
    gives `5:1: order`, at the `3`. `code CR 0` gives `range`, and then `undeclared` in every pipe that
    uses CR. `pip` for `pipe` makes each line of its block `misplaced`. All follow R9 and R12, so, as
    in case 6, should rule 6 promise less?
