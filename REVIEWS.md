# Reviews

## 2027-01-06, at 4e5bde3
**No bug found.**

### Tried, on the built program
- The given cases, and 20,000 generated logs against a new model written from SPEC.md. The output
  and exit code agreed on every one. About 8,000 were valid, with `end` and `abandon`, both
  directions, tied peaks, runs that overlap or meet, gaps of 0.98 to 1.01 m, and IDs such as `end`.
  The rest were damaged or cut short, and gave all 17 errors between them.
- A log given twice, the program's own output as a log, and output appended to the log being read.
- Links, odd names, a named pipe, a socket, a terminal, a writer that stalls for 35 s, closed and
  non-blocking streams, and a full disk. A file that grows, shrinks, is renamed over or is
  overwritten during a run.
- A million observations in one metre, both kinds at every centimetre of the longest pipe, a million
  abandoned pipes with every possible code declared, a million errors, and a 400 MB line. Time grew
  in step with size. The slowest took about 3 s, and the long line took twice its size in memory.

### For the owner to decide
SPEC.md allows each of these, or doesn't speak of it, but each could hurt a user. The worst is first.
Each log begins with `grades 5 10 20 40` and `code DE 2 run`, and ` / ` separates lines.

1. **A log that's cut short can get a better grade, with exit 0.** `pipe A down 30 / 0 DE S1 /
   abandon 25.5` gives `A total=52 grade=5 abandoned`. Cut the file after `abandon 2`, and it gives
   `A total=4 grade=1 abandoned`, since the last line may lack its LF. A cut inside a block that
   closes with `end` is always an error. A cut between blocks drops the later pipes without warning.
   A file that's still being written is open to both, as it's read only as far as it reached when
   opened. Should a last `abandon` line need its LF, and should a file that grew get a warning?
2. **A lone CR doesn't end a comment, so it can hide defects.** In a pipe block, the bytes
   `1 DE # root\r2 DE\n` give `total=2`, though an editor that breaks lines at CR shows two defects.
   A whole log with CR line ends and `# survey` as its first line prints nothing, and exits with 0.
   Should a CR inside a comment, or a log with no pipes, be reported?
3. **A run that starts where the camera stopped rejects the whole log** (the open question in
   NOTES.md). `pipe A down 30 / 5 DE S1 / abandon 5` gives `5:9: zero-run`. That follows R17, but the
   ticket says that open runs "are no error here", and roots that stop the camera are a likely case.
   The error points at the `abandon` line, while README.md's cure is to change the `S1` line.
4. **An abandoned pipe's lines don't say how much was seen.** In a `down` pipe of 30 m, `abandon 0`
   and `abandon 29.99` both give `total=0 grade=1 abandoned`. The mean also understates, as README.md
   warns: a 40 m pipe with DE along the one metre that was seen has `mean=0.05`, against 2.00 for that
   metre. Should the lines give the distance?
5. **A file that's overwritten in place during a run can be graded as a mix of both versions.** A
   180 MB log had `total=6` before two of its lines were overwritten, and `total=200` after. The run
   that was under way gave `total=103`, with exit 0. This is unlikely with a log of ordinary size.
6. **A misspelt `end` or `abandon` can set off a false error,** though NOTES.md's rule 6 says that
   one mistake in a block doesn't. `pipe A down 30 / abandoned 5 / code CR 3 / pipe B down 3 / 1 CR /
   end` gives `4:1: unknown-word`, and also `7:3: undeclared`, because R12 skips the `code` line.
