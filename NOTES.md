# Notes

## Open questions about the spec
None.

## Rules that must always hold
Each rule on which logs are graded gives way to `cut-short` and `bad-byte` (R18 and R19), and in
nothing else.

1. A pipe is graded exactly when its distances are in range and in order, and its runs pair up (P1).
   `abandon` counts as a finish for each open run (R17).
2. A pipe's grade is 1 plus the number of thresholds that its total reaches, so a worse pipe never
   gets a better grade (P2).
3. A run counts for every metre that it has begun and no more, and totals are exact (P3, R13).
4. A pipe gets the same total and grade whichever way the camera went (P4).
5. I get grades or errors, never both, whatever is in the file (P5).
6. Each error has the spec's word and position, and the rest of its block is skipped as R12 says
   (R1 to R12, R14 and R17 to R19).
7. My files are never changed, and nothing is read but the log that I named.
8. The peak is the pipe's true worst metre: the stretch at D scores P, and no stretch scores more,
   wherever it might begin. P is never above T (P6).
9. The same defects get the same lines whichever way the camera went. Mirroring a pipe can change
   only D (P7).
10. A pipe's structural and service totals add up to its total (P8).
11. A pipe's lines say `abandoned` exactly when its block was closed by `abandon` (P9).
12. A log without an `abandon` line gets the answers that it got before there was one, unless it has
    a `bad-byte` (P10).
13. Cut a valid log at any byte: it's either rejected, or each pipe printed has the same lines as
    uncut (P11).
14. A log with a zero byte anywhere, or a CR anywhere but at a line's end, is never graded (P12).
15. A log with neither `cut-short` nor `bad-byte` gets the answers that it got before there were such
    errors (P13).

## Other rules that a user would notice
- There are no options. Any one argument but `-` is a path, even `--help`.
- A byte-order mark isn't ASCII, so it's part of the first token, which is then `unknown-word`.
- A CR is dropped at the end of the last line too, even if no LF follows. Any other CR outside a
  comment is part of a token.
- A valid `pipe` line uses up its ID even if its block has an error or is never ended.
- Nothing is printed until the whole log is read, so a read that fails partway prints only
  `unreadable`. So does a file that's found to have shrunk.
- If standard output can't be written, the exit code is 3, with `unwritable` on standard error. A
  closed pipe ends the program quietly, with 141.
