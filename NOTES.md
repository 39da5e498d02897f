# Notes

## Rules that must always hold
1. A pipe is graded exactly when its distances are in range and in order, and its runs pair up,
   unless the log is `cut-short` or has a `bad-byte` (P1, R18, R19). `abandon` counts as a finish
   for each open run (R17).
2. A pipe's grade is 1 plus the number of thresholds that its total reaches, so a worse pipe never
   gets a better grade (P2).
3. A run counts for every metre that it has begun and no more. Totals are exact, and a pipe's
   structural and service totals add up to its total (P3, P8, R13).
4. The same defects get the same lines whichever way the camera went. Mirroring a pipe can change
   only D, so its total and grade stay the same (P4, P7).
5. The peak is the pipe's true worst metre: the stretch at D scores P, and no stretch scores more,
   wherever it might begin. P is never above T (P6).
6. A pipe's lines say `abandoned` exactly when its block was closed by `abandon` (P9).
7. I get grades or errors, never both, whatever is in the file (P5).
8. Each error has the spec's word and position, and the rest of its block is skipped as R12 says
   (R1 to R12, R14 and R17 to R19).
9. Cut a valid log at any byte: it's either rejected, or each pipe printed has the same lines as
   uncut (P11).
10. A log with a zero byte anywhere, or a CR anywhere but at a line's end, is never graded (P12).
11. My files are never changed, and nothing is read but the log that I named.

## Other rules that a user would notice
- There are no options. Any one argument but `-` is a path, even `--help`.
- A byte-order mark isn't ASCII, so it's part of the first token, which is then `unknown-word`.
- A CR is dropped at the end of the last line too, even if no LF follows. Any other CR outside a
  comment is part of a token.
- Nothing is printed until the whole log is read, so a read that fails partway prints only
  `unreadable`. So does a file that's found to have shrunk.
- If standard output can't be written, standard error has `unwritable`. A closed pipe ends the
  program quietly, with exit code 141.
