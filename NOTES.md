# Notes

## Open questions about the spec
- **R6: what is a `grades` line with bad numbers, after a valid one?** "A second valid one is
  `repeat`" could leave it to `range`. R5 runs the checks in the order given, so here it's `repeat`.
- **R11: are open runs reported at an `end` that has extra tokens?** Here that line gives only
  `surplus`, and closes the block.
- **Should a file that grows while it's being checked be `unreadable`?** Here it's checked as far as
  it reached when it was opened, with no warning. One that's found to have shrunk is `unreadable`.

## Rules that must always hold
1. A pipe is graded exactly when its distances are in range and in order, and its runs pair up (P1).
2. A pipe's grade is 1 plus the number of thresholds that its total reaches, so a worse pipe never
   gets a better grade (P2).
3. A run counts for every metre that it has begun and no more, and totals are exact (P3, R13).
4. A pipe gets the same total and grade whichever way the camera went (P4).
5. I get grades or errors, never both, whatever is in the file (P5).
6. Each error points at the line and column that I have to correct, and one mistake in a block
   doesn't set off others (R1 to R12).
7. My files are never changed, and nothing is read but the log that I named.

## Other rules that a user would notice
- There are no options. Any one argument but `-` is a path, even `--help`.
- A byte-order mark isn't ASCII, so it's part of the first token, which is then `unknown-word`.
- A CR is dropped at the end of the last line too, even if no LF follows. Any other CR outside a
  comment is part of a token.
- A valid `pipe` line uses up its ID even if its block has an error or is never ended.
- Nothing is printed until the whole log is read, so a read that fails partway prints only
  `unreadable`.
- If standard output can't be written, the exit code is 3, with `unwritable` on standard error. A
  closed pipe ends the program quietly, with 141.
