#!/bin/sh
# Runs the built program, $PROGRAM, on logs that are large in each way that the spec leaves open.
set -eu

header='grades 5 10 20 999999\ncode DE 100 run\n'

# One block of ten million lines: 99 runs at a time, one after another, each of 1 cm.
{
  printf "${header}pipe long down 9999.99\n"
  awk 'BEGIN {
    for (at = 0; at < 50000; at++) {
      for (n = 1; n <= 99; n++) printf "%d.%02d DE S%d\n", at / 100, at % 100, n
      for (n = 1; n <= 99; n++) printf "%d.%02d DE F%d\n", (at + 1) / 100, (at + 1) % 100, n
    }
  }'
  echo end
} | "$PROGRAM" - > out
echo 'long total=495000000 grade=5' | cmp - out

# A total that needs more than 32 bits.
{ printf "${header}pipe big up 1\n"; yes '0 DE' | head -n 43000000; echo end; } | "$PROGRAM" - > out
echo 'big total=4300000000 grade=5' | cmp - out

# Every code that there can be, and a million pipes.
awk 'function declare(name, left, i) {
  if (name != "") print "code", name, 7
  if (left > 0) for (i = 65; i <= 90; i++) declare(name sprintf("%c", i), left - 1)
}
BEGIN {
  print "grades 5 10 20 40"
  declare("", 4)
  for (n = 1; n <= 1000000; n++) printf "pipe P%d up 1\n1 ZZZZ\nend\n", n
}' > log
"$PROGRAM" log > out
seq 1000000 | sed 's/.*/P& total=7 grade=2/' | cmp - out

# A million errors.
code=0
yes x | head -n 1000000 | "$PROGRAM" - > out 2> err || code=$?
[ "$code" = 1 ]
seq 1000000 | sed 's/$/:1: unknown-word/' | cmp - out

# Lines of 100 MB: a comment, blanks, one token, and many tokens.
repeated() { head -c 100000000 /dev/zero | tr '\0' "$1"; }
code=0
{
  printf '#'; repeated x; echo
  repeated ' '; echo end
  printf 'code '; repeated A; echo
  printf 'code '; yes A | head -c 100000000 | tr '\n' ' '
} | "$PROGRAM" - > out 2> err || code=$?
[ "$code" = 1 ]
printf '2:100000001: misplaced\n3:100000006: missing\n4:12: surplus\n' | cmp - out
