#!/bin/sh
# Runs the built program, $PROGRAM, on logs that are large in each way that the spec leaves open.
set -eu

# Writes 100 MB of one byte.
repeated() { head -c 100000000 /dev/zero | tr '\0' "$1"; }

# Expects the log on standard input to be rejected, and leaves its errors in the file out.
expect_rejected() {
  code=0
  "$PROGRAM" - > out 2> err || code=$?
  [ "$code" = 1 ]
}

header='grades 5 10 20 999999\ncode DE 100 run\n'

# One block of ten million lines: 99 runs at a time, one after another, each of 1 cm.
{
  printf "${header}pipe long down 9999.99\n"
  awk 'BEGIN {
    for (at = 0; at < 50000; at++) {
      for (n = 1; n <= 99; n++) printf "%d.%02d DE S%d\n", at / 100, at % 100, n
      for (n = 1; n <= 99; n++) printf "%d.%02d DE F%d\n", (at + 1) / 100, (at + 1) % 100, n
    }
  }'
  echo end
} | "$PROGRAM" - > out
echo 'long total=495000000 grade=5' | cmp - out

# A total that needs more than 32 bits.
{ printf "${header}pipe big up 1\n"; yes '0 DE' | head -n 43000000; echo end; } | "$PROGRAM" - > out
echo 'big total=4300000000 grade=5' | cmp - out

# Every code that there can be, and a million pipes.
awk 'function declare(name, left, i) {
  if (name != "") print "code", name, 7
  if (left > 0) for (i = 65; i <= 90; i++) declare(name sprintf("%c", i), left - 1)
}
BEGIN {
  print "grades 5 10 20 40"
  declare("", 4)
  for (n = 1; n <= 1000000; n++) printf "pipe P%d up 1\n1 ZZZZ\nend\n", n
}' > log
"$PROGRAM" log > out
seq 1000000 | sed 's/.*/P& total=7 grade=2/' | cmp - out

# A million errors.
yes x | head -n 1000000 | expect_rejected
seq 1000000 | sed 's/$/:1: unknown-word/' | cmp - out

# Lines of 100 MB: a comment, blanks, one token, and many tokens.
{
  printf '#'; repeated x; echo
  repeated ' '; echo end
  printf 'code '; repeated A; echo
  printf 'code '; yes A | head -c 100000000 | tr '\n' ' '
} | expect_rejected
printf '2:100000001: misplaced\n3:100000006: missing\n4:12: surplus\n' | cmp - out

# Damage in lines of 100 MB: zero bytes, a lone CR, and an abandon line with no LF.
{
  printf '#'; repeated '\0'; echo
  printf '#'; repeated x; printf '\r\r\n'
  printf 'grades 5 10 20 40\npipe A down 30\nabandon 2 #'; repeated x
} | expect_rejected
printf '1:2: bad-byte\n2:100000002: bad-byte\n5:9: cut-short\n' | cmp - out

rated="${header}service RT 1 run\npeaks structural 1 2 3 4\npeaks service 1 2 3 999999\n"

# A million observations in one metre, and a peak that needs more than 32 bits.
{
  printf "${rated}pipe crowded down 1\n"
  awk 'BEGIN { for (n = 0; n < 1000000; n++) printf "0.%02d RT\n", n / 10000 }'
  yes '1 DE' | head -n 43000000
  echo end
} | "$PROGRAM" - > out
cmp - out <<END
crowded total=4301000000 grade=5
crowded structural total=4300000000 mean=4300000000.00 peak=4300000000 at=1.00 grade=5
crowded service total=1000000 mean=1000000.00 peak=1000000 at=0.00 grade=5
END

# Both kinds at every centimetre of the longest pipe, under as many runs as can be open.
{
  printf "${rated}pipe full up 9999.99\n"
  seq 99 | sed 's/^/9999.99 DE S/'
  awk 'BEGIN {
    for (at = 999999; at >= 0; at--) {
      printf "%d.%02d DE\n%d.%02d RT\n", at / 100, at % 100, at / 100, at % 100
    }
  }'
  seq 99 | sed 's/^/0 DE F/'
  echo end
} | "$PROGRAM" - > out
cmp - out <<END
full total=200000000 grade=5
full structural total=199000000 mean=19900.02 peak=19900 at=0.00 grade=5
full service total=1000000 mean=100.00 peak=100 at=0.00 grade=4
END

# A pipe's length costs nothing.
{
  printf "$rated"
  seq 300000 | awk '{ printf "pipe P%d down 9999.99\n0 RT S1\n9999.99 RT F1\nend\n", $1 }'
} | "$PROGRAM" - > out
[ "$(wc -l < out)" -eq 900000 ]
[ "$(grep -c ' service total=10000 mean=1.00 peak=1 at=0.00 grade=2$' out)" -eq 300000 ]

# The longest pipe, abandoned at its far end with as many runs as can be open.
{
  printf "${rated}pipe open up 9999.99\n"
  seq 99 | sed 's/^/9999.99 DE S/'
  echo 'abandon 0'
} | "$PROGRAM" - > out
cmp - out <<END
open total=99000000 grade=5 abandoned
open structural total=99000000 mean=9900.01 peak=9900 at=0.00 grade=5 abandoned
open service total=0 mean=0.00 peak=0 at=- grade=1 abandoned
END

# A million abandoned pipes.
{
  printf "$header"
  seq 1000000 | awk '{ printf "pipe P%d down 9\n0 DE S%d\nabandon 1.01\n", $1, $1 % 99 + 1 }'
} | "$PROGRAM" - > out
seq 1000000 | sed 's/.*/P& total=200 grade=4 abandoned/' | cmp - out
