#!/bin/sh
# Runs the built program, $PROGRAM, on a log whose damage is in lines of 100 MB.
set -eu

repeated() { head -c 100000000 /dev/zero | tr '\0' "$1"; }
code=0
{
  printf '#'; repeated '\0'; echo
  printf '#'; repeated x; printf '\r\r\n'
  printf 'grades 5 10 20 40\npipe A down 30\nabandon 2 #'; repeated x
} | "$PROGRAM" - > out 2> err || code=$?
[ "$code" = 1 ]
printf '1:2: bad-byte\n2:100000002: bad-byte\n5:9: cut-short\n' | cmp - out
