#!/bin/sh
# Tests the output and exit codes of the built program, $PROGRAM. It runs in an empty folder.
set -eu

# check CODE STDOUT STDERR ARGUMENT... runs the program, and compares all that it gives.
check() {
  expected_code=$1
  printf "$2" > expected_out
  printf "$3" > expected_err
  shift 3
  code=0
  "$PROGRAM" "$@" > out 2> err || code=$?
  diff expected_out out
  diff expected_err err
  [ "$code" = "$expected_code" ] || { echo "$*: exit code $code, not $expected_code"; exit 1; }
}

: > empty.txt
check 0 '' '' empty.txt
check 0 '' '' - < empty.txt

check 2 '' 'usage\n'
check 2 '' 'usage\n' empty.txt empty.txt
check 2 '' 'unreadable\n' missing.txt
check 2 '' 'unreadable\n' ''
check 2 '' 'unreadable\n' --help
check 2 '' 'unreadable\n' .
check 2 '' 'unreadable\n' - < .
