#!/bin/sh
# Tests the output and exit codes of the built program, $PROGRAM. It runs in an empty folder.
set -eu

# check CODE STDOUT STDERR ARGUMENT... runs the program, and compares all that it gives.
check() {
  expected_code=$1
  printf "$2" > expected_out
  printf "$3" > expected_err
  shift 3
  code=0
  "$PROGRAM" "$@" > out 2> err || code=$?
  diff expected_out out
  diff expected_err err
  [ "$code" = "$expected_code" ] || { echo "$*: exit code $code, not $expected_code"; exit 1; }
}

: > empty.txt
check 0 '' '' empty.txt
check 0 '' '' - < empty.txt

check 2 '' 'usage\n'
check 2 '' 'usage\n' empty.txt empty.txt
check 2 '' 'unreadable\n' missing.txt
check 2 '' 'unreadable\n' ''
check 2 '' 'unreadable\n' --help
check 2 '' 'unreadable\n' .
check 2 '' 'unreadable\n' - < .

printf 'grades 5 10 20 40\ncode CR 5\npipe A down 30\n1.5 CR # \377\001\nend\n' > good.txt
graded='A total=5 grade=2\n'
check 0 "$graded" '' good.txt
check 0 "$graded" '' - < good.txt
cat good.txt | check 0 "$graded" '' -
cat good.txt | check 0 "$graded" '' /dev/stdin

# Any path will do: one that looks like an option, one that isn't UTF-8, a link or a named pipe.
for name in -x -- "$(printf 'log\377')"; do
  cp good.txt "./$name"
  check 0 "$graded" '' "$name"
done
ln -s good.txt link
check 0 "$graded" '' "$PWD/link"
mkfifo fifo
timeout 20 cp good.txt fifo &
check 0 "$graded" '' fifo
wait

cat good.txt good.txt > bad.txt
check 1 '6:1: repeat\n7:6: repeat\n8:6: repeat\n' 'rejected\n' bad.txt

tr '\001' '\000' < good.txt > zeroed.txt
check 1 '4:11: bad-byte\n' 'rejected\n' zeroed.txt

# Each kind of input shows whether its last line had an LF.
printf 'grades 5 10 20 40\npipe A down 30\nabandon 2' > cut.txt
check 1 '3:9: cut-short\n' 'rejected\n' cut.txt
check 1 '3:9: cut-short\n' 'rejected\n' - < cut.txt
cat cut.txt | check 1 '3:9: cut-short\n' 'rejected\n' -
{ cat cut.txt; echo; } > whole.txt
check 0 'A total=0 grade=1 abandoned\n' '' whole.txt
check 0 'A total=0 grade=1 abandoned\n' '' - < whole.txt
cat whole.txt | check 0 'A total=0 grade=1 abandoned\n' '' -

# Output that's lost must not look like success.
if [ -w /dev/full ]; then
  code=0
  "$PROGRAM" good.txt > /dev/full 2> err || code=$?
  [ "$code" = 3 ] || { echo "a full disk: exit code $code, not 3"; exit 1; }
  grep -qx unwritable err
fi

# A closed pipe ends it quietly. The output is too long for the pipe to hold.
yes x | head -n 200000 > many.txt
{
  code=0
  "$PROGRAM" many.txt 2> err || code=$?
  echo "$code" > code
} | head -n 1 > out
echo '1:1: unknown-word' | diff - out
diff /dev/null err
echo 141 | diff - code
