#!/bin/sh
# Tests the output and exit codes of the built program, $PROGRAM. It runs in an empty folder.
set -eu

expect_exit() {
  expected=$1
  shift
  code=0
  "$PROGRAM" "$@" > out 2> err || code=$?
  [ "$code" = "$expected" ] || { echo "$*: exited with $code, not $expected: $(cat err)"; exit 1; }
}

printf 'destination,price\nBaku,100\nOslo,110.50\n' > flights.csv
printf 'destination,price\nOslo,10.25\nBaku,50\n' > hotels.csv

expect_exit 0 flights.csv hotels.csv --loss 20 --repeat 20
grep -q '^1\.  Oslo .* 120\.75$' out

expect_exit 1 flights.csv hotels.csv --silent hotels
grep -q '^1?  Baku .* unknown$' out

expect_exit 2 missing.csv
grep -q 'no such file or folder' err

expect_exit 0 --help
grep -q usage out

# Output that's lost doesn't pass for a certain ranking.
if [ -c /dev/full ]; then
  code=0
  "$PROGRAM" flights.csv hotels.csv > /dev/full 2> err || code=$?
  [ "$code" = 3 ] || { echo "a full disk: exited with $code, not 3"; exit 1; }
  grep -q 'the output is incomplete' err
fi
