#!/bin/bash
# Compares the processor time of runs that should cost about the same, on lists of 50,000 prices.
set -eu
export LC_ALL=C
TIMEFORMAT='%3U %3S'

# Writes three lists. The argument is an awk expression for node n's price of place i.
make_lists() {
  awk 'BEGIN {
    srand(1)
    for (n = 0; n < 3; n++) {
      file = "n" n ".csv"
      print "destination,price,as_of" > file
      for (i = 0; i < 50000; i++) printf "d%d,%.2f,\n", i, '"$1"' > file
    }
  }'
}

# Prints the milliseconds that a run takes. It's the least of three, as other scripts run meanwhile.
cost() {
  for _ in 1 2 3; do
    { time "$PROGRAM" "$@" > out || true; } 2>&1
  done | awk '{ print int(($1 + $2) * 1000) }' | sort -n | sed -n 1p
}

# Takes a cost, and then the arguments of a run that may cost twice as much.
failed=0
expect_near() {
  usual=$1
  shift
  took=$(cost "$@")
  grep -q '^Traveled' out
  if [ "$took" -gt $((usual * 2)) ]; then
    echo "${took}ms, against ${usual}ms: ${*:1:12}"
    failed=1
  fi
}

printf 'destination,price\nd0,1\n' > rival.csv

# Waiting for a silent seller takes no real time.
make_lists 'rand() * 1000'
search='n0.csv n1.csv n2.csv rival.csv --part flights=n0,rival --voucher 1500@1500'
answered=$(cost $search)
expect_near "$answered" $search --silent rival
expect_near "$answered" $search --silent rival --deadline 1h

exit $failed
