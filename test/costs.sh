#!/bin/bash
# Compares the processor time of runs that should cost about the same.
set -eu
export LC_ALL=C
TIMEFORMAT='%3U %3S'

# Writes three lists of this size. The second argument is an awk expression for node n's price of
# place i.
make_lists() {
  awk 'BEGIN {
    srand(1)
    for (n = 0; n < 3; n++) {
      file = "n" n ".csv"
      print "destination,price,as_of" > file
      for (i = 0; i < '"$1"'; i++) printf "d%d,%.2f,\n", i, '"$2"' > file
    }
  }'
}

# Prints the milliseconds that a run takes. It's the least of three, as other scripts run meanwhile.
cost() {
  for _ in 1 2 3; do
    { time "$PROGRAM" "$@" > out || true; } 2>&1
  done | awk '{ print int(($1 + $2) * 1000) }' | sort -n | sed -n 1p
}

# Takes a cost, and then the arguments of a run that may cost twice as much.
failed=0
expect_near() {
  usual=$1
  shift
  took=$(cost "$@")
  grep -q '^Traveled' out
  if [ "$took" -gt $((usual * 2)) ]; then
    echo "${took}ms, against ${usual}ms: ${*:1:12}"
    failed=1
  fi
}

printf 'destination,price\nd0,1\n' > rival.csv

# Waiting for a silent seller takes no real time.
make_lists 50000 'rand() * 1000'
search='n0.csv n1.csv n2.csv rival.csv --part flights=n0,rival --voucher 1500@1500'
answered=$(cost $search)
expect_near "$answered" $search --silent rival
expect_near "$answered" $search --silent rival --deadline 1h

# Nor does a longer wait for any node, whatever made the search fetch so much.
for prices in 'rand() * 1000' '(n == 0 ? 2 * i : 15000 - i) / 100'; do
  make_lists 15000 "$prices"
  for waiting in '--part p=n0,rival --silent rival' '--part p=n0,rival --silent rival --loss 10' \
    '--part p=n1,n2 --part q=rival,n0 --silent n2' '--silent rival'; do
    search="n0.csv n1.csv n2.csv rival.csv --top 2000 $waiting"
    expect_near "$(cost $search --deadline 10s)" $search --deadline 100000h
  done
done

# Prices that change before each search don't make it slow, whether they're raised, cut, withdrawn
# or new. Each case is how many change a minute, and awk for change i's name and price.
make_lists 50000 'rand() * 1000'
searches=$(seq -f '--at %gm' 40)
unchanged=$(cost n?.csv $searches)
for changes in '1 "d" i "," 5000 + i' '1 "d" i ",0"' '1 "d" i ","' '100 "new" i "," i % 1000'; do
  for n in 0 1 2; do
    awk -v count="${changes%% *}" '{ print } END {
      for (i = 0; i < 40 * count; i++) print ('"${changes#* }"') "," int(i / count) + 1 "m"
    }' n$n.csv > changed$n.csv
  done
  expect_near "$unchanged" changed?.csv $searches
done

exit $failed
