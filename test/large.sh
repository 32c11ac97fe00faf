#!/bin/sh
# Searches three lists of 300,000 prices, and compares the ranking with one that awk adds up.
set -eu
export LC_ALL=C

# Writes the three lists. The argument is an awk expression for node n's price of place i, in cents.
make_lists() {
  awk 'BEGIN {
    srand(1)
    for (n = 0; n < 3; n++) {
      file = "node" n ".csv"
      print "destination,price" > file
      for (i = 0; i < 300000; i++) {
        cents = '"$1"'
        if (rand() < 0.99) printf "d%d,%d.%02d\n", i, cents / 100, cents % 100 > file
      }
    }
  }'
}

check() {
  awk -F, 'FNR > 1 { sub(/\./, "", $2); total[$1] += $2; parts[$1]++ }
    END { for (d in total) if (parts[d] == 3) printf "%s %d.%02d\n", d, total[d] / 100, total[d] % 100 }
  ' node?.csv | sort -k2,2n -k1,1 | sed -n 1,10p > expected

  "$PROGRAM" node?.csv --deadline 60s "$@" > out
  awk '/^ *[0-9]+\. / { print $2, $NF }' out | diff expected -
}

make_lists 'int(rand() * 100000)'
check --loss 20 --repeat 20 --max-delay 200ms
check
entries=$(awk '/^Traveled/ { gsub(",", "", $2); print $2 }' out)
[ "$entries" -lt 45000 ] || { echo "$entries entries traveled, over 5% of the lists"; exit 1; }

# The worst case: every total is the same, though the prices differ.
make_lists '(n == 0 ? 2 * i : 300000 - i)'
check
