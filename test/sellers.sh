#!/bin/sh
# Searches three airlines, two hotel sites and transfers, and compares each ranking with one that
# awk works out, to the cent and to the seller.
set -eu
export LC_ALL=C

# Writes the six lists, for this many destinations.
make_lists() {
  awk -v places="$1" 'BEGIN {
    srand(1)
    split("air1 air2 air3 inn1 inn2 transfers", node)
    split("0.6 0.6 0.6 0.8 0.8 1", share)
    split("40000 40000 40000 25000 25000 4000", range)
    for (n = 1; n <= 6; n++) {
      file = node[n] ".csv"
      print "destination,price" > file
      for (i = 0; i < places; i++) {
        cents = 500 + int(rand() * range[n])
        if (rand() < share[n]) printf "d%d,%d.%02d\n", i, cents / 100, cents % 100 > file
      }
    }
  }'
}

# Prints the ten cheapest trips in these lists, with $off cents off those of $minimum or more. A tie
# goes to the earlier list.
cheapest() {
  awk -F, -v off="$off" -v minimum="$minimum" 'FNR > 1 {
      sub(/\./, "", $2)
      key = substr(FILENAME, 1, 3) SUBSEP $1
      if (!(key in price) || $2 + 0 < price[key]) {
        price[key] = $2 + 0
        from[key] = substr(FILENAME, 1, 4)
      }
      places[$1]
    }
    END {
      for (d in places) if (("air", d) in price && ("inn", d) in price && ("tra", d) in price) {
        total = price["air", d] + price["inn", d] + price["tra", d]
        if (total >= minimum) total -= off
        printf "%s %s %s %d.%02d\n", d, from["air", d], from["inn", d], total / 100, total % 100
      }
    }' "$@" inn?.csv transfers.csv | sort -k4,4n -k1,1 | sed -n 1,10p
}

# Takes the exit code to expect, and then options. Under a quarter of the entries may travel.
check() {
  wanted=$1
  shift
  code=0
  "$PROGRAM" air?.csv inn?.csv transfers.csv --part flights=air1,air2,air3 --part hotels=inn1,inn2 \
    "$@" > out || code=$?
  cat out
  [ "$code" = "$wanted" ]
  awk '/^ *[0-9]+[.?] / { sub(/<=/, "", $NF); print $2, $4, $6, $NF }' out | diff expected -
  awk '/^Traveled/ { gsub(",", ""); exit !($2 * 4 < $5) }' out
}

for places in 5000 200000; do
  make_lists $places
  off=0 minimum=0
  cheapest air?.csv > expected
  check 0
  check 0 --loss 20 --repeat 20 --deadline 60s
  cheapest air1.csv air3.csv > expected
  check 1 --silent air2

  off=2500 minimum=4500
  cheapest air?.csv > expected
  check 0 --voucher 25@45 --loss 20 --repeat 20 --deadline 60s
  cheapest air1.csv air3.csv > expected
  check 1 --voucher 25@45 --silent air2
done
