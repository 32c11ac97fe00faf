#!/bin/sh
# Starts a search every 100ms on three lists of 5,000 prices, while one dear price in each changes
# as often. Each search has to be certain, and to fetch little.
set -eu
export LC_ALL=C

awk 'BEGIN {
  srand(1)
  for (n = 0; n < 3; n++) {
    file = "node" n ".csv"
    print "destination,price,as_of" > file
    for (i = 0; i < 5000; i++) printf "d%d,%.2f,\n", i, rand() * 1000 > file
    for (turn = 1; turn <= 150; turn++) printf "dear,%d,%dms\n", 5000 + turn, turn * 100 > file
  }
}'

starts=$(awk 'BEGIN { for (turn = 0; turn < 100; turn++) printf "--at %dms ", turn * 100 }')
code=0
"$PROGRAM" node?.csv $starts > out || code=$?
certain=$(grep -c ': certain' out || true)
most=$(awk '/^Traveled/ { gsub(",", "", $2); if ($2 + 0 > most) most = $2 + 0 } END { print most }' out)
echo "exit code $code, $certain of 100 searches certain, and at most $most entries for one"
[ "$code" = 0 ]
[ "$certain" = 100 ]
[ "$most" -lt 2000 ]
