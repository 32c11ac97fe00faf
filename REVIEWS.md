# Reviews

## 2027-01-07, at fde2dd3
No wrong price, place or panic was found. There are two bugs, and both are slow runs on long lists.

### What was tried
- About 90,000 random runs against a separate model, with rivals, vouchers, ties, changing prices,
  overlapping searches, silent nodes, loss, repeats and short deadlines. Every settled place, offer
  and total matched, no prices were from before a search, and rules 8 and 11 of NOTES.md held.
- Odd lists: a byte order mark, CR and CRLF, stray quotes, ragged rows, control characters, the
  largest price, a file cut short, a link, a pipe, and the program's own output.
- The edges of `--voucher`, `--top` and the times.
- Lists of 200,000 that are unrelated, tied, opposed or disjoint, lists of a million, and 1,000 nodes.

### Bugs
Both start from three lists of a million, the size that README.md quotes. One search of them took
3 seconds. Each time below is of a run alone on the machine.

    awk 'BEGIN { srand(1); for (n = 0; n < 3; n++) {
      file = "n" n ".csv"; print "destination,price,as_of" > file
      for (i = 0; i < 1000000; i++) printf "d%d,%.2f,\n", i, rand() * 1000 > file } }'

**1. Waiting for a silent seller takes minutes of real time, once a search has fetched a lot.**

    printf 'destination,price\nd0,1\n' > rival.csv
    tmp/main n?.csv rival.csv --part flights=n0,rival --voucher 1500@1500 --silent rival

- Right: about the 13 seconds that it takes without `--silent`, whatever the deadline. No more
  entries travel, and README.md says "Times are simulated, so a run never waits".
- Seen: 70 seconds, and 188 with `--deadline 1h`. The longer deadline only adds 31 messages, and
  the same 2,556,177 entries travel.
- It also shows on shorter lists. Four of 200,000, with cheap flights going with dear hotels, two
  sellers to a part and `--voucher 50@100`, took about ten times as long with one seller silent and
  `--deadline 1h`.

**2. Changing one price between searches costs nearly as much as reading the lists again.**

    for n in 0 1 2; do for t in $(seq 100); do echo "dear,$((5000 + t)),${t}m"; done >> n$n.csv; done
    tmp/main n?.csv $(seq -f '--at %gm' 100)

- Right: about the 33 seconds that these 100 searches take without the added rows. SPEC.md has prices
  change between searches, and here only one price in each list does, which is too dear to matter.
- Seen: 244 seconds, for the same traffic in the last search. The searches don't overlap, so this
  isn't the cost in memory that README.md names.

### For the owner to decide
README.md or NOTES.md allows each of these, but each could hurt a user.
1. **A total marked `<=` can settle higher** (the open question in NOTES.md). With `--voucher 50@200`,
   Porto at 101 + 100 is `1?` at `<=151.00` while a rival is silent. When the rival answers with 99,
   Porto is second at 199.00, and the offer that made it 151.00 is no longer shown.
2. **A name that's spelled two ways loses its trip, in a ranking marked certain.** That goes for
   "Paris" and "paris", and also for two that look the same: "Kraków" with `ó` in one list, and with
   `o` and a combining accent in the other. At 10 + 10 it was left out, and Oslo won at 180.00.
3. **A price with a dot for thousands wins.** `Tokyo,1.500` is ranked first at 1.50, with no warning.
4. **A column of times with another heading is ignored.** Under `valid_from` or `as.of`, a new
   destination that's priced from `10s` wins a certain search at 0s.
5. **Overlapping searches can use up memory.** With three lists of 200,000, and a search and one
   changed price in each list every 100ms for 10s, the run took 3.9 GB. One search of four such
   lists takes under 200 MB.
