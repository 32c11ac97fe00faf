# Reviews

## 2027-01-07, at fde2dd3
No wrong price, place or panic was found. There are two bugs, and both are slow runs on long lists.

### What was tried
- About 90,000 random runs against a separate model, with rivals, vouchers, ties, changing prices,
  overlapping searches, silent nodes, loss, repeats and short deadlines. Every settled place, offer
  and total matched, no prices were from before a search, and rules 8 and 11 of NOTES.md held.
- Odd lists: a byte order mark, CR and CRLF, stray quotes, ragged rows, control characters, the
  largest price, a file cut short, a link, a pipe, and the program's own output.
- The edges of `--voucher`, `--top` and the times.
- Lists of 200,000 that are unrelated, tied, opposed or disjoint, lists of a million, and 1,000 nodes.

### Bugs
Both start from three lists of a million, the size that README.md quotes. One search of them took
3 seconds. Each time below is of a run alone on the machine.

    awk 'BEGIN { srand(1); for (n = 0; n < 3; n++) {
      file = "n" n ".csv"; print "destination,price,as_of" > file
      for (i = 0; i < 1000000; i++) printf "d%d,%.2f,\n", i, rand() * 1000 > file } }'

**1. Waiting for a silent seller takes minutes of real time, once a search has fetched a lot.**

    printf 'destination,price\nd0,1\n' > rival.csv
    tmp/main n?.csv rival.csv --part flights=n0,rival --voucher 1500@1500 --silent rival

- Right: about the 13 seconds that it takes without `--silent`, whatever the deadline. No more
  entries travel, and README.md says "Times are simulated, so a run never waits".
- Seen: 70 seconds, and 188 with `--deadline 1h`. The longer deadline only adds 31 messages, and
  the same 2,556,177 entries travel.
- It also shows on shorter lists. Four of 200,000, with cheap flights going with dear hotels, two
  sellers to a part and `--voucher 50@100`, took about ten times as long with one seller silent and
  `--deadline 1h`.

**2. Changing one price between searches costs nearly as much as reading the lists again.**

    for n in 0 1 2; do for t in $(seq 100); do echo "dear,$((5000 + t)),${t}m"; done >> n$n.csv; done
    tmp/main n?.csv $(seq -f '--at %gm' 100)

- Right: about the 33 seconds that these 100 searches take without the added rows. SPEC.md has prices
  change between searches, and here only one price in each list does, which is too dear to matter.
- Seen: 244 seconds, for the same traffic in the last search. The searches don't overlap, so this
  isn't the cost in memory that README.md names.

### For the owner to decide
README.md or NOTES.md allows each of these, but each could hurt a user.
1. **A total marked `<=` can settle higher** (the open question in NOTES.md). With `--voucher 50@200`,
   Porto at 101 + 100 is `1?` at `<=151.00` while a rival is silent. When the rival answers with 99,
   Porto is second at 199.00, and the offer that made it 151.00 is no longer shown.
2. **A name that's spelled two ways loses its trip, in a ranking marked certain.** That goes for
   "Paris" and "paris", and also for two that look the same: "Kraków" with `ó` in one list, and with
   `o` and a combining accent in the other. At 10 + 10 it was left out, and Oslo won at 180.00.
3. **A price with a dot for thousands wins.** `Tokyo,1.500` is ranked first at 1.50, with no warning.
4. **A column of times with another heading is ignored.** Under `valid_from` or `as.of`, a new
   destination that's priced from `10s` wins a certain search at 0s.
5. **Overlapping searches can use up memory.** With three lists of 200,000, and a search and one
   changed price in each list every 100ms for 10s, the run took 3.9 GB. One search of four such
   lists takes under 200 MB.

## 2027-01-07, second review, at 3526a34
No wrong price, place or panic was found. There's one bug, in the memory that a long run uses. The
code hasn't changed since the review above, so its findings are still open.

### What was tried
- 125,000 random runs against adding up the lists, with options at their limits: no delay or an
  hour's, `--retry 1us`, deadlines from 0s to 36,000 years, and the largest prices, vouchers and
  `--top`. None hung, and the 20,000 with ample time, no silent node and little loss were certain.
- The 62,000 of those without `--voucher`, against a build from before the voucher (a72bb5b). Each
  printed just the same, as the ticket asks.
- Prices that change within a microsecond of a search's first request (rule 2 of NOTES.md), the
  traffic counts with every message repeated, and that old versions are let go (rule 9).
- The six lists of the ticket on rival sellers, drawn 100 times. At most 11% of the entries traveled,
  even with a silent airline or a voucher.
- Up to 300 sellers to a part, `--top 1000000`, slow networks, heavy loss and 1,440 searches in a run.
- About 75 ways to write a price or a time, ways to slip in a second `--voucher`, odd file names,
  changes out of order, and a full or closed output.

### Bugs
**1. Memory grows with every search, though the searches don't overlap and no price changes.** This
is one search a minute for a day, on three lists of 200,000:

    awk 'BEGIN { srand(1); for (n = 0; n < 3; n++) {
      file = "n" n ".csv"; print "destination,price" > file
      for (i = 0; i < 200000; i++) printf "d%d,%.2f\n", i, rand() * 1000 > file } }'
    tmp/main n?.csv $(seq -f '--at %gm' 1440)

- Right: little more than the 116 MB that one search takes. Each search ends long before the next
  starts, and the whole output is 1 MB. README.md only has memory grow with the versions that are
  read within one deadline, and here each list has one version.
- Seen: 8.1 GB at the peak, and 1.8 GB for 300 searches. The run did finish, on a machine with 24 GB.
- Three lists of a million took 5.7 GB for 400 searches. Two of 200,000, with cheap flights going
  with dear hotels, took 2.6 GB for 40.

### For the owner to decide
Each of these is allowed as things are written, but could hurt a user.
1. **A slow network that loses nothing can carry more than the whole lists.** Every round is asked
   again from `--retry` on, however slow the last one was. With `examples/*.csv --min-delay 1s
   --max-delay 1s --deadline 1m`, 540 entries travel, of 179 listed. With `--retry 2s`, 54 do.
2. **A long `--retry` lets one silent seller spoil the guesses,** since the first round waits for it.
   With `--retry 5s`, README.md's example with `--silent wizz` shows `unknown` for two of its three
   trips, though the other nodes answer within 100ms. `--deadline 150ms` does the same.
3. **A long deadline helps little with heavy loss,** since the wait between retries has no limit (as
   the owner chose). With `examples/*.csv --deadline 1h` and seeds 1 to 100, 81 searches are certain
   at `--loss 70`, and 14 at `--loss 80`.
4. **Delays only vary by whole milliseconds,** which no page says. With `--min-delay 0s --max-delay
   900us`, every message arrives at once, whatever the seed. So a trial of a fast network has no late
   replies, and is certain even with `--deadline 1us`.
