# Cheapest trips from many sources

A travel site keeps its flight, hotel and transfer prices on different machines, called *nodes*.
This program finds the cheapest destinations overall without fetching the whole lists. It runs the
search on a simulated network that delays, repeats and loses messages, and says whether the ranking
is certain and how many prices had to travel.

## Running a search
Give it one CSV file for each node. These commands rank the three cheapest trips in the examples:

    stet build
    tmp/main examples/*.csv --top 3

The second prints:

    Search at 0s: certain, after 248ms
        destination  flights  hotels  transfers   total
    1.  Gdansk         36.99  107.50      16.30  160.79
    2.  Belgrade       46.99  126.00      10.10  183.09
    3.  Porto          58.99  108.50      17.80  185.29
    Prices: flights as of 0s, hotels as of 0s, transfers as of 0s
    Traveled: 27 entries of 179 listed, and 12 lookups, in 18 messages

A *certain* ranking is the one that adding up the complete lists would give. If the deadline comes
first, the first line says `NOT CERTAIN`. A place printed as `1.` is then still *settled*, which
means that it's right, while one printed as `1?` is a guess. The last two lines say which version of
each node's prices was used, and how much was sent. A *lookup* asks a node for one destination's
price.

The exit code is 0 if every ranking is certain, 1 if one isn't, 2 for bad input and 3 if the output
couldn't be written.

You can make the network worse, silence a node, or search more than once. Times are simulated, so a
run never waits, and the same `--seed` gives the same run.

    tmp/main examples/*.csv --loss 20 --repeat 20 --max-delay 300ms --seed 7
    tmp/main examples/*.csv --silent hotels --deadline 1s
    tmp/main examples/*.csv --at 0s --at 20s    # the hotels' prices change in between
    tmp/main --help

## Writing a price list
A list needs the columns `destination` and `price`. A row with a time in the optional column `as_of`
changes the price at that time, or withdraws it if the price is blank. Every other column is
ignored.

    destination,price,as_of
    Gdansk,107.50,
    Porto,108.50,
    Porto,79.00,10s
    Gdansk,,10s

[Fine points of a list](#fine-points-of-a-list) says how prices, names and headings may be written.

## Sellers that compete
A total has one price from every *part* of the trip. `--part` says that several nodes sell the same
part, and can be repeated. Any other node is a part of its own.

    tmp/main examples/airlines/*.csv examples/hotels.csv --part flights=ryanair,wizz --top 3

This prints:

    Search at 0s: certain, after 160ms
        destination  flights  from     hotels   total
    1.  Gdansk         26.99  ryanair  107.50  134.49
    2.  Porto          49.99  wizz     108.50  158.49
    3.  Belgrade       43.99  ryanair  126.00  169.99
    Prices: ryanair as of 0s, wizz as of 0s, hotels as of 0s
    Traveled: 13 entries of 139 listed, and 5 lookups, in 12 messages

A part costs its cheapest offer, and a tie goes to the seller that's named first. An offer is marked
`<=` while another seller might still take its place, and so is its total, which can be bought for
just that much. With `--silent wizz`, the search goes on with the others, but no place is settled:

        destination  flights  from     hotels     total
    1?  Gdansk       <=26.99  ryanair  107.50  <=134.49
    2?  Porto        <=56.99  ryanair  108.50  <=165.49
    3?  Belgrade     <=43.99  ryanair  126.00  <=169.99

## A voucher
`--voucher 50@200` takes 50.00 off each trip whose parts add up to 200.00 or more. Both amounts are
written as prices are in a list, and trips are ranked by what's left to pay.

    tmp/main examples/*.csv --voucher 50@200 --top 4

This prints:

    Search at 0s: certain, after 319ms
        destination  flights  hotels  transfers  voucher   total
    1.  Riga           47.99  146.00       8.40   -50.00  152.39
    2.  Tallinn        53.99  133.00      16.70   -50.00  153.69
    3.  Bratislava     73.99  124.00       8.80   -50.00  156.79
    4.  Gdansk         36.99  107.50      16.30           160.79
    Prices: flights as of 0s, hotels as of 0s, transfers as of 0s
    Traveled: 43 entries of 179 listed, and 16 lookups, in 24 messages

Each part is still its cheapest offer, even where a dearer one would earn the voucher. A total
marked `<=` is worked out from the offers shown.

## Limits
- **`--retry` should be above a round trip, and well under the deadline.** If it's too short,
  everything is asked for many times. With `--min-delay 1s --max-delay 1s --deadline 1m`,
  examples/*.csv sends 540 entries, against 54 with `--retry 2s`. If a seller is silent, a `--retry`
  as long as the deadline leaves guesses unknown, since the first round waits that long for it.
- **A long deadline helps little with heavy loss,** since retries get further apart. An hour has
  room for only about 45 tries.
- **Delays vary only by whole milliseconds.** With `--min-delay 0s --max-delay 900us`, every message
  arrives at once.
- **Some lists save no traffic.** With three lists of a million unrelated prices, about 1.5% of the
  entries travel, and the run takes two seconds. With three airlines, two hotel sites and transfers
  for 5,000 destinations, under a tenth usually travel, even if an airline is silent. But if cheap
  flights go with dear hotels, or there are dozens of parts, more can travel than the lists contain.
  A voucher can add to the traffic too.
- **Overlapping searches cost memory and time while prices change.** A node keeps a whole copy of
  its list for each version that's first read within one `--deadline`.
- **With a voucher, a total marked `<=` can settle higher.** That happens if a cheaper offer turns
  up and takes the trip under the minimum spend. The output gives no warning of it.

## Fine points of a list
Write a price as `1500` or `1.50`, with no mark for thousands. One that ends in a point and exactly
three digits, such as `1.500`, could mean either, so it's refused as bad input. The same goes for
both amounts in `--voucher`. Other forms, such as `1.5000` and `1.5e3`, are read as decimals.

Two destinations are the same if they're equal in Unicode's composed form (NFC), which is how
they're shown. So it doesn't matter whether `ó` is one character, or `o` and a combining accent.
But case and missing accents count: "Paris" isn't "paris", and "Krakow" isn't "Kraków".

The heading `as_of` may be written in any case, with any spaces, hyphens and underscores, such as
`As of` or `AsOf`, but a list with two such columns is refused.

## How it works
1. Each node sends a *page* of its cheapest few entries, and a *threshold*, which is the least that
   the rest cost. A part's threshold is the lowest of its sellers'.
2. The search looks up the missing prices of the trips that might win. When it's ranking ten trips,
   and ten have an offer for every part, the tenth is the *cutoff*. That, and the part's best offer
   so far, give each lookup a *ceiling*, above which the node doesn't send its price.
3. While the parts' thresholds add up to no more than the cutoff, a trip that nobody has mentioned
   might still win. So each node sends another page, up to its part's share of the gap, and step 2
   is repeated.
4. If a reply is overdue, the search asks again for whatever still matters. It keeps asking a silent
   seller, but goes on without it if another seller of that part has answered.

With a voucher, a dearer trip can win. So where a trip could beat the cutoff by earning it, steps 2
and 3 go up to the cutoff plus the amount off. The nodes know nothing of the voucher.

When a search's first request reaches a node, the node sets its latest prices aside for that search,
and answers from them until the search's deadline. That's why later changes can't affect the search.

| To read about | Start in src/ with |
|-|-|
| The command, its input and its output | main.stet, input/ and report.stet |
| What a search does with replies and time | search.stet, requests.stet and outcome.stet |
| What it asks for | plan.stet, which uses cutoff.stet, lookups.stet and pages.stet |
| What it can be sure of | ranking.stet, which builds on bounds.stet, offers.stet and view.stet |
| What a node does | node.stet, and revision.stet for new prices |
| The clock and the network, which the rules above never touch | simulation.stet and network.stet |

## What's proved
`stet prove` shows that the following are true for any lists, any price changes and whatever the
network does. The proofs cover the nodes, the searches and the simulation, but not reading the input
or printing the answer. They say nothing of a run that crashes or never finishes.

**The ranking is right.**
- Settled places are those that the complete lists give, in the versions that the search names, with
  the same totals and sellers. Each part is its cheapest offer, and then any voucher comes off.
- A certain ranking has only settled places, and is short only if there are no more trips.
- Each offer in a ranking is one that its seller lists, and the best that the search knows for its
  part. One that isn't marked `<=` is the part's cheapest.
- A total, marked or not, is the sum of its trip's offers, less the voucher if that sum reaches the
  minimum spend. The voucher comes off once at most, and no total is below zero.
- The guesses are the best of the other trips that the search knows of, by the totals shown, with
  unknown totals last. A cheaper trip may be missing from them.
- Until a node has been heard from, every offer for its part is marked, every total is marked or
  unknown, and no place is settled.

**Old and new prices are never mixed.**
- A search uses just one version of each node's prices, which is the list with every change up to
  that version's time. It takes nothing from a reply to another search.
- That version was the node's latest at some moment between the search's start and end.
- A node that has set no prices aside for a search answers from its latest ones, and keeps those
  until the deadline. Every reply that arrives in time is from that version.

**A search ends on time.**
- Every search ends by its deadline, and before that only if it's certain. Until then, it asks for
  more whenever it has all its answers or a retry is due.
- A retry asks just what the search would ask if it worked out its questions afresh.
- A search that has ended keeps none of its requests, and the prices of no more trips than `--top`.

**A search doesn't ask for prices that can't matter.** This is judged by what it knows as it asks,
leaving out the silent sellers that it goes on without.
- A lookup only asks for an offer that would beat those already known for its part.
- Once there's a cutoff, every request for prices has a ceiling, even a retry. A lookup's ceiling
  leaves its trip a chance of beating the cutoff, or of being it. A page's ceiling and the other
  parts' thresholds add up to no more than the cutoff.
- A voucher can raise a ceiling by the amount off, but only if a trip that earns it could be within
  the cutoff. It doesn't raise a lookup's if the trip's offers already add up to less than the
  minimum spend. A page may still carry that trip's price.
- A node sends no price above the ceiling that it was asked with, and none if it was only asked for
  its threshold. Its reply says something true about every lookup.

## What's only tested
`stet test --scripts` tries the following, which aren't proved.
- Given time, a search does become certain, however often prices change, and it fetches little.
- A node sends a looked-up price that's within the ceiling, and a search takes in and keeps all that
  its replies say. A slip in either could cost certainty or spoil the guesses, but couldn't settle a
  wrong place.
- With silent sellers, the guesses come to begin with the others' ranking, and a search can still
  become certain if one answers late.
- With a fixed delay and no loss or repeats, a search prints what it would if it ran alone.
- A node sets its prices aside just when a search's first request arrives, and lets them go once the
  deadline has passed.
- The simulation passes on each request and reply as it was made, and a reply counts if it arrives
  just at the deadline.
- Retries are sent at the right times, the network's faults are as the options say, and a `--silent`
  node never answers.
- The traffic is counted correctly.
- Waiting, and changing prices between searches, cost little real time (test/costs.sh).
- The options and the files are read correctly, including accents and the forms of a price. The
  parts are in the right order, and the table and the exit code match the ranking.

The tests compare whole searches with adding up the lists, including searches that overlap while
prices change and messages are lost. Those in src/main_tests/generated.tests do that from the CSV
files to each printed price. That an ended search's memory really is freed is only measured by hand.

## What's checked at run time
The program stops if any of these turns out to be false. A node's versions only go up, a reply is
from a node that the search knows, the simulation starts from each list's opening prices, each
deadline fits the clock, a voucher's amount off is above 0 and within its minimum spend, and no
index or number goes out of range.
