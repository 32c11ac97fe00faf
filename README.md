# Cheapest trips from many sources

Flight, hotel and transfer prices live on different nodes. This finds the ten cheapest destinations
without fetching the whole lists, over a simulated network that delays, repeats and loses messages.

    stet build
    tmp/main examples/*.csv --top 3

prints

    Search at 0s: certain, after 248ms
        destination  flights  hotels  transfers   total
    1.  Gdansk         36.99  107.50      16.30  160.79
    2.  Belgrade       46.99  126.00      10.10  183.09
    3.  Porto          58.99  108.50      17.80  185.29
    Prices: flights as of 0s, hotels as of 0s, transfers as of 0s
    Traveled: 27 entries of 179 listed, and 12 lookups, in 18 messages

Each file is one node's list, as CSV with the columns `destination` and `price`. A row with a time
in the optional column `as_of`, such as `10s`, changes the price then, or withdraws it if the price
is blank. That heading may be written in any case, with any spaces, hyphens and underscores, such as
`As of` or `AsOf`, but a list with two such columns is refused. Every other column is ignored.

Two destinations are the same if they're equal in Unicode's composed form (NFC), which is how
they're shown. So it doesn't matter whether `ó` is one character, or `o` and a combining accent.
But case and missing accents count: "Paris" isn't "paris", and "Krakow" isn't "Kraków".

Write a price as `1500` or `1.50`, with no mark for thousands. One that ends in a point and exactly
three digits, such as `1.500`, could mean either, so it's refused as bad input. The same goes for
both amounts in `--voucher`. Other forms, such as `1.5000` and `1.5e3`, are read as decimals.

Times are simulated, so a run never waits, and the same `--seed` gives the same run.

    tmp/main examples/*.csv --loss 20 --repeat 20 --max-delay 300ms --seed 7
    tmp/main examples/*.csv --silent hotels --deadline 1s
    tmp/main examples/*.csv --at 0s --at 20s    # the hotels' prices change in between
    tmp/main --help

A place printed as `1.` is settled, and one printed as `1?` is a guess. The exit code is 0 if every
ranking is certain, 1 if one isn't, 2 for bad input and 3 if the output couldn't be written.

## Sellers that compete
A total is one price from every *part* of the trip. `--part` says that several nodes sell the same
part, and can be repeated. Any other node is a part of its own.

    tmp/main examples/airlines/*.csv examples/hotels.csv --part flights=ryanair,wizz --top 3

prints

    Search at 0s: certain, after 160ms
        destination  flights  from     hotels   total
    1.  Gdansk         26.99  ryanair  107.50  134.49
    2.  Porto          49.99  wizz     108.50  158.49
    3.  Belgrade       43.99  ryanair  126.00  169.99
    Prices: ryanair as of 0s, wizz as of 0s, hotels as of 0s
    Traveled: 13 entries of 139 listed, and 5 lookups, in 12 messages

A part costs its cheapest offer, and a tie goes to the seller that's named first. An offer is marked
`<=` while another seller might still take its place, and so is its total, which can be bought for
just that sum. With `--silent wizz`, the search goes on with the others, but no place is settled:

        destination  flights  from     hotels     total
    1?  Gdansk       <=26.99  ryanair  107.50  <=134.49
    2?  Porto        <=56.99  ryanair  108.50  <=165.49
    3?  Belgrade     <=43.99  ryanair  126.00  <=169.99

## A voucher
`--voucher 50@200` takes 50.00 off each trip whose parts add up to 200.00 or more. Both amounts are
written as prices are in a list, and trips are ranked by what's left to pay.

    tmp/main examples/*.csv --voucher 50@200 --top 4

prints

    Search at 0s: certain, after 319ms
        destination  flights  hotels  transfers  voucher   total
    1.  Riga           47.99  146.00       8.40   -50.00  152.39
    2.  Tallinn        53.99  133.00      16.70   -50.00  153.69
    3.  Bratislava     73.99  124.00       8.80   -50.00  156.79
    4.  Gdansk         36.99  107.50      16.30           160.79
    Prices: flights as of 0s, hotels as of 0s, transfers as of 0s
    Traveled: 43 entries of 179 listed, and 16 lookups, in 24 messages

Each part is still its cheapest offer, even where a dearer one would earn the voucher. A total
marked `<=` is worked out from the offers shown, and can be bought for just that. But if a cheaper
offer turns up and takes the trip under the minimum spend, the settled total can be higher.

## How it works
1. Each node sends its cheapest few entries, and a *threshold*: the least that the rest cost. A
   part's threshold is the lowest of its sellers'.
2. The asker *looks up* the missing prices of the trips that might win. Once ten trips have an offer
   for every part, the tenth is the *cutoff*. That, and the part's best offer so far, give each
   lookup a ceiling above which the node keeps its price.
3. While the parts' thresholds add up to no more than the cutoff, a trip that nobody has mentioned
   might still win. So each node sends another page, up to its part's share of the gap, and step 2
   is repeated.
4. If a reply is overdue, the asker asks again for whatever still matters. It keeps asking a silent
   seller, but plans without it if another seller of that part has answered. Until there's news, it
   reuses its last plan, so waiting takes no real time.

With a voucher, a dearer trip can win. So where a trip could beat the cutoff by earning it, steps 2
and 3 go up to the cutoff plus the amount off, and more entries travel. A trip counts toward the
cutoff at the most that it could come to, since a cheaper offer may lose it the voucher. The nodes
know nothing of the voucher.

When a search's first request reaches a node, the node *holds* its latest version for that search.
Every request gives the deadline, and the node's own timer ends the hold once that has passed. A
held version is a whole copy of the list, shared by the searches that read it, so memory grows with
the number of versions that are first read within one `--deadline`. If few prices have changed,
and no search holds the last version, the node just makes the changes to it, which is much quicker.
A search that has ended keeps only what will be printed for it.

The rules are in src/node.stet and src/search.stet, which use no clock or network.
src/simulation.stet drives them. With three lists of a million unrelated prices, about 1.5% of the
entries travel, and the run takes two seconds. With three airlines, two hotel sites and transfers
for 5,000 destinations, under a tenth usually travel, even if an airline is silent. If cheap flights
go with dear hotels, or there are dozens of parts, thresholds rule out little, and the traffic can
exceed that of sending the lists.

## What's proved
These hold for any lists, any price changes and whatever the network does. They cover the nodes, the
searches and the simulation, but not reading the input or printing the answer. They say nothing of a
run that crashes or never finishes.

Rankings:
- Settled places are those that the complete lists give, in the versions that the search names, with
  the same totals and sellers. Each part is its cheapest offer, and then any voucher comes off.
- A certain ranking has only settled places, and is short only if there are no more trips.
- Each offer in a ranking is one that its seller lists, and the best that the search knows for its
  part. One that isn't marked `<=` is the part's cheapest.
- A total, marked or not, is the sum of its trip's offers, less the voucher if that sum reaches the
  minimum spend. The voucher comes off once at most, and no total is below zero.
- The guesses are the best of the other trips that the search knows of, by the totals shown, with
  unknown totals last. A cheaper trip may be missing from them.
- Until a node has been heard from, every offer for its part is marked, every total is marked or
  unknown, and no place is settled.

Versions:
- A search uses just one version of each node's prices: the list with every change up to that
  version's time. It takes nothing from a reply to another search.
- That version was the node's latest at some moment between the search's start and end.
- A node that holds no version for a search answers from its latest prices, and holds those until
  the deadline. Every reply that arrives in time is from that version.

Time:
- Every search ends by its deadline, and before that only if it's certain. Until then, it asks for
  more whenever it has all its answers or a retry is due.
- A retry that reuses a plan asks just what planning again would.
- A search that has ended keeps no requests, and no more of each node's prices than `--top`. That
  the memory really is freed is only measured by hand.

What's fetched, judged by what the search knows as it asks, and leaving out the silent sellers that
it plans without:
- A lookup only asks for an offer that would beat those already known for its part.
- Once there's a cutoff, every request for prices has a ceiling, even a retry. A lookup's ceiling
  leaves its trip a chance of beating the cutoff, or of being it. A page's ceiling and the other
  parts' thresholds add up to no more than the cutoff.
- A voucher can raise a ceiling by the amount off, but only if a trip that earns it could be within
  the cutoff. It doesn't raise a lookup's if the trip's offers already add up to less than the
  minimum spend. A page may still carry that trip's price.
- A node sends no price above the ceiling that it was asked with, and none if it was only asked for
  its threshold. Its reply says something true about every lookup.

## What's only tested
- That a search does become certain, given time, however often prices change, and how little it
  fetches.
- That a node sends a looked-up price that's within the ceiling, and that a search takes in and
  keeps all that its replies say. A slip in either could cost certainty or spoil the guesses, but
  couldn't settle a wrong place.
- That with silent sellers, the guesses come to begin with the others' ranking, and that a search
  can still become certain if one answers late.
- That with a fixed delay and no loss or repeats, a search prints what it would if it ran alone.
- That a hold begins just when a search's first request arrives, and ends once its deadline has
  passed.
- That the simulation passes on each request and reply as it was made, and that a reply counts if it
  arrives just at the deadline.
- When retries are sent, that the network's faults are as the options say, and that a `--silent`
  node never answers.
- Counting the traffic.
- That waiting, and changing prices between searches, cost little real time (test/costs.sh).
- Reading the options and the files (including accents and the forms of a price), the order of the
  parts, printing (including the `voucher` column), and the exit code.

The tests compare whole searches with adding up the lists, including searches that overlap while
prices change and messages are lost. Three do that from the CSV files to each printed price: one
with a seller for each part, one with rival sellers, and one with a voucher too.

## What's checked at run time
A node's versions only go up, a reply is from a node that the search knows, the simulation starts
from each list's opening prices, each deadline fits the clock, a voucher's amount off is above 0 and
within its minimum spend, and no index or number goes out of range. A failure of any of these stops
the program.
