# Cheapest trips from many sources

Flight, hotel and transfer prices live on different nodes. This finds the ten cheapest destinations
without fetching the whole lists, over a simulated network that delays, repeats and loses messages.

    stet build
    tmp/main examples/*.csv --top 3

prints

    Search at 0s: certain, after 248ms
        destination  flights  hotels  transfers   total
    1.  Gdansk         36.99  107.50      16.30  160.79
    2.  Belgrade       46.99  126.00      10.10  183.09
    3.  Porto          58.99  108.50      17.80  185.29
    Prices: flights as of 0s, hotels as of 0s, transfers as of 0s
    Traveled: 27 entries of 179 listed, and 12 lookups, in 18 messages

Each file is one node's list, as CSV with the columns `destination` and `price`. A row with a time
in the optional column `as_of`, such as `10s`, changes the price then, or withdraws it if the price
is blank. That heading may be written in any case, with any spaces, hyphens and underscores, such as
`As of` or `AsOf`, but a list with two such columns is refused. Every other column is ignored.

Times are simulated, so a run never waits, and the same `--seed` gives the same run.

    tmp/main examples/*.csv --loss 20 --repeat 20 --max-delay 300ms --seed 7
    tmp/main examples/*.csv --silent hotels --deadline 1s
    tmp/main examples/*.csv --at 0s --at 20s    # the hotels' prices change in between
    tmp/main --help

A place printed as `1.` is settled, and one printed as `1?` is a guess. The exit code is 0 if every
ranking is certain, 1 if one isn't, 2 for bad input and 3 if the output couldn't be written.

## How it works
1. Each node sends its cheapest few entries, and a *threshold*: the least that the rest cost.
2. The asker *looks up* the missing prices of the trips that might win. Once ten trips are priced,
   the tenth is the *cutoff*, and each lookup has a ceiling above which the node keeps its price.
3. While the thresholds add up to no more than the cutoff, a trip that nobody has mentioned might
   still win. So each node sends another page, up to its share of the gap, and step 2 is repeated.
4. If a reply is overdue, the asker asks again for whatever still matters.

When a search's first request reaches a node, the node *holds* its latest version for that search.
Every request gives the deadline, and the node's own timer ends the hold once that has passed. A
held version is a whole copy of the list, shared by the searches that read it, so memory grows with
the number of versions that are first read within one `--deadline`.

The rules are in src/node.stet and src/search.stet, which use no clock or network.
src/simulation.stet drives them. With three lists of a million unrelated prices, about 1.5% of the
entries travel, and the run takes two seconds. If cheap flights go with dear hotels, or there are
dozens of nodes, thresholds rule out little, and the traffic can exceed that of sending the lists.

## What's proved
These hold for any lists, any price changes and whatever the network does. They cover the nodes, the
searches and the simulation that runs them, from the lists as they were read to the rankings before
they're printed. They say nothing of a run that crashes or never finishes.
- A search knows one version of each node's prices, which is that node's list with every change up
  to the version's time. It takes nothing from a reply to another search.
- A node that holds no version for a search answers it from its latest prices, and holds those until
  the search's deadline. Nothing changes that hold, and every reply that arrives in time is from it.
  So a search never changes version, and never drops a price that it has fetched.
- Each of those versions was its node's latest at some moment between the search's start and end.
- Settled places are those that adding up the complete lists of those versions gives, with the same
  totals. A certain ranking has only settled places, and is short only if there are no more trips.
- Among the guesses, a known total is still exact. No unknown one is ranked ahead of it or takes its
  place. The guesses are the best of the other trips that were mentioned, in order.
- Until a node has been heard from, its prices and all totals are unknown, and no place is settled.
- Every search ends by its deadline, and before that only if it's certain. Until then, each time
  that it has all its answers or a retry is due, it makes a request.
- Once there's a cutoff, every request has ceilings, even a retry.
  A lookup's ceiling leaves its trip a chance of beating the cutoff, and a page's ceiling and the
  other nodes' thresholds add up to no more than the cutoff. This is by what the asker knows as it
  sends the request.
- A node's reply answers every lookup. Each price in it is within the ceiling of the page or of a
  lookup for that destination.

## What's only tested
- That a search does become certain, given time, however often prices change, and how little it
  fetches.
- That with a fixed delay and no loss or repeats, a search prints what it would if it ran alone.
- That a hold begins just when a search's first request arrives, and ends once its deadline has
  passed.
- That the simulation passes on each request and reply as it was made, and that a reply counts if it
  arrives just at the deadline.
- When retries are sent, that the network's faults are as the options say, and that a `--silent`
  node never answers.
- Counting the traffic.
- Reading the options and the files, printing, and the exit code.

The tests compare whole searches with adding up the lists, including searches that overlap while
prices change and messages are lost. One does that from the CSV files to each printed price.

## What's checked at run time
A node's versions only go up, a reply is from a node that the search knows, the simulation starts
from each list's opening prices, each deadline fits the clock, and no index or number goes out of
range. A failure of any of these stops the program.
