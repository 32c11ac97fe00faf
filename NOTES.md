# Notes

## Rules that must always hold
1. **Certainty.** A ranking marked certain is the one that the complete lists give, to the cent and
   to the seller. Each part costs its cheapest offer, and then the voucher comes off each trip that
   earns it. It comes off once at most, and no total is below zero.
2. **Real prices.** Every price shown is one that its seller lists in the version named, and a total
   marked `<=` can be bought for just that much. A late, repeated or lost message can cost time or
   certainty, but never gives a wrong price.
3. **One version.** A search reads one version of each node's prices from start to end. It's the one
   that was latest when the first of the search's requests reached that node, whether or not the
   reply got back. So a search uses no prices that were replaced before it started, or that come in
   after it ends.
4. **How long a version is kept.** A node holds a version until the deadlines of the searches that
   read it have passed, even if they end sooner. It then lets it go, with no message to tell it to.
   It also keeps the last version that it took up, until a search needs a newer one.
5. **Silent nodes.** A silent node's price never counts as zero, and never makes a trip look cheaper
   than one whose total is known. Its part is shown as unknown, or as another seller's offer marked
   `<=`, and no place is settled. Given time, and a seller that answers for each part, the guesses
   begin with the ranking that leaves the silent sellers out. If one answers late, its offers count.
6. **The deadline.** Every search answers by its deadline. The answer is certain if the nodes could
   be reached in time, however often prices change.
7. **What may be fetched.** A lookup never fetches an offer that would lose to one already heard.
   Once there's a cutoff, no price is fetched that's too high to beat it.
   - Each request, new or repeated, is judged by what the search knows as it's sent. One that's on
     its way is still answered if the cutoff falls.
   - A lookup is judged by all that's known of its trip's other parts. The trip that sets the cutoff
     may fetch an offer that only ties with it, to settle the seller.
   - A page is judged by the other parts' thresholds alone. So it may repeat an entry that was
     looked up, or carry one whose trip another node's price has ruled out.
   - A price isn't too high if a higher one could earn the voucher and beat the cutoff, even if it
     leaves its own trip short of the minimum spend. A lookup for a trip whose offers already add up
     to less than that is judged without the voucher.
   - A trip counts toward the cutoff at the most that its total could turn out to be. If a cheaper
     offer could lose it the voucher, that's at least a cent under the minimum spend.
8. **Independent searches.** With a fixed delay and no loss or repeats, a search prints just what it
   would if it ran alone.
9. **Accents.** Writing a destination's accents as combining characters, in any rows of any lists,
   never changes what's printed.
10. **Memory.** A search that has ended keeps only what will be printed for it. A day of searches,
    one a minute, takes no more than about twice the memory of one.
11. **Real time.** A run with a silent seller takes about as long as one in which it answers,
    whatever the deadline. Changing a few prices between searches makes a run take no more than
    about twice as long, provided that the earlier searches' deadlines have passed.

## Other rules

### Rankings
- A destination that no seller of some part lists is no trip. To say that a transfer is free, list
  it at 0.
- If the lists that were heard show that there's no trip at all, that's certain even with a silent
  node.
- A tie between trips goes to the name whose composed form sorts first, byte by byte.
- An offer is marked `<=` even if another seller could only take its place by a tie. While a seller
  is silent, even an offer of 0 for its part is marked.
- Guesses with an offer for every part come first, by the total shown and then by name. Those with
  unknown totals are ordered by the least that they could cost, allowing for the voucher, and then
  by name.

### Retries and time
- A search asks again after `--retry`, or after a quarter of the time that its round has waited if
  that's longer, with no upper limit. The first round waits for every node, until `--retry`. After
  that, a silent seller is asked with each round, but isn't waited for if another seller of its part
  has answered. Once there's a cutoff, it's only asked for its threshold.
- A reply that arrives just at the deadline, or just as a retry is due, is in time. Nothing is asked
  at the deadline. A request that arrives after it is answered from the latest prices, and the reply
  only counts as traffic.
- Times are rounded down to a microsecond. A search that would end after about 36,000 years is
  refused.

### Traffic
- Requests are delayed, repeated and lost as replies are.
- An entry counts as traveled each time that a node sends it with its price, even if it's lost or
  late. Thresholds and the network's own copies don't count. Names that the asker sends are counted
  separately, as lookups.

### Lists
- A list is refused if it has a negative price, a fraction of a cent, two prices for one destination
  at one time, or two columns with the same heading, even one that isn't used.
- A price's only separator is the decimal point. Any that ends in a point and three digits is
  refused, even one that can't mean thousands, such as 0.500 or 1234.500.
- Spaces at either end of a destination's name or an amount don't count, in a list or a voucher.
- In the heading `as_of`, any Unicode space is a space, and U+2010 and U+2011 are hyphens too.

### The command line
- A file that's given twice is refused, however its path is spelled.
- A node is named after its file, without the folder or `.csv`, unless two would then share a name.
  Characters that can't be printed all count as the same one. A node's name isn't put in composed
  form, so in `--part` or `--silent` it has to be spelled as its file's is.
- `--part` may name just one node, and may take the name of a node that's in some `--part`. A name
  that's only spaces is no name. A node with a comma in its name can't be put in a part.
- A second `--voucher` is refused even if it's the same.
