# Notes

## Open questions about the spec
None.

## Rules that must always hold
1. A ranking marked certain is what I'd get from the complete lists, taking each part's cheapest
   offer and then the voucher off each trip that earns it, to the cent and to the seller. A tie goes
   to the seller named first in `--part`.
2. A search reads one version of each node's prices from start to end, whatever else happens. It's
   the one that was latest when the first of the search's requests reached that node, whether or not
   the reply got back.
3. A silent node's price never counts as zero, and never makes a trip look cheaper than one whose
   total is known. Its part is shown as unknown, or as another seller's offer marked `<=`, and no
   place is settled.
4. A late, repeated or lost reply can cost me time or certainty, but never gives me a wrong price.
5. I get an answer by the deadline. It's certain if the nodes could be reached in time, however
   often prices change.
6. Once enough trips have an offer for every part to give a cutoff, no price is fetched that's too
   high to beat it. A lookup is judged by all that's known of its trip's other parts, and a page by
   the other parts' thresholds. Nor does a lookup fetch an offer that would lose to one already
   heard.
7. A search uses no prices that were replaced before it started, or that come in after it ends.
8. With a fixed delay and no loss or repeats, a search prints just what it would if it ran alone.
9. A node lets an old version go once the deadlines of the searches that read it have passed, even
   if it never hears from them again. This takes no messages.
10. Every price shown is one that its seller really lists in the version named. A total marked `<=`
    can be bought for just that much, with the voucher if the offers shown earn it.
11. Given time, and a seller that answers for each part, the guesses begin with the ranking that I'd
    get by leaving the silent sellers out. If one answers late, its offers count.
12. The voucher comes off a trip once at most, and no total is below zero.
13. Writing a destination's accents as combining characters, in any rows of any lists, never changes
    what's printed.
14. A search that has ended keeps only what will be printed for it. A day of searches, one a minute,
    takes no more than about twice the memory of one.
15. Waiting takes no real time. A run with a silent seller takes about as long as one in which it
    answers, whatever the deadline.
16. Changing a few prices between searches makes a run take no more than about twice as long. That's
    once the earlier searches' deadlines have passed, since a version that's held has to be copied.

## Other rules
- A destination that no seller of some part lists is no trip. To say that a transfer is free, list
  it at 0.
- A tie between trips goes to the name whose composed form sorts first, byte by byte.
- An offer is marked `<=` even if another seller could only take its place by a tie. While a seller
  is silent, even an offer of 0 for its part is marked.
- The trip that sets the cutoff may fetch an offer that only ties with it, to settle the seller.
- A trip earns the voucher if its parts' cheapest offers add up to the minimum spend or more, even
  where a dearer offer would earn it. A marked total earns it by the offers shown, with no warning
  that a cheaper offer could lose it.
- A trip counts toward the cutoff at the most that its total could turn out to be. If a cheaper
  offer could lose it the voucher, that's at least a cent under the minimum spend.
- In rule 6, a price isn't too high if a higher one could earn the voucher and beat the cutoff. So a
  price may be fetched that leaves its trip short of the minimum spend. A trip whose offers already
  add up to less than that is judged without the voucher.
- The amounts in `--voucher` may have spaces at either end, as a list's prices may. A second
  `--voucher` is refused even if it's the same.
- `--part` may name just one node, and may take the name of a node that's in some `--part`. A name
  that's only spaces is no name. A node with a comma in its name can't be put in a part.
- The first round waits for every node, until `--retry`. After that, a silent seller is asked again
  with each round, but isn't waited for if another seller of its part has answered. Once there's a
  cutoff, it's only asked for its threshold.
- A page is limited by thresholds alone, so it may repeat an entry that was looked up, or carry one
  whose trip another node's price has ruled out.
- The wait between retries has no limit, so an hour holds only about 45 tries.
- Spaces at either end of a destination's name don't count. Only destinations are put in composed
  form, so a node's name in `--part` or `--silent` has to be spelled as its file's is.
- A list is refused if it has a negative price, a fraction of a cent, or two prices for one
  destination at one time, or two columns with the same heading, even one that isn't used.
- In the heading `as_of`, any Unicode space is a space, and U+2010 and U+2011 are hyphens too.
- A price's only separator is the decimal point. Any that ends in a point and three digits is
  refused for that reason, even one that can't mean thousands, such as 0.500 or 1234.500.
- A file that's given twice is refused, however its path is spelled.
- A node is named after its file, without the folder or `.csv`, unless two would then share a name.
  Characters that can't be printed all count as the same one.
- A search can finish on prices that changed after it started. The output names the versions that
  were used.
- A node holds a version until the search's deadline, even if the search ends sooner. It also keeps
  the last version that it took up, until a search needs a newer one.
- A request that arrives after its search's deadline is answered from the latest prices. The reply
  only counts as traffic.
- If the lists that were heard show that there's no trip at all, that's certain even with a silent
  node.
- A reply that arrives just at the deadline, or just as a retry is due, is in time. Nothing is asked
  at the deadline.
- Times are rounded down to a microsecond. A search that would end after about 36,000 years is
  refused.
- Guesses with an offer for every part come first, by the total shown and then by name. Those with
  unknown totals are ordered by the least that they could cost, allowing for the voucher, and then
  by name.
- A request is sent again after `--retry`, or after a quarter of the time that its round has waited,
  if that's longer. It then asks for what still matters, by the cutoff of that moment.
  Requests are delayed, repeated and lost as replies are.
- Rule 6 is judged by what the asker knows as it sends a request. One that's already on its way is
  still answered, even if the cutoff has fallen since.
- An entry counts as traveled each time that a node sends it with its price, even if it's lost or
  late. Thresholds and the network's own copies don't count. Names that the asker sends are counted
  separately, as lookups.
