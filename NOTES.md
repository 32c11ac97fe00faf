# Notes

## Open questions about the spec
None.

## Rules that must always hold
1. A ranking marked certain is what I'd get by adding up the complete lists, to the cent.
2. A search reads one version of each node's prices from start to end, whatever else happens. It's
   the one that was latest when the first of the search's requests reached that node, whether or not
   the reply got back.
3. A silent node's price is shown as unknown. It never counts as zero, and never makes a trip look
   cheaper than one whose total is known.
4. A late, repeated or lost reply can cost me time or certainty, but never gives me a wrong price.
5. I get an answer by the deadline. It's certain if the nodes could be reached in time, however
   often prices change.
6. Once enough trips are priced to give a cutoff, no price is fetched that's too high to beat it.
   A lookup is judged by all that's known of its trip, and a page by the other nodes' thresholds.
7. A search uses no prices that were replaced before it started, or that come in after it ends.
8. With a fixed delay and no loss or repeats, a search prints just what it would if it ran alone.
9. A node lets an old version go once the deadlines of the searches that read it have passed, even
   if it never hears from them again. This takes no messages.

## Other rules
- A destination that a list lacks is no trip. To say that a transfer is free, list it at 0.
- A total is one price from every node, so two nodes can't sell the same thing.
- A tie goes to the name that sorts first, byte by byte.
- A page is limited by thresholds alone, so it may repeat an entry that was looked up, or carry one
  whose trip another node's price has ruled out.
- The wait between retries has no limit, so an hour holds only about 45 tries.
- Names match exactly, apart from spaces at either end, so "Paris" and "paris" are two destinations.
- A list is refused if it has a negative price, a fraction of a cent, or two prices for one
  destination at one time, or two columns with the same heading, even one that isn't used.
- In the heading `as_of`, any Unicode space is a space, and U+2010 and U+2011 are hyphens too.
- A price's only separator is the decimal point, so 1.500 is 1.50. An exponent, as in 1e3, is read.
- A file that's given twice is refused, however its path is spelled.
- A node is named after its file, without the folder or `.csv`, unless two would then share a name.
  Characters that can't be printed all count as the same one.
- A search can finish on prices that changed after it started. The output names the versions that
  were used.
- A node holds a version until the search's deadline, even if the search ends sooner. It also keeps
  the last version that it took up, until a search needs a newer one.
- A request that arrives after its search's deadline is answered from the latest prices. The reply
  only counts as traffic.
- If the lists that were heard show that there's no trip at all, that's certain even with a silent
  node.
- A reply that arrives just at the deadline, or just as a retry is due, is in time. Nothing is asked
  at the deadline.
- Times are rounded down to a microsecond. A search that would end after about 36,000 years is
  refused.
- Guesses with unknown totals are ordered by the least that they could cost.
- A request is sent again after `--retry`, or after a quarter of the time that its round has waited,
  if that's longer. It then asks for what still matters, by the cutoff of that moment.
  Requests are delayed, repeated and lost as replies are.
- Rule 6 is judged by what the asker knows as it sends a request. One that's already on its way is
  still answered, even if the cutoff has fallen since.
- An entry counts as traveled each time that a node sends it with its price, even if it's lost or
  late. Thresholds and the network's own copies don't count. Names that the asker sends are counted
  separately, as lookups.
