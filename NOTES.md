# Notes

## Open questions about the spec
- **What does it mean when a node's list lacks a destination?** Here the trip can't be booked, so it
  isn't ranked. The other reading, that this part costs nothing, would put incomplete trips first.
  To say that a transfer is free, list it at 0.
- **Can two nodes sell the same thing,** such as two sources of flights? Here they can't: a total is
  the sum of one price from every node.
- **Who wins a tie?** Here the name that sorts first, byte by byte, so that exactly one ranking is
  right.

## Rules that must always hold
1. A ranking marked certain is what I'd get by adding up the complete lists, to the cent.
2. One search never mixes two versions of a node's prices.
3. A silent node's price is shown as unknown. It never counts as zero, and never makes a trip look
   cheaper than one whose total is known.
4. A late, repeated or lost reply can cost me time or certainty, but never gives me a wrong price.
5. I get an answer by the deadline, and it's certain if the nodes could be reached in time.
6. After each node's first few prices, only entries that could still change the winners are fetched.
