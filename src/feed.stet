// A node's prices as they change over simulated time.
import ./messages { Version }
import ./price_list { Cents, Destination, Prices }

// With no price, the destination is taken off the list.
pub data Change { at: Duration, destination: Destination, price: Cents? } where at > 0s

// All the changes at one time make one version. `pending` has the earliest of them last.
pub type Feed {
  pub readonly prices: Prices,
  pub readonly version: Version = 0s,
  pending: List<Change>,
}

pub fn Feed.new(take prices: Prices, take changes: List<Change> = []) -> Feed {
  changes.sort_by(change => -change.at)
  Feed { prices, pending: changes }
}

pub fn Feed.advance(edit self, now: Duration) {
  while @pending.last() is some(next) and next.at <= now {
    if next.price is some(price) {
      @prices[next.destination] = price
    } else {
      _ = @prices.swap_remove(next.destination)
    }

    @version = next.at
    _ = @pending.pop()
  }
}

test "changes take effect at their times, whatever their order" {
  var feed = Feed(Map.of_pairs([("Baku", 1)]), [
    Change { at: 2s, destination: "Baku", price: none },
    Change { at: 1s, destination: "Baku", price: 5 },
    Change { at: 2s, destination: "Oslo", price: 7 },
  ])

  feed.advance(1999ms)
  expect feed.version == 1s and feed.prices == Map.of_pairs([("Baku", 5)])
  feed.advance(2s)
  expect feed.version == 2s and feed.prices == Map.of_pairs([("Oslo", 7)])
}
