// A node's prices as they change over simulated time.
import ./messages { Version }
import ./price_list { Cents, Destination, Prices }
import ./revision { Backlog, Revision }

// With no price, the destination is taken off the list.
pub data Change { at: Duration, destination: Destination, price: Cents? } where at > 0s

// All that a node ever lists, with the latest change first. Only the proofs use this.
pub spec data History { opening: Prices, changes: List<Change> }

pub spec fn is_latest_first(changes: [Change]) -> Bool {
  every i in 0..changes.size, j in i + 1..changes.size { changes[i].at >= changes[j].at }
}

// The price that the latest change up to that time gave, or else the opening one.
pub spec fn History.price_at(self, time: Duration, destination: Destination) -> Cents? {
  latest = @changes.first_where(change => change.destination == destination and change.at <= time)
  if latest is some(change) { change.price } else { @opening.get(destination) }
}

// These prices are the complete list at that time.
pub spec fn History.lists(self, time: Duration, prices: Prices) -> Bool {
  every destination: Destination { prices.get(destination) == @price_at(time, destination) }
}

// Nothing changes after `from`, up to and including `to`.
pub spec fn History.is_unchanged_between(self, from: Duration, to: Duration) -> Bool {
  every change in @changes { not (from < change.at <= to) }
}

// All the changes at one time make one version. `pending` has the earliest of them last.
pub type Feed {
  pub readonly prices: Prices,
  pub readonly version: Version = 0s,
  pub readonly history: ProofOnly<History>,
  pub readonly backlog: Backlog = Backlog(),
  pending: List<Change>,
}
  claim if @backlog is :noted(updates) {
    every destination, price in updates { @prices.get(destination) == price }
  }
  claim @history.lists(@version, @prices)
  claim is_latest_first(@history.changes) and @pending.is_prefix_of(@history.changes)
  claim every index, change in @history.changes {
    (index < @pending.size) == (change.at > @version)
  }

pub fn Feed.new(take prices: Prices, take changes: List<Change> = []) -> Feed {
  claim result.version == 0s and identical(result.history.opening, old prices)
  claim is_permutation(result.history.changes, old changes)

  changes.sort_by(change => -change.at)
  Feed { history: proof_only(History { opening: prices, changes }), prices, pending: changes }
}

pub fn Feed.advance(edit self, now: Duration) {
  claim identical(@history, old @history)
  claim if old @version <= now {
    old @version <= @version <= now and @history.lists(now, @prices)
  }

  claim @version >= old @version and @history.is_unchanged_between(@version, now)
  claim @notes_changes_since(old self)

  proof splits_at(@history, @pending.size, @version, @prices)
  while @pending.last() is some(next) and next.at <= now {
    invariant identical(@history, old @history) and @pending.is_prefix_of(@history.changes)
    invariant @version == old @version or old @version < @version <= now
    invariant every change in @pending { change.at >= @version and change.at > old @version }
    invariant every change in @history.changes[@pending.size..] { change.at <= @version }
    invariant @history.lists_before(@pending.size, @prices) and @notes_changes_since(old self)

    if next.price is some(price) {
      @prices[next.destination] = price
    } else {
      _ = @prices.swap_remove(next.destination)
    }

    @backlog.note(next.destination, next.price, @prices.size)
    @version = next.at
    _ = @pending.pop()
  }

  proof splits_at(@history, @pending.size, @version, @prices)
  proof splits_at(@history, @pending.size, max(now, @version), @prices)
}

// Unless there are too many changes, the backlog has each destination that it had before, and each
// whose price has changed.
pub spec fn Feed.notes_changes_since(self, earlier: Feed) -> Bool {
  :noted(updates) = @backlog else return true
  earlier.backlog is :noted(before) and every destination: Destination {
    updates.has(destination)
      or (not before.has(destination)
        and @prices.get(destination) == earlier.prices.get(destination))
  }
}

pub fn Feed.take_revision(edit self) -> Revision { @backlog.take_revision(@prices) }

// These prices are the list with all but the latest `count` changes made.
spec fn History.lists_before(self, count: Size, prices: Prices) -> Bool {
  every destination: Destination { prices.get(destination) == @price_before(count, destination) }
}

spec fn History.price_before(self, count: Size, destination: Destination) -> Cents? {
  latest =
    @changes[min(count, @changes.size)..].first_where(change => change.destination == destination)
  if latest is some(change) { change.price } else { @opening.get(destination) }
}

proof fn splits_at(history: History, count: Size, time: Duration, prices: Prices) {
  require count <= history.changes.size
  require every index, change in history.changes { (index < count) == (change.at > time) }

  claim history.lists(time, prices) == history.lists_before(count, prices)
}

test "changes take effect at their times, whatever their order" {
  var feed = Feed(Map.of_pairs([("Baku", 1)]), [
    Change { at: 2s, destination: "Baku", price: none },
    Change { at: 1s, destination: "Baku", price: 5 },
    Change { at: 2s, destination: "Oslo", price: 7 },
  ])

  feed.advance(1999ms)
  expect feed.version == 1s and feed.prices == Map.of_pairs([("Baku", 5)])
  feed.advance(2s)
  expect feed.version == 2s and feed.prices == Map.of_pairs([("Oslo", 7)])
}
