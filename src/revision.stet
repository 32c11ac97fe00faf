// How a node takes up new prices. Its feed notes each change in a backlog. When a search needs the
// new version, the backlog is turned into a revision, and the node publishes that.
import ./price_list { Cents, Destination, Prices, Updates, is_updated }

// The changes that the node hasn't taken up yet. They're too many to note once they're over a
// quarter of the list, since it's then about as quick to sort the whole list again.
pub type Backlog = noted(Updates) | too_many

pub type Revision = updates(Updates) | whole_list(Prices)

pub fn Backlog.new() -> Backlog { :noted(Updates()) }

pub fn Backlog.note(edit self, destination: Destination, price: Cents?, list_size: Size) {
  :noted(updates) = edit self else return
  updates[destination] = price
  if updates.size > list_size / 4 { self = :too_many }
}

// Empties the backlog. `latest` is the list with all its changes made.
pub fn Backlog.take_revision(edit self, latest: Prices) -> Revision {
  match replace(edit self, Backlog()) {
    :noted(updates) => :updates(updates)
    :too_many => :whole_list(latest)
  }
}

pub spec fn Revision.turns(self, before: Prices, after: Prices) -> Bool {
  match self {
    :updates(updates) => is_updated(after, before, updates)
    :whole_list(prices) => identical(after, prices)
  }
}
