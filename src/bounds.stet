// The least that a trip can cost, given what's been heard from each node.
import ./price_list { Destination, Prices, Total }
import ./view { View }

// Until every node's price is known, `least` is only a lower bound on the total.
pub data Trip { destination: Destination, least: Total, is_priced: Bool }

// Every destination that no node has mentioned comes after this total and name.
pub data Horizon { total: Total, name: Text }

pub fn Trip.precedes(self, other: Trip) -> Bool {
  @least < other.least or (@least == other.least and @destination < other.destination)
}

// Whether the trip comes before every destination that no node has mentioned.
pub fn Trip.beats_unseen(self, unseen: Horizon?) -> Bool {
  limit = unseen else return true
  @least < limit.total or (@least == limit.total and @destination <= limit.name)
}

pub spec fn are_true_of(views: [View], lists: [Prices]) -> Bool {
  views.size == lists.size and every i in 0..views.size { views[i].is_true_of(lists[i]) }
}

pub spec fn is_offered(lists: [Prices], destination: Destination) -> Bool {
  every prices in lists { prices.has(destination) }
}

// This is only meaningful for a destination that's offered.
pub spec fn full_total(lists: [Prices], destination: Destination) -> Int {
  lists.sum(prices => prices.get(destination) else 0)
}

pub spec fn Trip.is_true_of(self, lists: [Prices]) -> Bool {
  if @is_priced {
    is_offered(lists, @destination) and @least == full_total(lists, @destination)
  } else {
    not is_offered(lists, @destination) or @least <= full_total(lists, @destination)
  }
}

// The least that this node could charge, if it lists the destination at all.
pub spec fn least_price(view: View, destination: Destination) -> Int {
  match view.quote(destination) {
    :exactly(price) | :at_least(price) => price
    :unlisted => 0
  }
}

pub spec fn least_total(views: [View], destination: Destination) -> Int {
  views.sum(view => least_price(view, destination))
}

pub spec fn is_ruled_out(views: [View], destination: Destination) -> Bool {
  any view in views { view.quote(destination) is :unlisted }
}

// Returns none if some node is known not to list the destination.
pub fn estimate(views: [View], destination: Destination) -> Trip? {
  claim if result is some(trip) { trip.destination == destination }
  claim every lists: List<Prices> {
    if are_true_of(views, lists) {
      if result is some(trip) { trip.is_true_of(lists) } else { not is_offered(lists, destination) }
    }
  }

  // It uses all that has been heard.
  claim (result is none) == is_ruled_out(views, destination)
  claim if result is some(trip) {
    trip.least == least_total(views, destination)
      and trip.is_priced == every view in views { view.quote(destination) is :exactly(_) }
  }

  // No total is taken as known while a node is silent.
  claim if views.any(view => view.is_silent()) and result is some(trip) { not trip.is_priced }

  var least: Total = 0, is_priced = true
  for at, view in views {
    invariant every lists: List<Prices> {
      if are_true_of(views, lists) {
        Trip { destination, least, is_priced }.is_true_of(lists[..at])
      }
    }

    match view.quote(destination) {
      :exactly(price) => least += price
      :at_least(price) => {
        least += price
        is_priced = false
      }
      :unlisted => return none
    }
  }

  Trip { destination, least, is_priced }
}

pub spec fn is_unseen(views: [View], destination: Destination) -> Bool {
  every view in views { not view.quotes.has(destination) }
}

pub spec fn Horizon.is_before(self, total: Int, destination: Destination) -> Bool {
  @total < total or (@total == total and @name < destination)
}

pub spec fn threshold(view: View) -> Int { view.frontier?.price else 0 }

// Returns none if some list has been read to its end, since every trip has then been mentioned.
//
// An unseen trip costs at least the sum of the frontiers. To cost just that, it has to tie with
// every frontier, and so its name comes after all of theirs. That settles a ranking without reading
// a long run of equal prices to its end.
pub fn horizon(views: [View]) -> Horizon? {
  claim every lists: List<Prices>, destination: Destination {
    if are_true_of(views, lists)
        and is_unseen(views, destination)
        and is_offered(lists, destination) {
      result is some(found) and found.is_before(full_total(lists, destination), destination)
    }
  }

  claim (result is none) == any view in views { view.frontier is none }
  claim if result is some(found) { found.total == views.sum(view => threshold(view)) }

  var total: Total = 0, name = ""
  for at, view in views {
    invariant total == views[..at].sum(earlier => threshold(earlier))
    invariant every lists: List<Prices>, destination: Destination {
      if are_true_of(views, lists)
          and is_unseen(views, destination)
          and is_offered(lists, destination) {
        Horizon { total, name }.is_before(full_total(lists[..at], destination), destination)
      }
    }

    mark = try view.frontier
    total += mark.price
    if mark.name > name { name = mark.name }
  }

  Horizon { total, name }
}
