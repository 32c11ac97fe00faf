// Ranks the trips, and decides how much of the ranking is certain.
import ./bounds { Horizon, Trip, estimate, full_total, horizon, is_offered, is_unseen }
import ./offers { are_true_of, has_silent_seller }
import ./parts { Part }
import ./price_list { Count, Destination, Prices }
import ./view { View }
import ./voucher { Voucher }

// The trips that have been mentioned and not ruled out, from the lowest bound up.
pub data Standings { trips: List<Trip>, horizon: Horizon? }

// `settled` has the leading places that nothing unheard can change, and `provisional` a best guess
// at the rest. The ranking is certain if there's no rest to guess at.
pub data Ranking { settled: List<Trip>, provisional: List<Trip>, is_certain: Bool }

pub spec fn Ranking.trips(self) -> [Trip] { @settled + @provisional }

fn mentioned(views: [View]) -> Set<Destination> {
  claim every destination: Destination { result.has(destination) or is_unseen(views, destination) }

  var destinations = Set<Destination>()
  for view in views {
    for destination, _ in view.quotes { destinations.add(destination) }
  }

  destinations
}

pub spec fn Standings.is_from(self, views: [View], parts: [Part], voucher: Voucher?) -> Bool {
  @horizon == horizon(views, parts, voucher)
    and (every trip in @trips { estimate(views, parts, voucher, trip.destination) == trip })
    and every i in 0..@trips.size, j in i + 1..@trips.size { @trips[i].precedes(@trips[j]) }
}

pub fn standings(views: [View], parts: [Part], voucher: Voucher?) -> Standings {
  claim result.is_from(views, parts, voucher)
  claim every destination: Destination {
    if not is_unseen(views, destination)
        and estimate(views, parts, voucher, destination) is some(trip) {
      result.trips.has(trip)
    }
  }

  // Whatever trip is left out is one that nobody has mentioned.
  claim every lists: List<Prices> {
    if are_true_of(views, lists) {
      every trip in result.trips { trip.is_true_of(lists, parts, voucher) }
    }
  }

  claim every lists: List<Prices>, destination: Destination {
    if are_true_of(views, lists) and is_left_out(result.trips, lists, parts, destination) {
      result.horizon is some(found)
        and found.is_before(full_total(lists, parts, voucher, destination), destination)
    }
  }

  claim if any part in parts { has_silent_seller(views, part) } {
    every trip in result.trips { not trip.is_priced }
  }

  destinations = mentioned(views)
  var trips = List<Trip>()
  for destination in destinations {
    invariant every trip in trips { not _rest.has(trip.destination) }
    invariant every i in 0..trips.size, j in i + 1..trips.size {
      trips[i].destination != trips[j].destination
    }

    if estimate(views, parts, voucher, destination) is some(trip) { trips.push(trip) }
  }

  trips.sort_with((a, b) => a.precedes(b))
  Standings { trips, horizon: horizon(views, parts, voucher) }
}

// Whether `a` is the better buy by the complete lists.
pub spec fn is_cheaper(
  lists: [Prices],
  parts: [Part],
  voucher: Voucher?,
  a: Destination,
  b: Destination,
) -> Bool {
  full_total(lists, parts, voucher, a) < full_total(lists, parts, voucher, b)
    or (full_total(lists, parts, voucher, a) == full_total(lists, parts, voucher, b) and a < b)
}

// These trips lead the ranking that adding up the complete lists gives, with the same totals.
pub spec fn lead_the_ranking(
  trips: [Trip],
  lists: [Prices],
  parts: [Part],
  voucher: Voucher?,
) -> Bool {
  (every trip in trips {
    trip.is_priced
      and is_offered(lists, parts, trip.destination)
      and trip.least == full_total(lists, parts, voucher, trip.destination)
  })
    and (every i in 0..trips.size, j in i + 1..trips.size {
      is_cheaper(lists, parts, voucher, trips[i].destination, trips[j].destination)
    })
    and (every other: Destination {
      if is_left_out(trips, lists, parts, other) {
        every trip in trips { is_cheaper(lists, parts, voucher, trip.destination, other) }
      }
    })
}

pub spec fn is_left_out(
  trips: [Trip],
  lists: [Prices],
  parts: [Part],
  destination: Destination,
) -> Bool {
  is_offered(lists, parts, destination) and every trip in trips { trip.destination != destination }
}

// The settled places and every known total are what adding up the complete lists gives. If the
// ranking is certain, it has all the places that were asked for, or else all the trips.
pub spec fn Ranking.is_right(
  self,
  lists: [Prices],
  parts: [Part],
  voucher: Voucher?,
  top: Int,
) -> Bool {
  lead_the_ranking(@settled, lists, parts, voucher)
    and (every trip in @provisional { trip.is_true_of(lists, parts, voucher) })
    and @settled.size + @provisional.size <= top
    and if @is_certain {
      @provisional.is_empty()
        and (@settled.size == top
          or every other: Destination { not is_left_out(@settled, lists, parts, other) })
    } else {
      true
    }
}

// Each offer that's shown is its seller's, and those of a settled place are the cheapest.
pub spec fn Ranking.has_true_offers(self, views: [View], parts: [Part], lists: [Prices]) -> Bool {
  (every trip in @settled { trip.is_priced and trip.has_true_offers(views, parts, lists) })
    and every trip in @provisional { trip.has_true_offers(views, parts, lists) }
}

// A total that's shown comes before an unknown one, and otherwise the lower total or bound does.
pub spec fn is_better_guess(a: Trip, b: Trip, voucher: Voucher?) -> Bool {
  match (a.offered_total(voucher), b.offered_total(voucher)) {
    (some(x), some(y)) => x < y or (x == y and a.destination < b.destination)
    (some(_), none) => true
    (none, some(_)) => false
    (none, none) => a.precedes(b)
  }
}

pub spec fn are_in_order(guesses: [Trip], voucher: Voucher?) -> Bool {
  every i in 0..guesses.size, j in i + 1..guesses.size {
    is_better_guess(guesses[i], guesses[j], voucher)
  }
}

// The trip is among the guesses, unless all `count` places went to better ones.
pub spec fn is_guessed_or_beaten(
  trip: Trip,
  guesses: [Trip],
  voucher: Voucher?,
  count: Int,
) -> Bool {
  guesses.has(trip)
    or (guesses.size == count and every guess in guesses { is_better_guess(guess, trip, voucher) })
}

// The places before this one are priced, and this one is unpriced or open to an unseen trip.
pub spec fn Standings.is_open_at(self, place: Size) -> Bool {
  place <= @trips.size
    and (every trip in @trips[..place] { trip.is_priced })
    and if @trips.get(place) is some(trip) {
      not (trip.is_priced and trip.beats_unseen(@horizon))
    } else {
      @horizon is not none
    }
}

fn Standings.settled_count(self, top: Count) -> Size {
  claim result <= min(top, @trips.size)
  claim every trip in @trips[..result] { trip.is_priced and trip.beats_unseen(@horizon) }
  claim if result < top and @trips.get(result) is some(next) {
    not (next.is_priced and next.beats_unseen(@horizon))
  }

  var places = 0
  while places < min(top, @trips.size)
      and @trips[places].is_priced
      and @trips[places].beats_unseen(@horizon) {
    places += 1
  }

  places
}

pub fn Standings.is_certain(self, top: Count) -> Bool {
  claim result or (@settled_count(top) < top and @is_open_at(@settled_count(top)))
  claim if result and top > 0 and @horizon is not none { @trips.first()?.is_priced == true }

  places = @settled_count(top)
  places == top or (places == @trips.size and @horizon is none)
}

pub fn rank(views: [View], parts: [Part], voucher: Voucher?, top: Count) -> Ranking {
  claim result.settled.size + result.provisional.size <= top
  claim every lists: List<Prices> {
    if are_true_of(views, lists) { lead_the_ranking(result.settled, lists, parts, voucher) }
  }

  // A certain ranking has no guesses, and is only short if there are no more trips.
  claim if result.is_certain { result.provisional.is_empty() }
  claim every lists: List<Prices>, destination: Destination {
    if are_true_of(views, lists) and result.is_certain and result.settled.size < top {
      not is_left_out(result.settled, lists, parts, destination)
    }
  }

  // A total is right even where its place is a guess.
  claim every lists: List<Prices> {
    if are_true_of(views, lists) {
      every trip in result.provisional { trip.is_true_of(lists, parts, voucher) }
    }
  }

  claim every lists: List<Prices> {
    if are_true_of(views, lists) { result.has_true_offers(views, parts, lists) }
  }

  // The guesses are the best of the trips that aren't settled, in order, with unknown totals last.
  claim are_in_order(result.provisional, voucher)
  claim every trip in result.settled { not result.provisional.has(trip) }
  claim every trip in standings(views, parts, voucher).trips {
    result.settled.has(trip)
      or is_guessed_or_beaten(trip, result.provisional, voucher, top - result.settled.size)
  }

  // While a node is silent, no place is settled and no total is taken as known.
  claim if any part in parts { has_silent_seller(views, part) } {
    result.settled.is_empty() and every trip in result.provisional { not trip.is_priced }
  }

  // A ranking is only uncertain for a reason.
  claim result.is_certain == standings(views, parts, voucher).is_certain(top)
  claim if not result.is_certain {
    result.settled.size < top and standings(views, parts, voucher).is_open_at(result.settled.size)
  }

  known = standings(views, parts, voucher)
  places = known.settled_count(top)
  Ranking {
    settled: known.trips[..places],
    provisional: best_guess(known.trips[places..], voucher, top - places),
    is_certain: known.is_certain(top),
  }
}

// A bound can be far below the real total, so it never puts a trip ahead of one that can be bought.
fn best_guess(trips: [Trip], voucher: Voucher?, count: Count) -> List<Trip> {
  proved require every i in 0..trips.size, j in i + 1..trips.size {
    trips[i].precedes(trips[j]) and trips[i].destination != trips[j].destination
  }

  claim result.size == min(count, trips.size)
  claim every trip in result { trips.has(trip) }
  claim are_in_order(result, voucher)
  claim every trip in trips { is_guessed_or_beaten(trip, result, voucher, count) }

  guess = trips.sorted_by(
    trip => (
      trip.offered is none,
      trip.offered_total(voucher) else trip.least,
      trip.destination[..],
    )
  )

  // The ranking outlives its search, and a truncated list would keep its room for every trip.
  copy guess.first_items(count)
}
