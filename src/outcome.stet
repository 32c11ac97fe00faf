// All that's left of a search once it has ended, which is just what will be printed for it.
import ./bounds { Trip }
import ./messages { Version }
import ./offers { Bidding, are_true_of, bidding }
import ./parts { Part }
import ./price_list { Count, Destination, Prices }
import ./ranking { Ranking, rank }
import ./view { View }
import ./voucher { Voucher }

// What's known of each part's price, for each trip in a ranking.
pub type Biddings = Map<Destination, List<Bidding>>

// `versions` has the version that was read from each node, or none if the node was silent.
pub data Outcome { ranking: Ranking, biddings: Biddings, versions: List<Version?>, took: Duration }

pub fn Outcome.new(
  views: [View],
  parts: [Part],
  voucher: Voucher?,
  top: Count,
  took: Duration,
) -> Outcome {
  claim result.is_from(views, parts, voucher, top) and result.took == took
  claim result.ranking.trips().size <= top and result.biddings.size <= top
  claim every lists: List<Prices> {
    if are_true_of(views, lists) { result.is_right(lists, parts, voucher, top) }
  }

  ranking = rank(views, parts, voucher, top)
  biddings = biddings_for(ranking.settled + ranking.provisional, views, parts)
  Outcome { ranking, biddings, versions: views.map(view => view.version), took }
}

fn biddings_for(trips: [Trip], views: [View], parts: [Part]) -> Biddings {
  claim are_biddings_for(result, trips, views, parts) and result.size <= trips.size

  var biddings = Biddings()
  for trip in trips {
    biddings[trip.destination] = parts.map(part => {
      bidding(views, part, trip.destination) else panic("a ranked trip isn't ruled out")
    })
  }

  biddings
}

// It's all that these views say of the best trips.
pub spec fn Outcome.is_from(
  self,
  views: [View],
  parts: [Part],
  voucher: Voucher?,
  top: Count,
) -> Bool {
  @ranking == rank(views, parts, voucher, top)
    and are_biddings_for(@biddings, @ranking.trips(), views, parts)
    and @versions == views.map(view => view.version)
}

spec fn are_biddings_for(biddings: Biddings, trips: [Trip], views: [View], parts: [Part]) -> Bool {
  every trip in trips {
    biddings.get(trip.destination) is some(known)
      and known.size == parts.size
      and every at, part in parts { bidding(views, part, trip.destination) == known[at] }
  }
}

// The ranking is right by these complete lists, and so is each offer that's shown with it.
pub spec fn Outcome.is_right(
  self,
  lists: [Prices],
  parts: [Part],
  voucher: Voucher?,
  top: Int,
) -> Bool {
  @ranking.is_right(lists, parts, voucher, top) and every trip in @ranking.trips() {
    @biddings.get(trip.destination) is some(known) and are_true_offers(known, trip, lists, parts)
  }
}

// There's a bidding for each part, whose best offer is one that its seller lists. If the trip is
// priced, each is the cheapest. Once each part has one, they add up to what's offered for the trip.
spec fn are_true_offers(biddings: [Bidding], trip: Trip, lists: [Prices], parts: [Part]) -> Bool {
  biddings.size == parts.size
    and (every at, known in biddings {
      known.is_true_of(parts[at], lists, trip.destination) and (known.is_sure or not trip.is_priced)
    })
    and if trip.offered is some(spend) {
      (every known in biddings { known.best is not none })
        and spend == biddings.sum(known => known.best?.price else 0)
    } else {
      any known in biddings { known.best is none }
    }
}
