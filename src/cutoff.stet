// Finds the cutoff: the total that a trip has to beat if it's to be among the top places.
part proofs/cutoff

import ./bounds { Horizon, Trip, comes_before_unseen }
import ./price_list { Destination, Total }
import ./voucher { Voucher, highest_total }

pub type Top = Int where it >= 1

// A trip that can be bought, with the most that its total could turn out to be.
pub data Cutoff { most: Total, destination: Destination }

// Whether even at its least, the trip would come after the cutoff.
pub fn Cutoff.rules_out(self, trip: Trip) -> Bool {
  @most < trip.least or (@most == trip.least and @destination < trip.destination)
}

// Whether every destination that no node has mentioned would come after the cutoff.
pub fn Cutoff.rules_out_unseen(self, unseen: Horizon?) -> Bool {
  comes_before_unseen(@most, @destination, unseen)
}

pub fn could_win(trip: Trip, cutoff: Cutoff?) -> Bool {
  if cutoff is some(last) { not last.rules_out(trip) } else { true }
}

// No trip can win unless it beats this one, or is it. There's none until enough can be bought.
// Each counts at its worst, so that the cutoff doesn't rise when a trip loses its voucher.
pub fn find_cutoff(trips: [Trip], voucher: Voucher?, top: Top) -> Cutoff? {
  claim result == cutoff_among(trips, voucher, top)

  in_order(trips.filter_map(trip => at_worst(trip, voucher))).get(top - 1)
}

// The last place among the trips that have an offer for every part, if there are enough of them.
pub spec fn cutoff_among(trips: [Trip], voucher: Voucher?, top: Top) -> Cutoff? {
  in_order(trips.filter_map(trip => at_worst(trip, voucher))).get(top - 1)
}

// The trip at the highest total that it could turn out to have, or none if a part has no offer yet.
// That's what's offered, unless a cheaper offer could lose it the voucher.
pub fn at_worst(trip: Trip, voucher: Voucher?) -> Cutoff? {
  claim (result is none) == (trip.offered is none)
  claim if result is some(worst) and trip.offered is some(spend) {
    worst.destination == trip.destination
      and worst.most == highest_total(trip.least_spend, spend, voucher)
  }

  most = highest_total(trip.least_spend, try trip.offered, voucher)
  Cutoff { most, destination: trip.destination }
}

fn in_order(take candidates: List<Cutoff>) -> List<Cutoff> {
  claim is_permutation(result, old candidates)
  claim every i in 0..result.size, j in i + 1..result.size { not result[j].precedes(result[i]) }

  candidates.sort_with((a, b) => a.precedes(b))
  candidates
}

fn Cutoff.precedes(self, other: Cutoff) -> Bool {
  @most < other.most or (@most == other.most and @destination < other.destination)
}
