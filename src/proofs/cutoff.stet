// Lemmas for the proof that the cutoff never rules out a trip whose place is still open.
part of cutoff

// Each of the first `top` trips has a bound that doesn't come after the cutoff.
pub proof fn cutoff_follows_open_place(trips: [Trip], voucher: Voucher?, top: Top, last: Cutoff) {
  require every i in 0..trips.size, j in i + 1..trips.size { trips[i].precedes(trips[j]) }
  require every trip in trips {
    trip.least <= (at_worst(trip, voucher)?.most else trip.least)
  }

  require cutoff_among(trips, voucher, top) == last

  claim top <= trips.size and every trip in trips[..top] { not last.rules_out(trip) }

  offered = trips.filter_map(trip => at_worst(trip, voucher))
  sorted = in_order(offered)
  prove every worst in sorted[..top] { not last.precedes(worst) }
  count_join(sorted[..top], sorted[top..], worst => not last.precedes(worst))
  permutation_filter(sorted, offered, worst => not last.precedes(worst))
  prove offered.count(worst => not last.precedes(worst)) >= top
  offers_follow_bounds(trips, voucher, last)
  count_range(trips[top - 1..], trip => not last.rules_out(trip))
  prove not last.rules_out(trips[top - 1])
}

proof fn offers_follow_bounds(trips: [Trip], voucher: Voucher?, last: Cutoff) {
  require every trip in trips {
    trip.least <= (at_worst(trip, voucher)?.most else trip.least)
  }

  claim trips.filter_map(trip => at_worst(trip, voucher)).count(worst => not last.precedes(worst))
    <= trips.count(trip => not last.rules_out(trip))
}
