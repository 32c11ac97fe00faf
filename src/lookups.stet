// Decides which sellers are asked for the missing prices of the trips that might win.
part proofs/lookups

import ./bounds { Trip, estimate, is_ruled_out, least_spend }
import ./cutoff { Cutoff, could_win }
import ./messages { Lookup, Question, Quote }
import ./offers { Offer, bidding, is_best_heard, quote_from }
import ./parts { Part }
import ./price_list { Destination, Total, is_within }
import ./proofs/questions { asks_something, is_useful, is_useful_lookup }
import ./silent_sellers { are_unmixed }
import ./view { View }
import ./voucher { Voucher, highest_spend, within_reach }

// Asks each seller for the offers that could change these trips.
pub fn ask_for_prices(
  views: [View],
  parts: [Part],
  voucher: Voucher?,
  trips: [Trip],
  cutoff: Cutoff?,
) -> List<Question> {
  proved require are_unmixed(views, parts)
  proved require every trip in trips {
    estimate(views, parts, voucher, trip.destination) == trip
      and not trip.is_priced
      and could_win(trip, cutoff)
  }

  claim result.size == views.size
  claim every node, question in result { is_useful(question, node, views, parts, voucher, cutoff) }
  claim if not trips.is_empty() { asks_something(result) }

  var questions = List.filled(views.size, Question {})
  for at, part in parts {
    invariant every node, question in questions {
      is_useful(question, node, views, parts, voucher, cutoff)
    }

    invariant if trips.first() is some(trip) and any earlier in parts[..at] {
      bidding(views, earlier, trip.destination)?.is_sure == false
    } {
      asks_something(questions)
    }

    needs = trips.filter_map(trip => need(views, part, voucher, trip, cutoff))
    prove every wanted in needs { wanted.is_fair(views, part, parts, voucher, cutoff) }

    ask_sellers(edit questions, views, part, needs)
  }

  questions
}

fn ask_sellers(edit questions: List<Question>, views: [View], part: Part, needs: [Need]) {
  claim adds_lookups(old questions, questions, part, needs)
  claim if asks_something(old questions) or any wanted in needs { wanted.can_be_met(views, part) } {
    asks_something(questions)
  }

  for turn, seller in part.sellers {
    invariant if asks_something(old questions) { asks_something(questions) }

    lookups = needs.filter_map(wanted => lookup(views[seller], turn, wanted))
    questions[seller].lookups.append(lookups)
  }
}

// A part of a trip that isn't sure yet. An offer for it only matters if it's within the ceiling,
// and beats the best so far.
data Need { destination: Destination, ceiling: Total?, best: Offer? }

// The ceiling is as much as the part can cost, if the trip is to beat the cutoff.
fn need(views: [View], part: Part, voucher: Voucher?, trip: Trip, cutoff: Cutoff?) -> Need? {
  claim (result is not none) == (bidding(views, part, trip.destination)?.is_sure == false)
  claim every parts: List<Part> {
    if result is some(wanted)
        and trip.least_spend == least_spend(views, parts, trip.destination)
        and trip.adds_up(views, parts)
        and not is_ruled_out(views, parts, trip.destination) {
      wanted.is_fair(views, part, parts, voucher, cutoff)
    }
  }

  claim if result is some(wanted)
      and are_unmixed(views, [part])
      and trip.allows_for(voucher)
      and could_win(trip, cutoff) {
    wanted.can_be_met(views, part)
  }

  known = try bidding(views, part, trip.destination)
  if known.is_sure { return none }
  ceiling = cutoff.map(last => {
    most = if trip.destination <= last.destination { last.most } else { last.most - 1 }
    spend = highest_spend(most, within_reach(voucher, trip.offered))
    Total(known.least + (spend - trip.least_spend))
  })

  Need { destination: trip.destination, ceiling, best: known.best }
}

// Asks the seller with this turn for its price, unless that's known, or too high to matter.
fn lookup(view: View, turn: Size, wanted: Need) -> Lookup? {
  claim (result is not none) == wanted.is_open_to(view.quote(wanted.destination), turn)
  claim if result is some(asked) { wanted.is_met_by(asked, turn) }

  :at_least(least) = view.quote(wanted.destination) else return none
  var ceiling = wanted.ceiling
  if wanted.best is some(rival) {
    most = try Total.of(if turn < rival.turn { rival.price } else { rival.price - 1 })
    ceiling = min(ceiling else most, most)
  }

  if is_within(least, ceiling) { Lookup { destination: wanted.destination, ceiling } } else { none }
}
