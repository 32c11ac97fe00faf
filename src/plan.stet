// Decides what to ask each node next. A mistake here costs traffic or time, but can't make a wrong
// ranking certain, since that's for the ranking module to decide.
part proofs/questions

import ./bounds {
  Horizon, Trip, best_price, estimate, frontier, horizon, is_ruled_out, least_spend, threshold,
}
import ./cutoff { Cutoff, Top, could_win, cutoff_among, cutoff_follows_open_place, find_cutoff }
import ./messages { Lookup, Question, Quote }
import ./offers { Offer, bidding, has_silent_seller, is_best_heard, least_price, quote_from }
import ./pages { read_on, repeat_pages }
import ./parts { Part }
import ./price_list { Destination, Mark, PageQuery, Total, is_within }
import ./ranking { Standings, standings }
import ./silent_sellers { answering, are_unmixed, left_out }
import ./view { View }
import ./voucher { Voucher, after_voucher, highest_spend, within_reach }

// Returns a question for each node, which may be empty, or none if the ranking is certain.
// `overdue_pages` has the nodes that were asked for a page, and haven't sent it.
pub fn plan(
  views: [View],
  parts: [Part],
  voucher: Voucher?,
  top: Top,
  overdue_pages: [Size],
) -> List<Question>? {
  claim if result is none { standings(views, parts, voucher).is_certain(top) }
  claim if standings(views, parts, voucher) returns full {
    result is none or not full.is_certain(top)
  }

  claim if result is some(questions) {
    questions.size == views.size and every node, question in questions {
      is_worth_asking(question, node, views, parts, voucher, top)
    }
  }

  // While the ranking isn't certain, there's always something to ask.
  claim if parts.size > 0 and result is some(questions) { asks_something(questions) }

  going_on = answering(views, parts)
  silent = left_out(views, parts)
  known = standings(views, going_on, voucher)
  if silent.is_empty() {
    if known.is_certain(top) { return none }
    return plan_round(views, parts, voucher, known, top, overdue_pages)
  }

  // No place can be settled, so the standings with the silent sellers only matter once every trip
  // has been mentioned. They may then show that there's none.
  prove any part in parts { has_silent_seller(views, part) }
  if horizon(views, parts, voucher) is none and standings(views, parts, voucher).is_certain(top) {
    return none
  }

  var questions = plan_round(views, going_on, voucher, known, top, overdue_pages)

  // Once there's a cutoff, a threshold is enough to bring it back, and no price has to travel.
  count = if find_cutoff(known.trips, voucher, top) is none { top } else { 0 }
  for seller in silent {
    questions[seller] = Question { page: PageQuery { from: Mark {}, count } }
  }

  questions
}

fn plan_round(
  views: [View],
  parts: [Part],
  voucher: Voucher?,
  known: Standings,
  top: Top,
  overdue_pages: [Size],
) -> List<Question> {
  proved require known.is_from(views, parts, voucher) and are_unmixed(views, parts)

  claim result.size == views.size
  claim every node, question in result {
    is_useful(question, node, views, parts, voucher, cutoff_among(known.trips, voucher, top))
  }

  claim every place: Size {
    if parts.size > 0 and place < top and known.is_open_at(place) { asks_something(result) }
  }

  cutoff = find_cutoff(known.trips, voucher, top)
  contenders = known.trips.filter(trip => not trip.is_priced and could_win(trip, cutoff))

  // The trip in any open place is a contender, or else the cutoff doesn't rule out the unseen ones.
  prove if cutoff is some(last) {
    top <= known.trips.size and every trip in known.trips[..top] { not last.rules_out(trip) }
  } by {
    if cutoff is some(last) { cutoff_follows_open_place(known.trips, voucher, top, last) }
  }

  var questions = ask_for_prices(views, parts, voucher, contenders, cutoff)

  if known.horizon is some(horizon)
      and not (cutoff is some(last) and last.rules_out_unseen(horizon)) {
    gap = cutoff.map(last => Total(highest_spend(last.most, voucher) - horizon.spend))

    // While a page is overdue, no other node reads on, or they'd send their whole lists if its node
    // is silent. Nor does any while there are contenders, since pricing them may lower the cutoff.
    var pages = repeat_pages(views, parts, overdue_pages, top, gap)
    if pages.is_empty() and contenders.is_empty() { pages = read_on(views, parts, top, gap) }
    for (node, page) in pages { questions[node] = Question { page } }
  }

  questions
}

// Asks each seller for the offers that could change these trips.
fn ask_for_prices(
  views: [View],
  parts: [Part],
  voucher: Voucher?,
  trips: [Trip],
  cutoff: Cutoff?,
) -> List<Question> {
  proved require are_unmixed(views, parts)
  proved require every trip in trips {
    estimate(views, parts, voucher, trip.destination) == trip
      and not trip.is_priced
      and could_win(trip, cutoff)
  }

  claim result.size == views.size
  claim every node, question in result { is_useful(question, node, views, parts, voucher, cutoff) }
  claim if not trips.is_empty() { asks_something(result) }

  every_part: ProofOnly<List<Part>> = proof_only(parts)
  var questions = List.filled(views.size, Question {})
  for at, part in parts {
    invariant every node, question in questions {
      is_useful(question, node, views, parts, voucher, cutoff)
    }

    invariant if trips.first() is some(trip) and any earlier in parts[..at] {
      bidding(views, earlier, trip.destination)?.is_sure == false
    } {
      asks_something(questions)
    }

    needs = trips.filter_map(trip => need(views, part, every_part, voucher, trip, cutoff))
    prove every wanted in needs { wanted.is_fair(views, part, parts, voucher, cutoff) }

    ask_sellers(edit questions, views, part, needs)
  }

  questions
}

fn ask_sellers(edit questions: List<Question>, views: [View], part: Part, needs: [Need]) {
  claim adds_lookups(old questions, questions, part, needs)
  claim if asks_something(old questions) or any wanted in needs { wanted.can_be_met(views, part) } {
    asks_something(questions)
  }

  for turn, seller in part.sellers {
    invariant if asks_something(old questions) { asks_something(questions) }

    lookups = needs.filter_map(wanted => lookup(views[seller], turn, wanted))
    questions[seller].lookups.append(lookups)
  }
}

// A part of a trip that isn't sure yet. An offer for it only matters if it's within the ceiling,
// and beats the best so far.
data Need { destination: Destination, ceiling: Total?, best: Offer? }

// The ceiling is as much as the part can cost, if the trip is to beat the cutoff.
fn need(
  views: [View],
  part: Part,
  parts: ProofOnly<List<Part>>,
  voucher: Voucher?,
  trip: Trip,
  cutoff: Cutoff?,
) -> Need? {
  claim (result is not none) == (bidding(views, part, trip.destination)?.is_sure == false)
  claim if result is some(wanted)
      and trip.least_spend == least_spend(views, parts, trip.destination)
      and trip.adds_up(views, parts)
      and not is_ruled_out(views, parts, trip.destination) {
    wanted.is_fair(views, part, parts, voucher, cutoff)
  }

  claim if result is some(wanted)
      and are_unmixed(views, [part])
      and trip.allows_for(voucher)
      and could_win(trip, cutoff) {
    wanted.can_be_met(views, part)
  }

  known = try bidding(views, part, trip.destination)
  if known.is_sure { return none }
  ceiling = cutoff.map(last => {
    most = if trip.destination <= last.destination { last.most } else { last.most - 1 }
    spend = highest_spend(most, within_reach(voucher, trip.offered))
    Total(known.least + (spend - trip.least_spend))
  })

  Need { destination: trip.destination, ceiling, best: known.best }
}

// Asks the seller with this turn for its price, unless that's known, or too high to matter.
fn lookup(view: View, turn: Size, wanted: Need) -> Lookup? {
  claim (result is not none) == wanted.is_open_to(view.quote(wanted.destination), turn)
  claim if result is some(asked) { wanted.is_met_by(asked, turn) }

  :at_least(least) = view.quote(wanted.destination) else return none
  var ceiling = wanted.ceiling
  if wanted.best is some(rival) {
    most = try Total.of(if turn < rival.turn { rival.price } else { rival.price - 1 })
    ceiling = min(ceiling else most, most)
  }

  if is_within(least, ceiling) { Lookup { destination: wanted.destination, ceiling } } else { none }
}
