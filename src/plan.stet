// Decides what to ask each node next. A mistake here costs traffic or time, but can't make a wrong
// ranking certain, since that's for the ranking module to decide.
import ./bounds { horizon }
import ./cutoff { Top, could_win, cutoff_among, cutoff_follows_open_place, find_cutoff }
import ./lookups { ask_for_prices }
import ./messages { Question }
import ./offers { has_silent_seller }
import ./pages { read_on, repeat_pages }
import ./parts { Part }
import ./price_list { Mark, PageQuery, Total }
import ./proofs/questions { asks_something, is_useful, is_worth_asking }
import ./ranking { Standings, standings }
import ./silent_sellers { answering, are_unmixed, left_out }
import ./view { View }
import ./voucher { Voucher, highest_spend }

// Returns a question for each node, which may be empty, or none if the ranking is certain.
// `overdue_pages` has the nodes that were asked for a page, and haven't sent it.
pub fn plan(
  views: [View],
  parts: [Part],
  voucher: Voucher?,
  top: Top,
  overdue_pages: [Size],
) -> List<Question>? {
  claim if result is none { standings(views, parts, voucher).is_certain(top) }
  claim if standings(views, parts, voucher) returns full {
    result is none or not full.is_certain(top)
  }

  claim if result is some(questions) {
    questions.size == views.size and every node, question in questions {
      is_worth_asking(question, node, views, parts, voucher, top)
    }
  }

  // While the ranking isn't certain, there's always something to ask.
  claim if parts.size > 0 and result is some(questions) { asks_something(questions) }

  going_on = answering(views, parts)
  silent = left_out(views, parts)
  known = standings(views, going_on, voucher)
  if silent.is_empty() {
    if known.is_certain(top) { return none }
    return plan_round(views, parts, voucher, known, top, overdue_pages)
  }

  // No place can be settled, so the standings with the silent sellers only matter once every trip
  // has been mentioned. They may then show that there's none.
  prove any part in parts { has_silent_seller(views, part) }
  if horizon(views, parts, voucher) is none and standings(views, parts, voucher).is_certain(top) {
    return none
  }

  var questions = plan_round(views, going_on, voucher, known, top, overdue_pages)

  // Once there's a cutoff, a threshold is enough to bring it back, and no price has to travel.
  count = if find_cutoff(known.trips, voucher, top) is none { top } else { 0 }
  for seller in silent {
    questions[seller] = Question { page: PageQuery { from: Mark {}, count } }
  }

  questions
}

// Looks up the trips that might win, and asks for pages while one that nobody has mentioned might.
fn plan_round(
  views: [View],
  parts: [Part],
  voucher: Voucher?,
  known: Standings,
  top: Top,
  overdue_pages: [Size],
) -> List<Question> {
  proved require known.is_from(views, parts, voucher) and are_unmixed(views, parts)

  claim result.size == views.size
  claim every node, question in result {
    is_useful(question, node, views, parts, voucher, cutoff_among(known.trips, voucher, top))
  }

  claim every place: Size {
    if parts.size > 0 and place < top and known.is_open_at(place) { asks_something(result) }
  }

  cutoff = find_cutoff(known.trips, voucher, top)
  contenders = known.trips.filter(trip => not trip.is_priced and could_win(trip, cutoff))

  // The trip in any open place is a contender, or else the cutoff doesn't rule out the unseen ones.
  prove if cutoff is some(last) {
    top <= known.trips.size and every trip in known.trips[..top] { not last.rules_out(trip) }
  } by {
    if cutoff is some(last) { cutoff_follows_open_place(known.trips, voucher, top, last) }
  }

  var questions = ask_for_prices(views, parts, voucher, contenders, cutoff)

  if known.horizon is some(horizon)
      and not (cutoff is some(last) and last.rules_out_unseen(horizon)) {
    gap = cutoff.map(last => Total(highest_spend(last.most, voucher) - horizon.spend))

    // While a page is overdue, no other node reads on, or they'd send their whole lists if its node
    // is silent. Nor does any while there are contenders, since pricing them may lower the cutoff.
    var pages = repeat_pages(views, parts, overdue_pages, top, gap)
    if pages.is_empty() and contenders.is_empty() { pages = read_on(views, parts, top, gap) }
    for (node, page) in pages { questions[node] = Question { page } }
  }

  questions
}
