// Decides what to ask each node next. A mistake here costs traffic or time, but can't make a wrong
// ranking certain, since that's for the ranking module to decide.
import ./bounds { Horizon, Trip, estimate, is_ruled_out, least_total, threshold }
import ./messages { Lookup, Question }
import ./offers { bound_from, least_price }
import ./parts { Part }
import ./price_list { PageQuery, Total }
import ./ranking { Standings, standings }
import ./view { View }

pub type Top = Int where it >= 1

// The last place among the priced trips, if there are enough of them. `trips` is in order.
pub spec fn cutoff_among(trips: [Trip], top: Top) -> Trip? {
  trips.filter(trip => trip.is_priced).get(top - 1)
}

// Even at its ceiling, the price would leave its trip a chance of beating the cutoff.
pub spec fn is_useful_lookup(
  asked: Lookup,
  part: Part,
  views: [View],
  parts: [Part],
  cutoff: Trip,
) -> Bool {
  ceiling = asked.ceiling else return false
  dearest = least_total(views, parts, asked.destination)
    - (least_price(views, part, asked.destination) else 0)
    + ceiling
  not is_ruled_out(views, parts, asked.destination)
    and (dearest < cutoff.least
      or (dearest == cutoff.least and asked.destination < cutoff.destination))
}

// Even at its ceiling, a price and the other parts' thresholds add up to no more than the cutoff.
pub spec fn is_useful_page(
  asked: PageQuery,
  part: Part,
  views: [View],
  parts: [Part],
  cutoff: Trip,
) -> Bool {
  ceiling = asked.ceiling else return false
  (every each in parts { threshold(views, each) is not none })
    and parts.sum(each => threshold(views, each) else 0) - (threshold(views, part) else 0) + ceiling
      <= cutoff.least
}

// A question to a seller of this part asks for no price that's too high to beat the cutoff.
pub spec fn is_useful(
  question: Question,
  part: Part,
  views: [View],
  parts: [Part],
  cutoff: Trip,
) -> Bool {
  (every asked in question.lookups { is_useful_lookup(asked, part, views, parts, cutoff) })
    and if question.page is some(asked) {
      is_useful_page(asked, part, views, parts, cutoff)
    } else {
      true
    }
}

pub spec fn asks_something(questions: [Question]) -> Bool {
  any question in questions { question.page is not none or not question.lookups.is_empty() }
}

// Returns a question for each node, which may be empty. `overdue` has the nodes that were asked for
// a page, and haven't sent it.
pub fn plan(views: [View], parts: [Part], top: Top, overdue: [Size] = []) -> List<Question> {
  claim result.size == views.size
  claim if cutoff_among(standings(views, parts).trips, top) is some(last) {
    every node, question in result { is_useful(question, parts[node], views, parts, last) }
  }

  // While one of the places is open, there's always something to ask.
  claim every place: Size {
    if views.size > 0 and place < top and standings(views, parts).is_open_at(place) {
      asks_something(result)
    }
  }

  known = standings(views, parts)

  // No trip can win unless it beats this one. There's none until enough trips are priced.
  cutoff = known.trips.filter(trip => trip.is_priced).get(top - 1)
  contenders = known.trips.filter(trip => not trip.is_priced and could_win(trip, cutoff))
  proof cutoff_follows_open_place(known, top)
  var questions = ask_for_prices(views, parts, contenders, cutoff)

  if known.horizon is some(horizon) and not (cutoff is some(last) and last.beats_unseen(horizon)) {
    // Pricing the contenders may lower the cutoff, so that comes before reading further. Nor do the
    // others read on while a page is overdue, or they'd send their whole lists if its node is
    // silent.
    readers: List<Size> = if contenders.is_empty() and overdue.is_empty() {
      List.filled_by(views.size, node => node)
    } else {
      copy overdue
    }

    for at, node in readers {
      invariant questions.size == views.size
      invariant if cutoff is some(last) {
        every index, question in questions { is_useful(question, parts[index], views, parts, last) }
      }

      invariant if at > 0 or not contenders.is_empty() { asks_something(questions) }

      share = cutoff.map(last => share_of_gap(last, horizon, readers.size))
      questions[node] = Question { page: next_page(views[node], top, share) }
      prove questions[node].page is not none
    }
  }

  questions
}

// Asks each node for the prices that these trips lack.
fn ask_for_prices(views: [View], parts: [Part], trips: [Trip], cutoff: Trip?) -> List<Question> {
  proved require every trip in trips {
    estimate(views, parts, trip.destination) == trip and not trip.is_priced
  }

  claim result.size == views.size
  claim if cutoff is some(last) {
    every node, question in result { is_useful(question, parts[node], views, parts, last) }
  }

  claim if not trips.is_empty() { asks_something(result) }

  views.map(view => Question { lookups: trips.filter_map(trip => lookup(view, trip, cutoff)) })
}

fn could_win(trip: Trip, cutoff: Trip?) -> Bool {
  if cutoff is some(last) { trip.precedes(last) } else { true }
}

// Asks for a missing price, but only if it's low enough for the trip to beat the cutoff.
fn lookup(view: View, trip: Trip, cutoff: Trip?) -> Lookup? {
  claim every views: List<View>, parts: List<Part>, part: Part {
    if result is some(asked)
        and least_price(views, part, trip.destination) == bound_from([view], 0, trip.destination)
        and cutoff is some(last)
        and trip.least == least_total(views, parts, trip.destination)
        and not is_ruled_out(views, parts, trip.destination) {
      is_useful_lookup(asked, part, views, parts, last)
    }
  }

  :at_least(least) = view.quote(trip.destination) else return none
  last = cutoff else return Lookup { destination: trip.destination }
  most = if trip.destination < last.destination { last.least } else { last.least - 1 }
  Lookup { destination: trip.destination, ceiling: least + (most - trip.least) }
}

// Unseen trips are ruled out once the thresholds add up to more than the cutoff. That happens if
// every node that's asked sends what's within this amount of its threshold.
fn share_of_gap(cutoff: Trip, horizon: Horizon, node_count: Size) -> Total {
  claim if cutoff.least >= horizon.total { result <= cutoff.least - horizon.total }

  (cutoff.least - horizon.total) / node_count
}

// An early cutoff is often far too high. So a page at most doubles what the node has sent, which
// lets the cutoff fall before the rest is asked for.
fn next_page(view: View, top: Top, share: Total?) -> PageQuery? {
  from = try view.frontier
  count = max(top, view.quotes.count((_, quote) => quote is :exactly(_)))
  PageQuery { from, count, ceiling: share.map(amount => from.price + amount) }
}

proof fn cutoff_follows_open_place(known: Standings, top: Top) {
  require every i in 0..known.trips.size, j in i + 1..known.trips.size {
    known.trips[i].precedes(known.trips[j])
  }

  claim every place: Size {
    if place < top and known.is_open_at(place) and cutoff_among(known.trips, top) is some(last) {
      place < known.trips.size and (last == known.trips[place] or known.trips[place].precedes(last))
    }
  } by {
    filter_join(known.trips[..place], known.trips[place..], trip => trip.is_priced)
  }
}
