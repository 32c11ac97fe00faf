// Words the result of a search for its reader.
import unicode { Align }
import ./bounds { Trip }
import ./messages { Version }
import ./outcome { Outcome }
import ./price_list { Total }
import ./search { Search }
import ./simulation { Run }
import ./voucher { Voucher, amount_off }

pub fn money(cents: Total) -> Text { "{cents / 100}.{Int(cents % 100).zero_pad(2)}" }

// `names` has a name for each node.
pub fn report(run: Run, names: [Text]) -> Text {
  outcome = run.outcome()
  heading = "Search at {run.search.started}: {verdict(outcome)}\n"
  heading
    + ranking_table(outcome, run.search, names)
    + versions_line(outcome.versions, names)
    + traffic(run)
}

fn verdict(outcome: Outcome) -> Text {
  if outcome.ranking.is_certain { return "certain, after {outcome.took}" }
  settled = outcome.ranking.settled.size
  "NOT CERTAIN at the {outcome.took} deadline, with {settled.with_noun("place", "places")} settled"
}

fn ranking_table(outcome: Outcome, search: Search, names: [Text]) -> Text {
  var rows = List<List<Text>>()
  for trip in outcome.ranking.settled {
    rows.push(row("{rows.size + 1}.", trip, outcome, search, names))
  }

  for trip in outcome.ranking.provisional {
    rows.push(row("{rows.size + 1}?", trip, outcome, search, names))
  }

  if rows.is_empty() {
    return if not outcome.ranking.is_certain {
      "No trip was found in time.\n"
    } else if search.terms.named_parts.is_empty() {
      "No destination is in every list.\n"
    } else {
      "No destination has every part.\n"
    }
  }

  var heading: List<Text> = ["", "destination"], alignments: List<Align> = [:right, :left]
  for part in search.parts {
    heading.push(part.heading(names))
    alignments.push(:right)
    if part.name is not none {
      heading.push("from")
      alignments.push(:left)
    }
  }

  if search.terms.voucher is not none {
    heading.push("voucher")
    alignments.push(:right)
  }

  heading.push("total")
  alignments.push(:right)
  rows.insert(0, heading)
  unicode.format_table(rows, alignments)
}

fn row(place: Str, trip: Trip, outcome: Outcome, search: Search, names: [Text]) -> List<Text> {
  var cells: List<Text> = [place, trip.destination]
  for at, part in search.parts {
    known = outcome.biddings[trip.destination][at]
    cells.push(price_cell(known.best.map(offer => Total(offer.price)), known.is_sure))
    if part.name is not none {
      cells.push(if known.best is some(offer) { names[part.sellers[offer.turn]] } else { "" })
    }
  }

  if search.terms.voucher is some(voucher) { cells.push(voucher_cell(trip, voucher)) }
  cells.push(price_cell(trip.offered_total(search.terms.voucher), trip.is_priced))
  cells
}

fn voucher_cell(trip: Trip, voucher: Voucher) -> Text {
  spend = trip.offered else return ""
  off = amount_off(spend, voucher)
  if off == 0 { "" } else { "-{money(off)}" }
}

fn price_cell(offered: Total?, is_sure: Bool) -> Text {
  cents = offered else return "unknown"
  if is_sure { money(cents) } else { "<={money(cents)}" }
}

fn versions_line(versions: [Version?], names: [Text]) -> Text {
  phrases = List.filled_by(versions.size, node => {
    if versions[node] is some(version) {
      "{names[node]} as of {version}"
    } else {
      "{names[node]} silent"
    }
  })

  "Prices: {phrases.join(", ")}\n"
}

fn traffic(run: Run) -> Text {
  entries = run.traffic.entries.with_noun("entry", "entries")
  lookups = run.traffic.lookups.with_noun("lookup", "lookups")
  messages = run.traffic.messages.with_noun("message", "messages")
  "Traveled: {entries} of {run.listed.with_commas()} listed, and {lookups}, in {messages}\n"
}

expect money(0) == "0.00" and money(5) == "0.05" and money(123_450) == "1234.50"
