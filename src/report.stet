// Words the result of a search for its reader.
import unicode { Align }
import ./amount { money }
import ./bounds { Trip }
import ./messages { Version }
import ./offers { Bidding }
import ./outcome { Outcome }
import ./price_list { Total }
import ./ranking { Ranking }
import ./search { Search }
import ./simulation { Run }
import ./voucher { Voucher, amount_off }

// `names` has a name for each node.
pub fn report(run: Run, names: [Text]) -> Text {
  outcome = run.outcome()
  heading = "Search at {run.search.started}: {verdict(outcome)}\n"
  heading
    + ranking_table(outcome, run.search, names)
    + versions_line(outcome.versions, names)
    + traffic(run)
}

fn verdict(outcome: Outcome) -> Text {
  if outcome.ranking.is_certain { return "certain, after {outcome.took}" }
  settled = outcome.ranking.settled.size
  "NOT CERTAIN at the {outcome.took} deadline, with {settled.with_noun("place", "places")} settled"
}

// `price` and `seller` hold a part's position among the search's parts.
type Column = place | destination | price(Size) | seller(Size) | voucher(Voucher) | total

fn columns_for(search: Search) -> List<Column> {
  var columns: List<Column> = [:place, :destination]
  for at, part in search.parts {
    columns.push(:price(at))
    if part.name is not none { columns.push(:seller(at)) }
  }

  if search.terms.voucher is some(voucher) { columns.push(:voucher(voucher)) }
  columns.push(:total)
  columns
}

fn Column.heading(self, search: Search, names: [Text]) -> Text {
  match self {
    :place => ""
    :destination => "destination"
    :price(at) => search.parts[at].heading(names)
    :seller(_) => "from"
    :voucher(_) => "voucher"
    :total => "total"
  }
}

fn Column.alignment(self) -> Align {
  match self {
    :destination | :seller(_) => :left
    :place | :price(_) | :voucher(_) | :total => :right
  }
}

// A place in the ranking, such as "1." or "2?", with its trip and what's known of each part.
type Row { place: Text, trip: read Trip, biddings: [Bidding] }

fn Column.cell(self, row: Row, search: Search, names: [Text]) -> Text {
  match self {
    :place => row.place
    :destination => row.trip.destination
    :price(at) => {
      known = row.biddings[at]
      price_cell(known.best.map(offer => Total(offer.price)), known.is_sure)
    }
    :seller(at) =>
      row.biddings[at].best.map(offer => names[search.parts[at].sellers[offer.turn]]) else ""
    :voucher(voucher) => voucher_cell(row.trip, voucher)
    :total => price_cell(row.trip.offered_total(search.terms.voucher), row.trip.is_priced)
  }
}

fn ranking_table(outcome: Outcome, search: Search, names: [Text]) -> Text {
  ranking = outcome.ranking
  if ranking.settled.is_empty() and ranking.provisional.is_empty() {
    return why_no_trips(ranking, search)
  }

  columns = columns_for(search)
  var lines: List<List<Text>> = [columns.map(column => column.heading(search, names))]
  for (trips, mark) in [(ranking.settled[..], "."), (ranking.provisional[..], "?")] {
    for trip in trips {
      row = Row { place: "{lines.size}{mark}", trip, biddings: outcome.biddings[trip.destination] }
      lines.push(columns.map(column => column.cell(row, search, names)))
    }
  }

  unicode.format_table(lines, columns.map(column => column.alignment()))
}

fn why_no_trips(ranking: Ranking, search: Search) -> Text {
  if not ranking.is_certain {
    "No trip was found in time.\n"
  } else if search.terms.named_parts.is_empty() {
    "No destination is in every list.\n"
  } else {
    "No destination has every part.\n"
  }
}

fn voucher_cell(trip: Trip, voucher: Voucher) -> Text {
  spend = trip.offered else return ""
  off = amount_off(spend, voucher)
  if off == 0 { "" } else { "-{money(off)}" }
}

fn price_cell(offered: Total?, is_sure: Bool) -> Text {
  cents = offered else return "unknown"
  if is_sure { money(cents) } else { "<={money(cents)}" }
}

fn versions_line(versions: [Version?], names: [Text]) -> Text {
  phrases = List.filled_by(versions.size, node => {
    if versions[node] is some(version) {
      "{names[node]} as of {version}"
    } else {
      "{names[node]} silent"
    }
  })

  "Prices: {phrases.join(", ")}\n"
}

fn traffic(run: Run) -> Text {
  entries = run.traffic.entries.with_noun("entry", "entries")
  lookups = run.traffic.lookups.with_noun("lookup", "lookups")
  messages = run.traffic.messages.with_noun("message", "messages")
  "Traveled: {entries} of {run.listed.with_commas()} listed, and {lookups}, in {messages}\n"
}
