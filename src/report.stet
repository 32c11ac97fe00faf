// Words the result of a search for its reader.
import unicode { Align }
import ./bounds { Trip }
import ./price_list { Total }
import ./search { Outcome }
import ./simulation { Run }
import ./view { View }

pub fn money(cents: Total) -> Text { "{cents / 100}.{Int(cents % 100).zero_pad(2)}" }

// `names` has a name for each node.
pub fn report(run: Run, names: [Text]) -> Text {
  outcome = run.outcome()
  heading = "Search at {run.search.started}: {verdict(outcome)}\n"
  heading
    + ranking_table(outcome, run.search.views, names)
    + versions(run.search.views, names)
    + traffic(run)
}

fn verdict(outcome: Outcome) -> Text {
  if outcome.ranking.is_certain { return "certain, after {outcome.took}" }
  settled = outcome.ranking.settled.size
  "NOT CERTAIN at the {outcome.took} deadline, with {settled.with_noun("place", "places")} settled"
}

fn ranking_table(outcome: Outcome, views: [View], names: [Text]) -> Text {
  var rows = List<List<Text>>()
  for trip in outcome.ranking.settled { rows.push(row("{rows.size + 1}.", trip, views)) }
  for trip in outcome.ranking.provisional { rows.push(row("{rows.size + 1}?", trip, views)) }
  if rows.is_empty() {
    return if outcome.ranking.is_certain {
      "No destination is in every list.\n"
    } else {
      "No trip was found in time.\n"
    }
  }

  var heading: List<Text> = ["", "destination"], alignments: List<Align> = [:right, :left]
  heading.extend(names)
  heading.push("total")
  alignments.grow_to(heading.size, :right)
  rows.insert(0, heading)
  unicode.format_table(rows, alignments)
}

fn row(place: Str, trip: Trip, views: [View]) -> List<Text> {
  var cells: List<Text> = [place, trip.destination]
  for view in views {
    cells.push(
      if view.quote(trip.destination) is :exactly(price) { money(price) } else { "unknown" }
    )
  }

  cells.push(if trip.is_priced { money(trip.least) } else { "unknown" })
  cells
}

fn versions(views: [View], names: [Text]) -> Text {
  parts = List.filled_by(views.size, node => {
    if views[node].version is some(version) {
      "{names[node]} as of {version}"
    } else {
      "{names[node]} silent"
    }
  })

  "Prices: {parts.join(", ")}\n"
}

fn traffic(run: Run) -> Text {
  entries = run.traffic.entries.with_noun("entry", "entries")
  lookups = run.traffic.lookups.with_noun("lookup", "lookups")
  messages = run.traffic.messages.with_noun("message", "messages")
  "Traveled: {entries} of {run.listed.with_commas()} listed, and {lookups}, in {messages}\n"
}

expect money(0) == "0.00" and money(5) == "0.05" and money(123_450) == "1234.50"
