// Runs the command on random files, and checks each price that it prints against their rows.
import random
import time
import server/scenarios { run_command, write_file }
import ../main { on_empty_disk }
import ../parts { Part }
import ../price_list { Prices }
import ../samples { FewPlaces, apart, plain_offer, plain_trips }
import ../voucher { Voucher }

// One row of a list's file. With no price, it withdraws the destination.
data Row { destination: Text, cents: Int?, as_of: Duration }

// Six destinations, whose prices may change every 60ms, in no order.
fn random_rows(edit rng: random.Rng) -> List<Row> {
  var rows = List<Row>()
  for place in 0..6 {
    for turn in 0..4 {
      cents: Int? = if rng.below(8) > 0 { rng.below(6) * 55 } else { none }
      if (turn == 0 and cents is not none) or (turn > 0 and rng.below(4) == 0) {
        rows.push(Row { destination: "d{place}", cents, as_of: turn * 60ms })
      }
    }
  }

  rng.shuffle(edit rows)
  rows
}

fn amount(cents: Int) -> Text { "{cents / 100}.{(cents % 100).zero_pad(2)}" }

fn file_of(rows: [Row]) -> Text {
  lines = rows.map(row => "{row.destination},{row.cents.map(amount) else ""},{row.as_of}\n")
  "destination,price,as_of\n" + lines.join("")
}

// Node 0's list goes in n0.csv, and so on.
fn write_lists(files: [List<Row>]) {
  for node, rows in files { write_file("n{node}.csv", file_of(rows)) }
}

fn list_at(rows: [Row], at: Duration) -> Prices {
  var prices = Prices()
  for row in rows.filter(row => row.as_of <= at).sorted_by(row => row.as_of) {
    _ = prices.swap_remove(row.destination)
    if row.cents is some(cents) { prices[row.destination] = cents }
  }

  prices
}

// Reads the time of each node's version from a report, or none where it calls the node silent.
fn printed_versions(lines: [Str]) -> List<Duration?> {
  line = lines.first_where(each => each.starts_with("Prices: ")) else panic("no versions")
  line.split(',').map(part => part.cut_text(" as of ").1
    .map(at => { time.parse_duration(at) else panic("a version is a time") }))
}

// What the command was asked. `parts` has every part, in the order of the table's columns.
data Query { files: List<List<Row>>, parts: List<Part>, voucher: Voucher? = none, top: Int }

// Checks all that one search's report says of prices against the files' rows, and returns the trips
// that it gives a total for.
fn check_report(printed: Str, query: Query, start: Duration) -> List<(i128, Text)> {
  lines = printed.lines()
  versions = printed_versions(lines)
  for node, version in versions {
    // No row had replaced this version when the search started.
    if version is some(at) {
      expect not query.files[node].any(row => at < row.as_of <= start)
    }
  }

  lists =
    List.filled_by(versions.size, node => list_at(query.files[node], versions[node] else start))
  var shown = List<(i128, Text)>(), settled = List<(i128, Text)>()
  for line in lines.filter(each => each[0].is_digit()) {
    trip = check_table_row(line, query, lists, versions) else continue
    shown.push(trip)
    if line.cut(' ').0.ends_with(".") { settled.push(trip) }
  }

  expected = plain_trips(lists, query.parts, query.top, query.voucher)
  expect lines[0].starts_with("Search at {start}: ")
  expect shown.is_sorted() and shown[..settled.size] == settled
  expect settled == expected.first_items(settled.size)
  if lines[0].contains(": certain") { expect settled == expected }
  shown
}

// Checks each cell of one place, and returns its total and destination, unless the total is
// unknown.
fn check_table_row(
  line: Str,
  query: Query,
  lists: [Prices],
  versions: [Duration?],
) -> (i128, Text)? {
  var cells = line.words().list().reversed()
  (some(place), some(destination)) = (cells.pop(), cells.pop()) else panic("a row is too short")
  var total: Int? = 0, mark = ""
  for part in query.parts {
    cell = cells.pop() else panic("a row lacks a price")
    if cell == "unknown" {
      total = none
      continue
    }

    named = if part.name is none {
      some(part.sellers[0])
    } else {
      cells.pop()?.trim_prefix("n").to_int()
    }

    seller = named else panic("a price lacks a seller")
    price = lists[seller][destination]
    expect part.sellers.has(seller) and versions[seller] is not none
    total = total.map(spend => spend + price)
    if part.sellers.size > 1 and cell == "<={amount(price)}" {
      mark = "<="
    } else {
      expect cell == amount(price) and part.sellers.all(node => versions[node] is not none)
      expect plain_offer(lists, part, destination) == (price, Size(seller))
    }
  }

  if query.voucher is some(given) and total is some(spend) and spend >= given.minimum {
    expect cells.pop() == "-{amount(given.off)}"
    total = spend - given.off
  }

  expect cells == [total.map(cents => "{mark}{amount(cents)}") else "unknown"]
  if total is none or mark != "" { expect place.ends_with("?") }
  (try total, destination)
}

const starts = [0ms, 50ms, 120ms]
const three_searches = "--at 0ms --at 50ms --at 120ms"
const faulty_network = "--loss 20 --repeat 30 --max-delay 80ms --retry 60ms"

test "from files to output, each price shown is the one listed at the version that's named" (
  top: FewPlaces,
  seed: Int,
) with scenarios {
  var rng = random.new(seed)
  query = Query { files: List.filled_by(3, _ => random_rows(edit rng)), parts: apart(3), top }
  on_empty_disk(() => {
    write_lists(query.files)
    searches = "n0.csv n1.csv n2.csv --top {top} {three_searches} --seed={seed}"
    for limit in ["--deadline 1h", "--deadline 200ms", "--silent n1"] {
      result = run_command("{searches} {faulty_network} {limit}")
      reports = result.stdout.split_text("\n\n").list()
      expect reports.size == starts.size
      for index, printed in reports { _ = check_report(printed, query, starts[index]) }

      if limit == "--deadline 1h" { expect result.exit_code == 0 }
      if limit == "--silent n1" { expect reports.all(printed => printed.contains("n1 silent")) }
    }
  })
}

fn check_runs_with_rivals(voucher: Voucher?, top: Int, seed: Int) {
  var rng = random.new(seed)
  files = List.filled_by(5, _ => random_rows(edit rng))
  parts = [Part { name: "flights", sellers: [2, 4, 0] }, Part { name: "rooms", sellers: [3, 1] }]
  on_empty_disk(() => {
    write_lists(files)
    nodes = "n0.csv n1.csv n2.csv n3.csv n4.csv --part rooms=n3,n1 --part flights=n2,n4,n0"
    searches = "--top {top} {three_searches} --seed={seed}"
    offer = voucher.map(given => "--voucher {amount(given.off)}@{amount(given.minimum)}") else ""
    for limit in ["--deadline 1h", "--deadline 200ms", "--deadline 1h --silent n4"] {
      result = run_command("{nodes} {searches} {faulty_network} {offer} {limit}")
      reports = result.stdout.split_text("\n\n").list()
      expect reports.size == starts.size
      if limit == "--deadline 1h" { expect result.exit_code == 0 }
      for index, printed in reports {
        shown = check_report(printed, Query { files, parts, voucher, top }, starts[index])
        if not limit.contains("--silent") { continue }
        versions = printed_versions(printed.lines())
        heard = List.filled_by(
          5,
          node => versions[node].map(at => list_at(files[node], at)) else Prices(),
        )
        expect shown == plain_trips(heard, parts, top, voucher)
      }
    }
  })
}

test "from files to output, each offer shown is its seller's, and the cheapest unless it's marked" (
  top: FewPlaces,
  seed: Int,
) with scenarios {
  check_runs_with_rivals(none, top, seed)
}

type PriceSteps = Int where 1 <= it <= 6

test "from files to output, the voucher comes off just the trips whose offers earn it" (
  amounts: (PriceSteps, PriceSteps),
  top: FewPlaces,
  seed: Int,
) with scenarios {
  // Every price is a multiple of 55 cents, so some trips cost just the minimum spend.
  (a, b) = (amounts.0 * 55, amounts.1 * 55)
  check_runs_with_rivals(Voucher { off: min(a, b), minimum: max(a, b) }, top, seed)
}

// Six names, each in composed form and then in other spellings. Some differ only by an accent or by
// case, and some have two accents, which may come in either order.
const spellings: List<List<Text>> = [
  ["Krak\u{f3}w", "Krako\u{301}w", "Krako\u{341}w"],
  ["Krakow"],
  ["\u{c5}re", "A\u{30a}re", "\u{212b}re"],
  ["\u{e5}re", "a\u{30a}re"],
  ["Vi\u{1ec7}t", "Vie\u{323}\u{302}t", "Vie\u{302}\u{323}t", "Vi\u{ea}\u{323}t"],
  ["\u{c81c}\u{c8fc}", "\u{110c}\u{1166}\u{110c}\u{116e}", "\u{c81c}\u{110c}\u{116e}"],
]

// Gives each row of `random_rows` one of those names, in the spelling that `choose` picks.
fn renamed(rows: [Row], choose: fn([Text]) -> Text) -> List<Row> {
  rows.map(row => {
    place = row.destination.trim_prefix("d").to_int() else panic("a place has a number")
    Row { ..row, destination: choose(spellings[place]) }
  })
}

test "however each row spells its accents, the same is printed, and it's true of the lists" (
  top: FewPlaces,
  seed: Int,
) with scenarios {
  var rng = random.new(seed)
  files = List.filled_by(3, _ => random_rows(edit rng))
  composed = files.map(rows => renamed(rows, names => names[0]))
  mixed = files.map(rows => renamed(rows, names => names[rng.below(names.size)]))
  on_empty_disk(() => {
    command = "n0.csv n1.csv n2.csv --top {top} --at 0ms --at 120ms --loss 20 --seed={seed}"
    write_lists(composed)
    result = run_command(command)
    reports = result.stdout.split_text("\n\n").list()
    for index, start in [0ms, 120ms] {
      _ = check_report(reports[index], Query { files: composed, parts: apart(3), top }, start)
    }

    write_lists(mixed)
    expect run_command(command) == result
  })
}
