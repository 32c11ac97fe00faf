import ./samples {
  Market, SmallVoucher, SmallWorld, apart, list_of, market_lists, market_parts, plain_ranking,
  plain_trips, small_lists, small_voucher, totals, view_of,
}

fn flights(count: Size) -> View {
  view_of(list_of("Baku 100, Oslo 110, Lima 150, Rome 300"), count)
}

fn hotels(count: Size) -> View {
  view_of(list_of("Baku 10, Lima 20, Rome 30, Oslo 90"), count)
}

test "a ranking can be certain before the lists are read" {
  ranking = rank([flights(1), hotels(1)], apart(2), none, 1)
  expect ranking.is_certain and totals(ranking.settled) == [(110, "Baku")]
}

test "a place isn't settled while an unpriced trip might take it" {
  ranking = rank([flights(3), hotels(2)], apart(2), none, 3)
  expect not ranking.is_certain and totals(ranking.settled) == [(110, "Baku")]

  // Oslo's bound is lower than Lima's total, but only Lima's is known.
  expect totals(ranking.provisional) == [(170, "Lima"), (140, "Oslo")]
}

test "a known total isn't crowded out of the guesses by an unknown one" {
  expect totals(rank([flights(3), hotels(2)], apart(2), none, 2).provisional) == [(170, "Lima")]
}

test "unknown totals are guessed in the order of their bounds, and not of their names" {
  ranking = rank([flights(4), View()], apart(2), none, 3)
  expect ranking.provisional.map(trip => trip.destination) == ["Baku", "Oslo", "Lima"]
}

test "a run of equal prices needn't be read to its end" {
  flat = view_of(list_of("a 5, b 5, c 5, d 5"), 2)
  expect rank([flat, flat], apart(2), none, 2).is_certain
  expect not rank([flat, flat], apart(2), none, 3).is_certain
}

test "a short ranking is certain once a list has ended" {
  ranking = rank([view_of(list_of("Baku 1"), 1), hotels(1)], apart(2), none, 10)
  expect ranking.is_certain and totals(ranking.settled) == [(11, "Baku")]
}

test "a silent node leaves every place open" {
  ranking = rank([flights(4), View()], apart(2), none, 2)
  expect not ranking.is_certain and ranking.settled.is_empty()
  expect ranking.provisional.map(trip => trip.is_priced) == [false, false]
}

type Few = Int where 0 <= it <= 6

test "however far each list was read, what's settled is right" (
  world: SmallWorld,
  depths: [Few; 3],
  top: Few,
) {
  lists = small_lists(world)
  ranking = rank(
    List.filled_by(lists.size, node => view_of(lists[node], depths[node])),
    apart(lists.size),
    none,
    top,
  )
  expected = plain_ranking(lists, top)
  expect totals(ranking.settled) == expected.first_items(ranking.settled.size)
  if ranking.is_certain { expect totals(ranking.settled) == expected }
  expect rank(
    lists.map(prices => view_of(prices, prices.size)),
    apart(lists.size),
    none,
    top,
  ).is_certain
}

test "guesses with an offer for every part come first, marked or not, by total and then by name" {
  views: List<View> = [
    view_of(list_of("Oslo 10, Rome 30, Baku 40"), 3),
    view_of(list_of("Lima 5, Nuuk 20, Oslo 90"), 1),
    view_of(list_of("Nuuk 1, Baku 10, Rome 19, Oslo 40, Lima 46"), 5),
  ]

  // Only Oslo's and Lima's flights are sure, and Nuuk's hasn't been heard.
  ranking = rank(views, [Part { sellers: [0, 1] }, Part { sellers: [2] }], none, 5)
  expect ranking.settled.is_empty()
  expect ranking.provisional.map(
    trip => "{trip.destination} {trip.offered else 0} {trip.is_priced}"
  ) == ["Rome 49 false", "Baku 50 false", "Oslo 50 true", "Lima 51 true", "Nuuk 0 false"]
}

test "a place isn't settled until its seller is sure, even if its total is" {
  views: List<View> = [view_of(list_of("Oslo 10, Baku 10"), 0), view_of(list_of("Baku 10"), 1)]
  hotel = view_of(list_of("Baku 1"), 1)
  for first in 0..2 {
    parts = [Part { sellers: [first, 1 - first] }, Part { sellers: [2] }]
    expect rank(views + [hotel], parts, none, 1).is_certain == (first == 1)
  }
}

test "a place isn't settled while a dearer trip might take it by the voucher" {
  voucher = Voucher { off: 100, minimum: 200 }
  expect not rank([flights(1), hotels(1)], apart(2), voucher, 1).is_certain

  ranking = rank([flights(4), hotels(4)], apart(2), voucher, 3)
  expect totals(ranking.settled) == [(100, "Oslo"), (110, "Baku"), (170, "Lima")]
}

test "with a voucher, however far each seller's list was read, what's settled is right" (
  market: Market,
  amounts: SmallVoucher,
  depths: [Few; 6],
  top: Few,
) {
  (lists, parts, voucher) = (market_lists(market), market_parts(market), small_voucher(amounts))
  views = List.filled_by(lists.size, node => view_of(lists[node], depths[node]))
  ranking = rank(views, parts, voucher, top)
  expected = plain_trips(lists, parts, top, voucher)
  expect totals(ranking.settled) == expected.first_items(ranking.settled.size)
  if ranking.is_certain { expect totals(ranking.settled) == expected }
  expect rank(lists.map(prices => view_of(prices, prices.size)), parts, voucher, top).is_certain
}
