// Searches with rival sellers, with silent ones, and with a voucher.
import random
import ../bounds { Trip }
import ../feed { Feed }
import ../network { Conditions }
import ../parts { Part }
import ../price_list { Prices }
import ../samples {
  FewPlaces, Market, SmallVoucher, SmallWorld, list_of, market_lists, market_parts, plain_offer,
  plain_trips, small_lists, small_voucher, totals,
}
import ../search { Terms }
import ../simulation {
  Millis, Run, Setup, Source, Survivable, long_lists, setup, simulate_searches, sources,
}
import ../voucher { Voucher }

fn Setup.with_parts(self, named_parts: [Part]) -> Setup {
  Setup { ..self, terms: Terms { ..@terms, named_parts } }
}

fn Setup.with_voucher(self, voucher: Voucher) -> Setup {
  Setup { ..self, terms: Terms { ..@terms, voucher } }
}

// Three airlines, two hotel sites and transfers, for 5,000 destinations at unrelated prices.
fn six_lists(seed: Int) -> List<Prices> {
  var rng = random.new(seed)
  [60, 60, 60, 80, 80, 100].map(percent => {
    var prices = Prices()
    for place in 0..5000 {
      if rng.below(100) < percent { prices["d{place}"] = rng.below(30_000) }
    }

    prices
  })
}

fn six_parts(take airlines: List<Size> = [0, 1, 2]) -> List<Part> {
  [Part { sellers: airlines }, Part { sellers: [3, 4] }, Part { sellers: [5] }]
}

// The command's defaults.
fn usual_setup(seed: Int) -> Setup {
  Setup {
    starts: [0s],
    terms: Terms { top: 10, deadline: 5s, retry: 150ms, named_parts: six_parts() },
    conditions: Conditions { min_delay: 10ms, max_delay: 50ms, seed },
  }
}

// The search's best offers for these trips are the cheapest in these parts' complete lists.
fn expect_cheapest_offers(run: Run, trips: [Trip], lists: [Prices], parts: [Part]) {
  for trip in trips {
    for part in parts {
      // The search has its own order of the parts, and they include any silent sellers.
      at = run.search.parts.find_where(each => each.sellers.has(part.sellers[0]))
        else panic("each seller is in a part")
      offer = run.outcome().biddings[trip.destination][at].best else panic("a part has no offer")
      expect plain_offer(lists, part, trip.destination)
        == (offer.price, run.search.parts[at].sellers[offer.turn])
    }
  }
}

fn expect_exact_with_rivals(run: Run, lists: [Prices], parts: [Part]) {
  ranking = run.outcome().ranking
  expect ranking.is_certain
  expect totals(ranking.settled)
    == plain_trips(lists, parts, run.search.terms.top, run.search.terms.voucher)
  expect_cheapest_offers(run, ranking.settled, lists, parts)
}

// The search's guesses begin with the ranking of these parts, and none of its places is settled.
fn expect_ranking_of_others(run: Run, lists: [Prices], others: [Part]) {
  expected = plain_trips(lists, others, run.search.terms.top, run.search.terms.voucher)
  ranking = run.outcome().ranking
  offered = ranking.provisional.filter_map(
    trip => trip.offered_total(run.search.terms.voucher).map(least => Trip { ..trip, least })
  )
  expect ranking.settled.is_empty() and ranking.provisional.all(trip => not trip.is_priced)
  expect totals(offered) == expected
  expect ranking.provisional[..expected.size].all(trip => trip.offered is not none)
  expect_cheapest_offers(run, offered, lists, others)
}

test "given time, overlapping searches find each part's cheapest offer, whatever the network does" (
  market: Market,
  top: FewPlaces,
  loss: Survivable,
  delay: Millis,
  seed: Int,
) {
  (lists, parts) = (market_lists(market), market_parts(market))
  conditions = Conditions { loss, repeat: 30, min_delay: 0s, max_delay: delay * 1ms, seed }
  both = Setup { ..setup(top, conditions).with_parts(parts), starts: [0s, 30ms] }
  for run in simulate_searches(sources(lists), both) { expect_exact_with_rivals(run, lists, parts) }
}

test "naming a part that has one seller changes nothing about a search" (
  world: SmallWorld,
  top: FewPlaces,
  deadline: Millis,
  seed: Int,
) {
  nodes = sources(small_lists(world))
  plain = setup(top, Conditions { loss: 30, max_delay: 60ms, seed }, deadline * 1ms)
  named = simulate_searches(nodes, plain.with_parts([Part { name: "a", sellers: [0] }]))[0]
  unnamed = simulate_searches(nodes, plain)[0]
  expect named.outcome() == unnamed.outcome() and named.traffic == unnamed.traffic
}

test "six long lists are certain by the usual deadline, and little of them travels" {
  seed = each(1..=3)
  lists = six_lists(seed)
  run = simulate_searches(sources(lists), usual_setup(seed))[0]
  expect_exact_with_rivals(run, lists, six_parts())
  expect run.outcome().took < 2s and run.traffic.entries < run.listed / 5
}

test "given time, the guesses begin with the ranking that leaves the silent sellers out" (
  market: Market,
  amounts: SmallVoucher,
  top: FewPlaces,
  loss: Survivable,
  delay: Millis,
  seed: Int,
) {
  // Each of these parts gets one more seller, at any turn, which would have been the cheapest.
  others = market_parts(market)
  var rng = random.new(seed), nodes = sources(market_lists(market)), parts = copy others
  for index, edit part in parts {
    if index > 0 and rng.below(2) == 0 { continue }
    part.sellers.insert(rng.below(part.sellers.size + 1), nodes.size)
    nodes.push(Source { feed: Feed(list_of("d0 0, d1 0")), is_silent: true })
  }

  conditions = Conditions { loss, repeat: 30, min_delay: 0s, max_delay: delay * 1ms, seed }
  plain = setup(top, conditions).with_parts(parts)
  for asked in [plain, plain.with_voucher(small_voucher(amounts))] {
    expect_ranking_of_others(simulate_searches(nodes, asked)[0], market_lists(market), others)
  }
}

test "with one of the airlines silent, the others' ranking is reached within the same limits" {
  silent = each(0..3)
  lists = six_lists(silent)
  var nodes = sources(lists)
  nodes[silent].is_silent = true
  usual = usual_setup(silent)
  run = simulate_searches(nodes, Setup {
    ..usual,
    terms: Terms { ..usual.terms, deadline: each(2s, 1h) },
  })[0]

  airlines: List<Size> = [0, 1, 2]
  expect_ranking_of_others(run, lists, six_parts(airlines.filter(node => node != silent)))
  expect run.traffic.entries < run.listed / 5 and run.traffic.messages < 300
}

test "given time, overlapping searches rank by the totals after the voucher" (
  market: Market,
  amounts: SmallVoucher,
  top: FewPlaces,
  loss: Survivable,
  delay: Millis,
  seed: Int,
) {
  (lists, parts) = (market_lists(market), market_parts(market))
  conditions = Conditions { loss, repeat: 30, min_delay: 0s, max_delay: delay * 1ms, seed }
  asked = setup(top, conditions).with_parts(parts).with_voucher(small_voucher(amounts))
  for run in simulate_searches(sources(lists), Setup { ..asked, starts: [0s, 30ms] }) {
    expect_exact_with_rivals(run, lists, parts)
  }
}

test "with a voucher, six long lists are still certain in time, and little of them travels" {
  lists = six_lists(1)
  voucher = Voucher { off: 2000, minimum: each(2000, 6000, 8000) }
  run = simulate_searches(sources(lists), usual_setup(1).with_voucher(voucher))[0]
  expect_exact_with_rivals(run, lists, six_parts())
  expect run.outcome().took < 2s and run.traffic.entries < run.listed / 5
}

test "a voucher that no winner could earn costs no traffic" {
  nodes = sources(six_lists(1))
  plain = simulate_searches(nodes, usual_setup(1))[0]
  run = simulate_searches(nodes, usual_setup(1)
    .with_voucher(Voucher { off: 5000, minimum: 90_000 }))[0]
  expect run.outcome() == plain.outcome() and run.traffic == plain.traffic
}

// With the offered totals as the cutoff, each round would only find that ten more trips had lost
// it.
test "trips that lose the voucher to a cheaper offer are priced together, in few round trips" {
  var lists = long_lists((node, _) => if node == 1 { 99 } else { 100 })
  for place in 0..5000 { lists[1]["other{place}"] = 98 }

  parts = [Part { sellers: [0, 1] }, Part { sellers: [2] }]
  asked = setup(10).with_parts(parts).with_voucher(Voucher { off: 50, minimum: 200 })
  run = simulate_searches(sources(lists), asked)[0]
  expect_exact_with_rivals(run, lists, parts)
  expect run.outcome().took <= 2 * 11 * 20ms
}
