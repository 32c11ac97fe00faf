// How the traffic is counted, and how little a search fetches and keeps.
import random
import ../feed { Change, Feed }
import ../network { Conditions, Network }
import ../price_list { Prices }
import ../samples { list_of, plain_ranking }
import ../simulation {
  Run, Setup, Source, Traffic, expect_exact, long_lists, setup, simulate_searches, sources,
}

test "the traffic of a small search can be counted by hand" {
  lists: List<Prices> = [
    list_of("Baku 100, Oslo 110, Rome 900"),
    list_of("Oslo 10, Baku 50, Rome 900"),
  ]

  // Each node sends its cheapest, and is then asked about the other's.
  run = simulate_searches(sources(lists), setup(1))[0]
  expect_exact(run, lists)
  expect run.traffic == Traffic { entries: 4, lookups: 2, messages: 8 }
  expect run.listed == 6 and run.outcome().took == 40ms
}

// One node is asked once for its two entries, and each message takes 10ms.
fn ask_once(conditions: Conditions, deadline: Duration = 30ms) -> Run {
  simulate_searches(sources([list_of("Baku 1, Oslo 2")]), setup(2, conditions, deadline))[0]
}

test "a reply's entries count even if it's lost" {
  conditions = Conditions { loss: 50, seed: each(0..20) }
  var twin = Network(conditions)
  is_asked = not twin.delays().is_empty()
  is_answered = is_asked and not twin.delays().is_empty()

  run = ask_once(conditions)
  expect run.outcome().ranking.is_certain == is_answered
  if is_answered {
    expect run.traffic == Traffic { entries: 2, messages: 2 }
  } else if is_asked {
    expect run.outcome().versions[0] is none and run.traffic == Traffic { entries: 2, messages: 2 }
  } else {
    expect run.traffic == Traffic { entries: 0, messages: 1 }
  }
}

test "a reply's entries count even if it's sent or arrives after the deadline" {
  run = ask_once(Conditions {}, each(5ms, 15ms))
  expect run.outcome().versions[0] is none and run.traffic == Traffic { entries: 2, messages: 2 }
}

test "each reply that a node sends counts, and the network's own copies don't" {
  // The request arrives twice, so the node answers twice, and four replies arrive.
  expect ask_once(Conditions { repeat: 100 }).traffic == Traffic { entries: 4, messages: 3 }
}

test "a lookup counts each time that it's sent" {
  lists: List<Prices> = [list_of("Baku 100, Oslo 110"), list_of("Oslo 10, Baku 50")]

  // A round trip takes 60ms and a retry comes after 50ms, so everything is asked twice.
  slow = Conditions { min_delay: 30ms, max_delay: 30ms }
  expect simulate_searches(sources(lists), setup(1, slow))[0].traffic
    == Traffic { entries: 8, lookups: 4, messages: 16 }
}

test "overlapping searches each count their own traffic" {
  lists: List<Prices> = [list_of("Baku 100, Oslo 110"), list_of("Oslo 10, Baku 50")]
  runs = simulate_searches(sources(lists), Setup { ..setup(1), starts: [5ms, 0s, 5ms] })
  expect runs.map(run => run.search.started) == [5ms, 0s, 5ms]
  expect runs.all(run => run.traffic == Traffic { entries: 4, lookups: 2, messages: 8 })
}

test "the entries that were listed are counted when each search starts" {
  feed = Feed(list_of("Baku 1"), [Change { at: 5ms, destination: "Oslo", price: 2 }])
  runs = simulate_searches([Source { feed }], Setup { ..setup(1), starts: [0s, 5ms] })
  expect runs.map(run => run.listed) == [1, 2]
}

// Returns how many of the 15,000 entries traveled for a certain top ten.
fn entries_for(lists: [Prices]) -> Int {
  run = simulate_searches(sources(lists), setup(10))[0]
  expect_exact(run, lists)
  run.traffic.entries
}

test "only a small part of long lists travels" {
  var rng = random.new(1)
  expect entries_for(long_lists((_, place) => place)) == 30
  expect entries_for(long_lists((_, _) => 500)) == 30
  expect entries_for(long_lists((_, place) => place * 10 + rng.below(2000))) < 500
}

// With unrelated prices, the thresholds only add up to the tenth total once each list has been read
// to about a third of it. A page doubles what was sent, so the search may go up to twice as far.
test "unrelated lists are read little further than they have to be" {
  var rng = random.new(each(1..=4))
  lists = long_lists((_, _) => rng.below(100_000))
  (tenth, _) = plain_ranking(lists, 10)[9]
  needed = lists.sum(prices => prices.count((_, price) => price <= tenth / 3))
  expect entries_for(lists) < needed * 2
}

test "pages grow, so that long lists take few round trips" {
  opposed = long_lists((node, place) => if node == 0 { place * 2 } else { 5000 - place })

  // Nine doublings take a page of ten past 5,000 entries. Each takes a round of lookups too.
  expect simulate_searches(sources(opposed), setup(10))[0].outcome().took <= 2 * 10 * 20ms
}

test "a search is exact when the cheapest flights have the dearest hotels" {
  _ = entries_for(long_lists((node, place) => if node == 0 { place * 2 } else { 5000 - place }))
}

test "a silent node doesn't make the others send their whole lists" {
  var rng = random.new(1)
  var nodes = sources(long_lists((_, _) => rng.below(100_000)))
  nodes[1].is_silent = true
  run = simulate_searches(nodes, setup(10))[0]
  expect run.outcome().took == 1h and not run.outcome().ranking.is_certain
  expect run.traffic.entries <= 40 and run.traffic.messages < 100
}

// How many prices and bounds a search that has ended still has.
fn entries_kept(run: Run) -> Int { run.outcome().biddings.values().sum(known => known.size) }

test "searches that have ended don't keep what they fetched" {
  var rng = random.new(1)
  nodes = sources(long_lists((_, _) => rng.below(100_000)))
  for run in simulate_searches(nodes, Setup { ..setup(10), starts: [1m, 2m, 3m] }) {
    expect run.traffic.entries > 1000 and entries_kept(run) <= 10 * nodes.size
  }
}
