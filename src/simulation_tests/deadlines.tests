// That a search ends on time, and is certain if it can be, whatever the network does.
import ../feed { Feed }
import ../network { Conditions, Percent }
import ../samples { FewPlaces, SmallWorld, list_of, plain_ranking, small_lists, totals }
import ../search { Terms }
import ../simulation {
  Millis, Setup, Source, Survivable, Traffic, expect_exact, setup, simulate_searches, sources,
}

test "given time, a search is certain despite late, repeated and lost messages" (
  world: SmallWorld,
  top: FewPlaces,
  loss: Survivable,
  repeat: Percent,
  delay: Millis,
  seed: Int,
) {
  lists = small_lists(world)
  conditions = Conditions { loss, repeat, min_delay: 0s, max_delay: delay * 1ms, seed }
  expect_exact(simulate_searches(sources(lists), setup(top, conditions))[0], lists)
}

test "whatever the network does, a search ends on time, and shows no wrong total" (
  world: SmallWorld,
  top: FewPlaces,
  loss: Percent,
  deadline: Millis,
  seed: Int,
) {
  lists = small_lists(world)
  conditions = Conditions { loss, repeat: 30, min_delay: 0s, max_delay: 90ms, seed }
  outcome = simulate_searches(sources(lists), setup(top, conditions, deadline * 1ms))[0].outcome()
  expect outcome.took <= deadline * 1ms

  everything = plain_ranking(lists, 6)
  expect totals(outcome.ranking.settled) == everything.first_items(outcome.ranking.settled.size)
  for trip in outcome.ranking.provisional {
    if trip.is_priced { expect everything.has((trip.least, trip.destination)) }
  }
}

test "a search is certain even if every reply comes long after its retry" (
  world: SmallWorld,
  top: FewPlaces,
) {
  lists = small_lists(world)
  slow = Conditions { min_delay: 1s, max_delay: 1s }
  run = simulate_searches(sources(lists), setup(top, slow))[0]
  expect_exact(run, lists)

  // Its retries cost it no round trips.
  prompt = simulate_searches(sources(lists), setup(top))[0]
  expect run.outcome().took / 2s == prompt.outcome().took / 20ms
}

test "a list that's empty makes it certain that there's no trip, even with a silent node" {
  nodes = [
    Source { feed: Feed(list_of("")) },
    Source { feed: Feed(list_of("Baku 1")), is_silent: true },
  ]
  outcome = simulate_searches(nodes, setup(1))[0].outcome()
  expect outcome.ranking.is_certain and outcome.ranking.settled.is_empty()
}

test "a deadline that leaves just enough time changes nothing" (
  world: SmallWorld,
  top: FewPlaces,
  seed: Int,
) {
  nodes = sources(small_lists(world))
  conditions = Conditions { loss: 20, repeat: 30, min_delay: 0s, max_delay: 90ms, seed }
  unhurried = simulate_searches(nodes, setup(top, conditions))[0].outcome()
  just_enough = setup(top, conditions, unhurried.took + 1us)
  expect unhurried.ranking.is_certain
  expect simulate_searches(nodes, just_enough)[0].outcome() == unhurried
}

test "replies that arrive just at the deadline count, whatever the retry" {
  lists = List.filled(each(1, 2), list_of("Baku 1"))
  terms = Terms { top: 1, deadline: 20ms, retry: each(15ms, 150ms) }
  expect_exact(simulate_searches(sources(lists), Setup { ..setup(1), terms })[0], lists)
}

test "replies that arrive just as a retry is due aren't asked for again" {
  lists = List.filled(2, list_of("Baku 1"))
  just_in_time = Conditions { min_delay: 25ms, max_delay: 25ms }
  expect simulate_searches(sources(lists), setup(1, just_in_time))[0].traffic
    == Traffic { entries: 2, messages: 4 }
}

type FewMillis = Int where 1 <= it <= 7

test "a deadline or a retry that leaves no time to spare changes nothing" (
  world: SmallWorld,
  top: FewPlaces,
  spread: FewMillis,
  seed: Int,
) {
  nodes = sources(small_lists(world))
  conditions = Conditions { min_delay: 1ms, max_delay: spread * 1ms, seed }
  patient = Terms { top, deadline: 1h, retry: 1h }
  unhurried = simulate_searches(nodes, Setup { starts: [0s], terms: patient, conditions })[0]
  terms = each(
    Terms { ..patient, deadline: unhurried.outcome().took },
    Terms { ..patient, retry: conditions.max_delay * 2 },
  )

  hurried = simulate_searches(nodes, Setup { starts: [0s], terms, conditions })[0]
  expect hurried.outcome() == unhurried.outcome() and hurried.traffic == unhurried.traffic
}
