// This file has the helpers for running whole searches, and the tests of which version a search
// reads, some of which look inside the simulation. simulation_tests/ has the rest, by subject.
import random
import ./feed { Change }
import ./report { report }
import ./samples { FewPlaces, SmallWorld, list_of, plain_ranking, small_lists, totals }

pub fn sources(lists: [Prices]) -> List<Source> {
  lists.map(prices => Source { feed: Feed(prices) })
}

pub fn setup(top: Int, conditions: Conditions = Conditions {}, deadline: Duration = 1h) -> Setup {
  Setup { starts: [0s], terms: Terms { top, deadline, retry: 50ms }, conditions }
}

pub fn expect_exact(run: Run, lists: [Prices]) {
  expect run.outcome().ranking.is_certain
  expect totals(run.outcome().ranking.settled)
    == plain_ranking(lists, run.search.terms.top, run.search.terms.voucher)
}

pub fn long_lists(price: fn(Int, Int) -> Int) -> List<Prices> {
  List.filled_by(3, node => {
    var prices = Prices()
    for place in 0..5000 { prices["d{place}"] = price(node, place) }
    prices
  })
}

pub type Millis = Int where 0 <= it <= 600

pub type Survivable = Int where 0 <= it <= 30

test "events at the same time keep the order in which they were scheduled" {
  first = Scheduled { at: 1s, order: 0, event: :wake(0) }
  expect is_earlier(first, Scheduled { ..first, order: 1 })
  expect is_earlier(Scheduled { ..first, at: 0s, order: 1 }, first)
}

// Each node goes through these lists in turn, one for each period, and then keeps the last.
fn changing_sources(worlds: [List<Prices>], period: Duration) -> List<Source> {
  List.filled_by(worlds.size, node => {
    var changes = List<Change>()
    for turn in 1..worlds[node].size {
      for place in 0..6 {
        destination = "d{place}"
        changes.push(Change {
          at: period * turn,
          destination,
          price: worlds[node][turn].get(destination),
        })
      }
    }

    Source { feed: Feed(worlds[node][0], changes) }
  })
}

test "a node answers with the prices that it has when the first request arrives" {
  // That's 10ms after the search starts.
  for (at, cents) in [(10ms, 2), (11ms, 1)] {
    feed = Feed(list_of("Baku 1"), [Change { at, destination: "Baku", price: 2 }])
    expect_exact(simulate_searches([Source { feed }], setup(1))[0], [list_of("Baku {cents}")])
  }
}

type Period = Int where 1 <= it <= 200

test "overlapping searches each add up one version of each list, while the prices change" (
  histories: [SmallWorld; 3],
  period: Period,
  starts: [Millis; 3],
  top: FewPlaces,
  seed: Int,
) {
  worlds = histories.map(small_lists)
  conditions = Conditions { loss: 20, repeat: 30, min_delay: 0s, max_delay: 120ms, seed }
  overlapping = Setup { ..setup(top, conditions), starts: starts.map(start => start * 1ms) }
  for run in simulate_searches(changing_sources(worlds, period * 1ms), overlapping) {
    var lists = List<Prices>()
    for node, read in run.outcome().versions {
      // If another list is enough to show that there are no trips, a node may not be waited for.
      turn = if read is some(version) { version / (period * 1ms) } else { worlds[node].size - 1 }

      // No search uses prices that were replaced before it started.
      expect turn >= min(run.search.started / (period * 1ms), worlds[node].size - 1)
      lists.push(worlds[node][turn])
    }

    expect_exact(run, lists)
  }
}

// The lists are long beside their changes, so a node usually updates one in place of replacing it.
test "searches each add up one version of each list, while a few prices change at a time" (
  deadline: Millis,
  top: FewPlaces,
  seed: Int,
) {
  var rng = random.new(seed), versions = List<List<Prices>>(), nodes = List<Source>()
  for _ in 0..2 {
    var lists: List<Prices> = [Prices()], changes = List<Change>()
    for place in 0..20 { lists[0]["d{place}"] = rng.below(9) }
    for turn in 1..40 {
      var prices = lists[turn - 1]
      destination = "d{rng.below(24)}"
      _ = prices.swap_remove(destination)
      if rng.below(4) > 0 { prices[destination] = rng.below(9) }
      changes.push(Change { at: turn * 30ms, destination, price: prices.get(destination) })
      lists.push(prices)
    }

    nodes.push(Source { feed: Feed(lists[0], changes) })
    versions.push(lists)
  }

  // With a short deadline, some versions are let go before the next is read, and others aren't.
  conditions = Conditions { loss: 10, repeat: 30, min_delay: 0s, max_delay: 10ms, seed }
  starts: List<Elapsed> = List.filled_by(8, _ => rng.below(1200) * 1ms)
  for run in simulate_searches(nodes, Setup { ..setup(top, conditions, deadline * 1ms), starts }) {
    read = List.filled_by(2, node => versions[node][(run.outcome().versions[node] else 0s) / 30ms])
    ranking = run.outcome().ranking
    expect totals(ranking.settled)
      == plain_ranking(read, if ranking.is_certain { top } else { ranking.settled.size })
  }
}

test "a search keeps its version, though a price changes between any two of its requests" {
  hotels = list_of("a 90, b 80, c 70, d 10, e 5")
  flights = list_of("a 1, b 2, c 3, d 40, e 90")

  // A price that's far too high to matter changes between any two requests.
  changes = List.filled_by(50, turn => Change {
    at: (turn + 1) * 20ms,
    destination: "e",
    price: 100 + turn,
  })

  nodes = [Source { feed: Feed(flights, changes) }, Source { feed: Feed(hotels) }]
  run = simulate_searches(nodes, setup(1))[0]
  expect_exact(run, [flights, hotels])
  expect run.outcome().versions[0] == 0s
}

type BriefDelay = Int where 1 <= it <= 100

test "a lone search is exact for the versions that it first reached, however fast prices change" (
  histories: [SmallWorld; 3],
  top: FewPlaces,
  delay: BriefDelay,
  seed: Int,
) {
  // The lists change twice in the time that a message may take, and go on until long after the end.
  period = delay * 1ms / 2
  worlds = histories.map(small_lists).map(lists => List.filled_by(60, at => lists[at % lists.size]))
  conditions = Conditions { repeat: 30, min_delay: 0s, max_delay: delay * 1ms, seed }
  run = simulate_searches(changing_sources(worlds, period), setup(top, conditions))[0]
  versions = run.outcome().versions.map(version => version else 0s)
  expect_exact(run, List.filled_by(3, node => worlds[node][versions[node] / period]))

  // Nothing is lost, so the first request reaches each node within one delay.
  expect versions.all(version => version <= conditions.max_delay)
}

// The lists change every period, over and over, until after any of these tests' deadlines.
fn restless_worlds(histories: [SmallWorld], period: Duration) -> List<List<Prices>> {
  histories
    .map(small_lists)
    .map(lists => List.filled_by(1500ms / period, turn => lists[turn % lists.size]))
}

type ShortPeriod = Int where 10 <= it <= 60
type ShortDelay = Int where 0 <= it <= 60
type Starts = List<Millis> where 1 <= it.size <= 8

// Several searches while the prices keep changing. Its times are in milliseconds.
data Rush {
  histories: [SmallWorld; 3],
  period: ShortPeriod,
  starts: Starts,
  top: FewPlaces,
  deadline: Millis,
  retry: ShortPeriod,
  delay: ShortDelay,
}

fn Rush.worlds(self) -> List<List<Prices>> { restless_worlds(@histories, @period * 1ms) }

fn Rush.sources(self) -> List<Source> { changing_sources(@worlds(), @period * 1ms) }

fn Rush.setup(self, conditions: Conditions) -> Setup {
  Setup {
    starts: @starts.map(start => start / 4 * 1ms),
    terms: Terms { top: @top, deadline: @deadline * 1ms, retry: @retry * 1ms },
    conditions,
  }
}

fn Rush.faulty_setup(self, seed: Int) -> Setup {
  @setup(Conditions { loss: 30, repeat: 30, min_delay: 0s, max_delay: @delay * 2ms, seed })
}

test "with a fixed delay and no faults, a search prints what it would alone" (
  rush: Rush,
  has_silent_node: Bool,
) {
  var nodes = rush.sources()
  nodes[0].is_silent = has_silent_node
  together = rush.setup(Conditions { min_delay: rush.delay * 1ms, max_delay: rush.delay * 1ms })
  for run in simulate_searches(nodes, together) {
    alone = simulate_searches(nodes, Setup { ..together, starts: [run.search.started] })[0]
    expect report(run, ["a", "b", "c"]) == report(alone, ["a", "b", "c"])
  }
}

test "a search is as quick and as certain as if the prices that it reads never changed" (
  rush: Rush,
  seed: Int,
) {
  lone = Setup { ..rush.faulty_setup(seed), starts: [rush.starts[0] * 1ms] }
  run = simulate_searches(rush.sources(), lone)[0]
  worlds = rush.worlds()
  read = List.filled_by(3, node => {
    worlds[node][(run.outcome().versions[node] else 0s) / (rush.period * 1ms)]
  })

  // The lists that never change have only their opening versions.
  opening = run.outcome().versions.map(version => version.map(_ => 0s))
  expect simulate_searches(sources(read), lone)[0].outcome()
    == Outcome { ..run.outcome(), versions: opening }
}

test "whatever is lost or repeated, a search is sent only the version that it first reached" (
  rush: Rush,
  seed: Int,
) {
  plan = rush.faulty_setup(seed)
  period = rush.period * 1ms
  var reached = Map<(Size, Size), Version>()
  var world = World(rush.sources(), plan)
  world.run((event, before) => {
    if event is :request(request) {
      _ = reached.get_or_insert((request.id.search, request.id.node), before.now / period * period)
    }

    if event is :reply(reply) and before.now <= plan.starts[reply.id.search] + plan.terms.deadline {
      expect reply.version == reached[(reply.id.search, reply.id.node)]
    }
  })

  for id, run in world.runs {
    for node, version in run.outcome().versions {
      expect version is none or version == reached[(id, node)]
    }
  }
}

test "a node holds a version for a search only until its deadline, though it hears no more" (
  rush: Rush,
  seed: Int,
) {
  plan = rush.faulty_setup(seed)
  var world = World(rush.sources(), plan)
  world.run((_, before) => {
    for host in before.hosts {
      for id, _ in host.node.holds {
        expect before.now <= plan.starts[id] + plan.terms.deadline + 1us
      }
    }
  })

  expect world.hosts.all(host => host.node.holds.is_empty())
}

test "a request that arrives after the deadline is answered from the latest prices" {
  // The first request arrives at 10ms. Retries arrive at 18ms and 26ms, when there's a second
  // entry.
  nodes = [
    Source { feed: Feed(list_of("Baku 1"), [Change { at: 11ms, destination: "Oslo", price: 2 }]) },
  ]
  for (deadline, entries) in [(18ms, 1 + 1 + 2), (18ms - 1us, 1 + 2 + 2), (15ms, 1 + 2)] {
    hurried = Setup { ..setup(2), terms: Terms { top: 2, deadline, retry: 8ms } }
    expect simulate_searches(nodes, hurried)[0].traffic.entries == entries
  }
}
