// Runs the nodes and the searches against each other, over a simulated network and clock.
part proofs/alarms, proofs/freshness, proofs/versions

import ./feed { Feed, History }
import ./messages { Reply, Request, RequestId, Version }
import ./network { Conditions, Elapsed, Network }
import ./node { Edition, Node }
import ./outcome { Outcome }
import ./price_list { Prices, is_updated }
import ./search { Search, Terms, are_lists_at, is_honest }

// A silent source's node never answers.
pub data Source { feed: Feed, is_silent: Bool = false }

// There's a search for each of `starts`, and they may overlap.
pub data Setup { starts: List<Elapsed>, terms: Terms, conditions: Conditions }

// What was sent for one search, including what was lost, sent again or came too late.
pub data Traffic { entries: Size = 0, lookups: Size = 0, messages: Size = 0 }

// `listed` is how many entries the lists had when the search started.
pub data Run { search: Search, traffic: Traffic = Traffic {}, listed: Size = 0 }

pub fn Run.outcome(self) -> Outcome {
  :ended(outcome) = @search.stage else panic("a run lasts until its search ends")
  outcome
}

// `expire` is a node's own timer for the hold that this request began. It isn't a message.
type Event = start(Size) | wake(Size) | request(Request) | reply(Reply) | expire(RequestId)

// Events at the same time happen in the order in which they were scheduled, except that searches
// are woken last. So a reply that arrives just as a deadline or a retry is due is in time.
type Scheduled { at: Duration, order: Size, event: Event }

fn is_earlier(a: Scheduled, b: Scheduled) -> Bool {
  (a.at, a.event is :wake(_), a.order) < (b.at, b.event is :wake(_), b.order)
}

// Each edition that the node serves is the source's complete list at that version's time.
type Host { source: Source, node: Node }
  claim is_from(@node.current, @source.feed.history)
  claim @node.current.version <= @source.feed.version
  claim if @source.feed.backlog is :noted(updates) {
    is_updated(@source.feed.prices, @node.current.list.prices, updates)
  }
  claim every _, hold in @node.holds {
    is_from(hold.edition, @source.feed.history) and hold.edition.version <= @source.feed.version
  }

spec fn is_from(edition: Edition, history: History) -> Bool {
  history.lists(edition.version, edition.list.prices)
}

// A node only takes up its new prices for a search that needs them, so a version that nobody reads
// isn't sorted.
fn Host.answer(edit self, request: Request, now: Duration) -> Reply {
  claim identical(@source.feed.history, old @source.feed.history)
  claim result.id == request.id and is_honest(result, @source.feed.history)

  // A search is given the version that's held for it. If there's none, it's given the latest, which
  // is then held until its deadline. No other search's hold changes.
  claim if (old @node.holds).get(request.id.search) is some(hold) and now <= hold.until {
    result.version == hold.edition.version and identical(@node.holds, old @node.holds)
  } else {
    @source.feed.history.is_unchanged_between(result.version, now)
      and if @node.holds.get(request.id.search) is some(begun) {
        now <= request.ends_by
          and begun.until == request.ends_by
          and begun.edition.version == result.version
      } else {
        now > request.ends_by
      }
  }

  claim every other: Size {
    other == request.id.search or identical(@node.holds.get(other), (old @node.holds).get(other))
  }

  claim result.version <= @source.feed.version <= max(now, old @source.feed.version)

  // The hold's timer may be due at this same moment.
  @node.let_go_if_due(request.id.search, now)

  edit feed = @source.feed
  feed.advance(now)
  if feed.version > @node.current.version and not @node.holds.has(request.id.search) {
    @node.publish(feed.version, feed.take_revision())
  }

  @node.hold_for(request, now)
  @node.answer(request)
}

type World {
  hosts: List<Host>,
  runs: List<Run>,
  network: Network,
  now: Duration = 0s,
  queue: Heap<Scheduled> = Heap(),
  scheduled: Size = 0,
  histories: ProofOnly<List<History>>,
  starts: ProofOnly<List<Duration>>,
  deadline: ProofOnly<Duration>,
}
  claim identical(@hosts.map(host => host.source.feed.history), @histories)
  claim every run in @runs { run.search.is_true_of(@histories) }
  claim is_heap(@queue.items(), is_earlier)
  claim every queued in @queue.items() { is_truthful(queued.event, @histories) }
  claim every id, run in @runs {
    run.search.id == id and @starts.get(id) == run.search.started and run.search.started >= 0s
  }

  // Nothing runs ahead of the clock, and no search holds or is sent prices from before its start.
  claim every host in @hosts { host.source.feed.version <= @now }
  claim every run in @runs {
    has_fresh_prices(run.search, @histories, end_of(run.search) else @now)
  }

  claim every queued in @queue.items() {
    @now <= queued.at and is_timely(queued.event, queued.at, @starts, @histories)
  }

  // Until its deadline, all that a search knows or is sent is of the versions that are held for it.
  claim every run in @runs {
    run.search.terms.deadline == @deadline and reads_held_versions(run.search, @hosts, @now)
  }
  claim every queued in @queue.items() {
    keeps_to_holds(queued.event, queued.at, @hosts, @starts, @deadline)
  }
  claim every host in @hosts { has_timely_holds(host, @starts, @deadline, @now) }

spec fn is_truthful(event: Event, histories: [History]) -> Bool {
  :reply(reply) = event else return true
  reply.id.node < histories.size and is_honest(reply, histories[reply.id.node])
}

pub spec fn histories_of(sources: [Source]) -> [History] {
  sources.map(source => source.feed.history)
}

// Returns a run for each start, in the same order. Every search in them has ended.
pub fn simulate_searches(take sources: List<Source>, setup: Setup) -> List<Run> {
  require sources.all(source => source.feed.version == 0s)

  // Whatever the network does and however the prices change, each search's ranking is right for one
  // version of each source's list: the one that it names.
  claim every run in result, lists: List<Prices> {
    if run.search.stage is :ended(outcome)
        and are_lists_at(outcome.versions, histories_of(old sources), lists) {
      outcome.is_right(lists, run.search.parts, run.search.terms.voucher, run.search.terms.top)
    }
  }

  claim every run in result { run.search.is_true_of(histories_of(old sources)) }

  // Those versions hadn't been replaced when the search started, and had come in by its end.
  claim every run in result {
    end_of(run.search) is some(end) and has_fresh_prices(run.search, histories_of(old sources), end)
  }

  // Every search that was asked for is run, and ends by its deadline.
  claim result.map(run => run.search.started) == setup.starts
  claim every run in result { run.search.terms == setup.terms }
  claim every run in result {
    run.search.stage is :ended(outcome) and outcome.took <= setup.terms.deadline
  }

  var world = World(sources, setup)
  world.run((_, _) => {})
  world.runs
}

// A host for each source, and a search that's due at each start.
fn World.new(take sources: List<Source>, setup: Setup) -> World {
  proved require every source in sources { source.feed.version == 0s }

  claim identical(result.histories, histories_of(old sources)) and result.is_on_time()
  claim orders(result.runs) == setup.starts.map(start => (start, setup.terms))

  spec ordered = setup.starts.map(start => (start, setup.terms))
  spec histories = histories_of(sources)
  var hosts = List<Host>()
  for at, source in take sources {
    invariant identical(hosts.map(host => host.source.feed.history), histories[..at])

    hosts.push(Host { node: Node(copy source.feed.prices, source.feed.version), source })
  }

  var world = World {
    hosts,
    runs: [],
    network: Network(setup.conditions),
    histories: proof_only(histories),
    starts: proof_only(setup.starts),
    deadline: proof_only(setup.terms.deadline),
  }

  for id, start in setup.starts {
    invariant orders(world.runs) == ordered[..id] and world.is_on_time()
    invariant world.now == 0s and identical(world.starts, setup.starts)
    invariant world.deadline == setup.terms.deadline
    invariant identical(world.histories, histories)

    world.runs.push(Run { search: Search(id, world.hosts.size, setup.terms, start) })
    world.schedule(start, :start(id))
  }

  world
}

// Handles every event in turn, and shows each to `watch` first, for a test to check.
fn World.run(edit self, watch: fn(Event, World)) {
  proved require @is_on_time()

  claim identical(@histories, old @histories) and orders(@runs) == orders(old @runs)
  claim @is_on_time() and @queue.items().is_empty()

  while @queue.pop(is_earlier) is some(next) {
    invariant orders(@runs) == orders(old @runs) and @is_on_time()
    invariant identical(@histories, old @histories)

    @now = next.at
    watch(next.event, self)
    @handle(next.event)
  }
}

fn World.handle(edit self, event: Event) {
  proved require is_truthful(event, @histories) and is_timely(event, @now, @starts, @histories)
  proved require @is_on_time_given(event)
    and keeps_to_holds(event, @now, @hosts, @starts, @deadline)

  claim identical(@histories, old @histories) and orders(@runs) == orders(old @runs)
  claim @is_on_time() and keeps_holds(old @hosts, @hosts, @now)

  match event {
    :start(id) => {
      for edit host in @hosts { host.source.feed.advance(@now) }
      @runs[id].listed = @hosts.sum(host => host.source.feed.prices.size)
      @step(id)
    }
    :wake(id) => @step(id)
    :request(request) => @serve(request)
    :expire(id) => @hosts[id.node].node.let_go_if_due(id.search, @now)
    :reply(reply) => {
      @runs[reply.id.search].search.receive(reply)

      // If its alarm is due, the search waits for that, since more replies may arrive at this time.
      if @now < @runs[reply.id.search].search.wakes_at() { @step(reply.id.search) }
    }
  }
}

fn World.step(edit self, id: Size) {
  proved require @is_on_time_given(:wake(id)) and has_started(@starts, id, @now)

  claim identical(@histories, old @histories) and orders(@runs) == orders(old @runs)
  claim @is_on_time()

  alarm = @runs[id].search.wakes_at()
  requests = @runs[id].search.step(@now)
  spec stepped = self
  for request in take requests {
    invariant keeps_alarms(stepped.queue.items(), @queue.items())
      and identical(@histories, old @histories)
    invariant identical(searches(@runs), searches(stepped.runs))

    @runs[id].traffic.lookups += request.question.lookups.size
    @send(id, :request(request))
  }

  // An earlier alarm may still be queued, but a search ignores one that comes too soon.
  next_alarm = @runs[id].search.wakes_at()
  if next_alarm != alarm { @schedule(next_alarm, :wake(id)) }
}

fn World.serve(edit self, request: Request) {
  proved require is_timely(:request(request), @now, @starts, @histories)
  proved require keeps_to_holds(:request(request), @now, @hosts, @starts, @deadline)

  claim identical(@histories, old @histories) and identical(searches(@runs), searches(old @runs))
  claim keeps_alarms(old @queue.items(), @queue.items()) and keeps_holds(old @hosts, @hosts, @now)

  edit host = @hosts[request.id.node]
  if host.source.is_silent { return }
  was_held = host.node.holds.has(request.id.search)
  reply = host.answer(request, @now)
  if not was_held and host.node.holds.has(request.id.search) {
    @schedule(request.ends_by + 1us, :expire(request.id))
  }

  @runs[request.id.search].traffic.entries += reply.entry_count()
  @send(request.id.search, :reply(reply))
}

fn World.send(edit self, search: Size, message: Event) {
  proved require is_truthful(message, @histories) and is_timely(message, @now, @starts, @histories)
  proved require keeps_to_holds(message, @now, @hosts, @starts, @deadline)

  claim identical(@histories, old @histories) and identical(searches(@runs), searches(old @runs))
  claim keeps_alarms(old @queue.items(), @queue.items())

  @runs[search].traffic.messages += 1
  for delay in @network.delays() { @schedule(@now + delay, message) }
}

fn World.schedule(edit self, at: Duration, take event: Event) {
  proved require is_truthful(event, @histories)
  proved require at >= @now and is_timely(event, at, @starts, @histories)
  proved require keeps_to_holds(event, at, @hosts, @starts, @deadline)

  claim identical(@histories, old @histories) and identical(@runs, old @runs)
  claim keeps_alarms(old @queue.items(), @queue.items())
  claim every id: Int {
    if is_alarm_for(old event, id) { has_alarm(@queue.items(), id, at) }
  }

  @queue.push(Scheduled { at, order: @scheduled, event }, is_earlier)
  @scheduled += 1
}
