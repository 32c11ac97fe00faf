// Terms for the proof that a search reads no prices from before its start or after its end. A
// message never arrives before it's sent, and a node's versions only go up.
part of simulation

// The version was the node's latest at some moment between these two times.
spec fn is_fresh(version: Version?, history: History, from: Duration, to: Duration) -> Bool {
  named = version else return true
  named <= to and history.is_unchanged_between(named, from)
}

// When the search ended, or none if it's still going.
pub spec fn end_of(search: Search) -> Duration? {
  :ended(outcome) = search.stage else return none
  search.started + outcome.took
}

// Each version that the search names was the latest at some moment from its start until that time.
pub spec fn has_fresh_prices(search: Search, histories: [History], until: Duration) -> Bool {
  histories.size == search.versions().size and every node, version in search.versions() {
    is_fresh(version, histories[node], search.started, until)
  }
}

spec fn has_started(starts: [Duration], id: Size, at: Duration) -> Bool {
  starts.get(id) is some(start) and start <= at
}

// The event doesn't come before its search starts, and any version in it is fresh for that search.
spec fn is_timely(event: Event, at: Duration, starts: [Duration], histories: [History]) -> Bool {
  match event {
    :start(id) | :wake(id) => has_started(starts, id, at)
    :request(request) => is_timely_message(request.id, none, at, starts, histories)
    :reply(reply) => is_timely_message(reply.id, reply.version, at, starts, histories)
    :expire(_) => true
  }
}

spec fn is_timely_message(
  id: RequestId,
  version: Version?,
  at: Duration,
  starts: [Duration],
  histories: [History],
) -> Bool {
  has_started(starts, id.search, at)
    and id.node < histories.size
    and is_fresh(version, histories[id.node], starts[id.search], at)
}
