// Terms for the proof that a search is sent just one version of each node's prices. Each is the one
// that its node holds for the search, and a hold doesn't change until the deadline has passed.
part of simulation

spec fn held_version(hosts: [Host], node: Size, search: Size) -> Version? {
  hosts.get(node)?.node.holds.get(search)?.edition.version
}

// No hold has changed or gone before its time, even one whose replies were all lost.
spec fn keeps_holds(before: [Host], after: [Host], now: Duration) -> Bool {
  every node, host in before {
    every search, hold in host.node.holds {
      now > hold.until or held_version(after, node, search) == hold.edition.version
    }
  }
}

// Each hold is of a version that's fresh for its search, and lasts until that search's deadline.
spec fn has_timely_holds(
  host: Host,
  starts: [Duration],
  deadline: Duration,
  now: Duration,
) -> Bool {
  every search, hold in host.node.holds {
    starts.get(search) is some(start)
      and hold.until == start + deadline
      and is_fresh(hold.edition.version, host.source.feed.history, start, now)
  }
}

spec fn reads_held_versions(search: Search, hosts: [Host], now: Duration) -> Bool {
  now > search.started + search.terms.deadline or every node, version in search.versions() {
    version is none or version == held_version(hosts, node, search.id)
  }
}

// A request gives its search's deadline, and a reply that comes in time is of the held version.
spec fn keeps_to_holds(
  event: Event,
  at: Duration,
  hosts: [Host],
  starts: [Duration],
  deadline: Duration,
) -> Bool {
  match event {
    :request(request) =>
      starts.get(request.id.search) is some(start) and request.ends_by == start + deadline
    :reply(reply) => starts.get(reply.id.search) is some(start)
      and (at > start + deadline
        or held_version(hosts, reply.id.node, reply.id.search) == reply.version)
    :start(_) | :wake(_) | :expire(_) => true
  }
}

// If this is a reply that comes in time, it's from the version that its search has been reading.
spec fn is_of_version_read(queued: Scheduled, runs: [Run]) -> Bool {
  :reply(reply) = queued.event else return true
  run = runs.get(reply.id.search) else return true
  read = run.search.versions().get(reply.id.node) else return true
  read is none
    or read == reply.version
    or queued.at > run.search.started + run.search.terms.deadline
}

// No search has to choose between what it has fetched and what it's sent next.
pub proof fn replies_are_of_versions_read(world: World) {
  claim every queued in world.queue.items() { is_of_version_read(queued, world.runs) }
}
