// Terms for the proof that a search is sent just one version of each node's prices.
part of simulation

// If this is a reply that comes in time, it's from the version that its search has been reading.
spec fn is_of_version_read(queued: Scheduled, runs: [Run]) -> Bool {
  :reply(reply) = queued.event else return true
  run = runs.get(reply.id.search) else return true
  read = run.search.views.get(reply.id.node)?.version else return true
  reply.version == read or queued.at > run.search.started + run.search.terms.deadline
}
