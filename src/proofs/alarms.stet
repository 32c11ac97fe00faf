// Terms for the proof that every search ends by its deadline. Each search that's still going has an
// alarm in the queue, no later than its deadline, and the clock never skips a queued event.
part of simulation

spec fn is_alarm_for(event: Event, id: Int) -> Bool {
  match event {
    :start(search) | :wake(search) => search == id
    :request(_) | :reply(_) | :expire(_) => false
  }
}

spec fn has_alarm(queue: [Scheduled], id: Int, at: Duration) -> Bool {
  queue.count(queued => queued.at == at and is_alarm_for(queued.event, id)) > 0
}

spec fn keeps_alarms(before: [Scheduled], after: [Scheduled]) -> Bool {
  every id: Int, at: Duration {
    if has_alarm(before, id, at) { has_alarm(after, id, at) }
  }
}

// The search has ended by its deadline, or else it will be woken when it asked to be.
spec fn is_on_time(search: Search, id: Int, queue: [Scheduled]) -> Bool {
  :ended(outcome) = search.stage else return has_alarm(queue, id, search.wakes_at())
  outcome.took <= search.terms.deadline
}

spec fn World.is_on_time(self) -> Bool {
  every id, run in @runs { is_on_time(run.search, id, @queue.items()) }
}

// No search is overdue, and only this event's can lack an alarm, since the event is that alarm.
spec fn World.is_on_time_given(self, event: Event) -> Bool {
  every id, run in @runs {
    (run.search.has_ended() or @now <= run.search.wakes_at())
      and (is_on_time(run.search, id, @queue.items())
        or (is_alarm_for(event, id)
          and not run.search.has_ended()
          and run.search.wakes_at() == @now))
  }
}

spec fn searches(runs: [Run]) -> [Search] { runs.map(run => run.search) }

// When each search starts, and on what terms.
spec fn orders(runs: [Run]) -> [(Duration, Terms)] {
  runs.map(run => (run.search.started, run.search.terms))
}
