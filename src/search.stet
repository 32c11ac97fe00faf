// The rules that the asker follows during one search. It uses no clock and no network: its driver
// passes it each reply, calls `step` after that and at `wakes_at`, and sends what `step` returns.
import ./cutoff { Top }
import ./feed { History }
import ./messages { Reply, Request, Version }
import ./outcome { Outcome }
import ./parts { Part, all_parts, are_all_parts }
import ./plan { plan }
import ./price_list { Prices }
import ./proofs/questions { is_worth_asking }
import ./ranking { standings }
import ./requests { Requests, are_requests_for }
import ./silent_sellers { left_out }
import ./view { View }
import ./voucher { Voucher }

pub type Patience = Duration where it > 0s, "must be more than 0s"

// `retry` is how long to wait for a reply before asking again. A node that's in none of
// `named_parts` is a part of its own.
pub data Terms {
  top: Top,
  deadline: Duration,
  retry: Patience,
  named_parts: List<Part> = [],
  voucher: Voucher? = none,
} where deadline >= 0s

// A sum of times is clamped at about 36,000 years, which would bring the deadline forward.
pub fn fits_the_clock(start: Duration, deadline: Duration) -> Bool {
  start + deadline - start == deadline
}

// While a search is asking, it has a view of each node. When it ends, it gives up those and its
// requests for an outcome.
pub type Stage = asking(views: List<View>, requests: Requests) | ended(Outcome)

pub type Search {
  pub readonly id: Size,
  pub readonly terms: Terms,
  pub readonly started: Duration,
  pub readonly parts: List<Part>,
  pub readonly stage: Stage,
  retry_at: Duration,
}
  claim are_all_parts(@parts, @terms.named_parts, @versions().size)
  claim fits_the_clock(@started, @terms.deadline)
  claim if @stage is :asking(_, requests) {
    requests.search == @id and requests.ends_by == @started + @terms.deadline
  }

  // Until a reply comes, the unanswered requests are just what planning again would ask.
  claim if @stage is :asking(views, requests) {
    if requests.planned_overdue_pages is some(overdue_pages) {
      plan(views, @parts, @terms.voucher, @terms.top, overdue_pages) is some(questions)
        and are_requests_for(requests.unanswered, questions)
    }
  }

  // It only settles for an uncertain ranking once it has had all its time.
  claim if @stage is :ended(outcome) {
    outcome.ranking.is_certain or outcome.took >= @terms.deadline
  }

  // Every node is in a part, so any silent one leaves every place open.
  claim if @stage is :ended(outcome) and outcome.versions.has(none) {
    outcome.ranking.settled.is_empty()
      and every trip in outcome.ranking.provisional { not trip.is_priced }
  }

  // Once it has ended, what it keeps doesn't grow with what it asked for or fetched.
  claim if @stage is :ended(outcome) {
    outcome.ranking.trips().size <= @terms.top and outcome.biddings.size <= @terms.top
  }

pub fn Search.new(id: Size, node_count: Size, terms: Terms, now: Duration) -> Search {
  require fits_the_clock(now, terms.deadline)

  claim result.versions().size == node_count
    and every version in result.versions() { version is none }
  claim result.id == id and result.terms == terms and result.started == now
  claim not result.has_ended() and result.wakes_at() == now

  Search {
    id,
    terms,
    started: now,
    parts: all_parts(terms.named_parts, node_count),
    stage: :asking(List.filled(node_count, View()), Requests(id, now + terms.deadline, now)),
    retry_at: now,
  }
}

pub fn Search.has_ended(self) -> Bool { @stage is :ended(_) }

pub fn Search.receive(edit self, reply: Reply) {
  // This holds whichever replies arrive, in any order and however often.
  claim every histories: List<History> {
    if (old self).is_true_of(histories)
        and reply.id.node < histories.size
        and is_honest(reply, histories[reply.id.node]) {
      @is_true_of(histories)
    }
  }

  // It takes in its own replies until it ends.
  claim if reply.id.search == @id and not @has_ended() {
    @versions()[reply.id.node] == ((old self).versions()[reply.id.node] else reply.version)
  }

  // A node's version is set by its first reply, and never changes.
  claim @versions().size == (old self).versions().size and every node, version in @versions() {
    version == (old self).versions()[node]
      or ((old self).versions()[node] is none
        and node == reply.id.node
        and version == reply.version)
  }

  // A reply to another search may hold prices that were replaced long ago.
  claim if reply.id.search != @id or (old self).has_ended() { identical(self, old self) }

  claim @terms == old @terms and @started == old @started and @wakes_at() == (old self).wakes_at()
  claim @has_ended() == (old self).has_ended()

  if reply.id.search == @id and edit @stage is :asking(views, requests) {
    views[reply.id.node].learn(reply)
    requests.note_reply(reply.id)
  }
}

pub fn Search.wakes_at(self) -> Duration {
  claim result <= @started + @terms.deadline

  min(@retry_at, @started + @terms.deadline)
}

// Ends the search if it's certain or out of time, and otherwise returns the requests to send now.
pub fn Search.step(edit self, now: Duration) -> List<Request> {
  claim every histories: List<History> {
    if (old self).is_true_of(histories) { @is_true_of(histories) }
  }

  // It learns nothing here. If it ends, its outcome is made from all that it had heard.
  claim @terms == old @terms and @started == old @started and @versions() == (old self).versions()
  claim match (old @stage, @stage) {
    (:asking(before, _), :asking(after, _)) => identical(after, before)
    (:asking(views, _), :ended(outcome)) =>
      outcome.is_from(views, @parts, @terms.voucher, @terms.top) and outcome.took == now - @started
    (:ended(_), _) => identical(self, old self)
  }

  // It ends by its deadline, and doesn't give up early.
  claim if now >= @started + @terms.deadline { @has_ended() and result.is_empty() }
  claim if not (old self).has_ended() and @stage is :ended(outcome) {
    outcome.ranking.is_certain or now >= @started + @terms.deadline
  }

  // Once it has been woken, it either ends or sets a later alarm.
  claim if @has_ended() { @wakes_at() == (old self).wakes_at() } else { @wakes_at() > now }

  // It's never idle: when it's woken, or has had all its answers, it either ends or asks for more.
  claim if old @stage is :asking(views, requests)
      and views.size > 0
      and (now >= (old self).wakes_at() or requests.are_answered()) {
    @has_ended() or not result.is_empty()
  }

  // Each request, new or repeated, gives the deadline, and asks for no price that's too high to
  // beat the cutoff.
  claim every request in result {
    request.id.search == @id
      and request.id.node < @versions().size
      and request.ends_by == @started + @terms.deadline
  }

  claim every request in result {
    @stage is :asking(views, _)
      and is_worth_asking(
        request.question, request.id.node, views, @parts, @terms.voucher, @terms.top,
      )
  }

  // A retry asks just what planning again would, even if it reuses the last plan.
  claim if old @stage is :asking(views, requests) and not result.is_empty() {
    plan(views, @parts, @terms.voucher, @terms.top, requests.overdue_pages()) is some(questions)
      and @stage is :asking(_, sent)
      and are_requests_for(sent.unanswered, questions)
      and identical(result, sent.unanswered.values())
  }

  // Waiting costs nothing: if it has no news, it doesn't look at the trips again.
  claim if now < @started + @terms.deadline
      and old @stage is :asking(_, requests)
      and not requests.have_news() {
    standings never called
  }

  wakes_at = @wakes_at()
  :asking(views, requests) = edit @stage else return []
  if now < wakes_at and not requests.are_answered() { return [] }

  if now < @started + @terms.deadline
      and update_requests(edit requests, views, @parts, @terms, now) {
    @retry_at = requests.next_retry(@terms.retry, now)
    return requests.unanswered.values()
  }

  @stage = :ended(Outcome(views, @parts, @terms.voucher, @terms.top, now - @started))
  []
}

// Brings the requests up to date with the views. Returns false if the ranking is certain, and so
// there's nothing to ask.
fn update_requests(
  edit requests: Requests,
  views: [View],
  parts: [Part],
  terms: Terms,
  now: Duration,
) -> Bool {
  // Planning takes time for every trip that has been mentioned, so it's only done if there's news.
  if not requests.have_news() { return true }
  overdue_pages = requests.overdue_pages()
  questions = plan(views, parts, terms.voucher, terms.top, overdue_pages) else return false
  requests.follow_plan(questions, left_out(views, parts), now)
  true
}

// The version that the search has read from each node, or none if the node has been silent.
pub spec fn Search.versions(self) -> [Version?] {
  match @stage {
    :asking(views, _) => views.map(view => view.version)
    :ended(outcome) => outcome.versions
  }
}

// All that the search knows is true of one list for each node: what the node's history lists at the
// version that the search names.
pub spec fn Search.is_true_of(self, histories: [History]) -> Bool {
  histories.size == @versions().size and match @stage {
    :asking(views, _) => every node, view in views { is_true_at_its_version(view, histories[node]) }
    :ended(outcome) => every lists: List<Prices> {
      if are_lists_at(outcome.versions, histories, lists) {
        outcome.is_right(lists, @parts, @terms.voucher, @terms.top)
      }
    }
  }
}

spec fn is_true_at_its_version(view: View, history: History) -> Bool {
  version = view.version else return true
  every prices: Prices {
    if history.lists(version, prices) { view.is_true_of(prices) }
  }
}

// `lists` has each node's complete list at its version, and any list at all for a node with none.
pub spec fn are_lists_at(versions: [Version?], histories: [History], lists: [Prices]) -> Bool {
  histories.size == versions.size and lists.size == versions.size and every node, read in versions {
    if read is some(version) { histories[node].lists(version, lists[node]) } else { true }
  }
}

pub spec fn is_honest(reply: Reply, history: History) -> Bool {
  every prices: Prices {
    if history.lists(reply.version, prices) { reply.is_true_of(prices) }
  }
}
