// The rules that the asker follows during one search. It uses no clock and no network: its driver
// passes it each reply, calls `step` after that and at `wakes_at`, and sends what `step` returns.
import ./bounds { Trip }
import ./feed { History }
import ./messages { Reply, Request }
import ./offers { Bidding, are_true_of, bidding }
import ./parts { Part, all_parts, are_all_parts }
import ./plan { Top, asks_something, is_worth_asking, left_out, plan }
import ./price_list { Destination, Prices }
import ./ranking { Ranking, rank, standings }
import ./requests { Requests, are_requests_for }
import ./view { View }
import ./voucher { Voucher }

pub type Patience = Duration where it > 0s, "must be more than 0s"

// `retry` is how long to wait for a reply before asking again. A node that's in none of
// `named_parts` is a part of its own.
pub data Terms {
  top: Top,
  deadline: Duration,
  retry: Patience,
  named_parts: List<Part> = [],
  voucher: Voucher? = none,
} where deadline >= 0s

// A sum of times is clamped at about 36,000 years, which would bring the deadline forward.
pub fn fits_the_clock(start: Duration, deadline: Duration) -> Bool {
  start + deadline - start == deadline
}

// What's known of each part's price, for each trip in a ranking.
pub type Biddings = Map<Destination, List<Bidding>>

pub data Outcome { ranking: Ranking, biddings: Biddings, took: Duration }

spec fn are_biddings_for(biddings: Biddings, trips: [Trip], views: [View], parts: [Part]) -> Bool {
  every trip in trips {
    biddings.get(trip.destination) is some(known)
      and known.size == parts.size
      and every at, part in parts { bidding(views, part, trip.destination) == known[at] }
  }
}

// When a search ends, its views forget their prices. `heard` is the views without that loss.
pub type Search {
  pub readonly id: Size,
  pub readonly terms: Terms,
  pub readonly started: Duration,
  pub readonly views: List<View>,
  pub readonly heard: ProofOnly<List<View>>,
  pub readonly parts: List<Part>,
  pub readonly outcome: Outcome? = none,
  requests: Requests,
  retry_at: Duration,
}
  claim are_all_parts(@parts, @terms.named_parts, @views.size)
  claim if @outcome is none { identical(@heard, @views) }
  claim @heard.size == @views.size
    and every node, view in @views { view.version == @heard[node].version }
  claim if @outcome is some(outcome) {
    outcome.ranking == rank(@heard, @parts, @terms.voucher, @terms.top)
      and are_biddings_for(
        outcome.biddings,
        outcome.ranking.settled + outcome.ranking.provisional,
        @heard,
        @parts,
      )
  }
  claim every lists: List<Prices> {
    if @outcome is some(outcome) and are_true_of(@heard, lists) {
      outcome.ranking.is_right(lists, @parts, @terms.voucher, @terms.top)
        and outcome.ranking.has_true_offers(@heard, @parts, lists)
    }
  }

  // Every node is in a part, so any silent one leaves every place open.
  claim if @outcome is some(outcome) and @views.any(view => view.is_silent()) {
    outcome.ranking.settled.is_empty()
      and every trip in outcome.ranking.provisional { not trip.is_priced }
  }

  // It only settles for an uncertain ranking once it has had all its time.
  claim fits_the_clock(@started, @terms.deadline)
  claim if @outcome is some(outcome) {
    outcome.ranking.is_certain or outcome.took >= @terms.deadline
  }

  claim @requests.search == @id and @requests.ends_by == @started + @terms.deadline

  // Until a reply comes, the unanswered requests are just what planning again would ask.
  claim if @outcome is none and @requests.planned_overdue_pages is some(overdue_pages) {
    plan(@views, @parts, @terms.voucher, @terms.top, overdue_pages) is some(questions)
      and are_requests_for(@requests.unanswered, questions)
  }

  // Once it has ended, what it keeps doesn't grow with what it asked for or fetched.
  claim if @outcome is not none {
    @requests.unanswered.is_empty() and every view in @views { view.quotes.size <= @terms.top }
  }

// Each view is true of one list: what its node's history lists at the version that the view names.
pub spec fn Search.is_true_of(self, histories: [History]) -> Bool {
  histories.size == @heard.size
    and every node, view in @heard { is_true_at_its_version(view, histories[node]) }
}

pub spec fn is_true_at_its_version(view: View, history: History) -> Bool {
  version = view.version else return true
  every prices: Prices {
    if history.lists(version, prices) { view.is_true_of(prices) }
  }
}

pub spec fn is_honest(reply: Reply, history: History) -> Bool {
  every prices: Prices {
    if history.lists(reply.version, prices) { reply.is_true_of(prices) }
  }
}

pub fn Search.new(id: Size, node_count: Size, terms: Terms, now: Duration) -> Search {
  require fits_the_clock(now, terms.deadline)

  claim result.views.size == node_count and every view in result.views { view.is_silent() }
  claim result.id == id and result.terms == terms and result.started == now
  claim result.outcome is none and result.wakes_at() == now

  views = List.filled(node_count, View())
  Search {
    id,
    terms,
    started: now,
    heard: proof_only(views),
    views,
    parts: all_parts(terms.named_parts, node_count),
    requests: Requests(id, now + terms.deadline, now),
    retry_at: now,
  }
}

pub fn Search.receive(edit self, reply: Reply) {
  // This holds whichever replies arrive, in any order and however often.
  claim every histories: List<History> {
    if (old self).is_true_of(histories)
        and reply.id.node < histories.size
        and is_honest(reply, histories[reply.id.node]) {
      @is_true_of(histories)
    }
  }

  // It takes in its own replies until it ends.
  claim if reply.id.search == @id and @outcome is none {
    @views[reply.id.node].version == ((old @views)[reply.id.node].version else reply.version)
  }

  // A view's version is set by its node's first reply, and never changes.
  claim @views.size == old @views.size and every node, view in @views {
    view.version == (old @views)[node].version
      or ((old @views)[node].is_silent()
        and node == reply.id.node
        and view.version == reply.version)
  }

  // A reply to another search may hold prices that were replaced long ago.
  claim if reply.id.search != @id or old @outcome is not none { identical(self, old self) }

  claim @terms == old @terms and @started == old @started and @wakes_at() == (old self).wakes_at()
  claim identical(@outcome, old @outcome)

  if reply.id.search != @id or @outcome is not none { return }
  @views[reply.id.node].learn(reply)
  @heard = proof_only(@views)
  @requests.note_reply(reply.id)
}

pub fn Search.wakes_at(self) -> Duration {
  claim result <= @started + @terms.deadline

  min(@retry_at, @started + @terms.deadline)
}

// Ends the search if it's certain or out of time, and otherwise returns the requests to send now.
pub fn Search.step(edit self, now: Duration) -> List<Request> {
  claim identical(@heard, old @heard)
  claim if now >= old @started + old @terms.deadline { @outcome is not none and result.is_empty() }

  claim @terms == old @terms and @started == old @started
  claim if old @outcome is not none { identical(self, old self) }
  claim if old @outcome is none and @outcome is some(outcome) { outcome.took == now - @started }

  // Once it has been woken, it either ends or sets a later alarm.
  claim if @outcome is none { @wakes_at() > now } else { @wakes_at() == (old self).wakes_at() }

  // It's never idle: when it's woken, or has had all its answers, it either ends or asks for more.
  claim if @views.size > 0
      and @outcome is none
      and (now >= (old self).wakes_at() or (old @requests).are_answered()) {
    not result.is_empty()
  }

  // It doesn't give up early.
  claim if old @outcome is none and @outcome is some(outcome) {
    outcome.ranking.is_certain or now >= @started + @terms.deadline
  }

  // Each request, new or repeated, gives the deadline, and asks for no price that's too high to
  // beat the cutoff.
  claim every request in result {
    request.id.search == @id
      and request.id.node < @views.size
      and request.ends_by == @started + @terms.deadline
  }

  claim every request in result {
    is_worth_asking(request.question, request.id.node, @views, @parts, @terms.voucher, @terms.top)
  }

  // Waiting costs nothing: if it has no news, it doesn't look at the trips again.
  claim if now < @started + @terms.deadline and not (old @requests).have_news() {
    standings never called
  }

  if @outcome is not none or not (@requests.are_answered() or now >= @wakes_at()) { return [] }

  if now >= @started + @terms.deadline {
    @end(now)
    return []
  }

  // Planning takes time for every trip that has been mentioned, so it's only done if there's news.
  if @requests.have_news() {
    overdue_pages = @requests.overdue_pages()
    questions = plan(@views, @parts, @terms.voucher, @terms.top, overdue_pages) else {
      @end(now)
      return []
    }

    @requests.follow_plan(questions, left_out(@views, @parts), now)
  }

  @retry_at = @requests.next_retry(@terms.retry, now)
  @requests.unanswered.values()
}

// Settles the outcome, and frees all else that the search asked for or fetched.
fn Search.end(edit self, now: Duration) {
  proved require @outcome is none
  proved require now >= @started + @terms.deadline
    or standings(@views, @parts, @terms.voucher).is_certain(@terms.top)

  claim @outcome is some(outcome) and outcome.took == now - @started
  claim identical(@heard, old @heard) and @terms == old @terms and @started == old @started
  claim @wakes_at() == (old self).wakes_at()

  ranking = rank(@views, @parts, @terms.voucher, @terms.top)
  biddings = biddings_for(ranking.settled + ranking.provisional, @views, @parts)
  @outcome = Outcome { ranking, biddings, took: now - @started }
  @requests = Requests(@id, @started + @terms.deadline, now)
  for edit view in @views { view.forget_prices() }
}

fn biddings_for(trips: [Trip], views: [View], parts: [Part]) -> Biddings {
  claim are_biddings_for(result, trips, views, parts)

  var biddings = Biddings()
  for trip in trips {
    biddings[trip.destination] = parts.map(part => {
      bidding(views, part, trip.destination) else panic("a ranked trip isn't ruled out")
    })
  }

  biddings
}

// `lists` has each node's complete list at the version that the search names, and any list at all
// for a node that it hasn't heard from.
pub spec fn Search.names_versions_of(self, histories: [History], lists: [Prices]) -> Bool {
  histories.size == @views.size and lists.size == @views.size and every node, view in @views {
    if view.version is some(version) { histories[node].lists(version, lists[node]) } else { true }
  }
}

// This joins the claims above to those of `rank`.
pub proof fn outcome_is_right(search: Search, histories: [History], lists: [Prices]) {
  require search.is_true_of(histories), search.names_versions_of(histories, lists)

  claim are_true_of(search.heard, lists)
  claim if search.outcome is some(outcome) {
    outcome.ranking.is_right(lists, search.parts, search.terms.voucher, search.terms.top)
      and outcome.ranking.has_true_offers(search.heard, search.parts, lists)
  }
}
