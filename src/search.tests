import random
import ./messages { Lookup, Question }
import ./node { Node }
import ./price_list { Mark, PageQuery }
import ./samples { FewPlaces, heard, least_of_others, list_of, plain_ranking, totals }

fn nodes() -> List<Node> {
  [Node(list_of("Baku 100, Oslo 110, Rome 900")), Node(list_of("Oslo 10, Baku 50, Rome 900"))]
}

fn new_search(id: Size = 0) -> Search {
  Search(id, 2, Terms { top: 1, deadline: 1s, retry: 100ms }, 0s)
}

fn Search.views(self) -> List<View> {
  :asking(views, _) = @stage else panic("the search has ended")
  views
}

fn Search.outcome(self) -> Outcome {
  :ended(outcome) = @stage else panic("the search didn't end")
  outcome
}

fn answer_all(edit search: Search, sources: [Node], requests: [Request]) {
  for request in requests { search.receive(sources[request.id.node].answer(request)) }
}

fn finish(edit search: Search, sources: [Node]) -> List<(i128, Text)> {
  for _ in 0..9 {
    requests = search.step(0s)
    answer_all(edit search, sources, requests)
  }

  outcome = search.outcome()
  expect outcome.ranking.is_certain
  totals(outcome.ranking.settled)
}

test "a search ends as soon as it's certain" {
  var search = new_search()
  expect finish(edit search, nodes()) == [(120, "Oslo")]
}

test "only the unanswered request is sent again, and not before it's overdue" {
  var search = new_search()
  opening = search.step(0s)
  expect search.step(99ms).is_empty() and search.wakes_at() == 100ms

  answer_all(edit search, nodes(), opening[..1])
  expect search.step(100ms) == opening[1..]
}

test "a request waits for a quarter of its round's time, once that's longer than the retry" {
  var search = new_search(), times = List<Duration>()
  while not search.has_ended() {
    now = search.wakes_at()
    if not search.step(now).is_empty() { times.push(now) }
  }

  expect times == [0s, 100ms, 200ms, 300ms, 400ms, 500ms, 625ms, 781_250us, 976_562us]
}

test "a repeated reply doesn't pass for the answer to a later request" {
  var search = new_search()
  opening = search.step(0s)
  answer_all(edit search, nodes(), opening)
  second = search.step(10ms)
  answer_all(edit search, nodes(), opening)
  expect search.step(20ms).is_empty()
  expect search.step(110ms) == second
}

test "a silent node makes the search end uncertain at its deadline" {
  var search = new_search(), now = 0s
  while not search.has_ended() {
    requests = search.step(now)
    answer_all(edit search, nodes(), requests.filter(request => request.id.node == 0))
    now = search.wakes_at()
    if not search.has_ended() { expect search.views()[0].quotes.size == 1 }
  }

  expect search.outcome().took == 1s and search.outcome().ranking.is_certain == false
}

test "a reply to another search is ignored" {
  var earlier = new_search(0), later = new_search(1)
  answer_all(edit later, nodes(), earlier.step(0s))
  expect later.views().all(view => view.is_silent())
}

// Searches while Oslo's hotel becomes dear after the first round, in this many changes.
fn search_across(changes: Int) -> (Version?, List<(i128, Text)>) {
  var search = new_search(), sources = nodes()
  opening = search.step(0s)
  for request in opening { sources[request.id.node].hold_for(request, 0s) }
  answer_all(edit search, sources, opening)
  for change in 1..=changes {
    sources[1].publish(change * 1ms, :whole_list(list_of("Oslo 99, Baku 60")))
  }

  winners = finish(edit search, sources)
  (search.outcome().versions[1], winners)
}

test "a search keeps to the version that it started on" {
  expect search_across(each(1, 2, 9)) == (0s, [(120, "Oslo")])
}

test "a lookup that's sent again gets the ceiling of a cutoff that was found meanwhile" {
  var search = new_search()
  sources = [Node(list_of("Baku 100, Oslo 110")), Node(list_of("Oslo 10, Lima 15, Baku 50"))]
  opening = search.step(0s)
  answer_all(edit search, sources, opening)
  lookups = search.step(0s)
  expect lookups[1].question.lookups == [Lookup { destination: "Baku" }]

  // Oslo turns out to cost 120, and Baku's flight is 100.
  answer_all(edit search, sources, lookups[..1])
  narrower = Question { lookups: [Lookup { destination: "Baku", ceiling: 20 }] }
  expect search.step(100ms) == [Request { ..lookups[1], question: narrower }]
}

test "an overdue lookup is dropped when another node's answer makes it useless" {
  var search = Search(0, 3, Terms { top: 1, deadline: 1s, retry: 100ms }, 0s)
  sources = [
    Node(list_of("Baku 100, Lima 101, Oslo 120")),
    Node(list_of("Oslo 10, Lima 15, Baku 50")),
    Node(list_of("Oslo 1, Lima 2, Baku 90")),
  ]

  opening = search.step(0s)
  answer_all(edit search, sources, opening)
  lookups = search.step(0s)
  expect lookups[1].question.lookups == [Lookup { destination: "Baku" }]
  answer_all(edit search, sources, [lookups[0], lookups[2]])

  // Oslo costs 131 and Baku at least 205, so the lists are read further. That's a new round, which
  // waits no longer than the first did.
  expect search.step(800ms).map(request => request.question) == [
    Question { page: PageQuery { from: Mark { price: 101 }, count: 2, ceiling: 105 } },
    Question { page: PageQuery { from: Mark { price: 15 }, count: 1, ceiling: 19 } },
    Question { page: PageQuery { from: Mark { price: 2 }, count: 2, ceiling: 6 } },
  ]

  expect search.wakes_at() == 900ms
}

test "an overdue page is dropped once another list has ended, and its trips are looked up" {
  var search = new_search()
  sources = [Node(list_of("Baku 100")), Node(list_of("Oslo 10, Lima 15, Baku 50"))]
  opening = search.step(0s)
  answer_all(edit search, sources, opening[..1])
  lookups = search.step(100ms)
  expect lookups.map(request => request.question)
    == [Question { lookups: [Lookup { destination: "Baku" }] }]

  // The page doesn't pass for their answer.
  answer_all(edit search, sources, opening[1..])
  expect search.step(110ms).is_empty()
}

// The total and name of the last place, among the trips whose every price has been heard.
fn plain_cutoff(search: Search) -> (i128, Text)? {
  plain_ranking(heard(search.views()), search.terms.top).get(search.terms.top - 1)
}

// Checks each price that the node would send for this request against what the search knows now.
fn expect_none_too_dear(search: Search, request: Request, node: Node) {
  (cutoff, last) = plain_cutoff(search) else return
  for destination, quote in node.answer(request).quotes {
    :exactly(price) = quote else continue

    // A page is for the trips that nobody has mentioned, so it's judged by the thresholds alone.
    is_lookup = request.question.lookups.any(lookup => lookup.destination == destination)
    about = if is_lookup { destination[..] } else { "unseen" }
    least = price + least_of_others(search.views(), search.parts, request.id.node, about)
    expect least < cutoff or (least == cutoff and (destination < last or not is_lookup))
  }
}

fn random_list(edit rng: random.Rng, dearest: Int) -> Prices {
  var prices = Prices()
  for place in 0..16 {
    if rng.below(10) > 0 { prices["d{place}"] = rng.below(dearest + 1) }
  }

  prices
}

type FewNodes = Int where 2 <= it <= 3
type FewChanges = Int where 0 <= it <= 9
type Dearest = Int where 2 <= it <= 40

test "whatever is lost, late or changed, a search asks for nothing that's too dear to win" (
  node_count: FewNodes,
  top: FewPlaces,
  dearest: Dearest,
  changes: FewChanges,
  seed: Int,
) {
  var rng = random.new(seed), now = 0s, changes_left = changes
  var sources = List.filled_by(node_count, _ => Node(random_list(edit rng, dearest)))
  var search = Search(0, node_count, Terms { top, deadline: 1000h, retry: 100ms }, now)
  var requests = List<Request>(), replies = List<Reply>()
  while not search.has_ended() {
    for request in search.step(now) {
      expect_none_too_dear(search, request, sources[request.id.node])
      requests.push(request)
    }

    // Any of the latest messages may arrive next, whether or not it has arrived before.
    match rng.below(10) {
      0 => now = search.wakes_at()
      1 => if changes_left > 0 {
        changes_left -= 1
        edit node = sources[rng.below(node_count)]
        node.publish(node.current.version + 1ms, :whole_list(random_list(edit rng, dearest)))
      }
      2..=5 => if rng.choice(requests.last_items(4)) is some(request) {
        sources[request.id.node].hold_for(request, now)
        replies.push(sources[request.id.node].answer(request))
      }
      else => if rng.choice(replies.last_items(4)) is some(reply) { search.receive(reply) }
    }
  }
}

// The second airline has the cheapest trip, but doesn't answer the first request.
fn without_second_airline() -> (Search, List<Node>) {
  terms = Terms { top: 1, deadline: 1s, retry: 100ms, named_parts: [Part { sellers: [0, 2] }] }
  var search = Search(0, 3, terms, 0s)
  sources = nodes() + [Node(list_of("Baku 1"))]
  opening = search.step(0s)
  answer_all(edit search, sources, opening[..2])
  (search, sources)
}

fn asked(requests: [Request]) -> List<Size> { requests.map(request => request.id.node) }

test "only the first round waits for a silent seller, until there's nobody else to ask" {
  (begun, sources) = without_second_airline()
  var search = begun
  expect search.step(99ms).is_empty()

  lookups = search.step(100ms)
  expect asked(lookups) == [0, 1, 2]
  answer_all(edit search, sources, lookups[..2])
  expect asked(search.step(110ms)) == [2]
  expect search.step(209ms).is_empty() and asked(search.step(210ms)) == [2]

  _ = search.step(1s)
  expect search.outcome().ranking.provisional.map(trip => trip.offered) == [120]
}

test "a seller that answers late is counted, and the search becomes certain" {
  (begun, sources) = without_second_airline()
  var search = begun, requests = List<Request>()
  for _ in 0..each(1..=5) {
    answer_all(edit search, sources, requests.filter(request => request.id.node != 2))
    requests = search.step(search.wakes_at())
  }

  answer_all(edit search, sources, requests)
  expect finish(edit search, sources) == [(51, "Baku")]
}
