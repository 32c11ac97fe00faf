import ./node { Node }
import ./samples { list_of, totals }

fn nodes() -> List<Node> {
  [Node(list_of("Baku 100, Oslo 110, Rome 900")), Node(list_of("Oslo 10, Baku 50, Rome 900"))]
}

fn new_search(id: Size = 0) -> Search {
  Search(id, 2, Terms { top: 1, deadline: 1s, retry: 100ms }, 0s)
}

fn answer_all(edit search: Search, sources: [Node], requests: [Request]) {
  for request in requests { search.receive(sources[request.id.node].answer(request)) }
}

fn finish(edit search: Search, sources: [Node]) -> List<(i128, Text)> {
  for _ in 0..9 {
    requests = search.step(0s)
    answer_all(edit search, sources, requests)
  }

  outcome = search.outcome else panic("the search didn't end")
  expect outcome.ranking.is_certain
  totals(outcome.ranking.settled)
}

test "a search ends as soon as it's certain" {
  var search = new_search()
  expect finish(edit search, nodes()) == [(120, "Oslo")]
}

test "only the unanswered request is sent again, and not before it's overdue" {
  var search = new_search()
  opening = search.step(0s)
  expect search.step(99ms).is_empty() and search.wakes_at() == 100ms

  answer_all(edit search, nodes(), opening[..1])
  expect search.step(100ms) == opening[1..]
}

test "a repeated reply doesn't pass for the answer to a later request" {
  var search = new_search()
  opening = search.step(0s)
  answer_all(edit search, nodes(), opening)
  second = search.step(10ms)
  answer_all(edit search, nodes(), opening)
  expect search.step(20ms).is_empty()
  expect search.step(110ms) == second
}

test "a silent node makes the search end uncertain at its deadline" {
  var search = new_search(), now = 0s
  while search.outcome is none {
    requests = search.step(now)
    answer_all(edit search, nodes(), requests.filter(request => request.id.node == 0))
    now = search.wakes_at()
  }

  expect search.outcome?.took == 1s and search.outcome?.ranking.is_certain == false
  expect search.views[0].quotes.size == 1
}

test "a reply to another search is ignored" {
  var earlier = new_search(0), later = new_search(1)
  answer_all(edit later, nodes(), earlier.step(0s))
  expect later.views.all(view => view.is_silent())
}

// Searches while Oslo's hotel becomes dear after the first round, in this many changes.
fn search_across(changes: Int) -> (Version?, List<(i128, Text)>) {
  var search = new_search(), sources = nodes()
  opening = search.step(0s)
  answer_all(edit search, sources, opening)
  for change in 1..=changes {
    sources[1].publish(change * 1ms, list_of("Oslo 99, Baku 60"))
  }

  winners = finish(edit search, sources)
  (search.views[1].version, winners)
}

test "a search keeps to the version that it started on, or starts again if that's gone" {
  expect search_across(1) == (0s, [(120, "Oslo")])
  expect search_across(2) == (2ms, [(160, "Baku")])
}
