// The requests that a search has out: how they're numbered, which of them it waits for, and when
// they're sent again.
import ./messages { Question, Request, RequestId }

// A round is the wait for one set of questions, through any retries. `planned_overdue_pages` is
// what `overdue_pages` was when those questions were planned, and is none once a reply has come.
pub type Requests {
  pub readonly search: Size,
  pub readonly ends_by: Duration,
  pub readonly unanswered: Map<Size, Request> = Map(),  // There's at most one for each node.
  pub readonly planned_overdue_pages: List<Size>? = none,
  unawaited: List<Size> = [],  // These nodes are asked, but the round doesn't wait for them.
  made: Size = 0,
  round_started: Duration,
}
  claim every node, request in @unanswered {
    request.id.search == @search and request.id.node == node and request.ends_by == @ends_by
  }

pub fn Requests.new(search: Size, ends_by: Duration, now: Duration) -> Requests {
  Requests { search, ends_by, round_started: now }
}

// The nodes that were asked for a page, and haven't sent it.
pub fn Requests.overdue_pages(self) -> List<Size> {
  @unanswered.filter_map((node, sent) => sent.question.page.map(_ => node))
}

// Whether anything that the last plan depends on has changed.
pub fn Requests.have_news(self) -> Bool { @planned_overdue_pages != @overdue_pages() }

pub fn Requests.are_answered(self) -> Bool { @unanswered.all((node, _) => @unawaited.has(node)) }

// The longer a round has been waiting, the less often it asks again.
pub fn Requests.next_retry(self, retry: Duration, now: Duration) -> Duration {
  now + max(retry, (now - @round_started) / 4)
}

// Any reply is news, even one to a request that has since been replaced.
pub fn Requests.note_reply(edit self, id: RequestId) {
  @planned_overdue_pages = none
  if @unanswered.get(id.node)?.id == id { _ = @unanswered.swap_remove(id.node) }
}

// There's a request for each question that isn't empty, and no other.
pub spec fn are_requests_for(requests: Map<Size, Request>, questions: [Question]) -> Bool {
  (every node, request in requests {
    node < questions.size and identical(request.question, questions[node])
  })
    and every node, question in questions {
      requests.has(node) == (question.page is not none or not question.lookups.is_empty())
    }
}

// Replaces the unanswered requests with a new plan's, which has a question for each node. `silent`
// has the sellers that the plan goes on without.
pub fn Requests.follow_plan(
  edit self,
  take questions: List<Question>,
  take silent: List<Size>,
  now: Duration,
) {
  claim are_requests_for(@unanswered, old questions)
  claim @planned_overdue_pages == (old self).overdue_pages()
  claim @search == old @search and @ends_by == old @ends_by

  @planned_overdue_pages = @overdue_pages()
  carried_over = @renew(questions)

  // Silent sellers are only waited for once there's nobody else to ask.
  @unawaited = silent
  if @are_answered() { @unawaited.clear() }

  // It's still the same round if it's waiting for a request that was carried over.
  if carried_over.all(node => @unawaited.has(node)) { @round_started = now }
}

// An overdue request isn't sent again as it was, since the cutoff may have fallen. If it still has
// a purpose, it's carried over: it keeps its number, so that a slow reply counts. Returns the nodes
// whose requests were.
fn Requests.renew(edit self, take questions: List<Question>) -> List<Size> {
  claim are_requests_for(@unanswered, old questions)

  var carried_over = replace(edit @unanswered, Map())
  carried_over.retain((node, sent) => is_followed_up(sent.question, questions[node]))
  for node, question in take questions {
    invariant are_requests_for(@unanswered, (old questions)[..node])

    if question == Question {} { continue }
    id = carried_over.get(node)?.id else @new_id(node)
    @unanswered[node] = Request { id, ends_by: @ends_by, question }
  }

  carried_over.keys()
}

// Whether both ask for a page, or both for lookups.
fn is_followed_up(sent: Question, next: Question) -> Bool {
  if sent.page is none { not next.lookups.is_empty() } else { next.page is not none }
}

fn Requests.new_id(edit self, node: Size) -> RequestId {
  @made += 1
  RequestId { search: @search, node, number: @made - 1 }
}
