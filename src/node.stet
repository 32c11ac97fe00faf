// The rules that a node with prices follows. It holds one version of them for each search, from the
// first request until the deadline, so nothing that happens meanwhile affects that search.
import ./messages { Lookup, Question, Quote, Quotes, Reply, Request, Version }
import ./price_list { Cents, Destination, PriceList, Prices, Span, Total }
import ./revision { Revision }

pub data Edition { version: Version, list: PriceList }

pub data Hold { edition: Frozen<Edition>, until: Duration }

// `holds` is keyed by search. Searches share an edition, and an old one goes with its last hold.
pub type Node { pub readonly current: Frozen<Edition>, pub readonly holds: Map<Size, Hold> = Map() }

pub fn Node.new(take prices: Prices, version: Version = 0s) -> Node {
  Node { current: Frozen.of(Edition { version, list: PriceList(prices) }) }
}

// Versions only go up, so that no two lists ever have the same one.
pub fn Node.publish(edit self, version: Version, take revision: Revision) {
  require version > @current.version

  claim @current.version == version
    and (old revision).turns(old @current.list.prices, @current.list.prices)
  claim identical(@holds, old @holds)

  match take revision {
    :whole_list(prices) => @current = Frozen.of(Edition { version, list: PriceList(prices) })

    // This copies the list first if a search holds it.
    :updates(updates) => @current.edit_value(edition => {
      edition.version = version
      edition.list.update(updates)
    })
  }
}

// Holds the current edition for the request's search, unless one is held already or it's too late.
pub fn Node.hold_for(edit self, request: Request, now: Duration) {
  if now > request.ends_by or @holds.has(request.id.search) { return }
  @holds[request.id.search] = Hold { edition: @current, until: request.ends_by }
}

// A request that arrives just at the deadline can still be answered in time, so the hold stays
// until that has passed.
pub fn Node.let_go_if_due(edit self, search: Size, now: Duration) {
  if @holds.get(search) is some(hold) and now > hold.until { _ = @holds.swap_remove(search) }
}

pub spec fn Node.edition_for(self, search: Size) -> Edition {
  if @holds.get(search) is some(hold) { hold.edition.value } else { @current.value }
}

spec fn allows(ceiling: Total?, price: Cents) -> Bool {
  not (ceiling is some(most) and price > most)
}

// The question has a page or a lookup whose ceiling allows this price.
pub spec fn is_asked_for(question: Question, destination: Destination, price: Cents) -> Bool {
  (question.page is some(page) and page.count > 0 and allows(page.ceiling, price))
    or any lookup in question.lookups {
      lookup.destination == destination and allows(lookup.ceiling, price)
    }
}

pub spec fn keeps_to_ceilings(quotes: Quotes, question: Question) -> Bool {
  every destination, quote in quotes {
    if quote is :exactly(price) { is_asked_for(question, destination, price) } else { true }
  }
}

pub spec fn answers_all_of(reply: Reply, question: Question) -> Bool {
  reply.span?.from == question.page?.from
    and every lookup in question.lookups { reply.quotes.has(lookup.destination) }
}

// Answers from the edition that's held for the search, or else from the current one.
pub fn Node.answer(self, request: Request) -> Reply {
  claim result.id == request.id
  claim keeps_to_ceilings(result.quotes, request.question)
  claim answers_all_of(result, request.question)

  // All that a reply says is true of the version that it names.
  claim result.version == @edition_for(request.id.search).version
  claim result.is_true_of(@edition_for(request.id.search).list.prices)

  if @holds.get(request.id.search) is some(hold) { return hold.edition.answer(request) }
  @current.answer(request)
}

fn Edition.answer(self, request: Request) -> Reply {
  claim result.id == request.id and result.version == @version
  claim result.is_true_of(@list.prices)
  claim answers_all_of(result, request.question)
  claim keeps_to_ceilings(result.quotes, request.question)

  var quotes = Quotes(), span: Span? = none
  for at, lookup in request.question.lookups {
    invariant every done in request.question.lookups[..at] { quotes.has(done.destination) }

    quotes[lookup.destination] = quote(@list.prices.get(lookup.destination), lookup.ceiling)
  }

  if request.question.page is some(query) {
    page = @list.page(query)
    for entry in page.entries {
      invariant every lookup in request.question.lookups { quotes.has(lookup.destination) }

      quotes[entry.destination] = :exactly(entry.price)
    }

    span = page.span
  }

  Reply { id: request.id, version: @version, quotes, span }
}

// A price above the ceiling stays here. The asker only learns that it's too high.
fn quote(listed: Cents?, ceiling: Total?) -> Quote {
  price = listed else return :unlisted
  if ceiling is some(most) and price > most { return :at_least(Cents(most + 1)) }
  :exactly(price)
}
