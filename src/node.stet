// The rules that a node with prices follows. It keeps nothing for each search, so a request that's
// repeated or lost does it no harm.
import ./messages { Lookup, Question, Quote, Quotes, Reply, Request, Version }
import ./price_list { Cents, Destination, PriceList, Prices, Span, Total }

pub data Edition { version: Version, list: PriceList }

// The previous edition is kept so that a search can finish on the prices that it started with.
pub type Node { pub readonly current: Edition, pub readonly previous: Edition? = none }
  claim if @previous is some(previous) { previous.version < @current.version }

pub fn Node.new(take prices: Prices, version: Version = 0s) -> Node {
  Node { current: Edition { version, list: PriceList(prices) } }
}

// Versions only go up, so that no two lists ever have the same one.
pub fn Node.publish(edit self, version: Version, take prices: Prices) {
  require version > @current.version

  claim @current.version == version and identical(@current.list.prices, old prices)
  claim @previous is some(previous) and identical(previous, old @current)

  @previous = replace(edit @current, Edition { version, list: PriceList(prices) })
}

// A search needs the latest prices until it has heard a version. After that, any that's no older
// will do.
pub fn Node.is_new_enough_for(self, request: Request) -> Bool {
  request.version is some(heard) and heard <= @current.version
}

spec fn allows(ceiling: Total?, price: Cents) -> Bool {
  not (ceiling is some(most) and price > most)
}

// The question has a page or a lookup whose ceiling allows this price.
pub spec fn is_asked_for(question: Question, destination: Destination, price: Cents) -> Bool {
  (question.page is some(page) and allows(page.ceiling, price)) or any lookup in question.lookups {
    lookup.destination == destination and allows(lookup.ceiling, price)
  }
}

pub spec fn keeps_to_ceilings(quotes: Quotes, question: Question) -> Bool {
  every destination, quote in quotes {
    if quote is :exactly(price) { is_asked_for(question, destination, price) } else { true }
  }
}

pub spec fn answers_all_of(reply: Reply, question: Question) -> Bool {
  reply.span?.from == question.page?.from
    and every lookup in question.lookups { reply.quotes.has(lookup.destination) }
}

// Answers from the version that was asked for, or from the current one if that's gone.
pub fn Node.answer(self, request: Request) -> Reply {
  claim result.id == request.id
  claim keeps_to_ceilings(result.quotes, request.question)
  claim answers_all_of(result, request.question)
  claim result.version
    == if request.version is some(asked) and @previous?.version == asked {
      asked
    } else {
      @current.version
    }

  // All that a reply says is true of the version that it names.
  claim (result.version == @current.version and result.is_true_of(@current.list.prices))
    or (@previous is some(previous)
      and result.version == previous.version
      and result.is_true_of(previous.list.prices))

  if @previous is some(previous) and request.version == previous.version {
    return previous.answer(request)
  }

  @current.answer(request)
}

fn Edition.answer(self, request: Request) -> Reply {
  claim result.id == request.id and result.version == @version
  claim result.is_true_of(@list.prices)
  claim answers_all_of(result, request.question)
  claim keeps_to_ceilings(result.quotes, request.question)

  var quotes = Quotes(), span: Span? = none
  for at, lookup in request.question.lookups {
    invariant every done in request.question.lookups[..at] { quotes.has(done.destination) }

    quotes[lookup.destination] = quote(@list.prices.get(lookup.destination), lookup.ceiling)
  }

  if request.question.page is some(query) {
    page = @list.page(query)
    for entry in page.entries {
      invariant every lookup in request.question.lookups { quotes.has(lookup.destination) }

      quotes[entry.destination] = :exactly(entry.price)
    }

    span = page.span
  }

  Reply { id: request.id, version: @version, quotes, span }
}

// A price above the ceiling stays here. The asker only learns that it's too high.
fn quote(listed: Cents?, ceiling: Total?) -> Quote {
  price = listed else return :unlisted
  if ceiling is some(most) and price > most { return :at_least(Cents(most + 1)) }
  :exactly(price)
}
