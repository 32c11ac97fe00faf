// The rules that a node with prices follows. It keeps nothing for each search, so a request that's
// repeated or lost does it no harm.
import ./messages { Lookup, Quote, Quotes, Reply, Request, Version }
import ./price_list { Cents, PriceList, Prices, Span, Total }

pub data Edition { version: Version, list: PriceList }

// The previous edition is kept so that a search can finish on the prices that it started with.
pub type Node { pub readonly current: Edition, pub readonly previous: Edition? = none }
  claim if @previous is some(previous) { previous.version < @current.version }

pub fn Node.new(take prices: Prices) -> Node {
  Node { current: Edition { version: 0s, list: PriceList(prices) } }
}

// Versions only go up, so that no two lists ever have the same one.
pub fn Node.publish(edit self, version: Version, take prices: Prices) {
  require version > @current.version

  claim @current.version == version and identical(@current.list.prices, old prices)
  claim @previous is some(previous) and identical(previous, old @current)

  @previous = replace(edit @current, Edition { version, list: PriceList(prices) })
}

// Answers from the version that was asked for, or from the current one if that's gone.
pub fn Node.answer(self, request: Request) -> Reply {
  claim result.id == request.id

  // All that a reply says is true of the version that it names.
  claim (result.version == @current.version and result.is_true_of(@current.list.prices))
    or (@previous is some(previous)
      and result.version == previous.version
      and result.is_true_of(previous.list.prices))

  if @previous is some(previous) and request.version == previous.version {
    return previous.answer(request)
  }

  @current.answer(request)
}

fn Edition.answer(self, request: Request) -> Reply {
  claim result.id == request.id and result.version == @version
  claim result.is_true_of(@list.prices)

  var quotes = Quotes(), span: Span? = none
  for lookup in request.question.lookups {
    quotes[lookup.destination] = quote(@list.prices.get(lookup.destination), lookup.ceiling)
  }

  if request.question.page is some(query) {
    page = @list.page(query)
    for entry in page.entries { quotes[entry.destination] = :exactly(entry.price) }
    span = page.span
  }

  Reply { id: request.id, version: @version, quotes, span }
}

// A price above the ceiling stays here. The asker only learns that it's too high.
fn quote(listed: Cents?, ceiling: Total?) -> Quote {
  price = listed else return :unlisted
  if ceiling is some(most) and price > most { return :at_least(Cents(most + 1)) }
  :exactly(price)
}
