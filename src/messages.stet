// What the asker and the nodes say to each other. A reply is a set of facts about one version of
// one list, so it stays true however late or often it arrives.
import ./price_list { Cents, Destination, PageQuery, Prices, Span, Total }

// A version of a node's prices is named by the time at which it took effect.
pub type Version = Duration

// Asks for one destination's price, unless that's above the ceiling.
pub data Lookup { destination: Destination, ceiling: Total? = none }

pub data Question { page: PageQuery? = none, lookups: List<Lookup> = [] }

// `number` counts a search's requests. An overdue one keeps its number when it's asked again.
pub data RequestId { search: Size, node: Size, number: Size }

// `ends_by` is the time of the search's deadline, so that no message has to say that it's over.
pub data Request { id: RequestId, ends_by: Duration, question: Question }

// What's known of one destination's price at one node. With `at_least`, it may not be listed.
pub type Quote = exactly(Cents) | at_least(Cents) | unlisted

pub type Quotes = Map<Destination, Quote>

// `quotes` has every entry in `span`, and an answer to each lookup.
pub data Reply { id: RequestId, version: Version, quotes: Quotes, span: Span? = none }

// How many of the list's entries the reply carries. A bound or an `unlisted` isn't one.
pub fn Reply.entry_count(self) -> Size { @quotes.count((_, quote) => quote is :exactly(_)) }

pub spec fn Quote.is_true_of(self, listed: Cents?) -> Bool {
  match self {
    :exactly(price) => listed == price
    :at_least(least) => if listed is some(price) { price >= least } else { true }
    :unlisted => listed is none
  }
}

pub spec fn Reply.is_true_of(self, prices: Prices) -> Bool {
  (every destination, quote in @quotes { quote.is_true_of(prices.get(destination)) })
    and (every destination, price in prices {
      if @span is some(span) and span.covers(price, destination) { @quotes.has(destination) }
    })
}
