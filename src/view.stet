// What one search knows of one node's prices. All of it comes from a single version.
import ./messages { Quote, Quotes, Reply, Version }
import ./price_list { Destination, Mark, Prices }

// `version` is none until the node answers. Every entry behind `frontier` is in `quotes`, and with
// no frontier, so is the whole list.
pub type View {
  pub readonly version: Version? = none,
  pub readonly quotes: Quotes = Quotes(),
  pub readonly frontier: Mark? = Mark {},
}
  claim if @version is none { @quotes.is_empty() and @frontier == Mark {} }

pub spec fn View.is_true_of(self, prices: Prices) -> Bool {
  (every destination, quote in @quotes { quote.is_true_of(prices.get(destination)) })
    and (every destination, price in prices {
      @quotes.has(destination) or (@frontier is some(mark) and mark.is_before(price, destination))
    })
}

pub fn View.new() -> View {
  claim result.is_silent() and every prices: Prices { result.is_true_of(prices) }

  View {}
}

pub fn View.is_silent(self) -> Bool { @version is none }

pub fn View.quote(self, destination: Destination) -> Quote {
  claim every prices: Prices {
    if @is_true_of(prices) { result.is_true_of(prices.get(destination)) }
  }

  // A silent node's price is unknown.
  claim if @is_silent() { result is :at_least(_) }

  if @quotes.get(destination) is some(quote) { return quote }
  if @frontier is some(mark) { :at_least(mark.price) } else { :unlisted }
}

// The first reply sets the version, and one from any other version is ignored.
pub fn View.learn(edit self, reply: Reply) {
  claim @version == ((old @version) else reply.version)

  // Nothing that was fetched is thrown away.
  claim every destination, quote in old @quotes {
    if quote is :exactly(_) { @quotes.get(destination) == quote } else { @quotes.has(destination) }
  }

  // Versions are never mixed. To be true of its version's prices, the view only relies on what was
  // said about that version.
  claim every prices: Prices {
    if (old @version != @version or (old self).is_true_of(prices))
        and (reply.version != @version or reply.is_true_of(prices)) {
      @is_true_of(prices)
    }
  }

  if @version is some(held) and held != reply.version { return }
  @version = reply.version

  for destination, quote in reply.quotes {
    edit known = @quotes.get_or_insert(destination, quote)
    known = sharper(known, quote)
  }

  // A span only helps if it leaves no gap. A late one may end behind the frontier.
  if reply.span is some(span)
      and @frontier is some(frontier)
      and not is_behind(frontier, span.from) {
    if not (span.to is some(to) and is_behind(to, frontier)) { @frontier = span.to }
  }
}

fn is_behind(mark: Mark, other: Mark) -> Bool { mark.is_before(other.price, other.name) }

// Returns whichever of two true quotes says more.
fn sharper(known: Quote, heard: Quote) -> Quote {
  match (known, heard) {
    (:at_least(a), :at_least(b)) => :at_least(max(a, b))
    (:at_least(_), _) => heard
    else => known
  }
}
