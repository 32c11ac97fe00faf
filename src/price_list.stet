// One version of one node's prices, which can be read from the cheapest entry on, a page at a time.

pub type Cents = Int where it >= 0
pub type Total = i128 where it >= 0  // This is wide enough for any sum of prices.
pub type Destination = Text where it.size > 0
pub type Prices = Map<Destination, Cents>
pub type Count = Int where it >= 0

// New prices for some destinations. With no price, one is taken off the list.
pub type Updates = Map<Destination, Cents?>

pub spec fn is_updated(after: Prices, before: Prices, updates: Updates) -> Bool {
  every destination: Destination {
    after.get(destination)
      == if updates.get(destination) is some(price) { price } else { before.get(destination) }
  }
}

pub data Entry { price: Cents, destination: Destination }

// A place in a list that's sorted by price, and then by name. The entry with this price and name
// is behind the mark. No destination has an empty name, so with one, the mark stands just before
// all the entries at its price.
pub data Mark { price: Cents = 0, name: Text = "" }

pub fn Mark.is_before(self, price: Cents, name: Str) -> Bool {
  @price < price or (@price == price and @name < name)
}

// The part of a list between two marks. With no `to`, it runs to the end of the list.
pub data Span { from: Mark, to: Mark? }

pub spec fn Span.covers(self, price: Cents, name: Str) -> Bool {
  @from.is_before(price, name) and not (@to is some(to) and to.is_before(price, name))
}

// Asks for the next `count` entries after a mark, but for none that costs more than the ceiling.
pub data PageQuery { from: Mark, count: Count, ceiling: Total? = none }

pub data Page { entries: List<Entry>, span: Span }

pub fn is_within(price: Cents, ceiling: Total?) -> Bool {
  if ceiling is some(most) { price <= most } else { true }
}

fn Entry.precedes(self, other: Entry) -> Bool {
  @price < other.price or (@price == other.price and @destination < other.destination)
}

pub type PriceList { pub readonly prices: Prices, sorted: List<Entry> }
  claim every entry in @sorted { @prices.get(entry.destination) == entry.price }
  claim every destination, price in @prices { @sorted.has(Entry { price, destination }) }
  claim every i in 0..@sorted.size, j in i + 1..@sorted.size { @sorted[i].precedes(@sorted[j]) }

pub fn PriceList.new(take prices: Prices) -> PriceList {
  claim identical(result.prices, old prices)

  var sorted = prices.map((destination, price) => Entry { price, destination })
  sorted.sort_with((a, b) => a.precedes(b))
  PriceList { prices, sorted }
}

pub fn PriceList.update(edit self, updates: Updates) {
  claim is_updated(@prices, old @prices, updates)

  @sorted.retain(entry => not updates.has(entry.destination))
  for destination, update in updates {
    invariant every entry in @sorted {
      @prices.get(entry.destination) == entry.price and not _rest.has(entry.destination)
    }

    invariant every listed, price in @prices {
      _rest.has(listed) or @sorted.has(Entry { price, destination: listed })
    }

    invariant every i in 0..@sorted.size, j in i + 1..@sorted.size {
      @sorted[i].destination != @sorted[j].destination
    }

    if update is some(price) {
      @prices[destination] = price
      @sorted.push(Entry { price, destination })
    } else {
      _ = @prices.swap_remove(destination)
    }
  }

  // This is quick, since all but the new entries are one sorted run.
  @sorted.sort_with((a, b) => a.precedes(b))
}

pub fn PriceList.page(self, query: PageQuery) -> Page {
  claim result.span.from == query.from and result.entries.size <= query.count
  claim every entry in result.entries {
    @prices.get(entry.destination) == entry.price and is_within(entry.price, query.ceiling)
  }

  // The page leaves out nothing in the span that it says it covers.
  claim every destination, price in @prices {
    if result.span.covers(price, destination) { result.entries.has(Entry { price, destination }) }
  }

  start = @sorted.partition_point(entry => not query.from.is_before(entry.price, entry.destination))
  var end = start
  while end < @sorted.size
      and end - start < query.count
      and is_within(@sorted[end].price, query.ceiling) {
    end += 1
  }

  Page { entries: @sorted[start..end], span: Span { from: query.from, to: @mark_before(end) } }
}

// Returns a mark between the entry at this position and the one before it, or none at the end of
// the list. It gives away the entry's price, which is the asker's threshold for all that's unsent.
fn PriceList.mark_before(self, position: Size) -> Mark? {
  next = try @sorted.get(position)
  if @sorted.get(position - 1) is some(last) and last.price == next.price {
    return Mark { price: last.price, name: last.destination }
  }

  Mark { price: next.price }
}
