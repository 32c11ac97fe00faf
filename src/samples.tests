// Helpers that the tests share.
import ./bounds { Trip }
import ./messages { Question, Request, RequestId }
import ./node { Node }
import ./parts { Part }
import ./price_list { Cents, Destination, Mark, PageQuery, Prices }
import ./view { View }
import ./voucher { Voucher }

// Reads a list such as "Baku 100, Oslo 200".
pub fn list_of(text: Str) -> Prices {
  var prices = Prices()
  for entry in text.split(',') {
    if entry.is_blank() { continue }
    (name, some(digits)) = entry.trim().cut(' ') else panic("an entry has a name and a price")
    prices[name] = digits.to_int() else panic("a price is a number")
  }

  prices
}

// What an asker knows once it has been sent a list's cheapest entries.
pub fn view_of(take prices: Prices, count: Size) -> View {
  question = Question { page: PageQuery { from: Mark {}, count } }
  id = RequestId { search: 0, node: 0, number: 0 }
  var view = View()
  view.learn(Node(prices).answer(Request { id, ends_by: 1s, question }))
  view
}

// This many nodes, each of which is a part of its own.
pub fn apart(node_count: Size) -> List<Part> {
  List.filled_by(node_count, node => Part { sellers: [node] })
}

// Up to three nodes and six destinations, with so few prices that ties are common.
pub type SmallPrice = Int where -1 <= it <= 4  // With -1, the destination isn't listed.
pub type SmallWorld = List<[SmallPrice; 6]> where 1 <= it.size <= 3

pub fn small_lists(world: SmallWorld) -> List<Prices> {
  world.map(row => {
    var prices = Prices()
    for index, price in row {
      if price >= 0 { prices["d{index}"] = price }
    }

    prices
  })
}

// How many places a search is asked for. It can be more than a small world has trips.
pub type FewPlaces = Int where 1 <= it <= 7

// A voucher whose minimum spend is among the sums of small prices.
type SmallAmount = Int where 1 <= it <= 9
pub type SmallVoucher = (SmallAmount, SmallAmount)

pub fn small_voucher(amounts: SmallVoucher) -> Voucher {
  Voucher { off: min(amounts.0, amounts.1), minimum: max(amounts.0, amounts.1) }
}

// The slow and obvious answer: add up the complete lists, take off any voucher, and sort.
pub fn plain_ranking(lists: [Prices], top: Size, voucher: Voucher? = none) -> List<(i128, Text)> {
  var ranked = List<(i128, Text)>()
  for destination, _ in lists[0] {
    if not lists.all(prices => prices.has(destination)) { continue }
    var total: i128 = 0
    for prices in lists { total += prices[destination] }
    if voucher is some(given) and total >= given.minimum { total -= given.off }
    ranked.push((total, destination))
  }

  ranked.sort()
  ranked.truncate(top)
  ranked
}

// The lowest price for a part, and the first of its sellers that has it.
pub fn plain_offer(lists: [Prices], part: Part, destination: Str) -> (Int, Size)? {
  price = try part.sellers.filter_map(seller => lists[seller].get(destination)).min()
  (price, try part.sellers.first_where(seller => lists[seller].get(destination) == price))
}

// Merges each part's lists into one, and then ranks as before.
pub fn plain_trips(
  lists: [Prices],
  parts: [Part],
  top: Size,
  voucher: Voucher? = none,
) -> List<(i128, Text)> {
  merged = parts.map(part => {
    var cheapest = Prices()
    for seller in part.sellers {
      for destination, price in lists[seller] {
        cheapest[destination] = min(price, cheapest.get(destination) else price)
      }
    }

    cheapest
  })

  plain_ranking(merged, top, voucher)
}

// Up to six nodes, each of which sells one of three parts. A tie goes to the lowest `precedence`.
type OneOfThree = Int where 0 <= it <= 2
pub data Stall { prices: [SmallPrice; 6], part: OneOfThree, precedence: OneOfThree }
pub type Market = List<Stall> where 1 <= it.size <= 6

pub fn market_lists(market: Market) -> List<Prices> {
  market.map(stall => small_lists([stall.prices])[0])
}

pub fn market_parts(market: Market) -> List<Part> {
  nodes: List<Size> = List.filled_by(market.size, node => node)
  var parts = List<Part>()
  for part in Set.of(market.map(stall => stall.part)) {
    sellers = nodes.filter(node => market[node].part == part)
    parts.push(Part {
      name: "p{part}",
      sellers: sellers.sorted_by(node => market[node].precedence),
    })
  }

  parts
}

pub fn totals(trips: [Trip]) -> List<(i128, Text)> {
  var pairs = List<(i128, Text)>()
  for trip in trips { pairs.push((trip.least, trip.destination)) }
  pairs
}

// The prices that each node has sent.
pub fn heard(views: [View]) -> List<Prices> {
  views.map(view => {
    var prices = Prices()
    for destination, quote in view.quotes {
      if quote is :exactly(price) { prices[destination] = price }
    }

    prices
  })
}

// The least that the parts that this node doesn't sell could add up to.
pub fn least_of_others(views: [View], parts: [Part], node: Size, destination: Str) -> Int {
  parts.filter(part => not part.sellers.has(node)).sum(part => {
    bounds = part.sellers.filter_map(seller => match views[seller].quote(destination) {
      :exactly(cents) | :at_least(cents) => cents
      :unlisted => none
    })

    bounds.min() else panic("a trip that's ruled out was asked about")
  })
}
