fn hotels() -> PriceList {
  PriceList(Map.of_pairs([("Rome", 300), ("Oslo", 200), ("Lima", 200), ("Baku", 100)]))
}

fn names(page: Page) -> Text { page.entries.map(entry => entry.destination).join(" ") }

test "a page starts with the cheapest, and breaks a tie by name" {
  page = hotels().page(PageQuery { from: Mark {}, count: 3 })
  expect names(page) == "Baku Lima Oslo"
  expect page.span.to == Mark { price: 300 }
}

test "a page can end, and the next one start, inside a tie" {
  expect hotels().page(PageQuery { from: Mark {}, count: 2 }).span.to
    == Mark { price: 200, name: "Lima" }

  rest = hotels().page(PageQuery { from: Mark { price: 200, name: "Lima" }, count: 2 })
  expect names(rest) == "Oslo Rome"
  expect rest.span.to is none
}

test "a page stops at its ceiling" {
  expect names(hotels().page(PageQuery { from: Mark {}, count: 9, ceiling: 199 })) == "Baku"
  expect names(hotels().page(PageQuery { from: Mark {}, count: 9, ceiling: 200 }))
    == "Baku Lima Oslo"
}

type FewCents = Int where 0 <= it <= 3
type FewEntries = Int where 1 <= it <= 3

test "page after page gives each entry once, in order" (costs: List<FewCents>, count: FewEntries) {
  var prices = Prices(), expected = List<(Int, Text)>()
  for index, cost in costs {
    prices["d{index}"] = cost
    expected.push((cost, "d{index}"))
  }

  list = PriceList(prices)
  var next: Mark? = Mark {}, read = List<(Int, Text)>()
  while next is some(from) {
    page = list.page(PageQuery { from, count })
    for entry in page.entries { read.push((entry.price, entry.destination)) }
    next = page.span.to
  }

  expect read == expected.sorted()
}

test "an update moves, adds and withdraws entries, and leaves the others" {
  var list = hotels()
  list.update(Map.of_pairs([
    ("Rome", some(200)),
    ("Baku", none),
    ("Apia", some(200)),
    ("Nuuk", none),
  ]))
  expect names(list.page(PageQuery { from: Mark {}, count: 9 })) == "Apia Lima Oslo Rome"
  expect list.prices == Map.of_pairs([("Apia", 200), ("Lima", 200), ("Oslo", 200), ("Rome", 200)])
}
