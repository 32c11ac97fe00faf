import ./messages { Question, RequestId }
import ./price_list { Mark, PageQuery }

fn request(take question: Question, search: Size = 0, ends_by: Duration = 5s) -> Request {
  Request { id: RequestId { search, node: 0, number: 0 }, ends_by, question }
}

fn only_rome(price: Cents) -> Prices { Map.of_pairs([("Rome", price)]) }

fn look_up(node: Node, lookup: Lookup, search: Size = 0) -> (Version, Quote?) {
  reply = node.answer(request(Question { lookups: [lookup] }, search))
  (reply.version, reply.quotes.get(lookup.destination))
}

test "a lookup gives a price only if it's within the ceiling" {
  node = Node(only_rome(300))
  expect look_up(node, Lookup { destination: "Rome" }).1 == :exactly(300)
  expect look_up(node, Lookup { destination: "Rome", ceiling: 300 }).1 == :exactly(300)
  expect look_up(node, Lookup { destination: "Rome", ceiling: 250 }).1 == :at_least(251)
  expect look_up(node, Lookup { destination: "Oslo" }).1 == :unlisted
}

test "an entry that's both in the page and looked up is sent once, with its price" {
  question = Question {
    page: PageQuery { from: Mark {}, count: 5 },
    lookups: [Lookup { destination: "Rome", ceiling: 250 }],
  }

  expect Node(only_rome(300)).answer(request(question)).quotes
    == Map.of_pairs([("Rome", Quote.exactly(300))])
}

test "only a price counts as an entry, and not a bound or an unlisted name" {
  node = Node(Map.of_pairs([("Baku", 100), ("Oslo", 200), ("Rome", 300)]))
  reply = node.answer(request(Question {
    page: PageQuery { from: Mark {}, count: 1 },
    lookups: [
      Lookup { destination: "Oslo" },
      Lookup { destination: "Rome", ceiling: 250 },
      Lookup { destination: "Nuuk" },
    ],
  }))

  expect reply.quotes.size == 4 and reply.entry_count() == 2
}

test "each search goes on with its version, however many follow it" {
  var node = Node(only_rome(300))
  for search in 0..5 {
    node.hold_for(request(Question {}, search), search * 1s)
    node.publish((search + 1) * 1s, :whole_list(only_rome(301 + search)))
    node.hold_for(request(Question {}, search), (search + 1) * 1s)
  }

  // The last of these has no hold, so it gets the latest.
  for search in 0..=5 {
    expect look_up(node, Lookup { destination: "Rome" }, search)
      == (search * 1s, :exactly(300 + search))
  }
}

test "a hold lasts until its search's deadline has passed, and a late request doesn't renew it" {
  var node = Node(only_rome(300))
  node.hold_for(request(Question {}, search: 0, ends_by: 5s), 5s)
  node.hold_for(request(Question {}, search: 1, ends_by: 6s), 5s)
  node.let_go_if_due(0, 5s)
  expect node.holds.keys() == [0, 1]

  node.let_go_if_due(0, 5s + 1us)
  node.hold_for(request(Question {}, search: 0, ends_by: 5s), 5s + 1us)
  expect node.holds.keys() == [1]
}
