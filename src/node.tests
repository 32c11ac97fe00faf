import ./messages { Question, RequestId }
import ./price_list { Mark, PageQuery }

fn request(take question: Question, version: Version? = none) -> Request {
  Request { id: RequestId { search: 0, node: 0, number: 0 }, version, question }
}

fn only_rome(price: Cents) -> Prices { Map.of_pairs([("Rome", price)]) }

fn look_up(node: Node, lookup: Lookup, version: Version? = none) -> (Version, Quote?) {
  reply = node.answer(request(Question { lookups: [lookup] }, version))
  (reply.version, reply.quotes.get(lookup.destination))
}

test "a lookup gives a price only if it's within the ceiling" {
  node = Node(only_rome(300))
  expect look_up(node, Lookup { destination: "Rome" }).1 == :exactly(300)
  expect look_up(node, Lookup { destination: "Rome", ceiling: 300 }).1 == :exactly(300)
  expect look_up(node, Lookup { destination: "Rome", ceiling: 250 }).1 == :at_least(251)
  expect look_up(node, Lookup { destination: "Oslo" }).1 == :unlisted
}

test "an entry that's both in the page and looked up is sent once, with its price" {
  question = Question {
    page: PageQuery { from: Mark {}, count: 5 },
    lookups: [Lookup { destination: "Rome", ceiling: 250 }],
  }

  expect Node(only_rome(300)).answer(request(question)).quotes
    == Map.of_pairs([("Rome", Quote.exactly(300))])
}

test "only a price counts as an entry, and not a bound or an unlisted name" {
  node = Node(Map.of_pairs([("Baku", 100), ("Oslo", 200), ("Rome", 300)]))
  reply = node.answer(request(Question {
    page: PageQuery { from: Mark {}, count: 1 },
    lookups: [
      Lookup { destination: "Oslo" },
      Lookup { destination: "Rome", ceiling: 250 },
      Lookup { destination: "Nuuk" },
    ],
  }))

  expect reply.quotes.size == 4 and reply.entry_count() == 2
}

test "a search can go on with its version after one change, but not after two" {
  rome = Lookup { destination: "Rome" }
  var node = Node(only_rome(300))
  node.publish(1s, only_rome(400))
  expect look_up(node, rome, 0s) == (0s, :exactly(300))
  expect look_up(node, rome) == (1s, :exactly(400))

  node.publish(2s, only_rome(500))
  expect look_up(node, rome, 1s) == (1s, :exactly(400))
  expect look_up(node, rome, 0s) == (2s, :exactly(500))
}
