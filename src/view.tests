import ./messages { RequestId }
import ./price_list { Span }

fn reply(version: Version, quotes: List<(Destination, Quote)>, span: Span? = none) -> Reply {
  id = RequestId { search: 0, node: 0, number: 0 }
  Reply { id, version, quotes: Map.of_pairs(quotes), span }
}

fn first_page(version: Version) -> Reply {
  reply(version, [("Baku", :exactly(100))], Span { from: Mark {}, to: Mark { price: 200 } })
}

fn last_page(version: Version) -> Reply {
  reply(version, [("Oslo", :exactly(200))], Span { from: Mark { price: 200 }, to: none })
}

fn after(replies: [Reply]) -> View {
  var view = View()
  for heard in replies { view.learn(heard) }
  view
}

test "what wasn't sent costs at least the threshold, until the list has ended" {
  expect after([first_page(0s)]).quote("Baku") == :exactly(100)
  expect after([first_page(0s)]).quote("Rome") == :at_least(200)
  expect after([first_page(0s), last_page(0s)]).quote("Rome") == :unlisted
}

test "a late copy of a page changes nothing" {
  expect after([first_page(0s), last_page(0s), first_page(0s)])
    == after([first_page(0s), last_page(0s)])
}

test "a late bound doesn't replace a price or a higher bound" {
  late = reply(0s, [("Rome", :at_least(250))])
  expect after([reply(0s, [("Rome", :exactly(300))]), late]).quote("Rome") == :exactly(300)
  expect after([reply(0s, [("Rome", :at_least(280))]), late]).quote("Rome") == :at_least(280)
}

test "a reply from an older or a newer version is ignored" {
  expect after([first_page(1s), last_page(each(0s, 2s))]) == after([first_page(1s)])
}
