// Helpers that the tests share.
import ./messages { Question, Request, RequestId }
import ./node { Node }
import ./price_list { Cents, Destination, Mark, PageQuery, Prices }
import ./view { View }

// Reads a list such as "Baku 100, Oslo 200".
pub fn list_of(text: Str) -> Prices {
  var prices = Prices()
  for entry in text.split(',') {
    if entry.is_blank() { continue }
    (name, some(digits)) = entry.trim().cut(' ') else panic("an entry has a name and a price")
    prices[name] = digits.to_int() else panic("a price is a number")
  }

  prices
}

// What an asker knows once it has been sent a list's cheapest entries.
pub fn view_of(take prices: Prices, count: Size) -> View {
  question = Question { page: PageQuery { from: Mark {}, count } }
  id = RequestId { search: 0, node: 0, number: 0 }
  var view = View()
  view.learn(Node(prices).answer(Request { id, version: none, question }))
  view
}
