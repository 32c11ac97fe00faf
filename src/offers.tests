import ./samples { list_of, view_of }

fn ryanair(count: Size) -> View { view_of(list_of("Malta 20, Riga 45, Porto 59"), count) }

fn wizz(count: Size) -> View { view_of(list_of("Gdansk 30, Riga 45, Porto 61"), count) }

fn flights() -> Part { Part { sellers: [0, 1] } }

test "a part's price is its cheapest offer" {
  expect bidding([wizz(3), ryanair(3)], flights(), "Porto")
    == Bidding { least: 59, best: Offer { price: 59, turn: 1 }, is_sure: true }
}

test "a tie goes to the seller that's named first" {
  part = Part { sellers: each([0, 1], [1, 0]) }
  expect bidding([ryanair(3), wizz(3)], part, "Riga")?.best == Offer { price: 45, turn: 0 }
}

test "an offer is sure once the other sellers' thresholds are above it" {
  expect bidding([ryanair(0), wizz(1)], flights(), "Gdansk")
    == Bidding { least: 20, best: Offer { price: 30, turn: 1 }, is_sure: false }
  expect bidding([ryanair(1), wizz(1)], flights(), "Gdansk")
    == Bidding { least: 30, best: Offer { price: 30, turn: 1 }, is_sure: true }
}

test "an offer isn't sure while a seller that's named earlier might tie with it" {
  expect bidding([ryanair(1), wizz(2)], flights(), "Riga")?.is_sure == false
  expect bidding([wizz(2), ryanair(1)], flights(), "Riga")?.is_sure == true
}

test "a destination is only ruled out once no seller can list it" {
  expect bidding([ryanair(3), wizz(2)], flights(), "Oslo")
    == Bidding { least: 61, best: none, is_sure: false }
  expect bidding([ryanair(3), wizz(3)], flights(), "Oslo") is none
}

test "no offer is sure while a seller is silent, even one that's free" {
  expect bidding([view_of(list_of("Baku 0"), 1), View()], flights(), "Baku")
    == Bidding { least: 0, best: Offer { price: 0, turn: 0 }, is_sure: false }
}
