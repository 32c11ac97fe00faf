import ./samples { apart, list_of, view_of }

fn flights(count: Size) -> View { view_of(list_of("Baku 100, Oslo 200, Rome 300"), count) }

fn hotels(count: Size) -> View {
  view_of(list_of("Baku 10, Lima 20, Rome 20, Oslo 70"), count)
}

// A trip with no voucher, whose total is just what its parts add up to.
fn plain_trip(destination: Str, least: Total, offered: Total?, is_priced: Bool) -> Trip {
  Trip { destination, least, least_spend: least, offered, is_priced }
}

test "a price that hasn't been sent counts as its node's threshold" {
  views: List<View> = [flights(2), hotels(2)]
  expect estimate(views, apart(2), none, "Baku")
    == plain_trip("Baku", least: 110, offered: 110, is_priced: true)
  expect estimate(views, apart(2), none, "Oslo")
    == plain_trip("Oslo", least: 220, offered: none, is_priced: false)
  expect horizon(views, apart(2), none) == Horizon { spend: 320, total: 320, name: "Lima" }
}

test "a destination that a whole list lacks is no trip" {
  views: List<View> = [flights(3), hotels(2)]
  expect estimate(views, apart(2), none, "Lima") is none
  expect horizon(views, apart(2), none) is none
}

test "a silent node leaves the total unknown" {
  expect estimate([flights(3), View()], apart(2), none, "Baku")?.is_priced == false
}

test "a total can be larger than any price" {
  dearest = view_of(list_of("Baku {Int.max_value()}"), 1)
  expect estimate([dearest, dearest], apart(2), none, "Baku")?.least == i128(Int.max_value()) * 2
}

// The first two nodes sell flights, and the third sells hotels.
fn with_rival(rival: Str, count: Size) -> (List<View>, List<Part>) {
  (
    [flights(2), view_of(list_of(rival), count), hotels(4)],
    [Part { sellers: [0, 1] }, Part { sellers: [2] }],
  )
}

test "a total has one price from each part, and is only an offer while a rival might be cheaper" {
  (views, parts) = with_rival("Baku 90, Lima 150, Oslo 160", 1)
  expect estimate(views, parts, none, "Baku")
    == plain_trip("Baku", least: 100, offered: 100, is_priced: true)
  expect estimate(views, parts, none, "Oslo")
    == plain_trip("Oslo", least: 220, offered: 270, is_priced: false)
}

test "a part's threshold is the lowest among the sellers whose lists haven't ended" {
  for (count, least) in [(1, 150), (2, 300), (3, 300)] {
    (views, parts) = with_rival("Baku 90, Lima 150, Oslo 400", count)
    expect horizon(views, parts[..1], none) == Horizon { spend: least, total: least, name: "" }
  }
}

test "of two sellers in a run of equal prices, the one that has sent less sets the horizon" {
  flat = list_of("a 5, b 5, c 5, d 5")
  expect horizon(
    [view_of(flat, 3), view_of(flat, 1)],
    [Part { sellers: each([0, 1], [1, 0]) }],
    none,
  ) == Horizon { spend: 5, total: 5, name: "a" }
}

test "a trip that might reach the minimum spend is bounded as if it just did" {
  // Oslo's parts add up to 220 or more.
  for (minimum, least) in [(220, 170), (260, 210), (270, 220), (900, 220)] {
    oslo = estimate([flights(2), hotels(2)], apart(2), Voucher { off: 50, minimum }, "Oslo")
    expect oslo?.least == least and oslo?.offered is none
  }
}

test "a trip whose offers fall short of the minimum spend is bounded without the voucher" {
  // Oslo is offered for 270, and might be had for 220.
  (views, parts) = with_rival("Baku 90, Lima 150, Oslo 160", 1)
  for (minimum, least, offered) in [(220, 120, 170), (270, 170, 170), (271, 220, 270)] {
    voucher = Voucher { off: 100, minimum }
    oslo = estimate(views, parts, voucher, "Oslo")
    expect oslo?.least == least and oslo?.offered_total(voucher) == offered
  }
}

test "the horizon has no name if a dearer trip could tie with it by the voucher" {
  for (minimum, total, name) in [
    (320, 270, "Lima"),
    (321, 271, ""),
    (370, 320, ""),
    (371, 320, "Lima"),
  ] {
    expect horizon([flights(2), hotels(2)], apart(2), Voucher { off: 50, minimum })
      == Horizon { spend: 320, total, name }
  }
}
