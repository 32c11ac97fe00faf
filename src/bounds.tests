import ./samples { list_of, view_of }

fn flights(count: Size) -> View { view_of(list_of("Baku 100, Oslo 200, Rome 300"), count) }

fn hotels(count: Size) -> View {
  view_of(list_of("Baku 10, Lima 20, Rome 20, Oslo 70"), count)
}

test "a price that hasn't been sent counts as its node's threshold" {
  views: List<View> = [flights(2), hotels(2)]
  expect estimate(views, "Baku") == Trip { destination: "Baku", least: 110, is_priced: true }
  expect estimate(views, "Oslo") == Trip { destination: "Oslo", least: 220, is_priced: false }
  expect horizon(views) == Horizon { total: 320, name: "Lima" }
}

test "a destination that a whole list lacks is no trip" {
  views: List<View> = [flights(3), hotels(2)]
  expect estimate(views, "Lima") is none
  expect horizon(views) is none
}

test "a silent node leaves the total unknown" {
  expect estimate([flights(3), View()], "Baku")?.is_priced == false
}

test "a total can be larger than any price" {
  dearest = view_of(list_of("Baku {Int.max_value()}"), 1)
  expect estimate([dearest, dearest], "Baku")?.least == i128(Int.max_value()) * 2
}
