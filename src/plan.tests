import random
import ./messages { Lookup, Request, RequestId }
import ./node { Node }
import ./price_list { Prices }
import ./ranking { rank }
import ./samples {
  FewPlaces, Market, SmallVoucher, SmallWorld, apart, heard, least_of_others, list_of, market_lists,
  market_parts, plain_offer, plain_ranking, plain_trips, small_lists, small_voucher, totals,
  view_of,
}

fn plan_for(
  views: [View],
  parts: [Part],
  top: Top,
  overdue_pages: [Size] = [],
  voucher: Voucher? = none,
) -> List<Question> {
  plan(views, parts, voucher, top, overdue_pages) else panic("the ranking is certain")
}

test "each node is first asked for its best few" {
  opening = Question { page: PageQuery { from: Mark {}, count: 3 } }
  expect plan_for([View(), View()], apart(2), 3) == [opening, opening]
}

test "the trips that were mentioned are priced before more is read" {
  flights = view_of(list_of("Baku 100, Oslo 110"), 1)
  hotels = view_of(list_of("Oslo 10, Baku 50"), 1)
  expect plan_for([flights, hotels], apart(2), 1) == [
    Question { lookups: [Lookup { destination: "Oslo" }] },
    Question { lookups: [Lookup { destination: "Baku" }] },
  ]
}

test "a cutoff puts a ceiling on all that's asked" {
  flights = view_of(list_of("Lima 100, Oslo 110, Baku 120, Rome 130"), 2)
  hotels = view_of(list_of("Baku 10, Oslo 40, Lima 45, Rome 50"), 2)

  // Oslo costs 150, and the thresholds add up to 165, so only Baku and Lima can beat it.
  expect plan_for([flights, hotels], apart(2), 1) == [
    Question { lookups: [Lookup { destination: "Baku", ceiling: 140 }] },
    Question { lookups: [Lookup { destination: "Lima", ceiling: 50 }] },
  ]
}

fn answered(take view: View, node: Node, take question: Question) -> View {
  id = RequestId { search: 0, node: 0, number: 0 }
  view.learn(node.answer(Request { id, ends_by: 1s, question }))
  view
}

test "the nodes share the gap between their thresholds and the cutoff" {
  flights = list_of("Baku 100, Oslo 110, Lima 500")
  hotels = list_of("Lima 10, Oslo 20, Baku 90")
  views: List<View> = [
    answered(view_of(flights, 1), Node(flights), Question {
      lookups: [Lookup { destination: "Lima" }],
    }),
    answered(view_of(hotels, 1), Node(hotels), Question {
      lookups: [Lookup { destination: "Baku" }],
    }),
  ]

  // Baku costs 190, and the thresholds add up to 130.
  expect plan_for(views, apart(2), 1).map(question => question.page?.ceiling) == [140, 50]

  // While a page is overdue, only its node reads on, so it has the whole gap.
  expect plan_for(views, apart(2), 1, overdue_pages: [1]).map(question => question.page?.ceiling)
    == [none, 80]
  expect plan_for(views, apart(2), 1, overdue_pages: [1])[0] == Question {}
}

test "following the plan ends in certainty, and asks for nothing that's too dear to win" (
  world: SmallWorld,
  top: FewPlaces,
) {
  lists = small_lists(world)
  parts = apart(lists.size)
  var views = lists.map(_ => View()), rounds = 0
  while not rank(views, parts, none, top).is_certain {
    rounds += 1
    expect rounds <= 12

    questions = plan_for(views, parts, top)
    if standings(views, parts, none).trips.filter(trip => trip.is_priced).get(top - 1)
        is some(last) {
      for node, question in questions {
        for asked in question.lookups {
          ceiling = asked.ceiling else panic("a lookup has no ceiling")
          dearest = ceiling + least_of_others(views, parts, node, asked.destination)
          expect (dearest, asked.destination) < (last.least, last.destination)
        }

        if question.page is some(page) {
          ceiling = page.ceiling else panic("a page has no ceiling")
          expect ceiling + least_of_others(views, parts, node, "unseen") <= last.least
        }
      }
    }

    for node, question in questions {
      views[node] = answered(views[node], Node(lists[node]), question)
    }
  }

  expect totals(rank(views, parts, none, top).settled) == plain_ranking(lists, top)
}

// All but the last of these nodes sell flights.
fn rivals(views: [View]) -> List<Part> {
  [
    Part { sellers: List.filled_by(views.size - 1, node => node) },
    Part { sellers: [views.size - 1] },
  ]
}

test "a lookup only asks for an offer that would beat the best so far" {
  dear = list_of("Lima 10, Baku 90")
  views: List<View> = [
    view_of(dear, 0),
    view_of(list_of("Baku 30"), 1),
    view_of(dear, 0),
    view_of(list_of("Lima 30, Baku 90"), 0),
    view_of(list_of("Baku 5"), 1),
  ]

  // Only the first seller would win a tie, and the fourth can do no better than one.
  ceilings =
    plan_for(views, rivals(views), each(1, 2)).map(asked => asked.lookups.map(one => one.ceiling))
  expect ceilings == [[30], [], [29], [], []]
}

test "an offer that isn't sure yet can set the cutoff" {
  views: List<View> = [
    view_of(list_of("Baku 30"), 1),
    view_of(list_of("Oslo 10, Baku 20"), 0),
    view_of(list_of("Baku 5, Oslo 8, Rome 26"), 3),
  ]

  // Baku can be had for 35, and Rome costs at least 36.
  expect plan_for(views, rivals(views), 1)[1].lookups
    == [Lookup { destination: "Baku", ceiling: 29 }, Lookup { destination: "Oslo", ceiling: 26 }]
}

// Baku costs 120, and the two parts' thresholds add up to 40.
fn page_ceilings(overdue_pages: [Size]) -> List<Total?> {
  lists =
    [20, 60, 61, 20].map(least => list_of("Oslo {least}, Baku {if least == 20 { 60 } else { 90 }}"))
  about_baku = Question { lookups: [Lookup { destination: "Baku" }] }
  views = lists.map(prices => answered(view_of(prices, 0), Node(prices), about_baku))
  plan_for(views, rivals(views), 1, overdue_pages).map(question => question.page?.ceiling)
}

test "the parts share the gap, and a seller that's beyond its part's share isn't asked" {
  expect page_ceilings([]) == [60, 60, none, 60]
  expect page_ceilings([0, 2]) == [100, none, 100, none]
  expect page_ceilings([2, 3]) == [none, none, none, 60]
}

test "an overdue page that no longer matters doesn't stop the others from reading on" {
  views: List<View> = [
    view_of(list_of("Baku 1"), 1),
    view_of(list_of("Baku 2, Oslo 3"), 1),
    view_of(list_of("Baku 2, Oslo 3"), 1),
  ]

  expect plan_for(views, rivals(views), 2, overdue_pages: [0]).map(asked => asked.page is not none)
    == [false, true, true]
}

test "a silent seller is still asked when it couldn't beat a free offer" {
  views: List<View> = [view_of(list_of("Baku 0"), 1), View(), view_of(list_of("Baku 0"), 1)]

  // With one place, there's a cutoff, so its threshold is all that's asked for.
  for (top, count) in [(1, 0), (2, 2)] {
    expect plan_for(views, rivals(views), top)
      == [Question {}, Question { page: PageQuery { from: Mark {}, count } }, Question {}]
  }
}

// The total of each spend from `least` to `most`. With no `most`, it goes on past any small
// voucher.
fn totals_between(least: i128, most: i128?, voucher: Voucher?) -> List<i128> {
  spends = List.filled_by(Int((most else (least + 10)) - least) + 1, step => least + step)
  spends.map(spend => if voucher is some(given) and spend >= given.minimum {
    spend - given.off
  } else {
    spend
  })
}

// The last place among the trips that can be bought, with each at the most that it could come to.
fn plain_cutoff(views: [View], parts: [Part], voucher: Voucher?, top: Int) -> (i128, Text)? {
  worst = plain_trips(heard(views), parts, 6).map(((offered, destination)) => {
    // Nobody sells a part as this node, so every part counts.
    least = least_of_others(views, parts, views.size, destination)
    (
      totals_between(least, offered, voucher).max() else panic("an offer is below its bound"),
      destination,
    )
  })

  worst.sorted().get(top - 1)
}

fn expect_none_wasted(
  views: [View],
  parts: [Part],
  voucher: Voucher?,
  top: Int,
  node: Size,
  question: Question,
) {
  part = parts.first_where(each => each.sellers.has(node)) else panic("each node has a part")
  cutoff = plain_cutoff(views, parts, voucher, top)
  offered = plain_trips(heard(views), parts, 6)
  for asked in question.lookups {
    // Even the dearest price that could be sent would be the best offer so far.
    dearest = Int(asked.ceiling else 1000)
    var lists = heard(views)
    lists[node][asked.destination] = dearest
    expect plain_offer(lists, part, asked.destination) == (dearest, node)
    if cutoff is some(last) {
      least = dearest + least_of_others(views, parts, node, asked.destination)
      most = offered.first_where(trip => trip.1 == asked.destination)?.0
      expect totals_between(least, most, voucher).any(total => (total, asked.destination) <= last)
    }
  }

  if question.page is some(page) and page.count > 0 and cutoff is some((total, _)) {
    least = (page.ceiling else 1000) + least_of_others(views, parts, node, "unseen")
    expect totals_between(least, none, voucher).any(possible => possible <= total)
  }
}

fn follow_plan(market: Market, voucher: Voucher?, top: Top, seed: Int) {
  lists = market_lists(market)
  parts = market_parts(market)
  var rng = random.new(seed)
  var views = lists.map(_ => View())
  var overdue_pages = List<Size>()
  var rounds = 0
  while not rank(views, parts, voucher, top).is_certain {
    rounds += 1
    expect rounds <= 30

    questions = plan_for(views, parts, top, overdue_pages, voucher)
    expect questions.any(question => question != Question {})
    for node, question in questions {
      expect_none_wasted(views, parts, voucher, top, node, question)
    }

    // In the first ten rounds, a third of the questions go unanswered.
    overdue_pages.clear()
    for node, question in questions {
      if question == Question {} { continue }
      if rounds > 10 or rng.below(3) > 0 {
        views[node] = answered(views[node], Node(lists[node]), question)
      } else if question.page is not none {
        overdue_pages.push(node)
      }
    }
  }

  expect totals(rank(views, parts, voucher, top).settled) == plain_trips(lists, parts, top, voucher)
}

test "with rivals, the plan ends in certainty, and asks for nothing that's too dear or outbid" (
  market: Market,
  top: FewPlaces,
  seed: Int,
) {
  follow_plan(market, none, top, seed)
}

test "with a voucher too, the plan ends in certainty, and asks for nothing that's too dear" (
  market: Market,
  amounts: SmallVoucher,
  top: FewPlaces,
  seed: Int,
) {
  follow_plan(market, small_voucher(amounts), top, seed)
}

// The ceilings of each node's lookups, for one place and a voucher for 50 off.
fn ceilings_with(views: [View], minimum: Int) -> List<List<Total?>> {
  (parts, voucher) = (rivals(views), Voucher { off: 50, minimum })
  questions = plan_round(views, parts, voucher, standings(views, parts, voucher), 1, [])
  questions.map(question => question.lookups.map(asked => asked.ceiling))
}

test "a ceiling leaves room for the voucher only if earning it could beat the cutoff" {
  views: List<View> = [
    view_of(list_of("Lima 100, Oslo 110, Baku 120, Rome 130"), 2),
    view_of(list_of("Baku 10, Oslo 40, Lima 45, Rome 50"), 2),
  ]

  // Oslo costs 150, and both Baku and Lima would win a tie with it.
  expect ceilings_with(views, 200) == [[190], [100]]
  expect ceilings_with(views, 201) == [[140], [50]]
}

test "a trip isn't looked up for a voucher that its offers already fall short of" {
  views: List<View> = [
    view_of(list_of("Baku 10, Oslo 20"), 2),
    view_of(list_of("Lima 15"), 0),
    view_of(list_of("Baku 150, Oslo 170"), 2),
  ]

  // Baku costs 160, and Oslo's parts add up to between 185 and 190.
  expect ceilings_with(views, 191) == [[], [], []]
  expect ceilings_with(views, 190) == [[], [19], []]
}

test "with a silent seller, there's only nothing to ask once the other parts rule out every trip" {
  parts = [Part { sellers: [0, 1] }, Part { sellers: [2] }, Part { sellers: [3] }]
  for (transfers, is_certain) in [("Oslo 1", true), ("Riga 1", false)] {
    views = [list_of("Baku 1"), list_of("Riga 1"), list_of(transfers)].map(list => view_of(list, 1))
    expect (plan([View()] + views, parts, none, 1, []) is none) == is_certain
  }
}
