import ./messages { Request, RequestId }
import ./node { Node }
import ./price_list { Mark }
import ./ranking { rank }
import ./samples { SmallWorld, apart, list_of, plain_ranking, small_lists, totals, view_of }

test "each node is first asked for its best few" {
  opening = Question { page: PageQuery { from: Mark {}, count: 3 } }
  expect plan([View(), View()], apart(2), 3) == [opening, opening]
}

test "the trips that were mentioned are priced before more is read" {
  flights = view_of(list_of("Baku 100, Oslo 110"), 1)
  hotels = view_of(list_of("Oslo 10, Baku 50"), 1)
  expect plan([flights, hotels], apart(2), 1) == [
    Question { lookups: [Lookup { destination: "Oslo" }] },
    Question { lookups: [Lookup { destination: "Baku" }] },
  ]
}

test "a cutoff puts a ceiling on all that's asked" {
  flights = view_of(list_of("Lima 100, Oslo 110, Baku 120, Rome 130"), 2)
  hotels = view_of(list_of("Baku 10, Oslo 40, Lima 45, Rome 50"), 2)

  // Oslo costs 150, and the thresholds add up to 165, so only Baku and Lima can beat it.
  expect plan([flights, hotels], apart(2), 1) == [
    Question { lookups: [Lookup { destination: "Baku", ceiling: 140 }] },
    Question { lookups: [Lookup { destination: "Lima", ceiling: 50 }] },
  ]
}

fn answered(take view: View, node: Node, take question: Question) -> View {
  id = RequestId { search: 0, node: 0, number: 0 }
  view.learn(node.answer(Request { id, ends_by: 1s, question }))
  view
}

test "the nodes share the gap between their thresholds and the cutoff" {
  flights = list_of("Baku 100, Oslo 110, Lima 500")
  hotels = list_of("Lima 10, Oslo 20, Baku 90")
  views: List<View> = [
    answered(view_of(flights, 1), Node(flights), Question {
      lookups: [Lookup { destination: "Lima" }],
    }),
    answered(view_of(hotels, 1), Node(hotels), Question {
      lookups: [Lookup { destination: "Baku" }],
    }),
  ]

  // Baku costs 190, and the thresholds add up to 130.
  expect plan(views, apart(2), 1).map(question => question.page?.ceiling) == [140, 50]

  // While a page is overdue, only its node reads on, so it has the whole gap.
  expect plan(views, apart(2), 1, overdue: [1]).map(question => question.page?.ceiling)
    == [none, 80]
  expect plan(views, apart(2), 1, overdue: [1])[0] == Question {}
}

// The least that a trip could cost, if this node's price for it were `price`.
fn least_with(views: [View], node: Size, price: Int, destination: Str) -> i128 {
  var total = i128(price)
  for other, view in views {
    if other == node { continue }
    match view.quote(destination) {
      :exactly(cents) | :at_least(cents) => total += cents
      :unlisted => panic("a trip that's ruled out was asked about")
    }
  }

  total
}

type FewPlaces = Int where 1 <= it <= 4

test "following the plan ends in certainty, and asks for nothing that's too dear to win" (
  world: SmallWorld,
  top: FewPlaces,
) {
  lists = small_lists(world)
  parts = apart(lists.size)
  var views = lists.map(_ => View()), rounds = 0
  while not rank(views, parts, top).is_certain {
    rounds += 1
    expect rounds <= 12

    questions = plan(views, parts, top)
    if standings(views, parts).trips.filter(trip => trip.is_priced).get(top - 1) is some(last) {
      for node, question in questions {
        for asked in question.lookups {
          ceiling = asked.ceiling else panic("a lookup has no ceiling")
          dearest = least_with(views, node, Int(ceiling), asked.destination)
          expect (dearest, asked.destination) < (last.least, last.destination)
        }

        if question.page is some(page) {
          ceiling = page.ceiling else panic("a page has no ceiling")
          expect least_with(views, node, Int(ceiling), "unseen") <= last.least
        }
      }
    }

    for node, question in questions {
      views[node] = answered(views[node], Node(lists[node]), question)
    }
  }

  expect totals(rank(views, parts, top).settled) == plain_ranking(lists, top)
}
