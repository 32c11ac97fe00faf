// What's known of one part's price for a destination, given what's been heard from its sellers.
import ./messages { Quote }
import ./parts { Part }
import ./price_list { Cents, Destination, Prices }
import ./view { View }

// `turn` is the seller's position among its part's sellers.
pub data Offer { price: Cents, turn: Size }

// No seller charges less than `least`. `best` is the best offer that has been heard, and it's sure
// if no other seller could take its place.
pub data Bidding { least: Cents, best: Offer?, is_sure: Bool }

pub spec fn are_true_of(views: [View], lists: [Prices]) -> Bool {
  views.size == lists.size and every i in 0..views.size { views[i].is_true_of(lists[i]) }
}

pub spec fn listed_price(lists: [Prices], seller: Size, destination: Destination) -> Cents? {
  lists.get(seller)?.get(destination)
}

// The part's price by the complete lists, or none if no seller lists the destination.
pub spec fn cheapest_price(part: Part, lists: [Prices], destination: Destination) -> Cents? {
  opaque

  claim if result is some(price) {
    any seller in part.sellers { listed_price(lists, seller, destination) == price }
  }

  claim every seller in part.sellers {
    if listed_price(lists, seller, destination) is some(price) {
      result is some(least) and least <= price
    }
  }

  part.sellers.filter_map(seller => listed_price(lists, seller, destination)).min()
}

pub spec fn Offer.is_listed(self, part: Part, lists: [Prices], destination: Destination) -> Bool {
  part.sellers.get(@turn) is some(seller) and listed_price(lists, seller, destination) == @price
}

pub spec fn Offer.loses_to(self, price: Int, turn: Int) -> Bool {
  price < @price or (price == @price and turn < @turn)
}

// It's listed, no seller is cheaper, and none that's named earlier is as cheap.
pub spec fn Offer.is_cheapest(self, part: Part, lists: [Prices], destination: Destination) -> Bool {
  @is_listed(part, lists, destination) and every turn, seller in part.sellers {
    not (listed_price(lists, seller, destination) is some(price) and @loses_to(price, turn))
  }
}

pub spec fn Bidding.is_true_of(
  self,
  part: Part,
  lists: [Prices],
  destination: Destination,
) -> Bool {
  not (cheapest_price(part, lists, destination) is some(price) and price < @least)
    and if @best is some(offer) {
      offer.is_listed(part, lists, destination)
        and (not @is_sure or offer.is_cheapest(part, lists, destination))
    } else {
      not @is_sure
    }
}

pub spec fn quote_from(views: [View], seller: Size, destination: Destination) -> Quote {
  views.get(seller)?.quote(destination) else :unlisted
}

// The least that a seller could charge, unless it's known not to list the destination.
pub spec fn bound_from(views: [View], seller: Size, destination: Destination) -> Cents? {
  match quote_from(views, seller, destination) {
    :exactly(price) | :at_least(price) => price
    :unlisted => none
  }
}

pub spec fn least_price(views: [View], part: Part, destination: Destination) -> Cents? {
  opaque

  claim if result is some(price) {
    any seller in part.sellers { bound_from(views, seller, destination) == price }
  }

  claim every seller in part.sellers {
    if bound_from(views, seller, destination) is some(price) {
      result is some(least) and least <= price
    }
  }

  part.sellers.filter_map(seller => bound_from(views, seller, destination)).min()
}

// This offer has been heard, and none that beats it has. With no offer, none has been heard.
pub spec fn is_best_heard(
  best: Offer?,
  views: [View],
  sellers: [Size],
  destination: Destination,
) -> Bool {
  (if best is some(offer) {
    sellers.get(offer.turn) is some(seller)
      and quote_from(views, seller, destination) == :exactly(offer.price)
  } else {
    true
  })
    and every turn, seller in sellers {
      if quote_from(views, seller, destination) is :exactly(price) {
        best is some(offer) and not offer.loses_to(price, turn)
      } else {
        true
      }
    }
}

// The same, if each seller that hasn't sent its price were to offer the least that it could.
pub spec fn is_best_possible(
  best: Offer?,
  views: [View],
  sellers: [Size],
  destination: Destination,
) -> Bool {
  (if best is some(offer) {
    sellers.get(offer.turn) is some(seller)
      and bound_from(views, seller, destination) == offer.price
  } else {
    true
  })
    and every turn, seller in sellers {
      if bound_from(views, seller, destination) is some(price) {
        best is some(offer) and not offer.loses_to(price, turn)
      } else {
        true
      }
    }
}

// Some seller that hasn't sent its price could charge just `least`, which would beat the best
// offer.
pub spec fn could_be_outbid(
  best: Offer?,
  least: Int,
  views: [View],
  part: Part,
  destination: Destination,
) -> Bool {
  any turn, seller in part.sellers {
    quote_from(views, seller, destination) is :at_least(price)
      and price == least
      and not (best is some(offer) and not offer.loses_to(least, turn))
  }
}

pub spec fn has_silent_seller(views: [View], part: Part) -> Bool {
  any seller in part.sellers { views.get(seller)?.is_silent() == true }
}

// Returns none if every seller is known not to list the destination.
pub fn bidding(views: [View], part: Part, destination: Destination) -> Bidding? {
  claim every lists: List<Prices> {
    if are_true_of(views, lists) {
      if result is some(known) {
        known.is_true_of(part, lists, destination)
      } else {
        cheapest_price(part, lists, destination) is none
      }
    }
  }

  // It uses all that has been heard.
  claim result?.least == least_price(views, part, destination)
  claim is_best_heard(result?.best, views, part.sellers, destination)
  claim if result is some(known) {
    known.is_sure
      == (not has_silent_seller(views, part)
        and is_best_possible(known.best, views, part.sellers, destination))
  }

  // A silent seller might offer anything.
  claim if has_silent_seller(views, part) { result is some(known) and not known.is_sure }

  // Otherwise, an offer is only in doubt for a reason.
  claim if result is some(known) and not known.is_sure {
    (has_silent_seller(views, part) and known.best is not none)
      or could_be_outbid(known.best, known.least, views, part, destination)
  }

  // `lowest` is the best that any seller could do, whether or not it has made that offer.
  var lowest: Offer? = none, best: Offer? = none, has_heard_all = true
  for turn, seller in part.sellers {
    invariant is_best_heard(best, views, part.sellers[..turn], destination)
    invariant is_best_possible(lowest, views, part.sellers[..turn], destination)
    invariant has_heard_all
      == every earlier in part.sellers[..turn] { views.get(earlier)?.is_silent() != true }

    if views[seller].is_silent() { has_heard_all = false }
    match views[seller].quote(destination) {
      :exactly(price) => {
        lowest = better(lowest, Offer { price, turn })
        best = better(best, Offer { price, turn })
      }
      :at_least(price) => lowest = better(lowest, Offer { price, turn })
      :unlisted => {}
    }
  }

  Bidding { least: (try lowest).price, best, is_sure: has_heard_all and best == lowest }
}

fn better(earlier: Offer?, later: Offer) -> Offer {
  if earlier is some(offer) and offer.price <= later.price { offer } else { later }
}
