// The least that a trip can cost, given what's been heard from each node.
import ./offers { are_true_of, bidding, cheapest_price, has_silent_seller, least_price }
import ./parts { Part }
import ./price_list { Cents, Destination, Mark, Prices, Total }
import ./view { View }
import ./voucher { Voucher, after_voucher, lowest_total, total_for, within_reach }

// A trip's spend is what its parts add up to, and its total is that less any voucher that it earns.
// Until every part's price and seller are sure, `least` is only a lower bound on the total, and
// `least_spend` on the spend. Once each part has an offer, `offered` is the spend on the best ones.
pub data Trip {
  destination: Destination,
  least: Total,
  least_spend: Total,
  offered: Total?,
  is_priced: Bool,
}

// Every destination that no node has mentioned comes after this total and name. `spend` is the
// least that its parts add up to.
pub data Horizon { spend: Total, total: Total, name: Text }

pub fn Trip.precedes(self, other: Trip) -> Bool {
  @least < other.least or (@least == other.least and @destination < other.destination)
}

// What the best offers come to after the voucher, or none if a part has no offer yet.
pub fn Trip.offered_total(self, voucher: Voucher?) -> Total? {
  claim if @offered is some(spend) {
    result is some(total) and total == after_voucher(spend, voucher)
  } else {
    result is none
  }

  total_for(try @offered, voucher)
}

pub fn Trip.beats_unseen(self, unseen: Horizon?) -> Bool {
  comes_before_unseen(@least, @destination, unseen)
}

// Whether this total and name come before every destination that no node has mentioned.
pub fn comes_before_unseen(total: Total, destination: Destination, unseen: Horizon?) -> Bool {
  limit = unseen else return true
  total < limit.total or (total == limit.total and destination <= limit.name)
}

pub spec fn is_offered(lists: [Prices], parts: [Part], destination: Destination) -> Bool {
  every part in parts { cheapest_price(part, lists, destination) is not none }
}

// This is only meaningful for a destination that's offered.
pub spec fn full_spend(lists: [Prices], parts: [Part], destination: Destination) -> Int {
  parts.sum(part => cheapest_price(part, lists, destination) else 0)
}

pub spec fn full_total(
  lists: [Prices],
  parts: [Part],
  voucher: Voucher?,
  destination: Destination,
) -> Int {
  after_voucher(full_spend(lists, parts, destination), voucher)
}

// The total can be above what's offered, if a cheaper offer loses the trip its voucher.
pub spec fn Trip.is_true_of(self, lists: [Prices], parts: [Part], voucher: Voucher?) -> Bool {
  spend = full_spend(lists, parts, @destination)
  total = full_total(lists, parts, voucher, @destination)
  if @offered is some(most) {
    is_offered(lists, parts, @destination)
      and @least_spend <= spend <= most
      and @least <= total
      and ((@least_spend == most and @least == total) or not @is_priced)
  } else {
    not @is_priced
      and (not is_offered(lists, parts, @destination)
        or (@least_spend <= spend and @least <= total))
  }
}

pub spec fn least_spend(views: [View], parts: [Part], destination: Destination) -> Int {
  parts.sum(part => least_price(views, part, destination) else 0)
}

pub spec fn best_price(views: [View], part: Part, destination: Destination) -> Cents? {
  bidding(views, part, destination)?.best?.price
}

// What's offered is the sum of the best offers, once each part has one.
pub spec fn Trip.adds_up(self, views: [View], parts: [Part]) -> Bool {
  if @offered is some(spend) {
    (every part in parts { best_price(views, part, @destination) is not none })
      and spend == parts.sum(part => best_price(views, part, @destination) else 0)
  } else {
    any part in parts { best_price(views, part, @destination) is none }
  }
}

// The trip can be bought for what's offered. If it's priced, each of those offers is the cheapest.
pub spec fn Trip.has_true_offers(self, views: [View], parts: [Part], lists: [Prices]) -> Bool {
  @adds_up(views, parts) and every part in parts {
    bidding(views, part, @destination) is some(known)
      and known.is_true_of(part, lists, @destination)
      and (known.is_sure or not @is_priced)
  }
}

// The bound on the total is the lowest that the bounds on the spend allow.
pub spec fn Trip.allows_for(self, voucher: Voucher?) -> Bool {
  @least == lowest_total(@least_spend, within_reach(voucher, @offered))
}

pub spec fn is_ruled_out(views: [View], parts: [Part], destination: Destination) -> Bool {
  any part in parts { least_price(views, part, destination) is none }
}

// Returns none if some part is known to have no seller that lists the destination.
pub fn estimate(
  views: [View],
  parts: [Part],
  voucher: Voucher?,
  destination: Destination,
) -> Trip? {
  claim if result is some(trip) { trip.destination == destination }
  claim every lists: List<Prices> {
    if are_true_of(views, lists) {
      if result is some(trip) {
        trip.is_true_of(lists, parts, voucher)
      } else {
        not is_offered(lists, parts, destination)
      }
    }
  }

  // It uses all that has been heard.
  claim (result is none) == is_ruled_out(views, parts, destination)
  claim if result is some(trip) {
    trip.least_spend == least_spend(views, parts, destination)
      and trip.allows_for(voucher)
      and trip.is_priced
        == every part in parts { bidding(views, part, destination)?.is_sure == true }
  }

  claim if result is some(trip) {
    trip.adds_up(views, parts) and trip.least_spend <= (trip.offered else trip.least_spend)
  }

  claim every lists: List<Prices> {
    if are_true_of(views, lists) and result is some(trip) {
      trip.has_true_offers(views, parts, lists)
    }
  }

  // No total is taken as known while a node is silent.
  claim if (any part in parts { has_silent_seller(views, part) }) and result is some(trip) {
    not trip.is_priced
  }

  var spend: Total = 0, offered: Total? = 0, is_priced = true
  for part in parts {
    known = try bidding(views, part, destination)
    spend += known.least
    offered = if offered is some(so_far) and known.best is some(offer) {
      so_far + offer.price
    } else {
      none
    }

    if not known.is_sure { is_priced = false }
  }

  Trip {
    destination,
    least: lowest_total(spend, within_reach(voucher, offered)),
    least_spend: spend,
    offered,
    is_priced,
  }
}

pub spec fn is_unseen(views: [View], destination: Destination) -> Bool {
  every view in views { not view.quotes.has(destination) }
}

pub spec fn Horizon.is_before(self, total: Int, destination: Destination) -> Bool {
  @total < total or (@total == total and @name < destination)
}

// The lowest threshold among the part's sellers, or none if all their lists have ended.
pub spec fn threshold(views: [View], part: Part) -> Cents? {
  opaque

  claim if result is some(price) {
    any seller in part.sellers { views.get(seller)?.frontier?.price == price }
  }

  claim every seller in part.sellers {
    if views.get(seller)?.frontier?.price is some(price) {
      result is some(least) and least <= price
    }
  }

  part.sellers.filter_map(seller => views.get(seller)?.frontier?.price).min()
}

// Returns the earliest of its sellers' frontiers.
pub fn frontier(views: [View], part: Part) -> Mark? {
  claim result?.price == threshold(views, part)
  claim every lists: List<Prices>, destination: Destination {
    if are_true_of(views, lists)
        and is_unseen(views, destination)
        and cheapest_price(part, lists, destination) is some(price) {
      result is some(mark) and mark.is_before(price, destination)
    }
  }

  var earliest: Mark? = none
  for at, seller in part.sellers {
    invariant earliest is none
      or any earlier in part.sellers[..at] { views.get(earlier)?.frontier == earliest }
    invariant every earlier in part.sellers[..at] {
      if views.get(earlier)?.frontier is some(mark) {
        earliest is some(found) and not mark.is_before(found.price, found.name)
      }
    }

    mark = views[seller].frontier else continue
    if not (earliest is some(found) and found.is_before(mark.price, mark.name)) { earliest = mark }
  }

  earliest
}

// Returns none if all of some part's lists have been read to their ends, since every trip has then
// been mentioned.
//
// An unseen trip's parts cost at least the sum of their frontiers. To cost just that, it has to tie
// with every one, and so its name comes after all of theirs. That settles a ranking without reading
// a long run of equal prices to its end.
pub fn horizon(views: [View], parts: [Part], voucher: Voucher?) -> Horizon? {
  claim every lists: List<Prices>, destination: Destination {
    if are_true_of(views, lists)
        and is_unseen(views, destination)
        and is_offered(lists, parts, destination) {
      result is some(found)
        and found.is_before(full_total(lists, parts, voucher, destination), destination)
    }
  }

  claim (result is none) == any part in parts { threshold(views, part) is none }
  claim if result is some(found) {
    found.spend == parts.sum(part => threshold(views, part) else 0)
      and found.total == lowest_total(found.spend, voucher)
  }

  var spend: Total = 0, name = ""
  for at, part in parts {
    invariant spend == parts[..at].sum(earlier => threshold(views, earlier) else 0)
    invariant every lists: List<Prices>, destination: Destination {
      if are_true_of(views, lists)
          and is_unseen(views, destination)
          and is_offered(lists, parts, destination) {
        so_far = full_spend(lists, parts[..at], destination)
        spend < so_far or (spend == so_far and name < destination)
      }
    }

    mark = try frontier(views, part)
    spend += mark.price
    if mark.name > name { name = mark.name }
  }

  // If a higher spend can have the same total, a trip with any name can.
  total = lowest_total(spend, voucher)
  if lowest_total(spend + 1, voucher) == total { name = "" }
  Horizon { spend, total, name }
}
