// Terms for the claims that a plan asks for nothing that's useless, and that it asks for something
// while a place is open.
import ../bounds { best_price, is_ruled_out, least_spend, threshold }
import ../cutoff { Cutoff, Top, cutoff_among }
import ../messages { Lookup, Question }
import ../offers { least_price, quote_from }
import ../parts { Part }
import ../price_list { Destination, PageQuery }
import ../ranking { standings }
import ../silent_sellers { answering }
import ../view { View }
import ../voucher { Voucher, after_voucher }

// A trip whose parts add up to `least` or more could have a total of `most` or less.
pub spec fn could_come_to(most: Int, least: Int, voucher: Voucher?) -> Bool {
  least <= most
    or (voucher is some(given) and after_voucher(max(least, given.minimum), voucher) <= most)
}

// The voucher, unless the trip has an offer for every part, and they add up to too little.
pub spec fn earnable(
  views: [View],
  parts: [Part],
  voucher: Voucher?,
  destination: Destination,
) -> Voucher? {
  given = try voucher
  falls_short = (every part in parts { best_price(views, part, destination) is not none })
    and parts.sum(part => best_price(views, part, destination) else 0) < given.minimum
  if falls_short { none } else { voucher }
}

// Even at its ceiling, the price would leave its trip a chance of beating the cutoff, or of being
// it.
pub spec fn is_useful_lookup(
  asked: Lookup,
  part: Part,
  views: [View],
  parts: [Part],
  voucher: Voucher?,
  cutoff: Cutoff,
) -> Bool {
  ceiling = asked.ceiling else return false
  others = least_spend(views, parts, asked.destination)
    - (least_price(views, part, asked.destination) else 0)
  most = if asked.destination <= cutoff.destination { cutoff.most } else { cutoff.most - 1 }
  not is_ruled_out(views, parts, asked.destination)
    and could_come_to(most, others + ceiling, earnable(views, parts, voucher, asked.destination))
}

// Even at its ceiling, an offer from the seller with this turn would beat each that has been heard.
pub spec fn would_outbid(asked: Lookup, turn: Int, part: Part, views: [View]) -> Bool {
  every rival, seller in part.sellers {
    if quote_from(views, seller, asked.destination) is :exactly(price) {
      asked.ceiling is some(most) and (most < price or (most == price and turn < rival))
    } else {
      true
    }
  }
}

// Even at its ceiling, a price and the other parts' thresholds leave room for a total that's no
// more than the cutoff.
pub spec fn is_useful_page(
  asked: PageQuery,
  part: Part,
  views: [View],
  parts: [Part],
  voucher: Voucher?,
  cutoff: Cutoff,
) -> Bool {
  ceiling = asked.ceiling else return false
  others = parts.sum(each => threshold(views, each) else 0) - (threshold(views, part) else 0)
  (every each in parts { threshold(views, each) is not none })
    and could_come_to(cutoff.most, others + ceiling, voucher)
}

// A lookup by the seller with this turn is for an offer that could matter.
pub spec fn could_matter(
  asked: Lookup,
  turn: Int,
  part: Part,
  views: [View],
  parts: [Part],
  voucher: Voucher?,
  cutoff: Cutoff?,
) -> Bool {
  would_outbid(asked, turn, part, views)
    and not (cutoff is some(last)
      and not is_useful_lookup(asked, part, views, parts, voucher, last))
}

// A question to this node asks for no price that's too high to beat the cutoff, and looks up none
// that would lose to a rival's.
pub spec fn is_useful(
  question: Question,
  node: Int,
  views: [View],
  parts: [Part],
  voucher: Voucher?,
  cutoff: Cutoff?,
) -> Bool {
  (every asked in question.lookups {
    any part in parts {
      any turn, seller in part.sellers {
        seller == node and could_matter(asked, turn, part, views, parts, voucher, cutoff)
      }
    }
  })
    and if question.page is some(asked) and asked.count > 0 and cutoff is some(last) {
      any part in parts {
        (any seller in part.sellers { seller == node })
          and is_useful_page(asked, part, views, parts, voucher, last)
      }
    } else {
      true
    }
}

// The question is useful by all that's known of the sellers that answer.
pub spec fn is_worth_asking(
  question: Question,
  node: Int,
  views: [View],
  parts: [Part],
  voucher: Voucher?,
  top: Top,
) -> Bool {
  going_on = answering(views, parts)
  is_useful(
    question,
    node,
    views,
    going_on,
    voucher,
    cutoff_among(standings(views, going_on, voucher).trips, voucher, top),
  )
}

pub spec fn asks_something(questions: [Question]) -> Bool {
  any question in questions { question.page is not none or not question.lookups.is_empty() }
}
