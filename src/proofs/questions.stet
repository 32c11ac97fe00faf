// Terms and lemmas for the proof that the plan asks for nothing that's useless, and that it asks
// for something while a place is open.
part of plan

// No part has both a silent seller and one that has answered.
spec fn are_unmixed(views: [View], parts: [Part]) -> Bool {
  every part in parts {
    not has_silent_seller(views, part)
      or every seller in part.sellers { views.get(seller)?.is_silent() != false }
  }
}

spec fn Need.is_fair(
  self,
  views: [View],
  part: Part,
  parts: [Part],
  voucher: Voucher?,
  cutoff: Cutoff?,
) -> Bool {
  asked = Lookup { destination: @destination, ceiling: @ceiling }
  is_best_heard(@best, views, part.sellers, @destination)
    and not (cutoff is some(last)
      and not is_useful_lookup(asked, part, views, parts, voucher, last))
}

spec fn Need.is_open_to(self, quote: Quote, turn: Int) -> Bool {
  :at_least(least) = quote else return false
  is_within(least, @ceiling) and not (@best is some(rival) and not rival.loses_to(least, turn))
}

spec fn Need.can_be_met(self, views: [View], part: Part) -> Bool {
  any turn, seller in part.sellers { @is_open_to(quote_from(views, seller, @destination), turn) }
}

// Any price that the lookup fetches from the seller with this turn would matter.
spec fn Need.is_met_by(self, asked: Lookup, turn: Int) -> Bool {
  asked.destination == @destination
    and if asked.ceiling is some(most) {
      not (@ceiling is some(limit) and most > limit)
        and not (@best is some(rival) and not rival.loses_to(most, turn))
    } else {
      @ceiling is none and @best is none
    }
}

// Nothing has been added but lookups by this part's sellers, for these needs.
spec fn adds_lookups(before: [Question], after: [Question], part: Part, needs: [Need]) -> Bool {
  after.size == before.size and every node, question in after {
    question.page == before[node].page and every asked in question.lookups {
      before[node].lookups.has(asked) or any turn, seller in part.sellers {
        seller == node and any wanted in needs { wanted.is_met_by(asked, turn) }
      }
    }
  }
}

spec fn is_within_gap(page: PageQuery, node: Size, part: Part, views: [View], gap: Total?) -> Bool {
  part.sellers.has(node)
    and if gap is some(amount) {
      page.ceiling is some(most)
        and threshold(views, part) is some(least)
        and most <= least + amount
    } else {
      true
    }
}

// The part has more to send, and all its sellers are among the readers.
spec fn is_read_by(part: Part, readers: [Size], views: [View]) -> Bool {
  threshold(views, part) is not none
    and every seller in part.sellers { seller >= views.size or readers.has(seller) }
}
