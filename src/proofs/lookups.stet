// Terms for the proof that each lookup is useful, and that there's one while a contender isn't
// priced.
part of lookups

spec fn Need.is_fair(
  self,
  views: [View],
  part: Part,
  parts: [Part],
  voucher: Voucher?,
  cutoff: Cutoff?,
) -> Bool {
  asked = Lookup { destination: @destination, ceiling: @ceiling }
  is_best_heard(@best, views, part.sellers, @destination)
    and not (cutoff is some(last)
      and not is_useful_lookup(asked, part, views, parts, voucher, last))
}

spec fn Need.is_open_to(self, quote: Quote, turn: Int) -> Bool {
  :at_least(least) = quote else return false
  is_within(least, @ceiling) and not (@best is some(rival) and not rival.loses_to(least, turn))
}

spec fn Need.can_be_met(self, views: [View], part: Part) -> Bool {
  any turn, seller in part.sellers { @is_open_to(quote_from(views, seller, @destination), turn) }
}

// Any price that the lookup fetches from the seller with this turn would matter.
spec fn Need.is_met_by(self, asked: Lookup, turn: Int) -> Bool {
  asked.destination == @destination
    and if asked.ceiling is some(most) {
      not (@ceiling is some(limit) and most > limit)
        and not (@best is some(rival) and not rival.loses_to(most, turn))
    } else {
      @ceiling is none and @best is none
    }
}

// Nothing has been added but lookups by this part's sellers, for these needs.
spec fn adds_lookups(before: [Question], after: [Question], part: Part, needs: [Need]) -> Bool {
  after.size == before.size and every node, question in after {
    question.page == before[node].page and every asked in question.lookups {
      before[node].lookups.has(asked) or any turn, seller in part.sellers {
        seller == node and any wanted in needs { wanted.is_met_by(asked, turn) }
      }
    }
  }
}
