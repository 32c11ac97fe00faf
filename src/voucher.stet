// What a voucher does to a trip's total. A trip's spend is what its parts add up to. A higher spend
// can have a lower total, so the bounds on a total aren't just the totals of those on its spend.
import ./price_list { Cents, Total }

// A trip whose parts add up to `minimum` or more costs `off` less.
pub data Voucher { off: Cents, minimum: Cents } where 0 < off <= minimum

// The total of a trip with this spend.
pub spec fn after_voucher(spend: Int, voucher: Voucher?) -> Int {
  if voucher is some(given) and spend >= given.minimum { spend - given.off } else { spend }
}

pub fn amount_off(spend: Total, voucher: Voucher?) -> Cents {
  claim spend - result == after_voucher(spend, voucher)

  given = voucher else return 0
  if spend < given.minimum { 0 } else { given.off }
}

pub fn total_for(spend: Total, voucher: Voucher?) -> Total {
  claim result == after_voucher(spend, voucher)

  // The voucher comes off once at most, and nobody is paid to travel.
  claim result >= 0 and (result == spend or spend - result == voucher?.off)

  spend - amount_off(spend, voucher)
}

// The voucher, unless the most that the spend can be falls short of it.
pub fn within_reach(voucher: Voucher?, most: Total?) -> Voucher? {
  if voucher is some(given) and most is some(spend) and spend < given.minimum {
    none
  } else {
    voucher
  }
}

// The lowest total of any spend from `least` up.
pub fn lowest_total(least: Total, voucher: Voucher?) -> Total {
  claim every spend: Int { spend < least or result <= after_voucher(spend, voucher) }
  claim result == after_voucher(least, voucher)
    or (voucher is some(given)
      and least < given.minimum
      and result == after_voucher(given.minimum, voucher))

  given = voucher else return least
  min(least, max(least, given.minimum) - given.off)
}

// The highest total of any spend from `least` to `most`.
pub fn highest_total(least: Total, most: Total, voucher: Voucher?) -> Total {
  claim every spend: Int {
    spend < least or spend > most or after_voucher(spend, voucher) <= result
  }

  claim result == after_voucher(most, voucher)
    or (voucher is some(given)
      and least < given.minimum <= most
      and result == after_voucher(given.minimum - 1, voucher))

  total = total_for(most, voucher)
  given = voucher else return total
  if least < given.minimum <= most { max(total, given.minimum - 1) } else { total }
}

// The most that the spend can be, if the total is to be no more than this.
pub fn highest_spend(total: Total, voucher: Voucher?) -> Total {
  claim after_voucher(result, voucher) == total
  claim every spend: Int { spend <= result or after_voucher(spend, voucher) > total }

  given = voucher else return total
  if total + given.off >= given.minimum { total + given.off } else { total }
}
