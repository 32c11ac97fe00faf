// What a voucher does to a trip's total. A higher sum can have a lower total, so the bounds on a
// total aren't just the totals of the bounds on its sum.
import ./price_list { Cents, Total }

// A trip whose parts add up to `minimum` or more costs `off` less.
pub data Voucher { off: Cents, minimum: Cents } where 0 < off <= minimum

// The total of a trip whose parts add up to this sum.
pub spec fn after_voucher(sum: Int, voucher: Voucher?) -> Int {
  if voucher is some(terms) and sum >= terms.minimum { sum - terms.off } else { sum }
}

pub fn amount_off(sum: Total, voucher: Voucher?) -> Cents {
  claim sum - result == after_voucher(sum, voucher)

  terms = voucher else return 0
  if sum < terms.minimum { 0 } else { terms.off }
}

pub fn total_for(sum: Total, voucher: Voucher?) -> Total {
  claim result == after_voucher(sum, voucher)

  // The voucher comes off once at most, and nobody is paid to travel.
  claim result >= 0 and (result == sum or sum - result == voucher?.off)

  sum - amount_off(sum, voucher)
}

// The voucher, unless the parts are known to add up to no more than a sum that falls short of it.
pub fn within_reach(voucher: Voucher?, most: Total?) -> Voucher? {
  if voucher is some(terms) and most is some(sum) and sum < terms.minimum { none } else { voucher }
}

// The lowest total of any sum from `least` up.
pub fn lowest_total(least: Total, voucher: Voucher?) -> Total {
  claim every sum: Int { sum < least or result <= after_voucher(sum, voucher) }
  claim result == after_voucher(least, voucher)
    or (voucher is some(terms)
      and least < terms.minimum
      and result == after_voucher(terms.minimum, voucher))

  terms = voucher else return least
  min(least, max(least, terms.minimum) - terms.off)
}

// The highest total of any sum from `least` to `most`.
pub fn highest_total(least: Total, most: Total, voucher: Voucher?) -> Total {
  claim every sum: Int {
    sum < least or sum > most or after_voucher(sum, voucher) <= result
  }

  claim result == after_voucher(most, voucher)
    or (voucher is some(terms)
      and least < terms.minimum <= most
      and result == after_voucher(terms.minimum - 1, voucher))

  total = total_for(most, voucher)
  terms = voucher else return total
  if least < terms.minimum <= most { max(total, terms.minimum - 1) } else { total }
}

// The most that the parts can add up to, if the total is to be no more than this.
pub fn highest_sum(total: Total, voucher: Voucher?) -> Total {
  claim after_voucher(result, voucher) == total
  claim every sum: Int { sum <= result or after_voucher(sum, voucher) > total }

  terms = voucher else return total
  if total + terms.off >= terms.minimum { total + terms.off } else { total }
}
