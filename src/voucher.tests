const fifty_off = Voucher { off: 50, minimum: 200 }

test "the voucher comes off once, from the minimum spend up" {
  for (spend, total) in [(0, 0), (199, 199), (200, 150), (400, 350)] {
    expect total_for(spend, fifty_off) == total and total_for(spend, none) == spend
  }

  expect total_for(25, Voucher { off: 25, minimum: 25 }) == 0
}

test "a voucher is out of reach once the offers add up to less than its minimum spend" {
  expect within_reach(fifty_off, 199) is none
  expect within_reach(fifty_off, 200) == fifty_off and within_reach(fifty_off, none) == fifty_off
}

test "each bound is what trying every spend gives" {
  voucher: Voucher? = each(none, Voucher { off: each(1, 3, 6), minimum: 6 })
  totals = List.filled_by(20, spend => total_for(spend, voucher))
  for least in 0..10 {
    expect lowest_total(least, voucher) == totals[least..].min()
    expect totals.find_last_where(total => total <= least) == Int(highest_spend(least, voucher))
    for most in least..10 {
      expect highest_total(least, most, voucher) == totals[least..most + 1].max()
    }
  }
}
