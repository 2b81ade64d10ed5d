fn tier(low: Amount, high: Amount, top: Int, bottom: Int) -> Tier {
  Tier { low, high, rate: fraction.ratio(top, bottom) }
}

test "the size of the whole conversion picks the rate, and both fees come out" {
  tiers = [tier(100, 999, 3, 2), tier(1000, 5000, 8, 5)]
  quote = Quote { name: "q", from: 1, to: 0, fee_before: 10, fee_after: 7, tiers }
  expect quote.payout(99) is none
  expect quote.payout(100) == 128
  expect quote.payout(999) == 1476  // 1476.5, rounded down
  expect quote.payout(1000) == 1577
  expect quote.payout(5000) == 7977
  expect quote.payout(5001) is none
}

test "a conversion brings at least a unit, and at most the largest amount" {
  quote = Quote { name: "q", from: 1, to: 0, fee_after: 20, tiers: [tier(1, max_amount, 10, 1)] }
  last = max_amount / 10 + 2
  expect quote.payout(2) is none
  expect quote.payout(last) == max_amount
  expect quote.payout(last + 1) is none
  expect quote.tiers_within(0, max_amount) == [tier(3, last, 10, 1)]
}

test "a quote with a lot takes only whole lots, which include its flat fee" {
  quote = Quote {
    name: "q",
    from: 1,
    to: 0,
    fee_before: 10,
    lot: 100,
    tiers: [tier(150, 450, 3, 2)],
  }

  expect quote.payout(200) == 285
  expect quote.payout(each(100, 199, 201, 210, 500)) is none
  expect quote.spend_for(quote.tiers[0], 286) == 300
  expect quote.tiers_within(0, max_amount) == [tier(200, 400, 3, 2)]
}

type Small = Int where 1 <= it <= 7
type Spend = Int where 0 <= it <= 40

test "trimming keeps every spend that wastes nothing, and ends on one" (
  rates: [(Small, Small); 2],
  fees: (Small, Small),
  lot: Small?,
  low: Spend,
  high: Spend,
) {
  tiers = [tier(3, 17, rates[0].0, rates[0].1), tier(18, 35, rates[1].0, rates[1].1)]
  var quote = Quote {
    name: "q",
    from: 1,
    to: 0,
    fee_before: fees.0 - 1,
    fee_after: fees.1 - 1,
    tiers,
  }

  if lot is some(units) { quote.lot = units }
  step = lot else 1
  trimmed = quote.tiers_within(low, high)
  for spend in 1..=40 {
    is_offered = low <= spend <= high and quote.payout(spend) is not none
    is_thrifty = tiers.any(each => spend - step < each.low <= spend)
      or spend < step
      or quote.payout(spend - step) != quote.payout(spend)
    is_kept = spend % step == 0 and trimmed.any(each => each.low <= spend <= each.high)
    if is_kept { expect is_offered }
    if is_offered and is_thrifty { expect is_kept }
    if trimmed.any(each => spend == each.low or spend == each.high) {
      expect is_kept and is_thrifty
    }
  }
}
