// Compares the search with trying every plan, on sheets that are small enough for that.
import random
import ./quotes { Quote, Tier }
import ./reader
import ./sheet { Bill, Currency, Holding }

const thursday = 0
const last_day = 5  // the Tuesday after

fn random_sheet(seed: Int) -> Sheet {
  var rng = random.new(seed), sheet = Sheet { today: thursday }
  for code in ["A", "B", "C"][..rng.between(2, 3)] {
    worth = fraction.ratio(rng.between(2, 6), rng.between(1, 3))
    sheet.currencies.push(Currency { code, places: 0, worth })
  }

  count = sheet.currencies.size
  for _ in 0..rng.between(2, 4) {
    day = if rng.chance(0.7) { thursday } else { rng.below(last_day) }
    sheet.holdings.push(Holding { currency: rng.below(count), amount: rng.between(2, 9), day })
  }

  for _ in 0..rng.between(1, 3) {
    sheet.bills.push(Bill { name: "bill", cents: rng.between(1, 6), due: rng.between(0, last_day) })
  }

  for at in 0..rng.between(2, 5) {
    from = if rng.chance(0.05) { 0 } else { rng.between(1, count - 1) }
    to = if from != 0 and rng.chance(0.5) { 0 } else { (from + rng.between(1, count - 1)) % count }
    fair = sheet.currencies[from].worth.over(sheet.currencies[to].worth)
    var tiers = List<Tier>(), low = rng.between(1, 3)
    for _ in 0..rng.between(1, 3) {
      high = low + rng.below(4)
      tiers.push(Tier { low, high, rate: fair.times(fraction.ratio(rng.between(6, 12), 10)) })
      low = high + 1
    }

    (fee_before, fee_after, lag) =
      (rng.below(3) / 2, rng.below(3) / 2, rng.below(4) / 2 + rng.below(5) / 4)
    sheet.quotes.push(Quote { name: "{at}", from, to, lag, fee_before, fee_after, tiers })
  }

  sheet
}

// The model, which shares no logic with the search or with the check of a plan.
const open_days: List<Int> = [0, 1, 4, 5]

data Trade { from: Int, to: Int, day: Int, arrives: Int, spend: Int, receive: Int }

fn every_trade(sheet: Sheet, quote: Quote) -> List<Trade> {
  var found = List<Trade>()
  for tier in quote.tiers {
    (top, bottom) =
      (tier.rate.top.to_int() else panic("small"), tier.rate.bottom.to_int() else panic("small"))
    for spend in tier.low..=tier.high {
      receive = (spend - quote.fee_before) * top / bottom - quote.fee_after
      for at, day in open_days {
        arrives = open_days.get(at + quote.lag) else continue
        if receive > 0 and sheet.bills.any(bill => arrives <= bill.due) {
          found.push(Trade { from: quote.from, to: quote.to, day, arrives, spend, receive })
        }
      }
    }
  }

  found
}

fn cash(sheet: Sheet, trades: [Trade], currency: Int, day: Int) -> Int {
  var total = 0
  for each in sheet.holdings {
    if each.currency == currency and each.day <= day { total += each.amount }
  }

  for each in sheet.bills {
    if currency == 0 and each.due <= day { total -= each.cents }
  }

  for each in trades {
    if each.to == currency and each.arrives <= day { total += each.receive }
    if each.from == currency and each.day <= day { total -= each.spend }
  }

  total
}

// Worths have bottoms of 1 to 3, so costs are whole in sixths of a cent.
fn sixths(cents: Fraction) -> Int {
  cents.times_int(6).rounded(:floor).to_int() else panic("small")
}

// Adds trades in every possible order in which no currency comes in after some of it has gone out.
// Those are the plans without a round trip.
fn least_cost(
  sheet: Sheet,
  options: [List<Trade>],
  edit trades: List<Trade>,
  edit used: List<Int>,
) -> Int? {
  var best: Int? = none
  if sheet.bills.all(bill => cash(sheet, trades, 0, bill.due) >= 0) {
    best = trades.sum(
      each => each.spend * sixths(sheet.currencies[each.from].worth)
        - each.receive * sixths(sheet.currencies[each.to].worth)
    )
  }

  for at, choices in options {
    quote = sheet.quotes[at]
    if quote.from == 0 or used.has(at) or trades.any(each => each.from == quote.to) { continue }

    // Neighbors that don't feed each other only need trying in one order.
    if used.last() is some(last) and last > at and sheet.quotes[last].to != quote.from { continue }
    used.push(at)
    for trade in choices {
      trades.push(trade)
      if open_days.all(day => cash(sheet, trades, trade.from, day) >= 0) {
        if least_cost(sheet, options, edit trades, edit used) is some(cost) {
          best = min(cost, best else cost)
        }
      }

      _ = trades.pop()
    }

    _ = used.pop()
  }

  best
}

fn expect_as_good_as_any_plan(sheet: Sheet) -> Int {
  var trades = List<Trade>(), used = List<Int>()
  options = sheet.quotes.map(quote => every_trade(sheet, quote))
  least = least_cost(sheet, options, edit trades, edit used) else {
    expect cheapest(sheet) is :impossible
    return 0
  }

  :found(exact) = cheapest(sheet, Limits { rounding_cents: 0 }) else panic("a plan was missed")
  expect sixths(exact.cost) == least and exact.doubt is none

  :found(near) = cheapest(sheet, Limits { rounding_cents: 2 }) else panic("a plan was missed")
  expect least <= sixths(near.cost) <= least + 6 * 2

  // A search that's cut short never rules a plan out, or understates what it may have missed.
  for branches in [1, 3, 6] {
    match cheapest(sheet, Limits { branches, rounding_cents: 0 }) {
      :found(early) => expect sixths(early.cost.minus(early.doubt else whole(0))) <= least
      :undecided => {}
      :impossible => panic("a plan was ruled out")
    }
  }

  exact.plan.steps.size
}

test "no plan is cheaper, and none is missed" (seed: Int) {
  _ = expect_as_good_as_any_plan(random_sheet(seed))
}

test "the same on fixed sheets, many of which take several steps" {
  set_time_limit(120s)
  sizes = List.filled_by(3000, seed => expect_as_good_as_any_plan(random_sheet(seed)))
  expect sizes.count(size => size >= 2) > 200
  expect sizes.count(size => size >= 3) > 20
}

test "a step isn't paid for with its own proceeds, to reach a quote's minimum" {
  // On paper, 1,000 ARS could go out and 900 come back on the same day. But only 100 are there.
  sheet = reader.read("""
    today 2027-01-04
    currency ARS decimals 0 worth 1 ARS per USD
    currency EUR decimals 0 worth 1 EUR per USD
    hold 100 ARS
    bill 50 USD due 2027-01-04 Acme
    quote out ARS to EUR
      rate 1 ARS per EUR
      min 1,000 ARS
      settles T+0
    quote back EUR to ARS
      rate 1 ARS per EUR
      settles T+0
    quote sell EUR to USD
      rate 1 EUR per USD
      settles T+0
    # These pesos come too late to help, but keep the minimum from being ruled out at a glance.
    hold 5,000 ARS from 2027-01-05
    bill 0 USD due 2027-01-05 Later
    """)
  expect cheapest(sheet) is :impossible
}
