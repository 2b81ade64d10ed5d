// Sheets of so few minor units that every plan can be tried, and the model that tries them.
import random
import ./fraction { Fraction }
import ./quotes { Quote, Tier }
import ./sheet { Bill, Currency, Holding, Reserve, Sheet }

const thursday = 0
const last_day = 5  // the Tuesday after

pub type Kind = plain | daily | mixed | lots

pub fn Kind.sheet(self, seed: Int, scale: Int = 1) -> Sheet {
  match self {
    :plain => plain_sheet(seed, scale)
    :daily => daily_sheet(seed, scale)
    :mixed => mixed_sheet(seed, scale)
    :lots => lot_sheet(seed, scale)
  }
}

// A foreign unit is worth a few cents, times `scale`. At 20 or so, the allowance of 25 cents is
// about a unit, and some steps are crumbs.
fn plain_sheet(seed: Int, scale: Int = 1) -> Sheet {
  var rng = random.new(seed), sheet = Sheet { today: thursday }
  for code in ["A", "B", "C"][..rng.between(2, 3)] {
    worth = fraction.ratio(rng.between(2, 6) * scale, rng.between(1, 3))
    sheet.currencies.push(Currency { code, places: 0, worth })
  }

  count = sheet.currencies.size
  for _ in 0..rng.between(2, 4) {
    day = if rng.chance(0.7) { thursday } else { rng.below(last_day) }
    currency = rng.below(count)
    amount = rng.between(2, 9) * if currency == 0 { scale } else { 1 }
    sheet.holdings.push(Holding { currency, amount, day })
  }

  for _ in 0..rng.between(1, 3) {
    cents = rng.between(scale, 6 * scale)
    sheet.bills.push(Bill {
      name: "bill",
      currency: 0,
      amount: cents,
      due: rng.between(0, last_day),
    })
  }

  for at in 0..rng.between(2, 5) {
    from = if rng.chance(0.05) { 0 } else { rng.between(1, count - 1) }
    to = if from != 0 and rng.chance(0.5) { 0 } else { (from + rng.between(1, count - 1)) % count }
    fair = sheet.currencies[from].worth.over(sheet.currencies[to].worth)
    var tiers = List<Tier>(), low = rng.between(1, 3)
    for _ in 0..rng.between(1, 3) {
      high = low + rng.below(4)
      tiers.push(Tier { low, high, rate: fair.times(fraction.ratio(rng.between(6, 12), 10)) })
      low = high + 1
    }

    (fee_before, fee_after, lag) =
      (rng.below(3) / 2, rng.below(3) / 2, rng.below(4) / 2 + rng.below(5) / 4)
    sheet.quotes.push(Quote { name: "{at}", from, to, lag, fee_before, fee_after, tiers })
  }

  sheet
}

// Most of the quotes are daily. That makes many more plans, so there are fewer quotes and units.
// Half of the sheets have tiers that only get better, where a split only helps to get round a max.
fn daily_sheet(seed: Int, scale: Int = 1) -> Sheet {
  var rng = random.new(seed / 2), sheet = plain_sheet(seed, scale)
  sheet.quotes.truncate(3)
  for edit holding in sheet.holdings {
    if holding.currency != 0 { holding.amount = min(holding.amount, 6) }
  }

  sheet.holdings.truncate(3)
  for edit quote in sheet.quotes {
    quote.is_daily = rng.chance(0.7)
    if rng.chance(0.3) { quote.tiers[quote.tiers.size - 1].high = 15 }
    if seed % 2 == 0 {
      var rates = quote.tiers.map(tier => tier.rate)
      rates.sort_with((a, b) => b.exceeds(a))
      for at, edit tier in quote.tiers { tier.rate = rates[at] }
    }
  }

  sheet
}

// Has bills and reserves in any currency, and quotes that sell dollars. One in three is daily.
fn mixed_sheet(seed: Int, scale: Int = 1) -> Sheet {
  var rng = random.new(~seed)
  is_daily = seed % 3 == 0
  var sheet = if is_daily { daily_sheet(seed, scale) } else { plain_sheet(seed, scale) }
  sheet.quotes.truncate(if is_daily { 2 } else { 4 })
  count = sheet.currencies.size
  sheet.holdings.push(Holding { currency: 0, amount: rng.below(9) * scale, day: rng.below(2) })
  for edit bill in sheet.bills {
    if rng.chance(0.4) { continue }
    bill.currency = sheet.quotes[rng.below(sheet.quotes.size)].to
    if bill.currency != 0 { bill.amount = rng.between(1, 3) }
  }

  for _ in 0..rng.below(3) {
    currency = if rng.chance(0.7) { sheet.holdings[0].currency } else { rng.below(count) }
    amount = rng.between(1, 2) * if currency == 0 { scale } else { 1 }
    sheet.reserves.push(Reserve { currency, amount, day: rng.between(0, sheet.last_due()) })
  }

  for _ in 0..if is_daily { 1 } else { 2 } {
    to = if sheet.bills[0].currency != 0 {
      Int(sheet.bills[0].currency)
    } else {
      rng.between(1, count - 1)
    }

    rate = fraction.ratio(rng.between(6, 12), 10).over(sheet.currencies[to].worth)
    low = rng.between(2, 6) * scale
    tiers: List<Tier> = [Tier { low, high: low + rng.below(4), rate }]
    sheet.quotes.push(Quote { name: "buy", from: 0, to, is_daily, lag: rng.below(3) / 2, tiers })
  }

  sheet
}

// Any of those three kinds, with a lot in most quotes. Fewer amounts are on offer, so there's more
// money, and the tiers are wider.
fn lot_sheet(seed: Int, scale: Int = 1) -> Sheet {
  var rng = random.new(seed / 3)
  var sheet = match seed.floor_mod(3) {
    0 => plain_sheet(seed, scale)
    1 => daily_sheet(seed, scale)
    else => mixed_sheet(seed / 3, scale)
  }

  for edit holding in sheet.holdings { holding.amount += rng.below(4) }
  for edit quote in sheet.quotes {
    if rng.chance(0.2) { continue }
    quote.lot = rng.between(1, 4)
    quote.tiers[quote.tiers.size - 1].high += rng.below(4)
  }

  sheet
}

// The model, which shares no logic with the search or with the check of a plan.
const open_days: List<Int> = [0, 1, 4, 5]

data Trade { from: Int, to: Int, day: Int, arrives: Int, spend: Int, receive: Int, cost: Int }

fn every_trade(sheet: Sheet, quote: Quote) -> List<Trade> {
  var found = List<Trade>()
  for tier in quote.tiers {
    (top, bottom) =
      (tier.rate.top.to_int() else panic("small"), tier.rate.bottom.to_int() else panic("small"))
    for spend in Int(tier.low)..=Int(tier.high) {
      if quote.lot is some(lot) and spend % lot != 0 { continue }
      receive = (spend - Int(quote.fee_before)) * top / bottom - Int(quote.fee_after)
      cost = spend * sixths(sheet.currencies[quote.from].worth)
        - receive * sixths(sheet.currencies[quote.to].worth)
      for at, day in open_days {
        arrives = open_days.get(at + quote.lag) else continue
        if receive > 0 and sheet.bills.any(bill => arrives <= bill.due) {
          found.push(Trade { from: quote.from, to: quote.to, day, arrives, spend, receive, cost })
        }
      }
    }
  }

  found
}

// A plan takes at most one trade from each list. A daily quote has a list for each day.
fn every_choice(sheet: Sheet, quote: Quote) -> List<List<Trade>> {
  trades = every_trade(sheet, quote)
  if quote.is_daily { trades.group_by(trade => trade.day).values() } else { [trades] }
}

// What's there at the end of a day, beyond the reserves.
fn cash(sheet: Sheet, trades: [Trade], currency: Int, day: Int) -> Int {
  var total = 0
  for each in sheet.holdings {
    if each.currency == currency and each.day <= day { total += Int(each.amount) }
  }

  for each in sheet.bills {
    if each.currency == currency and each.due <= day { total -= Int(each.amount) }
  }

  for each in sheet.reserves {
    if each.currency == currency and each.day <= day { total -= Int(each.amount) }
  }

  for each in trades {
    if each.to == currency and each.arrives <= day { total += each.receive }
    if each.from == currency and each.day <= day { total -= each.spend }
  }

  total
}

// Worths have bottoms of 1 to 3, so costs are whole in sixths of a cent.
pub fn sixths(cents: Fraction) -> Int {
  cents.times_int(6).rounded(:floor).to_int() else panic("small")
}

// Adds trades in every possible order in which no currency comes in after some of it has gone out.
// Those are the plans without a round trip.
fn least_after(
  sheet: Sheet,
  options: [List<Trade>],
  edit trades: List<Trade>,
  edit used: List<Int>,
) -> Int? {
  var best: Int? = none
  if sheet.bills.all(bill => cash(sheet, trades, bill.currency, bill.due) >= 0)
      and sheet.reserves.all(each => cash(sheet, trades, each.currency, each.day) >= 0) {
    best = trades.sum(each => each.cost)
  }

  for at, choices in options {
    Trade { from, to, .. } = choices.first() else continue
    if used.has(at) or trades.any(each => each.from == to) { continue }

    // Neighbors that don't feed each other only need trying in one order.
    if used.last() is some(last) and last > at and options[last][0].to != from { continue }
    used.push(at)
    for trade in choices {
      trades.push(trade)
      if open_days.all(day => cash(sheet, trades, trade.from, day) >= 0) {
        if least_after(sheet, options, edit trades, edit used) is some(cost) {
          best = min(cost, best else cost)
        }
      }

      _ = trades.pop()
    }

    _ = used.pop()
  }

  best
}

// Returns the cost of the best plan in sixths of a cent, or none if there's no plan.
pub fn least_cost(sheet: Sheet) -> Int? {
  var trades = List<Trade>(), used = List<Int>()
  needed = sheet.bills.map(bill => bill.currency) + sheet.reserves.map(each => each.currency)
  usable = sheet.quotes.filter(quote => quote.from != 0 or needed.any(currency => currency != 0))
  options = usable.flat_map(quote => every_choice(sheet, quote))
  least_after(sheet, options, edit trades, edit used)
}
