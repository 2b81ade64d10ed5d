// Sheets of three weeks, on which daily quotes sell one currency for dollars on the same day.
// That's too long to try every plan, but simple enough for a model that goes through the days.
import random
import ./fraction { whole }
import ./quotes { Quote, Tier }
import ./sheet { Bill, Currency, Holding, Sheet }

const days = 21
const coin_cents = 100

pub fn long_sheet(seed: Int) -> Sheet {
  var rng = random.new(seed), sheet = Sheet { today: 0 }
  sheet.currencies.push(Currency { code: "COIN", places: 0, worth: whole(coin_cents) })
  for at in 0..rng.between(1, 4) {
    day = if at == 0 { 0 } else { rng.below(days) }
    sheet.holdings.push(Holding { currency: 1, amount: rng.between(10, 40), day })
  }

  for _ in 0..rng.between(1, 4) {
    sheet.bills.push(Bill {
      name: "bill",
      currency: 0,
      amount: rng.between(200, 1500),
      due: rng.below(days),
    })
  }

  for at in 0..rng.between(1, 2) {
    var tiers = List<Tier>(), low = rng.between(1, 4)
    for _ in 0..rng.between(1, 2) {
      high = low + if rng.chance(0.15) { 30 } else { rng.below(4) }
      tiers.push(Tier { low, high, rate: whole(rng.between(85, coin_cents)) })
      low = high + 1
    }

    fee_after = rng.below(3) * 20
    sheet.quotes.push(Quote { name: "{at}", from: 1, to: 0, is_daily: true, fee_after, tiers })
  }

  sheet
}

pub fn long_sheet_with_lots(seed: Int) -> Sheet {
  var rng = random.new(~seed), sheet = long_sheet(seed)
  for edit quote in sheet.quotes {
    quote.lot = rng.between(2, 3)
    quote.tiers[quote.tiers.size - 1].high += 2
  }

  sheet
}

// Returns the cost of the best plan in cents, or none if there's no plan. Of the ways to have spent
// so many coins by a day, only the one that has brought the most cents matters.
pub fn least_cost_by_day(sheet: Sheet) -> Int? {
  var brought = Map.of_pairs([(0, 0)])
  for day in 0..days {
    held = sheet.holdings.filter(each => each.day <= day).sum(each => Int(each.amount))
    is_weekend = day % 7 is 2 | 3
    for quote in sheet.quotes {
      if not is_weekend { brought = with_one_more_deal(brought, quote, held) }
    }

    owed = sheet.bills.filter(bill => bill.due <= day).sum(bill => Int(bill.amount))
    brought.retain((_, cents) => cents >= owed)
  }

  brought.map((coins, cents) => coins * coin_cents - cents).min()
}

fn with_one_more_deal(before: Map<Int, Int>, quote: Quote, held: Int) -> Map<Int, Int> {
  var after = copy before
  for tier in quote.tiers {
    rate = tier.rate.top.to_int() else panic("small")
    for coins, cents in before {
      for spend in Int(tier.low)..=min(Int(tier.high), held - coins) {
        if quote.lot is some(lot) and spend % lot != 0 { continue }
        total = cents + spend * rate - Int(quote.fee_after)
        after[coins + spend] = max(total, after.get(coins + spend) else 0)
      }
    }
  }

  after
}
