// When money can reach each quote, and how much of it. This keeps the network small, and rules out
// no plan unless an equally good one is left.
import ./calendar { Day }
import ./fraction { Fraction }
import ./plan
import ./quotes { Amount, CurrencyId }
import ./sheet { Sheet, dollar }

// Returns the days on which each quote is worth trying, in order. None settles after the last bill.
pub fn trade_days(sheet: Sheet) -> List<List<Day>> {
  var days = earliest_days(sheet)
  loop {
    needed = List.filled_by(sheet.currencies.size, currency => spending_days(sheet, days, currency))
    fewer = List.filled_by(days.size, at => {
      quote = sheet.quotes[at]
      latest_for_each(sheet, days[at], quote.lag, needed[quote.to])
    })

    if fewer == days { return days }
    days = fewer
  }
}

// Returns the days on which a currency's balance matters, in order. The last is the last due date.
pub fn spending_days(sheet: Sheet, days: [List<Day>], currency: CurrencyId) -> List<Day> {
  var found = Set.of([sheet.last_due()])
  if currency == dollar { found.extend(sheet.bills.map(bill => bill.due)) }
  for at, quote in sheet.quotes {
    if quote.from == currency { found.extend(days[at]) }
  }

  found.keys().sorted()
}

// Any step can be moved back to the last day on which its currency came in. A route visits no
// currency twice, so it has fewer steps than there are currencies.
fn earliest_days(sheet: Sheet) -> List<List<Day>> {
  last_due = sheet.last_due()
  var arrivals = List.filled(sheet.currencies.size, Set<Day>())
  for holding in sheet.holdings { arrivals[holding.currency].add(holding.day) }

  var days = List.filled(sheet.quotes.size, Set<Day>())
  for _ in 1..sheet.currencies.size {
    known = copy arrivals
    for at, quote in sheet.quotes {
      if quote.from == dollar { continue }
      for arrival in known[quote.from] {
        day = sheet.calendar.first_open(arrival)
        settles = sheet.calendar.settlement(day, quote.lag)
        if settles <= last_due {
          days[at].add(day)
          arrivals[quote.to].add(settles)
        }
      }
    }
  }

  days.map(each => each.keys().sorted())
}

// Of the days whose proceeds are in time for the same needs, the latest has the most to spend.
fn latest_for_each(sheet: Sheet, days: [Day], lag: Size, needs: [Day]) -> List<Day> {
  var kept = days.reversed()
  kept.dedup_by(day => {
    settles = sheet.calendar.settlement(day, lag)
    needs.partition_point(need => need < settles)
  })

  kept.reversed()
}

// Returns a currency of which there could be more than the largest amount. Such a sheet mustn't be
// searched, since the plans that need so much would be missed.
pub fn too_plentiful(sheet: Sheet) -> CurrencyId? {
  most_of_each(sheet).find_where(most => most is none)
}

// Returns the most of each currency that a step could ever have to spend.
pub fn ceilings(sheet: Sheet) -> List<Amount> {
  most_of_each(sheet).map(most => most else panic("no currency is too plentiful"))
}

fn most_of_each(sheet: Sheet) -> List<Amount?> {
  var totals = List.filled(sheet.currencies.size, fraction.whole(0))
  for source in 0..sheet.currencies.size {
    held = plan.balance(sheet, [], source, sheet.last_due())
    for at, rate in best_rates_from(sheet, source) {
      totals[at] = totals[at].plus(rate.times(fraction.whole(held)))
    }
  }

  totals.map(total => Amount.of(try total.rounded(:floor).to_i128()))
}

// No route from the source pays more for each unit than these rates.
fn best_rates_from(sheet: Sheet, source: CurrencyId) -> List<Fraction> {
  var rates = List.filled(sheet.currencies.size, fraction.whole(0))
  rates[source] = fraction.whole(1)
  for _ in 1..sheet.currencies.size {
    known = copy rates
    for quote in sheet.quotes {
      if quote.from == dollar or quote.to == source { continue }
      rate = known[quote.from].times(quote.best_rate())
      if rate.exceeds(rates[quote.to]) { rates[quote.to] = rate }
    }
  }

  rates
}
