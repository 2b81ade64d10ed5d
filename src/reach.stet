// When money can reach each quote, and how much of it. This keeps the network small, and rules out
// no plan unless an equally good one is left.
import ./calendar { Day }
import ./fraction { Fraction }
import ./plan
import ./quotes { Amount, CurrencyId, Quote }
import ./sheet { Sheet, dollar }

// A chance to use a quote once, on any one of these days.
pub data Slot { quote: Size, days: List<Day> }

// A daily quote has a slot for each day on which it's worth trying. Any other has just one.
pub fn slots(sheet: Sheet) -> List<Slot> {
  var found = List<Slot>()
  for quote, days in trade_days(sheet) {
    choices = if sheet.quotes[quote].is_daily {
      days.map(day => List.filled(1, day))
    } else {
      [days]
    }

    found.append(choices.map(each => Slot { quote, days: each }))
  }

  found
}

// Numbers the slots, so that neighbors share a number if they're of one quote and none of its
// currency can come in between them. Their deals could swap days, so the larger may as well go
// first.
pub fn runs(sheet: Sheet, slots: [Slot]) -> List<Int> {
  var arrivals = List.filled(sheet.currencies.size, Set<Day>())
  for holding in sheet.holdings { arrivals[holding.currency].add(holding.day) }
  for slot in slots {
    quote = sheet.quotes[slot.quote]
    arrivals[quote.to].extend(slot.days.map(day => sheet.calendar.settlement(day, quote.lag)))
  }

  var numbers = List.filled_by(slots.size, at => at)
  for at in 1..slots.size {
    (before, slot) = (slots[at - 1], slots[at])
    if before.quote != slot.quote { continue }
    source = sheet.quotes[slot.quote].from
    if not arrivals[source].any(day => before.days[0] < day <= slot.days[0]) {
      numbers[at] = numbers[at - 1]
    }
  }

  numbers
}

// Returns the days on which each quote is worth trying, in order. None settles after the last bill.
fn trade_days(sheet: Sheet) -> List<List<Day>> {
  most = ceilings(sheet, sheet.last_due())
  longest = sheet.quotes.map(quote => longest_run(quote, most[quote.from]))
  var days = earliest_days(sheet, longest)
  loop {
    needed = List.filled_by(sheet.currencies.size, currency => spending_days(sheet, days, currency))
    fewer = List.filled_by(days.size, at => {
      quote = sheet.quotes[at]
      latest_for_each(sheet, days[at], quote.lag, needed[quote.to], longest[at])
    })

    if fewer == days { return days }
    days = fewer
  }
}

// Returns the days on which a currency's balance matters, in order. The last is the last due date.
pub fn spending_days(sheet: Sheet, days: [List<Day>], currency: CurrencyId) -> List<Day> {
  var found = Set.of([sheet.last_due()])
  found.extend(sheet.deadlines(currency))
  for at, quote in sheet.quotes {
    if quote.from == currency { found.extend(days[at]) }
  }

  found.keys().sorted()
}

// Returns the most deals of a quote that a plan needs while no money comes in, or while none of
// their proceeds is used. Any two of them could be made as one, unless that would be too large.
fn longest_run(quote: Quote, ceiling: Amount) -> i128 {
  limit = quote.merges_up_to()
  if not quote.is_daily or ceiling <= limit { 1 } else { 2 * ceiling / (limit + 1) + 1 }
}

// Any step can be moved back to the last day on which its currency came in, or else to the first
// day after it that its quote is free. A route visits no currency twice, so it has fewer steps than
// there are currencies.
fn earliest_days(sheet: Sheet, longest: [i128]) -> List<List<Day>> {
  (last_due, sells_dollars) = (sheet.last_due(), sheet.needs_other_currencies())
  var arrivals = List.filled(sheet.currencies.size, Set<Day>())
  for holding in sheet.holdings { arrivals[holding.currency].add(holding.day) }

  var days = List.filled(sheet.quotes.size, Set<Day>())
  for _ in 1..sheet.currencies.size {
    known = copy arrivals
    for at, quote in sheet.quotes {
      if quote.from == dollar and not sells_dollars { continue }
      for arrival in known[quote.from] {
        var day = sheet.calendar.first_open(arrival)
        for _ in 0..longest[at] {
          settles = sheet.calendar.settlement(day, quote.lag)
          if settles > last_due { break }
          days[at].add(day)
          arrivals[quote.to].add(settles)
          day = sheet.calendar.first_open(day + 1)
        }
      }
    }
  }

  days.map(each => each.keys().sorted())
}

// Of the days whose proceeds are in time for the same needs, the latest have the most to spend.
fn latest_for_each(sheet: Sheet, days: [Day], lag: Size, needs: [Day], run: i128) -> List<Day> {
  alike = days.group_by(day => {
    settles = sheet.calendar.settlement(day, lag)
    needs.partition_point(need => need < settles)
  })

  alike.values().flat_map(each => copy each.last_items(Size.of(run) else each.size))
}

// Returns a currency of which there could be more than the largest amount. Such a sheet mustn't be
// searched, since the plans that need so much would be missed.
pub fn too_plentiful(sheet: Sheet) -> CurrencyId? {
  most_of_each(sheet, sheet.last_due()).find_where(most => most is none)
}

// Returns the most of each currency that a step could have to spend by this day.
pub fn ceilings(sheet: Sheet, day: Day) -> List<Amount> {
  most_of_each(sheet, day).map(most => most else panic("no currency is too plentiful"))
}

fn most_of_each(sheet: Sheet, day: Day) -> List<Amount?> {
  var totals = List.filled(sheet.currencies.size, fraction.whole(0))
  for source in 0..sheet.currencies.size {
    held = plan.balance(sheet, [], source, day)
    for at, rate in best_rates_from(sheet, source) {
      totals[at] = totals[at].plus(rate.times(fraction.whole(held)))
    }
  }

  totals.map(total => Amount.of(try total.rounded(:floor).to_i128()))
}

// No route from the source pays more for each unit than these rates.
fn best_rates_from(sheet: Sheet, source: CurrencyId) -> List<Fraction> {
  sells_dollars = sheet.needs_other_currencies()
  var rates = List.filled(sheet.currencies.size, fraction.whole(0))
  rates[source] = fraction.whole(1)
  for _ in 1..sheet.currencies.size {
    known = copy rates
    for quote in sheet.quotes {
      if (quote.from == dollar and not sells_dollars) or quote.to == source { continue }
      rate = known[quote.from].times(quote.best_rate())
      if rate.exceeds(rates[quote.to]) { rates[quote.to] = rate }
    }
  }

  rates
}
