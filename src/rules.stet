// What a plan promises, written for the prover. None of this runs, and the code that checks a plan
// shares nothing with it.
import ./plan { Step }
import ./sheet { Sheet, dollar }

pub spec fn all_hold(sheet: Sheet, steps: [Step]) -> Bool {
  (every step in steps { is_quoted(sheet, step) })
    and spends_whole_lots(sheet, steps)
    and is_orderly(steps)
    and repeats_only_daily(sheet, steps)
    and spends_only_arrivals(sheet, steps)
    and always_covers_needs(sheet, steps)
    and settles_in_time(sheet, steps)
    and makes_no_round_trip(steps)
}

// The harm that the rules are there to prevent. Both of these follow from `always_covers_needs`.
claim every sheet: Sheet {
  every steps: List<Step> {
    if all_hold(sheet, steps) { pays_on_time(sheet, steps) and never_overdraws(sheet, steps) }
  }
}

// On each due date, what has arrived in the bill's currency and wasn't spent covers all of that
// currency's bills by then.
pub spec fn pays_on_time(sheet: Sheet, steps: [Step]) -> Bool {
  every bill in sheet.bills {
    owed(sheet, bill.currency, bill.due)
      <= arrived(sheet, steps, bill.currency, bill.due) - spent_by(steps, bill.currency, bill.due)
  }
}

// No account is ever overdrawn, on any day.
pub spec fn never_overdraws(sheet: Sheet, steps: [Step]) -> Bool {
  every currency: Int {
    every day: Int {
      spent_by(steps, currency, day) <= arrived(sheet, steps, currency, day)
    }
  }
}

// The step is a deal that the sheet offers, on a business day. It doesn't sell dollars if they're
// all that's needed.
pub spec fn is_quoted(sheet: Sheet, step: Step) -> Bool {
  quote = sheet.quotes.get(step.quote) else return false
  step.from == quote.from
    and step.to == quote.to
    and not (step.from == dollar and needs_only_dollars(sheet))
    and quote.offers(step.spend, step.receive)
    and step.day >= sheet.today
    and sheet.calendar.is_business_day(step.day)
    and sheet.calendar.takes(step.day, quote.lag, step.arrives)
}

pub spec fn needs_only_dollars(sheet: Sheet) -> Bool {
  (every bill in sheet.bills { bill.currency == dollar })
    and every reserve in sheet.reserves { reserve.currency == dollar }
}

// No step of a quote with a lot spends part of a lot.
pub spec fn spends_whole_lots(sheet: Sheet, steps: [Step]) -> Bool {
  every step in steps {
    if sheet.quotes.get(step.quote) is some(quote) and quote.lot is some(lot) {
      step.spend % lot == 0
    }
  }
}

// The steps are in order of date.
pub spec fn is_orderly(steps: [Step]) -> Bool {
  every later in 0..steps.size {
    every earlier in 0..later { steps[earlier].day <= steps[later].day }
  }
}

// No quote is used twice on one day, and none more than once unless it's marked daily.
pub spec fn repeats_only_daily(sheet: Sheet, steps: [Step]) -> Bool {
  every later in 0..steps.size {
    every earlier in 0..later {
      if steps[earlier].quote == steps[later].quote {
        steps[earlier].day != steps[later].day
          and sheet.quotes.get(steps[later].quote) is some(quote)
          and quote.is_daily
      }
    }
  }
}

// What a step spends, with all that was spent before it and the bills of earlier days, has come
// from holdings or from earlier steps by the step's day.
pub spec fn spends_only_arrivals(sheet: Sheet, steps: [Step]) -> Bool {
  every at in 0..steps.size {
    spent(steps[..at], steps[at].from)
        + steps[at].spend
        + owed(sheet, steps[at].from, steps[at].day - 1)
      <= arrived(sheet, steps[..at], steps[at].from, steps[at].day)
  }
}

// Each step's money arrives in time for some bill, so none settles after the last due date.
pub spec fn settles_in_time(sheet: Sheet, steps: [Step]) -> Bool {
  every step in steps {
    any bill in sheet.bills { step.arrives <= bill.due }
  }
}

// However the steps are strung together, on whatever days, they don't lead back to a currency.
pub spec fn makes_no_round_trip(steps: [Step]) -> Bool {
  every route: List<Step> {
    if is_route(steps, route) { route[0].from != route[route.size - 1].to }
  }
}

// The route is made of these steps, and each spends the currency that the one before it brings.
pub spec fn is_route(steps: [Step], route: [Step]) -> Bool {
  route.size > 0
    and (every step in route { steps.has(step) })
    and every at in 1..route.size { route[at - 1].to == route[at].from }
}

pub spec fn arrived(sheet: Sheet, steps: [Step], currency: Int, day: Int) -> Int {
  sheet.holdings.sum(each => if each.currency == currency and each.day <= day {
    each.amount
  } else {
    0
  }) + steps.sum(step => if step.to == currency and step.arrives <= day { step.receive } else { 0 })
}

pub spec fn spent(steps: [Step], currency: Int) -> Int {
  steps.sum(step => if step.from == currency { step.spend } else { 0 })
}

pub spec fn spent_by(steps: [Step], currency: Int, day: Int) -> Int {
  steps.sum(step => if step.from == currency and step.day <= day { step.spend } else { 0 })
}

pub spec fn owed(sheet: Sheet, currency: Int, day: Int) -> Int {
  sheet.bills.sum(bill => if bill.currency == currency and bill.due <= day {
    bill.amount
  } else {
    0
  })
}

pub spec fn reserved(sheet: Sheet, currency: Int, day: Int) -> Int {
  sheet.reserves.sum(each => if each.currency == currency and each.day <= day {
    each.amount
  } else {
    0
  })
}

// No day ends with less of a currency than its reserves, once its steps are made and its bills are
// paid. So no money is both paid out and converted.
pub spec fn always_covers_needs(sheet: Sheet, steps: [Step]) -> Bool {
  every currency: Int {
    every day: Int { covers_needs(sheet, steps, currency, day) }
  }
}

pub spec fn covers_needs(sheet: Sheet, steps: [Step], currency: Int, day: Int) -> Bool {
  reserved(sheet, currency, day)
    <= arrived(sheet, steps, currency, day)
      - spent_by(steps, currency, day)
      - owed(sheet, currency, day)
}

// The same, for just the days on which a currency has a bill, a new reserve or a step.
pub spec fn covers_needs_when_they_grow(sheet: Sheet, steps: [Step]) -> Bool {
  (every bill in sheet.bills { covers_needs(sheet, steps, bill.currency, bill.due) })
    and (every each in sheet.reserves { covers_needs(sheet, steps, each.currency, each.day) })
    and every step in steps { covers_needs(sheet, steps, step.from, step.day) }
}

pub proof fn stays_covered(sheet: Sheet, steps: [Step], currency: Int, day: Int) {
  require covers_needs_when_they_grow(sheet, steps)
  claim covers_needs(sheet, steps, currency, day)
  decreases max(day - Int.min_value() + 1, 0)

  // On any other day, money can only come in.
  if day >= Int.min_value() { stays_covered(sheet, steps, currency, day - 1) }
}
