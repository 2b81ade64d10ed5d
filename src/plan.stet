// A plan, and the check that every plan has to pass. The search only proposes steps. Nothing
// outside this module can make a Plan, so none is printed that hasn't been checked here.
import ./calendar { Day }
import ./fraction { Fraction, whole }
import ./quotes { Amount, CurrencyId }
import ./rules
import ./sheet { Sheet, dollar }

// One conversion. `quote` is a position in the sheet's list, and `spend` includes any fee.
pub data Step {
  quote: Size,
  from: CurrencyId,
  to: CurrencyId,
  day: Day,
  arrives: Day,
  spend: Amount,
  receive: Amount,
}

// Fills in a step for an amount that the quote takes.
pub fn Step.new(sheet: Sheet, at: Size, day: Day, spend: Amount) -> Step {
  quote = sheet.quotes[at]
  arrives = sheet.calendar.settlement(day, quote.lag)
  receive = quote.sure_payout(spend)
  Step { quote: at, from: quote.from, to: quote.to, day, arrives, spend, receive }
}

pub type Plan { pub readonly steps: List<Step> }

// Returns none unless the steps can be carried out in this order, pay every bill on time and keep
// the reserves.
pub fn approve(sheet: Sheet, steps: [Step]) -> Plan? {
  claim if result is some(plan) { plan.steps == steps }
  claim if result is not none { rules.all_hold(sheet, steps) }

  if not steps.all(step => is_as_quoted(sheet, step)) { return none }
  if not is_orderly(steps) or not is_funded(sheet, steps) { return none }
  if not repeats_only_daily(sheet, steps) or not meets_needs(sheet, steps) { return none }
  if not settles_in_time(sheet, steps) or not is_one_way(steps) { return none }
  prove every currency: Int {
    every day: Int { rules.covers_needs(sheet, steps, currency, day) }
  } by {
    rules.stays_covered(sheet, steps, currency, day)
  }

  Plan { steps }
}

fn is_as_quoted(sheet: Sheet, step: Step) -> Bool {
  claim if result { rules.is_quoted(sheet, step) }

  quote = sheet.quotes.get(step.quote) else return false
  step.from == quote.from
    and step.to == quote.to
    and (step.from != dollar or sheet.needs_other_currencies())
    and step.day >= sheet.today
    and sheet.calendar.is_open(step.day)
    and step.arrives == sheet.calendar.settlement(step.day, quote.lag)
    and quote.payout(step.spend) == step.receive
}

fn is_orderly(steps: [Step]) -> Bool {
  claim if result { rules.is_orderly(steps) }

  for at, step in steps {
    if steps[..at].any(earlier => earlier.day > step.day) { return false }
  }

  true
}

fn repeats_only_daily(sheet: Sheet, steps: [Step]) -> Bool {
  claim if result { rules.repeats_only_daily(sheet, steps) }

  for at, step in steps {
    quote = sheet.quotes.get(step.quote) else return false
    is_taken = steps[..at].any(
      earlier => earlier.quote == step.quote and (earlier.day == step.day or not quote.is_daily)
    )
    if is_taken { return false }
  }

  true
}

// A step can only count on the steps before it, even on the same day, and not on what has been paid
// out on the days before.
fn is_funded(sheet: Sheet, steps: [Step]) -> Bool {
  proved require rules.is_orderly(steps)
  claim if result { rules.spends_only_arrivals(sheet, steps) }

  for at, step in steps {
    paid_out = due_by(sheet, step.from, step.day - 1)
    if balance(sheet, steps[..at], step.from, step.day) < paid_out + step.spend { return false }
  }

  true
}

// A surplus can only fall on a day that has a bill, a new reserve or a step.
fn meets_needs(sheet: Sheet, steps: [Step]) -> Bool {
  claim if result { rules.covers_needs_when_they_grow(sheet, steps) }

  sheet.bills.all(bill => surplus(sheet, steps, bill.currency, bill.due) >= 0)
    and sheet.reserves.all(each => surplus(sheet, steps, each.currency, each.day) >= 0)
    and steps.all(step => surplus(sheet, steps, step.from, step.day) >= 0)
}

fn settles_in_time(sheet: Sheet, steps: [Step]) -> Bool {
  steps.all(step => sheet.bills.any(bill => step.arrives <= bill.due))
}

// Tries to rank the currencies so that every step leads upward, which no round trip can.
fn is_one_way(steps: [Step]) -> Bool {
  claim if result { rules.makes_no_round_trip(steps) }

  var ranks = Map<CurrencyId, Int>()
  for _ in steps {
    for step in steps {
      ranks[step.to] = max(rank(ranks, step.to), rank(ranks, step.from) + 1)
    }
  }

  if not steps.all(step => rank(ranks, step.from) < rank(ranks, step.to)) { return false }
  prove every route: List<Step> {
    if rules.is_route(steps, route) { route[0].from != route[route.size - 1].to }
  } by {
    leads_upward(steps, ranks, route)
  }

  true
}

// A currency that no step brings is at the bottom.
fn rank(ranks: Map<CurrencyId, Int>, currency: CurrencyId) -> Int { ranks.get(currency) else 0 }

proof fn leads_upward(steps: [Step], ranks: Map<CurrencyId, Int>, route: [Step]) {
  require every step in steps { rank(ranks, step.from) < rank(ranks, step.to) }
  require rules.is_route(steps, route)
  claim rank(ranks, route[0].from) < rank(ranks, route[route.size - 1].to)

  if route.size > 1 { leads_upward(steps, ranks, route[..route.size - 1]) }
}

// Returns what has arrived in a currency by the end of a day, less what the steps have spent of it
// by then. Bills aren't taken off.
pub fn balance(sheet: Sheet, steps: [Step], currency: CurrencyId, day: Day) -> i128 {
  claim result == rules.arrived(sheet, steps, currency, day) - rules.spent_by(steps, currency, day)

  held = sheet.holdings.sum(
    each => i128(if each.currency == currency and each.day <= day { each.amount } else { 0 })
  )
  received = steps.sum(
    step => i128(if step.to == currency and step.arrives <= day { step.receive } else { 0 })
  )
  spent =
    steps.sum(step => i128(if step.from == currency and step.day <= day { step.spend } else { 0 }))
  held + received - spent
}

pub fn due_by(sheet: Sheet, currency: CurrencyId, day: Day) -> i128 {
  claim result == rules.owed(sheet, currency, day)

  sheet.bills.sum(
    bill => i128(if bill.currency == currency and bill.due <= day { bill.amount } else { 0 })
  )
}

pub fn reserved_by(sheet: Sheet, currency: CurrencyId, day: Day) -> i128 {
  claim result == rules.reserved(sheet, currency, day)

  sheet.reserves.sum(
    each => i128(if each.currency == currency and each.day <= day { each.amount } else { 0 })
  )
}

// Returns what there is of a currency at the end of a day, beyond its bills and reserves.
pub fn surplus(sheet: Sheet, steps: [Step], currency: CurrencyId, day: Day) -> i128 {
  balance(sheet, steps, currency, day)
    - due_by(sheet, currency, day)
    - reserved_by(sheet, currency, day)
}

// What the steps add to the worth of the company's money, in US cents.
pub fn gain(sheet: Sheet, steps: [Step]) -> Fraction {
  var total = whole(0)
  for step in steps {
    total = total.plus(sheet.gain(sheet.quotes[step.quote], whole(step.spend), whole(step.receive)))
  }

  total
}
