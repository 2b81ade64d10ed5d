// Puts steps in the order in which they're to be carried out.
import ./calendar { Day }
import ./fraction { Fraction, whole }
import ./plan { Step }
import ./quotes { Amount, CurrencyId, Quote, Tier }
import ./sheet { Sheet }

// Converts as soon as the money allows, since a quote only gets staler, and with no needless deals.
// Each of `steps` has to come after those that feed it. The result costs no more, and is by date.
pub fn arrange(sheet: Sheet, take steps: List<Step>) -> List<Step> {
  loop {
    before = copy steps
    while with_two_made_one(sheet, steps) is some(fewer) { steps = fewer }
    move_up(sheet, edit steps)
    put_larger_first(sheet, edit steps)

    // The sort is stable, so within a day a step still follows those that feed it.
    if steps == before { return steps.sorted_by(step => step.day) }
  }
}

// Moves each step to the first day that its money allows and its quote is free.
fn move_up(sheet: Sheet, edit steps: List<Step>) {
  for at in 0..steps.size {
    step = steps[at]
    arrivals = sheet.holdings.filter(each => each.currency == step.from).map(each => each.day)
      + steps.filter(each => each.to == step.from).map(each => each.arrives)
    taken =
      steps.filter(each => each.quote == step.quote and each.day < step.day).map(each => each.day)
    for day in arrivals.map(each => first_free(sheet, taken, each)).sorted() {
      if day >= step.day { break }
      steps[at] = Step(sheet, step.quote, day, step.spend)
      if spare(sheet, steps, step.from, day) >= 0 { break }
      steps[at] = step
    }
  }
}

fn first_free(sheet: Sheet, taken: [Day], from: Day) -> Day {
  var day = sheet.calendar.first_open(from)
  while taken.has(day) { day = sheet.calendar.first_open(day + 1) }
  day
}

// Swaps the days of a quote's steps, so that a daily limit is filled first and the rest comes last.
fn put_larger_first(sheet: Sheet, edit steps: List<Step>) {
  for (first, second) in pairs(steps) {
    (early, late) = (steps[first], steps[second])
    if late.spend <= early.spend or late.receive < early.receive { continue }
    steps[first] = Step(sheet, early.quote, early.day, late.spend)
    steps[second] = Step(sheet, late.quote, late.day, early.spend)
    if spare(sheet, steps, early.from, early.day) < 0 {
      steps[first] = early
      steps[second] = late
    }
  }
}

// Returns the positions of any two steps of one quote, with the earlier step's first.
fn pairs(steps: [Step]) -> List<(Int, Int)> {
  var found = List<(Int, Int)>()
  for first, early in steps {
    for second, late in steps {
      if early.quote == late.quote and early.day < late.day { found.push((first, second)) }
    }
  }

  found
}

// Returns none unless one deal, on the earlier day, would do as well as some two steps.
fn with_two_made_one(sheet: Sheet, steps: [Step]) -> List<Step>? {
  ledgers = List.filled_by(sheet.currencies.size, currency => Ledger(sheet, steps, currency))
  for (first, second) in pairs(steps) {
    deal = one_deal_for(sheet, ledgers, steps[first], steps[second]) else continue
    var fewer = copy steps
    fewer[first] = deal
    _ = fewer.remove(second)
    return fewer
  }

  none
}

// In each tier, tries bringing what the two did, bringing just what's needed, spending the most,
// and then the amount that does best once it's rounded.
fn one_deal_for(sheet: Sheet, ledgers: [Ledger], early: Step, late: Step) -> Step? {
  quote = sheet.quotes[early.quote]
  unreceived: List<(Day, i128)> = [(early.arrives, -early.receive), (late.arrives, -late.receive)]
  unspent: List<(Day, i128)> = [(early.day, early.spend), (late.day, late.spend)]
  needed = max(1, -ledgers[quote.to].least_left(early.arrives, unreceived))
  room = try Amount.of(ledgers[quote.from].least_left(early.day, unspent))
  for tier in quote.tiers_within(1, room) {
    exact =
      [early.receive + late.receive, needed].filter_map(wanted => quote.spend_for(tier, wanted))
    for spend in exact + [tier.high] + luckiest_spend(sheet, quote, tier, needed) {
      deal = Step(sheet, early.quote, early.day, spend.clamp(tier.low, tier.high))
      if deal.receive >= needed
          and not plan.gain(sheet, [early, late]).exceeds(plan.gain(sheet, [deal])) {
        return deal
      }
    }
  }

  none
}

// Returns the spend that gains most, if the tier has any that bring what's needed.
fn luckiest_spend(sheet: Sheet, quote: Quote, tier: Tier, needed: i128) -> List<Amount> {
  low = max(tier.low, quote.spend_for(tier, needed) else return [])
  if low > tier.high { return [] }
  (cost, worth) = (sheet.currencies[quote.from].worth, sheet.currencies[quote.to].worth)
  lot = quote.increment()
  payout = Line { slope: tier.rate.times_int(lot), start: tier.rate.times_int(-quote.fee_before) }
  [lot * luckiest(low / lot, tier.high / lot, payout, cost.times_int(lot), worth)]
}

data Line { slope: Fraction, start: Fraction }

// Returns the x from `low` to `high` with the highest `worth * line.floor_at(x) - cost * x`. Only
// the first x for each floor can be best, and choosing among those is the same problem with the
// line turned over, so this ends as Euclid's algorithm does.
fn luckiest(low: i128, high: i128, line: Line, cost: Fraction, worth: Fraction) -> i128 {
  net_cost = cost.minus(worth.times(whole_part(line.slope)))
  if net_cost.sign() <= 0 { return high }
  rest = Line {
    slope: line.slope.minus(whole_part(line.slope)),
    start: line.start.minus(whole_part(line.start)),
  }

  (least, most) = (rest.floor_at(low), rest.floor_at(high))
  if least == most { return low }

  inverse = Line { slope: whole(1).over(rest.slope), start: rest.start.over(rest.slope).reduced() }
  brought = -luckiest(-most, -least - 1, inverse, worth, net_cost)
  spent = -inverse.floor_at(-brought)
  if worth.times_int(brought - least).exceeds(net_cost.times_int(spent - low)) {
    spent
  } else {
    low
  }
}

fn whole_part(number: Fraction) -> Fraction { fraction.of(number.rounded(:floor)) }

fn Line.floor_at(self, x: i128) -> i128 {
  @slope.times_int(x).plus(@start).rounded(:floor).to_i128()
    else panic("it's no larger than an amount")
}

// Returns the least that's left of a currency, beyond its bills and reserves, from the day of one
// of its steps on.
fn spare(sheet: Sheet, steps: [Step], currency: CurrencyId, from: Day) -> i128 {
  Ledger(sheet, steps, currency).least_left(from)
}

// What's left of a currency, beyond its bills and reserves, at the end of each day on which any
// comes in or goes out.
data Ledger { closes: List<(Day, i128)> }

fn Ledger.new(sheet: Sheet, steps: [Step], currency: CurrencyId) -> Ledger {
  var changes = Map<Day, i128>()
  for each in sheet.holdings {
    if each.currency == currency { changes.get_or_insert(each.day, 0) += each.amount }
  }

  for bill in sheet.bills {
    if bill.currency == currency { changes.get_or_insert(bill.due, 0) -= bill.amount }
  }

  for each in sheet.reserves {
    if each.currency == currency { changes.get_or_insert(each.day, 0) -= each.amount }
  }

  for step in steps {
    if step.to == currency { changes.get_or_insert(step.arrives, 0) += step.receive }
    if step.from == currency { changes.get_or_insert(step.day, 0) -= step.spend }
  }

  var closes = List<(Day, i128)>(), left: i128 = 0
  for day in changes.keys().sorted() {
    left += changes[day]
    closes.push((day, left))
  }

  Ledger { closes }
}

// Returns the least that would be left from a day on, with these amounts added on their days. All
// those days have to be in the ledger.
fn Ledger.least_left(self, from: Day, added: [(Day, i128)] = []) -> i128 {
  later = @closes[@closes.partition_point(((day, _)) => day < from)..]
  later
      .map(((day, left)) => left + added.sum(((on, units)) => if on <= day { units } else { 0 }))
      .min()
    else panic("the day is in the ledger")
}
