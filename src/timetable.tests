import ./long_sheets { long_sheet }
import ./reader
import ./search
import ./small_sheets { Kind }
import ./work { Limits }

test "a step moves up to the day that its money arrives, but takes none that another needs" {
  sheet = reader.read("""
    today 2027-01-04
    currency EUR decimals 0 worth 1 EUR per USD
    hold 100 EUR
    hold 100 EUR from 2027-01-09
    bill 1 USD due 2027-01-29 Acme
    quote a EUR to USD
      rate 1 EUR per USD
      settles T+1
    quote b EUR to USD
      rate 1 EUR per USD
      settles T+1
    """)
  today = sheet.today
  moved = arrange(sheet, [Step(sheet, 0, today + 14, 60), Step(sheet, 1, today + 2, 70)])
  expect moved == [Step(sheet, 1, today, 70), Step(sheet, 0, today + 7, 60)]
}

// 2027-01-04 is a Monday.
fn daily_example(more: Str) -> Sheet {
  reader.read("""
    today 2027-01-04
    holiday 2027-01-05
    currency EUR decimals 0 worth 1 EUR per USD
    hold 100 EUR
    quote a EUR to USD
      rate 1 EUR per USD
      settles T+0
      daily
    {more}
    """)
}

test "a step of a daily quote moves up to the first day that the quote is free" {
  sheet = daily_example("max 40 EUR\nbill 90 USD due 2027-01-29 Acme")
  today = sheet.today
  late = [
    Step(sheet, 0, today + 7, 40),
    Step(sheet, 0, today + 8, 30),
    Step(sheet, 0, today + 9, 20),
  ]
  expect arrange(sheet, late).map(step => (step.day - today, Int(step.spend)))
    == [(0, 40), (2, 30), (3, 20)]
}

// Takes and returns the day and the spend of each step.
fn arranged(more: Str, deals: [(Int, Amount)]) -> List<(Int, Int)> {
  sheet = daily_example(more)
  steps = deals.map(((day, spend)) => Step(sheet, 0, sheet.today + day, spend))
  arrange(sheet, steps).map(step => (step.day - sheet.today, Int(step.spend)))
}

const ninety = "bill 90 USD due 2027-01-29 Acme"

test "two steps of a quote become one, if that does as well" {
  expect arranged(ninety, [(2, 60), (7, 30)]) == [(0, 90)]
  expect arranged("fee 5 USD\n{ninety}", [(0, 50), (2, 50)]) == [(0, 95)]
  expect arranged("min 50 EUR\nmax 50 EUR\nbill 40 USD due 2027-01-29 A", [(0, 50), (2, 50)])
    == [(0, 50)]
}

test "two sales of dollars become one, even if just one amount rounds well enough" {
  sheet = reader.read("""
    today 2027-01-07
    currency AAA decimals 0 worth 150 AAA per USD
    hold 0.07 USD
    hold 0.02 USD from 2027-01-08
    bill 1 AAA due 2027-01-08 Acme
    quote buy USD to AAA
      rate 180 AAA per USD
      min 0.03 USD
      max 0.06 USD
      settles T+0
      daily
    """)
  two = [Step(sheet, 0, sheet.today, 6), Step(sheet, 0, sheet.today + 1, 3)]
  expect arrange(sheet, two) == [Step(sheet, 0, sheet.today, 5)]
}

test "two steps become one by lucky rounding on a sheet with only dollar bills" {
  sheet = reader.read("""
    today 2027-01-07
    currency AAA decimals 0 worth 0.015 USD per AAA
    hold 7 AAA
    hold 2 AAA from 2027-01-08
    bill 0.01 USD due 2027-01-08 Acme
    quote sell AAA to USD
      rate 0.018 USD per AAA
      min 3 AAA
      max 6 AAA
      settles T+0
      daily
    """)
  two = [Step(sheet, 0, sheet.today, 6), Step(sheet, 0, sheet.today + 1, 3)]
  expect arrange(sheet, two) == [Step(sheet, 0, sheet.today, 5)]
}

test "no amount gains more by rounding than the luckiest" (
  low: u8,
  more: u8,
  start: u8,
  top: u8,
  bottom: u8,
  cost: u8,
  worth: u8,
) {
  (rate, high) = (fraction.ratio(Int(top) + 1, Int(bottom) + 1), Int(low) + more)

  // Rounding only matters when a unit costs about what it brings.
  (unit_cost, unit_worth) = ((Int(top) + 1) * 100 + cost % 8, (Int(bottom) + 1) * 100 + worth % 8)
  gains = List.filled_by(
    high + 1,
    x => unit_worth * (x * (Int(top) + 1) - start).floor_div(Int(bottom) + 1) - unit_cost * x,
  )
  line = Line { slope: rate, start: fraction.ratio(-Int(start), Int(bottom) + 1) }
  best = Int(luckiest(low, high, line, whole(unit_cost), whole(unit_worth)))
  expect low <= best <= high and gains[best] == gains[low..].max()
}

test "two steps stay two if one deal would be too large, get a worse price or lack the money" {
  expect arranged("max 89 EUR\n{ninety}", [(0, 60), (2, 30)]) == [(0, 60), (2, 30)]
  expect arranged("tier 61 EUR spread 1%\n{ninety}", [(0, 60), (2, 30)]) == [(0, 60), (2, 30)]
  expect arranged("hold 9 EUR from 2027-01-11\nbill 101 USD due 2027-01-29 A", [(0, 71), (7, 30)])
    == [(0, 71), (7, 30)]
}

test "a quote's larger steps go first, if their money is there" {
  expect arranged("max 40 EUR\n{ninety}", [(0, 10), (2, 40), (3, 40)])
    == [(0, 40), (2, 40), (3, 10)]
  expect arranged("hold 200 EUR from 2027-01-11\nbill 250 USD due 2027-01-29 A", [
    (0, 100),
    (7, 150),
  ]) == [(0, 100), (7, 150)]
}

fn is_covered(sheet: Sheet, steps: [Step]) -> Bool {
  steps.all(step => plan.surplus(sheet, steps, step.from, step.day) >= 0)
    and sheet.bills.all(bill => plan.surplus(sheet, steps, bill.currency, bill.due) >= 0)
    and sheet.reserves.all(each => plan.surplus(sheet, steps, each.currency, each.day) >= 0)
}

// Tries every sooner day for each step, and every single deal for each two. Returns how many twos.
fn expect_nothing_sooner_or_simpler(sheet: Sheet, limits: Limits) -> Int {
  :found(found) = search.cheapest(sheet, limits) else return 0
  steps = found.plan.steps
  expect found.cost.plus(plan.gain(sheet, steps)).sign() == 0

  var twos = 0
  for step in steps {
    others = steps.filter(each => each != step)
    earlier = others.filter(each => each.quote == step.quote and each.day < step.day)
    for day in sheet.today..step.day {
      if not sheet.calendar.is_open(day) or earlier.any(each => each.day == day) { continue }
      expect not is_covered(sheet, others + [Step(sheet, step.quote, day, step.spend)])
    }

    quote = sheet.quotes[step.quote]
    for first in earlier {
      twos += 1
      for spend in 1..=Int(quote.tiers[quote.tiers.size - 1].high) {
        if quote.payout(spend) is none { continue }
        one = others.filter(each => each != first) + [Step(sheet, step.quote, first.day, spend)]
        expect not is_covered(sheet, one) or plan.gain(sheet, steps).exceeds(plan.gain(sheet, one))
      }
    }
  }

  twos
}

test "in no plan for a small sheet could a step be made sooner, or one deal do as well as two" {
  set_time_limit(120s)

  // The stride and the offset pick the seeds that give a kind daily quotes.
  (kind, stride, offset, branches) = each<(Kind, Int, Int, Int)>(
    (:daily, 1, 0, 10),
    (:daily, 1, 0, 200),
    (:mixed, 3, 0, work.usual_branches),
    (:lots, 3, 1, work.usual_branches),
  )
  twos = List.filled_by(5000, at => {
    expect_nothing_sooner_or_simpler(kind.sheet(stride * at + offset), Limits { branches })
  })

  expect twos.count(count => count > 0) > 100
}

test "in no plan for three weeks could a step be made sooner, or one deal do as well as two" {
  set_time_limit(120s)
  limits = Limits { branches: each(10, 200) }
  twos = List.filled_by(200, seed => expect_nothing_sooner_or_simpler(long_sheet(seed), limits))
  expect twos.count(count => count > 0) > 20
}
