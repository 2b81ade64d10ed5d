// Compares the search with trying every plan, on sheets that are small enough for that.
import random
import ./calendar
import ./fraction
import ./long_sheets { least_cost_by_day, long_sheet, long_sheet_with_lots }
import ./quotes { Quote, Tier, max_amount }
import ./reader
import ./sheet { Bill, Currency, Holding, dollar }
import ./small_sheets { Kind, least_cost, sixths }

fn expect_as_good_as_any_plan(sheet: Sheet) -> Int {
  least = least_cost(sheet) else {
    expect cheapest(sheet) is :impossible
    return 0
  }

  :found(exact) = cheapest(sheet, Limits { rounding_cents: 0 }) else panic("a plan was missed")
  expect sixths(exact.cost) == least and exact.doubt() is none

  :found(near) = cheapest(sheet, Limits { rounding_cents: 2 }) else panic("a plan was missed")
  expect least <= sixths(near.cost) <= least + 6 * 2

  // A search that's cut short never rules a plan out, or understates what it may have missed.
  for branches in [1, 3, 6] {
    match cheapest(sheet, Limits { branches, rounding_cents: 0 }) {
      :found(early) => expect sixths(early.cost.minus(early.doubt() else whole(0))) <= least
      :undecided(cost) => expect sixths(cost) <= least
      :impossible => panic("a plan was ruled out")
    }
  }

  exact.plan.steps.size
}

// A test gets only so many drawn inputs, so each kind of sheet has one of its own here.
test "no plan is cheaper, and none is missed, on a plain sheet" (seed: Int) {
  _ = expect_as_good_as_any_plan(Kind.plain.sheet(seed))
}

test "no plan is cheaper, and none is missed, when quotes are daily" (seed: Int) {
  _ = expect_as_good_as_any_plan(Kind.daily.sheet(seed))
}

test "no plan is cheaper, and none is missed, with bills and reserves in any currency" (seed: Int) {
  _ = expect_as_good_as_any_plan(Kind.mixed.sheet(seed))
}

test "no plan is cheaper, and none is missed, with lots" (seed: Int) {
  _ = expect_as_good_as_any_plan(Kind.lots.sheet(seed))
}

test "no plan is cheaper or missed on fixed sheets of each kind, many of which take several steps" {
  set_time_limit(120s)
  kind = each(Kind.all)
  sizes = List.filled_by(3000, seed => expect_as_good_as_any_plan(kind.sheet(seed)))
  expect sizes.count(size => size >= 2) > 200
  expect sizes.count(size => size >= 3) > 20
}

fn sells_dollars(sheet: Sheet) -> Bool {
  cheapest(sheet) is :found(found) and found.plan.steps.any(step => step.from == dollar)
}

test "many of the fixed sheets with bills in any currency get a plan that sells dollars" {
  set_time_limit(120s)
  expect List.filled_by(3000, seed => sells_dollars(Kind.mixed.sheet(seed))).count(it => it) > 200
}

// Returns none if the search stopped early, or else the number of steps.
fn expect_as_good_as_by_day(sheet: Sheet) -> Int? {
  least = least_cost_by_day(sheet)
  match cheapest(sheet, Limits { branches: 2000, rounding_cents: 0 }) {
    :found(found) => {
      best = whole(least else panic("the model has missed a plan"))
      expect not best.exceeds(found.cost)
      expect not found.cost.minus(found.doubt() else whole(0)).exceeds(best)
      if found.doubt() is none { found.plan.steps.size } else { none }
    }
    :impossible => if least is none { 0 } else { panic("a plan was ruled out") }
    :undecided(_) => none
  }
}

test "three weeks of daily quotes, with lots or without, get the plan that the slow model finds" {
  set_time_limit(120s)
  (has_lots, sheets, most_unsure, long_plans) = each((false, 300, 20, 40), (true, 200, 10, 10))
  sizes = List.filled_by(sheets, seed => {
    expect_as_good_as_by_day(if has_lots { long_sheet_with_lots(seed) } else { long_sheet(seed) })
  })

  expect sizes.count(size => size is none) <= most_unsure
  expect sizes.count(size => (size else 0) >= 6) > long_plans
}

test "days that are all alike don't use up the search" {
  sheet = reader.read("""
    today 2027-01-04
    currency EUR decimals 0 worth 1 EUR per USD
    hold 100,000 EUR
    bill 10,000 USD due 2027-02-05 Acme
    quote bank EUR to USD
      rate 1 EUR per USD
      fee 10 USD
      max 1,000 EUR
      settles T+0
      daily
    """)
  :found(found) = cheapest(sheet, Limits { branches: 100 }) else panic("a plan was missed")
  expect found.doubt() is none
  expect found.plan.steps.map(step => Int(step.spend)) == List.filled(10, 1000) + [110]
}

test "weeks that are all alike don't use up the search" {
  var text = """
    today 2027-01-04
    currency EUR decimals 0 worth 1 EUR per USD
    bill 20,000 USD due 2027-04-02 Acme
    quote bank EUR to USD
      rate 1 EUR per USD
      fee 10 USD
      max 1,000 EUR
      settles T+0
      daily
    """
  today = reader.read(text).today
  for week in 0..13 {
    text.add("\nhold 3,000 EUR from {calendar.date(today + 7 * week)}")
  }

  :found(found) =
    cheapest(reader.read(text), Limits { branches: 500 }) else panic("a plan was missed")
  expect found.doubt() is none and found.cost.reduced() == whole(21 * 10_00)
}

// Each quote has these terms, and a spread of 2%. The bill takes 20,408.17 EUR.
fn spent_in_lots(terms: [Str]) -> Int {
  var text = """
    today 2027-01-04
    currency EUR decimals 2 worth 1 EUR per USD
    hold 100,000 EUR
    bill 20,000 USD due 2027-02-05 Acme
    """
  for at, more in terms {
    text.add("\nquote bank{at} EUR to USD\nrate 1 EUR per USD\nspread 2%\nsettles T+0\n{more}")
  }

  :found(found) =
    cheapest(reader.read(text), Limits { branches: 100 }) else panic("a plan was missed")
  expect found.doubt() is none
  found.plan.steps.sum(step => Int(step.spend))
}

test "a part of a lot that could go to any day, or to any bank, doesn't use up the search" {
  expect spent_in_lots(["lot 100 EUR\nmax 3,000 EUR\ndaily"]) == 20_500_00
  expect spent_in_lots(["lot 100 EUR\nmax 3,000 EUR\ndaily\nfee 1 USD"]) == 20_500_00
  expect spent_in_lots(["lot 100 EUR", "lot 100 EUR", "lot 100 EUR"]) == 20_500_00
  expect spent_in_lots(["lot 100 EUR", "lot 250 EUR"]) == 20_450_00
}

test "lots that could save less than rounding may lose leave no doubt" {
  terms = ["lot 1.01 EUR", "lot 1.03 EUR", "lot 1.07 EUR", "lot 1.09 EUR"]
  expect 20_408_17 <= spent_in_lots(terms) <= 20_408_17 + 25 * 50
}

test "a search with lots that's cut short understates no doubt, and overstates no least cost" {
  set_time_limit(120s)
  var close_enough = 0
  for seed in 0..8000 {
    sheet = Kind.lots.sheet(seed, 10)
    :found(found) = cheapest(sheet, Limits { branches: 4 }) else continue
    least = least_cost(sheet) else panic("the model has missed a plan")
    expect sixths(found.cost.minus(found.doubt() else whole(25))) <= least
    expect sixths(found.least_cost()) <= least
    if found.certainty is :close_enough(cost) and found.unrounded_cost.exceeds(cost) {
      close_enough += 1
    }
  }

  expect close_enough > 20
}

test "a search whose passes run out of work rules out no plan, and understates no doubt" {
  set_time_limit(120s)
  var cut_short = 0
  for seed in 0..100 {
    sheet = long_sheet(seed)
    least = least_cost_by_day(sheet) else continue
    for most_work in [1, 300, 1000, 3000, 10_000] {
      limits = Limits { branches: most_work, work_per_branch: 1, rounding_cents: 0 }
      outcome = cheapest(sheet, limits)
      expect outcome.least_cost() is some(cost) and not cost.exceeds(whole(least))
      if not (outcome is :found(found) and found.certainty is :finished) { cut_short += 1 }
    }
  }

  expect cut_short > 100
}

test "a search whose budget runs out rules out no plan, and spends little more than it had" {
  set_time_limit(120s)
  var cut_short = 0
  for seed in 0..1500 {
    sheet = Kind.lots.sheet(seed)
    least = least_cost(sheet) else continue
    var unlimited = Budget.unlimited()
    _ = cheapest_among(sheet, reach.slots(sheet), Limits {}, edit unlimited)
    needed = unlimited.spent
    for allowed in [0, needed / 10, needed / 2] {
      var budget = Budget(allowed)
      outcome = cheapest_among(sheet, reach.slots(sheet), Limits {}, edit budget)
      expect outcome.least_cost() is some(cost) and sixths(cost) <= least

      // It may finish the pivot that it's in.
      expect allowed <= budget.spent <= allowed + 1000
      if outcome is :undecided(_) { cut_short += 1 }
    }
  }

  expect cut_short > 100
}

test "a step isn't paid for with its own proceeds, to reach a quote's minimum" {
  // On paper, 1,000 ARS could go out and 900 come back on the same day. But only 100 are there.
  sheet = reader.read("""
    today 2027-01-04
    currency ARS decimals 0 worth 1 ARS per USD
    currency EUR decimals 0 worth 1 EUR per USD
    hold 100 ARS
    bill 50 USD due 2027-01-04 Acme
    quote out ARS to EUR
      rate 1 ARS per EUR
      min 1,000 ARS
      settles T+0
    quote back EUR to ARS
      rate 1 ARS per EUR
      settles T+0
    quote sell EUR to USD
      rate 1 EUR per USD
      settles T+0
    # These pesos come too late to help, but keep the minimum from being ruled out at a glance.
    hold 5,000 ARS from 2027-01-05
    bill 0 USD due 2027-01-05 Later
    """)
  expect cheapest(sheet) is :impossible
}

test "two banks with the same rate don't keep a plan from being found" {
  sheet = reader.read("""
    today 2027-01-08
    currency EUR decimals 2 worth 1.08 USD per EUR
    currency CLP decimals 0 worth 950 CLP per USD
    currency MXN decimals 2 worth 18.2 MXN per USD
    hold 183,732.77 MXN
    hold 1,778.89 EUR
    bill 5,615.98 USD due 2027-01-08 Acme
    quote cross MXN to CLP
      rate 52.407 CLP per MXN
      settles T+0
    quote one MXN to USD
      rate 18.458 MXN per USD
      settles T+0
    quote other MXN to USD
      rate 18.458 MXN per USD
      settles T+0
    quote wire EUR to USD
      rate 1.0692 USD per EUR
      settles T+0
    """)
  expect cheapest(sheet) is :found(found) and found.doubt() is none
}

// Real amounts and rates around the worths. The first currency alone can easily cover the bill.
fn roomy_sheet(seed: Int) -> Sheet {
  var rng = random.new(seed), sheet = Sheet { today: 0 }
  sheet.bills.push(Bill {
    name: "bill",
    currency: dollar,
    amount: rng.between(1000_00, 9000_00),
    due: 0,
  })

  for from in 1..=3 {
    units_per_dollar = rng.between(50, 300) * 10.pow(rng.below(5))
    worth = fraction.ratio(100, units_per_dollar)
    sheet.currencies.push(Currency { code: "{from}", places: 0, worth })
    dollars = if from == 1 { rng.between(10_000, 20_000) } else { rng.below(5000) }
    sheet.holdings.push(Holding { currency: from, amount: dollars * units_per_dollar, day: 0 })
  }

  for (from, to) in [(1, 0), (2, 0), (3, 0), (1, 2), (1, 3), (2, 3)] {
    if to != 0 and rng.chance(0.3) { continue }
    fair = sheet.currencies[from].worth.over(sheet.currencies[to].worth)
    rate = fair.times(fraction.ratio(rng.between(980, 1005), 1000))
    is_limited = (from, to) != (1, 0) and rng.chance(0.4)
    high = if is_limited { sheet.holdings[from - 1].amount / 3 + 1 } else { max_amount / 2 }
    sheet.quotes.push(Quote { name: "q", from, to, tiers: [Tier { low: 1, high, rate }] })
  }

  sheet
}

fn sure_cost(sheet: Sheet) -> Fraction {
  :found(found) = cheapest(sheet) else panic("a plan was missed")
  expect found.doubt() is none
  found.cost
}

test "two equal quotes are as good as one of twice the size" {
  set_time_limit(120s)
  for seed in 0..2000 {
    sheet = roomy_sheet(seed)
    var larger = copy sheet
    for edit quote in larger.quotes { quote.tiers[0].high *= 2 }
    difference =
      sure_cost(Sheet { ..sheet, quotes: sheet.quotes + sheet.quotes }).minus(sure_cost(larger))
    expect difference.rounded(:ceiling).abs().to_int() is some(cents) and cents <= 25
  }
}

test "a few quotes each way between two currencies don't use up the search" {
  var text = """
    today 2027-01-08
    currency ARS decimals 2 worth 1450 ARS per USD
    currency CLP decimals 0 worth 950 CLP per USD
    currency MXN decimals 2 worth 18.2 MXN per USD
    hold 600,000 CLP
    bill 200 USD due 2027-01-15 Acme
    quote sell MXN to USD
      rate 18.2 MXN per USD
      settles T+0
    """
  offers = [
    ("MXN to CLP", "52.72", 2),
    ("CLP to MXN", "52.198", 0),
    ("CLP to MXN", "51.681", 0),
    ("CLP to MXN", "51.681", 1),
    ("CLP to MXN", "51.681", 2),
    ("MXN to CLP", "52.198", 0),
    ("MXN to CLP", "52.198", 0),
  ]
  for at, (pair, rate, lag) in offers {
    text.add("\nquote q{at} {pair}\nrate {rate} CLP per MXN\nsettles T+{lag}")
  }

  // The best is to sell all the CLP at 51.681.
  expect sure_cost(reader.read(text)).over(whole(100)).fixed(1) == "-6.3"
}

test "quotes that offer round trips never make a plan dearer, or leave it in doubt" {
  set_time_limit(120s)
  for seed in 0..300 {
    var rng = random.new(seed), sheet = roomy_sheet(seed)
    sheet.bills[0].due = 7
    before = sure_cost(sheet)
    for _ in 0..6 {
      from = rng.between(1, 3)
      to = (from + rng.below(2)) % 3 + 1
      fair = sheet.currencies[from].worth.over(sheet.currencies[to].worth)
      rate = fair.times(fraction.ratio(rng.between(995, 1015), 1000))
      tier = Tier { low: 1, high: max_amount, rate }
      sheet.quotes.push(Quote { name: "q", from, to, lag: rng.below(3), tiers: [tier] })
    }

    expect not sure_cost(sheet).exceeds(before.plus(whole(25)))
  }
}
