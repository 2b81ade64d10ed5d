import random
import ./fraction
import ./quotes { Quote, Tier }
import ./reader
import ./sheet { Bill, Currency, Holding }
import ./small_sheets { Kind, least_cost, sixths }

// The last 5 cents are a little cheaper through `spare` than through `main`, unless `main` can't
// bring them at all.
fn with_a_crumb(euros: Str) -> Sheet {
  reader.read("""
    today 2027-01-04
    currency EUR decimals 2 worth 1 EUR per USD
    currency BRL decimals 2 worth 5 BRL per USD
    hold {euros} EUR
    hold 0.25 BRL
    bill 900.05 USD due 2027-01-04 Acme
    quote main EUR to USD
      rate 0.9 USD per EUR
      settles T+0
    quote spare BRL to USD
      rate 5 BRL per USD
      settles T+0
    """)
}

// Returns the quotes that are used before and after the sweep.
fn quotes_used(euros: Str) -> (List<Int>, List<Int>) {
  sheet = with_a_crumb(euros)
  :found(found) = search.cheapest(sheet) else panic("the bill can be covered")
  swept = sweep(sheet, found, Limits {})
  (found.plan.steps.map(step => Int(step.quote)), swept.plan.steps.map(step => Int(step.quote)))
}

test "a crumb goes, unless a bill depends on it" {
  expect quotes_used("2,000") == ([0, 1], [0])
  expect quotes_used("1,000") == ([0, 1], [0, 1])
}

test "what a sweep gives up is added to the doubt of a search that was cut short" {
  sheet = with_a_crumb("2,000")
  :found(found) = search.cheapest(sheet) else panic("the bill can be covered")
  unsure = Found { ..found, certainty: :stopped_early(found.cost.minus(whole(100))) }
  swept = sweep(sheet, unsure, Limits {})
  expect swept.cost.minus(found.cost).reduced() == whole(1)
  expect swept.doubt()?.reduced() == whole(101)
}

// Returns how many steps the sweep took out.
fn expect_near_the_best(sheet: Sheet) -> Int {
  least = least_cost(sheet) else return 0

  // A search that's cut short may be further off, but by no more than it admits.
  for branches in [3, 6] {
    :found(early) = search.cheapest(sheet, Limits { branches }) else continue
    shown = sweep(sheet, early, Limits { branches })
    expect sixths(shown.cost.minus(shown.doubt() else whole(25))) <= least
  }

  :found(found) = search.cheapest(sheet) else panic("a plan was missed")
  swept = sweep(sheet, found, Limits {})
  cost = swept.plan.steps.sum(
    step => step.spend * sixths(sheet.currencies[step.from].worth)
      - step.receive * sixths(sheet.currencies[step.to].worth)
  )
  expect sixths(swept.cost) == cost and swept.doubt() is none
  expect least <= cost <= least + 6 * 25
  found.plan.steps.size - swept.plan.steps.size
}

test "rounding and sweeping together lose no more than 25 cents, on any kind of sheet" {
  set_time_limit(120s)
  kind = each(Kind.all)
  sheets = if kind is :plain { 1000 } else { 1500 }
  removed = List.filled_by(sheets, seed => expect_near_the_best(kind.sheet(seed, 10 + seed % 50)))
  expect removed.count(count => count > 0) > 20
}

test "a daily quote's crumb goes, and its other steps stay" {
  sheet = reader.read("""
    today 2027-01-04
    currency EUR decimals 2 worth 1 EUR per USD
    hold 9,000 EUR
    bill 3,900 USD due 2027-01-06 Acme
    quote cheap EUR to USD
      rate 1 USD per EUR
      max 1,000 EUR
      settles T+0
      daily
    quote dear EUR to USD
      rate 0.9 USD per EUR
      settles T+0
    bill 0.05 USD due 2027-01-07 Bolt
    """)
  :found(found) = search.cheapest(sheet) else panic("the bills can be covered")
  expect found.plan.steps.map(step => Int(step.receive)).sorted()
    == [5, 900_00] + List.filled(3, 1000_00)
  expect sweep(sheet, found, Limits {}).plan.steps.map(step => Int(step.receive)).sorted()
    == [900_05] + List.filled(3, 1000_00)
}

test "a step that shrinks to a crumb when another is swept goes too" {
  // Without `sell`, more of the pounds go through `wire`, which leaves 43 pence for `coin`.
  sheet = reader.read("""
    today 2027-01-08
    currency USDC decimals 6 worth 1 USDC per USD
    currency MXN decimals 2 worth 18.2 MXN per USD
    currency GBP decimals 2 worth 0.79 GBP per USD
    hold 40 USDC
    hold 9 GBP
    bill 10 USD due 2027-01-10 Acme
    bill 10 USD due 2027-01-13 Bolt
    quote sell USDC to USD
      rate 1 USD per USDC
      settles T+2
    quote wire GBP to USD
      rate 1.2785 USD per GBP
      settles T+0
    quote cross USDC to MXN
      rate 18.2 MXN per USDC
      max 9 USDC
      settles T+0
    quote coin GBP to USDC
      rate 1.2785 USDC per GBP
      settles T+0
    quote pesos MXN to USD
      rate 18.02 MXN per USD
      settles T+2
    """)
  :found(found) = search.cheapest(sheet) else panic("the bills can be covered")
  steps = sweep(sheet, found, Limits {}).plan.steps
  expect steps.map(step => sheet.quotes[step.quote].name).sorted() == ["cross", "pesos", "wire"]
}

// A few dollars in each of three currencies, and quotes that take about as much as a crumb or two.
fn pocket_money(seed: Int) -> Sheet {
  var rng = random.new(seed), sheet = Sheet { today: 0 }
  sheet.bills.push(Bill { name: "bill", currency: 0, amount: rng.between(200, 600), due: 0 })
  for currency in 1..=3 {
    sheet.currencies.push(Currency { code: "{currency}", places: 2, worth: whole(1) })
    sheet.holdings.push(Holding { currency, amount: rng.between(100, 400), day: 0 })
  }

  for _ in 0..8 {
    from = rng.between(1, 3)
    to = if rng.chance(0.7) { 0 } else { from % 3 + 1 }
    rate = fraction.ratio(rng.between(900, 1020), 1000)
    tier = Tier { low: 1, high: rng.between(50, 400), rate }
    sheet.quotes.push(Quote { name: "q", from, to, tiers: [tier] })
  }

  sheet
}

// Returns how many crumbs are left.
fn expect_only_needed_crumbs(sheet: Sheet) -> Int {
  :found(found) = search.cheapest(sheet) else return 0
  steps = sweep(sheet, found, Limits {}).plan.steps
  left = steps.filter(step => step.receive < 100)
  for crumb in left {
    others = steps.filter(step => step != crumb).map(step => sheet.quotes[step.quote])
    :found(other) = search.cheapest(Sheet { ..sheet, quotes: others }) else continue

    // The allowance is 25 cents, of which rounding can take up to a cent for each step.
    expect other.cost.exceeds(found.unrounded_cost.plus(whole(25 - steps.size)))
  }

  left.size
}

test "every crumb that's left is one that the plan can't do without" {
  set_time_limit(120s)
  left = List.filled_by(2000, seed => expect_only_needed_crumbs(pocket_money(seed)))
  expect left.count(count => count > 0) > 100
}
