import ./quotes { Quote }
import ./reader
import ./sample_sheets { in_lots, two_routes }
import ./sheet { dollar }
import ./small_sheets { Kind, least_cost, sixths }

test "the shortfall is on the first date that can't be met" {
  var sheet = two_routes("2,000")
  today = sheet.today
  expect find(sheet, Limits {})
    == Shortfall { day: today + 1, currency: dollar, owed: 2000_00, missing: :about(55_00) }

  sheet.bills.push(Bill { name: "later", currency: dollar, amount: 5, due: today + 9 })
  sheet.bills.push(Bill { name: "sooner", currency: dollar, amount: 1000_00, due: today })
  expect find(sheet, Limits {})
    == Shortfall { day: today + 1, currency: dollar, owed: 3000_00, missing: :about(1055_00) }

  sheet.bills.push(Bill { name: "a cent too many", currency: dollar, amount: 1, due: today })
  expect find(sheet, Limits {})
    == Shortfall { day: today, currency: dollar, owed: 1000_01, missing: :about(1) }
}

test "within a date, dollars are met first, and then the others as listed" {
  var sheet = two_routes("505")
  day = sheet.today + 1
  sheet.bills.insert(0, Bill { name: "euros", currency: 1, amount: 1600_00, due: day })
  expect find(sheet, Limits {})
    == Shortfall { day, currency: 1, owed: 1600_00, missing: :about(100_00) }

  // A day sooner, the euros come first, and only 400 are left to sell.
  sheet.bills[0].due -= 1
  expect find(sheet, Limits {})
    == Shortfall { day, currency: dollar, owed: 505_00, missing: :about(99_00) }
}

test "dollars may be sold for a shortfall, once their own bills are met" {
  sheet = reader.read("""
    today 2027-01-04
    currency EUR decimals 2 worth 1 EUR per USD
    hold 100 USD
    bill 30 USD due 2027-01-04 Acme
    bill 90 EUR due 2027-01-05 Bolt
    bill 90 EUR due 2027-01-06 Bolt
    quote buy USD to EUR
      rate 1 EUR per USD
      settles T+1
    """)
  expect find(sheet, Limits {})
    == Shortfall { day: sheet.today + 1, currency: 1, owed: 90_00, missing: :about(20_00) }
}

// Reserves are among them, since what has to stay is no more use than what's paid out.
fn needs(sheet: Sheet) -> List<Bill> {
  sheet.bills + sheet.reserves.map(each => Bill {
    name: "reserve",
    currency: each.currency,
    amount: each.amount,
    due: each.day,
  })
}

// Says whether this much in all can be there for a currency by a day, once those before are met, or
// just those before `waived`.
fn can_raise(
  sheet: Sheet,
  day: Day,
  currency: CurrencyId,
  total: Int,
  waived: (Day, CurrencyId)? = none,
) -> Bool {
  var bills = needs(sheet).filter(bill => (bill.due, bill.currency) < (waived else (day, currency)))
  rest = total - bills.filter(bill => bill.currency == currency).sum(bill => Int(bill.amount))
  bills.push(Bill { name: "the rest", currency, amount: rest, due: day })

  // It's the whole sheet that decides whether dollars may be sold.
  bills += needs(sheet).map(bill => Bill { ..bill, amount: 0, due: day })
  least_cost(Sheet { ..sheet, bills, reserves: [] }) is not none
}

fn first_unmet(sheet: Sheet) -> (Day, CurrencyId)? {
  needs(sheet).map(bill => (bill.due, bill.currency)).sorted().first_where(((day, currency)) => {
    so_far = needs(sheet).filter(bill => bill.currency == currency and bill.due <= day)
    not can_raise(sheet, day, currency, so_far.sum(bill => Int(bill.amount)))
  })
}

fn Missing.units(self) -> Int {
  match self {
    :about(units) | :at_least(units) | :unknown(units) => Int(units)
  }
}

// The most that's said to arrive in time.
fn Shortfall.raised(self) -> Int { Int(@owed + (@reserved else 0)) - @missing.units() }

// Returns whether the search was sure of the shortfall, if there is one.
fn expect_true_shortfall(sheet: Sheet, branches: Int) -> Bool? {
  if search.cheapest(sheet, Limits { branches }) is not :impossible { return none }
  gap = find(sheet, Limits { branches })
  Shortfall { day, currency, .. } = gap
  so_far = needs(sheet).filter(bill => bill.currency == currency and bill.due <= day)
  (reserves, bills) =
    (so_far.filter(bill => bill.name == "reserve"), so_far.filter(bill => bill.name != "reserve"))
  expect so_far.any(bill => bill.due == day)
  expect gap.owed == bills.sum(bill => bill.amount)
  expect gap.reserved == if reserves.is_empty() { none } else { reserves.sum(bill => bill.amount) }

  expect gap.missing.units() > 0
  if gap.missing is not :about(_) {
    expect branches < work.usual_branches
    expect not can_raise(sheet, day, currency, gap.raised() + 1)

    // If it's really sooner, that doesn't make the sum any larger than what's missing on this day.
    first = first_unmet(sheet)
    expect gap.missing.units() == 1 or not can_raise(sheet, day, currency, gap.raised() + 1, first)
    return false
  }

  over_25_cents = 6 * 25 / sixths(sheet.currencies[currency].worth) + 1
  expect can_raise(sheet, day, currency, gap.raised())
  expect not can_raise(sheet, day, currency, so_far.sum(bill => Int(bill.amount)))
  expect not can_raise(sheet, day, currency, gap.raised() + over_25_cents)
  true
}

// The scale takes turns, but not in step with the sorts of sheet that a kind takes turns among.
fn at_some_scale(kind: Kind, seed: Int) -> Sheet {
  turn = if kind is :mixed | :lots { seed / 3 } else { seed }
  kind.sheet(seed, 1 + turn % 3 * 10)
}

test "a shortfall is real and is the first, on any kind of sheet, even if the search is cut short" {
  set_time_limit(120s)
  (kind, sheets, enough) = each<(Kind, Int, Int)>(
    (:plain, 1500, 200),
    (:daily, 600, 100),
    (:mixed, 1000, 100),
    (:lots, 1000, 100),
  )
  branches = each(1, 3, 6, work.usual_branches)
  named = List.filled_by(sheets, seed => expect_true_shortfall(at_some_scale(kind, seed), branches))
  expect named.count(it => it == true) > enough
}

fn last_deadline(sheet: Sheet) -> Deadline {
  deadline.all(sheet).last() else panic("it has a bill")
}

test "the sum without lots is never more than is missing, with them or without" {
  set_time_limit(120s)
  limits = Limits { branches: each(1, 6, work.usual_branches) }
  var given = 0
  for seed in 0..1000 {
    sheet = at_some_scale(:lots, seed)
    gap = without_lots(sheet, last_deadline(sheet), limits) else continue
    Shortfall { day, currency, .. } = gap
    expect gap.missing.units() > 0 and gap.missing is not :about(_)
    expect not can_raise(sheet, day, currency, gap.raised() + 1)

    // It counts on no earlier bill that can't be met even without lots.
    freer = Sheet { ..sheet, quotes: sheet.quotes.map(quote => Quote { ..quote, lot: none }) }
    first = first_unmet(freer)
    expect first is not none
    expect gap.missing.units() == 1 or not can_raise(freer, day, currency, gap.raised() + 1, first)
    given += 1
  }

  expect given > 200
}

test "there's no sum without lots if only the lots are to blame" {
  sheet = in_lots("7,500,000", "6,000")
  expect find(sheet, Limits {}).missing == :about(1000_00)
  expect without_lots(sheet, last_deadline(sheet), Limits {}) is none
}

test "a shortfall is found at the highest effort, whose work is more than can be counted" {
  expect find(two_routes("2,000"), Limits { branches: Int.max_value() }).missing is :about(_)
}

test "a date isn't blamed just because the search for it was cut short" {
  // The first bill takes all 6 AAA through `even`, which a short search doesn't get to.
  sheet = reader.read("""
    today 2027-01-07
    currency AAA decimals 0 worth 75 AAA per USD
    hold 6 AAA
    bill 0.08 USD due 2027-01-07 Acme
    bill 0.18 USD due 2027-01-08 Bolt
    quote even AAA to USD
      rate 75 AAA per USD
      min 2 AAA
      settles T+0
    quote uneven AAA to USD
      rate 0.0147 USD per AAA
      max 4 AAA
      settles T+0
    """)
  expect find(sheet, Limits { branches: 1 })
    == Shortfall { day: sheet.today + 1, currency: dollar, owed: 26, missing: :unknown(18) }
  expect find(sheet, Limits {})
    == Shortfall { day: sheet.today + 1, currency: dollar, owed: 26, missing: :about(18) }
}

fn is_undecided(sheet: Sheet, day: Day, currency: CurrencyId, limits: Limits) -> Bool {
  var budget = Budget.unlimited()
  search.prospect(Deadline { day, currency }.waiving_later(sheet), limits, edit budget)
    is :undecided
}

test "a search that's cut short names the earliest date that it can, and no more than is missing" {
  set_time_limit(120s)
  var unsure = 0, too_late = 0
  for seed in 0..4000 {
    (sheet, limits) = (at_some_scale(:mixed, seed), Limits { branches: 1 })
    is_sure = expect_true_shortfall(sheet, limits.branches) else continue
    gap = find(sheet, limits)
    (day, currency) = first_unmet(sheet) else panic("the bills can't be covered")
    if not is_sure { unsure += 1 }
    if (gap.day, gap.currency) != (day, currency) {
      too_late += 1
      expect is_undecided(sheet, day, currency, limits)
    }
  }

  expect unsure > 100 and too_late > 3
}

test "an undecided date doesn't hide an earlier one that's ruled out" {
  // Only `now` is in time for Acme, and 9 EUR is too few for it. With more bills, a short
  // search is spent on the larger deals, until the last bill is plainly too much.
  sheet = reader.read("""
    today 2027-01-04
    currency EUR decimals 0 worth 1 EUR per USD
    currency GBP decimals 0 worth 1 GBP per USD
    hold 9 EUR
    hold 9,000 GBP
    bill 5 USD due 2027-01-04 Acme
    bill 1,000 USD due 2027-01-05 Bolt
    bill 1,000 USD due 2027-01-06 Cog
    bill 90,000 USD due 2027-01-07 Dart
    quote now EUR to USD
      rate 1 EUR per USD
      min 10 EUR
      settles T+0
    quote slow GBP to USD
      rate 1 GBP per USD
      fee 10 USD
      settles T+1
    quote feed GBP to EUR
      rate 0.9 EUR per GBP
      settles T+5
    """)
  limits = Limits { branches: 2 }
  expect is_undecided(sheet, sheet.today + 1, dollar, limits)
  expect find(sheet, limits)
    == Shortfall { day: sheet.today, currency: dollar, owed: 5_00, missing: :at_least(5_00) }
}
