import ./quotes { Quote }
import ./reader
import ./small_sheets { daily_sheet, least_cost, lot_sheet, mixed_sheet, random_sheet, sixths }

// The cheap route brings up to 990 dollars. The other has a fee, and brings up to 945 more.
fn two_routes(bill: Str) -> Sheet {
  reader.read("""
    today 2027-01-04
    currency EUR decimals 2 worth 1 EUR per USD
    hold 2,000 EUR
    hold 10 USD
    bill {bill} USD due 2027-01-05 Acme
    quote cheap EUR to USD
      rate 1 EUR per USD
      spread 1%
      max 1,000 EUR
      settles T+0
    quote dear EUR to USD
      rate 1 EUR per USD
      spread 3%
      fee 25 USD
      settles T+1
    """)
}

fn next_after(bill: Str) -> Text { next_on(two_routes(bill)) }

fn next_on(sheet: Sheet) -> Text {
  :found(found) = search.cheapest(sheet) else panic("the bill can be covered")
  match next_dollar(sheet, found, Limits {}) {
    :costs(cents) => cents.fixed(2)
    :impossible => "impossible"
    :unknown => "unknown"
  }
}

test "the next dollar comes from savings, then from each route, and then can't be had" {
  expect next_after("9") == "100.00"
  expect next_after("500.37") == "101.01"    // 100 / 0.99
  expect next_after("1,000") == "2,680.41"   // (100 + 2500) / 0.97
  expect next_after("1,500.37") == "103.09"  // 100 / 0.97
  expect next_after("1,944") == "103.09"
  expect next_after("1,944.01") == "impossible"
}

// Each 1,500 ARS bring a dollar, and cost 3.45 cents more than that.
fn in_lots(lot: Str, bill: Str, more: Str = "") -> Sheet {
  reader.read("""
    today 2027-01-04
    currency ARS decimals 2 worth 1450 ARS per USD
    hold 12,000,000 ARS
    bill {bill} USD due 2027-01-06 Acme
    quote bank ARS to USD
      rate 1500 ARS per USD
      settles T+0
      lot {lot} ARS
    {more}
    """)
}

test "the next dollar includes a further lot, even one that costs under 25 cents" {
  expect next_on(in_lots("150,000", "1,999")) == "100.00"
  expect next_on(in_lots("150,000", "1,999.01")) == "444.83"
  expect next_on(in_lots("150,000", "1,999", "keep 0.01 USD")) == "444.83"
  expect next_on(in_lots("7,500", "2,000")) == "117.24"
  expect next_on(in_lots("7,500", "2,001")) == "100.00"
  expect next_on(in_lots("600", "2,000")) == "104.14"  // three lots
  expect next_on(in_lots("150,000", "7,999.01")) == "impossible"
}

test "it does so even if the lot is needed only for a cent that's lost to rounding" {
  // Three deals of 5,000 ARS bring 9.99 USD.
  daily = "daily\nmax 5,000 ARS\nbill 0 USD due 2027-01-07 Later"
  var sheet = in_lots("5,000", "0", daily)
  sheet.bills[1].amount = 9_00
  :found(found) = search.cheapest(sheet) else panic("the bill can be covered")
  :costs(cents) = next_dollar(sheet, found, Limits {}) else panic("there's a fourth day")
  expect 111 * 6 <= sixths(cents) <= 113 * 6
}

test "with lots, a dollar that the plan leaves costs a dollar even if the search stopped early" {
  sheet = in_lots("150,000", "1,999")
  :found(found) = search.cheapest(sheet) else panic("the bill can be covered")
  unsure = Found { ..found, certainty: :stopped_early(found.cost.minus(whole(99))) }
  expect next_dollar(sheet, unsure, Limits {}) == :costs(whole(100))
}

fn might_save(found: Found, cents: Fraction) -> Found {
  Found { ..found, certainty: :close_enough(found.unrounded_cost.minus(cents)) }
}

test "the next dollar has no sure cost if other lots might have saved a cent" {
  sheet = in_lots("150,000", "2,000")
  :found(found) = search.cheapest(sheet) else panic("the bill can be covered")
  expect next_dollar(sheet, might_save(found, whole(1)), Limits {}) is :unknown
  expect next_dollar(sheet, might_save(found, fraction.ratio(1, 2)), Limits {}) is :costs(_)
}

test "the shortfall is on the first date that can't be met" {
  var sheet = two_routes("2,000")
  today = sheet.today
  expect shortfall(sheet, Limits {})
    == Shortfall { day: today + 1, currency: dollar, owed: 2000_00, raised: 1945_00 }

  sheet.bills.push(Bill { name: "later", currency: dollar, amount: 5, due: today + 9 })
  sheet.bills.push(Bill { name: "sooner", currency: dollar, amount: 1000_00, due: today })
  expect shortfall(sheet, Limits {})
    == Shortfall { day: today + 1, currency: dollar, owed: 3000_00, raised: 1945_00 }

  sheet.bills.push(Bill { name: "a cent too many", currency: dollar, amount: 1, due: today })
  expect shortfall(sheet, Limits {})
    == Shortfall { day: today, currency: dollar, owed: 1000_01, raised: 1000_00 }
}

test "within a date, dollars are met first, and then the others as listed" {
  var sheet = two_routes("505")
  day = sheet.today + 1
  sheet.bills.insert(0, Bill { name: "euros", currency: 1, amount: 1600_00, due: day })
  expect shortfall(sheet, Limits {})
    == Shortfall { day, currency: 1, owed: 1600_00, raised: 1500_00 }

  // A day sooner, the euros come first, and only 400 are left to sell.
  sheet.bills[0].due -= 1
  expect shortfall(sheet, Limits {})
    == Shortfall { day, currency: dollar, owed: 505_00, raised: 406_00 }
}

test "dollars may be sold for a shortfall, once their own bills are met" {
  sheet = reader.read("""
    today 2027-01-04
    currency EUR decimals 2 worth 1 EUR per USD
    hold 100 USD
    bill 30 USD due 2027-01-04 Acme
    bill 90 EUR due 2027-01-05 Bolt
    bill 90 EUR due 2027-01-06 Bolt
    quote buy USD to EUR
      rate 1 EUR per USD
      settles T+1
    """)
  expect shortfall(sheet, Limits {})
    == Shortfall { day: sheet.today + 1, currency: 1, owed: 90_00, raised: 70_00 }
}

// Returns true if there's another dollar to be had.
fn expect_true_next_dollar(sheet: Sheet) -> Bool {
  least = least_cost(sheet) else return false
  :found(found) = search.cheapest(sheet) else panic("a plan was missed")
  answer = next_dollar(sheet, found, Limits {})

  var higher = copy sheet
  due = sheet.bills.sorted_by(bill => -bill.due)[0].due
  higher.bills.push(Bill { name: "more", currency: dollar, amount: 100, due })
  more = least_cost(higher) else {
    expect answer is :impossible
    return false
  }

  :costs(cents) = answer else panic("a plan for one more dollar was missed")
  expect (sixths(cents) - (6 * 100 + more - least)).abs() <= 6 * 25
  expect sixths(cents) >= 6 * 100  // Owing more never makes the conversions cheaper.
  true
}

test "the next dollar is within the rounding of what trying every plan finds" {
  set_time_limit(120s)
  had = List.filled_by(1500, seed => expect_true_next_dollar(random_sheet(seed, 30 + seed % 200)))
  expect had.count(it => it) > 200
}

test "the next dollar counts every use of a daily quote" {
  set_time_limit(120s)
  had = List.filled_by(1000, seed => expect_true_next_dollar(daily_sheet(seed, 30 + seed % 200)))
  expect had.count(it => it) > 100
}

test "the next dollar keeps the reserves, and is a dollar whatever the last bill is in" {
  set_time_limit(120s)
  had = List.filled_by(1000, seed => expect_true_next_dollar(mixed_sheet(seed, 30 + seed % 200)))
  expect had.count(it => it) > 100
}

test "the next dollar counts whole lots" {
  set_time_limit(120s)
  had = List.filled_by(1000, seed => expect_true_next_dollar(lot_sheet(seed, 30 + seed % 200)))
  expect had.count(it => it) > 100
}

test "a dollar that the plan has left over costs a dollar, and not less" {
  // Whole units are worth dollars here, so each search leaves out a different loss to rounding.
  sheet = reader.read("""
    today 2027-01-07
    currency AAA decimals 0 worth 3.0667 USD per AAA
    currency BBB decimals 0 worth 3.68 USD per BBB
    hold 7 AAA
    bill 6.51 USD due 2027-01-08 Acme
    bill 8.24 USD due 2027-01-12 Bolt
    quote swap AAA to BBB
      rate 0.5834 BBB per AAA
      min 3 AAA
      max 6 AAA
      settles T+1
    quote slow AAA to USD
      rate 3.68 USD per AAA
      fee 1 AAA
      max 3 AAA
      settles T+2
    quote later BBB to USD
      rate 4.416 USD per BBB
      tier 3 BBB spread 50%
      tier 4 BBB spread 0%
      settles T+1
    quote now BBB to USD
      rate 4.416 USD per BBB
      tier 4 BBB spread 25%
      fee 0.01 USD
      min 2 BBB
      settles T+0
    """)
  :found(found) = search.cheapest(sheet) else panic("the bills can be covered")
  :costs(cents) = next_dollar(sheet, found, Limits {}) else panic("there's a dollar to spare")
  expect cents.fixed(2) == "100.00"
}

// Reserves are among them, since what has to stay is no more use than what's paid out.
fn needs(sheet: Sheet) -> List<Bill> {
  sheet.bills + sheet.reserves.map(each => Bill {
    name: "reserve",
    currency: each.currency,
    amount: each.amount,
    due: each.day,
  })
}

// Says whether this much in all can be there for a currency by a day, once those before are met, or
// just those before `waived`.
fn can_raise(
  sheet: Sheet,
  day: Day,
  currency: CurrencyId,
  total: Int,
  waived: Deadline? = none,
) -> Bool {
  var bills = needs(sheet).filter(bill => (bill.due, bill.currency) < (waived else (day, currency)))
  rest = total - bills.filter(bill => bill.currency == currency).sum(bill => Int(bill.amount))
  bills.push(Bill { name: "the rest", currency, amount: rest, due: day })

  // It's the whole sheet that decides whether dollars may be sold.
  bills += needs(sheet).map(bill => Bill { ..bill, amount: 0, due: day })
  least_cost(Sheet { ..sheet, bills, reserves: [] }) is not none
}

fn first_unmet(sheet: Sheet) -> Deadline? {
  needs(sheet).map(bill => (bill.due, bill.currency)).sorted().first_where(((day, currency)) => {
    so_far = needs(sheet).filter(bill => bill.currency == currency and bill.due <= day)
    not can_raise(sheet, day, currency, so_far.sum(bill => Int(bill.amount)))
  })
}

// Returns whether the search was sure of the shortfall, if there is one.
fn expect_true_shortfall(sheet: Sheet, branches: Int) -> Bool? {
  if search.cheapest(sheet, Limits { branches }) is not :impossible { return none }
  gap = shortfall(sheet, Limits { branches })
  Shortfall { day, currency, .. } = gap
  so_far = needs(sheet).filter(bill => bill.currency == currency and bill.due <= day)
  (reserves, bills) =
    (so_far.filter(bill => bill.name == "reserve"), so_far.filter(bill => bill.name != "reserve"))
  expect so_far.any(bill => bill.due == day)
  expect gap.owed == bills.sum(bill => bill.amount)
  expect gap.reserved == if reserves.is_empty() { none } else { reserves.sum(bill => bill.amount) }

  expect gap.missing() > 0
  if not gap.is_sure {
    expect branches < work.usual_branches
    expect not can_raise(sheet, day, currency, Int(gap.raised) + 1)

    // If it's really sooner, that doesn't make the sum any larger than what's missing on this day.
    first = first_unmet(sheet)
    expect gap.missing() == 1 or not can_raise(sheet, day, currency, Int(gap.raised) + 1, first)
    return false
  }

  over_25_cents = 6 * 25 / sixths(sheet.currencies[currency].worth) + 1
  expect can_raise(sheet, day, currency, Int(gap.raised))
  expect not can_raise(sheet, day, currency, so_far.sum(bill => Int(bill.amount)))
  expect not can_raise(sheet, day, currency, Int(gap.raised) + over_25_cents)
  true
}

test "a shortfall is real and is the first, even if the search is cut short" {
  set_time_limit(120s)
  branches = each(1, 3, 6, work.usual_branches)
  named = List.filled_by(
    1500,
    seed => expect_true_shortfall(random_sheet(seed, 1 + seed % 3 * 10), branches),
  )
  expect named.count(it => it == true) > 200
}

test "so is a shortfall with daily quotes" {
  set_time_limit(120s)
  branches = each(1, 6, work.usual_branches)
  named = List.filled_by(
    600,
    seed => expect_true_shortfall(daily_sheet(seed, 1 + seed % 3 * 10), branches),
  )
  expect named.count(it => it == true) > 100
}

test "so is a shortfall in any currency, with reserves" {
  set_time_limit(120s)
  branches = each(1, 6, work.usual_branches)
  named = List.filled_by(
    1000,
    seed => expect_true_shortfall(mixed_sheet(seed, 1 + seed / 3 % 3 * 10), branches),
  )
  expect named.count(it => it == true) > 100
}

test "so is a shortfall with lots" {
  set_time_limit(120s)
  branches = each(1, 6, work.usual_branches)
  named = List.filled_by(
    1000,
    seed => expect_true_shortfall(lot_sheet(seed, 1 + seed / 3 % 3 * 10), branches),
  )
  expect named.count(it => it == true) > 100
}

test "the sum without lots is never more than is missing, with them or without" {
  set_time_limit(120s)
  limits = Limits { branches: each(1, 6, work.usual_branches) }
  var given = 0
  for seed in 0..1000 {
    sheet = lot_sheet(seed, 1 + seed / 3 % 3 * 10)
    gap = gap_without_lots(sheet, all_deadlines(sheet), limits) else continue
    Shortfall { day, currency, raised, .. } = gap
    expect gap.missing() > 0 and not gap.is_sure
    expect not can_raise(sheet, day, currency, Int(raised) + 1)

    // It counts on no earlier bill that can't be met even without lots.
    freer = Sheet { ..sheet, quotes: sheet.quotes.map(quote => Quote { ..quote, lot: none }) }
    first = first_unmet(freer)
    expect first is not none
    expect gap.missing() == 1 or not can_raise(freer, day, currency, Int(raised) + 1, first)
    given += 1
  }

  expect given > 200
}

test "there's no such sum if only the lots are to blame" {
  sheet = in_lots("7,500,000", "6,000")
  expect shortfall(sheet, Limits {}).missing() == 1000_00
  expect gap_without_lots(sheet, all_deadlines(sheet), Limits {}) is none
}

test "a shortfall is found at the highest effort, whose work is more than can be counted" {
  expect shortfall(two_routes("2,000"), Limits { branches: Int.max_value() }).is_sure
}

test "a date isn't blamed just because the search for it was cut short" {
  // The first bill takes all 6 AAA through `even`, which a short search doesn't get to.
  sheet = reader.read("""
    today 2027-01-07
    currency AAA decimals 0 worth 75 AAA per USD
    hold 6 AAA
    bill 0.08 USD due 2027-01-07 Acme
    bill 0.18 USD due 2027-01-08 Bolt
    quote even AAA to USD
      rate 75 AAA per USD
      min 2 AAA
      settles T+0
    quote uneven AAA to USD
      rate 0.0147 USD per AAA
      max 4 AAA
      settles T+0
    """)
  expect shortfall(sheet, Limits { branches: 1 })
    == Shortfall { day: sheet.today + 1, currency: dollar, owed: 26, raised: 8, is_sure: false }
  expect shortfall(sheet, Limits {})
    == Shortfall { day: sheet.today + 1, currency: dollar, owed: 26, raised: 8 }
}

fn is_undecided(sheet: Sheet, deadline: Deadline, limits: Limits) -> Bool {
  (day, currency) = deadline
  var budget = Budget.unlimited()
  search.prospect(cut_short(sheet, day, (day, currency + 1)), limits, edit budget) is :undecided
}

test "a search that's cut short names the earliest date that it can, and no more than is missing" {
  set_time_limit(120s)
  var unsure = 0, too_late = 0
  for seed in 0..4000 {
    (sheet, limits) = (mixed_sheet(seed, 1 + seed / 3 % 3 * 10), Limits { branches: 1 })
    is_sure = expect_true_shortfall(sheet, limits.branches) else continue
    gap = shortfall(sheet, limits)
    (day, currency) = first_unmet(sheet) else panic("the bills can't be covered")
    if not is_sure { unsure += 1 }
    if (gap.day, gap.currency) != (day, currency) {
      too_late += 1
      expect is_undecided(sheet, (day, currency), limits)
    }
  }

  expect unsure > 100 and too_late > 3
}

test "an undecided date doesn't hide an earlier one that's ruled out" {
  // Only `now` is in time for Acme, and 9 EUR is too few for it. With more bills, a short
  // search is spent on the larger deals, until the last bill is plainly too much.
  sheet = reader.read("""
    today 2027-01-04
    currency EUR decimals 0 worth 1 EUR per USD
    currency GBP decimals 0 worth 1 GBP per USD
    hold 9 EUR
    hold 9,000 GBP
    bill 5 USD due 2027-01-04 Acme
    bill 1,000 USD due 2027-01-05 Bolt
    bill 1,000 USD due 2027-01-06 Cog
    bill 90,000 USD due 2027-01-07 Dart
    quote now EUR to USD
      rate 1 EUR per USD
      min 10 EUR
      settles T+0
    quote slow GBP to USD
      rate 1 GBP per USD
      fee 10 USD
      settles T+1
    quote feed GBP to EUR
      rate 0.9 EUR per GBP
      settles T+5
    """)
  limits = Limits { branches: 2 }
  expect is_undecided(sheet, (sheet.today + 1, dollar), limits)
  expect shortfall(sheet, limits)
    == Shortfall { day: sheet.today, currency: dollar, owed: 5_00, raised: 0, is_sure: false }
}
