import ./reader
import ./sample_sheets { in_lots, two_routes }
import ./sheet { Bill }
import ./small_sheets { Kind, least_cost, sixths }

fn next_after(bill: Str) -> Text { next_on(two_routes(bill)) }

fn next_on(sheet: Sheet) -> Text {
  :found(found) = search.cheapest(sheet) else panic("the bill can be covered")
  match cost(sheet, found, Limits {}) {
    :costs(cents) => cents.fixed(2)
    :impossible => "impossible"
    :unknown => "unknown"
  }
}

test "the next dollar comes from savings, then from each route, and then can't be had" {
  expect next_after("9") == "100.00"
  expect next_after("500.37") == "101.01"    // 100 / 0.99
  expect next_after("1,000") == "2,680.41"   // (100 + 2500) / 0.97
  expect next_after("1,500.37") == "103.09"  // 100 / 0.97
  expect next_after("1,944") == "103.09"
  expect next_after("1,944.01") == "impossible"
}

test "the next dollar includes a further lot, even one that costs under 25 cents" {
  expect next_on(in_lots("150,000", "1,999")) == "100.00"
  expect next_on(in_lots("150,000", "1,999.01")) == "444.83"
  expect next_on(in_lots("150,000", "1,999", "keep 0.01 USD")) == "444.83"
  expect next_on(in_lots("7,500", "2,000")) == "117.24"
  expect next_on(in_lots("7,500", "2,001")) == "100.00"
  expect next_on(in_lots("600", "2,000")) == "104.14"  // three lots
  expect next_on(in_lots("150,000", "7,999.01")) == "impossible"
}

test "the next dollar includes a lot that's needed only for a cent that's lost to rounding" {
  // Three deals of 5,000 ARS bring 9.99 USD.
  daily = "daily\nmax 5,000 ARS\nbill 0 USD due 2027-01-07 Later"
  var sheet = in_lots("5,000", "0", daily)
  sheet.bills[1].amount = 9_00
  :found(found) = search.cheapest(sheet) else panic("the bill can be covered")
  :costs(cents) = cost(sheet, found, Limits {}) else panic("there's a fourth day")
  expect 111 * 6 <= sixths(cents) <= 113 * 6
}

test "with lots, a dollar that the plan leaves costs a dollar even if the search stopped early" {
  sheet = in_lots("150,000", "1,999")
  :found(found) = search.cheapest(sheet) else panic("the bill can be covered")
  unsure = Found { ..found, certainty: :stopped_early(found.cost.minus(whole(99))) }
  expect cost(sheet, unsure, Limits {}) == :costs(whole(100))
}

fn might_save(found: Found, cents: Fraction) -> Found {
  Found { ..found, certainty: :close_enough(found.unrounded_cost.minus(cents)) }
}

test "the next dollar has no sure cost if other lots might have saved a cent" {
  sheet = in_lots("150,000", "2,000")
  :found(found) = search.cheapest(sheet) else panic("the bill can be covered")
  expect cost(sheet, might_save(found, whole(1)), Limits {}) is :unknown
  expect cost(sheet, might_save(found, fraction.ratio(1, 2)), Limits {}) is :costs(_)
}

// Returns true if there's another dollar to be had.
fn expect_true_next_dollar(sheet: Sheet) -> Bool {
  least = least_cost(sheet) else return false
  :found(found) = search.cheapest(sheet) else panic("a plan was missed")
  answer = cost(sheet, found, Limits {})

  var higher = copy sheet
  due = sheet.bills.sorted_by(bill => -bill.due)[0].due
  higher.bills.push(Bill { name: "more", currency: dollar, amount: 100, due })
  more = least_cost(higher) else {
    expect answer is :impossible
    return false
  }

  :costs(cents) = answer else panic("a plan for one more dollar was missed")
  expect (sixths(cents) - (6 * 100 + more - least)).abs() <= 6 * 25
  expect sixths(cents) >= 6 * 100  // Owing more never makes the conversions cheaper.
  true
}

test "the next dollar is within the rounding of what trying every plan finds, on any kind of sheet" {
  set_time_limit(120s)
  kind = each(Kind.all)
  (sheets, enough) = if kind is :plain { (1500, 200) } else { (1000, 100) }
  had = List.filled_by(sheets, seed => expect_true_next_dollar(kind.sheet(seed, 30 + seed % 200)))
  expect had.count(it => it) > enough
}

test "a dollar that the plan has left over costs a dollar, and not less" {
  // Whole units are worth dollars here, so each search leaves out a different loss to rounding.
  sheet = reader.read("""
    today 2027-01-07
    currency AAA decimals 0 worth 3.0667 USD per AAA
    currency BBB decimals 0 worth 3.68 USD per BBB
    hold 7 AAA
    bill 6.51 USD due 2027-01-08 Acme
    bill 8.24 USD due 2027-01-12 Bolt
    quote swap AAA to BBB
      rate 0.5834 BBB per AAA
      min 3 AAA
      max 6 AAA
      settles T+1
    quote slow AAA to USD
      rate 3.68 USD per AAA
      fee 1 AAA
      max 3 AAA
      settles T+2
    quote later BBB to USD
      rate 4.416 USD per BBB
      tier 3 BBB spread 50%
      tier 4 BBB spread 0%
      settles T+1
    quote now BBB to USD
      rate 4.416 USD per BBB
      tier 4 BBB spread 25%
      fee 0.01 USD
      min 2 BBB
      settles T+0
    """)
  :found(found) = search.cheapest(sheet) else panic("the bills can be covered")
  :costs(cents) = cost(sheet, found, Limits {}) else panic("there's a dollar to spare")
  expect cents.fixed(2) == "100.00"
}
