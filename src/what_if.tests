import ./reader

// The cheap route brings up to 990 dollars. The other has a fee, and brings up to 945 more.
fn two_routes(bill: Str) -> Sheet {
  reader.read("""
    today 2027-01-04
    currency EUR decimals 2 worth 1 EUR per USD
    hold 2,000 EUR
    hold 10 USD
    bill {bill} USD due 2027-01-05 Acme
    quote cheap EUR to USD
      rate 1 EUR per USD
      spread 1%
      max 1,000 EUR
      settles T+0
    quote dear EUR to USD
      rate 1 EUR per USD
      spread 3%
      fee 25 USD
      settles T+1
    """)
}

fn next_after(bill: Str) -> Text {
  sheet = two_routes(bill)
  :found(found) = search.cheapest(sheet) else panic("the bill can be covered")
  match next_dollar(sheet, found, Limits {}) {
    :costs(cents) => cents.fixed(2)
    :impossible => "impossible"
    :unknown => "unknown"
  }
}

test "the next dollar comes from savings, then from each route, and then can't be had" {
  expect next_after("9") == "100.00"
  expect next_after("500.37") == "101.01"    // 100 / 0.99
  expect next_after("1,000") == "2,680.41"   // (100 + 2500) / 0.97
  expect next_after("1,500.37") == "103.09"  // 100 / 0.97
  expect next_after("1,944") == "103.09"
  expect next_after("1,944.01") == "impossible"
}

test "the shortfall is on the first date that can't be met" {
  var sheet = two_routes("2,000")
  today = sheet.today
  expect shortfall(sheet, Limits {}) == Shortfall { day: today + 1, owed: 2000_00, raised: 1945_00 }

  sheet.bills.push(Bill { name: "later", cents: 5, due: today + 9 })
  sheet.bills.push(Bill { name: "sooner", cents: 1000_00, due: today })
  expect shortfall(sheet, Limits {}) == Shortfall { day: today + 1, owed: 3000_00, raised: 1945_00 }

  sheet.bills.push(Bill { name: "a cent too many", cents: 1, due: today })
  expect shortfall(sheet, Limits {}) == Shortfall { day: today, owed: 1000_01, raised: 1000_00 }
}
