import ./reader

// 2027-01-04 is a Monday.
fn example(bills: Str) -> Sheet {
  reader.read("""
    today 2027-01-04
    currency ARS decimals 0 worth 1000 ARS per USD
    currency EUR decimals 0 worth 1 EUR per USD
    hold 100,000 ARS
    hold 7 EUR
    hold 500 USD
    quote buy ARS to EUR
      rate 1000 ARS per EUR
      settles T+2
    quote sell EUR to USD
      rate 1 EUR per USD
      settles T+1
    quote back USD to EUR
      rate 1 EUR per USD
      settles T+0
    {bills}
    """)
}

fn days_from_today(bills: Str) -> List<List<Int>> {
  sheet = example(bills)
  trade_days(sheet).map(days => days.map(day => day - sheet.today))
}

test "a quote is tried once for each due date that it can meet" {
  expect days_from_today("bill 1 USD due 2027-01-04 A") == [[], [], []]
  expect days_from_today("bill 1 USD due 2027-01-05 A") == [[], [0], []]
  expect days_from_today("bill 1 USD due 2099-01-01 A") == [[0], [2], []]
  expect days_from_today("bill 1 USD due 2027-01-06 A\nbill 1 USD due 2027-01-07 B")
    == [[0], [0, 2], []]
}

test "a ceiling counts the money that's there by its day, at the best rates" {
  sheet = example("bill 1 USD due 2027-01-08 A\nhold 2,000 ARS from 2027-01-06")
  expect ceilings(sheet, sheet.today + 1) == [607_00, 100_000, 107]
  expect ceilings(sheet, sheet.today + 2) == [609_00, 102_000, 109]
}

// The days of the slots of a daily quote, for 1,000 EUR on each of two Mondays.
fn daily_days(terms: Str, bills: [Str]) -> List<Int> {
  sheet = reader.read("""
    today 2027-01-04
    currency EUR decimals 0 worth 1 EUR per USD
    hold 1,000 EUR
    hold 1,000 EUR from 2027-01-18
    {bills.map(due => "bill 1 USD due {due} A").join("\n")}
    quote sell EUR to USD
      rate 1 EUR per USD
      settles T+0
      daily
      {terms}
    """)
  slots(sheet).map(slot => slot.days[0] - sheet.today)
}

test "a daily quote is tried on days in a row only if one large deal may not do as well" {
  expect daily_days(each("", "tier 900 EUR rate 1.1 USD per EUR"), ["2027-01-15", "2099-01-01"])
    == [0, 14]
  expect daily_days("", ["2099-01-01"]) == [14]
  expect daily_days(each("max 1,500 EUR", "tier 1,501 EUR spread 1%"), ["2027-01-15", "2099-01-01"])
    == [0, 1, 2, 14, 15, 16]
  expect daily_days("max 1 EUR", ["2027-01-12"]) == [0, 1, 2, 3, 4, 7, 8]
}

test "a run of slots ends where money can come in, from a holding or from another quote" {
  var sheet = example("bill 1 USD due 2027-01-15 A\nhold 1 ARS from 2027-01-09")
  today = sheet.today
  days: List<(Size, Int)> = [(0, 0), (0, 4), (0, 7), (0, 8), (1, 0), (1, 1), (1, 2), (1, 7), (1, 8)]
  expect runs(sheet, days.map(((quote, day)) => Slot { quote, days: [today + day] }))
    == [0, 0, 2, 2, 4, 4, 6, 6, 8]
}
