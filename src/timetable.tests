import ./reader

test "a step moves up to the day that its money arrives, but takes none that another needs" {
  sheet = reader.read("""
    today 2027-01-04
    currency EUR decimals 0 worth 1 EUR per USD
    hold 100 EUR
    hold 100 EUR from 2027-01-09
    bill 1 USD due 2027-01-29 Acme
    quote a EUR to USD
      rate 1 EUR per USD
      settles T+1
    quote b EUR to USD
      rate 1 EUR per USD
      settles T+1
    """)
  today = sheet.today
  moved = earliest(sheet, [Step(sheet, 0, today + 14, 60), Step(sheet, 1, today + 2, 70)])
  expect moved == [Step(sheet, 1, today, 70), Step(sheet, 0, today + 7, 60)]
}

// 2027-01-04 is a Monday.
fn daily_example(more: Str) -> Sheet {
  reader.read("""
    today 2027-01-04
    holiday 2027-01-05
    currency EUR decimals 0 worth 1 EUR per USD
    hold 100 EUR
    quote a EUR to USD
      rate 1 EUR per USD
      settles T+0
      daily
    {more}
    """)
}

test "a step of a daily quote moves up to the first day that the quote is free" {
  sheet = daily_example("max 40 EUR\nbill 90 USD due 2027-01-29 Acme")
  today = sheet.today
  late = [
    Step(sheet, 0, today + 7, 40),
    Step(sheet, 0, today + 8, 30),
    Step(sheet, 0, today + 9, 20),
  ]
  expect earliest(sheet, late).map(step => (step.day - today, Int(step.spend)))
    == [(0, 40), (2, 30), (3, 20)]
}
