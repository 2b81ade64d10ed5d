import ./reader

test "a step moves up to the day that its money arrives, but takes none that another needs" {
  sheet = reader.read("""
    today 2027-01-04
    currency EUR decimals 0 worth 1 EUR per USD
    hold 100 EUR
    hold 100 EUR from 2027-01-09
    bill 1 USD due 2027-01-29 Acme
    quote a EUR to USD
      rate 1 EUR per USD
      settles T+1
    quote b EUR to USD
      rate 1 EUR per USD
      settles T+1
    """)
  today = sheet.today
  moved = earliest(sheet, [Step(sheet, 0, today + 14, 60), Step(sheet, 1, today + 2, 70)])
  expect moved == [Step(sheet, 1, today, 70), Step(sheet, 0, today + 7, 60)]
}
