const top = """
  today 2027-01-08
  currency ARS decimals 2 worth 1450 ARS per USD
  bill 100 USD due 2027-01-15 Acme

  """

// Returns the complaint about these lines, which begin at line 4.
fn complaint(lines: Str) -> Text {
  _ = read(top + lines) catch e { return "{e.line else 0}: {e.message}" }
  "accepted"
}

test "reads currencies, holdings, bills and holidays" {
  sheet = read(
    "\u{FEFF}" + top + """
      holiday 2027-01-11  # a comment
      hold 1,000.50 ARS\r
      hold 7 USD from 2027-01-12
      hold 8 USD from 2020-01-01
      bill 2,000 USD due 2027-01-08 Río  Hosting
      """
  )
  today = sheet.today
  expect sheet.currencies[1] == Currency { code: "ARS", places: 2, worth: fraction.ratio(1, 1450) }
  expect sheet.calendar.holidays.keys() == [today + 3]
  expect sheet.holdings == [
    Holding { currency: 1, amount: 100_050, day: today },
    Holding { currency: dollar, amount: 700, day: today + 4 },
    Holding { currency: dollar, amount: 800, day: today },
  ]
  expect sheet.bills[1] == Bill { name: "Río Hosting", cents: 200_000, due: today }
}

test "a mistake is reported with its line" {
  expect complaint("hold 5 EUR") == "4: EUR needs a 'currency' line above this one"
  expect complaint("\nhold 1.500 ARS") == "5: '1.500' has too many decimals, as ARS has 2"
  expect complaint("bill 5 ARS due 2027-01-09 A")
    == "4: expected 'bill AMOUNT USD due DATE SUPPLIER'"
  expect complaint("bill 5 USD due 2027-01-07 A").starts_with("4: this bill is overdue")
  expect complaint("bill 5 USD due 2027-01-09 \u{1B}[2J").contains("control character")
  expect complaint("currency ARS decimals 2 worth 1 ARS per USD") == "4: ARS is listed twice"
  expect complaint("currency X decimals 19 worth 1 X per USD").contains("0 to 18 decimals")
  expect complaint("holiday 9/1/2027") == "4: '9/1/2027' isn't a date such as 2027-01-15"
  expect complaint("today 2027-01-09") == "4: the sheet already has its date"
  expect complaint("owe 5 USD").ends_with("but found 'owe'")
}

expect read("# nothing") fails BadSheet { line: none, message: "the sheet is empty" }
expect read("today 2027-01-08") fails BadSheet { line: none, message: "the sheet has no bill" }
expect read("hold 5 USD") fails BadSheet { line: some(1), .. }
