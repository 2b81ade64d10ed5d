import time
import ./sheet { dollar }

const top = """
  today 2027-01-08
  currency ARS decimals 2 worth 1450 ARS per USD
  bill 100 USD due 2027-01-15 Acme

  """

// Returns the complaint about these lines, which begin at line 4.
fn complaint(lines: Str) -> Text {
  _ = read(top + lines) catch e { return "{e.line else 0}: {e.message}" }
  "accepted"
}

test "reads currencies, holdings, bills and holidays" {
  sheet = read(
    "\u{FEFF}" + top + """
      holiday 2027-01-11  # a comment
      hold 1,000.50 ARS\r
      hold 7 USD from 2027-01-12
      hold 8 USD from 2026-12-01
      bill 2,000 USD due 2027-01-08 Río  Hosting
      """
  )
  today = sheet.today
  expect sheet.currencies[1] == Currency { code: "ARS", places: 2, worth: fraction.ratio(1, 1450) }
  expect sheet.calendar.holidays.keys() == [today + 3]
  expect sheet.holdings == [
    Holding { currency: 1, amount: 100_050, day: today },
    Holding { currency: dollar, amount: 700, day: today + 4 },
    Holding { currency: dollar, amount: 800, day: today },
  ]
  expect sheet.bills[1]
    == Bill { name: "Río Hosting", currency: dollar, amount: 200_000, due: today }
}

test "a bill is read in its own currency's minor units" {
  sheet =
    read(top + "currency CLP decimals 0 worth 950 CLP per USD\nbill 7,000 CLP due 2027-01-08 Tax")
  expect sheet.bills[1] == Bill { name: "Tax", currency: 2, amount: 7000, due: sheet.today }
}

test "a reserve starts today, unless it has a later date" {
  sheet = read(top + "keep 1,000.50 ARS\nkeep 7 USD from 2027-01-15\nkeep 8 USD from 2026-12-01")
  expect sheet.holdings.is_empty()
    and sheet.reserves == [
      Reserve { currency: 1, amount: 100_050, day: sheet.today },
      Reserve { currency: dollar, amount: 700, day: sheet.today + 7 },
      Reserve { currency: dollar, amount: 800, day: sheet.today },
    ]
}

test "a reserve can't start after the last due date, wherever that bill is" {
  reserves = "keep 1 ARS\n\nhold 1 ARS\nkeep 1 ARS from 2027-01-16\n"
  expect complaint(reserves) == "7: this reserve starts after the last due date, 2027-01-15"
  expect complaint(reserves + "bill 1 ARS due 2027-01-16 Tax") == "accepted"
}

type DaysAgo = Int where 0 <= it <= 800

test "a past date is refused just if it's of an earlier year and over 90 days ago" (
  season: DaysAgo,
  drawn: DaysAgo,
) {
  entry = each("hold 5 USD from", "keep 5 USD from", "holiday")
  today = time.Date.read("2029-04-10")?.plus_days(-season) else panic("that's a date")
  for ago in [drawn, 90, 91, today.day_of_year() - 1, today.day_of_year()] {
    date = today.plus_days(-ago) else panic("that's a date")
    is_slip = ago >= today.day_of_year() and ago > 90
    _ = read("today {today}\nbill 1 USD due {today} Acme\n{entry} {date}") catch e {
      expect is_slip and e.line == 3 and e.message.ends_with("check the year")
      continue
    }

    expect not is_slip
  }
}

test "a mistake is reported with its line" {
  expect complaint("hold 5 EUR") == "4: EUR needs a 'currency' line above this one"
  expect complaint("\nhold 1.500 ARS") == "5: '1.500' has too many decimals, as ARS has 2"
  expect complaint("bill 5 EUR due 2027-01-09 A") == "4: EUR needs a 'currency' line above this one"
  expect complaint("bill 5 ARS 2027-01-09 A")
    == "4: expected 'bill AMOUNT CURRENCY due DATE SUPPLIER'"
  expect complaint("bill 5 USD due 2027-01-07 A").starts_with("4: this bill is overdue")
  expect complaint("bill 5 USD due 2027-01-09 \u{1B}[2J").contains("control character")
  expect complaint("currency ARS decimals 2 worth 1 ARS per USD") == "4: ARS is listed twice"
  expect complaint("currency X decimals 19 worth 1 X per USD").contains("0 to 18 decimals")
  expect complaint("holiday 9/1/2027") == "4: '9/1/2027' isn't a date such as 2027-01-15"
  expect complaint("today 2027-01-09") == "4: the sheet already has its date"
  expect complaint("keep 5 ARS 2027-01-09")
    == "4: expected 'keep AMOUNT CURRENCY', and perhaps 'from DATE'"
  expect complaint("owe 5 USD").ends_with("but found 'owe'")
}

expect read("# nothing") fails BadSheet { line: none, message: "the sheet is empty" }
expect read("today 2027-01-08") fails BadSheet { line: none, message: "the sheet has no bill" }

expect read("today 2027-01-08\nkeep 5 USD from 2027-01-09") fails BadSheet {
  line: none,
  message: "the sheet has no bill",
}

expect read("hold 5 USD") fails BadSheet { line: some(1), .. }

test "a bill after a lone carriage return isn't taken into the name of the one before" {
  expect complaint("bill 5 USD due 2027-01-15 One\rbill 500 USD due 2027-01-15 Two")
    == "4: a line has to end with LF or CR LF, but this one holds another kind of line break"
}

const bank = """
  quote bank ARS to USD
    rate 1000 ARS per USD
    settles T+2

  """

test "no kind of line break hides a line, wherever it is" {
  // These are all the characters that Unicode says must break a line.
  ending = each("\n", "\r", "\u{B}", "\u{C}", "\u{85}", "\u{2028}", "\u{2029}")
  comment = each("", " # a comment")
  text = top + bank + "fee 3 USD\nhold 5 ARS\n\nholiday 2027-01-11\nbill 7 USD due 2027-01-12 Bolt"
  lines = text.lines()
  at = each(1..lines.size)
  sheet = read(lines[..at].join("\n") + comment + ending + lines[at..].join("\n")) catch e {
    expect ending != "\n" and e.line == at
    return
  }

  expect sheet == read(text)
}

// None of these is a # alone.
table NameWord | text: Str {
  plain        | "Río"
  number       | "#77"
  ending       | "C#"
  inner        | "a#b"
  doubled      | "##"
}

test "a bill's name is all its words up to a lone #" (first: NameWord, rest: List<NameWord>) {
  (gap, comment) = (each(" ", "\t", "  "), each("", " #", "\t# monthly", " # see #7 # too"))
  name = [first.text] + rest.map(word => word.text)
  sheet = read("{top}  bill 5 USD due 2027-01-09{gap}{name.join(gap)}{comment}")
  expect sheet.bills[1].name == name.join(" ")
}

test "up to a bill's name, and on every other line, any # hides the rest of the line" {
  line = each(
    "bill 5 USD due 2027-01-09",
    "hold 5 USD from 2027-01-09 ",
    "currency EUR decimals 2 worth 1 EUR per USD ",
  )
  at = each(0..=line.size)
  expect complaint("{line[..at]}#x{line[at..]} Acme") == complaint(line[..at])
}

test "a quote's spread, fees, limits and tiers all count" {
  quote = read(
    top + bank + """
        spread 2%
        fee 0.4%
        fee 0.6%
        fee 1,000 ARS
        fee 3 USD
        min 50,000 ARS
        max 9,000,000 ARS
        tier 1,001,000 ARS spread 1%
        tier 2,001,000 ARS rate 800 ARS per USD
        tier 4,001,000 ARS rate 500 ARS per USD spread 0%
      hold 5 USD
      """
  ).quotes[0]
  expect quote.lag == 2
  expect quote.payout(49_999_99) is none
  expect quote.payout(101_000_00) == 94_02       // 100 * 0.98 * 0.99 - 3
  expect quote.payout(1_000_999_99) == 967_19    // just under 1000 * 0.98 * 0.99 - 3
  expect quote.payout(1_001_000_00) == 977_10    // 1000 * 0.99 * 0.99 - 3
  expect quote.payout(2_001_000_00) == 2_447_25  // 2500 * 0.99 * 0.99 - 3
  expect quote.payout(4_001_000_00) == 7_917_00  // 8000 * 0.99 - 3
  expect quote.payout(9_000_000_01) is none
}

test "a quote that's incomplete or contradicts itself is refused" {
  expect complaint("quote q ARS to USD\nsettles T+0") == "4: q needs a 'rate' line"
  expect complaint("quote q ARS to USD\nrate 9 ARS per USD").starts_with("4: q needs a line such")
  expect complaint("quote q ARS to ARS") == "4: a quote is between two different currencies"
  expect complaint("spread 1%") == "4: 'spread' belongs under a 'quote' line"
  expect complaint(bank + bank) == "7: two quotes are named bank"
  expect complaint(bank + "settles T+1") == "7: the quote already has this term"
  expect complaint(bank + "max 5 USD") == "7: a size is in the currency that's spent, ARS"
  expect complaint(bank + "fee 5 EUR") == "7: this quote's fees are in ARS or USD"
  expect complaint(bank + "fee 50%\nfee 50%") == "4: bank has fees of 100% or more"
  expect complaint(bank + "min 6 ARS\nmax 5 ARS").starts_with("4: bank takes no amount")
  expect complaint(bank + "tier 6 ARS spread 1%\ntier 6 ARS spread 2%").starts_with("8: a tier")
  expect complaint(bank + "tier 6 ARS").starts_with("7: expected 'tier AMOUNT CURRENCY'")
}

test "'daily' goes anywhere among a quote's terms, and marks only that quote" {
  lines = bank.trim().lines()
  at = each(1..=lines.size)
  marked = (lines[..at] + [each("daily", "  daily  # standing")] + lines[at..]).join("\n")
  sheet = read("{top}{marked}\n{bank.replace("bank", "other")}")
  expect sheet.quotes.map(quote => quote.is_daily) == [true, false]
}

test "'daily' stands alone on its line, and only once" {
  expect complaint(bank + "daily 5 ARS") == "7: expected nothing after 'daily'"
  expect complaint(bank + "daily\nfee 1%\ndaily") == "9: the quote already has this term"
  expect complaint("daily") == "4: 'daily' belongs under a 'quote' line"
}

test "'lot' goes anywhere among a quote's terms, and is only that quote's" {
  lines = bank.trim().lines()
  at = each(1..=lines.size)
  marked = (lines[..at] + ["lot 100,000.50 ARS"] + lines[at..]).join("\n")
  sheet = read("{top}{marked}\n{bank.replace("bank", "other")}")
  expect sheet.quotes[0].lot == 100_000_50 and sheet.quotes[1].lot is none
}

test "a lot is more than 0, in the currency that's spent, and given once" {
  expect complaint(bank + "lot 0.00 ARS") == "7: a lot has to be more than 0"
  expect complaint(bank + "lot 100 USD") == "7: a size is in the currency that's spent, ARS"
  expect complaint(bank + "lot 5 ARS\nfee 1%\nlot 5 ARS") == "9: the quote already has this term"
  expect complaint(bank + "lot 5") == "7: expected an amount and its currency"
  expect complaint("lot 5 ARS") == "4: 'lot' belongs under a 'quote' line"
}

test "a quote needs a whole number of lots between its min and its max" {
  lots = bank + "lot 100 ARS\n"
  expect complaint(lots + each("min 100.01 ARS\nmax 199.99 ARS", "min 0 ARS\nmax 99.99 ARS"))
    == "4: bank takes no whole number of lots between its min and its max"
  expect complaint(lots + "min 100 ARS\nmax 199.99 ARS") == "accepted"
  expect complaint(lots + "min 100.01 ARS\ntier 150 ARS spread 1%\nmax 200 ARS") == "accepted"
}
