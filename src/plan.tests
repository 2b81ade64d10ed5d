import ./reader

// 2027-01-08 is a Friday. Pesos reach dollars through USDT, on the same day or on Monday.
fn example(due: Str, more: Str = "") -> Sheet {
  reader.read("""
    today 2027-01-08
    currency ARS decimals 0 worth 1000 ARS per USD
    currency USDT decimals 0 worth 1 USDT per USD
    hold 100,000 ARS
    bill 60 USD due {due} Acme
    bill 40 USD due {due} Bolt
    quote exchange ARS to USDT
      rate 1000 ARS per USDT
      settles T+0
    quote wire USDT to USD
      rate 1 USDT per USD
      settles T+1
    quote slow ARS to USDT
      rate 1000 ARS per USDT
      settles T+1
    currency EUR decimals 0 worth 1 EUR per USD
    quote back USDT to ARS
      rate 1000 ARS per USDT
      settles T+0
    quote aside USDT to EUR
      rate 1 USDT per EUR
      settles T+0
    quote home EUR to ARS
      rate 1000 ARS per EUR
      settles T+0
    quote sell USD to EUR
      rate 1 USD per EUR
      settles T+0
    {more}
    """)
}

const friday = 20_826
const monday = friday + 3

const buy = Step {
  quote: 0,
  from: 1,
  to: 2,
  day: friday,
  arrives: friday,
  spend: 100_000,
  receive: 100,
}

const wire = Step {
  quote: 1,
  from: 2,
  to: 0,
  day: friday,
  arrives: monday,
  spend: 100,
  receive: 100_00,
}

fn is_approved(steps: [Step]) -> Bool { approve(example("2027-01-11"), steps) is not none }

expect is_approved([buy, wire])

test "dollars that arrive after a bill is due don't pay it" {
  expect approve(example("2027-01-10"), [buy, wire]) is none
}

test "two bills aren't paid with the same dollars" {
  expect not is_approved([buy, Step { ..wire, spend: 99, receive: 99_00 }])
}

test "money isn't spent before it has arrived" {
  expect not is_approved([wire, buy])
  expect not is_approved([Step { ..buy, quote: 2, arrives: monday }, wire])
  expect not is_approved([Step { ..buy, spend: 100_001 }, wire])
}

test "a bill is paid in its own currency, with money that no step spends" {
  pesos = "bill 1 ARS due {each("2027-01-08", "2027-01-11")} Payroll\n"
  expect approve(example("2027-01-11", pesos + "hold 1 ARS"), [buy, wire]) is not none
  expect approve(example("2027-01-11", pesos + "hold 9 USD"), [buy, wire]) is none
  expect approve(example("2027-01-11", pesos + "hold 1 ARS from 2027-01-12"), [buy, wire]) is none
}

test "a reserve is there at the end of its day and of every later one, on top of the others" {
  for (more, is_kept) in [
    ("keep 1 ARS\nhold 1 ARS", true),
    ("keep 1 ARS\nkeep 1 ARS from 2027-01-10\nhold 1 ARS", false),
    ("keep 1 ARS from 2027-01-09\nhold 1 ARS from 2027-01-10", false),
    ("keep 1 ARS from 2027-01-10\nhold 1 ARS from 2027-01-10", true),
    ("keep 1 USD\nhold 1 USD", true),
    ("keep 1 USD\nhold 1 USD\nbill 0.01 USD due 2027-01-11 Tip", false),
  ] {
    expect (approve(example("2027-01-11", more), [buy, wire]) is not none) == is_kept
  }

  // On Monday, a step would take what was there on Friday.
  expect is_approved_when_rich([("exchange", monday)], more: "keep 99,000 ARS")
  expect not is_approved_when_rich([("exchange", monday)], more: "keep 99,001 ARS")
}

test "money that has been paid out isn't converted, even if more comes later that day" {
  sheet = example("2027-01-11", "hold 100 USD\nhold 100 EUR\nbill 100,000 ARS due 2027-01-08 Pay")
  (sell, refill) = (Step(sheet, 0, monday, 100_000), Step(sheet, 5, monday, 100))
  expect approve(sheet, [refill, sell]) is not none
  expect approve(sheet, [sell, refill]) is none
}

test "a step has to be what its quote offers" {
  expect not is_approved([Step { ..buy, spend: 99_999 }, wire])
  expect not is_approved([Step { ..buy, quote: each(1, 2, 3, 7) }, wire])
  expect not is_approved([Step { ..buy, day: friday - 1, arrives: friday - 1 }, wire])
  expect not is_approved([buy, Step { ..wire, day: friday + 1 }])
  expect not is_approved([buy, Step { ..wire, arrives: friday }])
}

test "no step spends part of a lot" {
  var sheet = example("2027-01-11")
  sheet.quotes[0].lot = 25_000
  expect approve(sheet, [buy, wire]) is not none
  sheet.quotes[0].lot = each(30_000, 99_999, 200_000)
  expect approve(sheet, [buy, wire]) is none
}

test "a quote is used once" {
  half = Step { ..buy, spend: 50_000, receive: 50 }
  expect not is_approved([half, half, wire])
}

// There's enough of everything in hand, so these steps are funded and the bills are paid anyway.
fn is_approved_when_rich(deals: [(Str, Day)], daily: Str = "", more: Str = "") -> Bool {
  var sheet = example("2027-01-11", "hold 9,000 USD\nhold 9,000 USDT\nhold 9,000 EUR\n{more}")
  for edit quote in sheet.quotes { quote.is_daily = quote.name == daily }
  steps = deals.map(((name, day)) => {
    at = sheet.quotes.find_where(quote => quote.name == name) else panic("the sheet has that quote")
    Step(sheet, at, day, 1000)
  })

  approve(sheet, steps) is not none
}

test "only a daily quote is used again, and not on the same day" {
  two_days: List<(Str, Day)> = [("exchange", friday), ("exchange", monday)]
  expect is_approved_when_rich(two_days, daily: "exchange")
  expect not is_approved_when_rich(two_days, daily: each("", "wire"))
  expect not is_approved_when_rich(two_days + [("exchange", monday)], daily: "exchange")
}

test "no step settles after the last due date, even if no bill needs it" {
  expect is_approved_when_rich([("wire", friday), ("exchange", monday)])
  expect not is_approved_when_rich([("wire", monday)])
  expect not is_approved_when_rich([("exchange", monday + 1)])
}

test "a round trip is refused, in any order and across days" {
  expect not is_approved_when_rich([("exchange", friday), ("back", friday)])
  expect not is_approved_when_rich([("back", friday), ("exchange", monday)])
  expect not is_approved_when_rich([("aside", friday), ("exchange", friday), ("home", monday)])
}

test "a currency may be sold and then bought from another, or bought twice" {
  expect is_approved_when_rich([("wire", friday), ("exchange", friday), ("home", monday)])
  expect is_approved_when_rich([("slow", friday), ("exchange", friday), ("aside", monday)])
}

test "dollars are sold only if another currency is needed, and even then aren't bought back" {
  more = each("bill 1 ARS due 2027-01-11 Payroll", "keep 1 ARS")
  expect not is_approved_when_rich([("sell", friday)], more: each("", "keep 1 USD"))
  expect is_approved_when_rich([("sell", friday)], more: more)
  expect not is_approved_when_rich(
    [("exchange", friday), ("wire", friday), ("sell", monday), ("home", monday)],
    more: more,
  )
}
