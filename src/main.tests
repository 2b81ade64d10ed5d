// These tests run the real main on a simulated machine.
import server/scenarios { CommandResult, run_command, start_command }
import ./fraction
import ./outcome { Found }

const startup: [u8] = embed "../examples/startup.txt"

fn with_tool(scene: fn()) {
  scenarios.run(main, autostart: false, files: [("startup", startup)], scene)
}

// 2027-01-08 is a Friday.
const euros = """
  today 2027-01-08
  currency EUR decimals 2 worth 1.25 USD per EUR
  hold 1,000 EUR
  quote wire EUR to USD
    rate 1.25 USD per EUR
    spread 4%
    fee 6 USD
    settles T+1

  """

const way_back = """
  quote back USD to EUR
    rate 0.85 EUR per USD
    settles T+0

  """

const wire_plan = """
  #  Trade on    Quote       Spend     Receive  Arrives          Cost
  1  2027-01-08  wire   505.00 EUR  600.00 USD  2027-01-11  31.25 USD

  Due         Bill      Amount  Dollars left
  2027-01-11  Acme  600.00 USD      0.00 USD

  Kept: 495.00 EUR
  Total cost: 31.25 USD
  One more dollar by 2027-01-11 costs 1.0417 USD

  """

test "prints the conversions, the bills and the cost" with scenarios {
  with_tool(() => {
    expect run_command("", input: euros + "bill 600 USD due 2027-01-11 Acme")
      == CommandResult { stdout: wire_plan }
  })
}

test "dollars in hand are used first" with scenarios {
  with_tool(() => {
    run = run_command("", input: euros + "hold 600 USD\nbill 600 USD due 2027-01-11 Acme")
    expect run.stdout.starts_with("No conversions are needed.\n")
    expect run.stdout.contains("Kept: 1,000.00 EUR\nTotal cost: 0.00 USD\n")
  })
}

test "a route that settles on Monday isn't used for Sunday's bill" with scenarios {
  gap = "By 2027-01-10 you owe 600.00 USD, and only about 0.00 USD can arrive in time: 600.00 USD short."
  with_tool(() => {
    expect run_command("", input: euros + "bill 600 USD due 2027-01-10 Acme")
      == CommandResult { exit_code: 1, stdout: "The bills can't be covered.\n{gap}\n{one_deal}" }
  })
}

test "a profitable loop is flagged first, and is never traded" with scenarios {
  input = euros + way_back + "bill 600 USD due 2027-01-11 Acme"
  flag = "Suspect: EUR -[wire]-> USD -[back]-> EUR gains 2.0000% before flat fees.\n\n"
  refusal = "No plan was made. Correct or remove these quotes, or pass --trust-quotes.\n"
  with_tool(() => {
    expect run_command("", input: input) == CommandResult { exit_code: 4, stdout: flag + refusal }
    expect run_command("--trust-quotes", input: input) == CommandResult { stdout: flag + wire_plan }
  })
}

const pesos = """
  today 2027-01-08
  currency ARS decimals 2 worth 1450 ARS per USD

  """

const mistyped = pesos + """
  hold 10,000,000 ARS
  bill 12,000 USD due 2027-01-15 Hosting
  quote bank ARS to USD
    rate 1.460 ARS per USD
    settles T+0

  """

const no_plan = "\nNo plan was made. Correct or remove these quotes, or pass --trust-quotes.\n"

test "a rate with a point for the thousands isn't planned on" with scenarios {
  flag = "Suspect: bank has a rate far from your worths.\n"
  with_tool(() => {
    expect run_command("", input: mistyped)
      == CommandResult { exit_code: 4, stdout: flag + no_plan }
  })
}

test "far rates are flagged after loops" with scenarios {
  back = "quote buy USD to ARS\nrate 1460 ARS per USD\nsettles T+0"
  flags = """
    Suspect: ARS -[bank]-> USD -[buy]-> ARS gains 99,900.0000% before flat fees.
    Suspect: bank has a rate far from your worths.

    """
  with_tool(() => {
    expect run_command("", input: mistyped + back)
      == CommandResult { exit_code: 4, stdout: flags + no_plan }
  })
}

test "far rates are flagged in the sheet's order, and may be trusted" with scenarios {
  input = pesos + """
    hold 10,000,000 ARS
    bill 1,000 USD due 2027-01-15 Hosting
    quote five ARS to USD
      rate 7250 ARS per USD
      settles T+0
    quote over ARS to USD
      rate 7250.01 ARS per USD
      settles T+0
    quote mep ARS to USD
      rate 1500 ARS per USD
      settles T+1
      tier 5,000,000 ARS rate 14900 ARS per USD
    """
  stdout = """
    Suspect: over has a rate far from your worths.
    Suspect: mep has a rate far from your worths.

    #  Trade on    Quote             Spend       Receive  Arrives          Cost
    1  2027-01-08  mep    1,500,000.00 ARS  1,000.00 USD  2027-01-11  34.48 USD

    Due         Bill           Amount  Dollars left
    2027-01-15  Hosting  1,000.00 USD      0.00 USD

    Kept: 8,500,000.00 ARS
    Total cost: 34.48 USD
    One more dollar by 2027-01-15 costs 1.0345 USD

    """
  with_tool(() => {
    expect run_command("--trust-quotes", input: input) == CommandResult { stdout }
  })
}

// Each place where a quote can have a rate, including those that no plan could use.
const rate_places: List<Text> = [
  "rate ODD",
  "rate ODD\nspread 90%\nfee 50%",
  "rate ODD\nmin 9 FROM\ntier 5 FROM rate FAIR",
  "rate FAIR\ntier 5 FROM rate ODD spread 90%",
  "rate FAIR\ntier 5 FROM rate ODD\ntier 7 FROM rate FAIR\nmax 3 FROM",
]

// A rate that's so many millionths of what the worths below imply.
fn rate_off_by(millionths: Int, top: Str, bottom: Str) -> Text {
  worths = Map.of_pairs([("USD", 1250), ("ARS", 1), ("COIN", 50_000)])
  rate = fraction.ratio(worths[bottom] * millionths, worths[top] * 1_000_000)
  "{rate.fixed(12).replace(",", "")} {top} per {bottom}"
}

fn sheet_with_rate(millionths: Int, from: Str, to: Str, is_inverse: Bool, terms: Str) -> Text {
  (top, bottom) = if is_inverse { (from, to) } else { (to, from) }
  (odd, fair) = (rate_off_by(millionths, top, bottom), rate_off_by(1_000_000, top, bottom))
  """
    today 2027-01-08
    currency ARS decimals 2 worth 1250 ARS per USD
    currency COIN decimals 18 worth 40 USD per COIN
    hold 1 USD
    bill 1 USD due 2027-01-08 Acme
    quote q {from} to {to}
    settles T+0
    {terms.replace("ODD", odd).replace("FAIR", fair).replace("FROM", from)}
    """
}

test "a rate is flagged just if it's over five times off, wherever it's written" with scenarios {
  (terms, is_inverse) = (each(rate_places), each(false, true))
  flag = "Suspect: q has a rate far from your worths.\n"
  with_tool(() => {
    for (from, to) in [("ARS", "USD"), ("USD", "COIN"), ("COIN", "ARS")] {
      for millionths in [1000, 199_999, 200_000, 1_000_000, 5_000_000, 5_000_001, 1_000_000_000] {
        run = run_command("", input: sheet_with_rate(millionths, from, to, is_inverse, terms))
        if 200_000 <= millionths <= 5_000_000 {
          expect run.exit_code == 0 and run.stdout.starts_with("No conversions are needed.")
        } else {
          expect run == CommandResult { exit_code: 4, stdout: flag + no_plan }
        }
      }
    }
  })
}

test "a quote that beats the worths is pointed out" with scenarios {
  input = euros.replace("worth 1.25", "worth 1.10") + "bill 600 USD due 2027-01-11 Acme"
  with_tool(() => {
    printed = run_command("", input: input).stdout
    expect printed.contains("Kept: 594.00 USD\nTotal cost: -94.00 USD\n")
    expect printed.contains("Note: wire pays more than your worths say")
  })
}

const two_visits = pesos + """
  hold 9,015,000 ARS
  hold 10,000,000 ARS from 2027-02-01
  bill 6,000 USD due 2027-01-15 Hosting
  bill 6,000 USD due 2027-02-15 Chips
  quote bank ARS to USD
    rate 1500 ARS per USD
    settles T+1
    fee 10 USD

  """

const one_deal = "Note: a quote is one deal unless it's marked daily.\n"

test "a shortfall says that a quote is one deal" with scenarios {
  stdout = """
    The bills can't be covered.
    By 2027-02-15 you owe 12,000.00 USD, and only about 6,000.00 USD can arrive in time: 6,000.00 USD short.
    {one_deal}
    """
  with_tool(() => {
    expect run_command("", input: two_visits) == CommandResult { exit_code: 1, stdout }
  })
}

const unsure = shortfall.Shortfall {
  day: 20_896,
  currency: 0,
  owed: 5000_00,
  missing: :at_least(4200_00),
}

test "so does a shortfall of no sure size, unless every quote is daily" {
  headline = """
    The bills can't be covered.
    By 2027-03-19 you're at least 4,200.00 USD short. It may be more, or sooner.

    """
  other = "quote other ARS to USD\nrate 1500 ARS per USD\nsettles T+0"
  expect report.not_covered(reader.read(two_visits), unsure) == headline + one_deal
  expect report.not_covered(reader.read(two_visits + "daily"), unsure) == headline
  expect report.not_covered(reader.read("{two_visits}daily\n{other}"), unsure)
    == headline + one_deal
  expect report.not_covered(reader.read(pesos + "bill 1 USD due 2027-01-15 A"), unsure) == headline
}

test "a sum that's unsure and under a dollar isn't printed" {
  sheet = reader.read(two_visits)
  missing = shortfall.Missing.unsure(sheet.currencies[1], 1)
  gap = shortfall.Shortfall { ..unsure, day: unsure.day + 21, currency: 1, missing }
  expect report.not_covered(sheet, gap) == """
    The bills can't be covered.
    By 2027-04-09 you're short of ARS. The search couldn't tell by how much, and it may be sooner.
    {one_deal}
    """
}

type UnitsPerDollar = Int where 1 <= it <= 5000

test "whatever the currency, a sum is printed just if it's sure or worth a dollar" (
  per_dollar: UnitsPerDollar,
  drawn: u32,
  is_sure: Bool,
) {
  places = each(0, 2, 6)
  sheet = reader.read("""
    today 2027-01-08
    currency AAA decimals {places} worth {per_dollar} AAA per USD
    bill 1 AAA due 2027-01-15 Acme
    """)
  a_dollar = per_dollar * 10.pow(places)
  for missing in [1, a_dollar - 1, a_dollar, Int(drawn)].filter(units => units > 0) {
    told = if is_sure {
      shortfall.Missing.about(missing)
    } else {
      shortfall.Missing.unsure(sheet.currencies[1], missing)
    }

    gap = shortfall.Shortfall { day: sheet.today, currency: 1, owed: missing, missing: told }
    printed = report.not_covered(sheet, gap)
    has_sum = is_sure or missing >= a_dollar
    expect printed.contains("{sheet.currencies[1].show(missing)} short") == has_sum
    expect printed.contains("By 2027-01-08 you're short of AAA. The search") == not has_sum
  }
}

test "a sure one is, however small" with scenarios {
  stdout = """
    The bills can't be covered.
    By 2027-01-15 you owe 1,000.00 USD, and only about 999.99 USD can arrive in time: 0.01 USD short.

    """
  with_tool(() => {
    expect run_command("", input: "today 2027-01-11\nhold 999.99 USD\n{hosting}")
      == CommandResult { exit_code: 1, stdout }
  })
}

test "a daily quote is used again when more money has come in" with scenarios {
  stdout = """
    #  Trade on    Quote             Spend       Receive  Arrives           Cost
    1  2027-01-08  bank   9,015,000.00 ARS  6,000.00 USD  2027-01-11  217.24 USD
    2  2027-02-01  bank   9,015,000.00 ARS  6,000.00 USD  2027-02-02  217.24 USD

    Due         Bill           Amount  Dollars left
    2027-01-15  Hosting  6,000.00 USD      0.00 USD
    2027-02-15  Chips    6,000.00 USD      0.00 USD

    Kept: 985,000.00 ARS
    Total cost: 434.48 USD
    One more dollar by 2027-02-15 costs 1.0345 USD

    """
  with_tool(() => {
    expect run_command("", input: two_visits + "daily") == CommandResult { stdout }
  })
}

const daily_limit = pesos + """
  holiday 2027-01-11
  hold 20,000,000 ARS
  quote mep ARS to USD
    daily
    rate 1500 ARS per USD
    settles T+1
    max 3,000,000 ARS

  """

test "a daily quote's max is a limit for each business day" with scenarios {
  stdout = """
    #  Trade on    Quote             Spend       Receive  Arrives          Cost
    1  2027-01-08  mep    3,000,000.00 ARS  2,000.00 USD  2027-01-12  68.97 USD
    2  2027-01-12  mep    3,000,000.00 ARS  2,000.00 USD  2027-01-13  68.96 USD
    3  2027-01-13  mep    3,000,000.00 ARS  2,000.00 USD  2027-01-14  68.97 USD

    Due         Bill           Amount  Dollars left
    2027-01-14  Factory  6,000.00 USD      0.00 USD

    Kept: 11,000,000.00 ARS
    Total cost: 206.90 USD
    One more dollar by 2027-01-14 can't be had

    """
  with_tool(() => {
    expect run_command("", input: daily_limit + "bill 6,000 USD due 2027-01-14 Factory")
      == CommandResult { stdout }
  })
}

test "a note about a daily quote is printed once" with scenarios {
  input = daily_limit.replace("rate 1500", "rate 1400") + "bill 6,000 USD due 2027-01-14 Factory"
  with_tool(() => {
    printed = run_command("", input: input).stdout
    expect printed.count("  mep  ") == 3 and printed.count("Note: mep pays more") == 1
  })
}

test "a shortfall counts every use of a daily quote" with scenarios {
  stdout = """
    The bills can't be covered.
    By 2027-01-14 you owe 6,500.00 USD, and only about 6,000.00 USD can arrive in time: 500.00 USD short.

    """
  with_tool(() => {
    expect run_command("", input: daily_limit + "bill 6,500 USD due 2027-01-14 Factory")
      == CommandResult { exit_code: 1, stdout }
  })
}

test "a daily quote waits for more money, if that saves a fee" with scenarios {
  input = pesos + """
    hold 4,500,000 ARS
    hold 5,500,000 ARS from 2027-01-12
    bill 6,000 USD due 2027-01-20 Factory
    quote bank ARS to USD
      rate 1500 ARS per USD
      settles T+0
      fee 10 USD
      daily
    """
  stdout = """
    #  Trade on    Quote             Spend       Receive  Arrives           Cost
    1  2027-01-12  bank   9,015,000.00 ARS  6,000.00 USD  2027-01-12  217.24 USD

    Due         Bill           Amount  Dollars left
    2027-01-20  Factory  6,000.00 USD      0.00 USD

    Kept: 985,000.00 ARS
    Total cost: 217.24 USD
    One more dollar by 2027-01-20 costs 1.0345 USD

    """
  with_tool(() => {
    expect run_command("", input: input) == CommandResult { stdout }
  })
}

test "the pesos that payroll needs aren't sold" with scenarios {
  input = pesos + """
    currency EUR decimals 2 worth 1.08 USD per EUR
    hold 10,000,000 ARS
    hold 5,000 EUR from 2027-01-11
    bill 7,000,000 ARS due 2027-01-29 Payroll
    bill 6,000 USD due 2027-01-15 Hosting
    quote bank ARS to USD
      rate 1500 ARS per USD
      settles T+1
    quote euro EUR to USD
      rate 1 USD per EUR
      settles T+2
    """
  stdout = """
    #  Trade on    Quote             Spend       Receive  Arrives           Cost
    1  2027-01-08  bank   3,000,000.00 ARS  2,000.00 USD  2027-01-11   68.97 USD
    2  2027-01-11  euro       4,000.00 EUR  4,000.00 USD  2027-01-13  320.00 USD

    Due         Bill               Amount      Left
    2027-01-15  Hosting      6,000.00 USD  0.00 USD
    2027-01-29  Payroll  7,000,000.00 ARS  0.00 ARS

    Kept: 1,000.00 EUR
    Total cost: 388.97 USD
    One more dollar by 2027-01-29 costs 1.0800 USD

    """
  with_tool(() => {
    expect run_command("", input: input) == CommandResult { stdout }
  })
}

test "pesos may be sold if more arrive in time for their bills" with scenarios {
  input = pesos + """
    hold 9,000,000 ARS
    hold 8,000,000 ARS from 2027-01-15
    bill 6,000 USD due 2027-01-12 Hosting
    bill 7,000,000 ARS due 2027-01-15 Payroll
    bill 500,000 ARS due 2027-01-15 Tax
    quote bank ARS to USD
      rate 1500 ARS per USD
      settles T+0
      daily
    """
  stdout = """
    #  Trade on    Quote             Spend       Receive  Arrives           Cost
    1  2027-01-08  bank   9,000,000.00 ARS  6,000.00 USD  2027-01-08  206.90 USD

    Due         Bill               Amount              Left
    2027-01-12  Hosting      6,000.00 USD          0.00 USD
    2027-01-15  Payroll  7,000,000.00 ARS  1,000,000.00 ARS
    2027-01-15  Tax        500,000.00 ARS    500,000.00 ARS

    Kept: 500,000.00 ARS
    Total cost: 206.90 USD
    One more dollar by 2027-01-15 costs 1.0345 USD

    """
  with_tool(() => {
    expect run_command("", input: input) == CommandResult { stdout }
  })
}

test "dollars are sold to pay a bill in euros" with scenarios {
  input = pesos + """
    currency EUR decimals 2 worth 1.08 USD per EUR
    hold 20,000,000 ARS
    bill 2,000 EUR due 2027-01-14 Design studio
    quote bank ARS to USD
      rate 1500 ARS per USD
      settles T+1
    quote wire USD to EUR
      rate 1.10 USD per EUR
      settles T+2
      fee 20 USD
    """
  stdout = """
    #  Trade on    Quote             Spend       Receive  Arrives          Cost
    1  2027-01-08  bank   3,330,000.00 ARS  2,220.00 USD  2027-01-11  76.55 USD
    2  2027-01-11  wire       2,220.00 USD  2,000.00 EUR  2027-01-13  60.00 USD

    Due         Bill                 Amount      Left
    2027-01-14  Design studio  2,000.00 EUR  0.00 EUR

    Kept: 16,670,000.00 ARS
    Total cost: 136.55 USD
    One more dollar by 2027-01-14 costs 1.0345 USD

    """
  with_tool(() => {
    expect run_command("", input: input) == CommandResult { stdout }
  })
}

test "a shortfall says that pesos aren't sold and bought back weeks later" with scenarios {
  input = pesos + """
    hold 12,000,000 ARS
    hold 10,000 USD from 2027-02-01
    bill 6,000 USD due 2027-01-15 Hosting
    bill 7,000,000 ARS due 2027-02-05 Payroll
    quote bank ARS to USD
      rate 1500 ARS per USD
      settles T+1
    quote buy USD to ARS
      rate 1400 ARS per USD
      settles T+0
    """
  stdout = """
    The bills can't be covered.
    By 2027-02-05 you owe 7,000,000.00 ARS, and only about 3,000,000.00 ARS can arrive in time: 4,000,000.00 ARS short.
    Note: a plan never converts out of a currency and back into it.
    Note: a quote is one deal unless it's marked daily.

    """
  with_tool(() => {
    expect run_command("", input: input) == CommandResult { exit_code: 1, stdout }
  })
}

test "that's said just if another currency is needed, and the quotes lead out of one and back" {
  cases: List<(Text, List<Text>, Bool)> = [
    ("ARS", ["ARS to USD", "USD to EUR", "EUR to ARS"], true),
    ("EUR", ["ARS to USD", "USD to ARS"], true),
    ("EUR", ["ARS to USD", "ARS to EUR", "EUR to ARS"], true),
    ("ARS", ["ARS to USD", "USD to EUR", "ARS to EUR"], false),
    ("USD", ["ARS to USD", "USD to ARS", "ARS to EUR", "EUR to ARS"], false),
  ]
  for (bill, pairs, is_noted) in cases {
    var text = pesos + "currency EUR decimals 2 worth 1 USD per EUR\nbill 1 {bill} due 2027-01-15 A"
    for at, pair in pairs {
      text.add("\nquote q{at} {pair}\nrate 1 {pair.replace("to", "per")}\nsettles T+0")
    }

    expect report.not_covered(reader.read(text), unsure).contains("and back into it") == is_noted
  }
}

test "a good quote leaves the reserves, which add up" with scenarios {
  input = pesos + """
    hold 60,000,000 ARS
    keep 40,000,000 ARS
    keep 5,600,000 ARS from 2027-01-15
    bill 5,000 USD due 2027-01-15 Hosting
    quote bank ARS to USD
      rate 1440 ARS per USD
      settles T+1
    """
  stdout = """
    #  Trade on    Quote              Spend        Receive  Arrives           Cost
    1  2027-01-08  bank   14,400,000.00 ARS  10,000.00 USD  2027-01-11  -68.97 USD

    Due         Bill           Amount  Dollars left
    2027-01-15  Hosting  5,000.00 USD  5,000.00 USD

    Kept: 5,000.00 USD + 45,600,000.00 ARS
    Total cost: -68.97 USD
    One more dollar by 2027-01-15 costs 1.0000 USD
    Note: bank pays more than your worths say, so the plan may use it for more than the bills need.

    """
  with_tool(() => {
    expect run_command("", input: input) == CommandResult { stdout }
  })
}

test "a reserve in dollars is filled, and doesn't let dollars be sold" with scenarios {
  input = pesos + """
    currency EUR decimals 2 worth 1.08 USD per EUR
    hold 2,000 EUR
    hold 10,000 USD from 2027-01-19
    keep 1,000 USD from 2027-01-12
    bill 6,000 USD due 2027-01-20 Factory
    quote euro EUR to USD
      rate 1 USD per EUR
      settles T+2
    quote buy USD to ARS
      rate 1480 ARS per USD
      settles T+0
    """
  stdout = """
    #  Trade on    Quote         Spend       Receive  Arrives          Cost
    1  2027-01-08  euro   1,000.00 EUR  1,000.00 USD  2027-01-12  80.00 USD

    Due         Bill           Amount  Dollars left
    2027-01-20  Factory  6,000.00 USD  5,000.00 USD

    Kept: 5,000.00 USD + 1,000.00 EUR
    Total cost: 80.00 USD
    One more dollar by 2027-01-20 costs 1.0000 USD

    """
  with_tool(() => {
    expect run_command("", input: input) == CommandResult { stdout }
  })
}

test "a shortfall names the reserve, and comes after that day's dollars" with scenarios {
  input = pesos + """
    hold 10,000,000 ARS
    keep 1,000,000 ARS
    bill 7,000,000 ARS due 2027-01-15 Payroll
    bill 3,000 USD due 2027-01-15 Hosting
    quote bank ARS to USD
      rate 1500 ARS per USD
      settles T+1
      daily
    """
  stdout = """
    The bills can't be covered.
    By 2027-01-15 you owe 7,000,000.00 ARS and must keep 1,000,000.00 ARS, and only about 5,500,000.00 ARS can arrive in time: 2,500,000.00 ARS short.

    """
  with_tool(() => {
    expect run_command("", input: input) == CommandResult { exit_code: 1, stdout }
  })
}

test "a reserve alone can fall short, and a later one isn't named" with scenarios {
  input = pesos + """
    hold 5 ARS
    hold 1 USD
    keep 8 ARS from 2027-01-10
    keep 9 ARS from 2027-01-11
    bill 1 USD due 2027-01-15 Hosting
    """
  stdout = """
    The bills can't be covered.
    By 2027-01-10 you owe 0.00 ARS and must keep 8.00 ARS, and only about 5.00 ARS can arrive in time: 3.00 ARS short.

    """
  with_tool(() => {
    expect run_command("", input: input) == CommandResult { exit_code: 1, stdout }
    sooner = run_command("", input: input + "\nbill 6 ARS due 2027-01-09 Tax").stdout
    expect sooner.contains("By 2027-01-09 you owe 6.00 ARS, and only about 5.00 ARS can arrive")
  })
}

test "a reserve after the last due date is a mistake" with scenarios {
  input = pesos + """
    hold 10,000,000 ARS
    bill 7,000,000 ARS due 2027-01-15 Payroll
    keep 1,000,000 ARS from 2027-01-16
    """
  stderr = "cheapest-way: line 5: this reserve starts after the last due date, 2027-01-15\n"
  with_tool(() => {
    expect run_command("", input: input) == CommandResult { exit_code: 2, stderr }
  })
}

// 2027-01-11 is a Monday. The lines that are given begin at line 3.
fn with_bank(lines: Str, today: Str = "2027-01-11") -> Text {
  """
    today {today}
    currency ARS decimals 2 worth 1450 ARS per USD
    {lines}
    quote bank ARS to USD
      rate 1500 ARS per USD
      settles T+1
    """
}

const hosting = "bill 1,000 USD due 2027-01-15 Hosting"

const hosting_plan = """
  #  Trade on    Quote             Spend       Receive  Arrives          Cost
  1  2027-01-11  bank   1,500,000.00 ARS  1,000.00 USD  2027-01-12  34.48 USD

  Due         Bill           Amount  Dollars left
  2027-01-15  Hosting  1,000.00 USD      0.00 USD

  Kept: 3,500,000.00 ARS
  Total cost: 34.48 USD
  One more dollar by 2027-01-15 costs 1.0345 USD

  """

fn wrong_year(line: Int, date: Str) -> CommandResult {
  message = "{date} is in an earlier year, and more than 90 days ago: check the year"
  CommandResult { exit_code: 2, stderr: "cheapest-way: line {line}: {message}\n" }
}

test "last year's date on a holding, a holiday or a reserve is a mistake" with scenarios {
  holding = "today 2027-01-11\nhold 5,000 USD from 2026-01-20\n{hosting}"
  holiday = with_bank("""
    holiday 2026-01-18
    hold 5,000,000 ARS from 2027-01-15
    bill 1,000 USD due 2027-01-18 Hosting
    """)
  reserve = with_bank("hold 5,000,000 ARS\nkeep 500 USD from 2026-10-12\n{hosting}")
  with_tool(() => {
    expect run_command("", input: holding) == wrong_year(2, "2026-01-20")
    expect run_command("", input: holiday) == wrong_year(3, "2026-01-18")
    expect run_command("", input: reserve) == wrong_year(4, "2026-10-12")
  })
}

test "a date in the last 90 days isn't, and nor is one earlier this year" with scenarios {
  recent = with_bank("holiday 2026-12-25\nhold 5,000,000 ARS from 2026-10-13\n{hosting}")
  in_november = with_bank(
    "holiday 2027-01-18\nhold 5,000,000 ARS from 2027-01-20\n{hosting.replace("01-15", "11-15")}",
    today: "2027-11-10",
  )
  stdout =
    hosting_plan.replace("01-11", "11-10").replace("01-12", "11-11").replace("01-15", "11-15")
  with_tool(() => {
    expect run_command("", input: recent) == CommandResult { stdout: hosting_plan }
    expect run_command("", input: in_november) == CommandResult { stdout }
  })
}

test "a # in a bill's name is part of it" with scenarios {
  input = with_bank("""
    hold 5,000,000 ARS
    bill 100 USD due 2027-01-13 Invoice #4411
    bill 200 USD due 2027-01-14 Invoice #4412  # by wire, see #7
    bill 300 USD due 2027-01-15 C# course
    bill 400 USD due 2027-01-18 #77
    """)
  stdout = """
    #  Trade on    Quote             Spend       Receive  Arrives          Cost
    1  2027-01-11  bank   1,500,000.00 ARS  1,000.00 USD  2027-01-12  34.48 USD

    Due         Bill               Amount  Dollars left
    2027-01-13  Invoice #4411  100.00 USD    900.00 USD
    2027-01-14  Invoice #4412  200.00 USD    700.00 USD
    2027-01-15  C# course      300.00 USD    400.00 USD
    2027-01-18  #77            400.00 USD      0.00 USD

    Kept: 3,500,000.00 ARS
    Total cost: 34.48 USD
    One more dollar by 2027-01-18 costs 1.0345 USD

    """
  with_tool(() => {
    expect run_command("", input: input) == CommandResult { stdout }
  })
}

test "a # that stands alone, or is anywhere else, starts a comment" with scenarios {
  input = with_bank("""
    hold 5,000,000 ARS#savings
    #bill 9,000 USD due 2027-01-14 Invoice #1
    {hosting} #
    """)
    .replace("1500 ARS per USD", "1500 ARS per USD #desk")
  with_tool(() => {
    expect run_command("", input: input) == CommandResult { stdout: hosting_plan }
  })
}

// It takes both quotes and both fees, but a flow pays only half of the second.
fn two_fees(bill: Str, fee: Str) -> Text {
  """
    today 2027-01-11
    currency EUR decimals 2 worth 1 USD per EUR
    hold 1,000 EUR
    hold 1,000 EUR from 2027-01-12
    bill {bill} due 2027-01-11 Hosting
    bill 1 USD due 2027-01-12 Domain
    quote one EUR to USD
      rate 1 USD per EUR
      fee {fee}
      max 600 EUR
      settles T+0
    quote two EUR to USD
      rate 1 USD per EUR
      fee {fee}
      max 800 EUR
      settles T+0
    """
}

test "a shortfall that the search isn't sure of is the least that's missing" with scenarios {
  input = two_fees("1,005 USD", "10 USD")
  stdout = """
    The bills can't be covered.
    By 2027-01-11 you're at least 20.00 USD short. It may be more, or sooner.
    {one_deal}
    """
  with_tool(() => {
    expect run_command("--effort 1", input: input) == CommandResult { exit_code: 1, stdout }
    expect run_command("", input: input).stdout.contains(": 25.00 USD short.")
  })
}

test "a shortfall gets no sum if the search is sure of less than a dollar" with scenarios {
  stdout = """
    The bills can't be covered.
    By 2027-01-11 you're short of USD. The search couldn't tell by how much, and it may be sooner.
    {one_deal}
    """
  with_tool(() => {
    expect run_command("--effort 1", input: two_fees("999 USD", "1 USD"))
      == CommandResult { exit_code: 1, stdout }
  })
}

test "a holiday delays a route, and a slower one pays the later bill, on a sheet in a file"
    with scenarios {
  week = """
    today 2027-01-11
    currency ARS decimals 2 worth 1450 ARS per USD
    hold 10,000,000 ARS
    holiday 2027-01-13
    bill 1,000 USD due 2027-01-13 Hosting
    bill 2,000 USD due 2027-01-14 Chips
    quote bank ARS to USD
      rate 1500 ARS per USD
      settles T+1
    quote mep ARS to USD
      rate 1460 ARS per USD
      settles T+2
    """
  stdout = """
    #  Trade on    Quote             Spend       Receive  Arrives          Cost
    1  2027-01-11  bank   1,500,000.00 ARS  1,000.00 USD  2027-01-12  34.48 USD
    2  2027-01-11  mep    2,920,000.00 ARS  2,000.00 USD  2027-01-14  13.80 USD

    Due         Bill           Amount  Dollars left
    2027-01-13  Hosting  1,000.00 USD      0.00 USD
    2027-01-14  Chips    2,000.00 USD      0.00 USD

    Kept: 5,580,000.00 ARS
    Total cost: 48.28 USD
    One more dollar by 2027-01-14 costs 1.0069 USD

    """
  scenarios.run(main, autostart: false, files: [("week.txt", week.bytes)], () => {
    expect run_command("week.txt") == CommandResult { stdout }
  })
}

test "a step is raised to a better tier, and what it brings beyond the bill is kept"
    with scenarios {
  input = """
    today 2027-01-11
    currency ARS decimals 2 worth 1450 ARS per USD
    hold 10,000,000 ARS
    bill 1,900 USD due 2027-01-15 Hosting
    quote bank ARS to USD
      rate 1500 ARS per USD
      settles T+1
      tier 2,920,000 ARS rate 1460 ARS per USD
    """
  stdout = """
    #  Trade on    Quote             Spend       Receive  Arrives          Cost
    1  2027-01-11  bank   2,920,000.00 ARS  2,000.00 USD  2027-01-12  13.79 USD

    Due         Bill           Amount  Dollars left
    2027-01-15  Hosting  1,900.00 USD    100.00 USD

    Kept: 100.00 USD + 7,080,000.00 ARS
    Total cost: 13.79 USD
    One more dollar by 2027-01-15 costs 1.0000 USD

    """
  with_tool(() => {
    expect run_command("", input: input) == CommandResult { stdout }
  })
}

test "a spread, a percentage fee and flat fees in both currencies all come off" with scenarios {
  input = """
    today 2027-01-11
    currency ARS decimals 2 worth 1450 ARS per USD
    hold 10,000,000 ARS
    bill 970.10 USD due 2027-01-15 Hosting
    quote bank ARS to USD
      rate 1500 ARS per USD
      settles T+1
      spread 2%
      fee 0.5%
      fee 10,000 ARS
      fee 5 USD
    """
  stdout = """
    #  Trade on    Quote             Spend     Receive  Arrives          Cost
    1  2027-01-11  bank   1,510,000.00 ARS  970.10 USD  2027-01-12  71.28 USD

    Due         Bill         Amount  Dollars left
    2027-01-15  Hosting  970.10 USD      0.00 USD

    Kept: 8,490,000.00 ARS
    Total cost: 71.28 USD
    One more dollar by 2027-01-15 costs 1.0609 USD

    """
  with_tool(() => {
    expect run_command("", input: input) == CommandResult { stdout }
  })
}

test "a step is raised to its quote's min, and the cheaper quote brings only the rest"
    with scenarios {
  input = """
    today 2027-01-11
    currency ARS decimals 2 worth 1450 ARS per USD
    hold 10,000,000 ARS
    bill 1,200 USD due 2027-01-15 Hosting
    quote bank ARS to USD
      rate 1500 ARS per USD
      settles T+1
      min 750,000 ARS
    quote mep ARS to USD
      rate 1460 ARS per USD
      settles T+2
      max 1,460,000 ARS
    """
  stdout = """
    #  Trade on    Quote             Spend     Receive  Arrives          Cost
    1  2027-01-11  bank     750,000.00 ARS  500.00 USD  2027-01-12  17.24 USD
    2  2027-01-11  mep    1,022,000.00 ARS  700.00 USD  2027-01-13   4.83 USD

    Due         Bill           Amount  Dollars left
    2027-01-15  Hosting  1,200.00 USD      0.00 USD

    Kept: 8,228,000.00 ARS
    Total cost: 22.07 USD
    One more dollar by 2027-01-15 costs 1.0069 USD

    """
  with_tool(() => {
    expect run_command("", input: input) == CommandResult { stdout }
  })
}

test "a loop through dollars may be trusted, and isn't traded" with scenarios {
  input = """
    today 2027-01-11
    currency ARS decimals 2 worth 1450 ARS per USD
    hold 10,000,000 ARS
    bill 1,000 USD due 2027-01-15 Hosting
    quote bank ARS to USD
      rate 1500 ARS per USD
      settles T+1
    quote buy USD to ARS
      rate 1530 ARS per USD
      settles T+0
    """
  stdout = """
    Suspect: ARS -[bank]-> USD -[buy]-> ARS gains 2.0000% before flat fees.

    #  Trade on    Quote             Spend       Receive  Arrives          Cost
    1  2027-01-11  bank   1,500,000.00 ARS  1,000.00 USD  2027-01-12  34.48 USD

    Due         Bill           Amount  Dollars left
    2027-01-15  Hosting  1,000.00 USD      0.00 USD

    Kept: 8,500,000.00 ARS
    Total cost: 34.48 USD
    One more dollar by 2027-01-15 costs 1.0345 USD

    """
  with_tool(() => {
    expect run_command("--trust-quotes", input: input) == CommandResult { stdout }
  })
}

test "a point in an amount of USDC isn't taken for thousands" with scenarios {
  input = """
    today 2027-01-11
    currency USDC decimals 6 worth 1 USD per USDC
    hold 2 USDC
    bill 1.500 USDC due 2027-01-15 Hosting
    """
  stdout = """
    No conversions are needed.

    Due         Bill            Amount           Left
    2027-01-15  Hosting  1.500000 USDC  0.500000 USDC

    Kept: 0.500000 USDC
    Total cost: 0.00 USD
    One more dollar by 2027-01-15 can't be had

    """
  with_tool(() => {
    expect run_command("", input: input) == CommandResult { stdout }
  })
}

test "holdings and bills may add up to tens of quadrillions" with scenarios {
  most = "10,000,000,000,000,000"
  var input = "today 2027-01-08\ncurrency EUR decimals 2 worth 1 USD per EUR\n"
  for name in ["a", "b"] {
    input.add("hold {most} EUR\nhold {most} EUR\nbill {most} USD due 2027-01-08 Acme\n")
    input.add("quote {name} EUR to USD\nrate 1 USD per EUR\nsettles T+0\n")
  }

  with_tool(() => {
    run = run_command("", input: input)
    expect run.exit_code == 0
    expect run.stdout.contains("Kept: 20,000,000,000,000,000.00 EUR\nTotal cost: 0.00 USD\n")
    expect run.stdout.ends_with("One more dollar by 2027-01-08 costs 1.0000 USD\n")
  })
}

test "bills may add up to more than the largest amount, but holdings may not" with scenarios {
  most = "10,000,000,000,000,000,000,000,000,000.00"
  input = euros + "hold {most} EUR\nbill 600 USD due 2027-01-11 Acme\n"
  complaint = "at these rates there could be more than the largest amount, {most} USD"
  with_tool(() => {
    owing = run_command("", input: euros + "bill {most} USD due 2027-01-11 Acme\n".repeat(2))
    expect owing.exit_code == 1 and owing.stdout.contains("only about 1,194.00 USD can arrive")
    expect run_command("", input: input)
      == CommandResult { exit_code: 2, stderr: "cheapest-way: {complaint}\n" }

    // A loop is still flagged first.
    expect run_command("", input: input + way_back).exit_code == 4
    expect run_command("--trust-quotes", input: input + way_back).exit_code == 2
  })
}

test "a bill is paid through a coin that has 18 decimals" with scenarios {
  input = """
    today 2027-01-08
    currency ARS decimals 2 worth 1450 ARS per USD
    currency DAI decimals 18 worth 1 USD per DAI
    hold 30,000,000 ARS
    bill 12,000 USD due 2027-01-15 Acme
    quote buy ARS to DAI
      rate 1460 ARS per DAI
      settles T+0
    quote sell DAI to USD
      rate 0.999 USD per DAI
      settles T+1
    """
  with_tool(() => {
    run = run_command("", input: input)
    expect run.exit_code == 0
    expect run.stdout.contains("Total cost: 94.85 USD\n")
  })
}

type Places = Int where 0 <= it <= 18
type Zeros = Int where 0 <= it <= 15

test "a sheet of any size gets its plan, or is refused as too large" (
  places: Places,
  price_zeros: Zeros,
  bill_zeros: Zeros,
  is_held: Bool,
) with scenarios {
  // The bill takes all the money, at no cost. That's either held as coins or has to buy them first.
  (price, bill) = ("1" + "0".repeat(price_zeros), "1" + "0".repeat(bill_zeros))
  coins = bill + "0".repeat(price_zeros)
  input = """
    today 2027-01-08
    currency EUR decimals 2 worth 1 EUR per USD
    currency COIN decimals {places} worth {price} COIN per USD
    hold {if is_held { "{coins} COIN" } else { "{bill} EUR" }}
    bill {bill} USD due 2027-01-08 Acme
    quote buy EUR to COIN
      rate {price} COIN per EUR
      settles T+0
    quote sell COIN to USD
      rate {price} COIN per USD
      settles T+0
    """
  with_tool(() => {
    run = run_command("", input: input)
    if places + price_zeros + bill_zeros <= 30 {
      expect run.exit_code == 0 and run.stdout.contains("Kept: nothing\nTotal cost: 0.00 USD\n")
    } else {
      expect run.exit_code == 2 and run.stderr.contains("more than the largest amount")
    }
  })
}

test "a step spends whole lots, and what it brings beyond the bills is kept" with scenarios {
  input = pesos + """
    hold 12,000,000 ARS
    bill 2,050 USD due 2027-01-15 Hosting
    quote bank ARS to USD
      rate 1500 ARS per USD
      settles T+1
      lot 100,000 ARS
    """
  stdout = """
    #  Trade on    Quote             Spend       Receive  Arrives          Cost
    1  2027-01-08  bank   3,100,000.00 ARS  2,066.66 USD  2027-01-11  71.27 USD

    Due         Bill           Amount  Dollars left
    2027-01-15  Hosting  2,050.00 USD     16.66 USD

    Kept: 16.66 USD + 8,900,000.00 ARS
    Total cost: 71.27 USD
    One more dollar by 2027-01-15 costs 1.0000 USD

    """
  with_tool(() => {
    expect run_command("", input: input) == CommandResult { stdout }
  })
}

test "so does each day's step of a daily quote" with scenarios {
  input = pesos + """
    hold 12,000,000 ARS
    bill 6,650 USD due 2027-01-11 Hosting
    quote bank ARS to USD
      rate 1500 ARS per USD
      settles T+0
      daily
      max 5,000,000 ARS
      lot 100,000 ARS
    """
  stdout = """
    #  Trade on    Quote             Spend       Receive  Arrives           Cost
    1  2027-01-08  bank   5,000,000.00 ARS  3,333.33 USD  2027-01-08  114.95 USD
    2  2027-01-11  bank   5,000,000.00 ARS  3,333.33 USD  2027-01-11  114.94 USD

    Due         Bill           Amount  Dollars left
    2027-01-11  Hosting  6,650.00 USD     16.66 USD

    Kept: 16.66 USD + 2,000,000.00 ARS
    Total cost: 229.89 USD
    One more dollar by 2027-01-11 costs 1.0000 USD

    """
  with_tool(() => {
    expect run_command("", input: input) == CommandResult { stdout }
  })
}

test "the lots include a flat fee in the currency that's spent" with scenarios {
  input = pesos + """
    currency EUR decimals 2 worth 1.08 USD per EUR
    hold 5,000 USD
    bill 2,000 EUR due 2027-01-14 Design studio
    quote wire USD to EUR
      rate 1.10 USD per EUR
      settles T+2
      fee 20 USD
      lot 100 USD
    """
  stdout = """
    #  Trade on    Quote         Spend       Receive  Arrives          Cost
    1  2027-01-08  wire   2,300.00 USD  2,072.72 EUR  2027-01-12  61.46 USD

    Due         Bill                 Amount       Left
    2027-01-14  Design studio  2,000.00 EUR  72.72 EUR

    Kept: 2,700.00 USD + 72.72 EUR
    Total cost: 61.46 USD
    One more dollar by 2027-01-14 costs 1.0000 USD

    """
  with_tool(() => {
    expect run_command("", input: input) == CommandResult { stdout }
  })
}

test "one more dollar can take a further lot" with scenarios {
  input = pesos + """
    hold 12,000,000 ARS
    bill 2,000 USD due 2027-01-15 Hosting
    quote bank ARS to USD
      rate 1500 ARS per USD
      settles T+1
      lot 150,000 ARS
    """
  stdout = """
    #  Trade on    Quote             Spend       Receive  Arrives          Cost
    1  2027-01-08  bank   3,000,000.00 ARS  2,000.00 USD  2027-01-11  68.97 USD

    Due         Bill           Amount  Dollars left
    2027-01-15  Hosting  2,000.00 USD      0.00 USD

    Kept: 9,000,000.00 ARS
    Total cost: 68.97 USD
    One more dollar by 2027-01-15 costs 4.4483 USD

    """
  with_tool(() => {
    expect run_command("", input: input) == CommandResult { stdout }
  })
}

test "a shortfall counts whole lots" with scenarios {
  input = pesos + """
    hold 3,000,000 ARS
    bill 3,000 USD due 2027-01-15 Hosting
    quote bank ARS to USD
      rate 1500 ARS per USD
      settles T+1
      lot 100,000 ARS
    """
  stdout = """
    The bills can't be covered.
    By 2027-01-15 you owe 3,000.00 USD, and only about 2,000.00 USD can arrive in time: 1,000.00 USD short.
    Note: a quote is one deal unless it's marked daily.

    """
  with_tool(() => {
    expect run_command("", input: input) == CommandResult { exit_code: 1, stdout }
  })
}

test "a lot that can't be dealt in is refused, by its line or by its quote's name" with scenarios {
  input = pesos + """
    hold 12,000,000 ARS
    bill 2,000 USD due 2027-01-15 Hosting
    quote bank ARS to USD
      rate 1500 ARS per USD
      settles T+1

    """
  with_tool(() => {
    for (terms, message) in [
      ("lot 100 USD", "line 8: a size is in the currency that's spent, ARS"),
      ("lot 0 ARS", "line 8: a lot has to be more than 0"),
      (
        "min 110,000 ARS\nmax 190,000 ARS\nlot 100,000 ARS",
        "line 5: bank takes no whole number of lots between its min and its max",
      ),
    ] {
      expect run_command("", input: input + terms)
        == CommandResult { exit_code: 2, stderr: "cheapest-way: {message}\n" }
    }
  })
}

test "a search that stops early says so" with scenarios {
  with_tool(() => {
    run = run_command("startup --effort 1")
    expect run.exit_code == 5 and run.stdout.starts_with("The search stopped before")
  })
}

test "a plan that may not be the best comes with its doubt, and no cost for the next dollar" {
  sheet = reader.read(euros + "bill 600 USD due 2027-01-11 Acme")
  :found(sure) = search.cheapest(sheet) else panic("the bill can be covered")
  found = Found { ..sure, certainty: :stopped_early(sure.cost.minus(fraction.ratio(1001, 10))) }
  printed = report.plan_text(sheet, found, next_dollar.cost(sheet, found, Limits {}))
  expect printed.contains("One more dollar by 2027-01-11 has no sure cost")
  expect printed.contains("stopped early, and another plan may cost up to 1.01 USD less.")
}

test "bad input exits with 2" with scenarios {
  with_tool(() => {
    expect run_command("x")
      == CommandResult { exit_code: 2, stderr: "cheapest-way: \"x\": no such file or folder\n" }
    expect run_command("", input: euros + "hold 5 GBP") == CommandResult {
      exit_code: 2,
      stderr: "cheapest-way: line 9: GBP needs a 'currency' line above this one\n",
    }

    expect run_command("startup --effort 0").exit_code == 2
  })
}

test "lost output exits with 3, whatever the answer would have been" with scenarios {
  with_tool(() => {
    cases: List<(Text, Text, Int)> = [
      ("", euros + "bill 600 USD due 2027-01-11 Acme", 0),
      ("", euros + "bill 600 USD due 2027-01-10 Acme", 1),
      ("", euros + way_back + "bill 600 USD due 2027-01-11 Acme", 4),
      ("--effort 1", startup.utf8_lossy(), 5),
    ]
    for (arguments, input, usual_code) in cases {
      expect run_command(arguments, input: input).exit_code == usual_code

      tool = start_command(arguments)
      tool.close_output()
      tool.type_text(input)
      tool.close_input()
      expect tool.wait_for_exit(10s) == 3
      expect tool.stderr().starts_with("cheapest-way: the output is incomplete: ")
    }
  })
}

test "a damaged sheet is refused or planned, without a panic" (position: u16, byte: u8) {
  var input = copy startup
  input[Int(position) % input.size] = byte
  sheet = reader.read(input.utf8_lossy()) catch reader.BadSheet(_) { return }
  _ = report.suspects(sheet, loops.suspects(sheet), far_rates.suspects(sheet))
  if search.cheapest(sheet) is :found(found) { _ = report.plan_text(sheet, found, :unknown) }
}
