// How the command takes dates, comments and amounts, and which it refuses.
import server/scenarios { CommandResult }
import ../main { run }
import ../sample_sheets { bank, euros, hosting, pesos, pesos_on_monday, way_back }

test "a reserve after the last due date is a mistake" with scenarios {
  input = pesos + """
    hold 10,000,000 ARS
    bill 7,000,000 ARS due 2027-01-15 Payroll
    keep 1,000,000 ARS from 2027-01-16
    """
  stderr = "cheapest-way: line 5: this reserve starts after the last due date, 2027-01-15\n"
  expect run(input) == CommandResult { exit_code: 2, stderr }
}

// The lines that are given begin at line 3.
fn with_bank(lines: Str) -> Text { pesos_on_monday + "{lines}\n{bank}" }

const hosting_plan = """
  #  Trade on    Quote             Spend       Receive  Arrives          Cost
  1  2027-01-11  bank   1,500,000.00 ARS  1,000.00 USD  2027-01-12  34.48 USD

  Due         Bill           Amount  Dollars left
  2027-01-15  Hosting  1,000.00 USD      0.00 USD

  Kept: 3,500,000.00 ARS
  Total cost: 34.48 USD
  One more dollar by 2027-01-15 costs 1.0345 USD

  """

fn wrong_year(line: Int, date: Str) -> CommandResult {
  message = "{date} is in an earlier year, and more than 90 days ago: check the year"
  CommandResult { exit_code: 2, stderr: "cheapest-way: line {line}: {message}\n" }
}

test "last year's date on a holding, a holiday or a reserve is a mistake" with scenarios {
  holding = "today 2027-01-11\nhold 5,000 USD from 2026-01-20\n{hosting}"
  holiday = with_bank("""
    holiday 2026-01-18
    hold 5,000,000 ARS from 2027-01-15
    bill 1,000 USD due 2027-01-18 Hosting
    """)
  reserve = with_bank("hold 5,000,000 ARS\nkeep 500 USD from 2026-10-12\n{hosting}")
  expect run(holding) == wrong_year(2, "2026-01-20")
  expect run(holiday) == wrong_year(3, "2026-01-18")
  expect run(reserve) == wrong_year(4, "2026-10-12")
}

test "a date in the last 90 days, or earlier this year, isn't taken for a mistake" with scenarios {
  recent = with_bank("holiday 2026-12-25\nhold 5,000,000 ARS from 2026-10-13\n{hosting}")
  bill = hosting.replace("01-15", "11-15")
  in_november = with_bank("holiday 2027-01-18\nhold 5,000,000 ARS from 2027-01-20\n{bill}")
    .replace("today 2027-01-11", "today 2027-11-10")
  stdout =
    hosting_plan.replace("01-11", "11-10").replace("01-12", "11-11").replace("01-15", "11-15")
  expect run(recent) == CommandResult { stdout: hosting_plan }
  expect run(in_november) == CommandResult { stdout }
}

test "a # in a bill's name is part of it" with scenarios {
  input = with_bank("""
    hold 5,000,000 ARS
    bill 100 USD due 2027-01-13 Invoice #4411
    bill 200 USD due 2027-01-14 Invoice #4412  # by wire, see #7
    bill 300 USD due 2027-01-15 C# course
    bill 400 USD due 2027-01-18 #77
    """)
  stdout = """
    #  Trade on    Quote             Spend       Receive  Arrives          Cost
    1  2027-01-11  bank   1,500,000.00 ARS  1,000.00 USD  2027-01-12  34.48 USD

    Due         Bill               Amount  Dollars left
    2027-01-13  Invoice #4411  100.00 USD    900.00 USD
    2027-01-14  Invoice #4412  200.00 USD    700.00 USD
    2027-01-15  C# course      300.00 USD    400.00 USD
    2027-01-18  #77            400.00 USD      0.00 USD

    Kept: 3,500,000.00 ARS
    Total cost: 34.48 USD
    One more dollar by 2027-01-18 costs 1.0345 USD

    """
  expect run(input) == CommandResult { stdout }
}

test "a # that stands alone, or is anywhere else, starts a comment" with scenarios {
  input = with_bank("""
    hold 5,000,000 ARS#savings
    #bill 9,000 USD due 2027-01-14 Invoice #1
    {hosting} #
    """)
    .replace("1500 ARS per USD", "1500 ARS per USD #desk")
  expect run(input) == CommandResult { stdout: hosting_plan }
}

test "a point in an amount of USDC isn't taken for thousands" with scenarios {
  input = """
    today 2027-01-11
    currency USDC decimals 6 worth 1 USD per USDC
    hold 2 USDC
    bill 1.500 USDC due 2027-01-15 Hosting
    """
  stdout = """
    No conversions are needed.

    Due         Bill            Amount           Left
    2027-01-15  Hosting  1.500000 USDC  0.500000 USDC

    Kept: 0.500000 USDC
    Total cost: 0.00 USD
    One more dollar by 2027-01-15 can't be had

    """
  expect run(input) == CommandResult { stdout }
}

test "holdings and bills may add up to tens of quadrillions" with scenarios {
  most = "10,000,000,000,000,000"
  var input = "today 2027-01-08\ncurrency EUR decimals 2 worth 1 USD per EUR\n"
  for name in ["a", "b"] {
    input.add("hold {most} EUR\nhold {most} EUR\nbill {most} USD due 2027-01-08 Acme\n")
    input.add("quote {name} EUR to USD\nrate 1 USD per EUR\nsettles T+0\n")
  }

  ended = run(input)
  expect ended.exit_code == 0
  expect ended.stdout.contains("Kept: 20,000,000,000,000,000.00 EUR\nTotal cost: 0.00 USD\n")
  expect ended.stdout.ends_with("One more dollar by 2027-01-08 costs 1.0000 USD\n")
}

test "bills may add up to more than the largest amount, but holdings may not" with scenarios {
  most = "10,000,000,000,000,000,000,000,000,000.00"
  input = euros + "hold {most} EUR\nbill 600 USD due 2027-01-11 Acme\n"
  complaint = "at these rates there could be more than the largest amount, {most} USD"
  owing = run(euros + "bill {most} USD due 2027-01-11 Acme\n".repeat(2))
  expect owing.exit_code == 1 and owing.stdout.contains("only about 1,194.00 USD can arrive")
  expect run(input) == CommandResult { exit_code: 2, stderr: "cheapest-way: {complaint}\n" }

  // A loop is still flagged first.
  expect run(input + way_back).exit_code == 4
  expect run(input + way_back, "--trust-quotes").exit_code == 2
}

test "a bill is paid through a coin that has 18 decimals" with scenarios {
  input = pesos + """
    currency DAI decimals 18 worth 1 USD per DAI
    hold 30,000,000 ARS
    bill 12,000 USD due 2027-01-15 Acme
    quote buy ARS to DAI
      rate 1460 ARS per DAI
      settles T+0
    quote sell DAI to USD
      rate 0.999 USD per DAI
      settles T+1
    """
  ended = run(input)
  expect ended.exit_code == 0
  expect ended.stdout.contains("Total cost: 94.85 USD\n")
}

type Places = Int where 0 <= it <= 18
type Zeros = Int where 0 <= it <= 15

test "a sheet of any size gets its plan, or is refused as too large" (
  places: Places,
  price_zeros: Zeros,
  bill_zeros: Zeros,
  is_held: Bool,
) with scenarios {
  // The bill takes all the money, at no cost. That's either held as coins or has to buy them first.
  (price, bill) = ("1" + "0".repeat(price_zeros), "1" + "0".repeat(bill_zeros))
  coins = bill + "0".repeat(price_zeros)
  input = """
    today 2027-01-08
    currency EUR decimals 2 worth 1 EUR per USD
    currency COIN decimals {places} worth {price} COIN per USD
    hold {if is_held { "{coins} COIN" } else { "{bill} EUR" }}
    bill {bill} USD due 2027-01-08 Acme
    quote buy EUR to COIN
      rate {price} COIN per EUR
      settles T+0
    quote sell COIN to USD
      rate {price} COIN per USD
      settles T+0
    """
  ended = run(input)
  if places + price_zeros + bill_zeros <= 30 {
    expect ended.exit_code == 0 and ended.stdout.contains("Kept: nothing\nTotal cost: 0.00 USD\n")
  } else {
    expect ended.exit_code == 2 and ended.stderr.contains("more than the largest amount")
  }
}
