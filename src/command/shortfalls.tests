// What the command prints when the bills can't be covered.
import server/scenarios { CommandResult }
import ../main { run }
import ../sample_sheets { bank, euros, hosting, one_deal, pesos, two_visits }

test "a route that settles on Monday isn't used for Sunday's bill" with scenarios {
  gap = "By 2027-01-10 you owe 600.00 USD, and only about 0.00 USD can arrive in time: 600.00 USD short."
  expect run(euros + "bill 600 USD due 2027-01-10 Acme")
    == CommandResult { exit_code: 1, stdout: "The bills can't be covered.\n{gap}\n{one_deal}" }
}

test "a shortfall says that a quote is one deal" with scenarios {
  stdout = """
    The bills can't be covered.
    By 2027-02-15 you owe 12,000.00 USD, and only about 6,000.00 USD can arrive in time: 6,000.00 USD short.
    {one_deal}
    """
  expect run(two_visits) == CommandResult { exit_code: 1, stdout }
}

test "a shortfall that's sure is printed, however small" with scenarios {
  stdout = """
    The bills can't be covered.
    By 2027-01-15 you owe 1,000.00 USD, and only about 999.99 USD can arrive in time: 0.01 USD short.

    """
  expect run("today 2027-01-11\nhold 999.99 USD\n{hosting}")
    == CommandResult { exit_code: 1, stdout }
}

test "a shortfall says that pesos aren't sold and bought back weeks later" with scenarios {
  input = pesos + """
    hold 12,000,000 ARS
    hold 10,000 USD from 2027-02-01
    bill 6,000 USD due 2027-01-15 Hosting
    bill 7,000,000 ARS due 2027-02-05 Payroll
    {bank}
    quote buy USD to ARS
      rate 1400 ARS per USD
      settles T+0
    """
  stdout = """
    The bills can't be covered.
    By 2027-02-05 you owe 7,000,000.00 ARS, and only about 3,000,000.00 ARS can arrive in time: 4,000,000.00 ARS short.
    Note: a plan never converts out of a currency and back into it.
    Note: a quote is one deal unless it's marked daily.

    """
  expect run(input) == CommandResult { exit_code: 1, stdout }
}

test "a shortfall names the reserve, and comes after that day's dollars" with scenarios {
  input = pesos + """
    hold 10,000,000 ARS
    keep 1,000,000 ARS
    bill 7,000,000 ARS due 2027-01-15 Payroll
    bill 3,000 USD due 2027-01-15 Hosting
    {bank}
      daily
    """
  stdout = """
    The bills can't be covered.
    By 2027-01-15 you owe 7,000,000.00 ARS and must keep 1,000,000.00 ARS, and only about 5,500,000.00 ARS can arrive in time: 2,500,000.00 ARS short.

    """
  expect run(input) == CommandResult { exit_code: 1, stdout }
}

test "a reserve alone can fall short, and a later one isn't named" with scenarios {
  input = pesos + """
    hold 5 ARS
    hold 1 USD
    keep 8 ARS from 2027-01-10
    keep 9 ARS from 2027-01-11
    bill 1 USD due 2027-01-15 Hosting
    """
  stdout = """
    The bills can't be covered.
    By 2027-01-10 you owe 0.00 ARS and must keep 8.00 ARS, and only about 5.00 ARS can arrive in time: 3.00 ARS short.

    """
  expect run(input) == CommandResult { exit_code: 1, stdout }
  sooner = run(input + "\nbill 6 ARS due 2027-01-09 Tax").stdout
  expect sooner.contains("By 2027-01-09 you owe 6.00 ARS, and only about 5.00 ARS can arrive")
}

// It takes both quotes and both fees, but a flow pays only half of the second.
fn two_fees(bill: Str, fee: Str) -> Text {
  """
    today 2027-01-11
    currency EUR decimals 2 worth 1 USD per EUR
    hold 1,000 EUR
    hold 1,000 EUR from 2027-01-12
    bill {bill} due 2027-01-11 Hosting
    bill 1 USD due 2027-01-12 Domain
    quote one EUR to USD
      rate 1 USD per EUR
      fee {fee}
      max 600 EUR
      settles T+0
    quote two EUR to USD
      rate 1 USD per EUR
      fee {fee}
      max 800 EUR
      settles T+0
    """
}

test "a shortfall that the search isn't sure of is the least that's missing" with scenarios {
  input = two_fees("1,005 USD", "10 USD")
  stdout = """
    The bills can't be covered.
    By 2027-01-11 you're at least 20.00 USD short. It may be more, or sooner.
    {one_deal}
    """
  expect run(input, "--effort 1") == CommandResult { exit_code: 1, stdout }
  expect run(input).stdout.contains(": 25.00 USD short.")
}

test "a shortfall gets no sum if the search is sure of less than a dollar" with scenarios {
  stdout = """
    The bills can't be covered.
    By 2027-01-11 you're short of USD. The search couldn't tell by how much, and it may be sooner.
    {one_deal}
    """
  expect run(two_fees("999 USD", "1 USD"), "--effort 1") == CommandResult { exit_code: 1, stdout }
}
