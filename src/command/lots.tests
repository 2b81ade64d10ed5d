// What the command prints when quotes have lots.
import server/scenarios { CommandResult }
import ../main { run }
import ../sample_sheets { bank, pesos, same_day_bank }

test "a step spends whole lots, and what it brings beyond the bills is kept" with scenarios {
  input = pesos + """
    hold 12,000,000 ARS
    bill 2,050 USD due 2027-01-15 Hosting
    {bank}
      lot 100,000 ARS
    """
  stdout = """
    #  Trade on    Quote             Spend       Receive  Arrives          Cost
    1  2027-01-08  bank   3,100,000.00 ARS  2,066.66 USD  2027-01-11  71.27 USD

    Due         Bill           Amount  Dollars left
    2027-01-15  Hosting  2,050.00 USD     16.66 USD

    Kept: 16.66 USD + 8,900,000.00 ARS
    Total cost: 71.27 USD
    One more dollar by 2027-01-15 costs 1.0000 USD

    """
  expect run(input) == CommandResult { stdout }
}

test "each day's step of a daily quote spends whole lots" with scenarios {
  input = pesos + """
    hold 12,000,000 ARS
    bill 6,650 USD due 2027-01-11 Hosting
    {same_day_bank}
      daily
      max 5,000,000 ARS
      lot 100,000 ARS
    """
  stdout = """
    #  Trade on    Quote             Spend       Receive  Arrives           Cost
    1  2027-01-08  bank   5,000,000.00 ARS  3,333.33 USD  2027-01-08  114.95 USD
    2  2027-01-11  bank   5,000,000.00 ARS  3,333.33 USD  2027-01-11  114.94 USD

    Due         Bill           Amount  Dollars left
    2027-01-11  Hosting  6,650.00 USD     16.66 USD

    Kept: 16.66 USD + 2,000,000.00 ARS
    Total cost: 229.89 USD
    One more dollar by 2027-01-11 costs 1.0000 USD

    """
  expect run(input) == CommandResult { stdout }
}

test "the lots include a flat fee in the currency that's spent" with scenarios {
  input = pesos + """
    currency EUR decimals 2 worth 1.08 USD per EUR
    hold 5,000 USD
    bill 2,000 EUR due 2027-01-14 Design studio
    quote wire USD to EUR
      rate 1.10 USD per EUR
      settles T+2
      fee 20 USD
      lot 100 USD
    """
  stdout = """
    #  Trade on    Quote         Spend       Receive  Arrives          Cost
    1  2027-01-08  wire   2,300.00 USD  2,072.72 EUR  2027-01-12  61.46 USD

    Due         Bill                 Amount       Left
    2027-01-14  Design studio  2,000.00 EUR  72.72 EUR

    Kept: 2,700.00 USD + 72.72 EUR
    Total cost: 61.46 USD
    One more dollar by 2027-01-14 costs 1.0000 USD

    """
  expect run(input) == CommandResult { stdout }
}

test "one more dollar can take a further lot" with scenarios {
  input = pesos + """
    hold 12,000,000 ARS
    bill 2,000 USD due 2027-01-15 Hosting
    {bank}
      lot 150,000 ARS
    """
  stdout = """
    #  Trade on    Quote             Spend       Receive  Arrives          Cost
    1  2027-01-08  bank   3,000,000.00 ARS  2,000.00 USD  2027-01-11  68.97 USD

    Due         Bill           Amount  Dollars left
    2027-01-15  Hosting  2,000.00 USD      0.00 USD

    Kept: 9,000,000.00 ARS
    Total cost: 68.97 USD
    One more dollar by 2027-01-15 costs 4.4483 USD

    """
  expect run(input) == CommandResult { stdout }
}

test "a shortfall counts whole lots" with scenarios {
  input = pesos + """
    hold 3,000,000 ARS
    bill 3,000 USD due 2027-01-15 Hosting
    {bank}
      lot 100,000 ARS
    """
  stdout = """
    The bills can't be covered.
    By 2027-01-15 you owe 3,000.00 USD, and only about 2,000.00 USD can arrive in time: 1,000.00 USD short.
    Note: a quote is one deal unless it's marked daily.

    """
  expect run(input) == CommandResult { exit_code: 1, stdout }
}

test "a lot that can't be dealt in is refused, by its line or by its quote's name" with scenarios {
  input = pesos + """
    hold 12,000,000 ARS
    bill 2,000 USD due 2027-01-15 Hosting
    {bank}

    """
  for (terms, message) in [
    ("lot 100 USD", "line 8: a size is in the currency that's spent, ARS"),
    ("lot 0 ARS", "line 8: a lot has to be more than 0"),
    (
      "min 110,000 ARS\nmax 190,000 ARS\nlot 100,000 ARS",
      "line 5: bank takes no whole number of lots between its min and its max",
    ),
  ] {
    expect run(input + terms) == CommandResult { exit_code: 2, stderr: "cheapest-way: {message}\n" }
  }
}
