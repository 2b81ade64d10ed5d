// What the command prints when quotes are daily.
import server/scenarios { CommandResult }
import ../main { run }
import ../sample_sheets { pesos, same_day_bank, two_visits }

test "a daily quote is used again when more money has come in" with scenarios {
  stdout = """
    #  Trade on    Quote             Spend       Receive  Arrives           Cost
    1  2027-01-08  bank   9,015,000.00 ARS  6,000.00 USD  2027-01-11  217.24 USD
    2  2027-02-01  bank   9,015,000.00 ARS  6,000.00 USD  2027-02-02  217.24 USD

    Due         Bill           Amount  Dollars left
    2027-01-15  Hosting  6,000.00 USD      0.00 USD
    2027-02-15  Chips    6,000.00 USD      0.00 USD

    Kept: 985,000.00 ARS
    Total cost: 434.48 USD
    One more dollar by 2027-02-15 costs 1.0345 USD

    """
  expect run(two_visits + "daily") == CommandResult { stdout }
}

const daily_limit = pesos + """
  holiday 2027-01-11
  hold 20,000,000 ARS
  quote mep ARS to USD
    daily
    rate 1500 ARS per USD
    settles T+1
    max 3,000,000 ARS

  """

test "a daily quote's max is a limit for each business day" with scenarios {
  stdout = """
    #  Trade on    Quote             Spend       Receive  Arrives          Cost
    1  2027-01-08  mep    3,000,000.00 ARS  2,000.00 USD  2027-01-12  68.97 USD
    2  2027-01-12  mep    3,000,000.00 ARS  2,000.00 USD  2027-01-13  68.96 USD
    3  2027-01-13  mep    3,000,000.00 ARS  2,000.00 USD  2027-01-14  68.97 USD

    Due         Bill           Amount  Dollars left
    2027-01-14  Factory  6,000.00 USD      0.00 USD

    Kept: 11,000,000.00 ARS
    Total cost: 206.90 USD
    One more dollar by 2027-01-14 can't be had

    """
  expect run(daily_limit + "bill 6,000 USD due 2027-01-14 Factory") == CommandResult { stdout }
}

test "a note about a daily quote is printed once" with scenarios {
  input = daily_limit.replace("rate 1500", "rate 1400") + "bill 6,000 USD due 2027-01-14 Factory"
  printed = run(input).stdout
  expect printed.count("  mep  ") == 3 and printed.count("Note: mep pays more") == 1
}

test "a shortfall counts every use of a daily quote" with scenarios {
  stdout = """
    The bills can't be covered.
    By 2027-01-14 you owe 6,500.00 USD, and only about 6,000.00 USD can arrive in time: 500.00 USD short.

    """
  expect run(daily_limit + "bill 6,500 USD due 2027-01-14 Factory")
    == CommandResult { exit_code: 1, stdout }
}

test "a daily quote waits for more money, if that saves a fee" with scenarios {
  input = pesos + """
    hold 4,500,000 ARS
    hold 5,500,000 ARS from 2027-01-12
    bill 6,000 USD due 2027-01-20 Factory
    {same_day_bank}
      fee 10 USD
      daily
    """
  stdout = """
    #  Trade on    Quote             Spend       Receive  Arrives           Cost
    1  2027-01-12  bank   9,015,000.00 ARS  6,000.00 USD  2027-01-12  217.24 USD

    Due         Bill           Amount  Dollars left
    2027-01-20  Factory  6,000.00 USD      0.00 USD

    Kept: 985,000.00 ARS
    Total cost: 217.24 USD
    One more dollar by 2027-01-20 costs 1.0345 USD

    """
  expect run(input) == CommandResult { stdout }
}
