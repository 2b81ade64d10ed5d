// What the command prints for bills and reserves in any currency.
import server/scenarios { CommandResult }
import ../main { run }
import ../sample_sheets { bank, pesos, same_day_bank }

test "the pesos that payroll needs aren't sold" with scenarios {
  input = pesos + """
    currency EUR decimals 2 worth 1.08 USD per EUR
    hold 10,000,000 ARS
    hold 5,000 EUR from 2027-01-11
    bill 7,000,000 ARS due 2027-01-29 Payroll
    bill 6,000 USD due 2027-01-15 Hosting
    {bank}
    quote euro EUR to USD
      rate 1 USD per EUR
      settles T+2
    """
  stdout = """
    #  Trade on    Quote             Spend       Receive  Arrives           Cost
    1  2027-01-08  bank   3,000,000.00 ARS  2,000.00 USD  2027-01-11   68.97 USD
    2  2027-01-11  euro       4,000.00 EUR  4,000.00 USD  2027-01-13  320.00 USD

    Due         Bill               Amount      Left
    2027-01-15  Hosting      6,000.00 USD  0.00 USD
    2027-01-29  Payroll  7,000,000.00 ARS  0.00 ARS

    Kept: 1,000.00 EUR
    Total cost: 388.97 USD
    One more dollar by 2027-01-29 costs 1.0800 USD

    """
  expect run(input) == CommandResult { stdout }
}

test "pesos may be sold if more arrive in time for their bills" with scenarios {
  input = pesos + """
    hold 9,000,000 ARS
    hold 8,000,000 ARS from 2027-01-15
    bill 6,000 USD due 2027-01-12 Hosting
    bill 7,000,000 ARS due 2027-01-15 Payroll
    bill 500,000 ARS due 2027-01-15 Tax
    {same_day_bank}
      daily
    """
  stdout = """
    #  Trade on    Quote             Spend       Receive  Arrives           Cost
    1  2027-01-08  bank   9,000,000.00 ARS  6,000.00 USD  2027-01-08  206.90 USD

    Due         Bill               Amount              Left
    2027-01-12  Hosting      6,000.00 USD          0.00 USD
    2027-01-15  Payroll  7,000,000.00 ARS  1,000,000.00 ARS
    2027-01-15  Tax        500,000.00 ARS    500,000.00 ARS

    Kept: 500,000.00 ARS
    Total cost: 206.90 USD
    One more dollar by 2027-01-15 costs 1.0345 USD

    """
  expect run(input) == CommandResult { stdout }
}

test "dollars are sold to pay a bill in euros" with scenarios {
  input = pesos + """
    currency EUR decimals 2 worth 1.08 USD per EUR
    hold 20,000,000 ARS
    bill 2,000 EUR due 2027-01-14 Design studio
    {bank}
    quote wire USD to EUR
      rate 1.10 USD per EUR
      settles T+2
      fee 20 USD
    """
  stdout = """
    #  Trade on    Quote             Spend       Receive  Arrives          Cost
    1  2027-01-08  bank   3,330,000.00 ARS  2,220.00 USD  2027-01-11  76.55 USD
    2  2027-01-11  wire       2,220.00 USD  2,000.00 EUR  2027-01-13  60.00 USD

    Due         Bill                 Amount      Left
    2027-01-14  Design studio  2,000.00 EUR  0.00 EUR

    Kept: 16,670,000.00 ARS
    Total cost: 136.55 USD
    One more dollar by 2027-01-14 costs 1.0345 USD

    """
  expect run(input) == CommandResult { stdout }
}

test "a good quote leaves the reserves, which add up" with scenarios {
  input = pesos + """
    hold 60,000,000 ARS
    keep 40,000,000 ARS
    keep 5,600,000 ARS from 2027-01-15
    bill 5,000 USD due 2027-01-15 Hosting
    quote bank ARS to USD
      rate 1440 ARS per USD
      settles T+1
    """
  stdout = """
    #  Trade on    Quote              Spend        Receive  Arrives           Cost
    1  2027-01-08  bank   14,400,000.00 ARS  10,000.00 USD  2027-01-11  -68.97 USD

    Due         Bill           Amount  Dollars left
    2027-01-15  Hosting  5,000.00 USD  5,000.00 USD

    Kept: 5,000.00 USD + 45,600,000.00 ARS
    Total cost: -68.97 USD
    One more dollar by 2027-01-15 costs 1.0000 USD
    Note: bank pays more than your worths say, so the plan may use it for more than the bills need.

    """
  expect run(input) == CommandResult { stdout }
}

test "a reserve in dollars is filled, and doesn't let dollars be sold" with scenarios {
  input = pesos + """
    currency EUR decimals 2 worth 1.08 USD per EUR
    hold 2,000 EUR
    hold 10,000 USD from 2027-01-19
    keep 1,000 USD from 2027-01-12
    bill 6,000 USD due 2027-01-20 Factory
    quote euro EUR to USD
      rate 1 USD per EUR
      settles T+2
    quote buy USD to ARS
      rate 1480 ARS per USD
      settles T+0
    """
  stdout = """
    #  Trade on    Quote         Spend       Receive  Arrives          Cost
    1  2027-01-08  euro   1,000.00 EUR  1,000.00 USD  2027-01-12  80.00 USD

    Due         Bill           Amount  Dollars left
    2027-01-20  Factory  6,000.00 USD  5,000.00 USD

    Kept: 5,000.00 USD + 1,000.00 EUR
    Total cost: 80.00 USD
    One more dollar by 2027-01-20 costs 1.0000 USD

    """
  expect run(input) == CommandResult { stdout }
}
