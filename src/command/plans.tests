// What the command prints for bills in dollars, and quotes that are one deal each.
import server/scenarios { CommandResult, run_command, write_file }
import ../main { run, with_tool }
import ../sample_sheets { bank, euros, pesos_on_monday }

pub const wire_plan = """
  #  Trade on    Quote       Spend     Receive  Arrives          Cost
  1  2027-01-08  wire   505.00 EUR  600.00 USD  2027-01-11  31.25 USD

  Due         Bill      Amount  Dollars left
  2027-01-11  Acme  600.00 USD      0.00 USD

  Kept: 495.00 EUR
  Total cost: 31.25 USD
  One more dollar by 2027-01-11 costs 1.0417 USD

  """

test "prints the conversions, the bills and the cost" with scenarios {
  expect run(euros + "bill 600 USD due 2027-01-11 Acme") == CommandResult { stdout: wire_plan }
}

const readme: [u8] = embed "../../README.md"
const first_sheet: [u8] = embed "../../examples/week.txt"

fn as_code_block(text: Str) -> Text {
  text.lines().map(line => if line.is_empty() { "\n" } else { "    {line}\n" }).join("")
}

test "README.md shows its first sheet, and the plan that's printed for it" with scenarios {
  ended = run(first_sheet.utf8_lossy())
  expect ended.exit_code == 0 and readme.contains("\n\n{as_code_block(ended.stdout)}\n")
  expect readme.contains("\n\n{as_code_block(first_sheet.utf8_lossy())}\n")
}

test "dollars in hand are used first" with scenarios {
  ended = run(euros + "hold 600 USD\nbill 600 USD due 2027-01-11 Acme")
  expect ended.stdout.starts_with("No conversions are needed.\n")
  expect ended.stdout.contains("Kept: 1,000.00 EUR\nTotal cost: 0.00 USD\n")
}

test "a holiday delays a route, and a slower one pays the later bill, on a sheet in a file"
    with scenarios {
  week = pesos_on_monday + """
    hold 10,000,000 ARS
    holiday 2027-01-13
    bill 1,000 USD due 2027-01-13 Hosting
    bill 2,000 USD due 2027-01-14 Chips
    {bank}
    quote mep ARS to USD
      rate 1460 ARS per USD
      settles T+2
    """
  stdout = """
    #  Trade on    Quote             Spend       Receive  Arrives          Cost
    1  2027-01-11  bank   1,500,000.00 ARS  1,000.00 USD  2027-01-12  34.48 USD
    2  2027-01-11  mep    2,920,000.00 ARS  2,000.00 USD  2027-01-14  13.80 USD

    Due         Bill           Amount  Dollars left
    2027-01-13  Hosting  1,000.00 USD      0.00 USD
    2027-01-14  Chips    2,000.00 USD      0.00 USD

    Kept: 5,580,000.00 ARS
    Total cost: 48.28 USD
    One more dollar by 2027-01-14 costs 1.0069 USD

    """
  with_tool(() => {
    write_file("week.txt", week)
    expect run_command("week.txt") == CommandResult { stdout }
  })
}

test "a step is raised to a better tier, and what it brings beyond the bill is kept"
    with scenarios {
  input = pesos_on_monday + """
    hold 10,000,000 ARS
    bill 1,900 USD due 2027-01-15 Hosting
    {bank}
      tier 2,920,000 ARS rate 1460 ARS per USD
    """
  stdout = """
    #  Trade on    Quote             Spend       Receive  Arrives          Cost
    1  2027-01-11  bank   2,920,000.00 ARS  2,000.00 USD  2027-01-12  13.79 USD

    Due         Bill           Amount  Dollars left
    2027-01-15  Hosting  1,900.00 USD    100.00 USD

    Kept: 100.00 USD + 7,080,000.00 ARS
    Total cost: 13.79 USD
    One more dollar by 2027-01-15 costs 1.0000 USD

    """
  expect run(input) == CommandResult { stdout }
}

test "a spread, a percentage fee and flat fees in both currencies all come off" with scenarios {
  input = pesos_on_monday + """
    hold 10,000,000 ARS
    bill 970.10 USD due 2027-01-15 Hosting
    {bank}
      spread 2%
      fee 0.5%
      fee 10,000 ARS
      fee 5 USD
    """
  stdout = """
    #  Trade on    Quote             Spend     Receive  Arrives          Cost
    1  2027-01-11  bank   1,510,000.00 ARS  970.10 USD  2027-01-12  71.28 USD

    Due         Bill         Amount  Dollars left
    2027-01-15  Hosting  970.10 USD      0.00 USD

    Kept: 8,490,000.00 ARS
    Total cost: 71.28 USD
    One more dollar by 2027-01-15 costs 1.0609 USD

    """
  expect run(input) == CommandResult { stdout }
}

test "a step is raised to its quote's min, and the cheaper quote brings only the rest"
    with scenarios {
  input = pesos_on_monday + """
    hold 10,000,000 ARS
    bill 1,200 USD due 2027-01-15 Hosting
    {bank}
      min 750,000 ARS
    quote mep ARS to USD
      rate 1460 ARS per USD
      settles T+2
      max 1,460,000 ARS
    """
  stdout = """
    #  Trade on    Quote             Spend     Receive  Arrives          Cost
    1  2027-01-11  bank     750,000.00 ARS  500.00 USD  2027-01-12  17.24 USD
    2  2027-01-11  mep    1,022,000.00 ARS  700.00 USD  2027-01-13   4.83 USD

    Due         Bill           Amount  Dollars left
    2027-01-15  Hosting  1,200.00 USD      0.00 USD

    Kept: 8,228,000.00 ARS
    Total cost: 22.07 USD
    One more dollar by 2027-01-15 costs 1.0069 USD

    """
  expect run(input) == CommandResult { stdout }
}

test "a quote that beats the worths is pointed out" with scenarios {
  input = euros.replace("worth 1.25", "worth 1.10") + "bill 600 USD due 2027-01-11 Acme"
  printed = run(input).stdout
  expect printed.contains("Kept: 594.00 USD\nTotal cost: -94.00 USD\n")
  expect printed.contains("Note: wire pays more than your worths say")
}
