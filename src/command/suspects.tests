// What the command does about profitable loops, and rates that are far from the worths.
import server/scenarios { CommandResult, run_command }
import ../fraction
import ../main { run, with_tool }
import ../sample_sheets { bank, euros, pesos, pesos_on_monday, way_back }
import ./plans { wire_plan }

const no_plan = "\nNo plan was made. Correct or remove these quotes, or pass --trust-quotes.\n"

test "a profitable loop is flagged first, and is never traded" with scenarios {
  input = euros + way_back + "bill 600 USD due 2027-01-11 Acme"
  flag = "Suspect: EUR -[wire]-> USD -[back]-> EUR gains 2.0000% before flat fees.\n\n"
  refusal = "No plan was made. Correct or remove these quotes, or pass --trust-quotes.\n"
  expect run(input) == CommandResult { exit_code: 4, stdout: flag + refusal }
  expect run(input, "--trust-quotes") == CommandResult { stdout: flag + wire_plan }
}

test "a loop through dollars may be trusted, and isn't traded" with scenarios {
  input = pesos_on_monday + """
    hold 10,000,000 ARS
    bill 1,000 USD due 2027-01-15 Hosting
    {bank}
    quote buy USD to ARS
      rate 1530 ARS per USD
      settles T+0
    """
  stdout = """
    Suspect: ARS -[bank]-> USD -[buy]-> ARS gains 2.0000% before flat fees.

    #  Trade on    Quote             Spend       Receive  Arrives          Cost
    1  2027-01-11  bank   1,500,000.00 ARS  1,000.00 USD  2027-01-12  34.48 USD

    Due         Bill           Amount  Dollars left
    2027-01-15  Hosting  1,000.00 USD      0.00 USD

    Kept: 8,500,000.00 ARS
    Total cost: 34.48 USD
    One more dollar by 2027-01-15 costs 1.0345 USD

    """
  expect run(input, "--trust-quotes") == CommandResult { stdout }
}

const mistyped = pesos + """
  hold 10,000,000 ARS
  bill 12,000 USD due 2027-01-15 Hosting
  quote bank ARS to USD
    rate 1.460 ARS per USD
    settles T+0

  """

test "a rate with a point for the thousands isn't planned on" with scenarios {
  flag = "Suspect: bank has a rate far from your worths.\n"
  expect run(mistyped) == CommandResult { exit_code: 4, stdout: flag + no_plan }
}

test "far rates are flagged after loops" with scenarios {
  back = "quote buy USD to ARS\nrate 1460 ARS per USD\nsettles T+0"
  flags = """
    Suspect: ARS -[bank]-> USD -[buy]-> ARS gains 99,900.0000% before flat fees.
    Suspect: bank has a rate far from your worths.

    """
  expect run(mistyped + back) == CommandResult { exit_code: 4, stdout: flags + no_plan }
}

test "far rates are flagged in the sheet's order, and may be trusted" with scenarios {
  input = pesos + """
    hold 10,000,000 ARS
    bill 1,000 USD due 2027-01-15 Hosting
    quote five ARS to USD
      rate 7250 ARS per USD
      settles T+0
    quote over ARS to USD
      rate 7250.01 ARS per USD
      settles T+0
    quote mep ARS to USD
      rate 1500 ARS per USD
      settles T+1
      tier 5,000,000 ARS rate 14900 ARS per USD
    """
  stdout = """
    Suspect: over has a rate far from your worths.
    Suspect: mep has a rate far from your worths.

    #  Trade on    Quote             Spend       Receive  Arrives          Cost
    1  2027-01-08  mep    1,500,000.00 ARS  1,000.00 USD  2027-01-11  34.48 USD

    Due         Bill           Amount  Dollars left
    2027-01-15  Hosting  1,000.00 USD      0.00 USD

    Kept: 8,500,000.00 ARS
    Total cost: 34.48 USD
    One more dollar by 2027-01-15 costs 1.0345 USD

    """
  expect run(input, "--trust-quotes") == CommandResult { stdout }
}

// Each place where a quote can have a rate, including those that no plan could use.
const rate_places: List<Text> = [
  "rate ODD",
  "rate ODD\nspread 90%\nfee 50%",
  "rate ODD\nmin 9 FROM\ntier 5 FROM rate FAIR",
  "rate FAIR\ntier 5 FROM rate ODD spread 90%",
  "rate FAIR\ntier 5 FROM rate ODD\ntier 7 FROM rate FAIR\nmax 3 FROM",
]

// A rate that's so many millionths of what the worths below imply.
fn rate_off_by(millionths: Int, top: Str, bottom: Str) -> Text {
  worths = Map.of_pairs([("USD", 1250), ("ARS", 1), ("COIN", 50_000)])
  rate = fraction.ratio(worths[bottom] * millionths, worths[top] * 1_000_000)
  "{rate.fixed(12).replace(",", "")} {top} per {bottom}"
}

fn sheet_with_rate(millionths: Int, from: Str, to: Str, is_inverse: Bool, terms: Str) -> Text {
  (top, bottom) = if is_inverse { (from, to) } else { (to, from) }
  (odd, fair) = (rate_off_by(millionths, top, bottom), rate_off_by(1_000_000, top, bottom))
  """
    today 2027-01-08
    currency ARS decimals 2 worth 1250 ARS per USD
    currency COIN decimals 18 worth 40 USD per COIN
    hold 1 USD
    bill 1 USD due 2027-01-08 Acme
    quote q {from} to {to}
    settles T+0
    {terms.replace("ODD", odd).replace("FAIR", fair).replace("FROM", from)}
    """
}

test "a rate is flagged just if it's over five times off, wherever it's written" with scenarios {
  (terms, is_inverse) = (each(rate_places), each(false, true))
  flag = "Suspect: q has a rate far from your worths.\n"
  with_tool(() => {
    for (from, to) in [("ARS", "USD"), ("USD", "COIN"), ("COIN", "ARS")] {
      for millionths in [1000, 199_999, 200_000, 1_000_000, 5_000_000, 5_000_001, 1_000_000_000] {
        run = run_command("", input: sheet_with_rate(millionths, from, to, is_inverse, terms))
        if 200_000 <= millionths <= 5_000_000 {
          expect run.exit_code == 0 and run.stdout.starts_with("No conversions are needed.")
        } else {
          expect run == CommandResult { exit_code: 4, stdout: flag + no_plan }
        }
      }
    }
  })
}
