// Sheets that the tests of several modules start from.
import ./reader
import ./sheet { Sheet }

// 2027-01-08 is a Friday.
pub const euros = """
  today 2027-01-08
  currency EUR decimals 2 worth 1.25 USD per EUR
  hold 1,000 EUR
  quote wire EUR to USD
    rate 1.25 USD per EUR
    spread 4%
    fee 6 USD
    settles T+1

  """

pub const way_back = """
  quote back USD to EUR
    rate 0.85 EUR per USD
    settles T+0

  """

pub const pesos = """
  today 2027-01-08
  currency ARS decimals 2 worth 1450 ARS per USD

  """

pub const pesos_on_monday = pesos.replace("2027-01-08", "2027-01-11")

// More of its terms may follow on the next lines.
pub const bank = "quote bank ARS to USD\nrate 1500 ARS per USD\nsettles T+1"
pub const same_day_bank = bank.replace("T+1", "T+0")

pub const hosting = "bill 1,000 USD due 2027-01-15 Hosting"

// It takes two deals with the bank, which isn't daily.
pub const two_visits = pesos + """
  hold 9,015,000 ARS
  hold 10,000,000 ARS from 2027-02-01
  bill 6,000 USD due 2027-01-15 Hosting
  bill 6,000 USD due 2027-02-15 Chips
  {bank}
    fee 10 USD

  """

pub const one_deal = "Note: a quote is one deal unless it's marked daily.\n"

// The cheap route brings up to 990 dollars. The other has a fee, and brings up to 945 more.
pub fn two_routes(bill: Str) -> Sheet {
  reader.read("""
    today 2027-01-04
    currency EUR decimals 2 worth 1 EUR per USD
    hold 2,000 EUR
    hold 10 USD
    bill {bill} USD due 2027-01-05 Acme
    quote cheap EUR to USD
      rate 1 EUR per USD
      spread 1%
      max 1,000 EUR
      settles T+0
    quote dear EUR to USD
      rate 1 EUR per USD
      spread 3%
      fee 25 USD
      settles T+1
    """)
}

// Each 1,500 ARS bring a dollar, and cost 3.45 cents more than that.
pub fn in_lots(lot: Str, bill: Str, more: Str = "") -> Sheet {
  reader.read("""
    today 2027-01-04
    currency ARS decimals 2 worth 1450 ARS per USD
    hold 12,000,000 ARS
    bill {bill} USD due 2027-01-06 Acme
    quote bank ARS to USD
      rate 1500 ARS per USD
      settles T+0
      lot {lot} ARS
    {more}
    """)
}
