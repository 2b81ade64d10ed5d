// Sheets that the tests of several modules start from.
import ./reader
import ./sheet { Sheet }

// The cheap route brings up to 990 dollars. The other has a fee, and brings up to 945 more.
pub fn two_routes(bill: Str) -> Sheet {
  reader.read("""
    today 2027-01-04
    currency EUR decimals 2 worth 1 EUR per USD
    hold 2,000 EUR
    hold 10 USD
    bill {bill} USD due 2027-01-05 Acme
    quote cheap EUR to USD
      rate 1 EUR per USD
      spread 1%
      max 1,000 EUR
      settles T+0
    quote dear EUR to USD
      rate 1 EUR per USD
      spread 3%
      fee 25 USD
      settles T+1
    """)
}

// Each 1,500 ARS bring a dollar, and cost 3.45 cents more than that.
pub fn in_lots(lot: Str, bill: Str, more: Str = "") -> Sheet {
  reader.read("""
    today 2027-01-04
    currency ARS decimals 2 worth 1450 ARS per USD
    hold 12,000,000 ARS
    bill {bill} USD due 2027-01-06 Acme
    quote bank ARS to USD
      rate 1500 ARS per USD
      settles T+0
      lot {lot} ARS
    {more}
    """)
}
