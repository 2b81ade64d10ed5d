import ./reader
import ./sample_sheets { euros, one_deal, pesos, two_visits }
import ./search
import ./shortfall { Missing }
import ./work { Limits }

const unsure = Shortfall { day: 20_896, currency: 0, owed: 5000_00, missing: :at_least(4200_00) }

test "an unsure shortfall says that a quote is one deal, unless every quote is daily" {
  headline = """
    The bills can't be covered.
    By 2027-03-19 you're at least 4,200.00 USD short. It may be more, or sooner.

    """
  other = "quote other ARS to USD\nrate 1500 ARS per USD\nsettles T+0"
  expect not_covered(reader.read(two_visits), unsure) == headline + one_deal
  expect not_covered(reader.read(two_visits + "daily"), unsure) == headline
  expect not_covered(reader.read("{two_visits}daily\n{other}"), unsure) == headline + one_deal
  expect not_covered(reader.read(pesos + "bill 1 USD due 2027-01-15 A"), unsure) == headline
}

test "a sum that's unsure and under a dollar isn't printed" {
  sheet = reader.read(two_visits)
  missing = Missing.unsure(sheet.currencies[1], 1)
  gap = Shortfall { ..unsure, day: unsure.day + 21, currency: 1, missing }
  expect not_covered(sheet, gap) == """
    The bills can't be covered.
    By 2027-04-09 you're short of ARS. The search couldn't tell by how much, and it may be sooner.
    {one_deal}
    """
}

type UnitsPerDollar = Int where 1 <= it <= 5000

test "whatever the currency, a sum is printed just if it's sure or worth a dollar" (
  per_dollar: UnitsPerDollar,
  drawn: u32,
  is_sure: Bool,
) {
  places = each(0, 2, 6)
  sheet = reader.read("""
    today 2027-01-08
    currency AAA decimals {places} worth {per_dollar} AAA per USD
    bill 1 AAA due 2027-01-15 Acme
    """)
  a_dollar = per_dollar * 10.pow(places)
  for missing in [1, a_dollar - 1, a_dollar, Int(drawn)].filter(units => units > 0) {
    told = if is_sure {
      Missing.about(missing)
    } else {
      Missing.unsure(sheet.currencies[1], missing)
    }

    gap = Shortfall { day: sheet.today, currency: 1, owed: missing, missing: told }
    printed = not_covered(sheet, gap)
    has_sum = is_sure or missing >= a_dollar
    expect printed.contains("{sheet.currencies[1].show(missing)} short") == has_sum
    expect printed.contains("By 2027-01-08 you're short of AAA. The search") == not has_sum
  }
}

test "a shortfall notes round trips just if another currency is needed and the quotes offer one" {
  cases: List<(Text, List<Text>, Bool)> = [
    ("ARS", ["ARS to USD", "USD to EUR", "EUR to ARS"], true),
    ("EUR", ["ARS to USD", "USD to ARS"], true),
    ("EUR", ["ARS to USD", "ARS to EUR", "EUR to ARS"], true),
    ("ARS", ["ARS to USD", "USD to EUR", "ARS to EUR"], false),
    ("USD", ["ARS to USD", "USD to ARS", "ARS to EUR", "EUR to ARS"], false),
  ]
  for (bill, pairs, is_noted) in cases {
    var text = pesos + "currency EUR decimals 2 worth 1 USD per EUR\nbill 1 {bill} due 2027-01-15 A"
    for at, pair in pairs {
      text.add("\nquote q{at} {pair}\nrate 1 {pair.replace("to", "per")}\nsettles T+0")
    }

    expect not_covered(reader.read(text), unsure).contains("and back into it") == is_noted
  }
}

test "a plan that may not be the best comes with its doubt, and no cost for the next dollar" {
  sheet = reader.read(euros + "bill 600 USD due 2027-01-11 Acme")
  :found(sure) = search.cheapest(sheet) else panic("the bill can be covered")
  found = Found { ..sure, certainty: :stopped_early(sure.cost.minus(fraction.ratio(1001, 10))) }
  printed = plan_text(sheet, found, next_dollar.cost(sheet, found, Limits {}))
  expect printed.contains("One more dollar by 2027-01-11 has no sure cost")
  expect printed.contains("stopped early, and another plan may cost up to 1.01 USD less.")
}
