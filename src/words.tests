fn unit(code: Str, places: u8) -> Currency { Currency { code, places, worth: fraction.whole(1) } }

test "amounts are whole minor units" {
  expect amount("12,500.5", unit("ARS", 2)) == 1_250_050
  expect amount("12500", unit("CLP", 0)) == 12_500
  expect amount("0.00000001", unit("BTC", 8)) == 1
  expect amount("1,000,000,000,000", unit("DAI", 18)) == quotes.max_amount
}

test "an amount that could be misread is refused" {
  word = each("1.500", "1.500,50", "15,00", "0,500", ",500", "1,5000", "-5", "1e3", "0.001", "")
  expect amount(word, unit("ARS", 2)) fails Mistake { .. }
}

expect amount("1,000,000,000,000.000000000000000001", unit("DAI", 18)) fails Mistake { .. }

test "an amount reads back as it's printed" (units: Amount) {
  pesos = unit("ARS", each(0, 2, 8, 18))
  expect amount(pesos.show(units).trim_suffix(" ARS"), pesos) == units
}

test "a rate is in minor units, whichever way round it's written" {
  (pesos, dollars) = (unit("CLP", 0), unit("USD", 2))
  expect rate(["800", "CLP", "per", "USD"], pesos, dollars) == fraction.ratio(1, 8)
  expect rate(["0.00125", "USD", "per", "CLP"], pesos, dollars) == fraction.ratio(1, 8)
  expect rate(["800", "CLP", "per", "USD"], dollars, pesos) == fraction.whole(8)
  expect rate(["800", "CLP", "per", "EUR"], pesos, dollars) fails Mistake { .. }
  expect rate([each("0", "1,085"), "CLP", "per", "USD"], pesos, dollars) fails Mistake { .. }
}

expect share("0.35%").reduced() == fraction.ratio(7, 2000)

test "a percentage has its sign, and is below 100" {
  expect share(each("0.35", "100%", "-1%", "%")) fails Mistake { .. }
}
