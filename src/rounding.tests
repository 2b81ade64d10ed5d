import ./reach
import ./reader

// The cheap way to dollars is from AAA through BBB, and the dear way is from CCC.
fn rounded(holdings: Str) -> List<(Int, Int)>? {
  sheet = reader.read("""
    today 2027-01-04
    currency AAA decimals 0 worth 1 USD per AAA
    currency BBB decimals 0 worth 3 USD per BBB
    currency CCC decimals 0 worth 1 USD per CCC
    {holdings}
    bill 100 USD due 2027-01-04 Acme
    quote first AAA to BBB
      rate 3.1 AAA per BBB
      settles T+0
    quote second BBB to USD
      rate 2.93 USD per BBB
      settles T+0
    quote dear CCC to USD
      rate 0.7 USD per CCC
      settles T+0
    """)
  network = Network(sheet, reach.slots(sheet))
  root = network.relax() else panic("there's a flow")
  var budget = Budget.unlimited()
  steps = try whole_steps(network, root, root.flows(), edit budget)
  steps.map(step => (Int(step.spend), Int(step.receive)))
}

test "a chain with money to spare is rounded up from the bill backward" {
  expect rounded("hold 1,000 AAA") == [(109, 35), (35, 102_55)]
}

test "a chain that drains its source is rounded down, and another route makes up the rest" {
  expect rounded("hold 51 AAA\nhold 1,000 CCC") == [(50, 16), (16, 46_88), (76, 53_20)]
}

test "a flow that only just covers the bill may have no whole version" {
  // 106 AAA buy 34.19 BBB, and the bill takes 34.13. The later BBB only loosen the quote's ceiling.
  later = "hold 50 BBB from 2027-01-05\nbill 0 USD due 2027-01-05 Later"
  expect rounded("hold 106 AAA\n{later}") is none
}

test "lots are rounded up only when a quote would otherwise fall behind" {
  sheet = reader.read("""
    today 2027-01-04
    currency EUR decimals 0 worth 1 USD per EUR
    bill 1 USD due 2027-01-08 Acme
    quote bank EUR to USD
      rate 1 USD per EUR
      settles T+0
      daily
      lot 10 EUR
    """)
  blend = Window { low: 10, high: 50, first_day: sheet.today, last_day: sheet.today }
  flows = [13, 24, 30, 15, 18].map(euros => Flow {
    slot: 0,
    quote: 0,
    spend: whole(euros),
    receive: whole(100 * euros),
    blend,
  })

  expect with_lots_made_up(sheet, flows).map(flow => flow.spend.fixed(0)).join(" ")
    == "20 20 30 20 10"
}
