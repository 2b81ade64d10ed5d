import ./reader

// The fast route costs a fifth of what it's given, and the slow one a flat 10 dollars.
fn example(due: Str) -> Network {
  sheet = reader.read("""
    today 2027-01-04
    currency EUR decimals 0 worth 1 EUR per USD
    hold 1,000 EUR
    bill 495 USD due {due} Acme
    quote fast EUR to USD
      rate 1 EUR per USD
      spread 20%
      max 700 EUR
      settles T+0
    quote slow EUR to USD
      rate 1 EUR per USD
      fee 10 USD
      settles T+2
    """)
  Network(sheet, reach.slots(sheet))
}

fn summary(relaxation: Relaxation?) -> Text {
  found = relaxation else return "no flow"
  flows = found.flows()
    .map(flow => "{flow.quote}: {flow.spend.fixed(2)} from {flow.blend.low}..{flow.blend.high}")
  "{flows.join(", ")} gains {found.bound().fixed(0)}"
}

test "a route that settles too late has no link" {
  expect summary(example("2027-01-05").relax()) == "0: 618.75 from 1..700 gains -12,375"
}

test "a flow pays only a share of a flat fee, until its quote has to be used" {
  network = example("2027-01-06")
  var budget = Budget.unlimited()
  root = network.relax() else panic("there's a flow")
  expect summary(root) == "1: 500.00 from 0..1000 gains -500"

  used = (1, Window { ..root.windows[1], low: 1 })
  expect summary(network.narrow(root, [used], edit budget))
    == "1: 505.00 from 11..1000 gains -1,000"

  unused = (1, Window { ..root.windows[1], high: 0 })
  small = (0, Window { ..root.windows[0], high: 618 })
  expect summary(network.narrow(root, [unused, small], edit budget)) == "no flow"
}
