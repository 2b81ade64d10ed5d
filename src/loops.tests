import ./reader

fn names_in_loops(back_rate: Str) -> List<Text> {
  sheet = reader.read("""
    today 2027-01-08
    currency ARS decimals 2 worth 1500 ARS per USD
    currency EUR decimals 2 worth 1 USD per EUR
    bill 1 USD due 2027-01-08 Acme
    quote a ARS to EUR
      rate 1500 ARS per EUR
      spread 50%
      tier 1,000 ARS spread 4%
      fee 9,999 ARS
      settles T+0
    quote b EUR to USD
      rate 1.25 USD per EUR
      settles T+0
    quote c USD to ARS
      rate {back_rate} ARS per USD
      settles T+0
    """)
  suspects(sheet).map(found => found.legs.map(leg => leg.quote.name).join(" "))
}

test "a loop that breaks even is fine, and one that gains a hair at its best tier is suspect" {
  expect names_in_loops("1250").is_empty()
  expect names_in_loops("1250.00000000000000000001") == ["a b c"]
}

type Place = Int where 0 <= it <= 3
type Term = Int where 1 <= it <= 4
data Link { from: Place, to: Place, top: Term, bottom: Term }

// Tries every way of going on from `path`, for up to four links.
fn closes_with_profit(links: [Link], path: [Link]) -> Bool {
  var top = 1, bottom = 1
  for link in path { (top, bottom) = (top * link.top, bottom * link.bottom) }
  if path[0].from == path[path.size - 1].to { return top > bottom }
  path.size < 4
    and links.any(
      next => next.from == path[path.size - 1].to and closes_with_profit(links, path + [next])
    )
}

test "every loop that's reported pays, and none is left without them" (drawn: List<Link>) {
  links = drawn.first_items(12).filter(link => link.from != link.to)
  var sheet = Sheet { today: 0 }
  sheet.currencies.grow_to(4, sheet.currencies[0])
  for at, link in links {
    tiers = [Tier { low: 1, high: 9, rate: fraction.ratio(link.top, link.bottom) }]
    sheet.quotes.push(Quote { name: "{at}", from: link.from, to: link.to, tiers })
  }

  var flagged = Set<Text>()
  for found in suspects(sheet) {
    expect found.growth.exceeds(fraction.whole(1))
    route = found.legs.map(leg => leg.quote)
    for at, quote in route {
      expect quote.to == route[(at + 1) % route.size].from
      expect not flagged.has(quote.name)
      flagged.add(quote.name)
    }
  }

  var rest = List<Link>()
  for at, link in links {
    if not flagged.has("{at}") { rest.push(link) }
  }

  expect not rest.any(link => closes_with_profit(rest, [link]))
}
