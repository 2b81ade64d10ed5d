// What a profitable loop is, written for the prover. None of this runs, and its arithmetic is on
// whole numbers, so it shares none with the code that finds loops.
import ./loops { Leg }
import ./quotes { Quote }

// The route takes only these quotes, ends in the currency that it began with, and brings back more.
// It may be of any length, and take each quote at any of its tiers.
pub spec fn is_profitable_loop(offered: [Quote], route: [Leg]) -> Bool {
  is_offered(offered, route) and is_closed(route) and brought(route) > staked(route)
}

pub spec fn is_offered(offered: [Quote], route: [Leg]) -> Bool {
  every leg in route { offered.has(leg.quote) and leg.quote.tiers.has(leg.tier) }
}

pub spec fn is_closed(route: [Leg]) -> Bool {
  is_connected(route) and route[route.size - 1].quote.to == route[0].quote.from
}

pub spec fn is_connected(route: [Leg]) -> Bool {
  route.size > 0 and every at in 1..route.size { route[at - 1].quote.to == route[at].quote.from }
}

// Before flat fees, the route turns `staked` units into exactly `brought` units.
pub spec fn staked(route: [Leg]) -> Int {
  claim result > 0

  last = route.last() else return 1
  staked(route[..route.size - 1]) * last.tier.rate.bottom.value()
}

pub spec fn brought(route: [Leg]) -> Int {
  claim result > 0

  last = route.last() else return 1
  brought(route[..route.size - 1]) * last.tier.rate.top.value()
}
