// Why Bellman-Ford's answer is right.
part of loops

// This has the sign of `start * top / bottom - end`.
spec fn surplus(start: Fraction, top: Int, bottom: Int, end: Fraction) -> Int {
  start.top.value() * top * end.bottom.value() - end.top.value() * start.bottom.value() * bottom
}

spec fn rate_surplus(start: Fraction, rate: Fraction, end: Fraction) -> Int {
  surplus(start, rate.top.value(), rate.bottom.value(), end)
}

// Compares what a leg makes of the most of one currency with the most of the next.
spec fn leg_surplus(most: [Fraction], leg: Leg) -> Int {
  require is_within(most, leg)

  rate_surplus(most[leg.quote.from], leg.tier.rate, most[leg.quote.to])
}

spec fn route_surplus(most: [Fraction], route: [Leg]) -> Int {
  require route.size > 0, is_within(most, route[0]), is_within(most, route[route.size - 1])

  (start, end) = (route[0].quote.from, route[route.size - 1].quote.to)
  surplus(most[start], brought(route), staked(route), most[end])
}

spec fn is_within(most: [Fraction], leg: Leg) -> Bool {
  leg.quote.from < most.size and leg.quote.to < most.size
}

spec fn adds_nothing(most: [Fraction], leg: Leg) -> Bool {
  is_within(most, leg) and leg_surplus(most, leg) <= 0
}

// The surplus of two stretches in a row is a sum of theirs, with positive weights.
proof fn surpluses_add(a: Fraction, top: Int, bottom: Int, b: Fraction, tier: Tier, c: Fraction) {
  require bottom > 0

  spec first = surplus(a, top, bottom, b)
  spec second = rate_surplus(b, tier.rate, c)
  spec both = surplus(a, top * tier.rate.top.value(), bottom * tier.rate.bottom.value(), c)
  claim if first <= 0 and second <= 0 { both <= 0 }
  claim if first >= 0 and second >= 0 { both >= 0 and (both > 0 or (first == 0 and second == 0)) }

  spec first_weight = tier.rate.top.value() * c.bottom.value()
  spec second_weight = a.bottom.value() * bottom
  prove both * b.bottom.value() == first * first_weight + second * second_weight
}

proof fn route_adds_nothing(most: [Fraction], route: [Leg]) {
  require is_connected(route), every leg in route { adds_nothing(most, leg) }
  claim route_surplus(most, route) <= 0

  if route.size > 1 {
    (rest, last) = (route[..route.size - 1], route[route.size - 1])
    route_adds_nothing(most, rest)
    (start, middle, end) = (most[route[0].quote.from], most[last.quote.from], most[last.quote.to])
    surpluses_add(start, brought(rest), staked(rest), middle, last.tier, end)
  }
}

proof fn lower_rate_brings_less(start: Fraction, low: Fraction, high: Fraction, end: Fraction) {
  require start.top.value() > 0, low.is_at_most(high)
  require rate_surplus(start, high, end) <= 0
  claim rate_surplus(start, low, end) <= 0

  (had, needed) = (start.top.value() * end.bottom.value(), end.top.value() * start.bottom.value())
  mul_monotonic(had * high.top.value(), needed * high.bottom.value(), low.bottom.value())
}

proof fn worse_tier_adds_nothing(most: [Fraction], best: Leg, leg: Leg) {
  require every amount in most { amount.top.value() > 0 }
  require adds_nothing(most, best),
    leg.quote == best.quote,
    leg.tier.rate.is_at_most(best.tier.rate)
  claim adds_nothing(most, leg)

  lower_rate_brings_less(most[leg.quote.from], leg.tier.rate, best.tier.rate, most[leg.quote.to])
}

proof fn surplus_of_loop(start: Fraction, top: Int, bottom: Int) {
  require start.top.value() > 0
  claim (surplus(start, top, bottom, start) > 0) == (top > bottom)
}

// Once no quote adds to the most of any currency, no loop can pay.
proof fn nothing_pays(offered: [Quote], legs: [Leg], most: [Fraction], route: [Leg]) {
  require are_best_legs(offered, legs), every leg in legs { adds_nothing(most, leg) }
  require every amount in most { amount.top.value() > 0 }
  claim not is_profitable_loop(offered, route)

  if is_offered(offered, route) and is_closed(route) {
    prove every leg in route { adds_nothing(most, leg) } by {
      if legs.first_where(each => each.quote == leg.quote) is some(best) {
        worse_tier_adds_nothing(most, best, leg)
      }
    }

    route_adds_nothing(most, route)
    surplus_of_loop(most[route[0].quote.from], brought(route), staked(route))
  }
}

// The leg accounts for the most of the currency that it brings. It brings even more now, unless its
// source last grew before that currency did. `grown_at` has the time at which each last grew.
spec fn feeds(most: [Fraction], grown_at: [Int], leg: Leg) -> Bool {
  is_within(most, leg)
    and grown_at.size == most.size
    and leg_surplus(most, leg) >= 0
    and (leg_surplus(most, leg) > 0 or grown_at[leg.quote.from] < grown_at[leg.quote.to])
}

spec fn all_feed(legs: [Leg], reached_by: [Int?], most: [Fraction], grown_at: [Int]) -> Bool {
  every link in reached_by {
    if link is some(at) { 0 <= at < legs.size and feeds(most, grown_at, legs[at]) }
  }
}

// Each currency was reached by a leg that brings it.
spec fn leads_back(legs: [Leg], reached_by: [Int?]) -> Bool {
  every currency, link in reached_by {
    if link is some(at) { 0 <= at < legs.size and legs[at].quote.to == currency }
  }
}

proof fn more_brings_more(less: Fraction, more: Fraction, tier: Tier, end: Fraction) {
  spec top = tier.rate.top.value()
  spec bottom = tier.rate.bottom.value()

  require not more.is_at_most(less), surplus(less, top, bottom, end) >= 0

  claim surplus(more, top, bottom, end) > 0

  (given, needed) = (top * end.bottom.value(), end.top.value() * bottom)
  prove given > 0
  mul_monotonic(needed * less.bottom.value(), given * less.top.value(), more.bottom.value())
  prove (given * more.top.value() - needed * more.bottom.value()) * less.bottom.value() > 0
}

// When `grower` raises a currency to `reached`, it feeds that one, and the others are still fed.
proof fn still_feeds(
  most: [Fraction],
  grown_at: [Int],
  now: Int,
  grower: Leg,
  reached: Fraction,
  leg: Leg,
) {
  require is_within(most, grower), grown_at.size == most.size, every time in grown_at { time < now }
  require rate_surplus(most[grower.quote.from], grower.tier.rate, reached) == 0
  require not reached.is_at_most(most[grower.quote.to])
  require leg == grower or (leg.quote.to != grower.quote.to and feeds(most, grown_at, leg))
  claim feeds(
    most.with_item_at(grower.quote.to, reached),
    grown_at.with_item_at(grower.quote.to, now),
    leg,
  )

  if leg.quote.from == grower.quote.to {
    end = if leg == grower { reached } else { most[leg.quote.to] }
    more_brings_more(most[leg.quote.from], reached, leg.tier, end)
  }
}

proof fn growing_keeps_all_fed(
  legs: [Leg],
  reached_by: [Int?],
  most: [Fraction],
  grown_at: [Int],
  now: Int,
  at: Size,
  reached: Fraction,
) {
  require at < legs.size

  spec grower = legs[at]
  spec to = grower.quote.to

  require is_within(most, grower), grown_at.size == most.size, reached_by.size == most.size
  require every time in grown_at { time < now }
  require leads_back(legs, reached_by), all_feed(legs, reached_by, most, grown_at)
  require rate_surplus(most[grower.quote.from], grower.tier.rate, reached) == 0
  require not reached.is_at_most(most[to])

  claim all_feed(
    legs,
    reached_by.with_item_at(to, at),
    most.with_item_at(to, reached),
    grown_at.with_item_at(to, now),
  )

  prove every link in reached_by.with_item_at(to, at) {
    if link is some(feeder) {
      feeds(most.with_item_at(to, reached), grown_at.with_item_at(to, now), legs[feeder])
    }
  } by {
    if link is some(other) {
      still_feeds(most, grown_at, now, grower, reached, legs[other])
    }
  }
}

proof fn route_feeds(most: [Fraction], grown_at: [Int], route: [Leg]) {
  require is_connected(route), every leg in route { feeds(most, grown_at, leg) }
  claim route_surplus(most, route) >= 0
  claim route_surplus(most, route) > 0
    or grown_at[route[0].quote.from] < grown_at[route[route.size - 1].quote.to]

  if route.size > 1 {
    (rest, last) = (route[..route.size - 1], route[route.size - 1])
    route_feeds(most, grown_at, rest)
    (start, middle, end) = (most[route[0].quote.from], most[last.quote.from], most[last.quote.to])
    surpluses_add(start, brought(rest), staked(rest), middle, last.tier, end)
  }
}

// The currencies of a loop can't each have grown before the next, so some leg brings more now.
proof fn fed_loop_pays(most: [Fraction], grown_at: [Int], route: [Leg]) {
  require is_closed(route), every leg in route { feeds(most, grown_at, leg) }
  require every amount in most { amount.top.value() > 0 }
  claim brought(route) > staked(route)

  route_feeds(most, grown_at, route)
  surplus_of_loop(most[route[0].quote.from], brought(route), staked(route))
}
