// Why Bellman-Ford's answer is right.
part of loops

// This has the sign of `start * top / bottom - end`.
spec fn surplus(start: Fraction, top: Int, bottom: Int, end: Fraction) -> Int {
  start.top.value() * top * end.bottom.value() - end.top.value() * start.bottom.value() * bottom
}

// Compares what a leg makes of the most of one currency with the most of the next.
spec fn leg_surplus(most: [Fraction], leg: Leg) -> Int {
  require is_within(most, leg)

  rate = leg.tier.rate
  surplus(most[leg.quote.from], rate.top.value(), rate.bottom.value(), most[leg.quote.to])
}

spec fn route_surplus(most: [Fraction], route: [Leg]) -> Int {
  require route.size > 0, is_within(most, route[0]), is_within(most, route[route.size - 1])

  (start, end) = (route[0].quote.from, route[route.size - 1].quote.to)
  surplus(most[start], brought(route), staked(route), most[end])
}

spec fn is_within(most: [Fraction], leg: Leg) -> Bool {
  leg.quote.from < most.size and leg.quote.to < most.size
}

spec fn adds_nothing(most: [Fraction], leg: Leg) -> Bool {
  is_within(most, leg) and leg_surplus(most, leg) <= 0
}

// The surplus of two stretches in a row is a sum of theirs, with positive weights.
proof fn surpluses_add(a: Fraction, top: Int, bottom: Int, b: Fraction, tier: Tier, c: Fraction) {
  require bottom > 0

  spec first = surplus(a, top, bottom, b)
  spec second = surplus(b, tier.rate.top.value(), tier.rate.bottom.value(), c)
  spec both = surplus(a, top * tier.rate.top.value(), bottom * tier.rate.bottom.value(), c)
  claim if first <= 0 and second <= 0 { both <= 0 }

  spec first_weight = tier.rate.top.value() * c.bottom.value()
  spec second_weight = a.bottom.value() * bottom
  prove first_weight > 0 and second_weight > 0 and b.bottom.value() > 0
  prove both * b.bottom.value() == first * first_weight + second * second_weight
}

proof fn route_adds_nothing(most: [Fraction], route: [Leg]) {
  require is_connected(route), every leg in route { adds_nothing(most, leg) }
  claim route_surplus(most, route) <= 0

  if route.size > 1 {
    (rest, last) = (route[..route.size - 1], route[route.size - 1])
    route_adds_nothing(most, rest)
    (start, middle, end) = (most[route[0].quote.from], most[last.quote.from], most[last.quote.to])
    surpluses_add(start, brought(rest), staked(rest), middle, last.tier, end)
  }
}

proof fn lower_rate_brings_less(start: Fraction, low: Fraction, high: Fraction, end: Fraction) {
  require start.top.value() > 0, low.is_at_most(high)
  require surplus(start, high.top.value(), high.bottom.value(), end) <= 0
  claim surplus(start, low.top.value(), low.bottom.value(), end) <= 0

  (had, needed) = (start.top.value() * end.bottom.value(), end.top.value() * start.bottom.value())
  mul_monotonic(low.top.value() * high.bottom.value(), high.top.value() * low.bottom.value(), had)
  mul_monotonic(had * high.top.value(), needed * high.bottom.value(), low.bottom.value())
  prove (had * low.top.value() - needed * low.bottom.value()) * high.bottom.value() <= 0
}

proof fn worse_tier_adds_nothing(most: [Fraction], best: Leg, leg: Leg) {
  require every amount in most { amount.top.value() > 0 }
  require adds_nothing(most, best),
    leg.quote == best.quote,
    leg.tier.rate.is_at_most(best.tier.rate)
  claim adds_nothing(most, leg)

  lower_rate_brings_less(most[leg.quote.from], leg.tier.rate, best.tier.rate, most[leg.quote.to])
}

proof fn surplus_of_loop(start: Fraction, top: Int, bottom: Int) {
  require start.top.value() > 0
  claim (surplus(start, top, bottom, start) > 0) == (top > bottom)

  weight = start.top.value() * start.bottom.value()
  prove weight > 0 and surplus(start, top, bottom, start) == (top - bottom) * weight
}

// Once no quote adds to the most of any currency, no loop can pay.
proof fn nothing_pays(offered: [Quote], legs: [Leg], most: [Fraction], route: [Leg]) {
  require are_best_legs(offered, legs), every leg in legs { adds_nothing(most, leg) }
  require every amount in most { amount.top.value() > 0 }
  claim not is_profitable_loop(offered, route)

  if is_offered(offered, route) and is_closed(route) {
    prove every leg in route { adds_nothing(most, leg) } by {
      if legs.first_where(each => each.quote == leg.quote) is some(best) {
        worse_tier_adds_nothing(most, best, leg)
      }
    }

    route_adds_nothing(most, route)
    surplus_of_loop(most[route[0].quote.from], brought(route), staked(route))
  }
}
