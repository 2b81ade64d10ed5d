// Finds quotes that would turn money into more of the same money.
part proofs/loops

import ./fraction { Fraction }
import ./loop_rules { brought, is_closed, is_connected, is_offered, is_profitable_loop, staked }
import ./quotes { Quote, Tier }
import ./sheet { Sheet }

// A quote, taken at one of its tiers.
pub data Leg { quote: Quote, tier: Tier }

// `legs` are in the order of travel, and `growth` is what one unit becomes on the way round.
pub data Loop { legs: List<Leg>, growth: Fraction }

// Returns profitable loops that share no quote, and without whose quotes no such loop is left. Each
// quote counts at its best tier, and with no flat fee.
pub fn suspects(sheet: Sheet) -> List<Loop> {
  // No profitable loop goes unflagged.
  claim every route: List<Leg> {
    if is_profitable_loop(sheet.quotes, route) {
      any leg in route { is_listed(result, leg.quote) }
    }
  }

  // And no quote is blamed for nothing.
  claim every each in result { is_true_to(sheet.quotes, each) }
  claim every at, each in result {
    every leg in each.legs { not is_listed(result[..at], leg.quote) }
  }

  var left = sheet.quotes, found = List<Loop>()
  while find_loop(left, sheet.currencies.size) is some(legs) {
    invariant every quote in sheet.quotes { left.has(quote) or is_listed(found, quote) }
    invariant every quote in left { sheet.quotes.has(quote) and not is_listed(found, quote) }
    invariant every each in found { is_true_to(sheet.quotes, each) }

    left.retain(quote => not legs.any(leg => leg.quote == quote))
    found.push(Loop { legs, growth: growth(legs) })
  }

  found
}

spec fn is_listed(found: [Loop], quote: Quote) -> Bool {
  any each in found {
    any leg in each.legs { leg.quote == quote }
  }
}

// The loop pays, and by as much as it says.
spec fn is_true_to(offered: [Quote], found: Loop) -> Bool {
  is_profitable_loop(offered, found.legs)
    and (every leg in found.legs { leg.quote.is_best(leg.tier) })
    and is_growth_of(found.legs, found.growth)
}

spec fn is_growth_of(legs: [Leg], product: Fraction) -> Bool {
  product.top.value() == brought(legs) and product.bottom.value() == staked(legs)
}

fn growth(legs: [Leg]) -> Fraction {
  claim is_growth_of(legs, result)

  var product = fraction.whole(1)
  for at, leg in legs {
    invariant is_growth_of(legs[..at], product)

    product = product.times(leg.tier.rate)
  }

  product
}

fn best_legs(offered: [Quote]) -> List<Leg> {
  claim are_best_legs(offered, result)

  offered.filter_map(quote => Leg { quote, tier: try quote.best_tier() })
}

spec fn are_best_legs(offered: [Quote], legs: [Leg]) -> Bool {
  (every leg in legs { offered.has(leg.quote) and leg.quote.is_best(leg.tier) })
    and every quote in offered {
      quote.tiers.size == 0 or any leg in legs { leg.quote == quote }
    }
}

// This is Bellman-Ford, with products in place of sums. Starting from one unit of any currency, it
// tracks the most of each that can be reached. Only a loop can keep that growing for as many rounds
// as there are currencies.
fn find_loop(offered: [Quote], currency_count: Size) -> List<Leg>? {
  require currency_count > 0
  claim if result is none {
    every route: List<Leg> { not is_profitable_loop(offered, route) }
  }

  claim if result is some(route) {
    is_profitable_loop(offered, route) and every leg in route { leg.quote.is_best(leg.tier) }
  }

  legs = best_legs(offered)
  var most = List.filled(currency_count, fraction.whole(1))
  var reached_by = List<Int?>.filled(currency_count, none)
  var last_grown: Int? = none

  // Only the proof keeps track of when each currency last grew.
  spec var grown_at = range_list(0, currency_count).map(_ => 0)
  spec var now = 1
  for round in 0..currency_count {
    invariant every amount in most { amount.top.value() > 0 }
    invariant grown_at.size == most.size and every time in grown_at { time < now }
    invariant leads_back(legs, reached_by) and all_feed(legs, reached_by, most, grown_at)
    invariant round == 0 or last_grown is not none

    last_grown = none
    for at, leg in legs {
      invariant every amount in most { amount.top.value() > 0 }
      invariant if last_grown is none {
        every tried in legs[..at] { adds_nothing(most, tried) }
      }

      reached = most[leg.quote.from].times(leg.tier.rate)
      if reached.exceeds(most[leg.quote.to]) {
        proof growing_keeps_all_fed(legs, reached_by, most, grown_at, now, at, reached)
        spec grown_at = grown_at.with_item_at(leg.quote.to, now)
        spec now += 1
        most[leg.quote.to] = reached
        reached_by[leg.quote.to] = at
        last_grown = leg.quote.to
      }
    }

    if last_grown is none {
      prove every route: List<Leg> { not is_profitable_loop(offered, route) } by {
        nothing_pays(offered, legs, most, route)
      }

      return none
    }
  }

  route = trace_back(legs, reached_by, try last_grown).map(at => legs[at])
  proof fed_loop_pays(most, grown_at, route)
  route
}

// Follows the quotes backward from a currency until one comes up again. Returns the loop, starting
// with the quote that's first in the sheet.
fn trace_back(legs: [Leg], reached_by: [Int?], start: Int) -> List<Int> {
  proved require leads_back(legs, reached_by)
  claim every at in result { 0 <= at < legs.size and reached_by.has(at) }
  claim is_closed(result.map(at => legs[at]))

  var trail = List<Int>(), currency = start
  loop {
    invariant every at in trail { 0 <= at < legs.size and reached_by.has(at) }
    invariant every i in 1..trail.size { legs[trail[i]].quote.to == legs[trail[i - 1]].quote.from }
    invariant if trail.last() is some(at) { legs[at].quote.from == currency }

    at = reached_by[currency] else panic("a currency that keeps growing is fed by a loop")
    if trail.find(at) is some(repeat) {
      circle = trail[repeat..].reversed()
      first = circle.find_min_by(each => each) else panic("a loop has a quote")
      return circle[first..] + circle[..first]
    }

    trail.push(at)
    currency = legs[at].quote.from
  }
}
