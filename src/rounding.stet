// Turns a flow whose routes are settled into steps in whole minor units and whole lots.
import ./fraction { whole }
import ./network { Flow, Network, Relaxation, Window }
import ./plan { Step }
import ./quotes { Amount, Quote, Tier }
import ./sheet { Sheet }
import ./work { Budget }

// Giving deals their margins all at once takes work that grows with the cube of their number. Past
// this many, it's done a deal at a time.
const most_margins_at_once = 200

// Returns the tier whose deal this flow is, apart from fractions of a unit. Returns none if it's a
// blend that pays more than the quote really does for that amount.
pub fn tier_of(quote: Quote, window: Window, flow: Flow) -> Tier? {
  tiers = quote.tiers_within(window.low, window.high)
  tier = try tiers.first_where(
    each => not whole(each.low).exceeds(flow.spend) and not flow.spend.exceeds(whole(each.high))
  )
  if flow.receive.exceeds(quote.unrounded_payout(tier, flow.spend)) { none } else { tier }
}

// Returns what a flow spends, less any part of a lot. Returns none if its quote has no lot.
pub fn whole_lots(sheet: Sheet, flow: Flow) -> Amount? {
  quote = sheet.quotes[flow.quote]
  if quote.lot is none { return none }
  spend = flow.spend.rounded(:floor).to_i128() else panic("a flow spends no more than an amount")
  quote.lots_down(spend)
}

// Returns the flows that spend part of a lot.
pub fn parts_of_lots(sheet: Sheet, flows: [Flow]) -> List<Flow> {
  flows.filter(flow => whole_lots(sheet, flow) is some(lots) and flow.spend.exceeds(whole(lots)))
}

// Rounds parts of lots up or down, so that no quote has brought less by any day than it did, or
// spent much over a lot more. The flows have to be real deals, with each quote's in order of day.
pub fn with_lots_made_up(sheet: Sheet, take flows: List<Flow>) -> List<Flow> {
  var ahead = List.filled(sheet.quotes.size, whole(0))
  for edit flow in flows {
    down = whole_lots(sheet, flow) else continue
    quote = sheet.quotes[flow.quote]
    owed = flow.receive.minus(ahead[flow.quote])
    is_short = flow.spend.exceeds(whole(down)) and owed.exceeds(whole(quote.sure_payout(down)))
    spend = if is_short { down + quote.increment() } else { down }
    (flow.spend, flow.receive) = (whole(spend), whole(quote.sure_payout(spend)))
    ahead[flow.quote] = flow.receive.minus(owed)
  }

  flows
}

// Returns the least spend that brings as much as the flow's does when it's rounded down.
fn round_down(quote: Quote, tier: Tier, flow: Flow) -> Amount {
  spend = flow.spend.rounded(:floor).to_i128() else panic("the flow is within its tier")
  part = quote.tiers_within(tier.low, spend).last() else panic("the flow is within its tier")
  part.high
}

// Returns the least spend that brings all that the flow does, if the tier has one.
fn round_up(quote: Quote, tier: Tier, flow: Flow) -> Amount? {
  spend = try quote.spend_for(tier, try flow.receive.rounded(:ceiling).to_i128())
  if spend <= tier.high { max(spend, tier.low) } else { none }
}

// Each of `flows` has to be a real deal, and come after those that feed it. The steps are in the
// same order. It can miss a rounding that exists, but not if each deal has a unit or two to spare,
// or a lot. If all the lots are whole already, they stay as they are.
pub fn whole_steps(
  network: Network,
  from: Relaxation,
  flows: [Flow],
  edit budget: Budget,
) -> List<Step>? {
  deals = try network.narrow(from, only_these_deals(network.sheet, from, flows), edit budget)
  one_at_a_time(network, deals, flows, edit budget)
    else with_margins(network, deals, flows, edit budget)
}

// This loses little, but the amounts that it fixes first can leave no room for the last.
fn one_at_a_time(
  network: Network,
  deals: Relaxation,
  flows: [Flow],
  edit budget: Budget,
) -> List<Step>? {
  var current = deals

  // A deal that drains its source has to be rounded down, which leaves less for the deals after it.
  for flow in flows {
    (down, up) = candidates(network, current, flow.slot, edit budget) else continue
    if up is none { current = try down }
  }

  // Any other can be rounded up, which asks more of the deals before it.
  for flow in reverse flows {
    (down, up) = candidates(network, current, flow.slot, edit budget) else continue
    is_down_better = down is some(less) and up is some(more) and less.bound().exceeds(more.bound())
    current = try if is_down_better { down } else { up else down }
  }

  flows.map(
    flow => Step(network.sheet, flow.quote, flow.blend.first_day, current.windows[flow.slot].low)
  )
}

// Finds amounts that still cover the bills when all of them are rounded down.
fn with_margins(
  network: Network,
  deals: Relaxation,
  flows: [Flow],
  edit budget: Budget,
) -> List<Step>? {
  changes =
    flows.map(flow => (Int(flow.slot), Window { ..deals.windows[flow.slot], has_margin: true }))
  at_once = if changes.size <= most_margins_at_once { most_margins_at_once } else { 1 }
  var safe = deals
  for batch in changes.chunks(at_once) { safe = try network.narrow(copy safe, batch, edit budget) }
  flows.map(flow => floored(network.sheet, safe, flow_through(safe, flow.slot)))
}

// Returns the step that a real deal becomes when it's rounded down.
pub fn floored(sheet: Sheet, from: Relaxation, flow: Flow) -> Step {
  quote = sheet.quotes[flow.quote]
  tier = tier_of(quote, from.windows[flow.slot], flow) else panic("the flow is a real deal")
  Step(sheet, flow.quote, flow.blend.first_day, round_down(quote, tier, flow))
}

fn flow_through(from: Relaxation, at: Size) -> Flow {
  from.flows().first_where(each => each.slot == at) else panic("the slot has to be used")
}

// Holds each flow to its tier and its day, and closes every other slot.
fn only_these_deals(sheet: Sheet, from: Relaxation, flows: [Flow]) -> List<(Int, Window)> {
  keeps_lots = parts_of_lots(sheet, flows).is_empty()
  var changes = List<(Int, Window)>()
  for at, window in from.windows {
    if flows.first_where(each => each.slot == at) is some(flow) {
      tier = tier_of(sheet.quotes[flow.quote], window, flow) else panic("the flow is a real deal")
      (low, high) = if keeps_lots and whole_lots(sheet, flow) is some(lots) {
        (lots, lots)
      } else {
        (tier.low, tier.high)
      }

      changes.push((at, Window { ..flow.blend, low, high }))
    } else {
      changes.push((at, Window { ..window, high: 0 }))
    }
  }

  changes
}

// Returns the best flows with this slot's amount rounded down, and up. Returns none if its amount
// is already fixed.
fn candidates(
  network: Network,
  from: Relaxation,
  at: Size,
  edit budget: Budget,
) -> (Relaxation?, Relaxation?)? {
  window = from.windows[at]
  if window.low == window.high { return none }
  flow = flow_through(from, at)
  quote = network.sheet.quotes[flow.quote]
  tier = tier_of(quote, window, flow) else panic("the slot has only one tier left")
  down = pinned(network, from, at, round_down(quote, tier, flow), edit budget)
  up = if round_up(quote, tier, flow) is some(spend) {
    pinned(network, from, at, spend, edit budget)
  } else {
    none
  }

  (down, up)
}

fn pinned(
  network: Network,
  from: Relaxation,
  at: Size,
  spend: Amount,
  edit budget: Budget,
) -> Relaxation? {
  network.narrow(from, [(at, Window { ..from.windows[at], low: spend, high: spend })], edit budget)
}
