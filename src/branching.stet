// Chooses how to split a flow that does something that no plan could. Between them, the branches of
// a split keep every plan, but not that flow. Routes are settled first, then lots, and then minor
// units.
import graph
import ./fraction { Fraction, largest, whole }
import ./network { Count, Flow, Network, Relaxation, Window, quotes_of }
import ./quotes { Amount }
import ./rounding
import ./sheet { Sheet, dollar }
import ./work { Budget }

// One way to narrow some slots' windows, or a count.
pub type Branch = windows(List<(Int, Window)>) | count(Int, Count)

// The windows that a slot gets in each branch.
data Split { slot: Int, windows: List<Window> }

// Once its routes are settled, a flow is made of real deals, apart from their fractions. Each deal
// follows those that feed it.
pub type Routes = unsettled(List<Branch>) | settled(List<Flow>)

// Returns the best flow in each branch that has one. Once the budget is spent, some may be missed.
pub fn follow(
  network: Network,
  current: Relaxation,
  branches: [Branch],
  edit budget: Budget,
) -> List<Relaxation> {
  branches.filter_map(branch => match branch {
    :windows(changes) => network.narrow(current, changes, edit budget)
    :count(at, count) => network.narrow_count(current, at, count, edit budget)
  })
}

// Splits a round trip, a count that isn't whole, or a blend of tiers or of days.
pub fn on_routes(network: Network, current: Relaxation) -> Routes {
  sheet = network.sheet
  flows = current.flows()

  // A round trip goes first, since it's ruled out whatever its tiers and days turn out to be.
  order = match in_feeding_order(sheet, flows) {
    :cycle(quotes) => return :unsettled(closing_each(network, current, quotes))
    :sorted(quotes) => quotes
  }

  blends = flows.filter(flow => is_blend(network, current, flow))
  if on_counts(network, current, blends) is some(branches) { return :unsettled(branches) }

  // Sales of dollars go first. Left till last, one can turn out to be needed on several days, or to
  // have a min that the other deals have left no dollars for.
  split = split_days(current, sales_of_dollars(sheet, flows))
    else split_tiers(sheet, current, sales_of_dollars(sheet, blends))
    else split_tiers(sheet, current, blends)
    else split_days(current, flows)
    else return :settled(order.flat_map(at => flows.filter(flow => flow.quote == at)))
  :unsettled(split.branches(network, current))
}

// Splits just a round trip or a blend of days. Returns none if the flow has neither.
pub fn on_trips_and_days(network: Network, current: Relaxation) -> List<Branch>? {
  flows = current.flows()
  if in_feeding_order(network.sheet, flows) is :cycle(quotes) {
    return closing_each(network, current, quotes)
  }

  split = try split_days(current, flows)
  split.windows.map(window => Branch.windows([(split.slot, window)]))
}

// Splits the deal that spends part of the most valuable lot. Returns none if every lot is whole.
pub fn on_lots(network: Network, current: Relaxation, deals: [Flow]) -> List<Branch>? {
  sheet = network.sheet
  deal = try largest(rounding.parts_of_lots(sheet, deals), each => worth_of_lot(sheet, each.quote))
  lots = try rounding.whole_lots(sheet, deal)
  split_after(current, deal, lots).branches(network, current)
}

// Splits the deal that loses most when it's rounded down. Returns none if none loses anything.
pub fn on_units(network: Network, current: Relaxation, deals: [Flow]) -> List<Branch>? {
  var losses = List<(Int, Amount, Fraction)>()
  for deal in deals {
    step = rounding.floored(network.sheet, current, deal)
    lost = deal.receive.minus(whole(step.receive))
    if lost.sign() > 0 {
      losses.push((deal.slot, step.spend, worth_of(network.sheet, deal, lost)))
    }
  }

  (slot, spend, _) = try largest(losses, ((_, _, loss)) => loss)
  window = current.windows[slot]
  var windows: List<Window> = [
    Window { ..window, low: spend, high: spend },
    Window { ..window, high: spend - 1 },
  ]
  if spend < window.high { windows.push(Window { ..window, low: spend + 1 }) }
  Split { slot, windows }.branches(network, current)
}

fn Split.branches(self, network: Network, current: Relaxation) -> List<Branch> {
  @windows.map(window => Branch.windows(network.largest_first(current, @slot, window)))
}

// Sorts the quotes so that each follows those that feed it, or finds some that make a round trip.
fn in_feeding_order(sheet: Sheet, flows: [Flow]) -> graph.SortResult<Int> {
  used = quotes_of(flows)
  edges = used.flat_map(later => {
    feeders = used.filter(earlier => sheet.quotes[earlier].to == sheet.quotes[later].from)
    feeders.map(earlier => (later, earlier))
  })

  graph.dependency_order(used, edges)
}

// Returns a branch for each quote, in which it isn't used.
fn closing_each(network: Network, current: Relaxation, quotes: [Int]) -> List<Branch> {
  quotes.map(quote => {
    var changes = List<(Int, Window)>()
    for at, slot in network.slots {
      if slot.quote == quote {
        changes.push((at, Window { ..current.windows[at], high: 0 }))
      }
    }

    Branch.windows(changes)
  })
}

fn sales_of_dollars(sheet: Sheet, flows: [Flow]) -> List<Flow> {
  flows.filter(flow => sheet.quotes[flow.quote].from == dollar)
}

// A flow that leaves part of its slot unused may pay no more than a real deal, but counts as less.
fn is_blend(network: Network, current: Relaxation, flow: Flow) -> Bool {
  rounding.tier_of(network.sheet.quotes[flow.quote], current.windows[flow.slot], flow) is none
    or (flow.blend.low == 0 and network.counted.has(:deals(flow.quote)))
}

// Splits a count that isn't whole. Otherwise a part of a deal, which pays only a part of its fee,
// would just move to another day at each branch. So would a part of a lot, or to a quote that ties.
fn on_counts(network: Network, current: Relaxation, blends: [Flow]) -> List<Branch>? {
  counted = network.counted
  blended = quotes_of(blends)
  var positions = blended.filter_map(quote => counted.find(:deals(quote)))

  // The tier of a quote that's used once goes first, since it changes far more than a lot does.
  if positions.size == blended.size {
    positions += List.filled_by(counted.size, at => at).filter(at => counted[at] is :lots(_, _))
  }

  for at in positions {
    made = network.count_in(current, at)
    fewer = made.rounded(:floor).to_i128() else panic("a count is between its ends")
    if made.exceeds(whole(fewer)) {
      count = current.counts[at]
      return [
        :count(at, Count { ..count, most: fewer }),
        :count(at, Count { ..count, least: fewer + 1 }),
      ]
    }
  }

  none
}

// Splits the most valuable flow that blends tiers.
fn split_tiers(sheet: Sheet, current: Relaxation, blends: [Flow]) -> Split? {
  flow = try largest(blends, each => worth_of(sheet, each, each.receive))
  tiers = sheet.quotes[flow.quote].tiers
  end = tiers.first_where(tier => tier.low <= flow.blend.low <= tier.high)?.high else 0
  split_after(current, flow, end)
}

// In one branch the flow's slot spends up to this amount, and in the other it spends more.
fn split_after(current: Relaxation, flow: Flow, spend: Amount) -> Split {
  window = current.windows[flow.slot]
  Split {
    slot: flow.slot,
    windows: [Window { ..window, high: spend }, Window { ..window, low: spend + 1 }],
  }
}

// Splits a flow that blends days.
fn split_days(current: Relaxation, flows: [Flow]) -> Split? {
  flow = try flows.first_where(each => each.blend.first_day < each.blend.last_day)
  window = current.windows[flow.slot]
  middle = (flow.blend.first_day + flow.blend.last_day).floor_div(2)
  Split {
    slot: flow.slot,
    windows: [Window { ..window, last_day: middle }, Window { ..window, first_day: middle + 1 }],
  }
}

// What so many units of the currency that a flow brings are worth.
fn worth_of(sheet: Sheet, flow: Flow, units: Fraction) -> Fraction {
  units.times(sheet.currencies[sheet.quotes[flow.quote].to].worth)
}

fn worth_of_lot(sheet: Sheet, at: Size) -> Fraction {
  quote = sheet.quotes[at]
  sheet.currencies[quote.from].worth.times_int(quote.increment())
}
