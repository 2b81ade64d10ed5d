// Ways to find a first plan quickly, on sheets where the search for the cheapest might stop with
// none. Each records what it finds in the tree that it's given, and may find nothing. A dive is a
// pass that stops at the first flow that's made of real deals, apart from their fractions.
import ./branching
import ./fraction { largest }
import ./network { Flow, Network, quotes_of }
import ./plan
import ./quotes { Amount, CurrencyId }
import ./reach { Slot }
import ./rounding
import ./sheet { Bill, Sheet, cents_in_a_dollar, dollar }
import ./tree { Best, Goal, Progress, Tree }
import ./work { Budget, Limits }

// Dives to the first deals, and looks for others if those can't be rounded. Returns how the dive
// ended, since one that has finished leaves nothing more to search.
pub fn seek(edit tree: Tree, edit budget: Budget) -> Progress {
  (allowed, spent_before) = (tree.limits.dive_work(tree.network.sheet), budget.spent)
  progress = tree.pass(:any_deals, allowed, edit budget)
  if progress is :finished or tree.deals is none or tree.best is not none { return progress }

  unspent = allowed - (budget.spent - spent_before)
  has_lots = tree.network.sheet.has_lots()
  found = if has_lots {
    with_lots_over(tree, edit budget)
  } else {
    with_a_dollar_over(tree, edit budget)
  }

  if found is some(best) {
    tree.record(best.steps, best.unrounded)
  } else if has_lots {
    // A sheet that's near its limit has no lots to hold back, so the first dive goes further, with
    // the work that it had left.
    _ = tree.pass(:any_plan, unspent, edit budget)
  }

  progress
}

// The first deals can cover a bill only with their fractions of a cent, and so can't be rounded.
// With a dollar more to raise, a dive settles on others.
fn with_a_dollar_over(tree: Tree, edit budget: Budget) -> Best? {
  sheet = tree.network.sheet
  dive_on(tree, sheet.with_a_dollar_due(try sheet.deadlines(dollar).min()), edit budget).best
}

// They can also count on a currency's last part of a lot. With a lot of each quote held back as
// well, a dive settles on deals that have room to be rounded up.
fn with_lots_over(tree: Tree, edit budget: Budget) -> Best? {
  sheet = tree.network.sheet
  var lean = copy sheet
  hold_back(edit lean, dollar, cents_in_a_dollar)
  for quote in sheet.quotes {
    if quote.lot is some(lot) { hold_back(edit lean, quote.from, lot) }
  }

  other = dive_on(tree, lean, edit budget)
  deals = rounding.with_lots_made_up(sheet, try other.deals)
  var uncharged = Budget.unlimited()  // work.stet says why.
  steps = rounding.whole_steps(tree.network, try tree.network.relax(), deals, edit uncharged)
    else return other.best
  gain = plan.gain(sheet, steps)
  Best { steps, gain, unrounded: gain }
}

// Takes an amount off a currency's earliest holdings. What they lack is due on its first deadline.
fn hold_back(edit sheet: Sheet, currency: CurrencyId, amount: Amount) {
  var rest = amount
  sheet.holdings.sort_by(holding => holding.day)
  for edit holding in sheet.holdings {
    if holding.currency != currency { continue }
    taken = min(rest, holding.amount)
    holding.amount -= taken
    rest -= taken
  }

  due = sheet.deadlines(currency).min() else return
  sheet.bills.push(Bill { name: "held back", currency, amount: rest, due })
}

// Dives through the same slots for a sheet that needs a little more.
fn dive_on(tree: Tree, harder: Sheet, edit budget: Budget) -> Tree {
  var other = Tree(harder, tree.network.slots, tree.limits)
  _ = other.pass(:any_deals, tree.limits.dive_work(harder), edit budget)
  other
}

// Where dollars can be sold, most currencies can go both ways, on any day. A dive through all of
// that is slow, and finds out too late that it has come to need a round trip. So this starts from a
// flow that has none, and dives briefly among just its slots, and then among its quotes'.
pub fn seek_one_way(edit tree: Tree, goal: Goal, edit budget: Budget) {
  allowed = tree.limits.pass_work(tree.network.sheet)
  flows = budget.lend(allowed, part => one_way_flows(tree.network, edit part)) else return
  (used, quotes) = (flows.map(flow => tree.network.slots[flow.slot]), quotes_of(flows))
  seek_among(edit tree, used, tree.limits.for_few_slots(), edit budget)

  more = tree.network.slots.filter(slot => quotes.has(slot.quote))
  if more.size > used.size and not tree.has_reached(goal) {
    seek_among(edit tree, more, tree.limits, edit budget)
  }
}

// Takes the best branch until the flow has no round trip, and makes no deal on several days.
fn one_way_flows(network: Network, edit budget: Budget) -> List<Flow>? {
  var current = try network.relax()
  loop {
    branches = branching.on_trips_and_days(network, current) else return current.flows()
    children = branching.follow(network, current, branches, edit budget)
    current = try largest(children, child => child.bound())
  }
}

fn seek_among(edit tree: Tree, slots: [Slot], limits: Limits, edit budget: Budget) {
  var other = Tree(tree.network.sheet, slots, limits)
  _ = seek(edit other, edit budget)
  if other.best is some(best) { tree.record(best.steps, best.unrounded) }
}
