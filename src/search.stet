// Branch and bound over the network. Where the best flow does something that no plan could, the
// search narrows a slot's window in each way that rules that out, and solves the flow again.
import ./branching { Branch }
import ./fraction { Fraction, largest, whole }
import ./network { Flow, Network, Relaxation, quotes_of }
import ./outcome { Certainty, Found, Outcome }
import ./plan { Step }
import ./reach { Slot }
import ./rounding
import ./rules
import ./sheet { Bill, Sheet, dollar }
import ./timetable
import ./work { Budget, Limits }

// Whether there's any plan.
pub type Prospect = possible | impossible | undecided

// `unrounded` is the most that was gained by any flow that could be rounded to a plan.
data Best { steps: List<Step>, gain: Fraction, unrounded: Fraction }

// How far a search goes.
type Goal = any_deals | any_plan | cheapest_plan

type Search {
  sheet: Sheet,
  network: Network,
  limits: Limits,
  deals: List<Flow>? = none,  // the last flows that had no fault but their fractions
  best: Best? = none,
  rounded: Set<List<Size>> = Set(),  // the slots of each flow that had parts of lots rounded
}

pub fn cheapest(sheet: Sheet, limits: Limits = Limits {}) -> Outcome {
  claim if result is :found(found) { rules.all_hold(sheet, found.plan.steps) }

  var budget = Budget.unlimited()
  cheapest_among(sheet, reach.slots(sheet), limits, edit budget)
}

// The slots have to be in order of quote, and then of day.
pub fn cheapest_among(sheet: Sheet, slots: [Slot], limits: Limits, edit budget: Budget) -> Outcome {
  claim if result is :found(found) { rules.all_hold(sheet, found.plan.steps) }

  var search = Search(sheet, slots, limits)
  unexplored = search.explore(:cheapest_plan, edit budget)
  var best = copy search.best
    else return if unexplored is some(bound) {
      :undecided(bound.times_int(-1))
    } else {
      :impossible
    }

  // If the search stopped early, making one deal of two can save a fee.
  steps = timetable.arrange(sheet, best.steps)
  best.gain = plan.gain(sheet, steps)
  if best.gain.exceeds(best.unrounded) { best.unrounded = best.gain }
  checked = plan.approve(sheet, steps) else panic("the search's plan follows the rules")
  cost = best.gain.times_int(-1)
  :found(Found {
    plan: checked,
    cost,
    unrounded_cost: search.target(best).times_int(-1),
    certainty: certainty_of(sheet, cost, unexplored, limits),
  })
}

fn certainty_of(sheet: Sheet, cost: Fraction, unexplored: Fraction?, limits: Limits) -> Certainty {
  least = (unexplored else return :finished).times_int(-1)

  // Lots that are small, or that tie, can be combined in too many ways to try them all.
  is_close = sheet.has_lots() and not cost.minus(least).exceeds(whole(limits.rounding_cents))
  if is_close { :close_enough(least) } else { :stopped_early(least) }
}

// This is as far as `cheapest` would get, but stops at the first plan.
pub fn prospect(sheet: Sheet, limits: Limits, edit budget: Budget) -> Prospect {
  var search = Search(sheet, reach.slots(sheet), limits)
  unexplored = search.explore(:any_plan, edit budget)
  if search.best is not none {
    :possible
  } else if unexplored is none {
    :impossible
  } else {
    :undecided
  }
}

fn Search.new(sheet: Sheet, slots: [Slot], limits: Limits) -> Search {
  Search { sheet, network: Network(sheet, slots), limits }
}

// Counting deals and lots rules out far more plans at once, but makes each branch slower. So the
// search looks for a first plan without the counts, and then starts again with them, and with its
// limits as they were at first.
fn Search.explore(edit self, goal: Goal, edit budget: Budget) -> Fraction? {
  counting = @network.with_counts()
  if not counting.counted.is_empty() {
    if @sheet.needs_other_currencies() { @try_one_way_plans(goal, edit budget) }
    if @best is none and not @seek_first_plan(edit budget) { return none }
    @network = counting
  }

  budget.lend(@limits.pass_work(@sheet), part => @run(goal, edit part))
}

// Returns false if that has left nothing to explore.
fn Search.seek_first_plan(edit self, edit budget: Budget) -> Bool {
  spent_before = budget.spent
  if @dive(edit budget) is none { return false }
  if @deals is none or @best is not none { return true }
  unspent = @limits.dive_work(@sheet) - (budget.spent - spent_before)
  @best = if @sheet.has_lots() {
    @plan_with_lots_over(edit budget)
  } else {
    @plan_with_a_dollar_over(edit budget)
  }

  // A sheet that's near its limit has no lots to hold back, so this dives on past the first deals.
  if @best is none and @sheet.has_lots() {
    _ = budget.lend(unspent, part => @run(:any_plan, edit part))
  }

  true
}

// Where dollars can be sold, most currencies can go both ways, on any day. A dive through all of
// that is slow, and finds out too late that it has come to need a round trip. So this starts from a
// flow that has none, and dives briefly among just its slots, and then among its quotes'.
fn Search.try_one_way_plans(edit self, goal: Goal, edit budget: Budget) {
  flows = budget.lend(@limits.pass_work(@sheet), part => @one_way_flows(edit part)) else return
  (used, quotes) = (flows.map(flow => @network.slots[flow.slot]), quotes_of(flows))
  @try_among(used, @limits.for_few_slots(), edit budget)

  more = @network.slots.filter(slot => quotes.has(slot.quote))
  if more.size > used.size and not @has_reached(goal) { @try_among(more, @limits, edit budget) }
}

fn Search.try_among(edit self, slots: [Slot], limits: Limits, edit budget: Budget) {
  var other = Search(@sheet, slots, limits)
  _ = other.seek_first_plan(edit budget)
  if other.best is some(best) { @record(best.steps, best.unrounded) }
}

// Takes the best branch until the flow has no round trip, and makes no deal on several days.
fn Search.one_way_flows(self, edit budget: Budget) -> List<Flow>? {
  var current = try @network.relax()
  loop {
    branches = branching.on_trips_and_days(@network, current) else return current.flows()
    children = branching.follow(@network, current, branches, edit budget)
    current = try largest(children, child => child.bound())
  }
}

fn Search.dive(edit self, edit budget: Budget) -> Fraction? {
  budget.lend(@limits.dive_work(@sheet), part => @run(:any_deals, edit part))
}

// Dives through the same slots for a sheet that needs a little more.
fn Search.dive_on(self, harder: Sheet, edit budget: Budget) -> Search {
  var other = Search(harder, @network.slots, @limits)
  _ = other.dive(edit budget)
  other
}

// The first deals can cover a bill only with their fractions of a cent, and so can't be rounded.
// With a dollar more to raise, a search settles on others.
fn Search.plan_with_a_dollar_over(self, edit budget: Budget) -> Best? {
  due = try @sheet.deadlines(dollar).min()
  bills = @sheet.bills + [Bill { name: "a dollar over", currency: dollar, amount: 100, due }]
  @dive_on(Sheet { ..@sheet, bills }, edit budget).best
}

// They can also count on a currency's last part of a lot. With a lot of each quote held back as
// well, a search settles on deals that have room to be rounded up.
fn Search.plan_with_lots_over(self, edit budget: Budget) -> Best? {
  var lean = copy @sheet
  lean.hold_back(dollar, 100)
  for quote in @sheet.quotes {
    if quote.lot is some(lot) { lean.hold_back(quote.from, lot) }
  }

  other = @dive_on(lean, edit budget)
  deals = rounding.with_lots_made_up(@sheet, try other.deals)
  var uncharged = Budget.unlimited()  // work.stet says why.
  steps = rounding.whole_steps(@network, try @network.relax(), deals, edit uncharged)
    else return other.best
  gain = plan.gain(@sheet, steps)
  Best { steps, gain, unrounded: gain }
}

fn Search.has_reached(self, goal: Goal) -> Bool {
  match goal {
    :any_deals => @deals is not none
    :any_plan => @best is not none
    :cheapest_plan => false
  }
}

fn is_higher(a: Relaxation, b: Relaxation) -> Bool { a.bound().exceeds(b.bound()) }

// Takes the most promising flow, and follows its better branches down, so that there's soon a plan
// to measure the rest against. If it gives up, it returns the highest bound that was left.
fn Search.run(edit self, goal: Goal, edit budget: Budget) -> Fraction? {
  var waiting = Heap<Relaxation>.of([], is_higher)
  var next = @network.relax(), tried = 0
  loop {
    current = next.take() else (try waiting.pop(is_higher))
    if not @is_promising(current) { continue }
    if tried >= @limits.branches or budget.is_spent() or @has_reached(goal) {
      waiting.push(current, is_higher)
      return waiting.peek()?.bound()
    }

    branches = @examine(current, edit budget)
    if not @is_promising(current) { continue }
    tried += branches.size
    var children = branching.follow(@network, current, branches, edit budget)
    if budget.is_spent() {
      next = current  // Some of its children may have been missed.
      continue
    }

    children.retain(child => @is_promising(child))
    children.sort_with((a, b) => is_higher(b, a))
    next = @take_next(edit children)
    for child in take children { waiting.push(child, is_higher) }
  }
}

// Takes the best of the sorted children, or the best that's in whole lots. Where quotes tie, the
// very best may only pass a part of a lot on, for ever.
fn Search.take_next(self, edit children: List<Relaxation>) -> Relaxation? {
  if not @sheet.has_lots() { return children.pop() }
  at = children.find_last_where(child => rounding.parts_of_lots(@sheet, child.flows()).is_empty())
    else return children.pop()
  children.remove(at)
}

fn Search.is_promising(self, relaxation: Relaxation) -> Bool {
  best = @best else return true
  relaxation.bound().exceeds(@target(best))
}

// A flow has to gain more than this to be worth a look.
fn Search.target(self, best: Best) -> Fraction {
  allowed = best.gain.plus(whole(@limits.rounding_cents))
  if best.unrounded.exceeds(allowed) { allowed } else { best.unrounded }
}

// Returns the flow's branches. If its only fault is its fractions, this also tries rounding them.
fn Search.examine(edit self, current: Relaxation, edit budget: Budget) -> List<Branch> {
  deals = match branching.on_routes(@network, current) {
    :unsettled(branches) => return branches
    :settled(deals) => deals
  }

  @deals = copy deals
  if branching.on_lots(@network, current, deals) is some(branches) {
    @round_lots(current, deals, edit budget)
    return branches
  }

  unrounded = current.bound().plus(@limits.near_enough)
  branches = branching.on_units(@network, current, deals) else {
    @record(deals.map(deal => rounding.floored(@sheet, current, deal)), unrounded)
    return []
  }

  if rounding.whole_steps(@network, current, deals, edit budget) is some(steps) {
    @record(steps, unrounded)
  }

  branches
}

// Records a plan that's near these deals, the first time that a flow has their slots. What that
// loses to whole lots isn't rounding.
fn Search.round_lots(edit self, current: Relaxation, deals: [Flow], edit budget: Budget) {
  slots = deals.map(deal => deal.slot)
  if @rounded.has(slots) { return }
  @rounded.add(slots)
  steps = rounding.whole_steps(@network, current, deals, edit budget) else return
  @record(steps, plan.gain(@sheet, steps))
}

fn Search.record(edit self, steps: [Step], unrounded: Fraction) {
  gain = plan.gain(@sheet, steps)
  var best = @best else Best { steps, gain, unrounded }
  if gain.exceeds(best.gain) { best = Best { ..best, steps, gain } }
  if unrounded.exceeds(best.unrounded) { best.unrounded = unrounded }
  @best = best
}
