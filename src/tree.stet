// Branch and bound over the network. Where the best flow does something that no plan could, a pass
// narrows the network in each way that rules that out, and solves the flow again.
import ./branching { Branch }
import ./fraction { Fraction, whole }
import ./network { Flow, Network, Relaxation }
import ./plan { Step }
import ./reach { Slot }
import ./rounding
import ./sheet { Sheet }
import ./work { Budget, Limits }

// What's been found is kept from one pass to the next, even if the network is swapped for one with
// the same slots.
pub type Tree {
  pub network: Network,
  pub readonly limits: Limits,
  pub readonly best: Best? = none,
  pub readonly deals: List<Flow>? = none,  // the last flows that had no fault but their fractions
  rounded: Set<List<Size>> = Set(),        // the slots of each flow that had parts of lots rounded
}

// `unrounded` is the most that was gained by any flow that could be rounded to a plan.
pub data Best { steps: List<Step>, gain: Fraction, unrounded: Fraction }

// How far a pass goes.
pub type Goal = any_deals | any_plan | cheapest_plan

// How a pass ended, whether or not it found a plan. One that has finished has ruled out any better
// plan. One that has stopped, at its goal or at a limit, holds a cost that no plan is below.
pub type Progress = finished | stopped(Fraction)

pub fn Tree.new(sheet: Sheet, slots: [Slot], limits: Limits) -> Tree {
  Tree { network: Network(sheet, slots), limits }
}

// Makes a pass from the top of the tree, with up to so much of the budget.
pub fn Tree.pass(edit self, goal: Goal, most_work: Int, edit budget: Budget) -> Progress {
  budget.lend(most_work, part => @descend(goal, edit part))
}

pub fn Tree.has_reached(self, goal: Goal) -> Bool {
  match goal {
    :any_deals => @deals is not none
    :any_plan => @best is not none
    :cheapest_plan => false
  }
}

fn is_higher(a: Relaxation, b: Relaxation) -> Bool { a.bound().exceeds(b.bound()) }

// Takes the most promising flow, and follows its better branches down, so that there's soon a plan
// to measure the rest against.
fn Tree.descend(edit self, goal: Goal, edit budget: Budget) -> Progress {
  var waiting = Heap<Relaxation>.of([], is_higher)
  var next = @network.relax(), tried = 0
  loop {
    current = next.take() else waiting.pop(is_higher) else return :finished
    if not @is_promising(current) { continue }
    if tried >= @limits.branches or budget.is_spent() or @has_reached(goal) {
      waiting.push(current, is_higher)
      highest = waiting.peek() else panic("one has just been added")
      return :stopped(highest.bound().times_int(-1))
    }

    branches = @examine(current, edit budget)
    if not @is_promising(current) { continue }
    tried += branches.size
    var children = branching.follow(@network, current, branches, edit budget)
    if budget.is_spent() {
      next = current  // Some of its children may have been missed.
      continue
    }

    children.retain(child => @is_promising(child))
    children.sort_with((a, b) => is_higher(b, a))
    next = @take_next(edit children)
    for child in take children { waiting.push(child, is_higher) }
  }
}

// Takes the best of the sorted children, or the best that's in whole lots. Where quotes tie, the
// very best may only pass a part of a lot on, for ever.
fn Tree.take_next(self, edit children: List<Relaxation>) -> Relaxation? {
  if not @network.sheet.has_lots() { return children.pop() }
  at = children.find_last_where(
    child => rounding.parts_of_lots(@network.sheet, child.flows()).is_empty()
  ) else return children.pop()
  children.remove(at)
}

fn Tree.is_promising(self, relaxation: Relaxation) -> Bool {
  best = @best else return true
  relaxation.bound().exceeds(best.target(@limits))
}

// A flow has to gain more than this to be worth a look.
pub fn Best.target(self, limits: Limits) -> Fraction {
  allowed = @gain.plus(whole(limits.rounding_cents))
  if @unrounded.exceeds(allowed) { allowed } else { @unrounded }
}

// Returns the flow's branches. If its only fault is its fractions, this also tries rounding them.
fn Tree.examine(edit self, current: Relaxation, edit budget: Budget) -> List<Branch> {
  deals = match branching.on_routes(@network, current) {
    :unsettled(branches) => return branches
    :settled(deals) => deals
  }

  @deals = copy deals
  if branching.on_lots(@network, current, deals) is some(branches) {
    @round_lots(current, deals, edit budget)
    return branches
  }

  unrounded = current.bound().plus(@limits.near_enough)
  branches = branching.on_units(@network, current, deals) else {
    @record(deals.map(deal => rounding.floored(@network.sheet, current, deal)), unrounded)
    return []
  }

  if rounding.whole_steps(@network, current, deals, edit budget) is some(steps) {
    @record(steps, unrounded)
  }

  branches
}

// Records a plan that's near these deals, the first time that a flow has their slots. What that
// loses to whole lots isn't rounding.
fn Tree.round_lots(edit self, current: Relaxation, deals: [Flow], edit budget: Budget) {
  slots = deals.map(deal => deal.slot)
  if @rounded.has(slots) { return }
  @rounded.add(slots)
  steps = rounding.whole_steps(@network, current, deals, edit budget) else return
  @record(steps, plan.gain(@network.sheet, steps))
}

// Keeps these steps if they beat the best. `unrounded` is what they'd have gained but for rounding.
pub fn Tree.record(edit self, steps: [Step], unrounded: Fraction) {
  gain = plan.gain(@network.sheet, steps)
  var best = @best else Best { steps, gain, unrounded }
  if gain.exceeds(best.gain) { best = Best { ..best, steps, gain } }
  if unrounded.exceeds(best.unrounded) { best.unrounded = unrounded }
  @best = best
}
