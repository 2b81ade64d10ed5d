// Finds the cheapest plan, or says whether there's any. tree.stet does the branch and bound,
// first_plan.stet gives it a start, and work.stet says what stops them.
import ./first_plan
import ./fraction { Fraction, whole }
import ./outcome { Certainty, Found, Outcome }
import ./plan
import ./reach { Slot }
import ./rules
import ./sheet { Sheet }
import ./timetable
import ./tree { Goal, Progress, Tree }
import ./work { Budget, Limits }

// Whether there's any plan.
pub type Prospect = possible | impossible | undecided

pub fn cheapest(sheet: Sheet, limits: Limits = Limits {}) -> Outcome {
  claim if result is :found(found) { rules.all_hold(sheet, found.plan.steps) }

  var budget = Budget.unlimited()
  cheapest_among(sheet, reach.slots(sheet), limits, edit budget)
}

// The slots have to be in order of quote, and then of day.
pub fn cheapest_among(sheet: Sheet, slots: [Slot], limits: Limits, edit budget: Budget) -> Outcome {
  claim if result is :found(found) { rules.all_hold(sheet, found.plan.steps) }

  var tree = Tree(sheet, slots, limits)
  progress = explore(edit tree, :cheapest_plan, edit budget)
  var best = copy tree.best else return match progress {
    :finished => :impossible
    :stopped(least_cost) => :undecided(least_cost)
  }

  // If the search stopped early, making one deal of two can save a fee.
  steps = timetable.arrange(sheet, best.steps)
  best.gain = plan.gain(sheet, steps)
  if best.gain.exceeds(best.unrounded) { best.unrounded = best.gain }
  checked = plan.approve(sheet, steps) else panic("the search's plan follows the rules")
  cost = best.gain.times_int(-1)
  :found(Found {
    plan: checked,
    cost,
    unrounded_cost: best.target(limits).times_int(-1),
    certainty: certainty_of(sheet, cost, progress, limits),
  })
}

fn certainty_of(sheet: Sheet, cost: Fraction, progress: Progress, limits: Limits) -> Certainty {
  :stopped(least) = progress else return :finished

  // Lots that are small, or that tie, can be combined in too many ways to try them all.
  is_close = sheet.has_lots() and not cost.minus(least).exceeds(whole(limits.rounding_cents))
  if is_close { :close_enough(least) } else { :stopped_early(least) }
}

// This is as far as `cheapest` would get, but stops at the first plan.
pub fn prospect(sheet: Sheet, limits: Limits, edit budget: Budget) -> Prospect {
  var tree = Tree(sheet, reach.slots(sheet), limits)
  progress = explore(edit tree, :any_plan, edit budget)
  if tree.best is not none { return :possible }
  match progress {
    :finished => :impossible
    :stopped(_) => :undecided
  }
}

// Counting deals and lots rules out far more plans at once, but makes each branch slower. So the
// search looks for a first plan without the counts, and then makes a new pass with them.
fn explore(edit tree: Tree, goal: Goal, edit budget: Budget) -> Progress {
  counting = tree.network.with_counts()
  if not counting.counted.is_empty() {
    if tree.network.sheet.needs_other_currencies() {
      first_plan.seek_one_way(edit tree, goal, edit budget)
    }

    if tree.best is none and first_plan.seek(edit tree, edit budget) is :finished {
      return :finished
    }

    tree.network = counting
  }

  tree.pass(goal, tree.limits.pass_work(tree.network.sheet), edit budget)
}
