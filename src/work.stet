// What stops a search. Choosing among tiers, flat fees and lots is NP-hard, so a search may have to
// give up. It goes by counts and never by the clock, so that a busy machine gives the same answer.
//
// A search makes one or more passes through its branches. A pass stops at the first of these:
// - It has tried `Limits.branches` branches.
// - The sheet has daily quotes, and the pass has done the work that `Limits.pass_work` or
//   `Limits.dive_work` allows it.
// - The whole search has spent the `Budget` that its caller gave it.
//
// Work is about how many machine words the simplex method has handled. Two jobs are neither charged
// nor stopped, since either would be no use half done:
// - Finding the flow that a pass starts from. Without it, a search that gives up would have no
//   bound on the cost, and couldn't be told from one that has ruled out every plan.
// - Rounding the deals that were found with lots held back. The dives may have left no work for it,
//   and it doesn't branch.
import ./fraction { Fraction, whole }
import ./sheet { Sheet }

pub const usual_branches = 20_000

const unlimited_work = Int.max_value()

pub data Limits {
  branches: Int = usual_branches,  // for each pass, which is the user's `--effort`
  // Daily quotes can make a branch a hundred times slower, so with them this much work also counts
  // as one. It takes about a third of a millisecond.
  work_per_branch: Int = 10_000,
  // The search doesn't try to win back a loss to rounding of up to this many cents.
  rounding_cents: Size = 25,
  // Nor, within that, does it look for flows that beat a rounded one by this many cents or less.
  near_enough: Fraction = whole(0),
}

pub fn Limits.pass_work(self, sheet: Sheet) -> Int {
  is_daily = sheet.quotes.any(quote => quote.is_daily)
  if is_daily { @branches.saturating_mul(@work_per_branch) } else { unlimited_work }
}

// Some plan matters more than a better one, so the dive for the first may do more work.
pub fn Limits.dive_work(self, sheet: Sheet) -> Int { @pass_work(sheet).saturating_mul(2) }

// For a dive among just the slots that one flow uses.
pub fn Limits.for_few_slots(self) -> Limits { Limits { ..self, branches: @branches.ceil_div(10) } }

// Work that may be done. A budget can't be copied, so whatever is charged reaches its owner.
pub unique type Budget { pub readonly most: Int, pub readonly spent: Int = 0 }

pub fn Budget.new(most: Int) -> Budget { Budget { most } }
pub fn Budget.unlimited() -> Budget { Budget(unlimited_work) }

pub fn Budget.is_spent(self) -> Bool { @spent >= @most }
pub fn Budget.charge(edit self, work: Int) { @spent += work }

// Lets a job spend up to so much of what's left.
pub fn Budget.lend<T: Owned>(edit self, most: Int, job: fn(edit Budget) -> T) -> T {
  var part = Budget(min(most, @most - @spent))
  answer = job(edit part)
  @charge(part.spent)
  answer
}
