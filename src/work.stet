// What stops a search. Choosing among tiers, flat fees and lots is NP-hard, so a search may have to
// give up. It goes by counts and never by the clock, so that a busy machine gives the same answer.
//
// A search makes one or more passes through its branches. A pass stops at the first of these:
// - It has tried `Limits.branches` branches.
// - The sheet has daily quotes, and the pass has done the work that `Limits.pass_work` or
//   `Limits.dive_work` allows it.
// - The whole search has spent the `Budget` that its caller gave it. Only a shortfall's searches
//   have a limited one, which they get from a `Pool`.
//
// Work is about how many machine words the simplex method has handled. Two jobs are neither charged
// nor stopped, since either would be no use half done:
// - Finding the flow that a pass starts from. Without it, a search that gives up would have no
//   bound on the cost, and couldn't be told from one that has ruled out every plan.
// - Rounding the deals that were found with lots held back. The dives may have left no work for it,
//   and it doesn't branch.
import ./fraction { Fraction, whole }
import ./sheet { Sheet }

pub const usual_branches = 20_000

const unlimited_work = Int.max_value()

// A shortfall takes many searches. Those for its date share this much work for each branch of the
// effort, and then those for its sum do. At the usual effort, each is about ten seconds and a
// gigabyte.
const date_work_per_branch = 9000
const sum_work_per_branch = 14_000

// Once either has run out, each search that's left is brief, and gets this much.
const brief_work_per_branch = 2000

// A first flow that takes more work than this is taken to be stuck among ties. A shortfall tries
// one to find that out, with a budget of its own that isn't taken from the pool.
const first_flow_work = 40_000_000

pub data Limits {
  branches: Int = usual_branches,  // for each pass, which is the user's `--effort`
  // Daily quotes can make a branch a hundred times slower, so with them this much work also counts
  // as one. It takes about a third of a millisecond.
  work_per_branch: Int = 10_000,
  // The search doesn't try to win back a loss to rounding of up to this many cents.
  rounding_cents: Size = 25,
  // Nor, within that, does it look for flows that beat a rounded one by this many cents or less.
  near_enough: Fraction = whole(0),
}

pub fn Limits.pass_work(self, sheet: Sheet) -> Int {
  is_daily = sheet.quotes.any(quote => quote.is_daily)
  if is_daily { @branches.saturating_mul(@work_per_branch) } else { unlimited_work }
}

// Some plan matters more than a better one, so the dive for the first may do more work.
pub fn Limits.dive_work(self, sheet: Sheet) -> Int { @pass_work(sheet).saturating_mul(2) }

// For a dive among just the slots that one flow uses.
pub fn Limits.for_few_slots(self) -> Limits { Limits { ..self, branches: @branches.ceil_div(10) } }

// For each of the ten searches that try a smaller bill.
pub fn Limits.for_trial(self) -> Limits { Limits { ..self, branches: @branches.ceil_div(20) } }

// Work that may be done. A budget can't be copied, so whatever is charged reaches its owner.
pub unique type Budget { most: Int, pub readonly spent: Int = 0 }

pub fn Budget.new(most: Int) -> Budget { Budget { most } }
pub fn Budget.unlimited() -> Budget { Budget(unlimited_work) }
pub fn Budget.for_spotting_ties() -> Budget { Budget(first_flow_work) }

pub fn Budget.is_spent(self) -> Bool { @spent >= @most }
pub fn Budget.charge(edit self, work: Int) { @spent += work }

// Lets a job spend up to so much of what's left.
pub fn Budget.lend<T: Owned>(edit self, most: Int, job: fn(edit Budget) -> T) -> T {
  var part = Budget(min(most, @most - @spent))
  answer = job(edit part)
  @charge(part.spent)
  answer
}

// The work that a shortfall's searches share.
pub unique type Pool { left: Int, brief_work: Int = brief_work_per_branch }

// Allows only brief searches.
pub fn Pool.empty() -> Pool { Pool { left: 0 } }

pub fn Pool.for_date(sheet: Sheet, limits: Limits) -> Pool {
  // With lots, brief searches seldom get anywhere, so the time is saved for those without.
  brief_work = if sheet.has_lots() { brief_work_per_branch / 10 } else { brief_work_per_branch }
  Pool { left: shared_work(limits, date_work_per_branch), brief_work }
}

// If the date has taken all its work, the sum gets only brief searches too.
pub fn Pool.refill_for_sum(edit self, limits: Limits) {
  if not @is_spent() { @left = shared_work(limits, sum_work_per_branch) }
}

// A low effort has few branches, which end its searches soon enough.
fn shared_work(limits: Limits, per_branch: Int) -> Int {
  max(limits.branches, usual_branches).saturating_mul(per_branch)
}

pub fn Pool.is_spent(self) -> Bool { @left <= 0 }

// Lets a search spend all that's left, or what a brief one may if that's more.
pub fn Pool.lend<T: Owned>(edit self, limits: Limits, search: fn(edit Budget) -> T) -> T {
  var budget = Budget(max(@left, limits.branches.saturating_mul(@brief_work)))
  answer = search(edit budget)
  @left -= budget.spent
  answer
}
