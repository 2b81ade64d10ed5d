// What a search for the cheapest plan comes to, and how far that can be trusted. Costs are in US
// cents.
import ./fraction { Fraction, whole }
import ./plan { Plan }
import ./work { Limits }

// A search that's undecided still knows a cost that no plan is below.
pub type Outcome = found(Found) | impossible | undecided(Fraction)

// `unrounded_cost` leaves out what's lost to rounding, up to the allowance for that.
pub data Found { plan: Plan, cost: Fraction, unrounded_cost: Fraction, certainty: Certainty }

// A search that didn't finish holds a cost that no plan is below.
pub type Certainty =
  | finished
  | close_enough(Fraction)  // It gave up on lots that could save no more than rounding may lose.
  | stopped_early(Fraction)

// Returns a cost that no plan is below, or none if there's no plan.
pub fn Outcome.least_cost(self) -> Fraction? {
  match self {
    :found(found) => found.least_cost()
    :undecided(cost) => cost
    :impossible => none
  }
}

pub fn Found.least_cost(self) -> Fraction {
  match @certainty {
    :finished => @unrounded_cost
    :close_enough(least) | :stopped_early(least) => least
  }
}

// Returns how much cheaper a plan might be, or none if that's within the allowance for rounding.
pub fn Found.doubt(self) -> Fraction? {
  if @certainty is :stopped_early(least) { @cost.minus(least) } else { none }
}

// Says whether no plan could be a cent below `unrounded_cost`, which one deal's rounding can be.
pub fn Found.is_sure_to_a_cent(self) -> Bool {
  @doubt() is none and whole(1).exceeds(@unrounded_cost.minus(@least_cost()))
}

// Returns the most that a plan may cost if it's to take this one's place. If there's doubt, the
// user is told of it, so the allowance for rounding counts from this plan.
pub fn Found.most_allowed(self, limits: Limits) -> Fraction {
  base = if @doubt() is none { @least_cost() } else { @unrounded_cost }
  base.plus(whole(limits.rounding_cents))
}
