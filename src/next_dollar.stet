// The cost of one more dollar.
import ./fraction { Fraction, whole }
import ./outcome { Found }
import ./plan
import ./search
import ./sheet { Sheet, cents_in_a_dollar, dollar }
import ./work { Limits }

// The cost is in US cents, and includes the dollar itself.
pub type NextDollar = costs(Fraction) | impossible | unknown

// Returns the worth that would be given up if a dollar more were due with the last bill. A price
// from the flow would miss a new fee or tier, so this plans again. It compares the costs before
// rounding, since a stray cent would be a whole percent of the answer. Lots are whole in both.
pub fn cost(sheet: Sheet, found: Found, limits: Limits) -> NextDollar {
  spare = plan.surplus(sheet, found.plan.steps, dollar, sheet.last_due())
  if sheet.has_lots() and spare >= cents_in_a_dollar { return :costs(whole(cents_in_a_dollar)) }
  if not found.is_sure_to_a_cent() { return :unknown }
  match search.cheapest(sheet.with_a_dollar_due(sheet.last_due()), limits) {
    :found(more) if more.is_sure_to_a_cent() =>
      :costs(added_cost(found, more).plus(whole(cents_in_a_dollar)))
    :found(_) | :undecided(_) => :unknown
    :impossible => :impossible
  }
}

// Owing more never makes the conversions cheaper. It can only look that way when the second search
// leaves out a larger loss to rounding than the first did.
fn added_cost(found: Found, more: Found) -> Fraction {
  difference = more.unrounded_cost.minus(found.unrounded_cost)
  if difference.sign() < 0 { whole(0) } else { difference }
}
