// Questions that are answered by planning again with other bills.
import ./fraction { Fraction, whole }
import ./search { Found, Limits }
import ./sheet { Bill, Sheet }

const cents_in_a_dollar = 100

// The cost is in US cents, and includes the dollar itself.
pub type NextDollar = costs(Fraction) | impossible | unknown

// Returns the worth that would be given up if a dollar more were due with the last bill. A price
// from the flow would miss a new fee or tier, so this plans again. It compares the costs before
// rounding, since a stray cent would be a whole percent of the answer.
pub fn next_dollar(sheet: Sheet, found: Found, limits: Limits) -> NextDollar {
  if found.doubt is not none { return :unknown }
  extra = Bill { name: "one more dollar", cents: cents_in_a_dollar, due: sheet.last_due() }
  match search.cheapest(Sheet { ..sheet, bills: sheet.bills + [extra] }, limits) {
    :found(more) if more.doubt is none =>
      :costs(more.unrounded_cost.minus(found.unrounded_cost).plus(whole(cents_in_a_dollar)))
    :found(_) | :undecided => :unknown
    :impossible => :impossible
  }
}
