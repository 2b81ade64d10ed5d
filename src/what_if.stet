// Questions that are answered by planning again with other bills.
import ./calendar { Day }
import ./fraction { Fraction, whole }
import ./plan
import ./search { Found, Limits }
import ./sheet { Bill, Sheet, dollar }

const cents_in_a_dollar = 100

// The cost is in US cents, and includes the dollar itself.
pub type NextDollar = costs(Fraction) | impossible | unknown

// Returns the worth that would be given up if a dollar more were due with the last bill. A price
// from the flow would miss a new fee or tier, so this plans again. It compares the costs before
// rounding, since a stray cent would be a whole percent of the answer.
pub fn next_dollar(sheet: Sheet, found: Found, limits: Limits) -> NextDollar {
  if found.doubt is not none { return :unknown }
  extra = Bill { name: "one more dollar", cents: cents_in_a_dollar, due: sheet.last_due() }
  match search.cheapest(Sheet { ..sheet, bills: sheet.bills + [extra] }, limits) {
    :found(more) if more.doubt is none =>
      :costs(added_cost(found, more).plus(whole(cents_in_a_dollar)))
    :found(_) | :undecided => :unknown
    :impossible => :impossible
  }
}

// Owing more never makes the conversions cheaper. It can only look that way when the second search
// leaves out a larger loss to rounding than the first did.
fn added_cost(found: Found, more: Found) -> Fraction {
  difference = more.unrounded_cost.minus(found.unrounded_cost)
  if difference.sign() < 0 { whole(0) } else { difference }
}

// `owed` is the total of the bills that are due by `day`, and `raised` is the most dollars that
// were found for them, with the earlier bills paid on time. Both are in cents.
pub data Shortfall { day: Day, owed: i128, raised: i128 }

// For a sheet whose bills can't be covered, returns the first due date that can't be met. Returns
// none if a search stopped before it could tell.
pub fn shortfall(sheet: Sheet, limits: Limits) -> Shortfall? {
  dates = Set.of(sheet.bills.map(bill => bill.due)).keys().sorted()
  met = dates[..dates.size - 1].partition_point(day => may_be_met(sheet, day, limits))
  day = dates[met]

  // If only dollars are worth anything, the cheapest plan is the one that brings the most of them.
  var for_dollars = sheet
  for_dollars.bills.retain(bill => bill.due < day)
  for_dollars.bills.push(Bill { name: "the deadline", cents: 0, due: day })
  for at, edit currency in for_dollars.currencies {
    if at != dollar { currency.worth = whole(0) }
  }

  :found(most) = search.cheapest(for_dollars, limits) else return none

  (owed, raised) = (plan.due_by(sheet, day), plan.balance(sheet, most.plan.steps, dollar, day))
  if most.doubt is none and raised < owed { Shortfall { day, owed, raised } } else { none }
}

// A search that stops early doesn't rule its date out. If that date can't be met after all, the
// search for the most dollars finds no plan, so no later date is named in its place.
fn may_be_met(sheet: Sheet, day: Day, limits: Limits) -> Bool {
  var shorter = copy sheet
  shorter.bills.retain(bill => bill.due <= day)
  search.may_have_plan(shorter, limits)
}
