// Questions that are answered by planning again with other bills.
import ./calendar { Day }
import ./fraction { Fraction, whole }
import ./plan
import ./quotes { CurrencyId }
import ./search { Found, Limits }
import ./sheet { Bill, Reserve, Sheet, dollar }

const cents_in_a_dollar = 100

// The cost is in US cents, and includes the dollar itself.
pub type NextDollar = costs(Fraction) | impossible | unknown

// Returns the worth that would be given up if a dollar more were due with the last bill. A price
// from the flow would miss a new fee or tier, so this plans again. It compares the costs before
// rounding, since a stray cent would be a whole percent of the answer.
pub fn next_dollar(sheet: Sheet, found: Found, limits: Limits) -> NextDollar {
  if found.doubt is not none { return :unknown }
  extra = Bill {
    name: "one more dollar",
    currency: dollar,
    amount: cents_in_a_dollar,
    due: sheet.last_due(),
  }

  match search.cheapest(Sheet { ..sheet, bills: sheet.bills + [extra] }, limits) {
    :found(more) if more.doubt is none =>
      :costs(added_cost(found, more).plus(whole(cents_in_a_dollar)))
    :found(_) | :undecided => :unknown
    :impossible => :impossible
  }
}

// Owing more never makes the conversions cheaper. It can only look that way when the second search
// leaves out a larger loss to rounding than the first did.
fn added_cost(found: Found, more: Found) -> Fraction {
  difference = more.unrounded_cost.minus(found.unrounded_cost)
  if difference.sign() < 0 { whole(0) } else { difference }
}

// The amounts are in the currency's minor units.
pub data Shortfall {
  day: Day,
  currency: CurrencyId,
  owed: i128,              // all its bills by then
  reserved: i128? = none,  // all its reserves by then, if it has any
  raised: i128,            // the most that was found for them, with all that comes before met
}

pub fn Shortfall.missing(self) -> i128 { @owed + (@reserved else 0) - @raised }

// For a sheet whose bills can't be covered, returns the first date and currency that can't be met.
// Returns none if a search stopped before it could tell.
pub fn shortfall(sheet: Sheet, limits: Limits) -> Shortfall? {
  deadlines = Set.of(
    sheet.bills.map(bill => (bill.due, bill.currency))
      + sheet.reserves.map(each => (each.day, each.currency))
  )
    .keys()
    .sorted()
  met = deadlines[..deadlines.size - 1].partition_point(each => may_be_met(sheet, each, limits))
  (day, currency) = deadlines[met]

  // If only one currency is worth anything, the cheapest plan is the one that brings the most of
  // it.
  var for_one = cut_before(sheet, day, currency)
  for at, edit other in for_one.currencies {
    if at != currency { other.worth = whole(0) }
  }

  :found(most) = search.cheapest(for_one, limits) else return none

  has_reserve = sheet.reserves.any(each => each.currency == currency and each.day <= day)
  gap = Shortfall {
    day,
    currency,
    owed: plan.due_by(sheet, currency, day),
    reserved: if has_reserve { plan.reserved_by(sheet, currency, day) } else { none },
    raised: plan.balance(sheet, most.plan.steps, currency, day),
  }

  if most.doubt is none and gap.missing() > 0 { gap } else { none }
}

// A search that stops early doesn't rule its date out. If that date can't be met after all, the
// search for the most money finds no plan, so no later date is named in its place.
fn may_be_met(sheet: Sheet, deadline: (Day, CurrencyId), limits: Limits) -> Bool {
  (day, currency) = deadline
  search.may_have_plan(cut_before(sheet, day, currency + 1), limits)
}

// Ends the sheet on this day, and waives all but what comes before this currency on it. What's
// waived stays with an amount of 0, so that a plan may still take until that day, and sell dollars
// if it could before.
fn cut_before(sheet: Sheet, day: Day, currency: CurrencyId) -> Sheet {
  var shorter = copy sheet
  for edit bill in shorter.bills {
    if (bill.due, bill.currency) >= (day, currency) { bill = Bill { ..bill, amount: 0, due: day } }
  }

  for edit each in shorter.reserves {
    if (each.day, each.currency) >= (day, currency) { each = Reserve { ..each, amount: 0, day } }
  }

  shorter
}
