// Questions that are answered by planning again with other bills.
import ./calendar { Day }
import ./fraction { Fraction, whole }
import ./network { Budget }
import ./plan { Step }
import ./quotes { Amount, CurrencyId }
import ./reach
import ./search { Found, Limits, Outcome, Prospect }
import ./sheet { Bill, Reserve, Sheet, dollar }

const cents_in_a_dollar = 100

// The cost is in US cents, and includes the dollar itself.
pub type NextDollar = costs(Fraction) | impossible | unknown

// Returns the worth that would be given up if a dollar more were due with the last bill. A price
// from the flow would miss a new fee or tier, so this plans again. It compares the costs before
// rounding, since a stray cent would be a whole percent of the answer. Lots are whole in both.
pub fn next_dollar(sheet: Sheet, found: Found, limits: Limits) -> NextDollar {
  spare = plan.surplus(sheet, found.plan.steps, dollar, sheet.last_due())
  if sheet.has_lots() and spare >= cents_in_a_dollar { return :costs(whole(cents_in_a_dollar)) }
  if not is_sure(found) { return :unknown }
  extra = Bill {
    name: "one more dollar",
    currency: dollar,
    amount: cents_in_a_dollar,
    due: sheet.last_due(),
  }

  match search.cheapest(Sheet { ..sheet, bills: sheet.bills + [extra] }, limits) {
    :found(more) if is_sure(more) => :costs(added_cost(found, more).plus(whole(cents_in_a_dollar)))
    :found(_) | :undecided(_) => :unknown
    :impossible => :impossible
  }
}

// A leeway of under a cent is no more than one deal's rounding can be.
fn is_sure(found: Found) -> Bool { found.doubt is none and whole(1).exceeds(found.leeway) }

// Owing more never makes the conversions cheaper. It can only look that way when the second search
// leaves out a larger loss to rounding than the first did.
fn added_cost(found: Found, more: Found) -> Fraction {
  difference = more.unrounded_cost.minus(found.unrounded_cost)
  if difference.sign() < 0 { whole(0) } else { difference }
}

// The amounts are in the currency's minor units. `raised` is the most that was found for it, with
// all that comes before met. If the search isn't sure, it's instead an amount that no plan exceeds.
pub data Shortfall {
  day: Day,
  currency: CurrencyId,
  owed: i128,              // all its bills by then
  reserved: i128? = none,  // all its reserves by then, if it has any
  raised: i128,
  is_sure: Bool = true,
}

fn Shortfall.needed(self) -> i128 { @owed + (@reserved else 0) }
pub fn Shortfall.missing(self) -> i128 { @needed() - @raised }

// A currency's bills and reserves of one date. Deadlines are taken in this tuple's order.
type Deadline = (Day, CurrencyId)

// For a sheet whose bills can't be covered, returns the first date and currency that can't be met,
// or the first that a search could rule out.
pub fn shortfall(sheet: Sheet, limits: Limits) -> Shortfall {
  of_bills = sheet.bills.map(bill => (bill.due, bill.currency))
  of_reserves = sheet.reserves.map(each => (each.day, each.currency))
  deadlines = Set.of(of_bills + of_reserves).keys().sorted()
  (met, ruled_out) = narrow_down(sheet, deadlines, limits)
  for at in reverse met..=ruled_out {
    deadline = deadlines[at]
    outcome = raise_most(sheet, deadline, deadline, limits)
    match outcome {
      :found(most) if most.doubt is none => return gap_after(sheet, deadline, most.plan.steps)
      // If some that come before can't be met, this one mustn't be blamed for their money too.
      :undecided(_) if at > met => {
        waived = deadlines[met]
        freer = raise_most(sheet, deadline, waived, limits)
        return least_gap(sheet, deadline, waived, freer, limits)
      }
      :found(_) | :undecided(_) => return least_gap(sheet, deadline, deadline, outcome, limits)
      :impossible => {}  // That rules out the deadline before.
    }
  }

  panic("the deadlines that have a plan aren't ruled out")
}

// Returns how many of the first deadlines have a plan, and the position of the first that's ruled
// out. Any between them are undecided. The last is known to be ruled out.
fn narrow_down(sheet: Sheet, deadlines: [Deadline], limits: Limits) -> (Int, Int) {
  var known = Map.of_pairs([(deadlines[deadlines.size - 1], Prospect.impossible)])
  first = deadlines[..deadlines.size - 1].partition_point(
    each => prospect(sheet, each, edit known, limits) is not :impossible
  )

  // This only searches again if a date above was undecided, which may have hidden an earlier one.
  met = deadlines[..first].partition_point(
    each => prospect(sheet, each, edit known, limits) is :possible
  )
  ruled_out = deadlines.find_where(each => known.get(each) is some(:impossible))
  (met, ruled_out else panic("the last is ruled out"))
}

// Says whether a deadline can be met along with all those before.
fn prospect(
  sheet: Sheet,
  deadline: Deadline,
  edit known: Map<Deadline, Prospect>,
  limits: Limits,
) -> Prospect {
  if known.any((other, found) => other >= deadline and found is :possible) { return :possible }
  (day, currency) = deadline
  var budget = Budget {}
  known.get_or_insert_by(
    deadline,
    () => search.prospect(cut_short(sheet, day, (day, currency + 1)), limits, edit budget),
  )
}

// Searches for the most of a deadline's currency by its day, while meeting those before `waived`.
fn raise_most(sheet: Sheet, deadline: Deadline, waived: Deadline, limits: Limits) -> Outcome {
  (day, currency) = deadline

  // If the others are worth next to nothing, the cheapest plan brings the most of this currency.
  var for_one = cut_short(sheet, day, waived)
  others_worth = trace_cents(sheet)
  var all_money = whole(1)
  for at, most in reach.ceilings(for_one, day) {
    all_money = all_money.plus(sheet.currencies[at].worth.times_int(most))
  }

  share = others_worth.over(fraction.of(all_money.rounded(:ceiling)))
  for at, edit other in for_one.currencies {
    if at != currency { other.worth = other.worth.times(share).reduced() }
  }

  if others_worth.sign() == 0 { return search.cheapest(for_one, limits) }
  search.cheapest(for_one, Limits {
    ..limits,
    rounding_cents: max(limits.rounding_cents - 1, 0),
    near_enough: others_worth,
  })
}

// What all the other currencies are worth together, at most, while one is being raised. If there
// are bills in them and they're worth nothing, so many flows tie that finding one can take minutes.
fn trace_cents(sheet: Sheet) -> Fraction {
  if sheet.needs_other_currencies() { fraction.ratio(1, 1000) } else { whole(0) }
}

fn gap_after(sheet: Sheet, deadline: Deadline, steps: [Step]) -> Shortfall {
  (day, currency) = deadline
  has_reserve = sheet.reserves.any(each => each.currency == currency and each.day <= day)
  Shortfall {
    day,
    currency,
    owed: plan.due_by(sheet, currency, day),
    reserved: if has_reserve { plan.reserved_by(sheet, currency, day) } else { none },
    raised: plan.balance(sheet, steps, currency, day),
  }
}

// Supposes that steps could bring all that `raise_most` couldn't rule out.
fn least_gap(
  sheet: Sheet,
  deadline: Deadline,
  waived: Deadline,
  most: Outcome,
  limits: Limits,
) -> Shortfall {
  gap = gap_after(sheet, deadline, [])
  cost = most.least_cost() else panic("the deadlines that have a plan aren't ruled out")
  units = trace_cents(sheet).minus(cost).over(sheet.currencies[gap.currency].worth).rounded(:floor)
  var missing =
    gap.missing() - (units.to_i128() else panic("no deal brings more than the largest amount"))
  if missing <= 0 { missing = missing_by_trial(sheet, gap, waived, limits) }
  Shortfall { ..gap, raised: gap.needed() - missing, is_sure: false }
}

// Ruling out a sum can be far easier than finding the most that can be raised. So this tries short
// searches with smaller bills, to within a thousandth. The whole has been ruled out already.
fn missing_by_trial(sheet: Sheet, gap: Shortfall, waived: Deadline, limits: Limits) -> i128 {
  Shortfall { day, currency, .. } = gap
  var shorter = cut_short(sheet, day, waived)
  rest =
    gap.needed() - plan.due_by(shorter, currency, day) - plan.reserved_by(shorter, currency, day)
  brief = Limits { ..limits, branches: limits.branches.ceil_div(20) }
  var missing: i128 = 1, step = rest, budget = Budget {}
  for _ in 0..10 {
    step -= step / 2
    amount = Amount.of(rest + 1 - (missing + step)) else continue
    shorter.bills.push(Bill { name: "a part", currency, amount, due: day })
    if search.prospect(shorter, brief, edit budget) is :impossible { missing += step }
    _ = shorter.bills.pop()
  }

  missing
}

// Ends the sheet on a day, and waives all from a deadline on. What's waived stays with an amount of
// 0, so that a plan may still take until that day, and sell dollars if it could before.
fn cut_short(sheet: Sheet, day: Day, waived: Deadline) -> Sheet {
  var shorter = copy sheet
  for edit bill in shorter.bills {
    if (bill.due, bill.currency) >= waived { bill = Bill { ..bill, amount: 0, due: day } }
  }

  for edit each in shorter.reserves {
    if (each.day, each.currency) >= waived { each = Reserve { ..each, amount: 0, day } }
  }

  shorter
}
