// For a sheet whose bills can't be covered, finds the first date and currency that can't be met,
// and how much is missing. It does so by planning again with fewer or smaller bills.
import ./calendar { Day }
import ./deadline { Deadline }
import ./fraction { Fraction, whole }
import ./network { Network }
import ./outcome { Outcome }
import ./plan
import ./quotes { Amount, CurrencyId }
import ./reach { Slot }
import ./search { Prospect }
import ./sheet { Bill, Currency, Sheet, cents_in_a_dollar }
import ./work { Budget, Limits, Pool }

// The amounts are in the currency's minor units.
pub data Shortfall {
  day: Day,
  currency: CurrencyId,
  owed: i128,              // all its bills by then
  reserved: i128? = none,  // all its reserves by then, if it has any
  missing: Missing,
}

pub type Missing =
  // The date is the first that can't be met, and all but this much can really be raised.
  | about(i128)
  // More may be missing, or an earlier date may not be met.
  | at_least(i128)
  // The same, but the sum is too small to print. It would look like rounding.
  | unknown(i128)

// For a search that's only sure that at least so many units are missing.
pub fn Missing.unsure(currency: Currency, units: i128) -> Missing {
  is_under_a_dollar = whole(cents_in_a_dollar).exceeds(currency.worth.times_int(units))
  if is_under_a_dollar { :unknown(units) } else { :at_least(units) }
}

// The searches for one sheet's shortfall.
type Inquiry {
  sheet: Sheet,
  limits: Limits,
  pool: Pool,
  // A stand-in for another sheet only tells the least that's missing there, however sure it is.
  is_stand_in: Bool = false,
  known: Map<Deadline, Prospect> = Map(),
}

// A search for the most of a deadline's currency, while meeting those before `waived`.
data Attempt { deadline: Deadline, waived: Deadline, others_worth: Fraction, outcome: Outcome }

// Returns the first date and currency that can't be met, or the first that a search could rule out.
pub fn find(sheet: Sheet, limits: Limits) -> Shortfall {
  var inquiry = Inquiry { sheet, limits, pool: Pool.for_date(sheet, limits) }
  candidates = inquiry.find_date(deadline.all(sheet).last() else panic("a sheet has a bill"))
  if inquiry.fall_back(candidates[candidates.size - 1]) is some(gap) { return gap }

  gap = inquiry.find_sum(candidates)
  if gap.missing is not :unknown(_) { return gap }
  inquiry.fall_back(Deadline { day: gap.day, currency: gap.currency }) else gap
}

// Lots can only add to a shortfall, and without them a brief search gets much further. So once the
// work has run out, the sheet without its lots may answer for it.
fn Inquiry.fall_back(self, ruled_out: Deadline) -> Shortfall? {
  if not @sheet.has_lots() or not @pool.is_spent() { return none }
  without_lots(@sheet, ruled_out, @limits)
}

// Returns none if brief searches can't rule this deadline out once the lots are gone.
fn without_lots(take sheet: Sheet, last: Deadline, limits: Limits) -> Shortfall? {
  for edit quote in sheet.quotes { quote.lot = none }
  var inquiry = Inquiry { sheet, limits, pool: Pool.empty(), is_stand_in: true }
  if inquiry.try_meeting(last) is not :impossible { return none }
  candidates = inquiry.find_date(last)
  inquiry.find_sum(candidates)
}

// Given a deadline that's ruled out, returns those that may be the first that can't be met. All
// before them have a plan, the last of them is ruled out, and any others are undecided.
fn Inquiry.find_date(edit self, ruled_out: Deadline) -> List<Deadline> {
  @known[ruled_out] = :impossible
  earlier = deadline.all(@sheet).filter(each => each < ruled_out)
  first = earlier.partition_point(each => @try_meeting(each) is not :impossible)

  // This only searches again if a date above was undecided, which may have hidden an earlier one.
  met = earlier[..first].partition_point(each => @try_meeting(each) is :possible)
  all = earlier + [ruled_out]
  last = all.find_where(each => @known.get(each) is some(:impossible))
    else panic("the last is ruled out")
  all[met..=last]
}

// Says whether a deadline can be met along with all those before.
fn Inquiry.try_meeting(edit self, due: Deadline) -> Prospect {
  if @known.any((other, found) => other >= due and found is :possible) { return :possible }
  if @known.get(due) is some(found) { return found }
  found = try_covering(due.waiving_later(@sheet), @limits, edit @pool)
  @known[due] = found
  found
}

fn try_covering(sheet: Sheet, limits: Limits, edit pool: Pool) -> Prospect {
  pool.lend(limits, budget => search.prospect(sheet, limits, edit budget))
}

// Takes the deadlines that `find_date` has left. It may rule out an earlier one of them.
fn Inquiry.find_sum(edit self, candidates: [Deadline]) -> Shortfall {
  @pool.refill_for_sum(@limits)
  most = @raise_first_unmet(candidates)
  missing = @missing_after(most)
  gap_at(@sheet, most.deadline, missing)
}

fn Inquiry.raise_first_unmet(edit self, candidates: [Deadline]) -> Attempt {
  for at, due in reverse candidates {
    most = @raise_most(due, due)
    match most.outcome {
      // If some that come before can't be met, this one mustn't be blamed for their money too.
      :undecided(_) if at > 0 => return @raise_most(due, candidates[0])
      :found(_) | :undecided(_) => return most
      :impossible => {}  // That rules out the deadline before.
    }
  }

  panic("the deadlines that have a plan aren't ruled out")
}

// Searches for the most of a deadline's currency by its day, while meeting those before `waived`.
fn Inquiry.raise_most(edit self, due: Deadline, waived: Deadline) -> Attempt {
  shorter = due.waiving_from(@sheet, waived)
  slots = reach.slots(shorter)
  others_worth = trace_cents(shorter, slots, due.currency)
  var near = copy @limits
  if others_worth.sign() > 0 {
    near.rounding_cents = max(near.rounding_cents - 1, 0)
    near.near_enough = others_worth
  }

  for_one = valuing_only(shorter, due.currency, others_worth)
  outcome = @pool.lend(near, budget => search.cheapest_among(for_one, slots, near, edit budget))
  Attempt { deadline: due, waived, others_worth, outcome }
}

// If the others are worth next to nothing, the cheapest plan brings the most of this currency.
fn valuing_only(sheet: Sheet, currency: CurrencyId, others_worth: Fraction) -> Sheet {
  var for_one = copy sheet, all_money = whole(1)
  for at, most in reach.ceilings(sheet, sheet.last_due()) {
    all_money = all_money.plus(sheet.currencies[at].worth.times_int(most))
  }

  share = others_worth.over(fraction.of(all_money.rounded(:ceiling)))
  for at, edit other in for_one.currencies {
    if at != currency { other.worth = other.worth.times(share).reduced() }
  }

  for_one
}

// What all the other currencies are worth together, at most, while one is being raised. If they're
// worth nothing, a search is usually quickest. But with bills in them, or with many quotes, so many
// flows can tie that finding the first takes minutes.
fn trace_cents(sheet: Sheet, slots: [Slot], currency: CurrencyId) -> Fraction {
  trace = fraction.ratio(1, 1000)
  if sheet.needs_other_currencies() { return trace }
  network = Network(valuing_only(sheet, currency, whole(0)), slots)
  var budget = Budget.for_spotting_ties()
  if network.relax_within(edit budget) is none { trace } else { whole(0) }
}

fn Inquiry.missing_after(edit self, most: Attempt) -> Missing {
  Deadline { day, currency } = most.deadline

  // Even a sure search's plan may fall 25 cents short of the most, so a stand-in can't go by it.
  is_exact = most.waived == most.deadline and not @is_stand_in
  if is_exact and most.outcome is :found(found) and found.doubt() is none {
    return :about(-plan.surplus(@sheet, found.plan.steps, currency, day))
  }

  // Suppose that steps could bring all that the search couldn't rule out.
  cost = most.outcome.least_cost() else panic("the deadlines that have a plan aren't ruled out")
  unit = copy @sheet.currencies[currency]
  brought = most.others_worth.minus(cost).over(unit.worth).rounded(:floor).to_i128()
    else panic("no deal brings more than the largest amount")
  var units = -plan.surplus(@sheet, [], currency, day) - brought
  if units <= 0 { units = @missing_by_trial(most.deadline, most.waived) }
  Missing.unsure(unit, units)
}

// Ruling out a sum can be far easier than finding the most that can be raised. So this tries short
// searches with smaller bills, to within a thousandth. The whole has been ruled out already.
fn Inquiry.missing_by_trial(edit self, due: Deadline, waived: Deadline) -> i128 {
  Deadline { day, currency } = due
  var shorter = due.waiving_from(@sheet, waived)
  rest = needed_by(@sheet, due) - needed_by(shorter, due)
  limits = @limits.for_trial()
  var missing: i128 = 1, step = rest
  for _ in 0..10 {
    step -= step / 2
    amount = Amount.of(rest + 1 - (missing + step)) else continue
    shorter.bills.push(Bill { name: "a part", currency, amount, due: day })
    if try_covering(shorter, limits, edit @pool) is :impossible { missing += step }
    _ = shorter.bills.pop()
  }

  missing
}

fn needed_by(sheet: Sheet, due: Deadline) -> i128 {
  plan.due_by(sheet, due.currency, due.day) + plan.reserved_by(sheet, due.currency, due.day)
}

fn gap_at(sheet: Sheet, due: Deadline, missing: Missing) -> Shortfall {
  Deadline { day, currency } = due
  has_reserve = sheet.reserves.any(each => each.currency == currency and each.day <= day)
  Shortfall {
    day,
    currency,
    owed: plan.due_by(sheet, currency, day),
    reserved: if has_reserve { plan.reserved_by(sheet, currency, day) } else { none },
    missing,
  }
}
