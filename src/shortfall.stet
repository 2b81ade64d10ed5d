// For a sheet whose bills can't be covered, finds the first date and currency that can't be met,
// and how much is missing. It does so by planning again with fewer or smaller bills.
import ./calendar { Day }
import ./fraction { Fraction, whole }
import ./network { Network }
import ./outcome { Outcome }
import ./plan { Step }
import ./quotes { Amount, CurrencyId }
import ./reach { Slot }
import ./search { Prospect }
import ./sheet { Bill, Reserve, Sheet, cents_in_a_dollar, dollar }
import ./work { Budget, Limits, Pool }

// The amounts are in the currency's minor units. `raised` is the most that was found for it, with
// all that comes before met. If the search isn't sure, it's instead an amount that no plan exceeds.
pub data Shortfall {
  day: Day,
  currency: CurrencyId,
  owed: i128,              // all its bills by then
  reserved: i128? = none,  // all its reserves by then, if it has any
  raised: i128,
  is_sure: Bool = true,
}

fn Shortfall.needed(self) -> i128 { @owed + (@reserved else 0) }
pub fn Shortfall.missing(self) -> i128 { @needed() - @raised }

// Says whether the sum is worth printing. One that's unsure and under a dollar looks like rounding,
// though far more may be missing.
pub fn Shortfall.is_telling(self, sheet: Sheet) -> Bool {
  worth = sheet.currencies[@currency].worth.times_int(@missing())
  @is_sure or not whole(cents_in_a_dollar).exceeds(worth)
}

// A currency's bills and reserves of one date. Deadlines are taken in this tuple's order.
type Deadline = (Day, CurrencyId)

// The searches for one shortfall, and what they may still do.
type Inquiry { limits: Limits, pool: Pool }

fn Inquiry.prospect(edit self, sheet: Sheet, limits: Limits) -> Prospect {
  @pool.lend(limits, budget => search.prospect(sheet, limits, edit budget))
}

// A search for the most of a deadline's currency, while meeting those before `waived`.
data Attempt { deadline: Deadline, waived: Deadline, others_worth: Fraction, outcome: Outcome }

// For a sheet whose bills can't be covered, returns the first date and currency that can't be met,
// or the first that a search could rule out.
pub fn find(sheet: Sheet, limits: Limits) -> Shortfall {
  deadlines = all_deadlines(sheet)
  var inquiry = Inquiry { limits, pool: Pool.for_date(sheet, limits) }
  (met, ruled_out) = narrow_down(sheet, deadlines, edit inquiry)
  if inquiry.pool.is_spent()
      and gap_without_lots(sheet, deadlines[..=ruled_out], limits) is some(gap) {
    return gap
  }

  inquiry.pool.refill_for_sum(limits)
  most = raise_first_unmet(sheet, deadlines[met..=ruled_out], edit inquiry)
  if most.waived == most.deadline and most.outcome is :found(found) and found.doubt() is none {
    return gap_after(sheet, most.deadline, found.plan.steps)
  }

  gap = least_gap(sheet, most, edit inquiry)
  if gap.is_telling(sheet) or not inquiry.pool.is_spent() { return gap }
  gap_without_lots(sheet, deadlines.filter(each => each <= most.deadline), limits) else gap
}

fn all_deadlines(sheet: Sheet) -> List<Deadline> {
  of_bills = sheet.bills.map(bill => (bill.due, bill.currency))
  of_reserves = sheet.reserves.map(each => (each.day, each.currency))
  Set.of(of_bills + of_reserves).keys().sorted()
}

// Lots can only add to a shortfall, and without them a brief search gets much further. Returns none
// if the sheet has no lots, or if without them the last of these deadlines can't be ruled out.
fn gap_without_lots(sheet: Sheet, deadlines: [Deadline], limits: Limits) -> Shortfall? {
  if not sheet.has_lots() { return none }
  var freer = copy sheet
  var inquiry = Inquiry { limits, pool: Pool.empty() }
  var known = Map<Deadline, Prospect>()
  for edit quote in freer.quotes { quote.lot = none }
  if prospect(freer, try deadlines.last(), edit known, edit inquiry) is not :impossible {
    return none
  }

  (met, ruled_out) = narrow_down(freer, deadlines, edit inquiry)
  most = raise_first_unmet(freer, deadlines[met..=ruled_out], edit inquiry)

  // Even if that search is sure, its plan may fall 25 cents short of the most, so this takes its
  // bound.
  least_gap(freer, most, edit inquiry)
}

// Those before these deadlines have to have a plan, and the last has to be ruled out.
fn raise_first_unmet(sheet: Sheet, deadlines: [Deadline], edit inquiry: Inquiry) -> Attempt {
  for at, deadline in reverse deadlines {
    most = raise_most(sheet, deadline, deadline, edit inquiry)
    match most.outcome {
      // If some that come before can't be met, this one mustn't be blamed for their money too.
      :undecided(_) if at > 0 => return raise_most(sheet, deadline, deadlines[0], edit inquiry)
      :found(_) | :undecided(_) => return most
      :impossible => {}  // That rules out the deadline before.
    }
  }

  panic("the deadlines that have a plan aren't ruled out")
}

// Returns how many of the first deadlines have a plan, and the position of the first that's ruled
// out. Any between them are undecided. The last is known to be ruled out.
fn narrow_down(sheet: Sheet, deadlines: [Deadline], edit inquiry: Inquiry) -> (Int, Int) {
  var known = Map.of_pairs([(deadlines[deadlines.size - 1], Prospect.impossible)])
  first = deadlines[..deadlines.size - 1].partition_point(
    each => prospect(sheet, each, edit known, edit inquiry) is not :impossible
  )

  // This only searches again if a date above was undecided, which may have hidden an earlier one.
  met = deadlines[..first].partition_point(
    each => prospect(sheet, each, edit known, edit inquiry) is :possible
  )
  ruled_out = deadlines.find_where(each => known.get(each) is some(:impossible))
  (met, ruled_out else panic("the last is ruled out"))
}

// Says whether a deadline can be met along with all those before.
fn prospect(
  sheet: Sheet,
  deadline: Deadline,
  edit known: Map<Deadline, Prospect>,
  edit inquiry: Inquiry,
) -> Prospect {
  if known.any((other, found) => other >= deadline and found is :possible) { return :possible }
  (day, currency) = deadline
  known.get_or_insert_by(
    deadline,
    () => inquiry.prospect(cut_short(sheet, day, (day, currency + 1)), copy inquiry.limits),
  )
}

// Searches for the most of a deadline's currency by its day, while meeting those before `waived`.
fn raise_most(
  sheet: Sheet,
  deadline: Deadline,
  waived: Deadline,
  edit inquiry: Inquiry,
) -> Attempt {
  (day, currency) = deadline
  shorter = cut_short(sheet, day, waived)
  slots = reach.slots(shorter)
  others_worth = trace_cents(shorter, slots, currency)
  var near = copy inquiry.limits
  if others_worth.sign() > 0 {
    near.rounding_cents = max(near.rounding_cents - 1, 0)
    near.near_enough = others_worth
  }

  for_one = valuing_only(shorter, currency, others_worth)
  outcome =
    inquiry.pool.lend(near, budget => search.cheapest_among(for_one, slots, near, edit budget))
  Attempt { deadline, waived, others_worth, outcome }
}

// If the others are worth next to nothing, the cheapest plan brings the most of this currency.
fn valuing_only(sheet: Sheet, currency: CurrencyId, others_worth: Fraction) -> Sheet {
  var for_one = copy sheet, all_money = whole(1)
  for at, most in reach.ceilings(sheet, sheet.last_due()) {
    all_money = all_money.plus(sheet.currencies[at].worth.times_int(most))
  }

  share = others_worth.over(fraction.of(all_money.rounded(:ceiling)))
  for at, edit other in for_one.currencies {
    if at != currency { other.worth = other.worth.times(share).reduced() }
  }

  for_one
}

// What all the other currencies are worth together, at most, while one is being raised. If they're
// worth nothing, a search is usually quickest. But with bills in them, or with many quotes, so many
// flows can tie that finding the first takes minutes.
fn trace_cents(sheet: Sheet, slots: [Slot], currency: CurrencyId) -> Fraction {
  trace = fraction.ratio(1, 1000)
  if sheet.needs_other_currencies() { return trace }
  network = Network(valuing_only(sheet, currency, whole(0)), slots)
  var budget = Budget.for_spotting_ties()
  if network.relax_within(edit budget) is none { trace } else { whole(0) }
}

fn gap_after(sheet: Sheet, deadline: Deadline, steps: [Step]) -> Shortfall {
  (day, currency) = deadline
  has_reserve = sheet.reserves.any(each => each.currency == currency and each.day <= day)
  Shortfall {
    day,
    currency,
    owed: plan.due_by(sheet, currency, day),
    reserved: if has_reserve { plan.reserved_by(sheet, currency, day) } else { none },
    raised: plan.balance(sheet, steps, currency, day),
  }
}

// Supposes that steps could bring all that `raise_most` couldn't rule out.
fn least_gap(sheet: Sheet, most: Attempt, edit inquiry: Inquiry) -> Shortfall {
  gap = gap_after(sheet, most.deadline, [])
  cost = most.outcome.least_cost() else panic("the deadlines that have a plan aren't ruled out")
  units = most.others_worth.minus(cost).over(sheet.currencies[gap.currency].worth).rounded(:floor)
  var missing =
    gap.missing() - (units.to_i128() else panic("no deal brings more than the largest amount"))
  if missing <= 0 {
    missing = missing_by_trial(sheet, gap, most.waived, edit inquiry)
  }

  Shortfall { ..gap, raised: gap.needed() - missing, is_sure: false }
}

// Ruling out a sum can be far easier than finding the most that can be raised. So this tries short
// searches with smaller bills, to within a thousandth. The whole has been ruled out already.
fn missing_by_trial(sheet: Sheet, gap: Shortfall, waived: Deadline, edit inquiry: Inquiry) -> i128 {
  Shortfall { day, currency, .. } = gap
  var shorter = cut_short(sheet, day, waived)
  rest =
    gap.needed() - plan.due_by(shorter, currency, day) - plan.reserved_by(shorter, currency, day)
  limits = inquiry.limits.for_trial()
  var missing: i128 = 1, step = rest
  for _ in 0..10 {
    step -= step / 2
    amount = Amount.of(rest + 1 - (missing + step)) else continue
    shorter.bills.push(Bill { name: "a part", currency, amount, due: day })
    if inquiry.prospect(shorter, limits) is :impossible { missing += step }
    _ = shorter.bills.pop()
  }

  missing
}

// Ends the sheet on a day, and waives all from a deadline on. What's waived stays with an amount of
// 0, so that a plan may still take until that day, and sell dollars if it could before.
fn cut_short(sheet: Sheet, day: Day, waived: Deadline) -> Sheet {
  var shorter = copy sheet
  for edit bill in shorter.bills {
    if (bill.due, bill.currency) >= waived { bill = Bill { ..bill, amount: 0, due: day } }
  }

  for edit each in shorter.reserves {
    if (each.day, each.currency) >= waived { each = Reserve { ..each, amount: 0, day } }
  }

  shorter
}
