// Removes conversions that nobody would bother to make. The cheapest plan sometimes sends the few
// minor units that a large step left over through a quote with no flat fee, to gain part of a cent.
import ./calendar { Day }
import ./fraction { whole }
import ./outcome { Found, Outcome }
import ./plan { Step }
import ./reach { Slot }
import ./rules
import ./search
import ./sheet { Sheet, cents_in_a_dollar }
import ./work { Budget, Limits }

// Plans again without each step that brings less than a dollar's worth. It keeps the new plan if
// that's still within the allowance for rounding.
pub fn sweep(sheet: Sheet, take found: Found, limits: Limits) -> Found {
  proved require rules.all_hold(sheet, found.plan.steps)
  claim rules.all_hold(sheet, result.plan.steps)

  allowed = found.most_allowed(limits)
  var tried = Set<(Size, Day?)>()
  loop {
    // Planning again can shrink another step to a crumb, so each is picked from the latest plan.
    crumb = found.plan.steps.first_where(
      step => is_crumb(sheet, step) and not tried.has(slot_of(sheet, step))
    ) else break
    tried.add(slot_of(sheet, crumb))
    others = found.plan.steps.filter(step => step != crumb)
    :found(other) = plan_again(sheet, others, limits) else continue
    if other.cost.exceeds(allowed) { continue }
    found.plan = plan.approve(sheet, other.plan.steps)
      else panic("a plan for some of the quotes is a plan for the whole sheet")
    found.cost = other.cost
  }

  found
}

fn is_crumb(sheet: Sheet, step: Step) -> Bool {
  whole(cents_in_a_dollar).exceeds(sheet.currencies[step.to].worth.times_int(step.receive))
}

fn slot_of(sheet: Sheet, step: Step) -> (Size, Day?) {
  (step.quote, if sheet.quotes[step.quote].is_daily { step.day } else { none })
}

// Finds the cheapest plan that has no steps but these, with any amounts. If one of their quotes is
// daily, they all keep their days, or the crumb could come back on another.
fn plan_again(sheet: Sheet, steps: [Step], limits: Limits) -> Outcome {
  if not steps.any(step => sheet.quotes[step.quote].is_daily) {
    return search.cheapest(with_only_quotes_of(sheet, steps), limits)
  }

  slots =
    steps.sorted_by(step => step.quote).map(step => Slot { quote: step.quote, days: [step.day] })
  var budget = Budget.unlimited()
  search.cheapest_among(sheet, slots, limits, edit budget)
}

// The quotes that are closed keep their positions, which steps refer to.
fn with_only_quotes_of(sheet: Sheet, steps: [Step]) -> Sheet {
  var smaller = copy sheet
  for at, edit quote in smaller.quotes {
    if not steps.any(step => step.quote == at) { quote.tiers.clear() }
  }

  smaller
}
