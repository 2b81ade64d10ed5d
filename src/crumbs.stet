// Removes conversions that nobody would bother to make. The cheapest plan sometimes sends the few
// minor units that a large step left over through a quote with no flat fee, to gain part of a cent.
import ./fraction { whole }
import ./plan { Step }
import ./rules
import ./search { Found, Limits }
import ./sheet { Sheet }

const crumb_cents = 100

// Plans again without each step that brings less than a dollar's worth. It keeps the new plan if
// that's still within the allowance for rounding.
pub fn sweep(sheet: Sheet, take found: Found, limits: Limits) -> Found {
  proved require rules.all_hold(sheet, found.plan.steps)
  claim rules.all_hold(sheet, result.plan.steps)

  allowed = found.unrounded_cost.plus(whole(limits.rounding_cents))
  var tried = Set<Size>()
  loop {
    // Planning again can shrink another step to a crumb, so each is picked from the latest plan.
    crumb = found.plan.steps.first_where(
      step => is_crumb(sheet, step) and not tried.has(step.quote)
    ) else break
    tried.add(crumb.quote)
    :found(other) = search.cheapest(without(sheet, found.plan.steps, crumb), limits) else continue
    if other.cost.exceeds(allowed) { continue }
    found.doubt = found.doubt.map(doubt => doubt.plus(other.cost).minus(found.cost))
    found.plan = plan.approve(sheet, other.plan.steps)
      else panic("a plan for some of the quotes is a plan for the whole sheet")
    found.cost = other.cost
  }

  found
}

fn is_crumb(sheet: Sheet, step: Step) -> Bool {
  whole(crumb_cents).exceeds(sheet.currencies[step.to].worth.times_int(step.receive))
}

// Leaves only the quotes of the other steps open. They keep their positions, which steps refer to.
fn without(sheet: Sheet, steps: [Step], crumb: Step) -> Sheet {
  var smaller = copy sheet
  for at, edit quote in smaller.quotes {
    if at == crumb.quote or not steps.any(step => step.quote == at) { quote.tiers.clear() }
  }

  smaller
}
