// Puts steps in the order in which they're to be carried out.
import ./plan { Step }
import ./sheet { Sheet }

// Moves each step to the first day that its money allows, since a quote only gets staler, and sorts
// the steps by date. Each of `steps` has to come after those that feed it.
pub fn earliest(sheet: Sheet, take steps: List<Step>) -> List<Step> {
  var moved = steps
  for at in 0..moved.size {
    step = moved[at]
    arrivals = sheet.holdings.filter(each => each.currency == step.from).map(each => each.day)
      + moved.filter(each => each.to == step.from).map(each => each.arrives)
    for day in arrivals.map(each => sheet.calendar.first_open(each)).sorted() {
      if day >= step.day { break }
      moved[at] = Step(sheet, step.quote, day, step.spend)
      if not is_overdrawn(sheet, moved) { break }
      moved[at] = step
    }
  }

  // The sort is stable, so within a day a step still follows those that feed it.
  moved.sorted_by(step => step.day)
}

fn is_overdrawn(sheet: Sheet, steps: [Step]) -> Bool {
  steps.any(step => plan.balance(sheet, steps, step.from, step.day) < 0)
}
