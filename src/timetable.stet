// Puts steps in the order in which they're to be carried out.
import ./calendar { Day }
import ./plan { Step }
import ./sheet { Sheet }

// Moves each step to the first day that its money allows and its quote is free, since a quote only
// gets staler, and sorts the steps by date. Each of `steps` has to come after those that feed it,
// and after the earlier steps of its quote.
pub fn earliest(sheet: Sheet, take steps: List<Step>) -> List<Step> {
  var moved = steps
  for at in 0..moved.size {
    step = moved[at]
    arrivals = sheet.holdings.filter(each => each.currency == step.from).map(each => each.day)
      + moved.filter(each => each.to == step.from).map(each => each.arrives)
    taken = moved[..at].filter(each => each.quote == step.quote).map(each => each.day)
    for day in arrivals.map(each => first_free(sheet, taken, each)).sorted() {
      if day >= step.day { break }
      moved[at] = Step(sheet, step.quote, day, step.spend)
      if not is_overdrawn(sheet, moved) { break }
      moved[at] = step
    }
  }

  // The sort is stable, so within a day a step still follows those that feed it.
  moved.sorted_by(step => step.day)
}

fn first_free(sheet: Sheet, taken: [Day], from: Day) -> Day {
  var day = sheet.calendar.first_open(from)
  while taken.has(day) { day = sheet.calendar.first_open(day + 1) }
  day
}

fn is_overdrawn(sheet: Sheet, steps: [Step]) -> Bool {
  steps.any(step => plan.balance(sheet, steps, step.from, step.day) < 0)
}
