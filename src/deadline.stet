// The order in which a shortfall takes bills and reserves, and sheets that stop partway through it.
import ./calendar { Day }
import ./quotes { CurrencyId }
import ./sheet { Bill, Reserve, Sheet }

// A currency's bills and reserves of one date. Deadlines go by date, and then by currency.
pub data Deadline { day: Day, currency: CurrencyId }

pub Deadline is Ordered

// Returns the sheet's deadlines, in order.
pub fn all(sheet: Sheet) -> List<Deadline> {
  Set.of(sheet.bills.map(of_bill) + sheet.reserves.map(of_reserve)).keys().sorted()
}

fn of_bill(bill: Bill) -> Deadline { Deadline { day: bill.due, currency: bill.currency } }
fn of_reserve(each: Reserve) -> Deadline { Deadline { day: each.day, currency: each.currency } }

// Ends the sheet on this deadline's day, and waives all that come after it.
pub fn Deadline.waiving_later(self, sheet: Sheet) -> Sheet {
  cut_short(sheet, @day, other => other > self)
}

// Ends the sheet on this deadline's day, and waives `first` and all that come after that.
pub fn Deadline.waiving_from(self, sheet: Sheet, first: Deadline) -> Sheet {
  cut_short(sheet, @day, other => other >= first)
}

// What's waived stays with an amount of 0, so that a plan may still take until that day, and sell
// dollars if it could before.
fn cut_short(sheet: Sheet, day: Day, is_waived: fn(Deadline) -> Bool) -> Sheet {
  var shorter = copy sheet
  for edit bill in shorter.bills {
    if is_waived(of_bill(bill)) { bill = Bill { ..bill, amount: 0, due: day } }
  }

  for edit each in shorter.reserves {
    if is_waived(of_reserve(each)) { each = Reserve { ..each, amount: 0, day } }
  }

  shorter
}
