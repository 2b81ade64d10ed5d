// Finds quotes with a rate so far from the worths that it's likely to be mistyped.
import ./fraction { Fraction }
import ./quotes { Quote }
import ./sheet { Sheet }

// Returns the quotes in the sheet's order.
pub fn suspects(sheet: Sheet) -> List<Quote> {
  claim result == sheet.quotes.filter(quote => not is_near_the_worths(sheet, quote))

  sheet.quotes.filter(quote => has_far_rate(sheet, quote))
}

fn has_far_rate(sheet: Sheet, quote: Quote) -> Bool {
  claim result == not is_near_the_worths(sheet, quote)

  (given, unit) = (sheet.currencies[quote.from].worth, sheet.currencies[quote.to].worth)
  quote.written_rates.any(rate => {
    brought = rate.times(unit)
    brought.exceeds(given.times_int(5)) or given.exceeds(brought.times_int(5))
  })
}

// At each rate that's written in the quote, what comes in is worth from a fifth to five times what
// goes out. This is on whole numbers, so it shares no arithmetic with the code.
spec fn is_near_the_worths(sheet: Sheet, quote: Quote) -> Bool {
  from = sheet.currencies.get(quote.from)?.worth else return false
  to = sheet.currencies.get(quote.to)?.worth else return false
  every rate in quote.written_rates { is_within_five_times(rate, from, to) }
}

spec fn is_within_five_times(rate: Fraction, from: Fraction, to: Fraction) -> Bool {
  comes_in = rate.top.value() * to.top.value() * from.bottom.value()
  goes_out = from.top.value() * rate.bottom.value() * to.bottom.value()
  comes_in <= 5 * goes_out and goes_out <= 5 * comes_in
}
