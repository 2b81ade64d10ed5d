// Finds quotes that would turn money into more of the same money.
import ./fraction { Fraction }
import ./quotes { Quote }
import ./sheet { Sheet }

// `quotes` are in the order of travel, and `growth` is what one unit becomes on the way round.
pub data Loop { quotes: List<Quote>, growth: Fraction }

// Returns profitable loops that share no quote, and without whose quotes no such loop is left. Each
// quote counts at its best tier, and with no flat fee.
pub fn suspects(sheet: Sheet) -> List<Loop> {
  var left = sheet.quotes, found = List<Loop>()
  while find_loop(left, sheet.currencies.size) is some(positions) {
    var growth = fraction.whole(1)
    for at in positions { growth = growth.times(left[at].best_rate()) }
    found.push(Loop { quotes: positions.map(at => left[at]), growth })
    for at in reverse positions.sorted() { _ = left.remove(at) }
  }

  found
}

// This is Bellman-Ford, with products in place of sums. Starting from one unit of any currency, it
// tracks the most of each that can be reached. Only a loop can keep that growing for as many rounds
// as there are currencies.
fn find_loop(offered: [Quote], currency_count: Size) -> List<Int>? {
  rates = offered.map(quote => quote.best_rate())
  var most = List.filled(currency_count, fraction.whole(1))
  var reached_by = List<Int?>.filled(currency_count, none)
  var last_grown: Int? = none
  for _ in 0..currency_count {
    last_grown = none
    for at, quote in offered {
      reached = most[quote.from].times(rates[at])
      if reached.exceeds(most[quote.to]) {
        most[quote.to] = reached
        reached_by[quote.to] = at
        last_grown = quote.to
      }
    }

    if last_grown is none { break }
  }

  trace_back(offered, reached_by, try last_grown)
}

// Follows the quotes backward from a currency until one comes up again. Returns the loop, starting
// with the quote that's first in the sheet.
fn trace_back(offered: [Quote], reached_by: [Int?], start: Int) -> List<Int> {
  var trail = List<Int>(), currency = start
  loop {
    at = reached_by[currency] else panic("a currency that keeps growing is fed by a loop")
    if trail.find(at) is some(repeat) {
      circle = trail[repeat..].reversed()
      first = circle.find_min_by(each => each) else panic("a loop has a quote")
      return circle[first..] + circle[..first]
    }

    trail.push(at)
    currency = offered[at].from
  }
}
