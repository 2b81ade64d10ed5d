// Business days. Conversions are made and settled only on those.
import time

// A count of days from 1970-01-01.
pub type Day = Int

pub data Calendar { holidays: Set<Day> = Set() }

pub fn read_day(text: Str) -> Day? { (try time.Date.read(text)).day_number() }

pub fn date(day: Day) -> time.Date {
  time.Date.from_day_number(time.DayNumber.of(day) else panic("no day is after a sheet's dates"))
}

pub fn Calendar.is_open(self, day: Day) -> Bool {
  claim result == @is_business_day(day)

  is_weekend = day.floor_mod(7) is 2 | 3  // Day 0 was a Thursday.
  not is_weekend and not @holidays.has(day)
}

// Returns the day itself if it's a business day, or else the next one.
pub fn Calendar.first_open(self, from: Day) -> Day {
  var day = from
  while not @is_open(day) { day += 1 }
  day
}

// Returns the day on which a deal settles, if it takes `lag` business days.
pub fn Calendar.settlement(self, traded: Day, lag: Size) -> Day {
  claim @takes(traded, lag, result)

  var day = traded, passed = 0
  while passed < lag {
    invariant passed <= lag and day >= traded and passed == @open_days(traded, day)

    day += 1
    if @is_open(day) { passed += 1 }
  }

  day
}

// Day 4 was a Monday.
pub spec fn Calendar.is_business_day(self, day: Int) -> Bool {
  (day - 4).floor_mod(7) < 5 and not @holidays.has(day)
}

// Counts the business days after one day, up to and including another.
pub spec fn Calendar.open_days(self, after: Int, last: Int) -> Int {
  decreases max(last - after, 0)

  if last <= after { return 0 }
  @open_days(after, last - 1) + if @is_business_day(last) { 1 } else { 0 }
}

// `arrives` is exactly `lag` business days after `traded`.
pub spec fn Calendar.takes(self, traded: Int, lag: Int, arrives: Int) -> Bool {
  arrives >= traded
    and @open_days(traded, arrives) == lag
    and (arrives == traded or @is_business_day(arrives))
}
