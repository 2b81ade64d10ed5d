fn on(text: Str) -> Day { read_day(text) else panic("that's a date") }

test "the weekend is Saturday and Sunday" (day: time.DayNumber) {
  expect Calendar {}.is_open(day) == (date(day).weekday() <= 5)
}

test "settlement skips weekends and holidays" {
  friday = on("2027-01-08")
  calendar = Calendar { holidays: Set.of([on("2027-01-12")]) }
  expect calendar.settlement(friday, 0) == friday
  expect calendar.settlement(friday, 1) == on("2027-01-11")
  expect calendar.settlement(friday, 2) == on("2027-01-13")
  expect calendar.settlement(friday, 5) == on("2027-01-18")
  expect calendar.first_open(friday) == friday
  expect calendar.first_open(friday + 1) == on("2027-01-11")
}

expect read_day("2027-02-29") is none
