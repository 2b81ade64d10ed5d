type Bottom = Int where 1 <= it <= 1000

test "arithmetic agrees with cross-multiplying" (a: i16, b: Bottom, c: i16, d: Bottom) {
  x = ratio(a, b)
  y = ratio(c, d)
  expect x.plus(y).compare(ratio(a * d + c * b, b * d)) == 0
  expect x.minus(y).compare(ratio(a * d - c * b, b * d)) == 0
  expect x.times(y).compare(ratio(Int(a) * c, b * d)) == 0
  expect x.over(ratio(d, b)).compare(ratio(a, d)) == 0
  expect x.compare(y) == (a * d - c * b).sign()
  expect x.rounded(:floor).to_int() == Int(a).floor_div(b)
}

expect read("1450.25")?.reduced() == ratio(5801, 4)
expect read("0")?.sign() == 0

test "only plain decimals are read" {
  expect read(each("", ".", ".5", "5.", "-1", "+1", "1,085", "1e3", "1.2.3", "½")) is none
}

expect ratio(123_456_789, 100).fixed(2) == "1,234,567.89"
expect ratio(-1, 8).fixed(2) == "-0.13"
expect ratio(-1, 1000).fixed(2) == "0.00"
expect ratio(2500, 1).fixed(0) == "2,500"
