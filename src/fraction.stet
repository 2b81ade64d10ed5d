// Exact fractions of any size. Rates are multiplied along routes and compared at the last minor
// unit, so nothing in the program is a float.
import big { Integer }

// A fraction isn't kept in lowest terms, so compare two with `compare`, and not with `==`.
pub data Fraction { top: Integer, bottom: Integer } where bottom.sign() > 0

pub fn of(take number: Integer) -> Fraction {
  Fraction { top: number, bottom: Integer.from_int(1) }
}

pub fn whole(number: i128) -> Fraction { of(Integer.from_i128(number)) }

pub fn ratio(top: Int, bottom: Int) -> Fraction {
  require bottom > 0

  Fraction { top: Integer.from_int(top), bottom: Integer.from_int(bottom) }
}

pub fn power_of_ten(exponent: Size) -> Fraction { of(Integer.from_int(10).pow(exponent)) }

// Reads digits with an optional decimal point, such as 1450.25. It takes no sign and no commas.
pub fn read(text: Str) -> Fraction? {
  (before, after) = text.cut('.')
  places = after else ""
  digits = "{before}{places}"
  if before.is_empty() or text.ends_with(".") { return none }
  if not digits.bytes.all(byte => byte.is_digit()) { return none }
  Fraction { top: try Integer.parse_decimal(digits), bottom: power_of_ten(places.size).top }
}

pub fn Fraction.sign(self) -> Int { @top.sign() }

// Returns -1, 0 or 1, as this fraction is less than, equal to or greater than the other.
pub fn Fraction.compare(self, other: Fraction) -> Int {
  @top.mul(other.bottom).compare(other.top.mul(@bottom))
}

pub fn Fraction.exceeds(self, other: Fraction) -> Bool {
  claim result == not @is_at_most(other)

  @compare(other) > 0
}

pub spec fn Fraction.is_at_most(self, other: Fraction) -> Bool {
  @top.value() * other.bottom.value() <= other.top.value() * @bottom.value()
}

pub fn Fraction.plus(self, other: Fraction) -> Fraction {
  if @bottom == other.bottom {
    return Fraction { top: @top.add(other.top), bottom: copy @bottom }
  }

  top = @top.mul(other.bottom).add(other.top.mul(@bottom))
  Fraction { top, bottom: @bottom.mul(other.bottom) }.reduced()
}

pub fn Fraction.minus(self, other: Fraction) -> Fraction {
  @plus(Fraction { top: other.top.neg(), bottom: other.bottom })
}

pub fn Fraction.times(self, other: Fraction) -> Fraction {
  Fraction { top: @top.mul(other.top), bottom: @bottom.mul(other.bottom) }
}

pub fn Fraction.times_int(self, factor: i128) -> Fraction {
  Fraction { top: @top.mul(Integer.from_i128(factor)), bottom: @bottom }
}

pub fn Fraction.over(self, divisor: Fraction) -> Fraction {
  require divisor.sign() > 0

  Fraction { top: @top.mul(divisor.bottom), bottom: @bottom.mul(divisor.top) }
}

pub fn Fraction.reduced(self) -> Fraction {
  common = gcd(@top, @bottom)
  Fraction { top: exact_quotient(@top, common), bottom: exact_quotient(@bottom, common) }
}

pub fn Fraction.rounded(self, rounding: Round) -> Integer {
  @top.div_rounded(@bottom, rounding) else panic("a fraction's bottom is positive")
}

// `floor` is this fraction of `amount`, rounded down.
pub spec fn Fraction.floors_to(self, amount: i128, floor: i128) -> Bool {
  floor * @bottom.value() <= amount * @top.value() < (floor + 1) * @bottom.value()
}

// Writes the nearest number that has so many decimal places, with commas between the thousands.
pub fn Fraction.fixed(self, places: u8) -> Text {
  scaled = @times(power_of_ten(places)).rounded(:half_up)
  digits = scaled.abs().decimal().pad_start(Int(places) + 1, '0')
  point = digits.size - places
  sign = if scaled.negative { "-" } else { "" }
  rest = if places == 0 { "" } else { ".{digits[point..]}" }
  "{sign}{digits[..point].with_commas()}{rest}"
}

// Returns the first item of the greatest size.
pub fn largest<T: Copy>(items: [T], size: fn(T) -> Fraction) -> T? {
  var best = try items.first()
  for item in items {
    if size(item).exceeds(size(best)) { best = item }
  }

  best
}

pub fn gcd(a: Integer, b: Integer) -> Integer { a.magnitude.gcd(b.magnitude).to_integer() }

// Divides by a number that's known to be a factor.
pub fn exact_quotient(multiple: Integer, factor: Integer) -> Integer {
  division = multiple.div_rem_truncated(factor) else panic("a factor isn't zero")
  division.quotient
}
