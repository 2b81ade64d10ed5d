// Reads the values that a sheet's lines are made of: dates, amounts, rates and percentages.
import ./calendar { Day }
import ./fraction { Fraction }
import ./quotes { Amount, CurrencyId }
import ./sheet { Currency }

// What's wrong with a line, in words for the user.
pub data Mistake { message: Text }

pub fn mistake(take message: Text) -> Mistake { Mistake { message } }

pub fn day(word: Str) -> Day {
  calendar.read_day(word) else fail mistake("'{word}' isn't a date such as 2027-01-15")
}

pub fn currency(currencies: [Currency], code: Str) -> CurrencyId {
  currencies.find_where(each => each.code == code)
    else fail mistake("{code} needs a 'currency' line above this one")
}

// A name is printed in the plan, so it mustn't be able to garble the terminal.
pub fn name(text: Str) -> Text {
  if text.chars.any(char => char.is_unsafe_to_print()) {
    fail mistake("a name can't hold a control character")
  }

  text
}

// Reads an amount such as 12,500.50. Commas may only set off thousands, so that an amount that's
// written the Argentine way is refused and not misread.
pub fn amount(word: Str, unit: Currency) -> Amount {
  plain = word.replace(",", "")
  if word.has(',') and (plain.with_commas() != word or word.starts_with("0")) {
    fail mistake("'{word}' isn't an amount such as 12,500.50")
  }

  number = fraction.read(plain) else fail mistake("'{word}' isn't an amount such as 12,500.50")
  if (plain.cut('.').1 else "").size > unit.places {
    fail mistake("'{word}' has too many decimals, as {unit.code} has {unit.places}")
  }

  units = number.times(fraction.power_of_ten(unit.places)).rounded(:floor)
  if units.to_i128() is some(count) and Amount.of(count) is some(fitting) { return fitting }
  fail mistake("'{word}' is more than the largest amount, {unit.show(quotes.max_amount)}")
}

// Reads a price such as "1450 ARS per USD", which may name the pair either way round. Returns the
// minor units of `to` that one minor unit of `from` buys.
pub fn rate(price: [Str], from: Currency, to: Currency) -> Fraction {
  [word, top, "per", bottom] =
    price else fail mistake("expected a rate, as in 'NUMBER {from.code} per {to.code}'")
  number =
    fraction.read(word) else fail mistake("'{word}' isn't a rate such as 1450.25, with no commas")
  if number.sign() <= 0 { fail mistake("a rate has to be more than 0") }

  scale = fraction.power_of_ten(to.places).over(fraction.power_of_ten(from.places))
  if top == to.code and bottom == from.code { return scale.times(number).reduced() }
  if top == from.code and bottom == to.code { return scale.over(number).reduced() }
  fail mistake("this rate has to be between {from.code} and {to.code}")
}

// Reads a percentage such as 0.35%, as a share of 1.
pub fn share(word: Str) -> Fraction {
  if word.strip_suffix("%") is some(digits) and fraction.read(digits) is some(percent) {
    if fraction.whole(100).exceeds(percent) { return percent.over(fraction.whole(100)) }
  }

  fail mistake("'{word}' isn't a percentage below 100, such as 0.35%")
}
