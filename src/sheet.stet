// Everything that the finance lead has entered.
import ./calendar { Calendar, Day }
import ./fraction { Fraction }
import ./quotes { Amount, CurrencyId, Quote }

// Every sheet's first currency is the US dollar.
pub const dollar: CurrencyId = 0

pub const cents_in_a_dollar = 100

// `worth` is what one minor unit is worth to the company, in US cents.
pub data Currency { code: Text, places: u8, worth: Fraction }

// Money that can be spent from `day` on.
pub data Holding { currency: CurrencyId, amount: Amount, day: Day }

pub data Bill { name: Text, currency: CurrencyId, amount: Amount, due: Day }

// Money that has to be there at the end of `day`, and of every day after it.
pub data Reserve { currency: CurrencyId, amount: Amount, day: Day }

pub data Sheet {
  today: Day,
  calendar: Calendar = Calendar {},
  currencies: List<Currency> = [us_dollar()],
  holdings: List<Holding> = [],
  bills: List<Bill> = [],
  reserves: List<Reserve> = [],  // none is after the last due date
  quotes: List<Quote> = [],
}

pub fn us_dollar() -> Currency {
  Currency { code: "USD", places: 2, worth: fraction.whole(1) }
}

// Writes a count of minor units as in "1,250.00 EUR".
pub fn Currency.show(self, units: i128) -> Text {
  number = fraction.whole(units).over(fraction.power_of_ten(@places))
  "{number.fixed(@places)} {@code}"
}

// The last day on which a conversion can help to pay a bill.
pub fn Sheet.last_due(self) -> Day { @bills.map(bill => bill.due).max() else @today }

// Dollars may be sold only if this is true.
pub fn Sheet.needs_other_currencies(self) -> Bool {
  @bills.any(bill => bill.currency != dollar) or @reserves.any(each => each.currency != dollar)
}

pub fn Sheet.has_lots(self) -> Bool { @quotes.any(quote => quote.lot is not none) }

// The days on which more of a currency has to be there, in no order.
pub fn Sheet.deadlines(self, currency: CurrencyId) -> List<Day> {
  @bills.filter_map(bill => if bill.currency == currency { bill.due } else { none })
    + @reserves.filter_map(each => if each.currency == currency { each.day } else { none })
}

pub fn Sheet.with_a_dollar_due(self, due: Day) -> Sheet {
  extra = Bill { name: "one more dollar", currency: dollar, amount: cents_in_a_dollar, due }
  Sheet { ..self, bills: @bills + [extra] }
}

// What a conversion adds to the worth of the company's money, in US cents. It's usually negative.
pub fn Sheet.gain(self, quote: Quote, spend: Fraction, receive: Fraction) -> Fraction {
  receive.times(@currencies[quote.to].worth).minus(spend.times(@currencies[quote.from].worth))
}
