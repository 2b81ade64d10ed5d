// Gathers the lines of one quote, and folds its rates, spreads and percentage fees into tiers.
import ./fraction { Fraction }
import ./quotes { Amount, CurrencyId, Lot, Quote, Tier, max_amount }
import ./sheet { Currency, Sheet }
import ./words { mistake }

// What a `tier` line doesn't give is the same as in the tier below it.
data TierLine { start: Amount, rate: Fraction? = none, spread: Fraction? = none }

data Side { id: CurrencyId, unit: Currency, flat_fee: Amount = 0 }

pub type Terms {
  name: Text,
  from: Side,
  to: Side,
  rate: Fraction? = none,
  spread: Fraction? = none,
  fee_share: Fraction = fraction.whole(0),
  lag: Size? = none,
  least: Amount? = none,
  most: Amount? = none,
  lot: Lot? = none,
  is_daily: Bool = false,
  tier_lines: List<TierLine> = [],
}
  claim every at, line in @tier_lines {
    line.start >= 1 and every below in @tier_lines[..at] { below.start < line.start }
  }

pub fn is_term(word: Str) -> Bool {
  word is "rate" | "spread" | "fee" | "settles" | "min" | "max" | "lot" | "tier" | "daily"
}

// Starts a quote from its first line.
pub fn Terms.new(sheet: Sheet, heading: [Str]) -> Terms {
  [_, name, from, "to", to] =
    heading else fail mistake("expected 'quote NAME CURRENCY to CURRENCY'")
  if sheet.quotes.any(each => each.name == name) { fail mistake("two quotes are named {name}") }
  if from == to { fail mistake("a quote is between two different currencies") }
  Terms { name: words.name(name), from: side(sheet, from), to: side(sheet, to) }
}

fn side(sheet: Sheet, code: Str) -> Side {
  id = words.currency(sheet.currencies, code)
  Side { id, unit: sheet.currencies[id] }
}

pub fn Terms.add(edit self, line: [Str]) {
  match line {
    ["rate", ..] => set_once(edit @rate, words.rate(line[1..], @from.unit, @to.unit))
    ["spread", percent] => set_once(edit @spread, words.share(percent))
    ["fee", percent] => @fee_share = @fee_share.plus(words.share(percent))
    ["fee", amount, code] => @add_flat_fee(amount, code)
    ["settles", lag] => set_once(edit @lag, read_lag(lag))
    ["min", amount, code] => set_once(edit @least, @size(amount, code))
    ["max", amount, code] => set_once(edit @most, @size(amount, code))
    ["lot", amount, code] => set_once(
      edit @lot,
      Lot.of(@size(amount, code)) else fail mistake("a lot has to be more than 0"),
    )
    ["tier", amount, code, _, ..] => @add_tier(@size(amount, code), line[3..])
    ["daily"] if @is_daily => fail repeated_term()
    ["daily"] => @is_daily = true
    else => fail mistake("expected {usage(line[0])}")
  }
}

table usage(term: Str) -> Str {
  "spread"  => "'spread PERCENT%'"
  "fee"     => "'fee PERCENT%' or 'fee AMOUNT CURRENCY'"
  "settles" => "'settles T+DAYS'"
  "tier"    => "'tier AMOUNT CURRENCY', and then a rate, a spread or both"
  "daily"   => "nothing after 'daily'"
  else      => "an amount and its currency"
}

fn set_once<T: Owned>(edit slot: T?, take value: T) {
  if slot is not none { fail repeated_term() }
  slot = value
}

fn repeated_term() -> words.Mistake { mistake("the quote already has this term") }

fn read_lag(word: Str) -> Size {
  lag = word.strip_prefix("T+")?.parse_digits(10)
  if lag is some(days) and 0 <= days <= 9999 { return days }
  fail mistake("expected business days from T+0 to T+9999, but found '{word}'")
}

fn Terms.size(self, amount: Str, code: Str) -> Amount {
  if code != @from.unit.code {
    fail mistake("a size is in the currency that's spent, {@from.unit.code}")
  }

  words.amount(amount, @from.unit)
}

fn Terms.add_flat_fee(edit self, amount: Str, code: Str) {
  if code != @from.unit.code and code != @to.unit.code {
    fail mistake("this quote's fees are in {@from.unit.code} or {@to.unit.code}")
  }

  edit payer = if code == @from.unit.code { @from } else { @to }
  payer.flat_fee = Amount.of(payer.flat_fee + words.amount(amount, payer.unit))
    else fail mistake("the fees add up to more than the largest amount")
}

fn Terms.add_tier(edit self, start: Amount, price: [Str]) {
  if start <= (@tier_lines.last()?.start else 0) {
    fail mistake("a tier has to start above 0, and above the tier before it")
  }

  var tier = TierLine { start }
  if price is ["rate", _, _, _, _, ..] { tier.rate = words.rate(price[1..5], @from.unit, @to.unit) }
  match price[if tier.rate is none { 0 } else { 5 }..] {
    [] => {}
    ["spread", percent] => tier.spread = words.share(percent)
    else => fail mistake("expected {usage("tier")}")
  }

  @tier_lines.push(tier)
}

pub fn Terms.finish(self) -> Quote {
  claim if succeeds {
    @are_sound(result.tiers) and @has_no_rate_but(result.written_rates)
  }

  claim if succeeds { result.is_daily == @is_daily and result.lot == @lot }

  lag = @lag else fail mistake("{@name} needs a line such as 'settles T+1'")
  tiers = @tiers()
  if tiers.is_empty() {
    fail mistake("{@name} takes no amount between its min and its max")
  }

  if @lot is some(lot) and not tiers.any(tier => tier.low <= tier.high - tier.high % lot) {
    fail mistake("{@name} takes no whole number of lots between its min and its max")
  }

  Quote {
    name: @name,
    from: @from.id,
    to: @to.id,
    is_daily: @is_daily,
    lag,
    fee_before: @from.flat_fee,
    fee_after: @to.flat_fee,
    lot: @lot,
    tiers,
    written_rates: ([TierLine { start: 1, rate: @rate }] + @tier_lines).filter_map(
      line => line.rate
    ),
  }
}

spec fn Terms.has_no_rate_but(self, rates: [Fraction]) -> Bool {
  (if @rate is some(rate) { rates.has(rate) }) and every line in @tier_lines {
    if line.rate is some(rate) { rates.has(rate) }
  }
}

// No tier takes an amount below the min or above the max, and no amount has two prices.
spec fn Terms.are_sound(self, tiers: [Tier]) -> Bool {
  every at, tier in tiers {
    (@least else 1) <= tier.low <= tier.high <= (@most else max_amount)
      and every below in tiers[..at] { below.high < tier.low }
  }
}

fn Terms.tiers(self) -> List<Tier> {
  claim if succeeds { @are_sound(result) }

  one = fraction.whole(1)
  if not one.exceeds(@fee_share) { fail mistake("{@name} has fees of 100% or more") }
  var rate = @rate else fail mistake("{@name} needs a 'rate' line")
  var spread = @spread else fraction.whole(0)
  var tiers = List<Tier>()
  lines = [TierLine { start: 1 }] + @tier_lines
  for index, line in lines {
    invariant if lines.get(index) is some(next) {
      every tier in tiers { tier.high < next.start }
    }

    if line.rate is some(given) { rate = given }
    if line.spread is some(given) { spread = given }
    end = if lines.get(index + 1) is some(next) { next.start - 1 } else { max_amount }
    (low, high) = (max(line.start, @least else 1), min(end, @most else max_amount))
    net_rate = rate.times(one.minus(spread)).times(one.minus(@fee_share)).reduced()
    if low <= high { tiers.push(Tier { low, high, rate: net_rate }) }
  }

  tiers
}
