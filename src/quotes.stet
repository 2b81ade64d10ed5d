// A quote, and what it pays for each amount.
import big { Integer }
import ./fraction { Fraction }

// The largest amount of one currency, in minor units. It's a trillion coins that have 18 decimals.
pub const max_amount: i128 = 1_000_000_000_000_000_000_000_000_000_000

pub type Amount = i128 where 0 <= it <= max_amount

pub type Lot = i128 where 1 <= it <= max_amount

// A position in the sheet's list of currencies.
pub type CurrencyId = Size

// The price of any conversion that spends from `low` to `high`. The rate is in minor units received
// for each minor unit converted, after the spread and any percentage fees.
pub data Tier { low: Amount, high: Amount, rate: Fraction } where rate.sign() > 0

pub data Quote {
  name: Text,
  from: CurrencyId,
  to: CurrencyId,
  is_daily: Bool = false,  // one deal on each business day, and not one in all
  lag: Size = 0,           // business days until the money arrives
  fee_before: Amount = 0,  // taken out of what's spent
  fee_after: Amount = 0,   // taken out of what's received
  lot: Lot? = none,        // what's spent is a whole number of these
  tiers: List<Tier>,       // in rising order, and not overlapping
  // Every rate on the quote's lines, before spreads and fees, whether or not a tier has kept it.
  written_rates: List<Fraction> = [],
}

// Whatever the quote takes is a multiple of this.
pub fn Quote.increment(self) -> Lot { @lot else 1 }

// These return the nearest multiple of the increment, at or below an amount and at or above it.
pub fn Quote.lots_down(self, amount: i128) -> i128 {
  if @lot is some(lot) { amount - amount.floor_mod(lot) } else { amount }
}

pub fn Quote.lots_up(self, amount: i128) -> i128 { -@lots_down(-amount) }

// Returns what spending this much brings, rounded down. Returns none if the quote doesn't take that
// amount, or if the fees would leave nothing.
pub fn Quote.payout(self, spend: Amount) -> Amount? {
  claim if result is some(paid) { @offers(spend, paid) }

  if @lots_down(spend) != spend { return none }
  tier = try @tiers.first_where(each => each.low <= spend <= each.high)
  converted = tier.rate.times_int(spend - @fee_before).rounded(:floor)
  received = try converted.sub(Integer.from_i128(@fee_after)).to_i128()
  if 1 <= received <= max_amount { received } else { none }
}

// A tier takes this spend, which is in whole lots, and `receive` is the last whole unit that it
// pays after both fees.
pub spec fn Quote.offers(self, spend: i128, receive: i128) -> Bool {
  receive >= 1 and (if @lot is some(lot) { spend % lot == 0 }) and any tier in @tiers {
    tier.low <= spend <= tier.high
      and tier.rate.floors_to(spend - @fee_before, receive + @fee_after)
  }
}

// Returns what spending this much at a tier's rate would bring if minor units could be split.
pub fn Quote.unrounded_payout(self, tier: Tier, spend: Fraction) -> Fraction {
  tier.rate.times(spend.minus(fraction.whole(@fee_before))).minus(fraction.whole(@fee_after))
}

// Returns the least spend in whole lots that brings `wanted` at a tier's rate, whatever the tier's
// range. Returns none if that's more than any amount.
pub fn Quote.spend_for(self, tier: Tier, wanted: i128) -> Amount? {
  converted = fraction.whole(wanted + @fee_after).over(tier.rate).rounded(:ceiling)
  least = try Amount.of(try converted.add(Integer.from_i128(@fee_before)).to_i128())
  Amount.of(@lots_up(least))
}

// Returns the parts of the tiers that lie from `low` to `high`, and that `payout` accepts. Each is
// trimmed at both ends to a spend that wastes nothing, where a unit or a lot less would bring less.
pub fn Quote.tiers_within(self, low: Amount, high: Amount) -> List<Tier> {
  @tiers.filter_map(
    tier => @trimmed(tier, @lots_up(max(low, tier.low)), @lots_down(min(high, tier.high)))
  )
}

fn Quote.trimmed(self, tier: Tier, low: i128, high: i128) -> Tier? {
  first_paying = max(@lots_up(tier.low), try @spend_for(tier, 1))
  last_paying = if @spend_for(tier, max_amount + 1) is some(too_much) {
    min(high, too_much - @increment())
  } else {
    high
  }

  if max(low, first_paying) > last_paying { return none }

  paid = @sure_payout(last_paying)
  top = max(first_paying, try @spend_for(tier, paid))
  bottom = if low <= first_paying {
    first_paying
  } else {
    try @spend_for(tier, @sure_payout(low - @increment()) + 1)
  }

  if bottom <= top { Tier { low: bottom, high: top, rate: tier.rate } } else { none }
}

// Like `payout`, for an amount that's within one of `tiers_within`.
pub fn Quote.sure_payout(self, spend: Amount) -> Amount {
  @payout(spend) else panic("the amount is within a tier, and is more than the fees")
}

// Up to this size, one deal pays at least as much as any two that it could be split into.
pub fn Quote.merges_up_to(self) -> Amount {
  var top = @tiers.first() else return max_amount
  for tier in @tiers[1..] {
    if tier.low != top.high + 1 or top.rate.exceeds(tier.rate) { break }
    top = tier
  }

  top.high
}

pub fn Quote.best_rate(self) -> Fraction { @best_tier()?.rate else fraction.whole(0) }

// Returns none if the quote has been closed, and has no tiers.
pub fn Quote.best_tier(self) -> Tier? {
  claim if result is some(tier) { @is_best(tier) } else { @tiers.is_empty() }

  var best = try @tiers.first()
  for at, tier in @tiers {
    invariant @tiers.has(best) and every seen in @tiers[..at] { seen.rate.is_at_most(best.rate) }

    if tier.rate.exceeds(best.rate) { best = tier }
  }

  best
}

pub spec fn Quote.is_best(self, tier: Tier) -> Bool {
  @tiers.has(tier) and every other in @tiers { other.rate.is_at_most(tier.rate) }
}
