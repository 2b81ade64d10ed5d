# Notes

## Open questions about the spec
- **Does a tier price the whole conversion, or only the part above its threshold?** The whole
  conversion, as a bank's desk quotes it. An order book's depth can be entered as several quotes,
  each with a `max`.
- **May a quote be used twice?** No: a quote is one deal. So a plan never slices a conversion to get
  around a limit or a tier. To allow two deals, enter the quote twice under different names. But with
  one bank's quote, and pesos that come in before each of two bills, I'm told that the bills can't be
  covered, and not why. The alternative is to allow a quote once on each day.
- **What is "value"?** What's left after the bills, at the worth in dollars that the user gives each
  currency. Argentina has several exchange rates, so the program doesn't guess one. If a quote pays
  more than the worths say, the plan may convert more than the bills need, and notes that.
- **May a plan go out of a currency and back into it?** No, and it never sells dollars. That gives up
  a rare saving (buying a few euros to reach a better tier for selling euros), but no plan can trade
  on a loop, or pay for a step with that step's own proceeds. It also means that 990 EUR can't be
  topped up to a `min` of 1,000, even if that's the only way to cover a bill.
- **Is a loop suspect if only a flat fee or a size limit keeps it from paying?** Yes. Its rates are
  just as likely to be mistyped.

## Rules that must always hold
1. Every bill is paid in full, with dollars that have arrived by the day it's due.
2. No step spends money that I don't have yet.
3. Every step is a deal that I was quoted, in whole minor units, and never counts on a fraction of a
   unit more than the quote pays, or on a day earlier than it settles.
4. If my quotes form a profitable loop, I'm told before I see any plan.
5. No other plan keeps more value, beyond 25 cents of rounding. If the search can't be sure of that,
   it says so.
6. I'm never told that the bills can't be covered when they can, by a plan of the kind allowed above.
7. If a rate is far from my worths, I'm told before I see any plan.

## Other rules
- Money that arrives on a due date is in time. A bill that's due on a closed day needs its dollars by
  then, and not on the next business day.
- Quotes are taken to hold until the last due date. No conversion settles after it.
- A step is made on the first day that its money allows. Steps on one day go in the printed order.
- One calendar serves every currency.
- Tiers, `min` and `max` go by all that a step spends, including a flat fee in that currency.
- A flat fee in the currency that's spent comes off before the rate, and one in the currency that's
  received comes off last. Fees of one kind add up. A tier keeps the rate or the spread of the tier
  below if it doesn't give its own.
- A step that brings less than a dollar's worth is left out if the other steps can do without it,
  within the 25 cents. Where a minor unit is worth tens of cents, one is now and then left in.
- The cost of one more dollar is worked out before rounding to minor units, and is never below a
  dollar. Only 25 cents of a plan's loss to rounding are left out, so where a minor unit is worth more
  than that, the cost can include having to convert a whole one. Where a route runs out, or a deal has
  only one size, it can include the rounding of that deal, which for dollars is under a cent.
- In a shortfall, the dollars that are said to arrive in time can really be raised, and are within 25
  cents of the most that can. If a search stops before it's sure of the date or that amount, the
  output says only that the bills can't be covered.
- Loops are judged at each quote's best tier, after its spread and percentage fees. The loops that are
  listed share no quote, and removing their quotes leaves no profitable loop.
- A rate is judged against the worths as it's written, before spread and fees, even in a quote or a
  tier that no plan could use. Exactly five times, or a fifth, passes. Each such quote gets one line,
  after the loops and in the sheet's order, even if it's in a loop too.
- A sheet needs a bill. Bills are in dollars, and an overdue one is refused. A holding that's dated
  before today is there today.
- Lines end with LF or CR LF. Any other line break inside a line is refused, even in a comment.
- Commas may set off thousands in an amount, but not in a rate. An amount with more decimals than its
  currency has is refused, so that 1.500 ARS isn't taken for a peso and a half.
- An amount is at most 10^30 minor units. A sheet is refused if all its money, at its best rates, could
  come to more than that in any currency. A currency has at most 18 decimals, and settlement takes at
  most 9,999 days.
