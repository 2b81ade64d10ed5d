# Notes

## Open questions about the spec
None.

## Rules that must always hold
1. Every bill is paid in full in its own currency, with money that has arrived by the day it's due. No
   money is both paid out and converted.
2. No step spends money that I don't have yet.
3. No plan leaves a currency below its reserve at the end of a day.
4. Every step is a deal that I was quoted, in whole minor units and whole lots. It never counts on a
   fraction of a unit more than the quote pays, or on a day earlier than it settles.
5. No quote is used twice on one day, and none more than once unless I marked it daily.
6. A plan never sells dollars, unless the sheet has a bill or a reserve in another currency. It never
   goes out of a currency and back into it, even weeks apart, or to reach a `min` or a better tier. So
   no plan can trade on a loop, or pay for a step with that step's own proceeds.
7. If my quotes form a profitable loop, or a rate is far from my worths, I'm told before I see any plan.
8. No other plan keeps more value, beyond 25 cents of rounding. If the search can't be sure of that,
   it says so.
9. I'm never told that the bills can't be covered when a plan that keeps these rules covers them, or
   that I'm at least so much short when less is missing.
10. The same sheet and effort get the same answer, however busy the machine is.

## Other rules
These are the rules that neither SPEC.md nor README.md gives.

### The sheet
- A sheet needs a bill, and an overdue one is refused. A holding or a reserve that's dated before today
  counts from today.
- A bill or a reserve of 0 counts as one: it can let dollars be sold, and is named in a shortfall.
- Lines end with LF or CR LF. Any other line break inside a line is refused, even in a comment.
- A `#` that's joined to a bill's date starts a comment.
- A rate has no commas. An amount with more decimals than its currency has is refused, even if they're
  zeros.
- An amount is at most 10^30 minor units. A sheet is refused if all its money, at its best rates, could
  come to more than that in any currency. A currency has at most 18 decimals, and settlement takes at
  most 9,999 days.

### Quotes
- Quotes are taken to hold until the last due date. One calendar serves every currency.
- Tiers, `min` and `max` go by all that a step spends, including a flat fee in that currency.
- A flat fee in the currency that's spent comes off before the rate, and one in the currency that's
  received comes off last. Fees of one kind add up. A tier keeps the rate or the spread of the tier
  below if it doesn't give its own.
- A deal is at least one lot. A quote with no such deal between its `min` and `max` is refused.
- A rate is judged against the worths as it's written, before spread and fees. Each quote with a far
  rate gets one line, after the loops, even if it's in a loop too.

### The plan
- Money that arrives on a due date is in time, and a day's bills are paid after its steps. A bill or a
  reserve that falls on a closed day needs its money by then, and not on the next business day.
- A step is made on the first day that its money allows and its quote is free. Steps on one day go in
  the printed order. A daily quote's larger steps go first, where their money allows.
- Two steps of a quote aren't printed where one deal, on the earlier day, would do as well, if only by
  lucky rounding: it would cost no more, and cover the bills with the other steps as they are.
- A step that brings less than a dollar's worth is left out if the other steps can do without it,
  within the 25 cents. If one of them has a daily quote, they have to do so on their own days. Where
  a minor unit is worth tens of cents, one is now and then left in.
- If a quote pays more than my worths say, the plan may convert more than the bills need, and notes
  that, once for each such quote.
- On a sheet with a lot, a plan gets no note that the search stopped early if it's sure to be within
  the 25 cents.

### One more dollar
- Its cost counts every use of a daily quote, and whole lots however little a lot costs. It's worked out
  before rounding to minor units, and is never below a dollar. Only 25 cents of a plan's loss to
  rounding are left out, so where a minor unit is worth more than that, the cost can include having to
  convert a whole one. Where a route runs out, or a deal has only one size or one number of lots that
  will do, it can include the rounding of that deal, which for dollars is under a cent.
- It has no sure cost if the search stopped early, or if other lots might have saved a cent or more.
  But on a sheet with a lot, a dollar that the printed plan leaves beyond the reserves costs just the
  dollar even then.

### Shortfalls
- A shortfall takes bills and reserves by date, and within a date by currency: dollars, then the others
  as listed. It names the first that can't be met along with all those before. What I owe is all of that
  currency's bills up to that date, which is 0 if it has only a reserve. The money that's said to arrive
  in time can really be raised once those before are met, and is within 25 cents' worth of the most that
  can. That counts every use of a daily quote, and sales of dollars if the whole sheet allows them.
- If the search isn't sure, I'm given the earliest date that it has ruled out, and the most that it's
  sure is missing then. That sum doesn't count on meeting any earlier bills and reserves that the search
  isn't sure can be met. Where I'm given the date and sum that the sheet would have without its lots, it
  counts on meeting those that could be met without lots.
- If any quote isn't daily, the answer ends with a note that says so, even if marking it wouldn't help.
  The note about round trips likewise goes by the quotes' currencies alone, even if a round trip
  wouldn't help.
