# Notes

## Open questions about the spec
None.

## Rules that must always hold
A plan never sells dollars, unless the sheet has a bill or a reserve in another currency. It never goes
out of a currency and back into it, even weeks apart, or to reach a `min` or a better tier. So no plan
can trade on a loop, or pay for a step with that step's own proceeds. These rules hold for daily quotes
too.

1. Every bill is paid in full in its own currency, with money that has arrived by the day it's due. No
   money is both paid out and converted.
2. No step spends money that I don't have yet.
3. Every step is a deal that I was quoted, in whole minor units, and never counts on a fraction of a
   unit more than the quote pays, or on a day earlier than it settles.
4. If my quotes form a profitable loop, I'm told before I see any plan.
5. No other plan keeps more value, beyond 25 cents of rounding. If the search can't be sure of that,
   it says so.
6. I'm never told that the bills can't be covered when they can, by a plan of the kind allowed above.
7. If a rate is far from my worths, I'm told before I see any plan.
8. No quote is used twice on one day, and none more than once unless I marked it daily.
9. No plan leaves a currency below its reserve at the end of a day.
10. I'm never told that I'm at least so much short when less is missing.
11. No step of a quote with a lot spends part of a lot.
12. The same sheet and effort get the same answer, however busy the machine is.

## Other rules
- A tier prices the whole deal, as a bank's desk quotes it. An order book's depth can be entered as
  several quotes, each with a `max`.
- Value is what's left after the bills, at my worths. If a quote pays more than they say, the plan may
  convert more than the bills need, and notes that, once for each such quote.
- A loop is suspect on its rates alone, even if a flat fee or a size limit keeps it from paying.
- A search may stop early if it says so.
- Money that arrives on a due date is in time. A bill that's due on a closed day needs its money by
  then, and not on the next business day. So does a reserve.
- A day's bills are paid after its steps. Reserves are part of what's left, and of the value that's kept.
- A bill or a reserve of 0 counts as one: it can let dollars be sold, and is named in a shortfall.
- Quotes are taken to hold until the last due date. No conversion settles after it.
- A step is made on the first day that its money allows and its quote is free. Steps on one day go in
  the printed order. A daily quote's larger steps go first, where their money allows.
- Two steps of a quote aren't printed where one deal, on the earlier day, would do as well: it would
  cost no more, and cover the bills with the other steps as they are. That's so on every sheet, even if
  it's only by lucky rounding.
- Shortfalls and the cost of one more dollar count every use of a daily quote.
- If any quote isn't daily, every answer that the bills can't be covered ends with a note that says
  so, even if marking it wouldn't help. The note about round trips likewise goes by the quotes'
  currencies alone, even if a round trip wouldn't help.
- One calendar serves every currency.
- Tiers, `min`, `max` and `lot` go by all that a step spends, including a flat fee in that currency.
- A deal is at least one lot. A quote with no such deal between its `min` and `max` is refused. A tier
  with no whole lot in it is never used, but still counts for loops and far rates.
- A flat fee in the currency that's spent comes off before the rate, and one in the currency that's
  received comes off last. Fees of one kind add up. A tier keeps the rate or the spread of the tier
  below if it doesn't give its own.
- A step that brings less than a dollar's worth is left out if the other steps can do without it,
  within the 25 cents. If one of them has a daily quote, they have to do so on their own days. Where
  a minor unit is worth tens of cents, one is now and then left in.
- The cost of one more dollar is worked out before rounding to minor units, and is never below a
  dollar. Only 25 cents of a plan's loss to rounding are left out, so where a minor unit is worth more
  than that, the cost can include having to convert a whole one. Where a route runs out, or a deal has
  only one size or one number of lots that will do, it can include the rounding of that deal, which
  for dollars is under a cent.
- One more dollar counts whole lots, however little a lot costs. On a sheet with a lot, it costs just
  the dollar if the printed plan leaves one beyond the reserves, even if the search stopped early.
- On a sheet with a lot, a plan gets no note that the search stopped early if it's sure to be within
  the 25 cents. One more dollar then has no sure cost if other lots might have saved a cent or more.
- A shortfall takes bills and reserves by date, and within a date by currency: dollars, then the others
  as listed. It names the first date and currency that can't be met along with all those before. What I
  owe is all of that currency's bills up to that date, which is 0 if it has only a reserve.
- In a shortfall, the money that's said to arrive in time can really be raised once those before are
  met, and is within 25 cents' worth of the most that can. Dollars may be sold for it if the whole sheet
  allows that.
- If a search stops before it's sure of the date or that amount, I'm given the earliest date that it has
  ruled out, and the most that it's sure is missing then. If that's under a dollar at my worths, I'm
  given no sum. The sum doesn't count on meeting any earlier bills and reserves that the search isn't
  sure can be met.
- If a shortfall's searches run out of work on a sheet with lots, I may be given the date and sum that
  it would have without them. That sum counts on meeting the earlier bills that could be met without
  lots.
- Loops are judged at each quote's best tier, after its spread and percentage fees. The loops that are
  listed share no quote, and removing their quotes leaves no profitable loop.
- A rate is judged against the worths as it's written, before spread and fees, even in a quote or a
  tier that no plan could use. Exactly five times, or a fifth, passes. Each such quote gets one line,
  after the loops and in the sheet's order, even if it's in a loop too.
- A sheet needs a bill, and an overdue one is refused. A holding or a reserve that's dated before today
  counts from today, unless it's refused for its year. A reserve that's dated after the last due date is
  refused. Reserves in one currency add up.
- A `#` that's joined to a bill's date, or comes before it, starts a comment. In the name, `##` and
  `#monthly` are words like any other.
- Lines end with LF or CR LF. Any other line break inside a line is refused, even in a comment.
- Commas may set off thousands in an amount, but not in a rate. An amount with more decimals than its
  currency has is refused, so that 1.500 ARS isn't taken for a peso and a half.
- An amount is at most 10^30 minor units. A sheet is refused if all its money, at its best rates, could
  come to more than that in any currency. A currency has at most 18 decimals, and settlement takes at
  most 9,999 days.
