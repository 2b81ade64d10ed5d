# Notes

## Open questions about the spec
- **Does a tier price the whole conversion, or only the part above its threshold?** The whole
  conversion, as a bank's desk quotes it. An order book's depth can be entered as several quotes,
  each with a `max`.
- **May a quote be used twice?** No: a quote is one deal. So a plan never slices a conversion to get
  around a limit or a tier. To allow two deals, enter the quote twice under different names.
- **What is "value"?** What's left after the bills, at the worth in dollars that the user gives each
  currency. Argentina has several exchange rates, so the program doesn't guess one.
- **May a plan go out of a currency and back into it?** No, and it never sells dollars. That gives up
  a rare saving (buying a few euros to reach a better tier for selling euros), but no plan can trade
  on a loop, or pay for a step with that step's own proceeds.
- **Is a loop suspect if only a flat fee or a size limit keeps it from paying?** Yes. Its rates are
  just as likely to be mistyped.

## Rules that must always hold
1. Every bill is paid in full, with dollars that have arrived by the day it's due.
2. No step spends money that I don't have yet.
3. Every step is a deal that I was quoted, in whole minor units, and never counts on a fraction of a
   unit more than the quote pays, or on a day earlier than it settles.
4. If my quotes form a profitable loop, I'm told before I see any plan.
5. No other plan keeps more value, beyond the cents that rounding moves. If the search can't be sure
   of that, it says so.
6. I'm never told that the bills can't be covered when they can.
