# Reviews

## 2027-01-09, after lots were added (4bbf7d3)

I found one bug, in running time. I found no wrong plan, wrong amount or panic.

### Bug: with lots, a 13-week sheet that can't be covered can take five minutes and 2.5 GB

**Input.** These are the payroll sheets of README.md's tables, with a lot in each of their ten daily
quotes. Save this outside the project as `gen.py`, and run
`PYTHONPATH=test python3 gen.py SEED LOW HIGH PERCENT | tmp/main`. Lots are worth LOW to HIGH dollars.

    import random, sys
    from functools import partial
    import payroll, quarter, sheets
    seed, low, high, percent = map(int, sys.argv[1:])
    draw = partial(payroll.with_payroll, quarter.quarter_sheet, 4)
    sheet = sheets.with_lots(draw, low, high, 1, random.Random(seed))
    sheet.bills = [(day, code, units * percent // 100) for day, code, units in sheet.bills]
    print(sheet.text())

**What the program did.** It printed nothing for minutes, and then the very same words as it does in
seconds with `--effort 1`. Up to four runs shared four cores.

| Arguments | It said | As it's usually run | `--effort 1` | With the `lot` lines removed |
|-|-|-|-|-|
| `13 1000 5000 100` | at least 0.01 ARS short by 2027-03-26 | 289 s, 2.5 GB | 3 s | 12 s, at least 841,189.71 ARS |
| `214 1000 5000 130` | at least 0.01 USD short by 2027-03-28 | 316 s, 2.3 GB | 3 s | 10 s, at least 1,010.29 USD |
| `203 50 1000 130` | at least 0.01 ARS short by 2027-04-09 | 198 s, 0.9 GB | 12 s | 44 s, at least 6,630,776.91 ARS |

It isn't rare once the bills are too large. Of 15 such sheets with bills at 130%, seven took over 100 s.

**The right answer** is that the bills can't be covered, within about a minute. README.md gives "at
worst 66 s" for these sheets with lots, and "10 to 30 s, and now and then over a minute" for a shortfall
without them. Here the minutes add nothing to what the program can say in seconds.

### For the owner to decide

README.md or NOTES.md allows each of these, but they could hurt.

1. **"At least 0.01 short" can stand for millions.** Lots can only make a shortfall larger, so the third
   sheet above lacks at least 6,630,776.91 ARS. It's told "at least 0.01 ARS". That's true, but reads
   like a matter of rounding.
2. **With large lots, a sheet that can be covered may get no plan.** Four of the 24 sheets from
   `0 1000 5000 100` to `23 1000 5000 100` ended with exit 5. Seed 12 is one, and it gets a valid plan
   if the quote `buy-EUR` is removed. So offering one more quote can take the plan away.
3. **Small lots can make a small sheet stop early, with a dearer plan.** One had eight weeks, two daily
   quotes, a flat fee and `lot 1,000 ARS`. Its plan cost 1,167.79 USD, and said that the search had
   stopped early. `--effort 200000` found one for 1,143.77 USD. Without the lot, the search was sure.
4. **A point that's meant for thousands is caught only in a currency with under three decimals.**
   `bill 1.500 USDC` is planned as one and a half USDC, with no warning, though `1.500 ARS` is refused.
5. **The ban on round trips can refuse bills that could be paid.** Hold 3,000,000 ARS now and 5,000 USD
   from February 1, with a quote each way. Owe 1,000 USD in January and 3,000,000 ARS in late February.
   The answer is 1,500,000 ARS short, with the note about round trips.
6. **A tier that holds no whole lot can block the plan.** `lot 100,000 ARS` with a good rate from only
   3,010,000 to 3,090,000 ARS is flagged as part of a loop (exit 4), though no deal could get that rate.

### What I tried

- 34,000 sheets with round rates, ties and lots, whose bills were built from a known plan, often to its
  last cent. Each got a plan, which was replayed and compared with the known one. Each was also run with
  its quotes shuffled, and with a dollar more due.
- 25,000 sheets with rates better than the worths, loops, 0 to 18 decimals and bills just out of reach,
  each at three efforts. The doubts, the shortfalls and every "at least" held when I planned again.
- 2,600 round-numbered sheets with lots against test/model.py. No plan was too dear. One more dollar was
  within a cent on all but one, where it was 1.3 cents off, from the rounding that NOTES.md allows.
- About 600 sheets of 4 to 52 weeks for their times, with lots from a peso to 5,000 USD.
- By hand: lots at the edge of `min`, `max`, tiers, fees, reserves and the largest amount; badly written
  lots; a due date in 9999; a byte order mark and CR LF; a sheet given twice; and its own output as input.
