# Reviews

Each review describes the program as it was then. The three bugs below have since been fixed, as have
the first review's point 1, and the second's points 1, 3 and 4.

## 2027-01-09, after lots were added (4bbf7d3)

I found one bug, in running time. I found no wrong plan, wrong amount or panic.

### Bug: with lots, a 13-week sheet that can't be covered can take five minutes and 2.5 GB

**Input.** These are the payroll sheets of README.md's tables, with a lot in each of their ten daily
quotes. Save this outside the project as `gen.py`, and run
`PYTHONPATH=test python3 gen.py SEED LOW HIGH PERCENT | tmp/main`. Lots are worth LOW to HIGH dollars.

    import random, sys
    from functools import partial
    import payroll, quarter, sheets
    seed, low, high, percent = map(int, sys.argv[1:])
    draw = partial(payroll.with_payroll, quarter.quarter_sheet, 4)
    sheet = sheets.with_lots(draw, low, high, 1, random.Random(seed))
    sheet.bills = [(day, code, units * percent // 100) for day, code, units in sheet.bills]
    print(sheet.text())

**What the program did.** It printed nothing for minutes, and then the very same words as it does in
seconds with `--effort 1`. Up to four runs shared four cores.

| Arguments | It said | As it's usually run | `--effort 1` | With the `lot` lines removed |
|-|-|-|-|-|
| `13 1000 5000 100` | at least 0.01 ARS short by 2027-03-26 | 289 s, 2.5 GB | 3 s | 12 s, at least 841,189.71 ARS |
| `214 1000 5000 130` | at least 0.01 USD short by 2027-03-28 | 316 s, 2.3 GB | 3 s | 10 s, at least 1,010.29 USD |
| `203 50 1000 130` | at least 0.01 ARS short by 2027-04-09 | 198 s, 0.9 GB | 12 s | 44 s, at least 6,630,776.91 ARS |

It isn't rare once the bills are too large. Of 15 such sheets with bills at 130%, seven took over 100 s.

**The right answer** is that the bills can't be covered, within about a minute. README.md gives "at
worst 66 s" for these sheets with lots, and "10 to 30 s, and now and then over a minute" for a shortfall
without them. Here the minutes add nothing to what the program can say in seconds.

### For the owner to decide

README.md or NOTES.md allows each of these, but they could hurt.

1. **"At least 0.01 short" can stand for millions.** Lots can only make a shortfall larger, so the third
   sheet above lacks at least 6,630,776.91 ARS. It's told "at least 0.01 ARS". That's true, but reads
   like a matter of rounding.
2. **With large lots, a sheet that can be covered may get no plan.** Four of the 24 sheets from
   `0 1000 5000 100` to `23 1000 5000 100` ended with exit 5. Seed 12 is one, and it gets a valid plan
   if the quote `buy-EUR` is removed. So offering one more quote can take the plan away.
3. **Small lots can make a small sheet stop early, with a dearer plan.** One had eight weeks, two daily
   quotes, a flat fee and `lot 1,000 ARS`. Its plan cost 1,167.79 USD, and said that the search had
   stopped early. `--effort 200000` found one for 1,143.77 USD. Without the lot, the search was sure.
4. **A point that's meant for thousands is caught only in a currency with under three decimals.**
   `bill 1.500 USDC` is planned as one and a half USDC, with no warning, though `1.500 ARS` is refused.
5. **The ban on round trips can refuse bills that could be paid.** Hold 3,000,000 ARS now and 5,000 USD
   from February 1, with a quote each way. Owe 1,000 USD in January and 3,000,000 ARS in late February.
   The answer is 1,500,000 ARS short, with the note about round trips.
6. **A tier that holds no whole lot can block the plan.** `lot 100,000 ARS` with a good rate from only
   3,010,000 to 3,090,000 ARS is flagged as part of a loop (exit 4), though no deal could get that rate.

### What I tried

- 34,000 sheets with round rates, ties and lots, whose bills were built from a known plan, often to its
  last cent. Each got a plan, which was replayed and compared with the known one. Each was also run with
  its quotes shuffled, and with a dollar more due.
- 25,000 sheets with rates better than the worths, loops, 0 to 18 decimals and bills just out of reach,
  each at three efforts. The doubts, the shortfalls and every "at least" held when I planned again.
- 2,600 round-numbered sheets with lots against test/model.py. No plan was too dear. One more dollar was
  within a cent on all but one, where it was 1.3 cents off, from the rounding that NOTES.md allows.
- About 600 sheets of 4 to 52 weeks for their times, with lots from a peso to 5,000 USD.
- By hand: lots at the edge of `min`, `max`, tiers, fees, reserves and the largest amount; badly written
  lots; a due date in 9999; a byte order mark and CR LF; a sheet given twice; and its own output as input.

## 2027-01-09, a second look (8bf3342)

I looked mostly at sheets with no lots, and found two more bugs in running time. I found no wrong plan,
wrong amount or panic. The bug above is still open. Up to five runs shared four cores, so the times in
the tables are processor time.

### Bug 1: with no lots and no daily quotes, a 13-week shortfall can take 13 minutes and 3.3 GB

**Input.** Weekly income in four currencies, 30 dollar bills, and quotes that are one deal each. Anyone
who leaves out `daily` has such a sheet. Save this outside the project as `once.py`, and run
`PYTHONPATH=test python3 once.py QUOTES PERCENT SEED | tmp/main`.

    import random, sys
    from sheets import *
    count, percent, seed = map(int, sys.argv[1:])
    rng, codes = random.Random(seed), ["ARS", "EUR", "BRL", "USDC"]
    held = [(TODAY, c, units_worth(rng.uniform(10000, 20000), c)) for c in codes]
    held += [(days_on(d), c, units_worth(rng.uniform(2000, 6000), c))
             for c in codes for d in range(rng.randint(0, 6), 91, 7)]
    bills = [(days_on(d), "USD", rng.randint(3000_00, 9000_00) * percent // 100)
             for d in range(4, 92, 3)]
    quotes = {}
    for at in range(count):
        source = codes[at % 4]
        is_direct = at < 4 or rng.random() < 0.7
        target = "USD" if is_direct else rng.choice([c for c in codes if c != source])
        quotes[f"q{at}"] = random_quote(rng, source, target)
    print(Sheet(held, bills, quotes).text())

**What the program did.** It printed nothing for minutes, and then a shortfall that it wasn't sure of.

| Arguments | As it's usually run | `--effort 1` |
|-|-|-|
| `12 160 0` | 799 s, 3.3 GB: at least 5,816.89 USD short by 2027-04-06 | 1 s: at least 5,528.58 USD by the same day |
| `8 160 0` | 184 s, 1.3 GB: at least 863.74 USD short by 2027-03-31 | Under 1 s: at least 6,190.02 USD by 2027-04-06 |

**The right answer** is that the bills can't be covered, within about a minute. The program knows that
in a second. README.md warns only that 15 such quotes "often take over 40 seconds".

### Bug 2: a year with three plain quotes can take nine minutes

**Input.** Pesos come in on each business day, and a dollar bill is due each week. There's a bank, and a
cheaper route through USDC with a daily limit. No quote has a flat fee, tier, `min` or lot. Save this as
`year.py`, and run `python3 year.py SEED | tmp/main`.

    import datetime, random, sys
    rng = random.Random(int(sys.argv[1]))
    day = lambda n: datetime.date(2027, 1, 11) + datetime.timedelta(n)
    print("today", day(0))
    print("currency ARS decimals 2 worth 1450 ARS per USD")
    print("currency USDC decimals 6 worth 1 USD per USDC")
    for n in range(364):
        if n % 7 < 5:
            print(f"hold {rng.randint(1000000, 1900000)}.{rng.randint(10, 99)} ARS from {day(n)}")
    for n in range(7, 364, 7):
        print(f"bill {int(rng.uniform(0.9, 1.1) * 3998.4)} USD due {day(n)} Supplier")
    print("quote bank ARS to USD\nrate 1460 ARS per USD\nspread 1%\nsettles T+1\ndaily")
    print("quote wallet0 ARS to USDC\nrate 1462 ARS per USDC\nfee 0.5%\nsettles T+0\ndaily")
    print("max 700000 ARS")
    print("quote off-ramp USDC to USD\nrate 1 USD per USDC\nfee 0.1%\nsettles T+1\ndaily")

**What the program did.** Seed 4 can't be covered, and was told so at once. Of the other nine:

| Seeds | Time | Answer |
|-|-|-|
| 1 and 7 | 574 s and 433 s | A plan, after printing nothing all that time |
| 3, 5, 6, 8 and 9 | 52 to 72 s | A plan |
| 2 and 10 | About 30 s | No plan (exit 5). See the first point below. |

**The right answer** is the plan, in seconds. There's no tier, flat fee or lot to choose, and 26 weeks
of the same take 4 s. Nothing limits a sheet to 13 weeks, and README.md gives no warning about longer
ones. A lower effort is no way out: at `--effort 5000`, seed 1 gets no plan.

### For the owner to decide

README.md or NOTES.md allows each of these, but they could hurt.

1. **An easy sheet can get no plan, with no lots and a fifth of its pesos to spare.** That's `year.py`
   with seed 2 or 10. With the bank's quote alone, each gets a plan in under a second. Seed 2 gets its
   plan at `--effort 200000`, in six minutes.
2. **Thirteen weeks of quotes that aren't daily often get no answer.** Nine of 24 `once.py` sheets with
   6 to 12 quotes ended with exit 5, after 19 to 95 s. `6 100 2` is one, though it's 6,380.45 USD short
   a month before its last bill (`--effort 200000` says so). Exit 5 doesn't have the note about `daily`.
   I marked the quotes daily on three of the others, and each then got a plan in about 10 s.
3. **Last year's date, a common slip in January, is refused only in a bill.** With `today 2027-01-11`,
   `hold 5,000 USD from 2026-01-20` counts as money in hand, and pays a bill on January 15 with "No
   conversions are needed". `holiday 2026-01-18` is ignored, so a step may settle on the real holiday.
4. **A `#` in a bill's name cuts it short.** `Invoice #4411` and `Invoice #4412` both print as `Invoice`.

### What I tried

- 4,000 sheets of up to 24 days that start on any day of the week, with up to five holidays, routes of
  up to four steps, tiers that get worse, and units from a bond to 18 decimals. I checked each step's
  payout and days in Python. I planned each again with a holding and a bill of 0 on every day, and
  twice with a harder term, except ten that took 15 to 30 s. No plan, shortfall or cost of one more
  dollar was at odds with another.
- 12,000 sheets with numbers swapped for 0, tiny or huge ones, with `--trust-quotes` at three low
  efforts. About half were refused. None panicked or hung.
- About 900 sheets of 2 to 52 weeks with daily limits and no lots, most with daily income, and 27 of
  13 weeks with no daily quote, for their times.
- The example cut short at every character. A sheet through a link or a pipe, in UTF-16, or missing; a
  folder; a full or closed output; bad options; and about 40 odd amounts, dates, terms and names.
