"""The kinds of random sheet that several scripts draw.

Some scripts pick a sheet by its seed, because it once showed a fault. So a change here mustn't alter
what any seed draws.
"""
from dataclasses import replace
from functools import partial

from sheets import FOREIGN, TODAY, Quote, Sheet, days_on, unit, units_worth, worth


def random_quote(rng, source, target, most_tiers=3):
    """Draws every kind of term. No rate beats the worths, so the quotes form no profitable loop."""
    def percent(low, high):
        return f"{rng.uniform(low, high):.2f}%"

    def size(low, high, code=source):
        return units_worth(rng.uniform(low, high), code)

    def rate():
        fair = worth(unit(source), source) / worth(unit(target), target)
        offered = fair * rng.uniform(0.995, 0.9999)
        return rng.choice([
            f"{offered:.14f} {target} per {source}", f"{1 / offered:.14f} {source} per {target}"
        ])

    start, prices = 0, [(1, rate(), percent(0.2, 2.5) if rng.random() < 0.9 else None)]
    for _ in range(rng.randint(0, most_tiers)):
        start += size(3000, 15000)
        spread = percent(0, 1.2)
        prices.append((start, *rng.choice([(None, spread), (rate(), None), (rate(), spread)])))
    payers = rng.choices([source, target], k=rng.choice([0, 0, 1, 1, 2]))
    least = size(1000, 35000) if rng.random() < 0.5 else None
    return Quote(
        source, target, prices,
        lag=rng.choice([0, 0, 1, 1, 2, 3]),
        percent_fees=[percent(0.05, 0.4) for _ in range(rng.choice([0, 0, 1, 2]))],
        flat_fees=[(size(2, 25, code), code) for code in payers],
        least=least,
        most=(least or 0) + size(20000, 90000) if rng.random() < 0.8 else None,
    )


def short_sheet(rng):
    """Real amounts, but few enough quotes for the model. `in` and `out` are a route of two steps."""
    start, middle, other = foreign = rng.sample(FOREIGN, 3)
    pairs = {
        "in": (start, middle), "out": (middle, "USD"),
        "direct": (rng.choice([start, other]), "USD"), "any": rng.sample(foreign + ["USD"], 2),
    }
    holdings = []
    for code in [start, other] + rng.sample(foreign + ["USD"], rng.randint(0, 2)):
        day = TODAY if rng.random() < 0.8 else days_on(rng.randint(1, 5))
        holdings.append((day, code, units_worth(rng.uniform(5000, 50000), code)))
    bills = [
        (days_on(rng.randint(3, 10)), "USD", rng.randint(1_000_00, 22_000_00))
        for _ in range(rng.randint(1, 3))
    ]
    quotes = {name: random_quote(rng, *pair, most_tiers=2) for name, pair in pairs.items()}
    return Sheet(holdings, bills, quotes)


def short_daily_sheet(rng):
    """Four business days. `standing` has a daily limit, and `once` either feeds it or stands in."""
    start, other = rng.sample(FOREIGN, 2)
    standing = random_quote(rng, start, "USD", most_tiers=1)
    standing.is_daily, standing.lag, standing.least = True, rng.choice([0, 0, 1]), None
    standing.most = units_worth(rng.uniform(5000, 15000), start)
    once = random_quote(rng, other, rng.choice([start, "USD"]), most_tiers=0)
    holdings = [
        (day, code, units_worth(rng.uniform(5000, 20000), code))
        for day, code in [(TODAY, start), (TODAY, other), (days_on(rng.randint(1, 6)), start)]
    ]
    bills = [
        (days_on(rng.randint(3, 5)), "USD", rng.randint(1_000_00, 9_000_00)),
        (days_on(6), "USD", rng.randint(5_000_00, 30_000_00)),
    ]
    return Sheet(holdings, bills, {"standing": standing, "once": once})


def short_mixed_sheet(rng):
    """`buy` pays a bill in another currency, and `any` may offer a round trip."""
    start, owed, other = rng.sample(FOREIGN, 3)

    def entry(first, last, code, low, high):
        return days_on(rng.randint(first, last)), code, units_worth(rng.uniform(low, high), code)

    pairs = {
        "sell": (start, "USD"), "buy": ("USD", owed), "direct": (other, rng.choice([owed, "USD"])),
        "any": rng.choice([(owed, "USD"), ("USD", start), (owed, start), (start, owed)]),
    }
    holdings = [entry(0, 0, code, 20000, 60000) for code in [start, other]]
    holdings += [entry(0, 7, code, 2000, 20000) for code in ["USD", owed]]
    bills = [entry(6, 10, owed, 5000, 30000)]
    bills += [entry(3, 10, code, 1000, 15000) for code in rng.sample(["USD", "USD", start, owed], 2)]
    reserves = [
        entry(0 if code == start else 4, 6, code, 1000, 12000)
        for code in rng.choices(["USD", start, owed], k=rng.randint(0, 2))
    ]
    quotes = {name: random_quote(rng, *pair, most_tiers=1) for name, pair in pairs.items()}
    return Sheet(holdings, bills, quotes, reserves)


def large_sheet(quote_count, bill_count, rng):
    """A month of dollar bills, money in eight other currencies, and quotes that aren't daily."""
    holdings = [(TODAY, code, units_worth(rng.uniform(20000, 60000), code)) for code in FOREIGN]
    for code in ["USD"] + FOREIGN[:3]:
        holdings.append((days_on(rng.randint(1, 10)), code, units_worth(9000, code)))
    bills = [
        (days_on(rng.randint(4, 30)), "USD", round(rng.uniform(0.4, 1.6) * 200_000_00 / bill_count))
        for _ in range(bill_count)
    ]
    quotes = {}
    for index in range(quote_count):
        source = FOREIGN[index % len(FOREIGN)]
        is_direct = index < len(FOREIGN) or rng.random() < 0.4
        target = "USD" if is_direct else rng.choice([code for code in FOREIGN if code != source])
        quotes[f"q{index}"] = random_quote(rng, source, target)
    return Sheet(holdings, bills, quotes)


def daily_quote(rng, source, target, has_max):
    def size(low, high, code=source):
        return units_worth(rng.uniform(low, high), code)

    quote, payer = random_quote(rng, source, target), rng.choice([source, target])
    spread, rate = rng.uniform(0.6, 2), quote.prices[0][1]
    quote.prices = [
        (1, rate, f"{spread:.2f}%"),
        (size(2000, 6000), None, f"{spread * 0.7:.2f}%"),
        (size(7000, 20000), None, f"{spread * 0.4:.2f}%"),
    ]
    quote.is_daily, quote.flat_fees = True, [(size(5, 30, payer), payer)]
    quote.least = size(500, 2000) if rng.random() < 0.3 else None
    quote.most = size(2500, 15000) if has_max else None
    return quote


def quarter_sheet(limited, rng, codes=None):
    """Weekly income in four currencies, 30 bills and eight quotes, of which so many have a max."""
    codes = codes or rng.sample(FOREIGN, 4)
    holdings = [(TODAY, code, units_worth(rng.uniform(10000, 20000), code)) for code in codes]
    for code in codes:
        for day in range(rng.randint(0, 6), 91, 7):
            holdings.append((days_on(day), code, units_worth(rng.uniform(4000, 12000), code)))
    bills = [(days_on(day), "USD", rng.randint(5_000_00, 18_000_00)) for day in range(4, 92, 3)]
    with_max, quotes = rng.sample(range(8), limited), {}
    for at, source in enumerate(codes * 2):
        is_direct = at < 3 or (at > 3 and rng.random() < 0.5)
        target = "USD" if is_direct else rng.choice([code for code in codes if code != source])
        quotes[f"q{at}"] = daily_quote(rng, source, target, at in with_max)
    return Sheet(holdings, bills, quotes)


def with_small_limits(limited, rng, codes=None):
    """Each max is so low that its quote may be used on most days."""
    sheet = quarter_sheet(limited, rng, codes)
    for quote in sheet.quotes.values():
        if quote.most:
            quote.least, quote.most = None, units_worth(rng.uniform(1000, 2500), quote.source)
            quote.prices[1:] = [(start // 5, *price) for start, *price in quote.prices[1:]]
        quote.flat_fees = [(units // 3, code) for units, code in quote.flat_fees]
    return sheet


def with_payroll(draw, limited, rng):
    """Adds fortnightly peso payroll, three euro bills, two reserves and two ways to sell dollars."""
    def entry(day, code, low, high):
        return days_on(day), code, units_worth(rng.uniform(low, high), code)

    codes = ["ARS", "EUR"] + rng.sample(FOREIGN[2:], 2)
    sheet = draw(limited, rng, rng.sample(codes, 4))
    payroll = rng.uniform(4000, 20000)
    sheet.bills = [(day, code, cents * 2 // 3) for day, code, cents in sheet.bills]
    sheet.bills += [entry(day, "ARS", payroll, payroll) for day in range(7, 92, 14)]
    sheet.bills += [entry(rng.randint(day, day + 20), "EUR", 3000, 30000) for day in (10, 40, 70)]
    sheet.reserves = [entry(0, "ARS", 1000, 5000), entry(rng.randint(7, 60), "USD", 2000, 10000)]
    for code in ["ARS", "EUR"]:
        sheet.quotes[f"buy-{code}"] = daily_quote(rng, "USD", code, rng.random() < 0.5)
    return sheet


def with_lots(draw, low, high, share, rng):
    """Gives a share of a sheet's quotes a round lot, worth about `low` to `high` dollars."""
    sheet = draw(rng)
    for quote in sheet.quotes.values():
        units = max(1, units_worth(low * (high / low) ** rng.random(), quote.source))
        lot = round(units, 1 - len(str(units)))
        if rng.random() < share and any(start <= end - end % lot for start, end, _ in quote.tiers()):
            quote.lot = lot
    return sheet


def owing_more(percent, sheet):
    bills = [(day, code, units * percent // 100) for day, code, units in sheet.bills]
    return replace(sheet, bills=bills)


def payroll_in_lots(low, high, percent, rng):
    """13 weeks with payroll, bills of so many percent, and lots worth `low` to `high` dollars."""
    draw = partial(with_payroll, quarter_sheet, 4)
    return owing_more(percent, with_lots(draw, low, high, 1, rng))


def one_deal_each(count, percent, rng):
    """Weekly income in four currencies, 30 bills of so many percent, and quotes that aren't daily."""
    codes = ["ARS", "EUR", "BRL", "USDC"]
    holdings = [(TODAY, code, units_worth(rng.uniform(10000, 20000), code)) for code in codes]
    for code in codes:
        for day in range(rng.randint(0, 6), 91, 7):
            holdings.append((days_on(day), code, units_worth(rng.uniform(2000, 6000), code)))
    bills = [(days_on(day), "USD", rng.randint(3000_00, 9000_00)) for day in range(4, 92, 3)]
    quotes = {}
    for at in range(count):
        source = codes[at % 4]
        is_direct = at < 4 or rng.random() < 0.7
        target = "USD" if is_direct else rng.choice([code for code in codes if code != source])
        quotes[f"q{at}"] = random_quote(rng, source, target)
    return owing_more(percent, Sheet(holdings, bills, quotes))
