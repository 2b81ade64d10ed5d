"""Random sheets, and what their terms mean according to README.md and NOTES.md.

The checks start from these numbers, and not from what the program made of their text. Amounts are
whole minor units, and worths are exact fractions of a US cent.
"""
import datetime
import math
import os
import random
import resource
import subprocess
from collections import Counter
from concurrent.futures import ProcessPoolExecutor
from dataclasses import dataclass
from fractions import Fraction

TODAY = datetime.date(2027, 1, 8)
HOLIDAY = datetime.date(2027, 1, 12)

# Each currency's decimals, and its worth.
CURRENCIES = {
    "USD": (2, "1 USD per USD"), "ARS": (2, "1450 ARS per USD"), "EUR": (2, "1.08 USD per EUR"),
    "BRL": (2, "5.6 BRL per USD"), "USDC": (6, "1 USDC per USD"), "CLP": (0, "950 CLP per USD"),
    "MXN": (2, "18.2 MXN per USD"), "GBP": (2, "0.79 GBP per USD"), "BTC": (8, "100000 USD per BTC"),
}
FOREIGN = list(CURRENCIES)[1:]


def unit(code):
    return 10 ** CURRENCIES[code][0]


def minor_rate(rate, source, target):
    """What one minor unit buys at a rate such as '1450 ARS per USD'."""
    number, top, _, _ = rate.split()
    return Fraction(number) ** (1 if top == target else -1) * unit(target) / unit(source)


def share(percent):
    return Fraction(percent.removesuffix("%")) / 100


def worth(units, code):
    return units * minor_rate(CURRENCIES[code][1], code, "USD")


def units_worth(dollars, code):
    return round(dollars * 100 / worth(1, code))


def show(units, code):
    whole, part = divmod(units, unit(code))
    places = CURRENCIES[code][0]
    return f"{whole:,}.{part:0{places}} {code}" if places else f"{whole:,} {code}"


def days_on(count):
    return TODAY + datetime.timedelta(count)


def is_open(day):
    return day.weekday() < 5 and day != HOLIDAY


def open_days(last):
    return [day for day in map(days_on, range((last - TODAY).days + 1)) if is_open(day)]


@dataclass
class Quote:
    source: str
    target: str
    prices: list  # (start, rate, spread), first for the quote itself and then for each `tier` line
    lag: int = 0
    percent_fees: tuple = ()
    flat_fees: tuple = ()  # (units, currency)
    least: int = None
    most: int = None
    is_daily: bool = False
    lot: int = None

    def lines(self, name):
        (_, rate, spread), *tiers = self.prices
        yield f"quote {name} {self.source} to {self.target}"
        yield from (f"fee {percent}" for percent in self.percent_fees)
        yield from given(rate=rate, spread=spread, settles=f"T+{self.lag}")
        for start, rate, spread in tiers:
            yield " ".join(given(tier=show(start, self.source), rate=rate, spread=spread))
        yield from ["daily"] * self.is_daily
        yield from (f"fee {show(*fee)}" for fee in self.flat_fees)
        yield from given(min=self.least and show(self.least, self.source))
        yield from given(max=self.most and show(self.most, self.source))
        yield from given(lot=self.lot and show(self.lot, self.source))

    def tiers(self):
        """Yields each range of spends, with its rate after the spread and the percentage fees."""
        rate, spread = None, "0%"
        ends = [start - 1 for start, _, _ in self.prices[1:]] + [10 ** 30]
        for (start, own_rate, own_spread), end in zip(self.prices, ends):
            rate, spread = own_rate or rate, own_spread or spread
            kept = (1 - share(spread)) * (1 - sum(map(share, self.percent_fees)))
            low, high = max(start, self.least or 1), min(end, self.most or end)
            if low <= high:
                yield low, high, minor_rate(rate, self.source, self.target) * kept

    def unrounded_payout(self, spend, rate):
        before, after = (
            sum(units for units, code in self.flat_fees if code == side)
            for side in (self.source, self.target)
        )
        return (spend - before) * rate - after

    def payout(self, spend):
        """Returns None if the quote doesn't take this amount."""
        for low, high, rate in self.tiers():
            if low <= spend <= high and spend % (self.lot or 1) == 0:
                return math.floor(self.unrounded_payout(spend, rate))
        return None

    def settlement(self, day):
        later = (day + datetime.timedelta(count) for count in range(30))
        return [each for each in later if is_open(each)][self.lag]


def total(entries, code, by):
    """Adds up the holdings, bills or reserves in a currency, up to a day."""
    return sum(units for day, each, units in entries if each == code and day <= by)


def given(**terms):
    return [f"{word} {value}" for word, value in terms.items() if value]


@dataclass
class Sheet:
    holdings: list  # (day, currency, units)
    bills: list  # the same
    quotes: dict  # by name
    reserves: tuple = ()  # (day, currency, units)

    def last_due(self):
        return max(day for day, _, _ in self.bills)

    def needs(self):
        return [*self.bills, *self.reserves]

    def may_sell(self, code):
        return code != "USD" or any(each != "USD" for _, each, _ in self.needs())

    def text(self):
        lines = [f"today {TODAY}", f"holiday {HOLIDAY}"]
        for code in FOREIGN:
            places, rate = CURRENCIES[code]
            lines.append(f"currency {code} decimals {places} worth {rate}")
        lines += [f"hold {show(units, code)} from {day}" for day, code, units in self.holdings]
        lines += [f"keep {show(units, code)} from {day}" for day, code, units in self.reserves]
        for at, (day, code, units) in enumerate(self.bills):
            lines.append(f"bill {show(units, code)} due {day} Supplier {at}")
        for name, quote in self.quotes.items():
            lines += quote.lines(name)
        return "\n".join(lines)

    def run(self, *options):
        """Gives the sheet to the built program, and returns its exit code and output."""
        run = subprocess.run(
            [os.environ["PROGRAM"], *options], input=self.text(), capture_output=True, text=True
        )
        assert not run.stderr, run.stderr
        return run.returncode, run.stdout


def run_for_a_minute(text):
    """Like Sheet.run, but fails once the program has had a minute of processor time."""
    run = subprocess.run(
        [os.environ["PROGRAM"]], input=text, capture_output=True, text=True,
        preexec_fn=lambda: resource.setrlimit(resource.RLIMIT_CPU, (60, 60)),
    )
    assert run.returncode >= 0 and not run.stderr, run.stderr or "there was no answer in a minute"
    return run.returncode, run.stdout


def random_quote(rng, source, target, most_tiers=3):
    """Draws every kind of term. No rate beats the worths, so the quotes form no profitable loop."""
    def percent(low, high):
        return f"{rng.uniform(low, high):.2f}%"

    def size(low, high, code=source):
        return units_worth(rng.uniform(low, high), code)

    def rate():
        fair = worth(unit(source), source) / worth(unit(target), target)
        offered = fair * rng.uniform(0.995, 0.9999)
        return rng.choice([
            f"{offered:.14f} {target} per {source}", f"{1 / offered:.14f} {source} per {target}"
        ])

    start, prices = 0, [(1, rate(), percent(0.2, 2.5) if rng.random() < 0.9 else None)]
    for _ in range(rng.randint(0, most_tiers)):
        start += size(3000, 15000)
        spread = percent(0, 1.2)
        prices.append((start, *rng.choice([(None, spread), (rate(), None), (rate(), spread)])))
    payers = rng.choices([source, target], k=rng.choice([0, 0, 1, 1, 2]))
    least = size(1000, 35000) if rng.random() < 0.5 else None
    return Quote(
        source, target, prices,
        lag=rng.choice([0, 0, 1, 1, 2, 3]),
        percent_fees=[percent(0.05, 0.4) for _ in range(rng.choice([0, 0, 1, 2]))],
        flat_fees=[(size(2, 25, code), code) for code in payers],
        least=least,
        most=(least or 0) + size(20000, 90000) if rng.random() < 0.8 else None,
    )


def short_sheet(rng):
    """Real amounts, but few enough quotes for the model. `in` and `out` are a route of two steps."""
    start, middle, other = foreign = rng.sample(FOREIGN, 3)
    pairs = {
        "in": (start, middle), "out": (middle, "USD"),
        "direct": (rng.choice([start, other]), "USD"), "any": rng.sample(foreign + ["USD"], 2),
    }
    holdings = []
    for code in [start, other] + rng.sample(foreign + ["USD"], rng.randint(0, 2)):
        day = TODAY if rng.random() < 0.8 else days_on(rng.randint(1, 5))
        holdings.append((day, code, units_worth(rng.uniform(5000, 50000), code)))
    bills = [
        (days_on(rng.randint(3, 10)), "USD", rng.randint(1_000_00, 22_000_00))
        for _ in range(rng.randint(1, 3))
    ]
    quotes = {name: random_quote(rng, *pair, most_tiers=2) for name, pair in pairs.items()}
    return Sheet(holdings, bills, quotes)


def short_daily_sheet(rng):
    """Four business days. `standing` has a daily limit, and `once` either feeds it or stands in."""
    start, other = rng.sample(FOREIGN, 2)
    standing = random_quote(rng, start, "USD", most_tiers=1)
    standing.is_daily, standing.lag, standing.least = True, rng.choice([0, 0, 1]), None
    standing.most = units_worth(rng.uniform(5000, 15000), start)
    once = random_quote(rng, other, rng.choice([start, "USD"]), most_tiers=0)
    holdings = [
        (day, code, units_worth(rng.uniform(5000, 20000), code))
        for day, code in [(TODAY, start), (TODAY, other), (days_on(rng.randint(1, 6)), start)]
    ]
    bills = [
        (days_on(rng.randint(3, 5)), "USD", rng.randint(1_000_00, 9_000_00)),
        (days_on(6), "USD", rng.randint(5_000_00, 30_000_00)),
    ]
    return Sheet(holdings, bills, {"standing": standing, "once": once})


def short_mixed_sheet(rng):
    """`buy` pays a bill in another currency, and `any` may offer a round trip."""
    start, owed, other = rng.sample(FOREIGN, 3)

    def entry(first, last, code, low, high):
        return days_on(rng.randint(first, last)), code, units_worth(rng.uniform(low, high), code)

    pairs = {
        "sell": (start, "USD"), "buy": ("USD", owed), "direct": (other, rng.choice([owed, "USD"])),
        "any": rng.choice([(owed, "USD"), ("USD", start), (owed, start), (start, owed)]),
    }
    holdings = [entry(0, 0, code, 20000, 60000) for code in [start, other]]
    holdings += [entry(0, 7, code, 2000, 20000) for code in ["USD", owed]]
    bills = [entry(6, 10, owed, 5000, 30000)]
    bills += [entry(3, 10, code, 1000, 15000) for code in rng.sample(["USD", "USD", start, owed], 2)]
    reserves = [
        entry(0 if code == start else 4, 6, code, 1000, 12000)
        for code in rng.choices(["USD", start, owed], k=rng.randint(0, 2))
    ]
    quotes = {name: random_quote(rng, *pair, most_tiers=1) for name, pair in pairs.items()}
    return Sheet(holdings, bills, quotes, reserves)


def with_lots(draw, low, high, share, rng):
    """Gives a share of a sheet's quotes a round lot, worth about `low` to `high` dollars."""
    sheet = draw(rng)
    for quote in sheet.quotes.values():
        units = max(1, units_worth(low * (high / low) ** rng.random(), quote.source))
        lot = round(units, 1 - len(str(units)))
        if rng.random() < share and any(start <= end - end % lot for start, end, _ in quote.tiers()):
            quote.lot = lot
    return sheet


def tally(cases):
    """Each case draws a sheet and checks it. Adds up what the checks say that they came across."""
    seen = Counter()
    with ProcessPoolExecutor(4) as pool:
        for found in pool.map(try_case, range(len(cases)), cases):
            seen.update(found)
    return seen


def try_case(seed, case):
    draw, check = case
    sheet = draw(random.Random(seed))
    try:
        return check(sheet)
    except Exception as error:
        raise AssertionError(f"on this sheet:\n{sheet.text()}") from error
