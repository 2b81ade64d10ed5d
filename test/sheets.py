"""Sheets, and what their terms mean according to README.md and NOTES.md.

The checks start from these numbers, and not from what the program made of their text. Amounts are
whole minor units, and worths are exact fractions of a US cent.
"""
import datetime
import math
import os
import random
import resource
import subprocess
from collections import Counter
from concurrent.futures import ProcessPoolExecutor
from dataclasses import dataclass
from fractions import Fraction

TODAY = datetime.date(2027, 1, 8)
HOLIDAY = datetime.date(2027, 1, 12)

# Each currency's decimals, and its worth.
CURRENCIES = {
    "USD": (2, "1 USD per USD"), "ARS": (2, "1450 ARS per USD"), "EUR": (2, "1.08 USD per EUR"),
    "BRL": (2, "5.6 BRL per USD"), "USDC": (6, "1 USDC per USD"), "CLP": (0, "950 CLP per USD"),
    "MXN": (2, "18.2 MXN per USD"), "GBP": (2, "0.79 GBP per USD"), "BTC": (8, "100000 USD per BTC"),
}
FOREIGN = list(CURRENCIES)[1:]


def unit(code):
    return 10 ** CURRENCIES[code][0]


def minor_rate(rate, source, target):
    """What one minor unit buys at a rate such as '1450 ARS per USD'."""
    number, top, _, _ = rate.split()
    return Fraction(number) ** (1 if top == target else -1) * unit(target) / unit(source)


def share(percent):
    return Fraction(percent.removesuffix("%")) / 100


def worth(units, code):
    return units * minor_rate(CURRENCIES[code][1], code, "USD")


def units_worth(dollars, code):
    return round(dollars * 100 / worth(1, code))


def show(units, code):
    whole, part = divmod(units, unit(code))
    places = CURRENCIES[code][0]
    return f"{whole:,}.{part:0{places}} {code}" if places else f"{whole:,} {code}"


def days_on(count):
    return TODAY + datetime.timedelta(count)


def is_open(day):
    return day.weekday() < 5 and day != HOLIDAY


def open_days(last):
    return [day for day in map(days_on, range((last - TODAY).days + 1)) if is_open(day)]


@dataclass
class Quote:
    source: str
    target: str
    prices: list  # (start, rate, spread), first for the quote itself and then for each `tier` line
    lag: int = 0
    percent_fees: tuple = ()
    flat_fees: tuple = ()  # (units, currency)
    least: int = None
    most: int = None
    is_daily: bool = False
    lot: int = None

    def lines(self, name):
        (_, rate, spread), *tiers = self.prices
        yield f"quote {name} {self.source} to {self.target}"
        yield from (f"fee {percent}" for percent in self.percent_fees)
        yield from given(rate=rate, spread=spread, settles=f"T+{self.lag}")
        for start, rate, spread in tiers:
            yield " ".join(given(tier=show(start, self.source), rate=rate, spread=spread))
        yield from ["daily"] * self.is_daily
        yield from (f"fee {show(*fee)}" for fee in self.flat_fees)
        yield from given(min=self.least and show(self.least, self.source))
        yield from given(max=self.most and show(self.most, self.source))
        yield from given(lot=self.lot and show(self.lot, self.source))

    def tiers(self):
        """Yields each range of spends, with its rate after the spread and the percentage fees."""
        rate, spread = None, "0%"
        ends = [start - 1 for start, _, _ in self.prices[1:]] + [10 ** 30]
        for (start, own_rate, own_spread), end in zip(self.prices, ends):
            rate, spread = own_rate or rate, own_spread or spread
            kept = (1 - share(spread)) * (1 - sum(map(share, self.percent_fees)))
            low, high = max(start, self.least or 1), min(end, self.most or end)
            if low <= high:
                yield low, high, minor_rate(rate, self.source, self.target) * kept

    def unrounded_payout(self, spend, rate):
        before, after = (
            sum(units for units, code in self.flat_fees if code == side)
            for side in (self.source, self.target)
        )
        return (spend - before) * rate - after

    def payout(self, spend):
        """Returns None if the quote doesn't take this amount."""
        for low, high, rate in self.tiers():
            if low <= spend <= high and spend % (self.lot or 1) == 0:
                return math.floor(self.unrounded_payout(spend, rate))
        return None

    def settlement(self, day):
        later = (day + datetime.timedelta(count) for count in range(30))
        return [each for each in later if is_open(each)][self.lag]


def total(entries, code, by):
    """Adds up the holdings, bills or reserves in a currency, up to a day."""
    return sum(units for day, each, units in entries if each == code and day <= by)


def given(**terms):
    return [f"{word} {value}" for word, value in terms.items() if value]


@dataclass
class Sheet:
    holdings: list  # (day, currency, units)
    bills: list  # the same
    quotes: dict  # by name
    reserves: tuple = ()  # (day, currency, units)

    def last_due(self):
        return max(day for day, _, _ in self.bills)

    def needs(self):
        return [*self.bills, *self.reserves]

    def may_sell(self, code):
        return code != "USD" or any(each != "USD" for _, each, _ in self.needs())

    def text(self):
        lines = [f"today {TODAY}", f"holiday {HOLIDAY}"]
        for code in FOREIGN:
            places, rate = CURRENCIES[code]
            lines.append(f"currency {code} decimals {places} worth {rate}")
        lines += [f"hold {show(units, code)} from {day}" for day, code, units in self.holdings]
        lines += [f"keep {show(units, code)} from {day}" for day, code, units in self.reserves]
        for at, (day, code, units) in enumerate(self.bills):
            lines.append(f"bill {show(units, code)} due {day} Supplier {at}")
        for name, quote in self.quotes.items():
            lines += quote.lines(name)
        return "\n".join(lines)

    def run(self, *options):
        """Gives the sheet to the built program, and returns its exit code and output."""
        return run(self.text(), *options)


def run(text, *options):
    """Fails once the program has had a minute of processor time, however busy the machine is."""
    ended = subprocess.run(
        [os.environ["PROGRAM"], *options], input=text, capture_output=True, text=True,
        preexec_fn=lambda: resource.setrlimit(resource.RLIMIT_CPU, (60, 60)),
    )
    assert not ended.stderr, ended.stderr
    assert ended.returncode >= 0, "there was no answer in a minute"
    return ended.returncode, ended.stdout


def tally(cases):
    """Each case draws a sheet and checks it. Adds up what the checks say that they came across."""
    seen = Counter()
    with ProcessPoolExecutor(4) as pool:
        for found in pool.map(try_case, range(len(cases)), cases):
            seen.update(found)
    return seen


def try_case(seed, case):
    draw, check = case
    sheet = draw(random.Random(seed))
    try:
        return check(sheet)
    except Exception as error:
        raise AssertionError(f"on this sheet:\n{sheet.text()}") from error
