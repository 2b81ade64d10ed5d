#!/usr/bin/env python3
"""Gives the built program 13-week sheets with daily quotes, and replays each printed plan."""
import os
import random
from functools import partial

from replay import features, replay
from sheets import FOREIGN, TODAY, Sheet, days_on, random_quote, tally, units_worth


def daily_quote(rng, source, target, has_max):
    def size(low, high, code=source):
        return units_worth(rng.uniform(low, high), code)

    quote, payer = random_quote(rng, source, target), rng.choice([source, target])
    spread, rate = rng.uniform(0.6, 2), quote.prices[0][1]
    quote.prices = [
        (1, rate, f"{spread:.2f}%"),
        (size(2000, 6000), None, f"{spread * 0.7:.2f}%"),
        (size(7000, 20000), None, f"{spread * 0.4:.2f}%"),
    ]
    quote.is_daily, quote.flat_fees = True, [(size(5, 30, payer), payer)]
    quote.least = size(500, 2000) if rng.random() < 0.3 else None
    quote.most = size(2500, 15000) if has_max else None
    return quote


def quarter_sheet(limited, rng, codes=None):
    """Weekly income in four currencies, 30 bills and eight quotes, of which so many have a max."""
    codes = codes or rng.sample(FOREIGN, 4)
    holdings = [(TODAY, code, units_worth(rng.uniform(10000, 20000), code)) for code in codes]
    for code in codes:
        for day in range(rng.randint(0, 6), 91, 7):
            holdings.append((days_on(day), code, units_worth(rng.uniform(4000, 12000), code)))
    bills = [(days_on(day), "USD", rng.randint(5_000_00, 18_000_00)) for day in range(4, 92, 3)]
    with_max, quotes = rng.sample(range(8), limited), {}
    for at, source in enumerate(codes * 2):
        is_direct = at < 3 or (at > 3 and rng.random() < 0.5)
        target = "USD" if is_direct else rng.choice([code for code in codes if code != source])
        quotes[f"q{at}"] = daily_quote(rng, source, target, at in with_max)
    return Sheet(holdings, bills, quotes)


def with_small_limits(limited, rng, codes=None):
    """Each max is so low that its quote may be used on most days."""
    sheet = quarter_sheet(limited, rng, codes)
    for quote in sheet.quotes.values():
        if quote.most:
            quote.least, quote.most = None, units_worth(rng.uniform(1000, 2500), quote.source)
            quote.prices[1:] = [(start // 5, *price) for start, *price in quote.prices[1:]]
        quote.flat_fees = [(units // 3, code) for units, code in quote.flat_fees]
    return sheet


def hard_to_round(_):
    """The first deals that the search settles on cover a bill only with their fractions of a cent."""
    return with_small_limits(2, random.Random(136))


def slow_to_settle(_):
    """The way down to the first plan takes more work than the search for a better one may."""
    return with_small_limits(3, random.Random(1086))


def check(sheet):
    # The program uses one core, and its own time doesn't depend on what else is running.
    before = os.times().children_user
    code, printed = sheet.run()
    assert code == 0 and os.times().children_user - before < 60, printed
    steps = replay(sheet, printed)
    return features(sheet, steps) | {"a quote used again": len(steps) > len(sheet.quotes)}


if __name__ == "__main__":
    draws = [hard_to_round, slow_to_settle, partial(with_small_limits, 6)]
    draws += [partial(quarter_sheet, limited) for limited in [2, 4, 8]]
    seen = tally([(draw, check) for draw in draws])
    assert min(seen.values()) >= 1, seen
