#!/usr/bin/env python3
"""Gives the built program 13-week sheets that can't be covered, which it has a minute to say."""
import random
from dataclasses import replace
from functools import partial

from large import random_sheet
from payroll import with_payroll
from quarter import quarter_sheet
from replay import read_units
from sheets import (
    TODAY, Sheet, days_on, random_quote, run_for_a_minute, tally, units_worth, with_lots
)
from what_if import LEAST_MISSING


def owing_more(percent, sheet):
    bills = [(day, code, units * percent // 100) for day, code, units in sheet.bills]
    return replace(sheet, bills=bills)


def in_lots(low, high, percent, rng):
    """The sheet that gen.py makes in REVIEWS.md."""
    draw = partial(with_payroll, quarter_sheet, 4)
    return owing_more(percent, with_lots(draw, low, high, 1, rng))


def one_deal_each(count, percent, rng):
    """The sheet that once.py makes in REVIEWS.md."""
    codes = ["ARS", "EUR", "BRL", "USDC"]
    holdings = [(TODAY, code, units_worth(rng.uniform(10000, 20000), code)) for code in codes]
    for code in codes:
        for day in range(rng.randint(0, 6), 91, 7):
            holdings.append((days_on(day), code, units_worth(rng.uniform(2000, 6000), code)))
    bills = [(days_on(day), "USD", rng.randint(3000_00, 9000_00)) for day in range(4, 92, 3)]
    quotes = {}
    for at in range(count):
        source = codes[at % 4]
        is_direct = at < 4 or rng.random() < 0.7
        target = "USD" if is_direct else rng.choice([code for code in codes if code != source])
        quotes[f"q{at}"] = random_quote(rng, source, target)
    return owing_more(percent, Sheet(holdings, bills, quotes))


def stuck_among_ties(_):
    """If only dollars were worth anything, finding the flow that brings the most would take minutes."""
    return owing_more(200, random_sheet(30, 8, random.Random(0)))


def seeded(seed, draw, arguments, _):
    return draw(*arguments, random.Random(seed))


def shortfall(sheet):
    code, printed = run_for_a_minute(sheet.text())
    assert code == 1 and printed.startswith("The bills can't be covered.\nBy "), printed
    return printed


def check(sheet):
    shortfall(sheet)
    return {}


def check_sum(sheet):
    """Without its lots, this sheet is at least 841,189.71 ARS short."""
    printed = shortfall(sheet)
    day, missing, code = LEAST_MISSING.match(printed).groups()
    assert (day, code) == ("2027-03-26", "ARS"), printed
    assert read_units(missing, code) >= read_units("800,000", code), printed
    return {}


if __name__ == "__main__":
    tally([
        (partial(seeded, 0, one_deal_each, [8, 160]), check),
        (partial(seeded, 203, in_lots, [50, 1000, 130]), check),
        (partial(seeded, 0, one_deal_each, [12, 160]), check),
        (partial(seeded, 214, in_lots, [1000, 5000, 130]), check),
        (partial(seeded, 13, in_lots, [1000, 5000, 100]), check_sum),
        (stuck_among_ties, check),
    ])
