#!/usr/bin/env python3
"""Like test/long_shortfalls.py, on drawn sheets of each kind. It takes a few minutes.

Run it as `PROGRAM=tmp/main PYTHONPATH=test slow/shortfalls.py`.
"""
from functools import partial

from large import random_sheet
from long_shortfalls import check, in_lots, one_deal_each, owing_more
from payroll import with_payroll
from quarter import quarter_sheet, with_small_limits
from sheets import tally, with_lots


def overdrawn(draw, rng):
    return owing_more(220, draw(rng))


if __name__ == "__main__":
    others = [
        partial(with_payroll, with_small_limits, 4),
        partial(with_lots, partial(quarter_sheet, 4), 50, 1000, 1),
        partial(random_sheet, 30, 8),
        partial(random_sheet, 60, 8),
    ]
    draws = [partial(one_deal_each, count, 200) for count in [8, 12, 24]]
    draws += [partial(in_lots, 50, 1000, 170), partial(in_lots, 1000, 5000, 170)]
    draws += [partial(overdrawn, draw) for draw in others]
    tally([(draw, check) for draw in draws] * 3)
