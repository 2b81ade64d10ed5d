#!/usr/bin/env python3
"""Like test/long_shortfalls.py, on drawn sheets of each kind. It takes a few minutes.

Run it as `PROGRAM=tmp/main PYTHONPATH=test slow/shortfalls.py`.
"""
from functools import partial

from draws import (
    large_sheet, one_deal_each, owing_more, payroll_in_lots, quarter_sheet, with_lots, with_payroll,
    with_small_limits,
)
from sheets import tally
from without_model import check_not_covered


def overdrawn(draw, rng):
    return owing_more(220, draw(rng))


if __name__ == "__main__":
    others = [
        partial(with_payroll, with_small_limits, 4),
        partial(with_lots, partial(quarter_sheet, 4), 50, 1000, 1),
        partial(large_sheet, 30, 8),
        partial(large_sheet, 60, 8),
    ]
    draws = [partial(one_deal_each, count, 200) for count in [8, 12, 24]]
    draws += [partial(payroll_in_lots, 50, 1000, 170), partial(payroll_in_lots, 1000, 5000, 170)]
    draws += [partial(overdrawn, draw) for draw in others]
    tally([(draw, check_not_covered) for draw in draws] * 3)
