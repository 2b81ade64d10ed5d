#!/usr/bin/env python3
"""Gives the built program large sheets whose quotes have lots, and replays each printed plan."""
import random
from functools import partial

from draws import large_sheet, quarter_sheet, with_lots, with_payroll, with_small_limits
from sheets import tally
from without_model import check_planned, sure_steps


def drained_to_the_last_lot(_):
    """The first deals that the search settles on cover a bill only with their parts of lots."""
    rng = random.Random(14)
    return with_lots(partial(quarter_sheet, rng.choice([2, 4, 8])), 50, 1000, 1, rng)


def the_same_with_payroll(_):
    rng = random.Random(18)
    draw, limited = rng.choice([quarter_sheet, with_small_limits]), rng.choice([2, 4, 6])
    return with_lots(partial(with_payroll, draw, limited), 50, 500, 1, rng)


def near_its_limit(_):
    """With a lot of each quote held back, the bills can't be covered."""
    rng = random.Random(10)
    return with_lots(partial(with_small_limits, rng.choice([2, 4, 6])), 50, 500, 1, rng)


def check_sure(sheet):
    steps = sure_steps(sheet)
    return {"five steps in lots": sum(bool(sheet.quotes[step.name].lot) for step in steps) >= 5}


if __name__ == "__main__":
    draws = [drained_to_the_last_lot, the_same_with_payroll, near_its_limit]
    twenty_quotes = partial(with_lots, partial(large_sheet, 20, 8), 50, 1000, 0.8)
    seen = tally([(draw, check_planned) for draw in draws] + [(twenty_quotes, check_sure)] * 12)
    assert min(seen.values()) >= 1, seen
