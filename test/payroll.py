#!/usr/bin/env python3
"""Like quarter.py, with bills and reserves in other currencies, and quotes that sell dollars."""
import random

from draws import quarter_sheet, with_payroll, with_small_limits
from sheets import tally, units_worth
from without_model import check_planned, least_missing


def tempted_by_a_round_trip(_):
    """A dive through all the slots comes to need a round trip."""
    return with_payroll(quarter_sheet, 2, random.Random(14))


def slow_to_branch(_):
    """A dive through all the slots runs out of work within a hundred branches."""
    return with_payroll(with_small_limits, 0, random.Random(49))


def sells_dollars_once(sheet):
    for name in ["buy-ARS", "buy-EUR"]:
        sheet.quotes[name].is_daily, sheet.quotes[name].most = False, None
    return sheet


def spread_over_paydays(_):
    """The best flow makes one deal on several days."""
    return sells_dollars_once(with_payroll(quarter_sheet, 8, random.Random(2010)))


def short_of_pesos(_):
    """If only pesos were worth anything, finding the flow that brings the most would take minutes."""
    return sells_dollars_once(with_payroll(with_small_limits, 3, random.Random(2013)))


def check_short(sheet):
    day, code, missing = least_missing(sheet)
    assert (day, code) == ("2027-02-26", "ARS"), (day, code)

    # The search for the most pesos can't show that any are missing, but trying smaller bills can.
    assert missing > units_worth(1000, "ARS"), missing
    return {}


def with_limits(rng):
    return with_payroll(with_small_limits, 4, rng)


if __name__ == "__main__":
    draws = [tempted_by_a_round_trip, slow_to_branch, spread_over_paydays, with_limits]
    seen = tally([(draw, check_planned) for draw in draws] + [(short_of_pesos, check_short)])
    assert min(seen.values()) >= 1, seen
