#!/usr/bin/env python3
"""Gives the built program 13-week sheets that can't be covered, which it has a minute to say."""
import random
from functools import partial

from draws import large_sheet, one_deal_each, owing_more, payroll_in_lots
from replay import read_units
from sheets import tally
from without_model import check_not_covered, least_missing


def stuck_among_ties(_):
    """If only dollars were worth anything, finding the flow that brings the most would take minutes."""
    return owing_more(200, large_sheet(30, 8, random.Random(0)))


def seeded(seed, draw, arguments, _):
    return draw(*arguments, random.Random(seed))


def check_sum(sheet):
    """Without its lots, this sheet is at least 841,189.71 ARS short."""
    day, code, missing = least_missing(sheet)
    assert (day, code) == ("2027-03-26", "ARS"), (day, code)
    assert missing >= read_units("800,000", code), missing
    return {}


if __name__ == "__main__":
    tally([
        (partial(seeded, 0, one_deal_each, [8, 160]), check_not_covered),
        (partial(seeded, 203, payroll_in_lots, [50, 1000, 130]), check_not_covered),
        (partial(seeded, 0, one_deal_each, [12, 160]), check_not_covered),
        (partial(seeded, 214, payroll_in_lots, [1000, 5000, 130]), check_not_covered),
        (partial(seeded, 13, payroll_in_lots, [1000, 5000, 100]), check_sum),
        (stuck_among_ties, check_not_covered),
    ])
