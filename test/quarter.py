#!/usr/bin/env python3
"""Gives the built program 13-week sheets with daily quotes, and replays each printed plan."""
import random
from functools import partial

from draws import quarter_sheet, with_small_limits
from sheets import tally
from without_model import check_planned


def hard_to_round(_):
    """The first deals that the search settles on cover a bill only with their fractions of a cent."""
    return with_small_limits(2, random.Random(136))


def slow_to_settle(_):
    """The way down to the first plan takes more work than the search for a better one may."""
    return with_small_limits(3, random.Random(1086))


if __name__ == "__main__":
    draws = [hard_to_round, slow_to_settle, partial(with_small_limits, 6)]
    draws += [partial(quarter_sheet, limited) for limited in [2, 4, 8]]
    seen = tally([(draw, check_planned) for draw in draws])
    assert min(seen.values()) >= 1, seen
