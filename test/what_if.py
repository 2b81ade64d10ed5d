#!/usr/bin/env python3
"""Compares the printed cost of one more dollar, and the shortfall, with the model's."""
from dataclasses import replace
from functools import partial

from against_model import LAST_FRACTION, SHORTFALL, check_what_if
from draws import short_sheet
from replay import read_units
from sheets import tally


def overdrawn_sheet(rng):
    sheet = short_sheet(rng)
    return replace(sheet, bills=[(day, code, units * 4) for day, code, units in sheet.bills])


def sheet_where_a_route_runs_out(rng):
    """The bill is within a dollar of all that the route of two steps can bring."""
    sheet = short_sheet(rng)
    day, route = sheet.last_due(), {name: sheet.quotes[name] for name in ["in", "out"]}
    _, printed = replace(sheet, bills=[(day, "USD", 10 ** 12)], quotes=route).run()
    most = int(read_units(SHORTFALL.fullmatch(printed)["raised"]))
    sheet.quotes["direct"].percent_fees = ["5%"]
    del sheet.quotes["any"]
    return replace(sheet, bills=[(day, "USD", max(0, most - rng.choice([0, 1, 50, 99, 100])))])


if __name__ == "__main__":
    seen = tally(
        [(short_sheet, check_what_if)] * 50 + [(overdrawn_sheet, check_what_if)] * 40
        + [(sheet_where_a_route_runs_out, partial(check_what_if, tolerance=LAST_FRACTION))] * 40
    )
    assert len(seen) == 10 and min(seen.values()) >= 5, seen
