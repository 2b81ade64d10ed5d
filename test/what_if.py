#!/usr/bin/env python3
"""Compares the printed cost of one more dollar, and the shortfall, with the model's."""
import datetime
import re
from dataclasses import replace
from fractions import Fraction
from functools import partial

import model
from replay import features, read_units, replay
from sheets import short_sheet, tally

SHORTFALL = re.compile(
    r"The bills can't be covered.\n"
    r"By (\S+) you owe (\S+) USD, and only about (\S+) USD can arrive in time: (\S+) USD short.\n"
    r"Note: a quote is one deal unless it's marked daily.\n"
)

# The cost is printed to a hundredth of a cent.
LAST_DIGIT = Fraction(1, 200)

# Where a route runs out within the dollar, the model also uses its last fraction of a cent. The
# program buys that from the next route, which on these sheets is under a tenth dearer.
LAST_FRACTION = Fraction(1, 10)


def owing(sheet, day, total):
    """The same sheet with no later bills, and with this much due by this day in all."""
    earlier = [(due, cents) for due, cents in sheet.bills if due < day]
    return replace(sheet, bills=earlier + [(day, total - owed_by(earlier, day))])


def owed_by(bills, day):
    return sum(cents for due, cents in bills if due <= day)


def check_next_dollar(sheet, printed, tolerance):
    steps = replay(sheet, printed)
    more = replace(sheet, bills=sheet.bills + [(sheet.last_due(), 100)])
    answer = re.search(f"One more dollar by {sheet.last_due()} (.*)", printed)[1]
    if not model.has_plan(more):
        assert answer == "can't be had", printed
        return ["no more dollars"]

    cost = read_units(re.fullmatch(r"costs (\S+) USD", answer)[1])
    expected = 100 + model.unrounded_cost(more) - model.unrounded_cost(sheet)
    assert abs(cost - expected) <= tolerance, (printed, float(expected))
    found = features(sheet, steps) | {"a new fee or min": cost > 200}
    return [f"a dollar with {name}" for name, is_there in found.items() if is_there]


def check_shortfall(sheet, printed):
    date, *amounts = SHORTFALL.fullmatch(printed).groups()
    day = datetime.date.fromisoformat(date)
    owed, raised, short = (int(read_units(each)) for each in amounts)
    assert day in dict(sheet.bills) and owed == owed_by(sheet.bills, day) == raised + short, printed

    # The earlier bills can be paid and that much raised, but not what's owed, or over 25 cents more.
    earlier = owed_by(sheet.bills, day - datetime.timedelta(1))
    assert raised >= earlier and model.has_plan(owing(sheet, day, raised)), printed
    assert not model.has_plan(owing(sheet, day, min(owed, raised + 26))), printed

    # She can act on it: a smaller bill gets a plan, and then the dollars run out.
    reduced = owing(sheet, day, raised)
    code, printed = reduced.run()
    assert code == 0, printed
    found = features(reduced, replay(reduced, printed))
    found |= {"an earlier bill": earlier > 0, "a later bill": day < sheet.last_due()}
    names = [f"a shortfall with {name}" for name, is_there in found.items() if is_there]
    return names + check_next_dollar(reduced, printed, LAST_DIGIT)


def overdrawn_sheet(rng):
    sheet = short_sheet(rng)
    return replace(sheet, bills=[(day, cents * 4) for day, cents in sheet.bills])


def sheet_where_a_route_runs_out(rng):
    """The bill is within a dollar of all that the route of two steps can bring."""
    sheet = short_sheet(rng)
    day, route = sheet.last_due(), {name: sheet.quotes[name] for name in ["in", "out"]}
    _, printed = replace(sheet, bills=[(day, 10 ** 12)], quotes=route).run()
    most = int(read_units(SHORTFALL.fullmatch(printed)[3]))
    sheet.quotes["direct"].percent_fees = ["5%"]
    del sheet.quotes["any"]
    return replace(sheet, bills=[(day, max(0, most - rng.choice([0, 1, 50, 99, 100])))])


def check(sheet, tolerance=LAST_DIGIT):
    code, printed = sheet.run()
    assert code == (0 if model.has_plan(sheet) else 1), printed
    if code == 1:
        return check_shortfall(sheet, printed)
    return check_next_dollar(sheet, printed, tolerance)


if __name__ == "__main__":
    seen = tally(
        [(short_sheet, check)] * 50 + [(overdrawn_sheet, check)] * 40
        + [(sheet_where_a_route_runs_out, partial(check, tolerance=LAST_FRACTION))] * 40
    )
    assert len(seen) == 10 and min(seen.values()) >= 5, seen
