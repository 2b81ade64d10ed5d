"""Carries out a printed plan in exact arithmetic, and checks its tables and totals."""
import datetime
import itertools
import re
from collections import Counter, namedtuple
from fractions import Fraction
from graphlib import TopologicalSorter

from sheets import CURRENCIES, TODAY, is_open, open_days, show, total, unit, worth

Step = namedtuple("Step", "name source target day arrives spend receive shown_cost")

LEAST_MISSING = re.compile(
    r"The bills can't be covered.\n"
    r"By (\S+) you're at least (\S+) (\w+) short. It may be more, or sooner.\n"
)


def read_units(number, code="USD"):
    return Fraction(number.replace(",", "")) * unit(code)


def read_steps(table):
    for at, row in enumerate(table.splitlines()[1:]):
        number, day, name, spend, source, receive, target, arrives, cost, _ = row.split()
        assert int(number) == at + 1, row
        day, arrives = map(datetime.date.fromisoformat, (day, arrives))
        spend, receive = read_units(spend, source), read_units(receive, target)
        assert spend.denominator == 1, row
        yield Step(name, source, target, day, arrives, int(spend), receive, read_units(cost))


def balance(sheet, steps, code, by):
    """Bills aren't taken off."""
    return int(
        total(sheet.holdings, code, by)
        + sum(step.receive for step in steps if step.target == code and step.arrives <= by)
        - sum(step.spend for step in steps if step.source == code and step.day <= by)
    )


def cost_of(steps):
    return sum(worth(step.spend, step.source) - worth(step.receive, step.target) for step in steps)


def check_steps(sheet, steps):
    day = TODAY
    for at, step in enumerate(steps):
        quote = sheet.quotes[step.name]
        for earlier in steps[:at]:
            assert earlier.name != step.name or (quote.is_daily and earlier.day != step.day), step
        assert (step.source, step.target) == (quote.source, quote.target), step
        assert sheet.may_sell(step.source) and step.day >= day and is_open(step.day), step
        paid_out = total(sheet.bills, step.source, step.day - datetime.timedelta(1))
        assert step.spend <= balance(sheet, steps[:at], step.source, step.day) - paid_out, step
        assert step.receive == quote.payout(step.spend) and step.receive > 0, step
        assert step.arrives == quote.settlement(step.day) <= sheet.last_due(), step
        day = step.day

    # This raises an error if there's a round trip.
    TopologicalSorter({
        code: [step.source for step in steps if step.target == code] for code in CURRENCIES
    }).prepare()


def check_none_could_be_sooner(sheet, steps):
    for step in steps:
        taken = {each.day for each in steps if each.name == step.name}
        for sooner in set(open_days(step.day)) - taken:
            moved = [each._replace(day=sooner) if each is step else each for each in steps]
            assert is_overdrawn(sheet, moved, step.source), step


def is_overdrawn(sheet, steps, code):
    """Says whether any day ends with less than the currency's bills and reserves need."""
    needs = [each for each in sheet.needs() if each[1] == code]
    days = {step.day for step in steps if step.source == code} | {day for day, _, _ in needs}
    return any(balance(sheet, steps, code, day) < total(needs, code, day) for day in days)


def check_no_two_could_be_one(sheet, steps):
    for early, late in itertools.combinations(steps, 2):
        spend = early.spend + late.spend
        paid = early.name == late.name and sheet.quotes[early.name].payout(spend)
        if paid and paid >= early.receive + late.receive:
            others = [each for each in steps if each not in (early, late)]
            assert is_overdrawn(sheet, others + [early._replace(spend=spend)], early.source), late


def check_bills(sheet, steps, table):
    heading, *rows = table.splitlines()
    is_in_dollars = all(code == "USD" for _, code, _ in sheet.bills)
    assert heading.split()[3:] == (["Dollars", "left"] if is_in_dollars else ["Left"]), heading

    by_date = sorted((day, at, code, units) for at, (day, code, units) in enumerate(sheet.bills))
    paid = Counter()
    for row, (day, at, code, units) in zip(rows, by_date, strict=True):
        paid[code] += units
        left = balance(sheet, steps, code, day) - paid[code]
        expected = f"{day} Supplier {at} {show(units, code)} {show(left, code)}"
        assert left >= 0 and row.split() == expected.split(), (row, expected)


def check_totals(sheet, steps, totals):
    cost = read_units(re.search(r"Total cost: (\S+) USD", totals)[1])
    assert cost == sum(step.shown_cost for step in steps)
    assert abs(cost - cost_of(steps)) <= Fraction(1, 2)
    assert all(abs(step.shown_cost - cost_of([step])) <= 1 for step in steps)

    left = {code: balance(sheet, steps, code, datetime.date.max) for code in CURRENCIES}
    for _, code, units in sheet.bills:
        left[code] -= units
    kept = " + ".join(show(units, code) for code, units in left.items() if units != 0)
    assert totals.startswith(f"Kept: {kept or 'nothing'}\n"), kept


def replay(sheet, printed):
    """Returns the plan's steps."""
    conversions, bills, totals = printed.split("\n\n")
    steps = list(read_steps(conversions))
    check_steps(sheet, steps)
    assert not any(is_overdrawn(sheet, steps, code) for code in CURRENCIES), printed
    check_none_could_be_sooner(sheet, steps)
    check_no_two_could_be_one(sheet, steps)
    check_bills(sheet, steps, bills)
    check_totals(sheet, steps, totals)
    return steps


def features(sheet, steps):
    """What a plan has in it, so that a script can tell whether its sheets were hard enough."""
    brought = {step.target for step in steps}
    return {
        "a route of two steps": any(step.source in brought for step in steps),
        "a split": sum(step.target == "USD" for step in steps) > 1,
        "a higher tier": any(step.spend > next(sheet.quotes[step.name].tiers())[1] for step in steps),
    }
