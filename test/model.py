"""The cheapest plan for a sheet of a few quotes, found the slow and plain way, at any size.

It tries every choice of quotes, tiers and days, and solves a small linear program for the amounts.
It shares nothing with the program, and mustn't.
"""
import itertools
import math
from collections import namedtuple
from datetime import timedelta
from fractions import Fraction
from graphlib import CycleError, TopologicalSorter

from sheets import open_days, total, worth

Deal = namedtuple("Deal", "quote day arrives low high rate")


def unrounded_cost(sheet):
    """The least cost in cents if minor units could be split but lots couldn't, or None if even then
    there's no plan."""
    best = math.inf
    for deals in choices(sheet):
        best = min(whole_answers(*program(sheet, deals), lots_in(deals), best), default=best)
    return None if best == math.inf else best


def has_plan(sheet, under=math.inf):
    """Says whether a plan in whole minor units costs less than so many cents."""
    def answers(deals):
        positions = [*lots_in(deals), *range(2 * len(deals))]
        return whole_answers(*program(sheet, deals), positions, under)

    return any(True for deals in choices(sheet) for _ in answers(deals))


def choices(sheet):
    days = open_days(sheet.last_due())
    options = [
        [None] + [
            Deal(quote, day, quote.settlement(day), *tier)
            for day in any_one_of if quote.settlement(day) in days for tier in quote.tiers()
        ]
        for quote in sheet.quotes.values() if sheet.may_sell(quote.source)
        for any_one_of in ([[day] for day in days] if quote.is_daily else [days])
    ]
    for choice in itertools.product(*options):
        deals = list(filter(None, choice))
        if all(is_prompt(sheet, days, deals, deal) for deal in deals) and not has_round_trip(deals):
            yield deals


def is_prompt(sheet, days, deals, deal):
    """A deal could be made a business day sooner, unless money has come in or its quote is taken."""
    arrivals = [day for day, code, _ in sheet.holdings if code == deal.quote.source]
    arrivals += [each.arrives for each in deals if each.quote.target == deal.quote.source]
    arrivals += [each.day + timedelta(1) for each in deals if each.quote is deal.quote]
    return any(deal.day == next((day for day in days if day >= each), None) for each in arrivals)


def has_round_trip(deals):
    order = TopologicalSorter()
    for deal in deals:
        order.add(deal.quote.target, deal.quote.source)
    try:
        order.prepare()
    except CycleError:
        return True
    return False


def program(sheet, deals):
    """Returns the cost, and the sums that mustn't be negative.

    Each is a list: a factor for what each deal receives, one for what each spends, and a constant.
    A deal with a lot spends a number of lots.
    """
    def row(receive=lambda _: 0, spend=lambda _: 0, constant=0):
        return [*map(receive, deals), *(spend(deal) * (deal.quote.lot or 1) for deal in deals), constant]

    def balance(code, by):
        return row(
            lambda deal: int(deal.quote.target == code and deal.arrives <= by),
            lambda deal: -int(deal.quote.source == code and deal.day <= by),
            total(sheet.holdings, code, by) - total(sheet.needs(), code, by),
        )

    def terms(deal):
        def only(factor):
            return lambda each: factor if each is deal else 0

        return [
            row(spend=only(1), constant=-deal.low),
            row(spend=only(-1), constant=deal.high),
            row(receive=only(1), constant=-1),
            row(only(-1), only(deal.rate), deal.quote.unrounded_payout(0, deal.rate)),
        ]

    cost = row(lambda deal: -worth(1, deal.quote.target), lambda deal: worth(1, deal.quote.source))
    limits = [each for deal in deals for each in terms(deal)]
    limits += [balance(deal.quote.source, deal.day) for deal in deals]
    limits += [balance(code, day) for day, code, _ in sheet.needs()]
    return cost, limits


def lots_in(deals):
    """The positions of the amounts that are numbers of lots."""
    return [len(deals) + at for at, deal in enumerate(deals) if deal.quote.lot]


def whole_answers(cost, limits, positions, under):
    """Yields ever lower costs at which the amounts in these positions are whole, down to the least.

    It splits on the first that isn't whole, and tries the parts breadth first.
    """
    waiting = [limits]
    for current in waiting:
        assert len(waiting) < 20_000, "this is too close a call for the model"
        least, amounts = minimize(cost, current) or (math.inf, [])
        if least >= under:
            continue
        at = next((at for at in positions if amounts[at] % 1), None)
        if at is None:
            under = least
            yield least
            continue
        for sign in (1, -1):
            factors = [sign * (other == at) for other in range(len(amounts))]
            waiting.append(current + [factors + [math.floor(-sign * amounts[at])]])


def minimize(cost, limits):
    """Returns the least cost and its amounts, or None if the limits can't be met.

    This is the criss-cross method. Each row gives one variable in terms of the columns' variables,
    which are 0. The first variable that's negative, or that would lower the cost, is swapped with
    the first that can mend that.
    """
    count = len(cost) - 1
    columns, rows = list(range(count)), list(range(count, count + len(limits)))
    table = limits + [cost]
    while True:
        faults = [(name, at, None) for at, name in enumerate(rows) if table[at][-1] < 0]
        faults += [(name, None, at) for at, name in enumerate(columns) if table[-1][at] < 0]
        if not faults:
            values = {name: table[at][-1] for at, name in enumerate(rows)}
            return table[-1][-1], [values.get(name, 0) for name in range(count)]

        _, row, column = min(faults)
        if column is None:
            mends = [(name, row, at) for at, name in enumerate(columns) if table[row][at] > 0]
        else:
            mends = [(name, at, column) for at, name in enumerate(rows) if table[at][column] < 0]
        if not mends:
            return None  # Every amount has a limit, so the cost can't be unbounded.

        _, row, column = min(mends)
        table = pivot(table, row, column)
        rows[row], columns[column] = columns[column], rows[row]


def pivot(table, row, column):
    inverse = 1 / Fraction(table[row][column])
    solved = [-each * inverse if each else 0 for each in table[row]]
    solved[column] = inverse

    def substituted(old):
        factor, rest = old[column], old[:column] + [0] + old[column + 1:]
        return [a + factor * b if b else a for a, b in zip(rest, solved)] if factor else old

    return [solved if at == row else substituted(old) for at, old in enumerate(table)]
