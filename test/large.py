#!/usr/bin/env python3
"""Gives the built program large random sheets, and replays each printed plan in exact arithmetic.

The replay starts from the numbers that went into the sheet, so it also covers reading and printing.
"""
from collections import Counter
from dataclasses import replace
from functools import partial

from draws import large_sheet
from sheets import tally
from without_model import sure_steps


def terms_at_work(quote, step):
    reached = [price for price in quote.prices if price[0] <= step.spend]
    _, own_rate, own_spread = reached[-1]
    rate = [rate for _, rate, _ in reached if rate][-1]
    payers = [code for _, code in quote.flat_fees]
    return {
        "one percentage fee": len(quote.percent_fees) == 1,
        "two percentage fees": len(quote.percent_fees) == 2,
        "a fee in what's spent": step.source in payers,
        "a fee in what's received": step.target in payers,
        "two fees in one currency": len(set(payers)) < len(payers),
        "a max that binds": step.receive == quote.payout(quote.most or 0),
        "a tier's own rate": len(reached) > 1 and not own_spread,
        "a tier's own spread": len(reached) > 1 and not own_rate,
        "a tier's own rate and spread": len(reached) > 1 and bool(own_rate and own_spread),
        "a rate per unit spent": rate.endswith(f" {step.source}"),
        "a rate per unit received": rate.endswith(f" {step.target}"),
    }


def steps_that_a_min_forbids(sheet):
    """A plan seldom spends just the min. Far more often, a min keeps its quote out of the plan."""
    quotes = {name: replace(quote, least=None) for name, quote in sheet.quotes.items()}
    steps = sure_steps(replace(sheet, quotes=quotes))
    return sum(step.spend < (sheet.quotes[step.name].least or 0) for step in steps)


def check(sheet):
    seen = Counter({"a min": steps_that_a_min_forbids(sheet)})
    for step in sure_steps(sheet):
        seen.update(terms_at_work(sheet.quotes[step.name], step))
    return seen


if __name__ == "__main__":
    sizes = [(20, 8)] * 20 + [(60, 30), (20, 2000)]
    seen = tally([(partial(large_sheet, *size), check) for size in sizes])

    # A term is only tested if it has made a difference to a plan.
    assert min(seen.values()) >= 3, seen
