#!/usr/bin/env python3
"""Compares the plan that the built program prints with the model's best, at real sizes."""
from dataclasses import replace

import model
from draws import short_sheet
from replay import cost_of, features, replay
from sheets import CURRENCIES, FOREIGN, TODAY, Quote, tally, units_worth, worth

ALLOWED_CENTS = 25


def sheet_with_crumbs(rng):
    """Two bits of small change convert at no loss. Leaving one out costs up to about 40 cents."""
    sheet = short_sheet(rng)
    del sheet.quotes["any"]
    sheet.bills = [(day, code, units // 2) for day, code, units in sheet.bills]
    for name in ["out", "direct"]:
        sheet.quotes[name].percent_fees = [f"{rng.uniform(10, 30):.1f}%"]
    taken = [quote.source for quote in sheet.quotes.values()] + [each[1] for each in sheet.holdings]
    for code in rng.sample([code for code in FOREIGN if code not in taken], 2):
        sheet.holdings.append((TODAY, code, units_worth(rng.uniform(0.3, 1.1), code)))
        sheet.quotes[f"change-{code}"] = Quote(code, "USD", [(1, CURRENCIES[code][1], None)])
    return sheet


def check(sheet):
    code, printed = sheet.run()
    assert code == (0 if model.has_plan(sheet) else 1), printed
    if code == 1:
        return {"no plan": True}

    assert "stopped early" not in printed, printed
    steps = replay(sheet, printed)
    cost, least = cost_of(steps), model.unrounded_cost(sheet)
    assert least <= cost, "the model has missed a plan"
    if cost > least + ALLOWED_CENTS:
        assert not model.has_plan(sheet, under=cost - ALLOWED_CENTS), printed

    crumbs = [step for step in steps if worth(step.receive, step.target) < 100]
    for crumb in crumbs:
        others = {step.name: sheet.quotes[step.name] for step in steps if step is not crumb}
        assert not model.has_plan(replace(sheet, quotes=others), least + ALLOWED_CENTS), printed

    was_swept = cost > least + 5
    return features(sheet, steps) | {
        "no plan": False,
        "most of the allowance used": cost > least + 20,
        "one crumb swept and one kept": was_swept and bool(crumbs),
    }


if __name__ == "__main__":
    seen = tally([(short_sheet, check)] * 80 + [(sheet_with_crumbs, check)] * 80)
    assert min(seen.values()) >= 5, seen
