#!/usr/bin/env python3
"""Compares the built program with the model, for quotes with lots at real sizes."""
from functools import partial

from against_model import check_everything
from draws import short_daily_sheet, short_mixed_sheet, short_sheet, with_lots
from replay import balance
from sheets import tally, total


def check(sheet):
    code, printed, steps = check_everything(sheet)
    in_lots = [step for step in steps if sheet.quotes[step.name].lot]
    day = sheet.last_due()
    spare = balance(sheet, steps, "USD", day) - total(sheet.needs(), "USD", day)
    if in_lots and spare >= 100:
        assert "costs 1.0000 USD" in printed, printed
    return {
        "no plan": code == 1,
        "a dollar to spare": bool(in_lots) and spare >= 100,
        "steps with lots and without": 0 < len(in_lots) < len(steps),
        "a daily quote used again": len({step.name for step in in_lots}) < len(in_lots),
        "a fee among the lots": any(
            payer == step.source for step in in_lots for _, payer in sheet.quotes[step.name].flat_fees
        ),
    }


if __name__ == "__main__":
    seen = tally(
        [(partial(with_lots, short_sheet, 5, 2000, 0.7), check)] * 50
        + [(partial(with_lots, short_mixed_sheet, 50, 2000, 0.7), check)] * 30
        + [(partial(with_lots, short_daily_sheet, 3000, 6000, 0.9), check)] * 20
    )
    assert min(seen.values()) >= 3, seen
