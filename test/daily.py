#!/usr/bin/env python3
"""Compares what the built program prints for daily quotes with the model, at real sizes."""
import cheapest
import what_if
from draws import short_daily_sheet
from replay import replay
from sheets import tally


def check(sheet):
    cheapest.check(sheet)
    what_if.check(sheet, what_if.LAST_FRACTION)
    code, printed = sheet.run()
    uses = sum(step.name == "standing" for step in replay(sheet, printed)) if code == 0 else 0
    return {"no plan": code == 1, "two uses": uses == 2, "more uses": uses > 2}


if __name__ == "__main__":
    seen = tally([(short_daily_sheet, check)] * 40)
    assert min(seen.values()) >= 3, seen
