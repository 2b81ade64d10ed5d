#!/usr/bin/env python3
"""Compares what the built program prints for daily quotes with the model, at real sizes."""
from against_model import check_everything
from draws import short_daily_sheet
from sheets import tally


def check(sheet):
    code, _, steps = check_everything(sheet)
    uses = sum(step.name == "standing" for step in steps)
    return {"no plan": code == 1, "two uses": uses == 2, "more uses": uses > 2}


if __name__ == "__main__":
    seen = tally([(short_daily_sheet, check)] * 40)
    assert min(seen.values()) >= 3, seen
