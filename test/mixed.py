#!/usr/bin/env python3
"""Compares the built program with the model, for bills and reserves in any currency at real sizes."""
from against_model import check_everything, check_least_missing
from draws import short_mixed_sheet
from replay import balance
from sheets import tally, total, worth


def check(sheet):
    code, printed, steps = check_everything(sheet)
    surpluses = [
        worth(balance(sheet, steps, each, day) - total(sheet.needs(), each, day), each)
        for day in [sheet.last_due()] for _, each, _ in sheet.reserves
    ]
    return {
        "dollars sold": any(step.source == "USD" for step in steps),
        "a reserve that binds": code == 0 and any(cents < 100 for cents in surpluses),
        "short of dollars": "USD short" in printed,
        "short of another currency": code == 1 and "USD short" not in printed,
        "short with a reserve": "must keep" in printed,
        "an unsure shortfall": check_least_missing(sheet),
        "a round trip noted": "back into it" in printed,
    }


if __name__ == "__main__":
    seen = tally([(short_mixed_sheet, check)] * 80)
    assert min(seen.values()) >= 3, seen
