"""Checks what the built program prints for a sheet that's too large for model.py."""
from replay import LEAST_MISSING, features, read_units, replay


def check_planned(sheet):
    """There's a plan that can be carried out, though the search may have stopped early."""
    code, printed = sheet.run()
    assert code == 0, printed
    steps = replay(sheet, printed)
    return features(sheet, steps) | {"a quote used again": len(steps) > len(sheet.quotes)}


def sure_steps(sheet):
    """Returns the steps of a plan that can be carried out, and that the search is sure of."""
    code, printed = sheet.run()
    assert code == 0 and "stopped early" not in printed, printed
    return replay(sheet, printed)


def shortfall_text(sheet):
    code, printed = sheet.run()
    assert code == 1 and printed.startswith("The bills can't be covered.\nBy "), printed
    return printed


def check_not_covered(sheet):
    shortfall_text(sheet)
    return {}


def least_missing(sheet):
    """Returns the date, the currency and the units of a shortfall that the search isn't sure of."""
    day, missing, code = LEAST_MISSING.match(shortfall_text(sheet)).groups()
    return day, code, read_units(missing, code)
