#!/usr/bin/env python3
"""Compares the plan that the built program prints with the model's best, at real sizes."""
from against_model import check_cheapest
from draws import short_sheet
from sheets import CURRENCIES, FOREIGN, TODAY, Quote, tally, units_worth


def sheet_with_crumbs(rng):
    """Two bits of small change convert at no loss. Leaving one out costs up to about 40 cents."""
    sheet = short_sheet(rng)
    del sheet.quotes["any"]
    sheet.bills = [(day, code, units // 2) for day, code, units in sheet.bills]
    for name in ["out", "direct"]:
        sheet.quotes[name].percent_fees = [f"{rng.uniform(10, 30):.1f}%"]
    taken = [quote.source for quote in sheet.quotes.values()] + [each[1] for each in sheet.holdings]
    for code in rng.sample([code for code in FOREIGN if code not in taken], 2):
        sheet.holdings.append((TODAY, code, units_worth(rng.uniform(0.3, 1.1), code)))
        sheet.quotes[f"change-{code}"] = Quote(code, "USD", [(1, CURRENCIES[code][1], None)])
    return sheet


if __name__ == "__main__":
    seen = tally([(short_sheet, check_cheapest)] * 80 + [(sheet_with_crumbs, check_cheapest)] * 80)
    assert min(seen.values()) >= 5, seen
