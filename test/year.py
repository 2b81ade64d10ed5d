#!/usr/bin/env python3
"""Gives the built program a year of daily income, with three quotes that have no flat fee or tier."""
import datetime
import random
import re
from concurrent.futures import ProcessPoolExecutor
from dataclasses import replace

from draws import random_quote
from replay import check_steps, is_overdrawn, read_steps, read_units
from sheets import FOREIGN, TODAY, Sheet, days_on, open_days, run, tally, units_worth

# By seed, what a plan is known to cost, and what one costs if it uses only the bank.
KNOWN_COSTS = {
    1: "3,136.71", 3: "3,229.39", 5: "3,138.40", 6: "3,182.23", 7: "3,163.57", 8: "3,138.25",
    9: "3,142.36",
}
BANK_ALONE = {2: "3,518.49", 10: "3,414.74"}


def peso_year(seed):
    """Pesos come in on each business day, and a dollar bill is due each week. There's a bank, and a
    cheaper route through USDC that has a daily limit."""
    def day(count):
        return datetime.date(2027, 1, 11) + datetime.timedelta(count)

    rng = random.Random(seed)
    return "\n".join([
        f"today {day(0)}",
        "currency ARS decimals 2 worth 1450 ARS per USD",
        "currency USDC decimals 6 worth 1 USD per USDC",
        *(
            f"hold {rng.randint(1000000, 1900000)}.{rng.randint(10, 99)} ARS from {day(at)}"
            for at in range(364) if at % 7 < 5
        ),
        *(
            f"bill {int(rng.uniform(0.9, 1.1) * 3998.4)} USD due {day(at)} Supplier"
            for at in range(7, 364, 7)
        ),
        "quote bank ARS to USD\nrate 1460 ARS per USD\nspread 1%\nsettles T+1\ndaily",
        "quote wallet0 ARS to USDC\nrate 1462 ARS per USDC\nfee 0.5%\nsettles T+0\ndaily",
        "max 700000 ARS",
        "quote off-ramp USDC to USD\nrate 1 USD per USDC\nfee 0.1%\nsettles T+1\ndaily",
    ])


def planned(text):
    """Returns the plan's steps and its cost."""
    code, printed = run(text)
    assert code == 0, printed
    steps = list(read_steps(printed.split("\n\n")[0]))
    return steps, read_units(re.search(r"Total cost: (\S+) USD", printed)[1])


def check_peso_year(seed):
    _, cost = planned(peso_year(seed))
    if seed in BANK_ALONE:
        assert cost < read_units(BANK_ALONE[seed]), (seed, cost)
    else:
        assert cost <= read_units(KNOWN_COSTS[seed]) + 25, (seed, cost)


def random_year(rng):
    """Any currencies, rates and lags. The route of two steps is cheaper, but has a daily limit."""
    def plain_quote(source, target, spread):
        quote = random_quote(rng, source, target, most_tiers=0)
        prices = [(1, quote.prices[0][1], spread)]
        return replace(
            quote, prices=prices, lag=quote.lag % 2, flat_fees=(), least=None, most=None, is_daily=True
        )

    start, middle = rng.sample(FOREIGN, 2)
    holdings = [(TODAY, start, units_worth(4000, start))] + [
        (day, start, units_worth(rng.uniform(700, 1300), start)) for day in open_days(days_on(364))
    ]
    bills = [(days_on(day), "USD", rng.randint(3600_00, 4400_00)) for day in range(7, 364, 7)]
    quotes = {
        "bank": plain_quote(start, "USD", "3%"),
        "in": plain_quote(start, middle, None), "out": plain_quote(middle, "USD", None),
    }
    quotes["in"].most = units_worth(rng.uniform(300, 700), start)
    return Sheet(holdings, bills, quotes)


def check_random(sheet):
    steps, cost = planned(sheet.text())
    check_steps(sheet, steps)
    assert not any(is_overdrawn(sheet, steps, code) for code in ["USD", *FOREIGN])
    _, with_bank = planned(replace(sheet, quotes={"bank": sheet.quotes["bank"]}).text())
    assert cost < with_bank, (cost, with_bank)
    return {"over 300 steps": len(steps) > 300}


if __name__ == "__main__":
    with ProcessPoolExecutor(4) as pool:
        list(pool.map(check_peso_year, [*BANK_ALONE, *KNOWN_COSTS]))
    seen = tally([(random_year, check_random)] * 8)
    assert min(seen.values()) >= 4, seen
