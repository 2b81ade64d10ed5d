#!/usr/bin/env python3
"""Gives the built program a year of daily income, with three quotes that have no flat fee or tier."""
import datetime
import random
import re
from concurrent.futures import ProcessPoolExecutor

from replay import read_units
from sheets import run_for_a_minute

# By seed, what a plan is known to cost, and what one costs if it uses only the bank.
KNOWN_COSTS = {
    1: "3,136.71", 3: "3,229.39", 5: "3,138.40", 6: "3,182.23", 7: "3,163.57", 8: "3,138.25",
    9: "3,142.36",
}
BANK_ALONE = {2: "3,518.49", 10: "3,414.74"}


def reviewed_year(seed):
    """The sheet that year.py makes in REVIEWS.md."""
    def day(count):
        return datetime.date(2027, 1, 11) + datetime.timedelta(count)

    rng = random.Random(seed)
    return "\n".join([
        f"today {day(0)}",
        "currency ARS decimals 2 worth 1450 ARS per USD",
        "currency USDC decimals 6 worth 1 USD per USDC",
        *(
            f"hold {rng.randint(1000000, 1900000)}.{rng.randint(10, 99)} ARS from {day(at)}"
            for at in range(364) if at % 7 < 5
        ),
        *(
            f"bill {int(rng.uniform(0.9, 1.1) * 3998.4)} USD due {day(at)} Supplier"
            for at in range(7, 364, 7)
        ),
        "quote bank ARS to USD\nrate 1460 ARS per USD\nspread 1%\nsettles T+1\ndaily",
        "quote wallet0 ARS to USDC\nrate 1462 ARS per USDC\nfee 0.5%\nsettles T+0\ndaily",
        "max 700000 ARS",
        "quote off-ramp USDC to USD\nrate 1 USD per USDC\nfee 0.1%\nsettles T+1\ndaily",
    ])


def planned_cost(text):
    code, printed = run_for_a_minute(text)
    assert code == 0, printed
    return read_units(re.search(r"Total cost: (\S+) USD", printed)[1])


def check_reviewed(seed):
    cost = planned_cost(reviewed_year(seed))
    if seed in BANK_ALONE:
        assert cost < read_units(BANK_ALONE[seed]), (seed, cost)
    else:
        assert cost <= read_units(KNOWN_COSTS[seed]) + 25, (seed, cost)


if __name__ == "__main__":
    with ProcessPoolExecutor(4) as pool:
        list(pool.map(check_reviewed, [*BANK_ALONE, *KNOWN_COSTS]))
