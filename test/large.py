#!/usr/bin/env python3
"""Gives the built program large random sheets, and replays each printed plan in exact arithmetic.

The replay starts from the numbers that went into the sheet, so it also covers reading and printing.
"""
import datetime
import math
import os
import random
import re
import subprocess
from fractions import Fraction

TODAY = datetime.date(2027, 1, 8)
HOLIDAY = datetime.date(2027, 1, 12)

# Each currency's decimals, and how many of it are worth a dollar.
CURRENCIES = {
    "USD": (2, "1"), "ARS": (2, "1450"), "EUR": (2, "0.926"), "BRL": (2, "5.6"), "USDC": (6, "1"),
    "CLP": (0, "950"), "MXN": (2, "18.2"), "GBP": (2, "0.79"), "BTC": (8, "0.00001"),
}
FOREIGN = list(CURRENCIES)[1:]


def per_dollar(code):
    return Fraction(CURRENCIES[code][1])


def amount(dollars, code):
    return f"{float(dollars * per_dollar(code)):.{CURRENCIES[code][0]}f}"


def days_on(count):
    return TODAY + datetime.timedelta(count)


def is_open(day):
    return day.weekday() < 5 and day != HOLIDAY


def random_quote(rng, index):
    source = FOREIGN[index % len(FOREIGN)]
    is_direct = index < len(FOREIGN) or rng.random() < 0.4
    target = "USD" if is_direct else rng.choice([code for code in FOREIGN if code != source])
    spread, start, tiers = rng.uniform(0.2, 2.5), 0, []
    for _ in range(rng.randint(1, 4)):
        tiers.append((amount(start, source), f"{spread:.2f}"))
        spread, start = spread * rng.uniform(0.6, 0.9), start + rng.uniform(3000, 15000)
    return {
        "from": source, "to": target, "tiers": tiers, "lag": rng.choice([0, 0, 1, 1, 2, 3]),
        "rate": f"{float(per_dollar(source) / per_dollar(target)):.14f}",
        "fee": amount(rng.choice([0, rng.uniform(2, 40)]), source),
        "max": amount(rng.uniform(20000, 90000), source),
    }


def sheet_text(holdings, bills, quotes):
    lines = [f"today {TODAY}", f"holiday {HOLIDAY}"]
    for code in FOREIGN:
        places, worth = CURRENCIES[code]
        lines.append(f"currency {code} decimals {places} worth {worth} {code} per USD")
    lines += [f"hold {held} {code} from {day}" for day, code, held in holdings]
    lines += [f"bill {owed} USD due {day} Supplier" for day, owed in bills]
    for name, quote in quotes.items():
        source, target = quote["from"], quote["to"]
        lines += [
            f"quote {name} {source} to {target}", f"rate {quote['rate']} {source} per {target}",
            f"spread {quote['tiers'][0][1]}%", f"fee {quote['fee']} {source}",
            f"max {quote['max']} {source}", f"settles T+{quote['lag']}",
        ]
        lines += [f"tier {start} {source} spread {spread}%" for start, spread in quote["tiers"][1:]]
    return "\n".join(lines)


def replay(printed, holdings, bills, quotes):
    changes = [(day, code, Fraction(held)) for day, code, held in holdings]
    changes += [(day, "USD", -Fraction(owed)) for day, owed in bills]

    def balance(code, by):
        return sum(change for day, each, change in changes if each == code and day <= by)

    cost, shown_cost, unused = 0, 0, dict(quotes)
    for row in printed.replace(",", "").split("\n\n")[0].splitlines()[1:]:
        _, day, name, spend, source, receive, target, arrives, step_cost, _ = row.split()
        quote, day = unused.pop(name), datetime.date.fromisoformat(day)
        spend, receive = Fraction(spend), Fraction(receive)
        assert (source, target) == (quote["from"], quote["to"]), row
        assert day >= TODAY and is_open(day), row
        assert spend <= min(Fraction(quote["max"]), balance(source, day)), row

        spread = [Fraction(each) for start, each in quote["tiers"] if Fraction(start) <= spend][-1]
        exact = (spend - Fraction(quote["fee"])) / Fraction(quote["rate"]) * (1 - spread / 100)
        unit = 10 ** CURRENCIES[target][0]
        assert receive == Fraction(math.floor(exact * unit), unit), row

        later = (day + datetime.timedelta(count) for count in range(30))
        settles = [each for each in later if is_open(each)][quote["lag"]]
        assert arrives == str(settles), row

        changes += [(day, source, -spend), (settles, target, receive)]
        cost += spend / per_dollar(source) - receive / per_dollar(target)
        shown_cost += Fraction(step_cost)

    assert all(balance("USD", day) >= 0 for day in {day for day, _ in bills})
    total = Fraction(re.search(r"Total cost: (\S+)", printed)[1].replace(",", ""))
    assert total == shown_cost and abs(total - cost) <= Fraction(1, 200)
    kept = re.search(r"Kept: (.*)", printed)[1].replace(",", "").split(" + ")
    left = {code: balance(code, datetime.date.max) for code in CURRENCIES}
    assert {each.split()[1]: Fraction(each.split()[0]) for each in kept} == {
        code: value for code, value in left.items() if value != 0
    }


def check(seed, quote_count, bill_count):
    rng = random.Random(seed)
    holdings = [(TODAY, code, amount(rng.uniform(20000, 60000), code)) for code in FOREIGN]
    holdings += [(days_on(rng.randint(1, 10)), code, amount(9000, code)) for code in FOREIGN[:3]]
    bills = [
        (days_on(rng.randint(4, 30)), amount(rng.uniform(0.4, 1.6) * 200000 / bill_count, "USD"))
        for _ in range(bill_count)
    ]
    quotes = {f"q{index}": random_quote(rng, index) for index in range(quote_count)}
    run = subprocess.run(
        [os.environ["PROGRAM"]], input=sheet_text(holdings, bills, quotes),
        capture_output=True, text=True,
    )
    assert run.returncode == 0 and "stopped early" not in run.stdout, (seed, run.stdout, run.stderr)
    replay(run.stdout, holdings, bills, quotes)


for seed in range(20):
    check(seed, quote_count=20, bill_count=8)
check(20, quote_count=60, bill_count=30)
check(21, quote_count=20, bill_count=2000)
