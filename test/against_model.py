"""Checks what the built program prints for a sheet of a few quotes against model.py."""
import datetime
import re
from dataclasses import replace
from fractions import Fraction

import model
from replay import LEAST_MISSING, cost_of, features, read_units, replay
from sheets import CURRENCIES, total, worth

ALLOWED_CENTS = 25

SHORTFALL = re.compile(
    r"The bills can't be covered.\n"
    r"By (?P<day>\S+) you owe (?P<owed>\S+) (?P<code>\w+)( and must keep (?P<kept>\S+) (?P=code))?, "
    r"and only about (?P<raised>\S+) (?P=code) can arrive in time: (?P<short>\S+) (?P=code) short.\n"
    r"(?P<note>Note: a plan never converts out of a currency and back into it.\n)?"
    r"Note: a quote is one deal unless it's marked daily.\n"
)

# The cost is printed to a hundredth of a cent.
LAST_DIGIT = Fraction(1, 200)

# Where a route runs out within the dollar, the model also uses its last fraction of a cent. The
# program buys that from the next route, which on these sheets is under a tenth dearer.
LAST_FRACTION = Fraction(1, 10)


def check_cheapest(sheet):
    """No plan is cheaper than the printed one, beyond the allowance for rounding."""
    code, printed = sheet.run()
    assert code == (0 if model.has_plan(sheet) else 1), printed
    if code == 1:
        return {"no plan": True}

    assert "stopped early" not in printed, printed
    steps = replay(sheet, printed)
    cost, least = cost_of(steps), model.unrounded_cost(sheet)
    assert least <= cost, "the model has missed a plan"
    if cost > least + ALLOWED_CENTS:
        assert not model.has_plan(sheet, under=cost - ALLOWED_CENTS), printed

    crumbs = [step for step in steps if worth(step.receive, step.target) < 100]
    for crumb in crumbs:
        others = {step.name: sheet.quotes[step.name] for step in steps if step is not crumb}
        assert not model.has_plan(replace(sheet, quotes=others), least + ALLOWED_CENTS), printed

    was_swept = cost > least + 5
    return features(sheet, steps) | {
        "no plan": False,
        "most of the allowance used": cost > least + 20,
        "one crumb swept and one kept": was_swept and bool(crumbs),
    }


def owing(sheet, day, code, units):
    """The same sheet with nothing needed later, and this much of a currency by this day in all."""
    order = list(CURRENCIES).index

    def only_earlier(entries):
        return [
            (due, each, amount) if (due, order(each)) < (day, order(code)) else (day, each, 0)
            for due, each, amount in entries
        ]

    shorter = replace(sheet, bills=only_earlier(sheet.bills), reserves=only_earlier(sheet.reserves))
    shorter.bills.append((day, code, units - total(shorter.needs(), code, day)))
    return shorter


def check_next_dollar(sheet, printed, tolerance):
    steps = replay(sheet, printed)
    more = replace(sheet, bills=sheet.bills + [(sheet.last_due(), "USD", 100)])
    answer = re.search(f"One more dollar by {sheet.last_due()} (.*)", printed)[1]
    if not model.has_plan(more):
        assert answer == "can't be had", printed
        return ["no more dollars"]

    cost = read_units(re.fullmatch(r"costs (\S+) USD", answer)[1])
    expected = 100 + model.unrounded_cost(more) - model.unrounded_cost(sheet)
    assert abs(cost - expected) <= tolerance, (printed, float(expected))
    found = features(sheet, steps) | {"a new fee or min": cost > 200}
    return [f"a dollar with {name}" for name, is_there in found.items() if is_there]


def check_shortfall(sheet, printed):
    said = SHORTFALL.fullmatch(printed)
    day, currency = datetime.date.fromisoformat(said["day"]), said["code"]
    owed, kept, raised, short = (
        int(read_units(said[name] or "0", currency)) for name in ["owed", "kept", "raised", "short"]
    )
    assert (day, currency) in [each[:2] for each in sheet.needs()], printed
    assert (owed, kept) == (total(sheet.bills, currency, day), total(sheet.reserves, currency, day))
    assert owed + kept == raised + short and bool(said["kept"]) == (kept > 0), printed
    every_quote = [model.Deal(quote, *[None] * 5) for quote in sheet.quotes.values()]
    assert bool(said["note"]) == (sheet.may_sell("USD") and model.has_round_trip(every_quote))

    # Those before can be met and that much raised, but not what's needed, or over 25 cents more.
    earlier = total(sheet.needs(), currency, day - datetime.timedelta(1))
    too_much = min(owed + kept, raised + 25 // worth(1, currency) + 1)
    assert raised >= earlier and model.has_plan(owing(sheet, day, currency, raised)), printed
    assert not model.has_plan(owing(sheet, day, currency, too_much)), printed

    # She can act on it: a smaller bill gets a plan, and then the dollars run out.
    reduced = owing(sheet, day, currency, raised)
    code, printed = reduced.run()
    assert code == 0, printed
    found = features(reduced, replay(reduced, printed))
    found |= {"an earlier bill": earlier > 0, "a later bill": day < sheet.last_due()}
    names = [f"a shortfall with {name}" for name, is_there in found.items() if is_there]
    return names + check_next_dollar(reduced, printed, LAST_DIGIT)


def check_least_missing(sheet):
    """Returns true if a short search wasn't sure of a shortfall."""
    said = LEAST_MISSING.match(sheet.run("--effort", "2")[1])
    if said:
        day, code = datetime.date.fromisoformat(said[1]), said[3]
        missing = int(read_units(said[2], code))
        too_much = total(sheet.needs(), code, day) - missing + 1
        assert missing > 0 and not model.has_plan(owing(sheet, day, code, too_much)), said[0]
    return bool(said)


def check_what_if(sheet, tolerance=LAST_DIGIT):
    """The cost of one more dollar is right, or else the shortfall is."""
    code, printed = sheet.run()
    assert code == (0 if model.has_plan(sheet) else 1), printed
    if code == 1:
        return check_shortfall(sheet, printed)
    return check_next_dollar(sheet, printed, tolerance)


def check_everything(sheet):
    """Returns the exit code, the output, and the steps of any plan."""
    check_cheapest(sheet)
    check_what_if(sheet, LAST_FRACTION)
    code, printed = sheet.run()
    return code, printed, replay(sheet, printed) if code == 0 else []
