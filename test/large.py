#!/usr/bin/env python3
"""Plans 100,000 customers with the built program, and audits its output with Python's calendar.

Then it carries the plan out for some months, and checks that a second run gives what's left.
With --closed, the rules have days on which we're closed.
"""
import calendar
import gc
import json
import os
import random
import re
import subprocess
import sys
import tempfile
from collections import Counter
from datetime import date, timedelta
from functools import cache
from itertools import combinations

TODAY = date(2027, 1, 6)
LATER = "2027-06-15"
COMMAND = ["./migrate", "rules.json", "customers.json", "--today"]
MONTHS = {"monthly": 1, "quarterly": 3, "yearly": 12}
WEEKDAYS = ["monday", "tuesday", "wednesday", "thursday", "friday", "saturday", "sunday"]
rng = random.Random(1)
gc.disable()  # Nothing here makes a cycle, and looking for them takes a large part of the time.


def prices(dollars):
    return {period: dollars * months for period, months in MONTHS.items()}


def day_within(first, days):
    return str(first + timedelta(rng.randrange(days)))


features = [f"feature-{n}" for n in range(30)]
plans = [
    {"id": f"plan-{n}", "prices": prices(10 + 15 * n), "features": features[: 3 * n]}
    for n in range(8)
]
groups = [[feature] for feature in features] + [rng.sample(features, 3) for _ in range(15)]
add_ons = [
    {"id": f"add-on-{n}", "prices": prices(rng.randint(2, 6) * len(group)), "features": group}
    for n, group in enumerate(groups)
]
for add_on in add_ons[::7]:
    del add_on["prices"]["yearly"]
for add_on in add_ons[1::7]:
    add_on["plans"] = ["plan-1", "plan-2"]
add_ons.append({"id": "kiosk", "prices": {"monthly": 3}, "features": ["kiosk"]})
equivalents = {"fax": ["feature-20", "feature-27"]}
old_plans = {
    f"old-{n}": {"period": period, "price": prices(20 + n)[period], "features": groups[n % 45]}
    for n, period in enumerate(["monthly", "monthly", "quarterly", "yearly"] * 15)
}
guarantees = {
    "lock": {"price_lock": {"through": "2028-02-29"}, "forfeited_by": ["late"]},
    "term": {"price_lock": {"months": 18}, "forfeited_by": ["paused"]},
    "life": {"price_lock": "for_life", "forfeited_by": ["late", "paused"]},
    "notice": {"notice_days": 180, "forfeited_by": ["paused"]},
    "gentle": {"cap": {"amount": 50}, "forfeited_by": ["late"]},
    "fax": {"protects": ["fax"]},
    # Some old plans have each of the first two, and none has the last.
    "promotion": {"protects": ["feature-4", "feature-25", "kiosk"], "forfeited_by": ["paused"]},
    "pager": {"protects": ["pager"], "forfeited_by": ["late"]},
}
rules = {
    "policy": {"notice_days": 30, "cap": {"percent": 12}},
    "event_kinds": ["late", "paused", "upgraded"],
    "old_catalog": {"plans": old_plans, "extras": ["fax", "pager"]},
    "new_catalog": {"plans": plans, "add_ons": add_ons, "equivalents": equivalents},
    "guarantees": guarantees,
}
if "--closed" in sys.argv:
    # We're closed on the days of both runs, and for twenty years in which many notices fall due.
    holidays = [str(TODAY), LATER] + [day_within(TODAY, 700) for _ in range(60)]
    closure = [str(date(2029, 1, 1) + timedelta(n)) for n in range(7305)]
    rules["closed"] = {"weekdays": ["saturday", "sunday"], "dates": closure[::-1] + holidays}


def make_customer(n):
    # Grants and events fall in the same 40 days, around today, so that some of their dates tie.
    month_ago = TODAY - timedelta(30)
    customer = {
        "id": f"customer-{n}",
        "plan": f"old-{n % 60}",
        "billing_anchor": day_within(date(2016, 1, 1), 4200),
        "guarantees": [
            {"guarantee": name, "since": rng.choice(["2026-01-31", day_within(month_ago, 40)])}
            for name in guarantees
            if rng.random() < 0.15
        ],
        "events": [
            {"kind": rng.choice(["late", "paused", "upgraded"]), "on": day_within(month_ago, 40)}
            for _ in range(rng.randrange(3))
        ],
    }
    if rng.random() < 0.9:
        customer["uses"] = rng.sample(features + ["fax", "pager", "kiosk"], rng.randrange(12))
    if rng.random() < 0.2:
        dollars = rng.choice([0, 19.99, 33.33, 80]) * MONTHS[old_plans[customer["plan"]]["period"]]
        customer["price"] = round(dollars, 2)
    if rng.random() < 0.2:
        customer["last_rise_on"] = day_within(date(2025, 12, 1), 400)
    return customer


def run(today, *options):
    command = [*COMMAND, str(today), *options]
    return subprocess.run(command, check=True, stdout=subprocess.PIPE, text=True).stdout


def save(name, value):
    with open(name, "w") as file:
        file.write(json.dumps(value))


def cents(amount):
    return round(amount * 100)


@cache
def plus_months(day, count):
    year, month = divmod(day.year * 12 + day.month - 1 + count, 12)
    return date(year, month + 1, min(day.day, calendar.monthrange(year, month + 1)[1]))


def valid_guarantees(customer):
    for grant in customer["guarantees"]:
        guarantee = guarantees[grant["guarantee"]]
        if not any(
            event["kind"] in guarantee.get("forfeited_by", [])
            and grant["since"] < event["on"] <= str(TODAY)
            for event in customer["events"]
        ):
            yield {**guarantee, "since": date.fromisoformat(grant["since"])}


in_old_plans = {name for plan in old_plans.values() for name in plan["features"]}


def protection_counts(customer, feature):
    return (
        feature in old_plans[customer["plan"]]["features"]
        or feature in customer.get("uses", [])
        or feature in rules["old_catalog"]["extras"]
        or feature not in in_old_plans
    )


def kept_by(product):
    replaced = {old for old, new in equivalents.items() if set(new) & set(product["features"])}
    return set(product["features"]) | replaced


kept = {product["id"]: kept_by(product) for product in plans + add_ons}
plan_cents = {
    (plan["id"], period): cents(price) for plan in plans for period, price in plan["prices"].items()
}


@cache
def on_sale(plan, period):
    """Returns the price of each add-on, the lowest for each feature, and the packs of several."""
    costs = {
        add_on["id"]: cents(add_on["prices"][period])
        for add_on in add_ons
        if period in add_on["prices"] and plan in add_on.get("plans", [plan])
    }
    dearest_first = sorted(costs, key=costs.get, reverse=True)
    lowest = {name: costs[id] for id in dearest_first for name in kept[id]}
    return costs, lowest, [id for id in costs if len(kept[id]) > 1]


def totals(needs, period, limit):
    """Yields the prices of bundles, among which is the lowest, if that's within the limit.

    This isn't the program's search. It tries each set of the packs that meet two or more needs, and
    buys the rest of the needs one at a time.
    """
    for plan in (plan["id"] for plan in plans if plan_cents[plan["id"], period] <= limit):
        costs, lowest, packs = on_sale(plan, period)
        missing = needs - kept[plan]
        if not missing <= lowest.keys():
            continue
        useful = [id for id in packs if len(kept[id] & missing) > 1]
        for count in range(len(useful) + 1):
            for chosen in combinations(useful, count):
                rest = missing.difference(*map(kept.get, chosen))
                extra = sum(map(costs.get, chosen)) + sum(map(lowest.get, rest))
                yield plan_cents[plan, period] + extra


def audit_bundle(move, needs, period):
    costs, _, _ = on_sale(move["plan"], period)
    price = plan_cents[move["plan"], period] + sum(costs[id] for id in move["add_ons"])
    assert needs <= kept[move["plan"]].union(*(kept[id] for id in move["add_ons"]))
    assert cents(move["list_price"]) == price == min(totals(needs, period, price))


def first_unlocked_day(guarantee):
    lock = guarantee["price_lock"]
    if lock == "for_life":
        return date.max
    if "months" in lock:
        return plus_months(guarantee["since"], lock["months"])
    return date.fromisoformat(lock["through"]) + timedelta(1)


def renewal_from(anchor, months, earliest):
    count = max((earliest.year - anchor.year) * 12 + earliest.month - anchor.month, 0) // months
    while plus_months(anchor, count * months) < earliest:
        count += 1
    return plus_months(anchor, count * months)


@cache
def notice_dates():
    """Returns the last open day on or before each day, or None if that's before today."""
    closed = rules.get("closed", {})
    names = {*closed.get("weekdays", []), *closed.get("dates", [])}
    found, last_open = {}, None
    for day in (TODAY + timedelta(n) for n in range(100_000)):
        if names.isdisjoint([WEEKDAYS[day.weekday()], str(day)]):
            last_open = day
        found[day] = last_open
    return found


def audit_path(path, customer, held, target):
    old_plan = old_plans[customer["plan"]]
    anchor, months = date.fromisoformat(customer["billing_anchor"]), MONTHS[old_plan["period"]]
    notice = timedelta(max([30] + [each.get("notice_days", 0) for each in held]))
    amounts = [cents(each["cap"]["amount"]) * months // 12 for each in held if "cap" in each]
    unlocked = max([TODAY] + [first_unlocked_day(each) for each in held if "price_lock" in each])
    last_rise = date.fromisoformat(customer.get("last_rise_on", "2000-01-01"))
    may_rise = max(unlocked, plus_months(last_rise, 12))

    price, earliest = cents(customer.get("price", old_plan["price"])), TODAY + notice
    for step in path["steps"]:
        on = renewal_from(anchor, months, earliest)
        while not (notice_on := notice_dates()[on - notice]):
            on = renewal_from(anchor, months, on + timedelta(1))
        assert (step["notice_on"], step["on"]) == (str(notice_on), str(on))
        most = min([price * 12 // 100] + amounts) if on >= may_rise else 0
        to = min(price + most, target)
        assert (cents(step["from"]), cents(step["to"])) == (price, to)
        assert to > price or step is path["steps"][0]
        if to > price:
            may_rise = plus_months(on, 12)
        price, earliest = to, may_rise

    hold = None if price == target else "price_lock" if unlocked == date.max else "cap_below_a_cent"
    assert path["steps"] and path.get("held_by") == hold
    assert hold != "cap_below_a_cent" or price == 0
    return hold or "reaches the list price"


def audit(customer, outcome):
    """Returns what kind of outcome it is."""
    old_plan, held = old_plans[customer["plan"]], list(valid_guarantees(customer))
    promised = {name for guarantee in held for name in guarantee.get("protects", [])}
    protected = {name for name in promised if protection_counts(customer, name)}
    if "pager" in protected:
        assert outcome == {"stays": {"no_equivalent": ["pager"]}}
        return "no_equivalent"

    used = set(customer.get("uses", old_plan["features"]))
    needs = protected | used - {"pager"}
    if "stays" in outcome:
        assert sorted(outcome["stays"]["not_sold_together"]) == sorted(needs)
        assert not any(totals(needs, old_plan["period"], float("inf")))
        return "not_sold_together"

    move = outcome["moves"]
    assert move["lost_features"] == list(used - needs)
    audit_bundle(move, needs, old_plan["period"])
    return audit_path(move["path"], customer, held, cents(move["list_price"]))


def audit_tables(text, decisions):
    """Returns how many tables there are."""
    bundles, notices, stays, to_correct = {"moves": [], "moved": []}, [], [], []
    to_check = [
        [decision["customer"], decision["may_have_risen_on"]]
        for decision in decisions
        if "may_have_risen_on" in decision
    ]
    for decision in decisions:
        id, [(kind, move)] = decision["customer"], decision["outcome"].items()
        for correction in decision.get("to_correct", []):
            to_correct.append([correction["on"], id, "they'll pay less"])
        if kind == "stays":
            stays.append(id)
            continue
        bundles[kind].append((id, " + ".join([move["plan"], *move["add_ons"]])))
        for at, step in enumerate(move["path"]["steps"]):
            start = "still" if step["from"] == step["to"] else f"{step['from']:.2f} >"
            change = f"{'new plan, ' if (kind, at) == ('moves', 0) else ''}{start} {step['to']:.2f}"
            if "sent_on" not in step:
                notices.append([step["notice_on"], id, step["on"], change])

    counts = {
        "Moves": len(bundles["moves"]),
        "Already moved": len(bundles["moved"]),
        "Notices": len(notices),
        "Can't be moved": len(stays),
        "Notices to correct": len(to_correct),
        "Records to check": len(to_check),
    }
    sections = [section.splitlines() for section in text.split("\n\n")]
    assert [lines[0] for lines in sections] == [f"{title}: {n}" for title, n in counts.items() if n]
    rows = {
        lines[0].split(":")[0]: [re.split("  +", row) for row in lines[2:]] for lines in sections
    }
    assert [(row[0], row[2]) for row in rows["Moves"]] == bundles["moves"]
    assert [(row[0], row[2]) for row in rows.get("Already moved", [])] == bundles["moved"]
    assert rows["Notices"] == sorted(notices, key=lambda row: row[0])
    assert [row[0] for row in rows["Can't be moved"]] == stays
    assert rows.get("Notices to correct", []) == sorted(to_correct, key=lambda row: row[0])
    assert rows.get("Records to check", []) == to_check
    return len(sections)


def rises_to_check(customer, steps):
    """Yields the date of each past notice that the run on LATER should warn of."""
    old_price = old_plans[customer["plan"]]["price"]
    past = [notice for notice in customer.get("notices", []) if notice["on"] < LATER]
    for notice in past:
        earlier = [other["to"] for other in past if other["on"] < notice["on"]]
        anniversary = str(plus_months(date.fromisoformat(notice["on"]), 12))
        if (
            notice["to"] == customer.get("price", old_price) > max(earlier, default=old_price)
            and customer.get("last_rise_on", "") < notice["on"]
            and any(step["to"] > step["from"] and step["on"] < anniversary for step in steps)
        ):
            yield notice["on"]


def carry_out(customer, decision):
    """Brings the record up to date on LATER, and makes the decision what that run should give."""
    # An event that came between the runs would be a change.
    customer["events"] = [event for event in customer["events"] if event["on"] <= str(TODAY)]
    if "stays" in decision["outcome"]:
        return

    move = decision["outcome"]["moves"]
    bundle = {"plan": move["plan"], "add_ons": move["add_ons"][::-1]}
    for step in move["path"]["steps"]:
        if step["notice_on"] > LATER:
            break
        # A notice that's a cent too high changes no step, but has to be corrected.
        to = round(step["to"] + (0.01 if rng.random() < 0.05 else 0), 2)
        if to != step["to"] and step["on"] >= LATER:
            decision.setdefault("to_correct", []).append({"on": step["on"], "why": "lower_price"})
        step["sent_on"] = step["notice_on"]
        notice = {"sent_on": step["sent_on"], "on": step["on"], "to": to, **bundle}
        customer.setdefault("notices", []).insert(0, notice)
        if step["on"] <= LATER:
            customer.update(moved_to=bundle, price=step["to"])
            decision["outcome"] = {"moved": move}
            if step["to"] > step["from"]:
                customer["last_rise_on"] = step["on"]

    move["path"]["steps"] = [step for step in move["path"]["steps"] if step["on"] > LATER]
    # The record is complete, but a move at a price of their own can look like a rise.
    for day in rises_to_check(customer, move["path"]["steps"]):
        decision["may_have_risen_on"] = day


scratch = tempfile.TemporaryDirectory()
build = ["stet", "build", "src/migrate/main.stet", "-o", f"{scratch.name}/migrate"]
subprocess.run(build, check=True)
os.chdir(scratch.name)

customers = [make_customer(n) for n in range(100_000)]
save("rules.json", rules)
save("customers.json", customers)

decisions = [json.loads(line) for line in run(TODAY, "--json").splitlines()]
assert [decision["customer"] for decision in decisions] == [each["id"] for each in customers]
kinds = Counter()
for customer, decision in zip(customers, decisions):
    try:
        kinds[audit(customer, decision["outcome"])] += 1
    except Exception:
        print(customer, decision, sep="\n")
        raise

# The audit says little of a kind of outcome that the customers don't reach.
assert len(kinds) == 5 and min(kinds.values()) >= 100, kinds
audit_tables(run(TODAY), decisions)

for customer, decision in zip(customers, decisions):
    carry_out(customer, decision)
save("customers.json", customers)
for line, decision in zip(run(LATER, "--json").splitlines(), decisions, strict=True):
    assert json.loads(line) == decision, (line, decision)
assert audit_tables(run(LATER), decisions) == 6

# A report that's cut short must not look like a whole one.
with open("/dev/full", "w") as full:
    ended = subprocess.run([*COMMAND, LATER], stdout=full, stderr=subprocess.PIPE, text=True)
assert ended.returncode == 3 and "the output is incomplete" in ended.stderr
