#!/usr/bin/env python3
"""Plans 100,000 customers with the built program, and audits its output with Python's calendar."""
import calendar
import json
import os
import random
import subprocess
from datetime import date, timedelta

TODAY = date(2027, 1, 6)
LOCKED_THROUGH = date(2028, 2, 29)
rng = random.Random(1)

features = [f"feature-{n}" for n in range(30)]
plans = [
    {"id": f"plan-{n}", "prices": {"monthly": 10 + 15 * n}, "features": features[: 3 * n]}
    for n in range(8)
]
groups = [[feature] for feature in features] + [rng.sample(features, 3) for _ in range(15)]
add_ons = [
    {"id": f"add-on-{n}", "prices": {"monthly": rng.randint(2, 6) * len(group)}, "features": group}
    for n, group in enumerate(groups)
]
products = {product["id"]: product for product in plans + add_ons}
rules = {
    "policy": {"notice_days": 30, "cap": {"percent": 12}},
    "old_catalog": {
        "plans": {
            f"old-{n}": {"period": "monthly", "price": 20 + n, "features": features}
            for n in range(60)
        },
        "extras": ["pager"],
    },
    "new_catalog": {"plans": plans, "add_ons": add_ons},
    "guarantees": {
        "lock": {"price_lock": {"through": str(LOCKED_THROUGH)}},
        "notice": {"notice_days": 180},
        "pager": {"protects": ["pager"]},
    },
}
customers = [
    {
        "id": f"customer-{n}",
        "plan": f"old-{n % 60}",
        "billing_anchor": str(date(2016, 1, 1) + timedelta(rng.randrange(4000))),
        "uses": rng.sample(features, rng.randrange(12)),
        "guarantees": [
            {"guarantee": name, "since": "2020-01-01"}
            for name in rules["guarantees"]
            if rng.random() < 0.2
        ],
    }
    for n in range(100_000)
]


def run(*options):
    command = [os.environ["PROGRAM"], "rules.json", "customers.json", "--today", str(TODAY)]
    return subprocess.run([*command, *options], check=True, stdout=subprocess.PIPE, text=True).stdout


def cents(amount):
    return round(amount * 100)


def audit_move(customer, held, move):
    bundle = [products[name] for name in [move["plan"], *move["add_ons"]]]
    assert set(customer["uses"]) <= {name for product in bundle for name in product["features"]}
    assert move["list_price"] == sum(product["prices"]["monthly"] for product in bundle)

    price = cents(rules["old_catalog"]["plans"][customer["plan"]]["price"])
    billing_day = date.fromisoformat(customer["billing_anchor"]).day
    last_rise = date.min
    for step in move["path"]["steps"]:
        notice_on, on = date.fromisoformat(step["notice_on"]), date.fromisoformat(step["on"])
        assert notice_on >= TODAY and (on - notice_on).days == (180 if "notice" in held else 30)
        assert on.day == min(billing_day, calendar.monthrange(on.year, on.month)[1])
        assert cents(step["from"]) == price
        rise = cents(step["to"]) - price
        if rise > 0:
            assert rise * 100 <= price * 12 and (on - last_rise).days >= 365
            assert "lock" not in held or on > LOCKED_THROUGH
            last_rise = on
        price += rise
    assert price == cents(move["list_price"])


for name, value in [("rules.json", rules), ("customers.json", customers)]:
    with open(name, "w") as file:
        json.dump(value, file)

decisions = [json.loads(line) for line in run("--json").splitlines()]
assert [decision["customer"] for decision in decisions] == [each["id"] for each in customers]
moved = notices = 0
for customer, decision in zip(customers, decisions):
    held = {grant["guarantee"] for grant in customer["guarantees"]}
    if "pager" in held:
        assert decision["outcome"] == {"stays": {"no_equivalent": ["pager"]}}
    else:
        audit_move(customer, held, decision["outcome"]["moves"])
        moved += 1
        notices += len(decision["outcome"]["moves"]["path"]["steps"])

titles = [section.partition("\n")[0] for section in run().split("\n\n")]
assert titles == [
    f"Moves: {moved}",
    f"Notices: {notices}",
    f"Can't be moved: {len(customers) - moved}",
]
