#!/usr/bin/env python3
"""Times the built program on inputs that are easy, however they're listed, and checks its answers.

The limits are on processor time, since the other scripts run beside this one.
"""
import json
import os
import random
import resource
import subprocess
import tempfile
from datetime import date, timedelta

rng = random.Random(1)


def sold(id, price, features):
    return {"id": id, "prices": {"monthly": price}, "features": features}


def shuffled(items):
    return rng.sample(items, len(items))


def save(name, value):
    with open(name, "w") as file:
        file.write(json.dumps(value))


def save_rules(old_plans, plans, add_ons):
    rules = {
        "policy": {"notice_days": 30, "cap": {"percent": 15}},
        "old_catalog": {"plans": old_plans},
        "new_catalog": {"plans": plans, "add_ons": add_ons},
    }
    save("rules.json", rules)


def run(customers, seconds):
    """Returns the lines of JSON. A run that goes over its limit is killed."""
    save("customers.json", customers)
    return subprocess.run(
        ["./migrate", "rules.json", "customers.json", "--today", "2027-01-06", "--json"],
        check=True,
        stdout=subprocess.PIPE,
        text=True,
        preexec_fn=lambda: resource.setrlimit(resource.RLIMIT_CPU, (seconds, seconds)),
    ).stdout.splitlines()


def separate_products(count):
    """Each has a viewer and three options, sold singly or in packs of the viewer and one option."""
    features, add_ons = [], []
    for n in range(count):
        view, options = f"view-{n}", [f"{name}-{n}" for name in ["api", "export", "import"]]
        features += [view] + options
        add_ons.append(sold(view, 5, [view]))
        for price, option in enumerate(options, 2):
            add_ons.append(sold(option, price, [option]))
            add_ons.append(sold(f"{option}-pack", price + 4, [view, option]))
    return features, add_ons


def run_in_each_order(features, add_ons, lists):
    """Has a customer use each list of features, and returns the output that all orders give."""
    old_plan = {"period": "monthly", "price": 300, "features": features}
    save_rules({"all": old_plan}, [sold("basic", 10, [])], add_ons)
    customer = {"plan": "all", "billing_anchor": "2020-01-15"}
    outputs = [
        run([{"id": str(n), "uses": order(uses), **customer} for n, uses in enumerate(lists)], 1)
        for order in [list, sorted, shuffled]
    ]
    assert outputs[0] == outputs[1] == outputs[2]
    return [json.loads(line)["outcome"]["moves"] for line in outputs[0]]


def check_separate_products():
    features, add_ons = separate_products(18)
    all_but_one = [[each for each in features if each != unused] for unused in features]
    assert len(run_in_each_order(features, add_ons, all_but_one)) == 72

    features, add_ons = separate_products(25)
    [move] = run_in_each_order(features, add_ons, [features])
    wanted = [id for n in range(25) for id in [f"api-{n}", f"export-{n}", f"import-{n}-pack"]]
    assert (move["plan"], move["add_ons"], move["list_price"]) == ("basic", wanted, 335)
    for listed in [sorted(add_ons, key=lambda add_on: add_on["id"]), shuffled(add_ons)]:
        [move] = run_in_each_order(features, listed, [features])
        assert move["list_price"] == 335


def check_like_customers():
    """Has 100,000 customers on 36 old plans, for each of which the search takes a few ms."""
    draw, names = random.Random(1), [f"f{n}" for n in range(60)]
    old_plans = {
        f"o{n}": {"period": "monthly", "price": 60, "features": draw.sample(names, 50)}
        for n in range(36)
    }
    plans = [sold(f"n{n}", 10 + 12 * n, names[: 2 + 4 * n]) for n in range(5)]
    add_ons = [sold(name, draw.randint(2, 4), [name]) for name in names]
    add_ons += [sold(f"p{n}", draw.randint(9, 11), draw.sample(names, 5)) for n in range(30)]
    save_rules(old_plans, plans, add_ons)

    customers = [
        {"id": str(n), "plan": f"o{n % 36}", "billing_anchor": "2020-01-15"} for n in range(100_000)
    ]
    lines = run(customers, 10)
    alone = [run([customer], 1)[0] for customer in customers[:36]]
    assert lines == [alone[n % 36].replace(f'"{n % 36}"', f'"{n}"', 1) for n in range(100_000)]

    for customer in customers:
        customer["billing_anchor"] = str(date(2020, 1, 1) + timedelta(rng.randrange(2000)))
        customer["price"] = rng.randrange(3000, 15000) / 100
        customer["uses"] = shuffled(old_plans[customer["plan"]]["features"])
    lines = run(customers, 10)
    assert len(lines) == 100_000
    for n in rng.sample(range(100_000), 300):
        assert [lines[n]] == run([customers[n]], 1)


scratch = tempfile.TemporaryDirectory()
build = ["stet", "build", "src/migrate/main.stet", "-o", f"{scratch.name}/migrate"]
subprocess.run(build, check=True)
os.chdir(scratch.name)
check_separate_products()
check_like_customers()
