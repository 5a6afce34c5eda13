# Reviews

## 2027-01-07, of c4b27cb
Two bugs. No run broke a lock, a cap or a notice period, given a record that was up to date.

### What was tried
- Odd JSON: repeated and misspelled fields, nulls, a byte-order mark, a file cut short, extreme prices,
  percents and day counts, and bad forms of a lock and of `closed`. Each was read rightly or refused.
- Ids with control characters, other scripts and 200 columns. Pipes, a folder and a full disk.
- Leap days, short months, both ends of the calendar, late notices, and runs on closed days.
- 6,000 generated customers under 60 sets of closed days, each run again on eight later days with the
  plan carried out. Every notice date was right, and every later run gave just the steps that remained.
- Tied bundles, overlapping and free packs, and a million customers on the example's rules (4 s).
- The library from another project, with rules, customers and decisions written to JSON and read back.

### Bug 1: the order of `uses` changes the bundle, so a good notice is called wrong
The rules:

    {"policy": {"notice_days": 30, "cap": {"percent": 15}},
     "old_catalog": {"plans": {"old": {"period": "yearly", "price": 100, "features": ["fax", "sms", "voice"]}}},
     "new_catalog": {"plans": [{"id": "basic", "prices": {"yearly": 60}, "features": []}],
      "add_ons": [{"id": "office", "prices": {"yearly": 30}, "features": ["fax", "sms"]},
       {"id": "phone", "prices": {"yearly": 30}, "features": ["sms", "voice"]},
       {"id": "fax", "prices": {"yearly": 20}, "features": ["fax"]},
       {"id": "voice", "prices": {"yearly": 20}, "features": ["voice"]}]}}

On 2027-01-06, this customer is to move to basic + office + voice at 110.00 on 2027-03-01, with a
notice due on 2027-01-30:

    [{"id": "kim", "plan": "old", "billing_anchor": "2020-03-01", "uses": ["fax", "sms", "voice"]}]

That notice goes out. The next export lists the same features in another order. Run it on 2027-02-01:

    [{"id": "kim", "plan": "old", "billing_anchor": "2020-03-01", "uses": ["voice", "sms", "fax"],
      "notices": [{"sent_on": "2027-01-30", "on": "2027-03-01", "to": 110, "plan": "basic",
                   "add_ons": ["office", "voice"]}]}]

**Right answer:** kim moves on 2027-03-01 as told, with nothing to correct. kim uses what they used
before, and nothing gives the order of `uses` a meaning, so rule 11 in NOTES.md applies.

**What it did:** it chose basic + phone + fax, also at 110.00, listed its own notice under "Notices to
correct" ("it doesn't name the chosen bundle"), and put the move off for a year, to 2028-03-01.

It's the same after the move. On 2027-04-01, with `moved_to` of basic + office + voice, a `price` of 110
and a `last_rise_on` of 2027-03-01, the first order gives "Already moved". The second moves kim again,
with a new notice of "new plan, still 110.00". A guarantee that protects `voice`, which kim uses anyway,
also switches the bundle, and forfeiting it switches it back.

### Bug 2: five minutes for 100,000 customers who have only 36 different answers
This writes 36 old plans, 60 features, 5 current plans, an add-on for each feature and 30 packs of five.
Nothing is free. Customers on one old plan differ only in their ids.

```python
import json, random, sys
rng = random.Random(1)
names = [f"f{n}" for n in range(60)]
def sold(id, price, features): return {"id": id, "prices": {"monthly": price}, "features": features}
old = {f"o{n}": {"period": "monthly", "price": 60, "features": rng.sample(names, 50)} for n in range(36)}
plans = [sold(f"n{n}", 10 + 12 * n, names[:2 + 4 * n]) for n in range(5)]
add_ons = [sold(name, rng.randint(2, 4), [name]) for name in names]
add_ons += [sold(f"p{n}", rng.randint(9, 11), rng.sample(names, 5)) for n in range(30)]
json.dump({"policy": {"notice_days": 30, "cap": {"percent": 15}}, "old_catalog": {"plans": old},
           "new_catalog": {"plans": plans, "add_ons": add_ons}}, open("rules.json", "w"))
json.dump([{"id": str(n), "plan": f"o{n % 36}", "billing_anchor": "2020-01-15"}
           for n in range(int(sys.argv[1]))], open("customers.json", "w"))
```

Give it 36, and then 100000, and run `migrate rules.json customers.json --today 2027-01-06 --json`.

**Right answer:** seconds. One customer from each old plan takes 0.12 s in all, and README.md gives about
2 seconds for 100,000 customers. This isn't the one very hard customer that NOTES.md warns of. Many
customers on a few dozen old plans is the case that SPEC.md describes.

**What it did:** it took 4 min 56 s. Apart from the ids, its 100,000 lines are 36 lines repeated.

### For the owner to decide
README.md or NOTES.md names each of these, so they aren't counted as bugs, but each could hurt. They use
the example's rules, except where they say otherwise.

1. **A forgotten `last_rise_on` gives two rises in two months, with no warning.** A `classic` customer
   with the anchor 2020-01-15 rose to 11.48 on 2027-02-15. Their record has `moved_to`, the new `price`
   and the notice of that rise, but no `last_rise_on`. A run on 2027-02-16 raises them to 13.20 on
   2027-04-15, which is 32% in all, under a cap of 15%. Should a record like that be refused or flagged?
2. **A weekend run can cost a customer a year.** With weekends closed, take an `annual-promo` customer who
   pays 150.00, with the anchor 2020-02-15. A run on Friday 2027-01-15 lowers them to 100.00 on
   2027-02-15. A run on Saturday says 2028-02-15, and doesn't mention that a renewal was just missed.
   This is the open question in NOTES.md. Should a fall in price have to wait for full notice at all?
3. **A late notice of a lower price isn't honored.** A `classic` customer with the anchor 2020-01-15 pays
   14.00, and holds `two-year-lock`, which gives 90 days' notice. On 2027-01-05 they were told of basic +
   efax at 7.00 from 2027-02-15. They go on paying 14.00, and the only reason shown is "it didn't give
   full notice".
4. **Without `event_kinds`, a misspelled event keeps a guarantee alive.** A `founder` with the event
   `late-payment` stays at 9.99 for life, with no warning. Should the list be required?
5. **The search has no limit.** One customer who uses 100 features, with an add-on for each, 25 packs of
   ten and every add-on free, took 33 s and 3.7 GB. With prices on those add-ons, it took 0.02 s.
6. **A path has no horizon.** A cap written as `0.15`, meaning 15%, is taken as 0.15%. Then 10,000
   `classic` customers get 3.7 million notices, over more than three centuries, in a report of 185 MB.

## 2027-01-07, of 820373f
One new bug, of time and memory. No new wrong price or date was found. The code is as it was at the
review above, so its two bugs are still open, and the numbers here go on from its own.

### What was tried
- 900 customers, run daily for three and a half years with the plan carried out, while list prices,
  guarantees, events and `uses` changed and notices were withdrawn. None of the 3,241 steps that were
  taken broke a lock, a cap, the twelve months or its notice.
- Reordering customers, old plans, guarantees, events and notices, and repeating grants and events.
  No answer changed.
- Catalogs made of separate products, whose cheapest bundle is easy to work out, with the features in
  three orders.
- 100,000 old plans, 100,000 guarantees, 3,000 add-ons and 90,000 notices. Each took under a second.
- Other spellings of prices and dates, Latin-1 and UTF-16, a file twice over or inside another, the two
  files swapped, and ids that look like the report's own lines. Each was read rightly or refused.
- Acting on "Notices to correct", slips in a record, and the library with plain `json.decode`.

### Bug 3: features in alphabetical order turn 0.02 s into three minutes
This writes a catalog of separate products. Each has a viewer and three options, sold singly or as a
pack of the viewer and one option. No pack has more than two features or spans two products, and
nothing is free. Each customer uses every feature but one, and no two are alike.

```python
import json, sys
products, customers = int(sys.argv[1]), int(sys.argv[2])
def sold(id, price, features): return {"id": id, "prices": {"monthly": price}, "features": features}
features, add_ons = [], []
for n in range(products):
    view, options = f"view-{n}", [f"{name}-{n}" for name in ["api", "export", "import"]]
    features += [view] + options
    add_ons.append(sold(view, 5, [view]))
    for price, option in enumerate(options, 2):
        add_ons += [sold(option, price, [option]), sold(f"{option}-pack", price + 4, [view, option])]
json.dump({"policy": {"notice_days": 30, "cap": {"percent": 15}},
           "old_catalog": {"plans": {"all": {"period": "monthly", "price": 300, "features": features}}},
           "new_catalog": {"plans": [sold("basic", 10, [])], "add_ons": add_ons}}, open("rules.json", "w"))
for name, order in [("grouped", features), ("sorted", sorted(features))]:
    json.dump([{"id": str(n), "plan": "all", "billing_anchor": "2020-01-15",
                "uses": [each for each in order if each != features[n]]}
               for n in range(customers)], open(f"{name}.json", "w"))
```

Give it `18 72`, and run `migrate rules.json grouped.json --today 2027-01-06 --json`. Then do the same
with sorted.json, which differs only in the order of each `uses`.

**Right answer:** well under a second for both. An export could well sort its features, and nothing
gives their order a meaning. The owner has accepted a slow search for a very hard customer, but these
aren't hard: each product can be priced by itself, and the program is quick in the other order.
README.md says to expect about 5 s for 100 features in packs of three or five, and calls free add-ons
the worst case.

**What it did:** grouped.json took 0.02 s, and sorted.json took 3 min 15 s for the same list prices.
One customer who uses every feature takes under 0.01 s when they're grouped. Sorted, each further
product doubles the time and the memory, so take care above 21:

| Products | Features | Time | Memory |
|-|-|-|-|
| 18 | 72 | 4 s | 1.0 GB |
| 20 | 80 | 16 s | 4.3 GB |
| 21 | 84 | 37 s | 8.9 GB |

It also happens with random prices. Unlike bug 2, it doesn't need customers who are alike.

### For the owner to decide
An owner could have wanted each of these, so they aren't counted as bugs, but each could hurt. They use
the example's rules and the day 2027-01-06, except where they say otherwise.

7. **Correcting a notice can cost a year.** In example/later-customers.json, cho was told 95.00 for
   2027-07-01, and will pay 90.85. Staff send the correction on 2027-06-10, and record it as README.md
   says. Beside the first notice, it stops the whole run: "two notices are for 2027-07-01". In place of
   the first, it "didn't give full notice", and the move slips to 2028-07-01. How should a correction
   be recorded?
8. **A feature that keeps its name always counts as kept, whatever `equivalents` says.** Add
   `"mail": []` to say that nothing replaces the old mail. A `classic` customer whose guarantee protects
   `mail` is still moved to basic + efax, with no note. Naming a dearer replacement there is passed over
   too. Neither README.md nor NOTES.md says so. Should an entry overrule the name?
9. **The library doesn't warn against plain `json.decode`.** README.md says just "decode them from
   JSON". Read that way, bob with `guarantee` in place of `guarantees` loses his lock for life, and rises
   from 7.50 to 14.00. The command uses `json.decode_strict`, which refuses it.
10. **A protected feature can go without a word.** A `classic` customer with no `uses` holds a guarantee
    that protects `sso`, which a promotion gave them, but nobody listed it in `extras`. They're moved to
    basic + efax, and the report doesn't mention `sso`. That's the owner's rule. Should a protection that
    doesn't count be shown?
11. **A customer who has upgraded is moved back down.** A `classic` customer with no `uses` has
    `moved_to` team + efax + sso, at 34.00. They're moved to basic + efax, and `api` and `sso` aren't
    reported as lost.
12. **A slip in a notice's price lasts for years, and isn't flagged.** A `classic` customer is recorded as
    told 1.48, for 11.48. They fall from 9.99 to 1.48, and reach 14.00 in 2043, with nothing to correct.
    Told 0, they stay free for good. Should a notice below both their price and the list price be shown?
13. **An impossible date in a record is accepted.** A `last_rise_on` of 2062-02-15 holds off every rise
    until 2063. A notice sent on 2027-01-10 for 2026-02-15, meaning 2027, is ignored as past, so a run on
    2027-02-01 puts that yearly customer's move off to 2028-02-15. Should these be refused?
