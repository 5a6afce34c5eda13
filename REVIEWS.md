# Reviews

## 2027-01-07, of c4b27cb
Two bugs. No run broke a lock, a cap or a notice period, given a record that was up to date.

### What was tried
- Odd JSON: repeated and misspelled fields, nulls, a byte-order mark, a file cut short, extreme prices,
  percents and day counts, and bad forms of a lock and of `closed`. Each was read rightly or refused.
- Ids with control characters, other scripts and 200 columns. Pipes, a folder and a full disk.
- Leap days, short months, both ends of the calendar, late notices, and runs on closed days.
- 6,000 generated customers under 60 sets of closed days, each run again on eight later days with the
  plan carried out. Every notice date was right, and every later run gave just the steps that remained.
- Tied bundles, overlapping and free packs, and a million customers on the example's rules (4 s).
- The library from another project, with rules, customers and decisions written to JSON and read back.

### Bug 1: the order of `uses` changes the bundle, so a good notice is called wrong
The rules:

    {"policy": {"notice_days": 30, "cap": {"percent": 15}},
     "old_catalog": {"plans": {"old": {"period": "yearly", "price": 100, "features": ["fax", "sms", "voice"]}}},
     "new_catalog": {"plans": [{"id": "basic", "prices": {"yearly": 60}, "features": []}],
      "add_ons": [{"id": "office", "prices": {"yearly": 30}, "features": ["fax", "sms"]},
       {"id": "phone", "prices": {"yearly": 30}, "features": ["sms", "voice"]},
       {"id": "fax", "prices": {"yearly": 20}, "features": ["fax"]},
       {"id": "voice", "prices": {"yearly": 20}, "features": ["voice"]}]}}

On 2027-01-06, this customer is to move to basic + office + voice at 110.00 on 2027-03-01, with a
notice due on 2027-01-30:

    [{"id": "kim", "plan": "old", "billing_anchor": "2020-03-01", "uses": ["fax", "sms", "voice"]}]

That notice goes out. The next export lists the same features in another order. Run it on 2027-02-01:

    [{"id": "kim", "plan": "old", "billing_anchor": "2020-03-01", "uses": ["voice", "sms", "fax"],
      "notices": [{"sent_on": "2027-01-30", "on": "2027-03-01", "to": 110, "plan": "basic",
                   "add_ons": ["office", "voice"]}]}]

**Right answer:** kim moves on 2027-03-01 as told, with nothing to correct. kim uses what they used
before, and nothing gives the order of `uses` a meaning, so rule 11 in NOTES.md applies.

**What it did:** it chose basic + phone + fax, also at 110.00, listed its own notice under "Notices to
correct" ("it doesn't name the chosen bundle"), and put the move off for a year, to 2028-03-01.

It's the same after the move. On 2027-04-01, with `moved_to` of basic + office + voice, a `price` of 110
and a `last_rise_on` of 2027-03-01, the first order gives "Already moved". The second moves kim again,
with a new notice of "new plan, still 110.00". A guarantee that protects `voice`, which kim uses anyway,
also switches the bundle, and forfeiting it switches it back.

### Bug 2: five minutes for 100,000 customers who have only 36 different answers
This writes 36 old plans, 60 features, 5 current plans, an add-on for each feature and 30 packs of five.
Nothing is free. Customers on one old plan differ only in their ids.

```python
import json, random, sys
rng = random.Random(1)
names = [f"f{n}" for n in range(60)]
def sold(id, price, features): return {"id": id, "prices": {"monthly": price}, "features": features}
old = {f"o{n}": {"period": "monthly", "price": 60, "features": rng.sample(names, 50)} for n in range(36)}
plans = [sold(f"n{n}", 10 + 12 * n, names[:2 + 4 * n]) for n in range(5)]
add_ons = [sold(name, rng.randint(2, 4), [name]) for name in names]
add_ons += [sold(f"p{n}", rng.randint(9, 11), rng.sample(names, 5)) for n in range(30)]
json.dump({"policy": {"notice_days": 30, "cap": {"percent": 15}}, "old_catalog": {"plans": old},
           "new_catalog": {"plans": plans, "add_ons": add_ons}}, open("rules.json", "w"))
json.dump([{"id": str(n), "plan": f"o{n % 36}", "billing_anchor": "2020-01-15"}
           for n in range(int(sys.argv[1]))], open("customers.json", "w"))
```

Give it 36, and then 100000, and run `migrate rules.json customers.json --today 2027-01-06 --json`.

**Right answer:** seconds. One customer from each old plan takes 0.12 s in all, and README.md gives about
2 seconds for 100,000 customers. This isn't the one very hard customer that NOTES.md warns of. Many
customers on a few dozen old plans is the case that SPEC.md describes.

**What it did:** it took 4 min 56 s. Apart from the ids, its 100,000 lines are 36 lines repeated.

### For the owner to decide
README.md or NOTES.md names each of these, so they aren't counted as bugs, but each could hurt. They use
the example's rules, except where they say otherwise.

1. **A forgotten `last_rise_on` gives two rises in two months, with no warning.** A `classic` customer
   with the anchor 2020-01-15 rose to 11.48 on 2027-02-15. Their record has `moved_to`, the new `price`
   and the notice of that rise, but no `last_rise_on`. A run on 2027-02-16 raises them to 13.20 on
   2027-04-15, which is 32% in all, under a cap of 15%. Should a record like that be refused or flagged?
2. **A weekend run can cost a customer a year.** With weekends closed, take an `annual-promo` customer who
   pays 150.00, with the anchor 2020-02-15. A run on Friday 2027-01-15 lowers them to 100.00 on
   2027-02-15. A run on Saturday says 2028-02-15, and doesn't mention that a renewal was just missed.
   This is the open question in NOTES.md. Should a fall in price have to wait for full notice at all?
3. **A late notice of a lower price isn't honored.** A `classic` customer with the anchor 2020-01-15 pays
   14.00, and holds `two-year-lock`, which gives 90 days' notice. On 2027-01-05 they were told of basic +
   efax at 7.00 from 2027-02-15. They go on paying 14.00, and the only reason shown is "it didn't give
   full notice".
4. **Without `event_kinds`, a misspelled event keeps a guarantee alive.** A `founder` with the event
   `late-payment` stays at 9.99 for life, with no warning. Should the list be required?
5. **The search has no limit.** One customer who uses 100 features, with an add-on for each, 25 packs of
   ten and every add-on free, took 33 s and 3.7 GB. With prices on those add-ons, it took 0.02 s.
6. **A path has no horizon.** A cap written as `0.15`, meaning 15%, is taken as 0.15%. Then 10,000
   `classic` customers get 3.7 million notices, over more than three centuries, in a report of 185 MB.
