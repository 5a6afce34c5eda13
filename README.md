# Grandfathered price migration

A library that moves customers from retired plans to current ones, with a small command that drives
it. For each customer it picks the cheapest plan and add-ons that keep their features, and steps the
price toward that over their renewals, honoring locks, notice periods and yearly caps. It gives the
notice dates, the price paths and the customers who can't be moved. It can be run again as the
migration goes on. NOTES.md has the rules, and the choices that the spec left open.

## The command

    stet build src/migrate/main.stet -o tmp/migrate
    tmp/migrate example/rules.json example/customers.json --today 2027-01-06

That prints [example/report.txt](example/report.txt), which begins:

    Moves: 4
    customer  from          to            billed   price path                    notes
    ann       classic       basic + efax  monthly  9.99 > 11.48 > 13.20 > 14.00
    bob       classic       basic + efax  monthly  7.50                          held below 14.00 by a price lock

`--today` is the first day on which a notice can go out. Add `--json` for a line of JSON for each
customer. It exits with 1 if a file is unreadable or has a mistake, with 2 for a wrong option, and
with 3 if the output couldn't all be written.

### Closed days
To get only notice dates on which staff are at work, add `closed` to the rules, beside `policy`:

    "closed": {"weekdays": ["saturday", "sunday"], "dates": ["2027-12-24"]}

A day is closed if either list names it. Their order doesn't matter, and a repeat is harmless. A notice
date that falls on a closed day becomes the last open day before it, so in the example, ann's first
notice would be due on Friday 2027-01-29. That goes for announced steps too. A step may still take
effect on a closed day, and a notice that has gone out counts from its `sent_on`, closed or not.

**If `--today` is itself closed, a step can move to a later renewal.** A new notice can't go out until
the next open day, so a renewal that wouldn't have full notice from that day is passed over.

### A second run
The program remembers nothing, so keep each customer's record up to date between runs:

| When | Record |
|-|-|
| A notice goes out | Add it to `notices`: the day it was sent, the renewal, the price and the bundle. A notice of a price alone names the bundle too |
| A notice is withdrawn | Delete it. Leave one that took effect: it changes no path, but it can show a rise that wasn't recorded |
| They move | `moved_to` and `price`. Leave `plan` as the old plan, which still gives their period and features |
| Their price changes | `price`, and `last_rise_on` if it rose |

By April, bob and eli have moved, and ann has been told of her move. So has cho, but at 95.00, which is
over the cap. [example/later-customers.json](example/later-customers.json) records that:

    tmp/migrate example/rules.json example/later-customers.json --today 2027-04-01

    Moves: 2
    customer  from          to            billed   price path                    notes
    ann       classic       basic + efax  monthly  9.99 > 11.48 > 13.20 > 14.00
    cho       annual-promo  basic         yearly   79.00 > 90.85 > 100.00        loses pager

    Already moved: 2
    customer  from      to            billed   price path  notes
    bob       classic   basic + efax  monthly  7.50        held below 14.00 by a price lock
    eli       pro-2019  team + sso    monthly  30.00

    Notices: 4
    notify by   customer  takes effect  change
    2027-08-02  ann       2027-10-31    9.99 > 11.48
    2028-06-01  cho       2028-07-01    90.85 > 100.00
    2028-08-02  ann       2028-10-31    11.48 > 13.20
    2029-08-02  ann       2029-10-31    13.20 > 14.00

    Can't be moved: 1
    customer  plan          reason
    dee       annual-promo  protected, with no current equivalent: pager

    Notices to correct: 1
    date        customer  reason
    2027-07-01  cho       they'll pay less

A notice is pending if its `on` is today or later. Up to and including the last pending date, a step
falls only on the date of a notice that names the chosen bundle, and was sent with the full notice that
the customer is now owed. Its price is the lower of `to` and what the other rules give. After that
date the path goes on with full notice from today. A step that was announced has `sent_on` in JSON,
and is left out of Notices.

A customer whose `moved_to` is the chosen bundle is under "Already moved", and has `moved` in place of
`moves` in JSON. They have only changes of price, and perhaps no steps. One on another bundle is moved
again.

A pending notice needs correcting if, on its date, the customer won't be on its bundle at its price.
In JSON, their line has `to_correct`, a list of `{"on": DATE, "why": REASON}`. The reason is the first
that applies of `stays`, `other_bundle`, `too_late` and `lower_price`. The two tables, and these
fields, appear only when they have something in them.

### Records to check
If a rise is missing from `last_rise_on`, the next one can come within weeks. A run warns of that when
all of these are true of a past notice:
- Its price is what the customer pays now.
- That's above the price in every notice for an earlier date or, if there's none, above the old plan's.
- `last_rise_on` is missing, or is before its date.
- The path has a rise less than twelve months after its date.

The decision and its JSON line then have that date as `may_have_risen_on`, and a last table lists those
customers in their order. The field and the table appear only when they're needed:

    Records to check: 1
    customer  may have risen on
    fay       2027-02-15

**The warning changes neither the path nor the exit code,** so mend the record and run again before you
send that customer's notice. A record can't always show a rise, and there's no warning if:
- The notice was deleted or never recorded, or is for today, and so is still pending.
- The customer pays something other than the notice's price, as when it was over their cap.
- It's their first notice, and they rose from a price of their own to no more than the old plan's.
- An earlier notice had the same price or a higher one, as when a price fell and then rose.

It can also warn of a rise that never happened. One case is a customer who already paid more than the
old plan's price, and whose first notice kept or lowered it.

### Input
Start from the files in example/. A field marked `?` may be left out. A price is for one bill, with at
most two decimal places, and a period is `monthly`, `quarterly` or `yearly`.

| In the rules | Fields |
|-|-|
| `policy` | `notice_days` and `cap`, which everyone gets. A cap has a `percent`, an `amount` per year, or both |
| `closed?` | `weekdays?`, from `monday` to `sunday` in lower case, and `dates?`. An unknown weekday, a date that doesn't exist and leaving no day open are mistakes |
| `event_kinds?` | The kinds of event, which must match exactly. Any other kind is a mistake. If it's left out, any kind is accepted, and a misspelled one forfeits nothing |
| `old_catalog` | `plans` by id, each with `period`, `price` and `features`; `extras?`, the features that were sold or given apart from a plan |
| `new_catalog` | `plans` and `add_ons?`, each with `id`, `prices` by period and `features`. An add-on's `plans?` limits what it's sold with. `equivalents?` lists, for an old feature, the current ones that can each replace it |
| `guarantees?` | By id, each with `price_lock?`, `notice_days?`, `cap?`, `protects?` (features) and `forfeited_by?` (kinds of event). A lock is `"for_life"`, `{"through": DATE}` or `{"months": N}` |

| In a customer | Meaning |
|-|-|
| `id`, `plan` | Who they are, and their old plan |
| `billing_anchor` | A renewal date, from which the later ones are counted. For billing on the 31st, give a 31st |
| `price?`, `uses?` | What they pay and the features that they use, if not the old plan's price and all its features |
| `last_rise_on?` | When their price last rose |
| `guarantees?`, `events?` | Lists of `{"guarantee": ID, "since": DATE}` and of `{"kind": KIND, "on": DATE}` |
| `moved_to?` | The `plan` and `add_ons?` that they've moved to. It needs `price` |
| `notices?` | A list, in any order, each with `sent_on`, `on`, `to`, `plan` and `add_ons?` |

It's a mistake if `moved_to` or a pending notice names a plan or an add-on that the new catalog lacks,
or if a pending notice was sent after today, isn't for one of the customer's renewals, or has the same
date as another.

### Protected features
A protection keeps what its holder has. A feature that a valid guarantee protects counts for a
customer just when at least one of these is true:
- Their old plan has it, whether or not they use it.
- Their `uses` lists it.
- `extras` lists it, even if some old plan has it too.
- No old plan has it.

In the last two, the guarantee may be the only record that they were given the feature. So **a feature
that a promotion gave away belongs in `extras`.**

A protection that doesn't count has no effect for that customer. The feature isn't bought for them,
doesn't keep them on the old plan, and isn't named as lost or as a reason for staying. The guarantee's
other features, and its lock, notice and cap, still apply.

## The library
The .stet files in this folder are the library, which does no input or output. Add it to a project
with `stet add DIR acme/migration`, under a scope of your choice. Build `Rules` and `Customer`
values, or decode them from JSON, and ask a `Planner`:

```stet
import acme/migration { Customer, Planner }
import acme/migration/report
import acme/migration/rules { Rules }
import time { Date }

pub fn print_plan(rules: Rules, customer: Customer, today: Date) {
  planner = Planner.new(rules, today)  // Fails if the rules don't fit together.
  match planner.decide(customer).outcome {
    :moves(move) | :moved(move) => for step in move.path.steps {
      if step.sent_on is not none { continue }
      Console.print("tell them by {step.notice_on}: the bill is {step.to} from {step.on}")
    }
    :stays(obstacle) => Console.print("can't be moved: {report.reason(obstacle)}")
  }
}
```

`Planner.decide_all` takes a list of customers. Use it for a long one: customers who need the same
features by the same period share the search for a bundle, which `decide` makes again on each call.
`report.notices` sorts the notices that are still to be sent by date. A decision's `to_correct` lists
the ones that went out and won't come true, and its `may_have_risen_on` is the warning above.

The 100,000 customers in test/large.py, with 8 plans and 46 add-ons, take about 2 seconds and
200 MB. Another 100,000, on 36 old plans of 50 features each and with 90 add-ons, take about a second
and 250 MB, or 550 MB if each lists their `uses`.

The search for the cheapest bundle is exact, so its time and memory can grow exponentially where many
multi-feature add-ons overlap. For one customer who uses 100 features, 50 packs of ten took 0.3 s, and
100 packs of three or five took from 2 s to more than 25 s, depending on the packs. Price can't tell
free add-ons apart, so they're hard too: 25 packs of ten, with every add-on free, took up to 6 s and
700 MB. Separate products, where no add-on spans two, are searched one at a time, however the features
and the add-ons are listed. A customer who uses all 100 features of 25 such products takes 0.01 s.

## What's proved
These hold of every decision from `Planner.decide`, including those for customers who have moved or
have notices. `Planner.decide_all` gives each customer just the decision that they'd get alone, in
order, whoever else is in the list. The claims are stated from the caller's own records, mostly in
promises.stet, and don't call the lookups that the code uses.

**Guarantees**
- A guarantee is forfeited just when an event that it names came after its grant, and by today.
- The policy is honored, and so is each guarantee that isn't forfeited. A forfeited one has no effect
  on the lock, the notice, the cap or the protected features.
- A protection counts just as "Protected features" says. Below, "protected" means one that counts.
- A feature that only other old plans had, and that isn't in the customer's `uses` or the `extras`,
  never adds to their list price, and is never named as lost or as a reason for staying.

**The bundle**
- The plan and add-ons that a move names are sold together, by the customer's period, and the list
  price is the sum of their prices.
- They keep every protected feature, and every used one that has an equivalent. The features reported
  as lost are exactly the other used ones. An add-on gives an equivalent only if some plan is sold with
  it, by some period.
- No cheaper bundle keeps those features. A tie goes to the fewest add-ons, then the first plan, and
  then the bundle with the first add-on in the catalog that the other lacks. Only one bundle fits that,
  however the features are listed.

**The price path**
- No price rises on a day that a lock covers.
- Each step is on one of the customer's renewals, with full notice. That's counted from a notice in
  their record, or else from its notice date, which then isn't before today.
- No notice date is a closed day. Each is the last open day that gives full notice, so with no closed
  days it's a plain count of days. If an announced step has no open day that early, it shows the
  calendar's first open day.
- Each rise is within every cap, exactly, and at least twelve months after the one before. The path
  starts from the customer's price, and no step sets a price above the list price.
- The move, and each change of price, is at the first renewal that the policy, the guarantees and the
  notices allow, given that a new notice has to go out on an open day.
- Each step goes as far as it may. One cent more would break a lock, a cap or the twelve months, or
  pass the list price or the price that was told. Only the move may leave the price alone.
- A path ends at the list price, or else the reason that it gives for stopping is true.
- `report.notices` lists each step that has no `sent_on`, and nothing else, in order of notice date.

**A migration that's under way**
- Up to the date of a customer's last notice, each step is on the date of a notice that names the
  chosen bundle, at no more than its price, and has its `sent_on`. No other step has one.
- A customer is reported as already moved just when `moved_to` is the chosen bundle.
- `to_correct` has just the pending notices that won't come true, by date, each with the first reason
  that applies.
- A decision has `may_have_risen_on` just when "Records to check" says, and it's that notice's date.
- If notices go out on their dates and the record is kept up to date, a later run gives exactly the
  steps that remained. That's proved of the price path alone (later_runs.stet), given the same bundle,
  list price, lock, caps, notice period and closed days. That a later run has those again, when
  nothing has changed, is only tested.

**Staying, and refusals**
- A customer whose protected feature has no equivalent stays. Anyone else stays only if no bundle will
  do, or no renewal is left on which they could move. The reason and the features that it lists are true.
- A customer is refused just when one of these is true:
  - Their plan, a feature that they use or a guarantee is unknown.
  - The rules have `event_kinds`, and it lacks the kind of one of their events.
  - `moved_to` or a pending notice has one of the mistakes under "Input".
- A list of customers is refused just when it has such a customer, or an id twice.
- A `Planner` never has two current plans, or two add-ons, with one id, and its rules name only
  plans and features that the catalogs have. If they have `event_kinds`, no guarantee names another
  kind. Some day is open.

### Where the proofs stop
- They begin at `Rules` and `Customer` values, and end at `Decision` and `Notice` values.
- They take each record as complete. An earlier rise counts toward the twelve months only if it's in
  `last_rise_on`, even where a past notice shows it. Without that, the price can rise again in weeks,
  and "Records to check" says when you'd be warned.
- They cover calls that return. `Planner.decide` is proved to end, but the bundle search has no limit
  on its time or memory. Working out a price path and laying out the tables are proved not to panic.
  Elsewhere, indexes and arithmetic are checked at run time, where the compiler can't prove them.
- The claims and the code share std's calendar, and the table of each period's months and bills in
  billing.stet. The model has its own table, and the audit has its own calendar too.

## What's only tested
- The command: its options and exit codes, reading and writing JSON, and the tables.
- That `Planner.new` accepts good rules, and refuses prices too large to add up. Also which mistake
  an error names.
- That a decision lists each feature and each notice to correct once, and its add-ons in the catalog's
  order, and that notices on one date keep the customers' order.
- That the order of `uses` changes no price or date. The proof of that stops at the bundle.
- How long a run takes. test/speed.py times separate products in several orders, and 100,000 customers
  who need the same features. Memory is only measured by hand.

Two more checks are written apart from both the code and its claims. model.tests compares whole
decisions with a slow model, on generated customers, catalogs, guarantees, notices and closed days.
reruns.tests carries out each plan, and runs it again on the days around its first notices and steps.
forgotten_rises.tests does so with each of its first rises left out of the record.

test/large.py audits the built program's JSON and tables for 100,000 customers with guarantees and
events, including that each list price is the lowest, and then a second run five months later.
test/large_closed.sh does the same with weekends, holidays and a closure of twenty years.

test/library.sh adds the library to a new project, and runs the sample above there.
