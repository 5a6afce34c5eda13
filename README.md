# Grandfathered price migration

This program is for a pricing team that has to move customers from retired plans to current ones
without breaking the promises that they were given. For each customer, it picks the cheapest current
plan and add-ons (a *bundle*) that keep their features. It then steps their price toward that bundle's
list price over their renewals, honoring price locks, notice periods and yearly caps. It tells you each
customer's prices, when to send each notice, and who can't be moved.

It's a library written in Stet, with a small command that drives it. This page says how to use both,
and then [what's proved](#whats-proved) and [what's only tested](#whats-only-tested). NOTES.md has the
rules that must always hold, and the finer points that this page leaves out.

## Planning a migration
The command reads two JSON files: your rules, and your customers. To try it on the example, run these
in this folder:

    stet build src/migrate/main.stet -o tmp/migrate
    tmp/migrate example/rules.json example/customers.json --today 2027-01-06

It prints this report:

    Moves: 4
    customer  from          to            billed   price path                    notes
    ann       classic       basic + efax  monthly  9.99 > 11.48 > 13.20 > 14.00
    bob       classic       basic + efax  monthly  7.50                          held below 14.00 by a price lock
    cho       annual-promo  basic         yearly   79.00 > 90.85 > 100.00        loses pager
    eli       pro-2019      team + sso    monthly  34.00 > 30.00

    Notices: 8
    notify by   customer  takes effect  change
    2027-01-11  bob       2027-02-10    new plan, still 7.50
    2027-01-21  eli       2027-02-20    new plan, 34.00 > 30.00
    2027-01-30  ann       2027-04-30    new plan, still 9.99
    2027-06-01  cho       2027-07-01    new plan, 79.00 > 90.85
    2027-08-02  ann       2027-10-31    9.99 > 11.48
    2028-06-01  cho       2028-07-01    90.85 > 100.00
    2028-08-02  ann       2028-10-31    11.48 > 13.20
    2029-08-02  ann       2029-10-31    13.20 > 14.00

    Can't be moved: 1
    customer  plan          reason
    dee       annual-promo  protected, with no current equivalent: pager

"Moves" gives each customer's new bundle, and each price that they'll pay. "Notices" is your calendar:
tell ann by 2027-01-30 that she moves on 2027-04-30. Her lock keeps her at 9.99 until October, and she
then rises by at most 15% a year. dee was promised a pager, which nothing replaces, so dee stays.

`--today` is the first day on which a notice can go out. Add `--json` to get a line of JSON for each
customer in place of the tables. The command exits with 1 if a file is unreadable or has a mistake,
with 2 for a wrong option, and with 3 if the output couldn't all be written.

## What goes in the two files
Start from [example/rules.json](example/rules.json) and [example/customers.json](example/customers.json).
Below, a field marked `?` may be left out. A price is for one bill, and has at most two decimal places.
A date is written as 2027-01-06, and a period is `monthly`, `quarterly` or `yearly`.

### The rules
| Field | What it says |
|-|-|
| `policy` | Everyone gets its `notice_days` and its `cap` on a year's rise. A cap has a `percent`, an `amount` per year, or both. |
| `old_catalog` | Its `plans` are listed by id, and each has a `period`, a `price` and `features`. Its `extras?` are the features that were sold or given apart from a plan. |
| `new_catalog` | Each of its `plans` and `add_ons?` has an `id`, `prices` by period and `features`. An add-on's `plans?` limits what it's sold with. `equivalents?` lists, for an old feature, the current ones that can each replace it. |
| `guarantees?` | These are the promises that customers can hold, by id. Each may have a `price_lock`, `notice_days`, a `cap`, the features that it `protects`, and the kinds of event that it's `forfeited_by`. A lock is `"for_life"`, `{"through": DATE}` or `{"months": N}`. |
| `event_kinds?` | These are the kinds of event, which must match exactly. Any other kind is a mistake. If it's left out, any kind is accepted, and a misspelled one forfeits nothing. |
| `closed?` | No notice is due on these days. See "Closed days" below. |

**A cap's `percent` is 15 for 15%.** If you write 0.15, prices rise by 0.15% a year.

**A feature that keeps its name is kept by that name, whatever `equivalents` says.** If a current plan
has `mail`, then it keeps the old `mail`, even if you list `"mail": []` or `"mail": ["api"]`.

### The customers
This file is a list, with a record for each customer.

| Field | What it says |
|-|-|
| `id`, `plan` | These name the customer and their old plan. |
| `billing_anchor` | This is a renewal date, from which the later ones are counted. For billing on the 31st, give a 31st. |
| `price?` | This is what they pay, if it isn't the old plan's price. |
| `uses?` | These are the features that they use. If it's left out, they use all of the old plan's. |
| `last_rise_on?` | This is when their price last rose. |
| `guarantees?` | They hold each `{"guarantee": ID, "since": DATE}` in this list. |
| `events?` | Each `{"kind": KIND, "on": DATE}` in this list happened on their account. |
| `moved_to?`, `notices?` | A first run needs neither. See "Running it again" below. |

### Protected features
A protection keeps what its holder has. A feature that a valid guarantee protects counts for a
customer just when at least one of these is true:
- Their old plan has it, whether or not they use it.
- Their `uses` lists it.
- `extras` lists it, even if some old plan has it too.
- No old plan has it.

In the last two, the guarantee may be the only record that they were given the feature. So **a feature
that a promotion gave away belongs in `extras`.**

A protection that doesn't count has no effect for that customer. The feature isn't bought for them,
doesn't keep them on the old plan, and isn't named as lost or as a reason for staying. The guarantee's
other features, and its lock, notice and cap, still apply.

### Closed days
To get only notice dates on which staff are at work, add `closed` to the rules, beside `policy`:

    "closed": {"weekdays": ["saturday", "sunday"], "dates": ["2027-12-24"]}

A day is closed if either list names it. Either may be left out, their order doesn't matter, and a
repeat is harmless. Weekdays go from `monday` to `sunday`, in lower case. It's a mistake to give any
other weekday or a date that doesn't exist, or to leave no day open.

A notice date that falls on a closed day becomes the last open day before it, so in the example, ann's
first notice would be due on Friday 2027-01-29. That goes for steps that were already announced too. A
step may still take effect on a closed day, and a notice that has gone out counts from the day that it
was sent, closed or not.

**If `--today` is itself closed, a step can move to a later renewal.** A new notice can't go out until
the next open day, so a renewal that wouldn't have full notice from that day is passed over.

## Running it again
You can run it again as the migration goes on. The program remembers nothing, so keep each customer's
record up to date between runs:

| When | What to do |
|-|-|
| A notice goes out. | Add it to `notices`, in any order. Give the day that it was `sent_on`, the renewal that it's `on`, the price that it goes `to`, and the `plan` and `add_ons?`. A notice of a price alone names the bundle too. |
| A notice is withdrawn. | Delete it. Leave one that took effect: it changes no path, but it can show a rise that wasn't recorded. |
| They move. | Set `price`, and set `moved_to` to their new `plan` and `add_ons?`. Leave their own `plan` as the old one, which still gives their period and features. |
| Their price changes. | Set `price`, and set `last_rise_on` if it rose. |
| They upgrade after they've moved. | Set `moved_to` and `price`, and **bring `uses` up to date, or they're moved back down,** with nothing named as lost. |

A notice is *pending* if its `on` is today or later. It's a mistake if `moved_to` has no `price` beside
it, or if `moved_to` or a pending notice names a plan or an add-on that the new catalog lacks. It's also
a mistake if a pending notice was sent after today, isn't for one of the customer's renewals, or has the
same date as another.

By April, bob and eli have moved, and ann has been told of her move. So has cho, but at 95.00, which is
over the cap. [example/later-customers.json](example/later-customers.json) records that:

    tmp/migrate example/rules.json example/later-customers.json --today 2027-04-01

It prints this report:

    Moves: 2
    customer  from          to            billed   price path                    notes
    ann       classic       basic + efax  monthly  9.99 > 11.48 > 13.20 > 14.00
    cho       annual-promo  basic         yearly   79.00 > 90.85 > 100.00        loses pager

    Already moved: 2
    customer  from      to            billed   price path  notes
    bob       classic   basic + efax  monthly  7.50        held below 14.00 by a price lock
    eli       pro-2019  team + sso    monthly  30.00

    Notices: 4
    notify by   customer  takes effect  change
    2027-08-02  ann       2027-10-31    9.99 > 11.48
    2028-06-01  cho       2028-07-01    90.85 > 100.00
    2028-08-02  ann       2028-10-31    11.48 > 13.20
    2029-08-02  ann       2029-10-31    13.20 > 14.00

    Can't be moved: 1
    customer  plan          reason
    dee       annual-promo  protected, with no current equivalent: pager

    Notices to correct: 1
    date        customer  reason
    2027-07-01  cho       they'll pay less

Up to and including the date of a customer's last pending notice, a step falls only on the date of a
notice that names the chosen bundle, and was sent with the full notice that the customer is now owed.
Its price is the lower of `to` and what the other rules give. After that date the path goes on with
full notice from today. A step that was announced has `sent_on` in JSON, and is left out of "Notices".

A customer whose `moved_to` is the chosen bundle is under "Already moved", and has `moved` in place of
`moves` in JSON. They have only changes of price, and perhaps no steps. One on another bundle is moved
again.

### Notices to correct
A pending notice needs correcting if, on its date, the customer won't be on its bundle at its price.
In JSON, their line has `to_correct`, a list of `{"on": DATE, "why": REASON}`. The reason is the first
that applies of `stays`, `other_bundle`, `too_late` and `lower_price`. That field, this table and
"Already moved" appear only when they have something in them.

**When a notice's price was too high, leave that notice on record, and don't record the correction.**
In the example, cho then moves on 2027-07-01 at 90.85, whenever you tell cho of the lower price. A
second notice for the same date is refused. One in place of the first puts off the move if it's too late
to give full notice: sent on 2027-06-10, it would have cho move on 2028-07-01.

### Records to check
If a rise is missing from `last_rise_on`, the next one can come within weeks. A run warns of that when
all of these are true of a past notice:
- Its price is what the customer pays now.
- That's above the price in every notice for an earlier date or, if there's none, above the old plan's.
- `last_rise_on` is missing, or is before its date.
- The path has a rise less than twelve months after its date.

The decision and its JSON line then have that date as `may_have_risen_on`, and a last table lists those
customers in their order. The field and the table appear only when they're needed:

    Records to check: 1
    customer  may have risen on
    fay       2027-02-15

**The warning changes neither the path nor the exit code,** so mend the record and run again before you
send that customer's notice. A record can't always show a rise, and there's no warning if:
- The notice was deleted or never recorded, or is for today, and so is still pending.
- The customer pays something other than the notice's price, as when it was over their cap.
- It's their first notice, and they rose from a price of their own to no more than the old plan's.
- An earlier notice had the same price or a higher one, as when a price fell and then rose.

It can also warn of a rise that never happened. One case is a customer who already paid more than the
old plan's price, and whose first notice kept or lowered it.

## Using the library
The .stet files in this folder are the library, which does no input or output. Add it to a project
with `stet add DIR acme/migration`, under a scope of your choice. Build `Rules` and `Customer`
values, or decode them from JSON, and ask a `Planner`:

```stet
import acme/migration { Customer, Planner }
import acme/migration/report
import acme/migration/rules { Rules }
import json
import time { Date }

pub fn print_plan(rules_json: Str, customer_json: Str, today: Date) {
  rules = json.decode_strict<Rules>(rules_json)
  customer = json.decode_strict<Customer>(customer_json)
  planner = Planner.new(rules, today)  // Fails if the rules don't fit together.
  match planner.decide(customer).outcome {
    :moves(move) | :moved(move) => for step in move.path.steps {
      if step.sent_on is not none { continue }
      Console.print("tell them by {step.notice_on}: the bill is {step.to} from {step.on}")
    }
    :stays(obstacle) => Console.print("can't be moved: {report.reason(obstacle)}")
  }
}
```

**Decode with `json.decode_strict`,** as the command does. Plain `json.decode` passes over a misspelled
field, so a customer with `guarantee` in place of `guarantees` would lose their lock without a word.

`Planner.decide_all` takes a list of customers. Use it for a long one: customers who need the same
features by the same period share the search for a bundle, which `decide` makes again on each call.
`report.notices` sorts the notices that are still to be sent by date. A decision's `to_correct` lists
the ones that went out and won't come true, and its `may_have_risen_on` is the warning above.

## How long it takes
The 100,000 customers in test/large.py, with 8 plans and 46 add-ons, take about 2 seconds and
200 MB. Another 100,000, on 36 old plans of 50 features each and with 90 add-ons, take about a second
and 250 MB, or 550 MB if each lists their `uses`.

The search for the cheapest bundle is exact and never gives up, so one very hard customer holds up the
whole run. Its time and memory can grow exponentially where many add-ons overlap that each have
several features. For one customer who uses 100 features, 50 packs of ten took 0.3 s, and 100 packs of
three or five took from 2 s to more than 25 s, depending on the packs. Price can't tell free add-ons
apart, so they're hard too: 25 packs of ten, with every add-on free, took up to 6 s and 700 MB.
Separate products, where no add-on spans two, are searched one at a time, however the features and the
add-ons are listed. A customer who uses all 100 features of 25 such products takes 0.01 s.

## What's proved
Stet's compiler proves the statements below for all inputs, and `stet prove` checks them again.

They hold of every decision from `Planner.decide`, including those for customers who have moved or
have notices. `Planner.decide_all` gives each customer just the decision that they'd get alone, in
order, whoever else is in the list. The claims are stated from the caller's own records, mostly in
promises.stet, and don't call the lookups that the code uses.

**Guarantees**
- A guarantee is forfeited just when an event that it names came after its grant, and by today.
- The policy is honored, and so is each guarantee that isn't forfeited. A forfeited one has no effect
  on the lock, the notice, the cap or the protected features.
- A protection counts just as "Protected features" says. Below, "protected" means one that counts.
- A feature that only other old plans had, and that isn't in the customer's `uses` or the `extras`,
  never adds to their list price, and is never named as lost or as a reason for staying.

**The bundle**
- The plan and add-ons that a move names are sold together, by the customer's period, and the list
  price is the sum of their prices.
- They keep every protected feature, and every used one that has an equivalent. The features reported
  as lost are exactly the other used ones. An add-on gives an equivalent only if some plan is sold with
  it, by some period.
- No cheaper bundle keeps those features. A tie goes to the fewest add-ons, then the first plan, and
  then the bundle with the first add-on in the catalog that the other lacks. Only one bundle fits that,
  however the features are listed.

**The price path**
- No price rises on a day that a lock covers.
- Each step is on one of the customer's renewals, with full notice. That's counted from a notice in
  their record, or else from its notice date, which then isn't before today.
- No notice date is a closed day. Each is the last open day that gives full notice, so with no closed
  days it's a plain count of days. If an announced step has no open day that early, it shows the
  calendar's first open day.
- Each rise is within every cap, exactly, and at least twelve months after the one before. The path
  starts from the customer's price, and no step sets a price above the list price.
- The move, and each change of price, is at the first renewal that the policy, the guarantees and the
  notices allow, given that a new notice has to go out on an open day.
- Each step goes as far as it may. One cent more would break a lock, a cap or the twelve months, or
  pass the list price or the price that was told. Only the move may leave the price alone.
- A path ends at the list price, or else the reason that it gives for stopping is true.
- `report.notices` lists each step that has no `sent_on`, and nothing else, in order of notice date.

**A migration that's under way**
- Up to the date of a customer's last notice, each step is on the date of a notice that names the
  chosen bundle, at no more than its price, and has its `sent_on`. No other step has one.
- A customer is reported as already moved just when `moved_to` is the chosen bundle.
- `to_correct` has just the pending notices that won't come true, by date, each with the first reason
  that applies.
- A decision has `may_have_risen_on` just when "Records to check" says, and it's that notice's date.
- If notices go out on their dates and the record is kept up to date, a later run gives exactly the
  steps that remained. That's proved of the price path alone (later_runs.stet), given the same bundle,
  list price, lock, caps, notice period and closed days. That a later run has those again, when
  nothing has changed, is only tested.

**Staying, and refusals**
- A customer whose protected feature has no equivalent stays. Anyone else stays only if no bundle will
  do, or no renewal is left on which they could move. The reason and the features that it lists are true.
- A customer is refused just when one of these is true:
  - Their plan, a feature that they use or a guarantee is unknown.
  - The rules have `event_kinds`, and it lacks the kind of one of their events.
  - `moved_to` or a pending notice has one of the mistakes under "Running it again".
- A list of customers is refused just when it has such a customer, or an id twice.
- A `Planner` never has two current plans, or two add-ons, with one id, and its rules name only
  plans and features that the catalogs have. If they have `event_kinds`, no guarantee names another
  kind. Some day is open.

### Where the proofs stop
- They begin at `Rules` and `Customer` values, and end at `Decision` and `Notice` values.
- They take each record as complete. An earlier rise counts toward the twelve months only if it's in
  `last_rise_on`, even where a past notice shows it. Without that, the price can rise again in weeks,
  and "Records to check" says when you'd be warned.
- They cover calls that return. `Planner.decide` is proved to end, but the bundle search has no limit
  on its time or memory. Working out a price path and laying out the tables are proved not to panic.
  Elsewhere, indexes and arithmetic are checked at run time, where the compiler can't prove them.
- The claims and the code share std's calendar, and the table of each period's months and bills in
  billing.stet. The slow model below has its own table, and the audit has its own calendar too.

## What's only tested
`stet test --scripts` runs the tests. These things are tested, and aren't proved:
- The command takes its options, reads and writes JSON, fills in its tables and exits as described.
- `Planner.new` accepts good rules, and refuses prices too large to add up. An error names the right
  mistake.
- A decision lists each feature and each notice to correct once, and its add-ons in the catalog's
  order. Notices on one date keep the customers' order.
- The order of `uses` changes no price or date. The proof of that stops at the bundle.
- A run is quick. test/speed.py times separate products in several orders, and 100,000 customers who
  need the same features. Memory is only measured by hand.

Two more checks are written apart from both the code and its claims. model.tests compares whole
decisions with a slow model, on generated customers, catalogs, guarantees, notices and closed days.
reruns.tests carries out each plan, and runs it again on the days around its first notices and steps.
forgotten_rises.tests does so with each of its first rises left out of the record.

test/large.py audits the built program's JSON and tables for 100,000 customers with guarantees and
events, including that each list price is the lowest, and then a second run five months later.
test/large_closed.sh does the same with weekends, holidays and a closure of twenty years.

test/library.sh adds the library to a new project, and runs the sample above there.
