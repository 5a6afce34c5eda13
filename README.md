# Grandfathered price migration

A library that moves customers from retired plans to current ones, with a small command that drives
it. For each customer it picks the cheapest plan and add-ons that keep their features, and steps the
price toward that over their renewals, honoring locks, notice periods and yearly caps. It gives the
notice dates, the price paths and the customers who can't be moved. NOTES.md has the rules, and the
choices that the spec left open.

## The command

    stet build
    tmp/main example/rules.json example/customers.json --today 2027-01-06

That prints [example/report.txt](example/report.txt), which begins:

    Moves: 4
    customer  from          to            billed   price path                    notes
    ann       classic       basic + efax  monthly  9.99 > 11.48 > 13.20 > 14.00
    bob       classic       basic + efax  monthly  7.50                          held below 14.00 by a price lock

`--today` is the first day on which a notice can go out. Add `--json` for a line of JSON for each
customer. It exits with 1 if a file is unreadable or has a mistake, and with 2 for a wrong option.

### Input
Start from the files in example/. A field marked `?` may be left out. A price is for one bill, with at
most two decimal places, and a period is `monthly`, `quarterly` or `yearly`.

| In the rules | Fields |
|-|-|
| `policy` | `notice_days` and `cap`, which everyone gets. A cap has a `percent`, an `amount` per year, or both |
| `old_catalog` | `plans` by id, each with `period`, `price` and `features`; `extras?`, the features outside any plan |
| `new_catalog` | `plans` and `add_ons?`, each with `id`, `prices` by period and `features`. An add-on's `plans?` limits what it's sold with. `equivalents?` lists, for an old feature, the current ones that can each replace it |
| `guarantees?` | By id, each with `price_lock?`, `notice_days?`, `cap?`, `protects?` (features) and `forfeited_by?` (kinds of event). A lock is `"for_life"`, `{"through": DATE}` or `{"months": N}` |

| In a customer | Meaning |
|-|-|
| `id`, `plan` | Who they are, and their old plan |
| `billing_anchor` | A renewal date, from which the later ones are counted. For billing on the 31st, give a 31st |
| `price?`, `uses?` | What they pay and the features that they use, if not the old plan's price and all its features |
| `last_rise_on?` | When their price last rose |
| `guarantees?`, `events?` | Lists of `{"guarantee": ID, "since": DATE}` and of `{"kind": KIND, "on": DATE}` |

## The library
Everything in src/ but main.stet is the library, and it does no input or output. Build `Rules` and
`Customer` values, or decode them from JSON, and ask a `Planner`. From a file beside src/:

```stet
import time { Date }
import ./src/migration { Customer, Planner }
import ./src/rules { Rules }

pub fn print_plan(rules: Rules, customer: Customer, today: Date) {
  planner = Planner.new(rules, today)  // Fails if the rules don't fit together.
  match planner.decide(customer).outcome {
    :moves(move) => for step in move.path.steps {
      Console.print("tell them by {step.notice_on}: the bill is {step.to} from {step.on}")
    }
    :stays(obstacle) => Console.print("can't be moved: {obstacle}")
  }
}
```

`Planner.decide_all` takes a list of customers, and `report.notices` sorts all their notices by date.

100,000 customers take about a second, with 8 plans and 45 add-ons. The search for the cheapest bundle
is exact, so its time and memory can grow exponentially where many multi-feature add-ons overlap. With
a customer who uses 100 features, 50 such packs took 0.04 s, but 100 hadn't finished after 20 s and 3 GB.

## What's proved
For every move that `Planner.decide` returns, under the policy and each guarantee that isn't forfeited:
- No price rises on a day that a lock covers.
- Each step is on one of the customer's renewals, with full notice that starts no earlier than today.
- Each rise is within every cap, exactly, and at least twelve months after the one before. The path
  starts from the customer's price, and no step sets a price above the list price.
- The plan and add-ons keep every protected feature, and every used one that has an equivalent. The
  other used ones are reported as lost. A customer whose protected feature has no equivalent stays.
- A guarantee counts as forfeited just when an event that it names came after its grant, and by today.

Also, for a given list of features, the bundle search returns a real bundle at its true price, no
cheaper one exists, and it finds one whenever there is one.

## What's only tested
- That a customer is moved, and their price raised, as soon and as far as the rules allow. Also that the
  search is asked for no more features than they need, and that its price becomes the list price. Slow
  models check these on generated cases.
- Looking up a feature's equivalents, a product's price for a plan and period, and a customer's
  defaults. The proofs rely on these few lines.
- Ties, the reasons given for a hold, the checks on input, `decide_all`, the JSON and the tables.
  test/large.py audits the built program's output for 100,000 customers.

Indexes and overflow are checked at run time, where the compiler can't rule them out.
