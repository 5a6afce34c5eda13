# Notes

## Open questions about the spec
Each has the answer that the program gives today.

- **Does a guarantee protect a feature that its holder never had?** Yes, since the guarantee may be the
  only record of it. So one promotion that protects fax and pager, across several plans, can keep a
  fax-only customer on their old plan for the pager, or bill a pager-only one for fax. The alternative
  is to protect only what's in the customer's old plan or their `uses`.
- **Should the bundle search ever give up?** It doesn't, so one very hard customer holds up the whole
  run (README.md has the sizes). The alternative is a limit, past which they're listed as undecided.
- **Should a customer be offered another billing period?** No, so if the new catalog has no quarterly
  prices, every quarterly customer stays. The alternative needs a rule for the cap across periods.
- **Is an event of a kind that no guarantee names a mistake?** No, it has no effect. So
  "late-payment" for "late_payment" silently leaves a lock in place. The alternative is to list the
  kinds in the rules, and refuse any other.
- **How far ahead should a path go?** To the list price, or the year 9999. A cap of a cent a bill can
  make some 8,000 steps for each customer. The alternative is a horizon.
- **Does a price lock stop the move too?** No. The customer moves at the locked price, and rises wait
  for the lock to end. A customer with a lock for life moves too, and is reported as held below the
  list price. So is one whose cap allows less than a cent, as a percentage of a free plan does.
- **What about a feature that's used, isn't protected and has no equivalent?** The customer moves, and
  the feature is reported as lost. If the features that do have equivalents can't all be bought
  together, the customer stays: the program doesn't pick one to give up.
- **Is the cap for each renewal or for each year?** For each year. Rises are at least twelve months
  apart, so a monthly customer takes one step every twelfth renewal. A cap in money limits the rise in
  a whole year's bills, so 24.00 lets a monthly bill rise by 2.00.
- **Does an event on the day that a guarantee was given forfeit it?** No, since a date can't say which
  came first. Nor does an event that's dated after the planning day, since it may never happen.

## Rules that must always hold
1. My price never rises while I hold a valid price lock.
2. Nothing changes until my full notice has run, and then only at a renewal.
3. My price rises at most once in twelve months, and by no more than my cap, rounded down to a cent.
4. I never lose a protected feature. If it has no current equivalent, I stay on my old plan.
5. I get the cheapest plan and add-ons that keep what I use, and I'm never raised above their price.
6. I lose a guarantee only by an event that its own terms name, and that happened while I held it.

## Other rules
- The move is at the first renewal after full notice, even if the price stays or falls. A lower price
  applies at once. Each later rise has its own notice, which may run during a lock.
- A notice date is the last day to send it: 30 days' notice of January 31 is due on January 1.
- A renewal on the 29th to 31st falls on the last day of a shorter month, and then returns to its day.
- A lock of 24 months from January 31, 2026 allows a rise on January 31, 2028. One of 6 months from
  August 31 allows it on the last day of February.
- A guarantee's notice, cap and protected features go on after its lock has ended.
- Nothing renews before `billing_anchor`, so an anchor in the future delays the move until then.
- Where guarantees overlap, the strictest of each kind applies, and none can weaken the policy. One
  whose `since` is in the future is honored already. A forfeit ends all of that guarantee's promises.
- A protected feature is kept even if the customer doesn't use it.
- Of bundles with equal prices, the one with the fewest add-ons wins, and then the plan listed first.
- The calendar ends with the year 9999. A path that gets there is reported as held, and a customer with
  no renewal left stays.
- An unknown field, plan, feature or guarantee, or a repeated id, stops the command before it prints
  anything.
- Nothing is remembered between runs, so a later run gives full notice again from its own `--today`.
- In the tables, a row with a cell over 100 columns wide is printed whole, but isn't lined up.
