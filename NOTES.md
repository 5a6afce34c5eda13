# Notes

## Rules that must always hold
1. My price never rises while I hold a valid price lock.
2. Nothing changes until my full notice has run, counted from when it was sent, and then only at a
   renewal.
3. My price rises at most once in twelve months, and by no more than my cap, rounded down to a cent.
4. I never lose a protected feature that is in my old plan, my `uses` or the `extras`, or that no old
   plan has. If it has no current equivalent, I stay where I am.
5. I get the cheapest plan and add-ons that keep what I use, and I'm never raised above their price.
6. I lose a guarantee only by an event that its own terms name, and that happened while I held it.
7. Where the kinds of event are listed, I'm never planned from an event or a guarantee with a kind
   that isn't.
8. I'm never charged for, or kept back by, a feature that only other old plans had, unless my `uses`
   or the `extras` list it.
9. Up to the last date that I've been told of, nothing changes but what I was told: on that date, to
   that bundle, and at no more than that price. No notice lets a change break rules 1 to 3.
10. If each notice goes out on its date, my record is kept up to date, and nothing else changes, a
    later run gives exactly the steps that remained. An event that forfeits a guarantee between the
    two runs is a change, even if it was on record already.
11. No notice is ever due on a day when we're closed, and none that's still to be sent is due before
    today.
12. The order in which my features are listed never changes my bundle, my prices or my dates.
13. My answer is the same whoever else is in the run.

## Other rules

### Bundles
- A customer keeps their billing period. If the new catalog has no quarterly prices, every quarterly
  customer stays.
- If a customer's features that have equivalents can't all be bought together, the customer stays, and
  the program doesn't pick one to give up. That includes a feature that's sold only by another period.
- The rules and the records may name an add-on that no plan is sold with, and its features. The plan
  and add-ons in `moved_to` or a notice needn't be sold together. Their order doesn't matter, and an
  add-on that's named twice counts once.

### Guarantees
- Where guarantees overlap, the strictest promise of each kind applies. A guarantee whose `since` is in
  the future is honored already, and its notice, cap and protected features go on after its lock ends.
- A lock holds the price, and not the move. The customer moves at the locked price, and rises wait for
  the lock to end.
- A lock of 24 months from January 31, 2026 allows a rise on January 31, 2028. One of 6 months from
  August 31 allows it on the last day of February.
- `event_kinds` applies to a guarantee that nobody holds too, and to an event of any date, even for a
  customer with no guarantee. The error names the guarantee or the customer, and the kind. An empty
  list allows no kind, and null allows any. A kind may be listed twice, or be named by no guarantee.

### Prices and dates
- A renewal on the 29th to 31st falls on the last day of a shorter month, and then returns to its day.
  Nothing renews before `billing_anchor`, so an anchor in the future delays the move until then.
- A step waits for a renewal with full notice even for a year, and even if the price stays or falls.
  Each rise has its own notice, which may run during a lock.
- A price falls in one step, even under a lock, whether to the list price or to the price in a notice.
  A fall doesn't start the twelve months, so a rise can follow at the next renewal that has full notice.
- A cap is for each year, so a monthly customer takes one step every twelfth renewal. A cap in money
  limits the rise in a whole year's bills, so 24.00 lets a monthly bill rise by 2.00.
- A path goes on to the list price, even at a cent a step. It's reported as held if it's stopped by a
  lock for life, by a cap that allows less than a cent (as a percentage of a free plan does), or by the
  end of the calendar, which runs from the year 0 to 9999. A customer who has moved and has no renewal
  left can be held above the list price.

### Records and tables
- An unknown field or name, or a repeated id, is a mistake. Any mistake stops the command before it
  prints a report.
- A past notice doesn't stand in for `moved_to`, `price` or `last_rise_on`. It can raise the warning in
  README.md whatever bundle it names, and whether or not the customer has moved.
- A customer who has moved is still shown as from their old plan, and with the features that they lost.
- A path with more than six prices shows its first four and its last. A row with a cell over 100
  columns wide is printed whole, but isn't lined up.
