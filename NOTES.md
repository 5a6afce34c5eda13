# Notes

## Open questions about the spec
- Should a notice for today be able to raise the warning of an unrecorded rise? The ticket says "a past
  notice", and one for today is still pending, so it doesn't. If fay's new price is recorded on
  2027-02-15 with no `last_rise_on`, that day's run raises her again in April with no warning, and
  only the runs from the next day on warn.

## Rules that must always hold
1. My price never rises while I hold a valid price lock.
2. Nothing changes until my full notice has run, and then only at a renewal.
3. My price rises at most once in twelve months, and by no more than my cap, rounded down to a cent.
4. I never lose a protected feature that is in my old plan, my `uses` or the `extras`, or that no old
   plan has. If it has no current equivalent, I stay where I am.
5. I get the cheapest plan and add-ons that keep what I use, and I'm never raised above their price.
6. I lose a guarantee only by an event that its own terms name, and that happened while I held it.
7. Where the kinds of event are listed, I'm never planned from an event or a guarantee with a kind
   that isn't.
8. I'm never charged for, or kept back by, a feature that only other old plans had, unless my `uses`
   or the `extras` list it.
9. Up to the last date that I've been told of, nothing changes but what I was told: on that date, to
   that bundle, and at no more than that price.
10. No notice lets a change break my lock, my cap, my twelve months or my full notice, counted from
    when it was sent.
11. If each notice goes out on its date, my record is kept up to date, and nothing else changes, a
    later run gives exactly the steps that remained.
12. No notice is ever due on a day when we're closed, and none that's still to be sent is due before
    today.
13. The order in which my features are listed never changes my bundle, my prices or my dates.
14. My answer is the same whoever else is in the run.

## Other rules
- The bundle search is exact and never gives up, so one very hard customer holds up the whole run.
- A customer keeps their billing period. If the new catalog has no quarterly prices, every quarterly
  customer stays.
- A path has no horizon. It goes on to the list price or the year 9999, even at a cent a step.
- A lock holds the price, and not the move. The customer moves at the locked price, and rises wait for
  the lock to end. One with a lock for life is reported as held below the list price. So is one whose
  cap allows less than a cent, as a percentage of a free plan does.
- A feature that's used, isn't protected and has no equivalent is dropped, and reported as lost. If the
  features that do have equivalents can't all be bought together, the customer stays: the program
  doesn't pick one to give up.
- An add-on that no plan is sold with, by any period, is nobody's equivalent, though the rules and the
  records may still name it and its features. One that's sold only by another period than the
  customer's is still an equivalent, so if nothing else keeps the feature, the customer stays.
- The cap is for each year, so a monthly customer takes one step every twelfth renewal. A cap in money
  limits the rise in a whole year's bills, so 24.00 lets a monthly bill rise by 2.00.
- An event on the day of the grant, or after the planning day, forfeits nothing.
- Where the rules have `event_kinds`, any other kind is refused: in a guarantee that nobody holds too,
  and in an event of any date, even for a customer with no guarantee. The error names the guarantee or
  the customer, and the kind. Where it's left out or null, any kind is accepted.
- Kinds must match exactly. An empty `event_kinds` allows none, a kind that's listed twice is harmless,
  and one that no guarantee names has no effect.
- A move that no notice has announced is at the first renewal after full notice and the last pending
  date, even if the price stays or falls. A lower price applies at once. Each later rise has its own
  notice, which may run during a lock.
- A notice date is the last open day to send it: 30 days' notice of January 31 is due on January 1,
  or if that's closed, on the last open day before it, however far back.
- A step waits for the first renewal whose notice can still go out on an open day, even for a year, and
  even if the price would fall. With weekends closed, a run on Saturday 2027-01-16 passes over a renewal
  on 2027-02-15, whose notice was due on Friday the 15th.
- A step may take effect on a closed day. A notice that went out counts from `sent_on`, even if that
  day was closed, or is after the step's notice date.
- A `closed` that leaves no day open is refused, whether by its weekdays alone or with its dates.
- The calendar begins with the year 0. If an announced step has no open day early enough for its
  notice date, it shows the calendar's first open day.
- A renewal on the 29th to 31st falls on the last day of a shorter month, and then returns to its day.
- A lock of 24 months from January 31, 2026 allows a rise on January 31, 2028. One of 6 months from
  August 31 allows it on the last day of February.
- A guarantee's notice, cap and protected features go on after its lock has ended.
- Nothing renews before `billing_anchor`, so an anchor in the future delays the move until then.
- Where guarantees overlap, the strictest of each kind applies, and none can weaken the policy. One
  whose `since` is in the future is honored already. A forfeit ends all of that guarantee's promises.
- Of bundles with equal prices, the one with the fewest add-ons wins, then the plan listed first, and
  then the one with the first add-on in the catalog that the other lacks.
- The calendar ends with the year 9999. A path that gets there is reported as held. A customer with no
  renewal left to move on stays, and one who has moved is held, below or above the list price.
- An unknown field, plan, feature, guarantee or kind of event, or a repeated id, stops the command
  before it prints anything.
- A run knows only what the customer's record says. A notice that's past doesn't stand in for
  `moved_to`, `price` or `last_rise_on`. It can only raise the warning that README.md describes, and
  does so whatever bundle it names, and whether or not the customer has moved.
- A pending notice that's late, or names another bundle, still keeps any new step from coming on or
  before its date, until it's deleted.
- A notice for less than the customer pays lowers their price, even under a lock. A fall doesn't start
  the twelve months, so the next rise can come at the next renewal that has full notice.
- A notice that comes true needs no correcting, even if it was late, names a bundle that wasn't chosen,
  or went to a customer who can't be moved.
- An add-on that's named twice in `moved_to` or a notice counts once. Their plan and add-ons have to be
  in the new catalog, but needn't be sold together.
- For rule 11, an event on record that forfeits a guarantee between two runs is a change.
- A customer who has moved is still shown as from their old plan, and with the features that they lost.
- In the tables, a row with a cell over 100 columns wide is printed whole, but isn't lined up.
