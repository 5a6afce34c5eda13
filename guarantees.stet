// The promises that customers hold, and the terms that they add up to on the planning day.
pub module

import json { Json }
import time { Date }
import ./money { Cap }

pub type Days = Int where it >= 0
pub type Months = Int where it >= 1

// What the company promises to everyone. A guarantee can only improve on it.
pub data Policy { notice_days: Days, cap: Cap }

pub type Lock =
  | for_life
  | through(Date)   // up to and including this day
  | months(Months)  // from the day that the customer was given it

// What one promotion promised, and the kinds of event that forfeit all of it.
pub data Guarantee {
  price_lock: Lock? = none,
  notice_days: Days = 0,
  cap: Cap? = none,
  protects: List<Text> = [],
  forfeited_by: List<Text> = [],
}

// A customer has held the guarantee with this id since this day.
pub data Grant { guarantee: Text, since: Date }

// Something that happened on an account, such as a late payment.
pub data Event { kind: Text, on: Date }

pub Policy is Json
pub Guarantee is Json
pub Grant is Json
pub Event is Json

// The strictest of each kind of promise that one customer holds.
pub data Terms {
  // The first day that no lock covers, or none if that day never comes.
  unlocked_on: Date?,
  notice_days: Days,
  caps: List<Cap>,
  protected: List<Text> = [],
}

pub spec fn covers_day(lock: Lock, since: Date, day: Date) -> Bool {
  match lock {
    :for_life => true
    :through(last) => day <= last
    :months(count) => if since.plus_months(count) is some(end) { day < end }
  }
}

pub spec fn is_unlocked(terms: Terms, day: Date) -> Bool {
  terms.unlocked_on is some(first) and day >= first
}

pub spec fn honors(terms: Terms, guarantee: Guarantee, since: Date) -> Bool {
  terms.notice_days >= guarantee.notice_days
    and (if guarantee.cap is some(cap) { terms.caps.has(cap) })
    and (every feature in guarantee.protects { terms.protected.has(feature) })
    and (if guarantee.price_lock is some(lock) {
      if terms.unlocked_on is some(first) { not covers_day(lock, since, first) }
    })
}

// Rule 6: an event that the guarantee names happened while the customer held it.
pub spec fn was_forfeited(guarantee: Guarantee, since: Date, events: [Event], today: Date) -> Bool {
  any event in events {
    guarantee.forfeited_by.has(event.kind) and event.on > since and event.on <= today
  }
}

// All that decides what one customer has been promised on the planning day.
pub spec data Standing {
  policy: Policy,
  guarantees: Map<Text, Guarantee>,
  grants: [Grant],
  events: [Event],
  today: Date,
}

// Says that something holds of each guarantee that the customer hasn't forfeited by today.
pub spec fn for_valid_guarantees(standing: Standing, holds: fn(Guarantee, Date) -> Bool) -> Bool {
  every grant in standing.grants {
    standing.guarantees.get(grant.guarantee) is some(guarantee)
      and (was_forfeited(guarantee, grant.since, standing.events, standing.today)
        or holds(guarantee, grant.since))
  }
}

spec fn any_valid_guarantee(standing: Standing, holds: fn(Guarantee, Date) -> Bool) -> Bool {
  any grant in standing.grants {
    standing.guarantees.get(grant.guarantee) is some(guarantee)
      and not was_forfeited(guarantee, grant.since, standing.events, standing.today)
      and holds(guarantee, grant.since)
  }
}

// Says that the terms honor the policy and each valid guarantee, and that every part of them comes
// from one of those. So a forfeited guarantee counts for nothing.
pub spec fn are_promised(terms: Terms, standing: Standing) -> Bool {
  terms.notice_days >= standing.policy.notice_days
    and terms.caps.has(standing.policy.cap)
    and for_valid_guarantees(standing, (guarantee, since) => honors(terms, guarantee, since))
    and is_promised_lock(standing, terms.unlocked_on)
    and is_promised_notice(standing, terms.notice_days)
    and (every cap in terms.caps { is_promised_cap(standing, cap) })
    and every feature in terms.protected { is_protected(standing, feature) }
}

spec fn is_promised_lock(standing: Standing, unlocked_on: Date?) -> Bool {
  every day: Date {
    day < standing.today
      or (unlocked_on is some(first) and day >= first)
      or is_locked(standing, day)
  }
}

spec fn is_locked(standing: Standing, day: Date) -> Bool {
  any_valid_guarantee(standing, (guarantee, since) => {
    guarantee.price_lock is some(lock) and covers_day(lock, since, day)
  })
}

spec fn is_promised_notice(standing: Standing, days: Int) -> Bool {
  days == standing.policy.notice_days
    or any_valid_guarantee(standing, (guarantee, _) => days == guarantee.notice_days)
}

spec fn is_promised_cap(standing: Standing, cap: Cap) -> Bool {
  cap == standing.policy.cap
    or any_valid_guarantee(standing, (guarantee, _) => guarantee.cap == cap)
}

spec fn is_protected(standing: Standing, feature: Text) -> Bool {
  any_valid_guarantee(standing, (guarantee, _) => guarantee.protects.has(feature))
}

pub fn Guarantee.is_forfeited(self, since: Date, events: [Event], today: Date) -> Bool {
  claim result == was_forfeited(self, since, events, today)

  events.any(event => since < event.on <= today and @forfeited_by.has(event.kind))
}

// Combines the policy with each of a customer's guarantees that hasn't been forfeited. It lists
// all that they protect, and `Planner.decide` then leaves out what the customer never had.
pub fn terms_for(
  policy: Policy,
  guarantees: Map<Text, Guarantee>,
  grants: [Grant],
  events: [Event],
  today: Date,
) -> Terms {
  proved require every grant in grants { guarantees.has(grant.guarantee) }
  claim are_promised(result, Standing { policy, guarantees, grants, events, today })

  var terms = Terms { unlocked_on: today, notice_days: policy.notice_days, caps: [policy.cap] }
  spec standing = Standing { policy, guarantees, grants, events, today }
  for at, grant in grants {
    invariant terms.notice_days >= policy.notice_days and terms.caps.has(policy.cap)

    // Each valid guarantee so far is honored.
    invariant every seen in grants[..at] {
      guarantees.get(seen.guarantee) is some(guarantee)
        and (was_forfeited(guarantee, seen.since, events, today)
          or honors(terms, guarantee, seen.since))
    }

    // Nothing gets into the terms except from the policy or a valid guarantee.
    invariant is_promised_lock(standing, terms.unlocked_on)
      and is_promised_notice(standing, terms.notice_days)
      and (every cap in terms.caps { is_promised_cap(standing, cap) })
      and every feature in terms.protected { is_protected(standing, feature) }

    guarantee = guarantees[grant.guarantee]
    if not guarantee.is_forfeited(grant.since, events, today) { terms.add(guarantee, grant.since) }
  }

  terms
}

fn Terms.add(edit self, guarantee: Guarantee, since: Date) {
  claim honors(self, guarantee, since)
  claim every other: Guarantee {
    every day: Date {
      if honors(old self, other, day) { honors(self, other, day) }
    }
  }

  if guarantee.price_lock is some(lock) { @unlocked_on = later(@unlocked_on, lock.end(since)) }
  @notice_days = max(@notice_days, guarantee.notice_days)
  if guarantee.cap is some(cap) { @caps.push(cap) }
  for feature in guarantee.protects { @protected.push_unique(feature) }
}

// Returns the first day after the lock, or none if it lasts as long as the calendar.
fn Lock.end(self, since: Date) -> Date? {
  claim every day: Date {
    covers_day(self, since, day) == (if result is some(end) { day < end })
  }

  match self {
    :for_life => none
    :through(last) => last.plus_days(1)
    :months(count) => since.plus_months(count)
  }
}

// Returns the later of two days, where none is a day that never comes.
pub fn later(a: Date?, b: Date?) -> Date? {
  (first, second) = (try a, try b)
  if first < second { second } else { first }
}
