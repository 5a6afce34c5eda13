// Steps a price toward its target over successive renewals.
pub module

import json { Json }
import time { Date }
import ./billing { Billing, is_renewal }
import ./guarantees { Terms, is_unlocked }
import ./money { Money, is_within_cap, raise_toward }

// What a customer pays on each bill today, and when that last went up.
pub data Account { billing: Billing, price: Money, last_rise_on: Date? = none }

// A renewal at which something changes, and the last day to give notice of it.
pub data Step { notice_on: Date, on: Date, from: Money, to: Money }

// Why a price never reaches its target.
pub type Hold = price_lock | cap_below_a_cent | calendar_ends

// The first step is the move to the new plan, which may leave the price alone or lower it. Each
// later step is a rise.
pub data PricePath { steps: List<Step>, held_by: Hold? = none }
  where not steps.is_empty(), "needs a step"

pub PricePath is Json

pub spec fn is_a_year_after(earlier: Date, day: Date) -> Bool {
  earlier.plus_months(12) is some(anniversary) and day >= anniversary
}

// Short months and leap days never squeeze two rises closer together than a plain year.
pub proof fn a_year_is_at_least_365_days(earlier: Date, day: Date) {
  claim if is_a_year_after(earlier, day) { time.days_between(earlier, day) >= 365 }
}

pub spec fn has_full_notice(step: Step, notice_days: Int, today: Date) -> Bool {
  step.notice_on >= today and time.days_between(step.notice_on, step.on) >= notice_days
}

pub spec fn is_free_to_rise(account: Account, terms: Terms, day: Date) -> Bool {
  is_unlocked(terms, day) and if account.last_rise_on is some(last) { is_a_year_after(last, day) }
}

pub spec fn is_allowed_rise(step: Step, account: Account, terms: Terms) -> Bool {
  rise = step.to.units - step.from.units
  is_free_to_rise(account, terms, step.on) and every cap in terms.caps {
    is_within_cap(cap, step.from.units, rise, account.billing.period.bills_per_year)
  }
}

pub spec fn is_fair_step(step: Step, account: Account, terms: Terms, today: Date) -> Bool {
  is_renewal(account.billing, step.on)
    and has_full_notice(step, terms.notice_days, today)
    and if step.to > step.from { is_allowed_rise(step, account, terms) }
}

// Each step starts from the price that the one before left, so no change hides between them.
pub spec fn is_unbroken(steps: [Step], price: Money) -> Bool {
  every at, step in steps {
    step.from == if at == 0 { price } else { steps[at - 1].to }
  }
}

pub spec fn rises_once_a_year(steps: [Step]) -> Bool {
  every at, later in steps {
    every before in 0..at {
      if steps[before].to > steps[before].from { is_a_year_after(steps[before].on, later.on) }
    }
  }
}

pub spec fn can_move_on(billing: Billing, terms: Terms, today: Date, day: Date) -> Bool {
  is_renewal(billing, day) and time.days_between(today, day) >= terms.notice_days
}

spec fn can_rise_on(account: Account, terms: Terms, day: Date) -> Bool {
  is_renewal(account.billing, day) and is_free_to_rise(account, terms, day)
}

spec fn breaks_a_cap(account: Account, terms: Terms, rise_cents: Int) -> Bool {
  any cap in terms.caps {
    not is_within_cap(cap, account.price.units, rise_cents, account.billing.period.bills_per_year)
  }
}

spec fn after_step(account: Account, step: Step) -> Account {
  last_rise_on: Date? = if step.to > step.from { step.on } else { account.last_rise_on }
  Account { ..account, price: step.to, last_rise_on }
}

// Says that the step ends as near to the target as the terms allow on its day, and that its notice
// date is the last one that gives full notice.
spec fn is_full_step(step: Step, account: Account, target: Money, terms: Terms) -> Bool {
  rise = step.to.units - account.price.units
  is_at_limit =
    not is_free_to_rise(account, terms, step.on) or breaks_a_cap(account, terms, rise + 1)
  (step.to == target or (rise >= 0 and step.to < target and is_at_limit))
    and time.days_between(step.notice_on, step.on) == terms.notice_days
}

spec fn is_first_step(
  step: Step,
  account: Account,
  target: Money,
  terms: Terms,
  today: Date,
) -> Bool {
  is_full_step(step, account, target, terms) and every day: Date {
    if can_move_on(account.billing, terms, today, day) { step.on <= day }
  }
}

spec fn is_next_step(step: Step, account: Account, target: Money, terms: Terms) -> Bool {
  step.to > step.from and is_full_step(step, account, target, terms) and every day: Date {
    if can_rise_on(account, terms, day) { step.on <= day }
  }
}

// Says that the steps are in order, and that each comes as early and goes as far as it may.
pub spec fn is_prompt(
  steps: [Step],
  account: Account,
  target: Money,
  terms: Terms,
  today: Date,
) -> Bool {
  (if steps.first() is some(first) { is_first_step(first, account, target, terms, today) })
    and every at in 1..steps.size {
      steps[at - 1].on < steps[at].on
        and is_next_step(steps[at], after_step(account, steps[at - 1]), target, terms)
    }
}

// Says that the path ends at the target, or else that it can never rise again, for the reason that
// it gives.
pub spec fn has_true_ending(
  path: PricePath,
  account: Account,
  target: Money,
  terms: Terms,
) -> Bool {
  last = path.steps.last() else return false
  hold = path.held_by else return last.to == target
  held = after_step(account, last)
  last.to < target and match hold {
    :price_lock => terms.unlocked_on is none
    :cap_below_a_cent => breaks_a_cap(held, terms, 1)
    :calendar_ends => every day: Date { not can_rise_on(held, terms, day) }
  }
}

// Moves at the first renewal after full notice, and then takes each rise as early and as far as
// the terms allow. Returns none if the calendar ends before that first renewal.
pub fn plan_path(account: Account, target: Money, terms: Terms, today: Date) -> PricePath? {
  claim terminates
  claim never panics

  claim if result is some(path) {
    (every step in path.steps {
      is_fair_step(step, account, terms, today) and step.to <= target
    })
      and is_unbroken(path.steps, account.price)
      and rises_once_a_year(path.steps)
  }

  claim if result is some(path) {
    is_prompt(path.steps, account, target, terms, today)
      and has_true_ending(path, account, target, terms)
  }

  claim if result is none {
    every day: Date { not can_move_on(account.billing, terms, today, day) }
  }

  billing = account.billing
  var on = try billing.next_renewal(try today.plus_days(terms.notice_days))
  var may_rise_from = first_day_to_rise(account, terms)
  var price = account.price, steps = List<Step>()
  spec var now = account
  loop {
    decreases (9999 - on.year, 12 - on.month, 31 - on.day)
    invariant is_renewal(billing, on) and time.days_between(today, on) >= terms.notice_days
    invariant price == if steps.last() is some(last) { last.to } else { account.price }
    invariant every step in steps {
      is_fair_step(step, account, terms, today) and step.to <= target
    }

    invariant is_unbroken(steps, account.price)
    invariant rises_once_a_year(steps)
    invariant if may_rise_from is some(first) { is_free_to_rise(account, terms, first) }
    invariant every step in steps {
      if step.to > step.from { is_a_year_after(step.on, on) }
    }

    invariant steps.is_empty() or may_rise_from is some(first) and on >= first
    invariant now == if steps.last() is some(last) { after_step(account, last) } else { account }
    invariant every day: Date {
      is_free_to_rise(now, terms, day) == (may_rise_from is some(first) and day >= first)
    }

    invariant is_prompt(steps, account, target, terms, today)
    invariant if steps.last() is some(last) {
      last.on < on and price < target and not breaks_a_cap(now, terms, 1) and every day: Date {
        if can_rise_on(now, terms, day) { on <= day }
      }
    } else {
      every day: Date {
        if can_move_on(billing, terms, today, day) { on <= day }
      }
    }

    may_rise = may_rise_from is some(first) and on >= first
    next = next_price(price, target, terms, billing)
    to = if next > price and not may_rise { price } else { next }
    notice_on = on.plus_days(-terms.notice_days) else panic("no notice is due before today")
    step = Step { notice_on, on, from: price, to }
    prove is_full_step(step, now, target, terms)
    prove if steps.is_empty() {
      is_first_step(step, account, target, terms, today)
    } else {
      is_next_step(step, now, target, terms)
    }

    steps.push(step)
    spec now = after_step(now, step)
    if to > price { may_rise_from = on.plus_months(12) }
    price = to
    prove now == after_step(account, step)
    prove every day: Date {
      is_free_to_rise(now, terms, day) == (may_rise_from is some(first) and day >= first)
    }

    if price == target { return PricePath { steps } }
    if terms.unlocked_on is none { return PricePath { steps, held_by: :price_lock } }
    if next_price(price, target, terms, billing) == price {
      return PricePath { steps, held_by: :cap_below_a_cent }
    }

    on = renewal_from(billing, may_rise_from)
      else return PricePath { steps, held_by: :calendar_ends }
  }
}

// A price falls to its target at once, but rises only as far as the caps allow.
fn next_price(price: Money, target: Money, terms: Terms, billing: Billing) -> Money {
  if target <= price { return target }
  raise_toward(price, target, terms.caps, billing.period.bills_per_year)
}

// Returns the first day that's past every lock and a year past the last rise, if there is one.
fn first_day_to_rise(account: Account, terms: Terms) -> Date? {
  claim every day: Date {
    is_free_to_rise(account, terms, day) == (result is some(first) and day >= first)
  }

  unlocked_on = try terms.unlocked_on
  last_rise_on = account.last_rise_on else return unlocked_on
  anniversary = try last_rise_on.plus_months(12)
  if anniversary > unlocked_on { anniversary } else { unlocked_on }
}

fn renewal_from(billing: Billing, earliest: Date?) -> Date? { billing.next_renewal(try earliest) }
