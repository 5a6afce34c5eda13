// Steps a price toward its target over successive renewals.
pub module

import json { Json }
import time { Date }
import ./billing { Billing, is_renewal }
import ./guarantees { Terms, is_unlocked, later }
import ./money { Money, is_within_cap, raise_toward }

// What a customer pays on each bill today, and when that last went up.
pub data Account { billing: Billing, price: Money, last_rise_on: Date? = none }

// A pending notice, and whether it names the chosen bundle.
pub data Told { sent_on: Date, on: Date, to: Money, names_bundle: Bool }

// How far a customer's migration to the chosen bundle has got. The notices may be in any order, but
// each is for a different renewal, today or later.
pub data Progress { has_moved: Bool = false, told: List<Told> = [] }

// A renewal at which something changes, and the last day to give notice of it.
pub data Step {
  notice_on: Date,
  on: Date,
  from: Money,
  to: Money,
  sent_on: Date? = none,  // if a notice has announced it already
}

// Why a price never reaches its target.
pub type Hold = price_lock | cap_below_a_cent | calendar_ends

// Unless the customer has moved already, the first step is the move to the new plan, which may
// leave the price alone. Every other step changes the price.
pub data PricePath {
  steps: List<Step>,
  held_by: Hold? = none,
  steady_price: Money? = none,  // what they pay, if there's no step to show it
}

pub PricePath is Json { skip steady_price }

pub spec fn is_a_year_after(earlier: Date, day: Date) -> Bool {
  earlier.plus_months(12) is some(anniversary) and day >= anniversary
}

// Short months and leap days never squeeze two rises closer together than a plain year.
pub proof fn a_year_is_at_least_365_days(earlier: Date, day: Date) {
  claim if is_a_year_after(earlier, day) { time.days_between(earlier, day) >= 365 }
}

pub spec fn has_full_notice(step: Step, notice_days: Int, today: Date) -> Bool {
  step.notice_on >= today and time.days_between(step.notice_on, step.on) >= notice_days
}

pub spec fn is_free_to_rise(account: Account, terms: Terms, day: Date) -> Bool {
  is_unlocked(terms, day) and if account.last_rise_on is some(last) { is_a_year_after(last, day) }
}

pub spec fn is_allowed_rise(step: Step, account: Account, terms: Terms) -> Bool {
  rise = step.to.units - step.from.units
  is_free_to_rise(account, terms, step.on) and every cap in terms.caps {
    is_within_cap(cap, step.from.units, rise, account.billing.period.bills_per_year)
  }
}

pub spec fn is_fair_step(step: Step, account: Account, terms: Terms, today: Date) -> Bool {
  is_renewal(account.billing, step.on)
    and has_full_notice(step, terms.notice_days, today)
    and if step.to > step.from { is_allowed_rise(step, account, terms) }
}

// Each step starts from the price that the one before left, so no change hides between them.
pub spec fn is_unbroken(steps: [Step], price: Money) -> Bool {
  every at, step in steps {
    step.from == if at == 0 { price } else { steps[at - 1].to }
  }
}

pub spec fn rises_once_a_year(steps: [Step]) -> Bool {
  every at, later in steps {
    every before in 0..at {
      if steps[before].to > steps[before].from { is_a_year_after(steps[before].on, later.on) }
    }
  }
}

pub spec fn can_move_on(billing: Billing, terms: Terms, today: Date, day: Date) -> Bool {
  is_renewal(billing, day) and time.days_between(today, day) >= terms.notice_days
}

spec fn can_rise_on(account: Account, terms: Terms, day: Date) -> Bool {
  is_renewal(account.billing, day) and is_free_to_rise(account, terms, day)
}

spec fn breaks_a_cap(account: Account, terms: Terms, rise_cents: Int) -> Bool {
  any cap in terms.caps {
    not is_within_cap(cap, account.price.units, rise_cents, account.billing.period.bills_per_year)
  }
}

spec fn after_step(account: Account, step: Step) -> Account {
  last_rise_on: Date? = if step.to > step.from { step.on } else { account.last_rise_on }
  Account { ..account, price: step.to, last_rise_on }
}

// Says that the step ends as near to the target as the terms allow on its day, and that its notice
// date is the last one that gives full notice.
spec fn is_full_step(step: Step, account: Account, target: Money, terms: Terms) -> Bool {
  rise = step.to.units - account.price.units
  is_at_limit =
    not is_free_to_rise(account, terms, step.on) or breaks_a_cap(account, terms, rise + 1)
  (step.to == target or (rise >= 0 and step.to < target and is_at_limit))
    and time.days_between(step.notice_on, step.on) == terms.notice_days
}

spec fn is_first_step(
  step: Step,
  account: Account,
  target: Money,
  terms: Terms,
  today: Date,
) -> Bool {
  is_full_step(step, account, target, terms) and every day: Date {
    if can_move_on(account.billing, terms, today, day) { step.on <= day }
  }
}

spec fn is_next_step(step: Step, account: Account, target: Money, terms: Terms) -> Bool {
  step.to > step.from and is_full_step(step, account, target, terms) and every day: Date {
    if can_rise_on(account, terms, day) { step.on <= day }
  }
}

// Says that the steps are in order, and that each comes as early and goes as far as it may.
pub spec fn is_prompt(
  steps: [Step],
  account: Account,
  target: Money,
  terms: Terms,
  today: Date,
) -> Bool {
  (if steps.first() is some(first) { is_first_step(first, account, target, terms, today) })
    and every at in 1..steps.size {
      steps[at - 1].on < steps[at].on
        and is_next_step(steps[at], after_step(account, steps[at - 1]), target, terms)
    }
}

// Says that the path ends at the target, or else that it can never rise again, for the reason that
// it gives.
pub spec fn has_true_ending(
  path: PricePath,
  account: Account,
  target: Money,
  terms: Terms,
) -> Bool {
  last = path.steps.last() else return false
  hold = path.held_by else return last.to == target
  held = after_step(account, last)
  last.to < target and match hold {
    :price_lock => terms.unlocked_on is none
    :cap_below_a_cent => breaks_a_cap(held, terms, 1)
    :calendar_ends => every day: Date { not can_rise_on(held, terms, day) }
  }
}

// Takes the steps that notices have announced. After the last notice's date, it moves the customer
// if they haven't moved, and takes each change as early and as far as the terms allow. Returns none
// if the calendar ends before the move.
pub fn plan_path(
  account: Account,
  target: Money,
  terms: Terms,
  today: Date,
  progress: Progress = Progress {},
) -> PricePath? {
  claim terminates
  claim never panics

  claim if result is some(path) {
    (every step in path.steps {
      is_fair_step(step, account, terms, today) and step.to <= target
    })
      and is_unbroken(path.steps, account.price)
      and rises_once_a_year(path.steps)
  }

  claim if result is some(path) {
    is_prompt(path.steps, account, target, terms, today)
      and has_true_ending(path, account, target, terms)
  }

  claim if result is none {
    every day: Date { not can_move_on(account.billing, terms, today, day) }
  }

  var now = account, steps = List<Step>()
  var earliest = today.plus_days(terms.notice_days)
  for told in progress.told.sorted_by(told => told.on.day_number()) {
    earliest = later(earliest, told.on.plus_days(1))
    if not told.names_bundle or time.days_between(told.sent_on, told.on) < terms.notice_days {
      continue
    }

    step = Step { ..step_on(told.on, now, min(told.to, target), terms), sent_on: told.sent_on }
    has_moved = progress.has_moved or not steps.is_empty()
    if has_moved and step.to == step.from { continue }
    steps.push(step)
    now.apply(step)
  }

  loop {
    has_moved = progress.has_moved or not steps.is_empty()
    if has_moved and now.price <= target {
      if now.price == target { return path_of(steps, now, none) }
      if terms.unlocked_on is none { return path_of(steps, now, :price_lock) }
      if next_price(now.price, target, terms, now.billing) == now.price {
        return path_of(steps, now, :cap_below_a_cent)
      }

      earliest = later(earliest, first_day_to_rise(now, terms))
    }

    on = renewal_from(now.billing, earliest)
      else return if has_moved { path_of(steps, now, :calendar_ends) } else { none }
    step = step_on(on, now, target, terms)
    steps.push(step)
    now.apply(step)
    earliest = on.plus_days(1)
  }
}

fn path_of(take steps: List<Step>, now: Account, held_by: Hold?) -> PricePath {
  steady_price: Money? = if steps.is_empty() { now.price } else { none }
  PricePath { steps, held_by, steady_price }
}

// Returns the step that ends as near to the target as the terms allow on this day.
fn step_on(on: Date, account: Account, target: Money, terms: Terms) -> Step {
  may_rise = first_day_to_rise(account, terms) is some(first) and on >= first
  next = next_price(account.price, target, terms, account.billing)
  to = if next > account.price and not may_rise { account.price } else { next }
  notice_on = on.plus_days(-terms.notice_days) else panic("the day has full notice")
  Step { notice_on, on, from: account.price, to }
}

fn Account.apply(edit self, step: Step) {
  if step.to > step.from { @last_rise_on = step.on }
  @price = step.to
}

// A price falls to its target at once, but rises only as far as the caps allow.
fn next_price(price: Money, target: Money, terms: Terms, billing: Billing) -> Money {
  if target <= price { return target }
  raise_toward(price, target, terms.caps, billing.period.bills_per_year)
}

// Returns the first day that's past every lock and a year past the last rise, if there is one.
fn first_day_to_rise(account: Account, terms: Terms) -> Date? {
  claim every day: Date {
    is_free_to_rise(account, terms, day) == (result is some(first) and day >= first)
  }

  unlocked_on = try terms.unlocked_on
  last_rise_on = account.last_rise_on else return unlocked_on
  anniversary = try last_rise_on.plus_months(12)
  if anniversary > unlocked_on { anniversary } else { unlocked_on }
}

fn renewal_from(billing: Billing, earliest: Date?) -> Date? { billing.next_renewal(try earliest) }
