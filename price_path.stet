// Steps a price toward its target over successive renewals.
pub module

part later_runs

import json { Json }
import time { Date }
import ./billing { Billing, is_renewal }
import ./guarantees { Days, Terms, is_unlocked, later }
import ./money { Money, is_within_cap, raise_toward }
import ./open_days { Closed, OpenDays, is_ever_open, is_open }

// What a customer pays on each bill today, and when that last went up.
pub data Account { billing: Billing, price: Money, last_rise_on: Date? = none }

// A pending notice, and whether it names the chosen bundle.
pub data Told { sent_on: Date, on: Date, to: Money, names_bundle: Bool }

// How far a customer's migration to the chosen bundle has got. The notices may be in any order, but
// each is for a different renewal, today or later.
pub data Progress { has_moved: Bool = false, told: List<Told> = [] }

// A renewal at which something changes, and the last open day to give notice of it.
pub data Step {
  notice_on: Date,
  on: Date,
  from: Money,
  to: Money,
  sent_on: Date? = none,  // if a notice has announced it already
}

// Why a price never reaches its target.
pub type Hold = price_lock | cap_below_a_cent | calendar_ends

// Unless the customer has moved already, the first step is the move to the new plan, which may
// leave the price alone. Every other step changes the price.
pub data PricePath {
  steps: List<Step>,
  held_by: Hold? = none,
  steady_price: Money? = none,  // what they pay, if there's no step to show it
}

pub PricePath is Json { skip steady_price }

pub spec fn is_a_year_after(earlier: Date, day: Date) -> Bool {
  earlier.plus_months(12) is some(anniversary) and day >= anniversary
}

// Short months and leap days never squeeze two rises closer together than a plain year.
pub proof fn a_year_is_at_least_365_days(earlier: Date, day: Date) {
  claim if is_a_year_after(earlier, day) { time.days_between(earlier, day) >= 365 }
}

// Full notice is counted from when it was sent, or else from a day that's still to come.
pub spec fn has_full_notice(step: Step, notice_days: Int, today: Date) -> Bool {
  time.days_between(step.sent_on else step.notice_on, step.on) >= notice_days
    and step.on >= today
    and if step.sent_on is none { step.notice_on >= today }
}

// Says that `due` is the last open day that gives full notice of `on`. If the calendar has no open
// day so early, it's the first one.
pub spec fn is_notice_date(due: Date, on: Date, notice_days: Int, closed: Closed) -> Bool {
  is_open(closed, due)
    and (every day: Date {
      if is_open(closed, day) and time.days_between(day, on) >= notice_days { day <= due }
    })
    and (time.days_between(due, on) >= notice_days or every day: Date {
      if is_open(closed, day) { day >= due }
    })
}

// Says that a new notice can go out on an open day that isn't past, and give full notice of `on`.
pub spec fn leaves_time(on: Date, notice_days: Int, today: Date, closed: Closed) -> Bool {
  any day: Date {
    day >= today and is_open(closed, day) and time.days_between(day, on) >= notice_days
  }
}

// Those two are all that `closed` bears on. With no closed days, each is a plain count of days.
pub proof fn no_closed_days_shift_nothing(due: Date, on: Date, notice_days: Days, today: Date) {
  claim leaves_time(on, notice_days, today, Closed {})
    == (time.days_between(today, on) >= notice_days)
  claim if on.plus_days(-notice_days) is some(latest) {
    is_notice_date(due, on, notice_days, Closed {}) == (due == latest)
  }
}

pub spec fn is_free_to_rise(account: Account, terms: Terms, day: Date) -> Bool {
  is_unlocked(terms, day) and if account.last_rise_on is some(last) { is_a_year_after(last, day) }
}

pub spec fn is_allowed_rise(step: Step, account: Account, terms: Terms) -> Bool {
  rise = step.to.units - step.from.units
  is_free_to_rise(account, terms, step.on) and every cap in terms.caps {
    is_within_cap(cap, step.from.units, rise, account.billing.period.bills_per_year)
  }
}

pub spec fn is_fair_step(step: Step, account: Account, terms: Terms, today: Date) -> Bool {
  is_renewal(account.billing, step.on)
    and has_full_notice(step, terms.notice_days, today)
    and if step.to > step.from { is_allowed_rise(step, account, terms) }
}

// Each step starts from the price that the one before left, so no change hides between them.
pub spec fn is_unbroken(steps: [Step], price: Money) -> Bool {
  every at, step in steps {
    step.from == if at == 0 { price } else { steps[at - 1].to }
  }
}

pub spec fn rises_once_a_year(steps: [Step]) -> Bool {
  every at, later in steps {
    every before in 0..at {
      if steps[before].to > steps[before].from and later.to > later.from {
        is_a_year_after(steps[before].on, later.on)
      }
    }
  }
}

pub spec fn is_in_order(steps: [Step]) -> Bool {
  every at, later in steps {
    every before in 0..at { steps[before].on < later.on }
  }
}

// All that decides a path.
pub spec data Course {
  account: Account,
  target: Money,
  terms: Terms,
  today: Date,
  closed: Closed,
  has_moved: Bool,
  told: [Told],
}

pub spec fn has_sound_dates(told: [Told], billing: Billing, today: Date) -> Bool {
  told.all_distinct(each => each.on)
    and every each in told { each.on >= today and is_renewal(billing, each.on) }
}

// Where a customer stands after some steps.
spec data Position { account: Account, has_moved: Bool, last_step_on: Date? }

spec fn position_after(course: Course, steps: [Step]) -> Position {
  claim result.account.billing == course.account.billing

  last = steps.last() else return Position {
    account: course.account,
    has_moved: course.has_moved,
    last_step_on: none,
  }

  before = position_after(course, steps[..steps.size - 1])
  Position { account: after_step(before.account, last), has_moved: true, last_step_on: last.on }
}

spec fn is_ahead(position: Position, day: Date) -> Bool {
  if position.last_step_on is some(last) { last < day }
}

// Says that a step may fall on the notice's date.
pub spec fn is_binding(told: Told, terms: Terms) -> Bool {
  told.names_bundle and time.days_between(told.sent_on, told.on) >= terms.notice_days
}

// Says that a step may fall on this day with a new notice.
spec fn can_announce(course: Course, day: Date) -> Bool {
  is_renewal(course.account.billing, day)
    and leaves_time(day, course.terms.notice_days, course.today, course.closed)
    and every told in course.told { told.on < day }
}

spec fn ceiling_of(told: Told, target: Money) -> Money {
  if told.to < target { told.to } else { target }
}

// Says that a step toward the ceiling on this day would change the bundle or the price.
spec fn would_change(position: Position, ceiling: Money, terms: Terms, day: Date) -> Bool {
  account = position.account
  not position.has_moved
    or account.price > ceiling
    or (account.price < ceiling
      and is_free_to_rise(account, terms, day)
      and not breaks_a_cap(account, terms, 1))
}

spec fn is_due(course: Course, position: Position, day: Date) -> Bool {
  is_ahead(position, day)
    and ((can_announce(course, day) and would_change(position, course.target, course.terms, day))
      or any told in course.told {
        told.on == day
          and is_binding(told, course.terms)
          and would_change(position, ceiling_of(told, course.target), course.terms, day)
      })
}

spec fn breaks_a_cap(account: Account, terms: Terms, rise_cents: Int) -> Bool {
  any cap in terms.caps {
    not is_within_cap(cap, account.price.units, rise_cents, account.billing.period.bills_per_year)
  }
}

spec fn after_step(account: Account, step: Step) -> Account {
  last_rise_on: Date? = if step.to > step.from { step.on } else { account.last_rise_on }
  Account { ..account, price: step.to, last_rise_on }
}

// Says that the step ends as near to the target as the terms allow on its day.
spec fn is_full_step(step: Step, account: Account, target: Money, terms: Terms) -> Bool {
  rise = step.to.units - account.price.units
  is_at_limit =
    not is_free_to_rise(account, terms, step.on) or breaks_a_cap(account, terms, rise + 1)
  (step.to == target or (rise >= 0 and step.to < target and is_at_limit))
    and (if rise > 0 { is_allowed_rise(step, account, terms) })
}

// Says that the step is on the first day on which one is due, and goes as far as it may.
spec fn is_next_step(step: Step, course: Course, position: Position) -> Bool {
  step.from == position.account.price
    and is_ahead(position, step.on)
    and is_notice_date(step.notice_on, step.on, course.terms.notice_days, course.closed)
    and (step.to != step.from or not position.has_moved)
    and (every day: Date {
      if is_due(course, position, day) { step.on <= day }
    })
    and if step.sent_on is some(sent) {
      any told in course.told {
        told.on == step.on
          and told.sent_on == sent
          and is_binding(told, course.terms)
          and is_full_step(step, position.account, ceiling_of(told, course.target), course.terms)
      }
    } else {
      can_announce(course, step.on)
        and is_full_step(step, position.account, course.target, course.terms)
    }
}

// Says that each step comes as early and goes as far as it may.
pub spec fn is_prompt(steps: [Step], course: Course) -> Bool {
  last = steps.last() else return true
  before = steps[..steps.size - 1]
  is_prompt(before, course) and is_next_step(last, course, position_after(course, before))
}

// Says that no step is due after the last, and that the path ends at the target, or else stops for
// the reason that it gives.
pub spec fn has_true_ending(path: PricePath, course: Course) -> Bool {
  end = position_after(course, path.steps)
  price = end.account.price
  end.has_moved
    and (every day: Date { not is_due(course, end, day) })
    and (if path.steps.is_empty() { path.steady_price == price } else { path.steady_price is none })
    and match path.held_by {
      none => price == course.target
      some(:price_lock) => price < course.target and course.terms.unlocked_on is none
      some(:cap_below_a_cent) =>
        price < course.target and breaks_a_cap(end.account, course.terms, 1)
      some(:calendar_ends) => price > course.target
        or price < course.target
          and course.terms.unlocked_on is not none
          and not breaks_a_cap(end.account, course.terms, 1)
    }
}

// Says that the customer hasn't moved, and that no day is left on which they could.
pub spec fn cannot_move(course: Course) -> Bool {
  not course.has_moved
    and (every told in course.told { not is_binding(told, course.terms) })
    and every day: Date { not can_announce(course, day) }
}

// Rule 9: a step is either one that a notice told of, or later than all of them.
pub spec fn keeps_to_notices(step: Step, told: [Told]) -> Bool {
  if step.sent_on is some(sent) {
    any each in told {
      each.on == step.on and each.sent_on == sent and each.names_bundle and step.to <= each.to
    }
  } else {
    every each in told { each.on < step.on }
  }
}

pub spec fn does_no_harm(steps: [Step], course: Course) -> Bool {
  (every step in steps {
    is_fair_step(step, course.account, course.terms, course.today)
      and step.to <= course.target
      and keeps_to_notices(step, course.told)
      and is_open(course.closed, step.notice_on)
  })
    and is_unbroken(steps, course.account.price)
    and is_in_order(steps)
    and rises_once_a_year(steps)
}

proof fn prompt_steps_do_no_harm(steps: [Step], course: Course) {
  spec end = position_after(course, steps)

  require has_sound_dates(course.told, course.account.billing, course.today)
  require is_prompt(steps, course)

  claim does_no_harm(steps, course)
  claim every day: Date {
    if is_free_to_rise(end.account, course.terms, day) {
      is_free_to_rise(course.account, course.terms, day) and every step in steps {
        if step.to > step.from { is_a_year_after(step.on, day) }
      }
    }
  }

  last = steps.last() else return
  before = steps[..steps.size - 1]
  prompt_steps_do_no_harm(before, course)
}

// Takes the steps that notices have announced. After the last notice's date, it moves the customer
// if they haven't moved, and takes each change as early and as far as the terms allow. Returns none
// if the calendar ends before the move.
pub fn plan_path(
  account: Account,
  target: Money,
  terms: Terms,
  today: Date,
  progress: Progress = Progress {},
  open_days: OpenDays = OpenDays.new(Closed {}),
) -> PricePath? {
  spec course = Course {
    account,
    target,
    terms,
    today,
    closed: open_days.closed,
    has_moved: progress.has_moved,
    told: progress.told,
  }

  proved require has_sound_dates(progress.told, account.billing, today)
  proved require is_ever_open(open_days.closed)
  claim terminates
  claim never panics
  claim if result is some(path) { does_no_harm(path.steps, course) }
  claim if result is some(path) {
    is_prompt(path.steps, course) and has_true_ending(path, course)
  }

  claim if result is none { cannot_move(course) }

  var now = account, steps = List<Step>()
  by_date = in_date_order(progress.told)
  for at, told in by_date {
    invariant is_prompt(steps, course) and position_after(course, steps).account == now
    invariant if steps.last() is some(last) {
      any done in by_date[..at] { done.on == last.on }
    }

    invariant every done in by_date[..at] {
      not is_due(course, position_after(course, steps), done.on)
    }

    if not told.names_bundle or time.days_between(told.sent_on, told.on) < terms.notice_days {
      continue
    }

    ceiling = min(told.to, target)
    step = Step { ..step_on(told.on, now, ceiling, terms, open_days), sent_on: told.sent_on }
    has_moved = progress.has_moved or not steps.is_empty()
    if has_moved and step.to == step.from { continue }
    prove is_next_step(step, course, position_after(course, steps))
    steps.push(step)
    now.apply(step)
  }

  var earliest = first_day_for_new_step(progress.told, terms, today, open_days)
  spec start = earliest
  loop {
    decreases if earliest is some(day) { 3_000_000 - day.day_number() } else { 0 }
    invariant is_prompt(steps, course) and position_after(course, steps).account == now
    invariant every told in progress.told {
      not is_due(course, position_after(course, steps), told.on)
    }

    invariant every day: Date {
      (earliest is some(first) and day >= first)
        == ((start is some(first) and day >= first)
          and is_ahead(position_after(course, steps), day))
    }

    proof prompt_steps_do_no_harm(steps, course)
    has_moved = progress.has_moved or not steps.is_empty()
    if has_moved and now.price <= target {
      if now.price == target { return path_of(steps, now, none) }
      if terms.unlocked_on is none { return path_of(steps, now, :price_lock) }
      if next_price(now.price, target, terms, now.billing) == now.price {
        return path_of(steps, now, :cap_below_a_cent)
      }

      earliest = later(earliest, first_day_to_rise(now, terms))
    }

    on = renewal_from(now.billing, earliest)
      else return if has_moved { path_of(steps, now, :calendar_ends) } else { none }
    step = step_on(on, now, target, terms, open_days)
    prove is_next_step(step, course, position_after(course, steps))
    steps.push(step)
    now.apply(step)
    earliest = on.plus_days(1)
  }
}

fn in_date_order(told: [Told]) -> List<Told> {
  claim is_permutation(result, told)
  claim if told.all_distinct(each => each.on) {
    every at, later in result {
      every before in 0..at { result[before].on < later.on }
    }
  }

  var sorted = copy told
  sorted.sort_by_int(each => each.on.day_number())
  sorted
}

// Returns the first day that's after each notice's date, and has full notice from an open day that
// isn't past. For any earlier one, a new notice would be due before today.
fn first_day_for_new_step(told: [Told], terms: Terms, today: Date, open_days: OpenDays) -> Date? {
  claim every day: Date {
    (result is some(first) and day >= first)
      == (leaves_time(day, terms.notice_days, today, open_days.closed)
        and every each in told { each.on < day })
  }

  first_to_send = try open_days.first_from(today)
  var earliest = first_to_send.plus_days(terms.notice_days)
  for at, each in told {
    invariant every day: Date {
      (earliest is some(first) and day >= first)
        == (time.days_between(first_to_send, day) >= terms.notice_days
          and every done in told[..at] { done.on < day })
    }

    earliest = later(earliest, each.on.plus_days(1))
  }

  earliest
}

fn path_of(take steps: List<Step>, now: Account, held_by: Hold?) -> PricePath {
  steady_price: Money? = if steps.is_empty() { now.price } else { none }
  PricePath { steps, held_by, steady_price }
}

// Returns the step that ends as near to the target as the terms allow on this day.
fn step_on(on: Date, account: Account, target: Money, terms: Terms, open_days: OpenDays) -> Step {
  proved require is_ever_open(open_days.closed)
  proved require on.plus_days(-terms.notice_days) is not none
  claim result.on == on and result.from == account.price and result.sent_on is none
  claim is_full_step(result, account, target, terms)
  claim is_notice_date(result.notice_on, on, terms.notice_days, open_days.closed)
  claim (result.to != result.from)
    == would_change(Position { account, has_moved: true, last_step_on: none }, target, terms, on)

  may_rise = first_day_to_rise(account, terms) is some(first) and on >= first
  next = next_price(account.price, target, terms, account.billing)
  to = if next > account.price and not may_rise { account.price } else { next }
  Step { notice_on: notice_date(on, terms.notice_days, open_days), on, from: account.price, to }
}

fn notice_date(on: Date, notice_days: Days, open_days: OpenDays) -> Date {
  proved require is_ever_open(open_days.closed)
  proved require on.plus_days(-notice_days) is not none
  claim never panics
  claim is_notice_date(result, on, notice_days, open_days.closed)

  latest = on.plus_days(-notice_days) else panic("the day has full notice")

  // Only a notice that went out before the calendar's first open day can have none to go back to.
  open_days.last_by(latest) else open_days.first_from(latest) else panic("some day is open")
}

fn Account.apply(edit self, step: Step) {
  if step.to > step.from { @last_rise_on = step.on }
  @price = step.to
}

// A price falls to its target at once, but rises only as far as the caps allow.
fn next_price(price: Money, target: Money, terms: Terms, billing: Billing) -> Money {
  if target <= price { return target }
  raise_toward(price, target, terms.caps, billing.period.bills_per_year)
}

// Returns the first day that's past every lock and a year past the last rise, if there is one.
fn first_day_to_rise(account: Account, terms: Terms) -> Date? {
  claim every day: Date {
    is_free_to_rise(account, terms, day) == (result is some(first) and day >= first)
  }

  unlocked_on = try terms.unlocked_on
  last_rise_on = account.last_rise_on else return unlocked_on
  anniversary = try last_rise_on.plus_months(12)
  if anniversary > unlocked_on { anniversary } else { unlocked_on }
}

fn renewal_from(billing: Billing, earliest: Date?) -> Date? { billing.next_renewal(try earliest) }
