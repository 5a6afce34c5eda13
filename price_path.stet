// Steps a price toward its target over successive renewals.
pub module

part later_runs, path_promises

import json { Json }
import time { Date }
import ./billing { Billing, is_renewal }
import ./guarantees { Days, Terms, is_unlocked, later }
import ./money { Money, is_within_cap, raise_toward }
import ./open_days { Closed, OpenDays, is_ever_open, is_open, last_day }

// What a customer pays on each bill today, and when that last went up.
pub data Account { billing: Billing, price: Money, last_rise_on: Date? = none }

// A pending notice, and whether it names the chosen bundle.
pub data Told { sent_on: Date, on: Date, to: Money, names_bundle: Bool }

// How far a customer's migration to the chosen bundle has got. The notices may be in any order, but
// each is for a different renewal, today or later.
pub data Progress { has_moved: Bool = false, told: List<Told> = [] }

// A renewal at which something changes, and the last open day to give notice of it.
pub data Step {
  notice_on: Date,
  on: Date,
  from: Money,
  to: Money,
  sent_on: Date? = none,  // if a notice has announced it already
}

// Why a price never reaches its target.
pub type Hold = price_lock | cap_below_a_cent | calendar_ends

// Unless the customer has moved already, the first step is the move to the new plan, which may
// leave the price alone. Every other step changes the price.
pub data PricePath {
  steps: List<Step>,
  held_by: Hold? = none,
  steady_price: Money? = none,  // what they pay, if there's no step to show it
}

pub PricePath is Json { skip steady_price }

// Takes the steps that notices have announced. After the last notice's date, it moves the customer
// if they haven't moved, and takes each change as early and as far as the terms allow. Returns none
// if the calendar ends before the move.
pub fn plan_path(
  account: Account,
  target: Money,
  terms: Terms,
  today: Date,
  progress: Progress = Progress {},
  open_days: OpenDays = OpenDays.new(Closed {}),
) -> PricePath? {
  spec course = Course {
    account,
    target,
    terms,
    today,
    closed: open_days.closed,
    has_moved: progress.has_moved,
    told: progress.told,
  }

  proved require has_sound_dates(progress.told, account.billing, today)
  proved require is_ever_open(open_days.closed)
  claim terminates
  claim never panics
  claim if result is some(path) { does_no_harm(path.steps, course) }
  claim if result is some(path) {
    is_prompt(path.steps, course) and has_true_ending(path, course)
  }

  claim if result is none { cannot_move(course) }

  inputs = Inputs { account, target, terms, today, progress, open_days }
  inputs.with_new_steps(inputs.announced_steps())
}

// The arguments of `plan_path`, which both of its stages read.
data Inputs {
  account: Account,
  target: Money,
  terms: read Terms,
  today: Date,
  progress: read Progress,
  open_days: read OpenDays,
}

// The steps so far, and where they leave the customer.
data Draft { steps: List<Step> = [], account: Account, has_moved: Bool }

// Takes a step for each notice that names the chosen bundle and went out in time, unless it would
// change nothing.
fn Inputs.announced_steps(self) -> Draft {
  spec course = course_of(self)

  proved require has_sound_dates(course.told, @account.billing, @today)
  proved require is_ever_open(course.closed)
  claim is_right_so_far(result, course)
  claim has_dealt_with(course.told, result, course) and ends_on_a_notice(course.told, result)

  var draft = Draft { account: @account, has_moved: @progress.has_moved }
  by_date = in_date_order(@progress.told)
  for at, told in by_date {
    invariant is_right_so_far(draft, course)
    invariant has_dealt_with(by_date[..at], draft, course)
      and ends_on_a_notice(by_date[..at], draft)

    is_in_time = time.days_between(told.sent_on, told.on) >= @terms.notice_days
    if not (told.names_bundle and is_in_time) { continue }

    ceiling = min(told.to, @target)
    step = Step {
      ..step_on(told.on, draft.account, ceiling, @terms, @open_days),
      sent_on: told.sent_on,
    }

    if draft.has_moved and step.to == step.from { continue }
    prove is_next_step(step, course, position_after(course, draft.steps))
    draft.add(step)
  }

  draft
}

// Goes on from the last notice's date, with steps that each need a new notice.
fn Inputs.with_new_steps(self, take announced: Draft) -> PricePath? {
  spec course = course_of(self)

  proved require has_sound_dates(course.told, @account.billing, @today)
  proved require is_ever_open(course.closed)
  proved require is_right_so_far(announced, course)
  proved require has_dealt_with(course.told, announced, course)
    and ends_on_a_notice(course.told, announced)
  claim if result is some(path) { does_no_harm(path.steps, course) }
  claim if result is some(path) {
    is_prompt(path.steps, course) and has_true_ending(path, course)
  }

  claim if result is none { cannot_move(course) }

  var draft = announced
  var earliest = first_day_for_new_step(@progress.told, @terms, @today, @open_days)
  spec start = earliest
  loop {
    decreases if earliest is some(day) { time.days_between(day, last_day) + 1 } else { 0 }
    invariant is_right_so_far(draft, course) and has_dealt_with(course.told, draft, course)
    invariant every day: Date {
      (earliest is some(first) and day >= first)
        == ((start is some(first) and day >= first)
          and is_ahead(position_after(course, draft.steps), day))
    }

    proof prompt_steps_do_no_harm(draft.steps, course)
    now = draft.account
    if draft.has_moved and now.price <= @target {
      if now.price == @target { return draft.finish(none) }
      if @terms.unlocked_on is none { return draft.finish(:price_lock) }
      if next_price(now.price, @target, @terms, now.billing) == now.price {
        return draft.finish(:cap_below_a_cent)
      }

      earliest = later(earliest, first_day_to_rise(now, @terms))
    }

    on = renewal_from(now.billing, earliest)
      else return if draft.has_moved { draft.finish(:calendar_ends) } else { none }
    step = step_on(on, now, @target, @terms, @open_days)
    prove is_next_step(step, course, position_after(course, draft.steps))
    draft.add(step)
    earliest = on.plus_days(1)
  }
}

fn Draft.add(edit self, step: Step) {
  if step.to > step.from { @account.last_rise_on = step.on }
  @account.price = step.to
  @has_moved = true
  @steps.push(step)
}

fn Draft.finish(take self, held_by: Hold?) -> PricePath {
  steady_price: Money? = if @steps.is_empty() { @account.price } else { none }
  PricePath { steps: take @steps, held_by, steady_price }
}

fn in_date_order(told: [Told]) -> List<Told> {
  claim is_permutation(result, told)
  claim if told.all_distinct(each => each.on) {
    every at, later in result {
      every before in 0..at { result[before].on < later.on }
    }
  }

  var sorted = copy told
  sorted.sort_by_int(each => each.on.day_number())
  sorted
}

// Returns the first day that's after each notice's date, and has full notice from an open day that
// isn't past. For any earlier one, a new notice would be due before today.
fn first_day_for_new_step(told: [Told], terms: Terms, today: Date, open_days: OpenDays) -> Date? {
  claim every day: Date {
    (result is some(first) and day >= first)
      == (leaves_time(day, terms.notice_days, today, open_days.closed)
        and every each in told { each.on < day })
  }

  first_to_send = try open_days.first_from(today)
  var earliest = first_to_send.plus_days(terms.notice_days)
  for at, each in told {
    invariant every day: Date {
      (earliest is some(first) and day >= first)
        == (time.days_between(first_to_send, day) >= terms.notice_days
          and every done in told[..at] { done.on < day })
    }

    earliest = later(earliest, each.on.plus_days(1))
  }

  earliest
}

// Returns the step that ends as near to the target as the terms allow on this day.
fn step_on(on: Date, account: Account, target: Money, terms: Terms, open_days: OpenDays) -> Step {
  proved require is_ever_open(open_days.closed)
  proved require on.plus_days(-terms.notice_days) is not none
  claim result.on == on and result.from == account.price and result.sent_on is none
  claim is_full_step(result, account, target, terms)
  claim is_notice_date(result.notice_on, on, terms.notice_days, open_days.closed)
  claim (result.to != result.from)
    == would_change(Position { account, has_moved: true, last_step_on: none }, target, terms, on)

  may_rise = first_day_to_rise(account, terms) is some(first) and on >= first
  next = next_price(account.price, target, terms, account.billing)
  to = if next > account.price and not may_rise { account.price } else { next }
  Step { notice_on: notice_date(on, terms.notice_days, open_days), on, from: account.price, to }
}

fn notice_date(on: Date, notice_days: Days, open_days: OpenDays) -> Date {
  proved require is_ever_open(open_days.closed)
  proved require on.plus_days(-notice_days) is not none
  claim never panics
  claim is_notice_date(result, on, notice_days, open_days.closed)

  latest = on.plus_days(-notice_days) else panic("the day has full notice")

  // Only a notice that went out before the calendar's first open day can have none to go back to.
  open_days.last_by(latest) else open_days.first_from(latest) else panic("some day is open")
}

// A price falls to its target at once, but rises only as far as the caps allow.
fn next_price(price: Money, target: Money, terms: Terms, billing: Billing) -> Money {
  if target <= price { return target }
  raise_toward(price, target, terms.caps, billing.period.bills_per_year)
}

// Returns the first day that's past every lock and a year past the last rise, if there is one.
fn first_day_to_rise(account: Account, terms: Terms) -> Date? {
  claim every day: Date {
    is_free_to_rise(account, terms, day) == (result is some(first) and day >= first)
  }

  unlocked_on = try terms.unlocked_on
  last_rise_on = account.last_rise_on else return unlocked_on
  anniversary = try last_rise_on.plus_months(12)
  if anniversary > unlocked_on { anniversary } else { unlocked_on }
}

fn renewal_from(billing: Billing, earliest: Date?) -> Date? { billing.next_renewal(try earliest) }
