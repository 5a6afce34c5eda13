// What a right price path is. `plan_path` claims it, and it calls none of the code that it judges.
part of price_path

pub spec fn is_a_year_after(earlier: Date, day: Date) -> Bool {
  earlier.plus_months(12) is some(anniversary) and day >= anniversary
}

// Short months and leap days never squeeze two rises closer together than a plain year.
pub proof fn a_year_is_at_least_365_days(earlier: Date, day: Date) {
  claim if is_a_year_after(earlier, day) { time.days_between(earlier, day) >= 365 }
}

// Full notice is counted from when it was sent, or else from a day that's still to come.
pub spec fn has_full_notice(step: Step, notice_days: Int, today: Date) -> Bool {
  time.days_between(step.sent_on else step.notice_on, step.on) >= notice_days
    and step.on >= today
    and if step.sent_on is none { step.notice_on >= today }
}

// Says that `due` is the last open day that gives full notice of `on`. If the calendar has no open
// day so early, it's the first one.
pub spec fn is_notice_date(due: Date, on: Date, notice_days: Int, closed: Closed) -> Bool {
  is_open(closed, due)
    and (every day: Date {
      if is_open(closed, day) and time.days_between(day, on) >= notice_days { day <= due }
    })
    and (time.days_between(due, on) >= notice_days or every day: Date {
      if is_open(closed, day) { day >= due }
    })
}

// Says that a new notice can go out on an open day that isn't past, and give full notice of `on`.
pub spec fn leaves_time(on: Date, notice_days: Int, today: Date, closed: Closed) -> Bool {
  any day: Date {
    day >= today and is_open(closed, day) and time.days_between(day, on) >= notice_days
  }
}

// Those two are all that `closed` bears on. With no closed days, each is a plain count of days.
pub proof fn no_closed_days_shift_nothing(due: Date, on: Date, notice_days: Days, today: Date) {
  claim leaves_time(on, notice_days, today, Closed {})
    == (time.days_between(today, on) >= notice_days)
  claim if on.plus_days(-notice_days) is some(latest) {
    is_notice_date(due, on, notice_days, Closed {}) == (due == latest)
  }
}

pub spec fn is_free_to_rise(account: Account, terms: Terms, day: Date) -> Bool {
  is_unlocked(terms, day) and if account.last_rise_on is some(last) { is_a_year_after(last, day) }
}

pub spec fn is_allowed_rise(step: Step, account: Account, terms: Terms) -> Bool {
  rise = step.to.units - step.from.units
  is_free_to_rise(account, terms, step.on) and every cap in terms.caps {
    is_within_cap(cap, step.from.units, rise, account.billing.period.bills_per_year)
  }
}

pub spec fn is_fair_step(step: Step, account: Account, terms: Terms, today: Date) -> Bool {
  is_renewal(account.billing, step.on)
    and has_full_notice(step, terms.notice_days, today)
    and if step.to > step.from { is_allowed_rise(step, account, terms) }
}

// Each step starts from the price that the one before left, so no change hides between them.
pub spec fn is_unbroken(steps: [Step], price: Money) -> Bool {
  every at, step in steps {
    step.from == if at == 0 { price } else { steps[at - 1].to }
  }
}

pub spec fn rises_once_a_year(steps: [Step]) -> Bool {
  every at, later in steps {
    every before in 0..at {
      if steps[before].to > steps[before].from and later.to > later.from {
        is_a_year_after(steps[before].on, later.on)
      }
    }
  }
}

pub spec fn is_in_order(steps: [Step]) -> Bool {
  every at, later in steps {
    every before in 0..at { steps[before].on < later.on }
  }
}

// All that decides a path.
pub spec data Course {
  account: Account,
  target: Money,
  terms: Terms,
  today: Date,
  closed: Closed,
  has_moved: Bool,
  told: [Told],
}

pub spec fn has_sound_dates(told: [Told], billing: Billing, today: Date) -> Bool {
  told.all_distinct(each => each.on)
    and every each in told { each.on >= today and is_renewal(billing, each.on) }
}

// Where a customer stands after some steps.
spec data Position { account: Account, has_moved: Bool, last_step_on: Date? }

spec fn position_after(course: Course, steps: [Step]) -> Position {
  claim result.account.billing == course.account.billing

  last = steps.last() else return Position {
    account: course.account,
    has_moved: course.has_moved,
    last_step_on: none,
  }

  before = position_after(course, steps[..steps.size - 1])
  Position { account: after_step(before.account, last), has_moved: true, last_step_on: last.on }
}

spec fn is_ahead(position: Position, day: Date) -> Bool {
  if position.last_step_on is some(last) { last < day }
}

// Says that a step may fall on the notice's date.
pub spec fn is_binding(told: Told, terms: Terms) -> Bool {
  told.names_bundle and time.days_between(told.sent_on, told.on) >= terms.notice_days
}

// Says that a step may fall on this day with a new notice.
spec fn can_announce(course: Course, day: Date) -> Bool {
  is_renewal(course.account.billing, day)
    and leaves_time(day, course.terms.notice_days, course.today, course.closed)
    and every told in course.told { told.on < day }
}

spec fn ceiling_of(told: Told, target: Money) -> Money {
  if told.to < target { told.to } else { target }
}

// Says that a step toward the ceiling on this day would change the bundle or the price.
spec fn would_change(position: Position, ceiling: Money, terms: Terms, day: Date) -> Bool {
  account = position.account
  not position.has_moved
    or account.price > ceiling
    or (account.price < ceiling
      and is_free_to_rise(account, terms, day)
      and not breaks_a_cap(account, terms, 1))
}

spec fn is_due(course: Course, position: Position, day: Date) -> Bool {
  is_ahead(position, day)
    and ((can_announce(course, day) and would_change(position, course.target, course.terms, day))
      or any told in course.told {
        told.on == day
          and is_binding(told, course.terms)
          and would_change(position, ceiling_of(told, course.target), course.terms, day)
      })
}

spec fn breaks_a_cap(account: Account, terms: Terms, rise_cents: Int) -> Bool {
  any cap in terms.caps {
    not is_within_cap(cap, account.price.units, rise_cents, account.billing.period.bills_per_year)
  }
}

spec fn after_step(account: Account, step: Step) -> Account {
  last_rise_on: Date? = if step.to > step.from { step.on } else { account.last_rise_on }
  Account { ..account, price: step.to, last_rise_on }
}

// Says that the step ends as near to the target as the terms allow on its day.
spec fn is_full_step(step: Step, account: Account, target: Money, terms: Terms) -> Bool {
  rise = step.to.units - account.price.units
  is_at_limit =
    not is_free_to_rise(account, terms, step.on) or breaks_a_cap(account, terms, rise + 1)
  (step.to == target or (rise >= 0 and step.to < target and is_at_limit))
    and (if rise > 0 { is_allowed_rise(step, account, terms) })
}

// Says that the step is on the first day on which one is due, and goes as far as it may.
spec fn is_next_step(step: Step, course: Course, position: Position) -> Bool {
  step.from == position.account.price
    and is_ahead(position, step.on)
    and is_notice_date(step.notice_on, step.on, course.terms.notice_days, course.closed)
    and (step.to != step.from or not position.has_moved)
    and (every day: Date {
      if is_due(course, position, day) { step.on <= day }
    })
    and if step.sent_on is some(sent) {
      any told in course.told {
        told.on == step.on
          and told.sent_on == sent
          and is_binding(told, course.terms)
          and is_full_step(step, position.account, ceiling_of(told, course.target), course.terms)
      }
    } else {
      can_announce(course, step.on)
        and is_full_step(step, position.account, course.target, course.terms)
    }
}

// Says that each step comes as early and goes as far as it may.
pub spec fn is_prompt(steps: [Step], course: Course) -> Bool {
  last = steps.last() else return true
  before = steps[..steps.size - 1]
  is_prompt(before, course) and is_next_step(last, course, position_after(course, before))
}

// Says that no step is due after the last, and that the path ends at the target, or else stops for
// the reason that it gives.
pub spec fn has_true_ending(path: PricePath, course: Course) -> Bool {
  end = position_after(course, path.steps)
  price = end.account.price
  end.has_moved
    and (every day: Date { not is_due(course, end, day) })
    and (if path.steps.is_empty() { path.steady_price == price } else { path.steady_price is none })
    and match path.held_by {
      none => price == course.target
      some(:price_lock) => price < course.target and course.terms.unlocked_on is none
      some(:cap_below_a_cent) =>
        price < course.target and breaks_a_cap(end.account, course.terms, 1)
      some(:calendar_ends) => price > course.target
        or price < course.target
          and course.terms.unlocked_on is not none
          and not breaks_a_cap(end.account, course.terms, 1)
    }
}

// Says that the customer hasn't moved, and that no day is left on which they could.
pub spec fn cannot_move(course: Course) -> Bool {
  not course.has_moved
    and (every told in course.told { not is_binding(told, course.terms) })
    and every day: Date { not can_announce(course, day) }
}

// Rule 9: a step is either one that a notice told of, or later than all of them.
pub spec fn keeps_to_notices(step: Step, told: [Told]) -> Bool {
  if step.sent_on is some(sent) {
    any each in told {
      each.on == step.on and each.sent_on == sent and each.names_bundle and step.to <= each.to
    }
  } else {
    every each in told { each.on < step.on }
  }
}

pub spec fn does_no_harm(steps: [Step], course: Course) -> Bool {
  (every step in steps {
    is_fair_step(step, course.account, course.terms, course.today)
      and step.to <= course.target
      and keeps_to_notices(step, course.told)
      and is_open(course.closed, step.notice_on)
  })
    and is_unbroken(steps, course.account.price)
    and is_in_order(steps)
    and rises_once_a_year(steps)
}

proof fn prompt_steps_do_no_harm(steps: [Step], course: Course) {
  spec end = position_after(course, steps)

  require has_sound_dates(course.told, course.account.billing, course.today)
  require is_prompt(steps, course)

  claim does_no_harm(steps, course)
  claim every day: Date {
    if is_free_to_rise(end.account, course.terms, day) {
      is_free_to_rise(course.account, course.terms, day) and every step in steps {
        if step.to > step.from { is_a_year_after(step.on, day) }
      }
    }
  }

  last = steps.last() else return
  before = steps[..steps.size - 1]
  prompt_steps_do_no_harm(before, course)
}

// The rest is what `plan_path`'s two stages say of a path that isn't finished.

spec fn course_of(inputs: Inputs) -> Course {
  Course {
    account: inputs.account,
    target: inputs.target,
    terms: inputs.terms,
    today: inputs.today,
    closed: inputs.open_days.closed,
    has_moved: inputs.progress.has_moved,
    told: inputs.progress.told,
  }
}

spec fn is_right_so_far(draft: Draft, course: Course) -> Bool {
  end = position_after(course, draft.steps)
  is_prompt(draft.steps, course)
    and end.account == draft.account
    and end.has_moved == draft.has_moved
}

// Says that none of these notices is left with a step that's due.
spec fn has_dealt_with(told: [Told], draft: Draft, course: Course) -> Bool {
  every each in told {
    not is_due(course, position_after(course, draft.steps), each.on)
  }
}

spec fn ends_on_a_notice(told: [Told], draft: Draft) -> Bool {
  if draft.steps.last() is some(last) {
    any each in told { each.on == last.on }
  }
}
