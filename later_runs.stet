// Rule 10: a later run gives exactly the steps that remained. There's only proof here.
part of price_path

// How much of a path has been carried out: the notices of its first `sent` steps have gone out, and
// the first `taken` steps are in the customer's record.
pub spec data Done { steps: [Step], sent: Int, taken: Int }

spec fn notice_of(step: Step) -> Told {
  Told { sent_on: step.notice_on, on: step.on, to: step.to, names_bundle: true }
}

// Says that each notice went out on its date, and that each step was recorded once it took effect.
// What's due on the day itself may have been done or not.
spec fn is_on_time(done: Done, today: Date) -> Bool {
  0 <= done.taken <= done.sent <= done.steps.size and every at, step in done.steps {
    (if at < done.taken { step.on <= today } else { step.on >= today })
      and if at >= done.sent { step.sent_on is none and step.notice_on >= today }
  }
}

// Says that the later run has just the notices that went out and are still pending.
spec fn has_same_notices(later: Course, first: Course, done: Done) -> Bool {
  (every told in first.told { told.on < later.today or later.told.has(told) })
    and (every at, step in done.steps {
      if at < done.sent and step.sent_on is none and step.on >= later.today {
        later.told.has(notice_of(step))
      }
    })
    and every told in later.told {
      first.told.has(told) or any at, step in done.steps {
        at < done.sent and step.sent_on is none and told == notice_of(step)
      }
    }
}

spec fn has_same_terms(later: Course, first: Course) -> Bool {
  later.target == first.target
    and later.closed == first.closed
    and later.terms.notice_days == first.terms.notice_days
    and later.terms.caps == first.terms.caps
    and every day: Date {
      if day >= later.today {
        is_unlocked(later.terms, day) == is_unlocked(first.terms, day)
      }
    }
}

// These are what `plan_path` requires and claims of the steps.
pub spec fn are_planned(steps: [Step], course: Course) -> Bool {
  has_sound_dates(course.told, course.account.billing, course.today)
    and is_prompt(steps, course)
    and every day: Date { not is_due(course, position_after(course, steps), day) }
}

// Says that the first run's path was carried out until the later run, and nothing else changed.
pub spec fn carries_on(later: Course, first: Course, done: Done) -> Bool {
  later.today >= first.today
    and is_on_time(done, later.today)
    and has_same_notices(later, first, done)
    and has_sound_dates(later.told, later.account.billing, later.today)
    and has_same_terms(later, first)
    and later.account == position_after(first, done.steps[..done.taken]).account
    and later.has_moved == (first.has_moved or done.taken > 0)
}

// Says that it's the first run's step, with the day that its notice went out, if it has.
pub spec fn is_step_again(step: Step, done: Done, at: Int) -> Bool {
  done.steps.get(at) is some(planned) and step == as_sent(planned, at < done.sent)
}

spec fn as_sent(step: Step, is_sent: Bool) -> Step {
  if is_sent and step.sent_on is none { Step { ..step, sent_on: step.notice_on } } else { step }
}

pub proof fn a_later_run_gives_the_rest(rest: [Step], later: Course, first: Course, done: Done) {
  require are_planned(done.steps, first), carries_on(later, first, done), are_planned(rest, later)
  claim rest.size == done.steps.size - done.taken
  claim every at, step in rest { is_step_again(step, done, done.taken + at) }

  agrees_so_far(rest, later, first, done)
  end = done.taken + rest.size
  if end < done.steps.size {
    next_step_stays_next(later, first, done, end, position_after(later, rest))
    next_step_is_due(as_sent(done.steps[end], end < done.sent), later, position_after(later, rest))
  }
}

// Says that a position in the later run matches the first run's, after `at` of its steps.
spec fn is_level(position: Position, first: Course, done: Done, at: Int) -> Bool {
  done.taken >= 0
    and done.taken <= at <= done.steps.size
    and position.account == position_after(first, done.steps[..at]).account
    and position.has_moved == (first.has_moved or at > 0)
    and if at == done.taken {
      position.last_step_on is none
    } else {
      position.last_step_on == done.steps[at - 1].on
    }
}

proof fn agrees_so_far(rest: [Step], later: Course, first: Course, done: Done) {
  require are_planned(done.steps, first), carries_on(later, first, done), is_prompt(rest, later)
  claim is_level(position_after(later, rest), first, done, done.taken + rest.size)
  claim every at, step in rest { is_step_again(step, done, done.taken + at) }

  last = rest.last() else return
  before = rest[..rest.size - 1]
  at = done.taken + before.size
  position = position_after(later, before)
  agrees_so_far(before, later, first, done)
  next_step_is_due(last, later, position)
  nothing_comes_sooner(later, first, done, at, position, last.on)
  next_step_stays_next(later, first, done, at, position)
  next_step_is_unique(last, as_sent(done.steps[at], at < done.sent), later, position)
}

proof fn next_step_stays_next(
  later: Course,
  first: Course,
  done: Done,
  at: Int,
  position: Position,
) {
  require are_planned(done.steps, first), carries_on(later, first, done)
  require is_level(position, first, done, at), at < done.steps.size
  claim is_next_step(as_sent(done.steps[at], at < done.sent), later, position)

  each_step_is_next(done.steps, first, at)
  prompt_steps_do_no_harm(done.steps, first)
  prove every day: Date {
    if is_due(later, position, day) { done.steps[at].on <= day }
  } by {
    if is_due(later, position, day) { nothing_comes_sooner(later, first, done, at, position, day) }
  }

  step = done.steps[at]
  prove step.on >= later.today and is_ahead(position, step.on)
  prove every ceiling: Money {
    if is_full_step(step, position.account, ceiling, first.terms) {
      is_full_step(step, position.account, ceiling, later.terms)
    }
  }

  if step.sent_on is not none { return }
  prove can_announce(first, step.on)
    and is_full_step(step, position.account, first.target, later.terms)
  if at < done.sent {
    told = notice_of(step)
    prove is_full_step(
      as_sent(step, true),
      position.account,
      ceiling_of(told, later.target),
      later.terms,
    )
  } else {
    prove every told in later.told { told.on < step.on }
  }
}

proof fn nothing_comes_sooner(
  later: Course,
  first: Course,
  done: Done,
  at: Int,
  position: Position,
  day: Date,
) {
  require are_planned(done.steps, first), carries_on(later, first, done)
  require is_level(position, first, done, at), is_due(later, position, day)
  claim at < done.steps.size and done.steps[at].on <= day

  prompt_steps_do_no_harm(done.steps, first)
  prove day >= later.today
  if at < done.steps.size { each_step_is_next(done.steps, first, at) }
  if at > 0 and done.steps[at - 1].on >= day {
    // That step was taken and recorded today, so its notice is still pending.
    each_step_is_next(done.steps, first, at - 1)
    prove done.steps[..at][..at - 1] == done.steps[..at - 1]
    prove false
  }

  prove is_due(first, position_after(first, done.steps[..at]), day)
    or any other, step in done.steps { other >= at and step.on == day }
}

proof fn each_step_is_next(steps: [Step], course: Course, at: Int) {
  require is_prompt(steps, course), 0 <= at < steps.size
  claim is_next_step(steps[at], course, position_after(course, steps[..at]))

  if at < steps.size - 1 { each_step_is_next(steps[..steps.size - 1], course, at) }
}

proof fn next_step_is_due(step: Step, course: Course, position: Position) {
  require is_next_step(step, course, position)
  claim is_due(course, position, step.on)
}

proof fn next_step_is_unique(a: Step, b: Step, course: Course, position: Position) {
  require has_sound_dates(course.told, course.account.billing, course.today)
  require is_next_step(a, course, position), is_next_step(b, course, position)
  claim a == b

  next_step_is_due(a, course, position)
  next_step_is_due(b, course, position)
}
