// Finds a rise that a past notice shows and `last_rise_on` lacks.
part of migration

// Returns the date of that rise, if the path has another less than twelve months after it.
fn Record.rise_to_check(self, outcome: Outcome) -> Date? {
  claim is_right_warning(result, @customer, @old_plan, outcome, @today)

  move = try outcome.move()
  day = try @unrecorded_rise()
  anniversary = day.plus_months(12)
  is_too_soon = move.path.steps.any(step => {
    step.to > step.from and not (anniversary is some(first) and step.on >= first)
  })

  if is_too_soon { day } else { none }
}

fn Record.unrecorded_rise(self) -> Date? {
  claim every notice in @customer.notices {
    if shows_unrecorded_rise(notice, @customer, @old_plan, @today) { result == notice.on }
  }

  claim if result is some(day) {
    any notice in @customer.notices {
      notice.on == day and shows_unrecorded_rise(notice, @customer, @old_plan, @today)
    }
  }

  // Only the first notice of this price can be above all that came before it.
  price = @account.price
  notices = @customer.notices
  day = try notices.filter(notice => notice.to == price).map(notice => notice.on).min()
  if day >= @today or @account.last_rise_on is some(last) and last >= day { return none }

  earlier = notices.filter(notice => notice.on < day).map(notice => notice.to)
  if price > (earlier.max() else @old_plan.price) { day } else { none }
}
