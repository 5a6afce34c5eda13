// The days on which staff can send a notice.
pub module

import json { Json }
import time { Date }

// The ends of the calendar. A Date can't go past them, so a loop that goes day by day has to stop.
const first_day = Date { year: 0, month: 1, day: 1 }
pub const last_day: Date = Date { year: 9999, month: 12, day: 31 }

pub type Weekday = monday | tuesday | wednesday | thursday | friday | saturday | sunday

// We're closed on each day that either list names.
pub data Closed { weekdays: List<Weekday> = [], dates: List<Date> = [] }

pub Closed is Json

spec fn falls_on(day: Date, weekday: Weekday) -> Bool {
  day.weekday() == match weekday {
    :monday => 1
    :tuesday => 2
    :wednesday => 3
    :thursday => 4
    :friday => 5
    :saturday => 6
    :sunday => 7
  }
}

pub spec fn is_open(closed: Closed, day: Date) -> Bool {
  not closed.dates.has(day) and every weekday in closed.weekdays { not falls_on(day, weekday) }
}

pub spec fn is_ever_open(closed: Closed) -> Bool {
  any day: Date { is_open(closed, day) }
}

spec fn is_last_open_by(found: Date?, closed: Closed, latest: Date) -> Bool {
  (if found is some(last) { last <= latest and is_open(closed, last) }) and every day: Date {
    if day <= latest and is_open(closed, day) { found is some(last) and day <= last }
  }
}

spec fn is_first_open_from(found: Date?, closed: Closed, earliest: Date) -> Bool {
  (if found is some(first) { first >= earliest and is_open(closed, first) }) and every day: Date {
    if day >= earliest and is_open(closed, day) { found is some(first) and day >= first }
  }
}

pub fn Closed.leaves_a_day_open(self) -> Bool {
  claim result == is_ever_open(self)

  // This saves searching the whole calendar.
  if Weekday.all.all(weekday => @weekdays.has(weekday)) { return false }
  OpenDays.new(self).first_from(first_day) is not none
}

// Finds the nearest open day. It keeps the answer for each listed date, so a search takes at most a
// week's steps, however long the closure is.
pub type OpenDays {
  pub readonly closed: Closed,
  weekdays: Set<Int>,
  dates: Set<Date>,
  open_before: Map<Date, Date?> = Map(),
  open_after: Map<Date, Date?> = Map(),
}
  claim every day: Date {
    is_open(@closed, day) == not (@weekdays.has(day.weekday()) or @dates.has(day))
  }
  claim every day, known in @open_before { is_last_open_by(known, @closed, day) }
  claim every day, known in @open_after { is_first_open_from(known, @closed, day) }

pub fn OpenDays.new(closed: Closed) -> OpenDays {
  claim result.closed == closed

  weekdays = Set.of(closed.weekdays.map(weekday => Int(weekday) + 1))
  var days = OpenDays { closed, weekdays, dates: Set.of(closed.dates) }

  // In these orders, each search stops at the date that was done before it.
  dates = closed.dates.sorted()
  for date in dates { days.open_before[date] = days.last_by(date) }
  for date in reverse dates { days.open_after[date] = days.first_from(date) }
  days
}

// Returns the last open day on or before `latest`, if the calendar has one.
pub fn OpenDays.last_by(self, latest: Date) -> Date? {
  claim is_last_open_by(result, @closed, latest)

  var day = latest
  while @is_closed(day) {
    decreases time.days_between(first_day, day)
    invariant day <= latest and every passed: Date {
      if day < passed <= latest { not is_open(@closed, passed) }
    }

    if @open_before.get(day) is some(known) { return known }
    day = try day.plus_days(-1)
  }

  day
}

// Returns the first open day on or after `earliest`, if the calendar has one.
pub fn OpenDays.first_from(self, earliest: Date) -> Date? {
  claim is_first_open_from(result, @closed, earliest)

  var day = earliest
  while @is_closed(day) {
    decreases time.days_between(day, last_day)
    invariant day >= earliest and every passed: Date {
      if earliest <= passed < day { not is_open(@closed, passed) }
    }

    if @open_after.get(day) is some(known) { return known }
    day = try day.plus_days(1)
  }

  day
}

fn OpenDays.is_closed(self, day: Date) -> Bool { @weekdays.has(day.weekday()) or @dates.has(day) }
