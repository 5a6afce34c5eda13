// The days on which staff can send a notice.
pub module

import json { Json }
import time { Date }

pub type Weekday = monday | tuesday | wednesday | thursday | friday | saturday | sunday

// We're closed on each day that either list names.
pub data Closed { weekdays: List<Weekday> = [], dates: List<Date> = [] }

pub Closed is Json

pub fn Closed.leaves_a_day_open(self) -> Bool {
  // This saves searching the whole calendar.
  if Weekday.all.all(weekday => @weekdays.has(weekday)) { return false }
  OpenDays.new(self).first_from(Date { year: 0, month: 1, day: 1 }) is not none
}

// Finds the nearest open day. It keeps the answer for each listed date, so a search takes at most a
// week's steps, however long the closure is.
pub type OpenDays {
  pub readonly closed: Closed,
  weekdays: Set<Int>,
  dates: Set<Date>,
  open_before: Map<Date, Date?> = Map(),
  open_after: Map<Date, Date?> = Map(),
}

pub fn OpenDays.new(closed: Closed) -> OpenDays {
  weekdays = Set.of(closed.weekdays.map(weekday => Int(weekday) + 1))
  var days = OpenDays { closed, weekdays, dates: Set.of(closed.dates) }

  // In these orders, each search stops at the date that was done before it.
  dates = closed.dates.sorted()
  for date in dates { days.open_before[date] = days.last_by(date) }
  for date in reverse dates { days.open_after[date] = days.first_from(date) }
  days
}

// Returns the last open day on or before `latest`, if the calendar has one.
pub fn OpenDays.last_by(self, latest: Date) -> Date? {
  var day = latest
  while @is_closed(day) {
    if @open_before.get(day) is some(known) { return known }
    day = try day.plus_days(-1)
  }

  day
}

// Returns the first open day on or after `earliest`, if the calendar has one.
pub fn OpenDays.first_from(self, earliest: Date) -> Date? {
  var day = earliest
  while @is_closed(day) {
    if @open_after.get(day) is some(known) { return known }
    day = try day.plus_days(1)
  }

  day
}

fn OpenDays.is_closed(self, day: Date) -> Bool { @weekdays.has(day.weekday()) or @dates.has(day) }
