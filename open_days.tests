import ./fixtures { date, days_after }

const a_monday = date("2027-01-04")
const weekends = Closed { weekdays: [:saturday, :sunday] }

test "each weekday closes its own day of the week" {
  weekday = each(Weekday.all)
  days = OpenDays.new(Closed { weekdays: [weekday] })
  names: List<Str> = ["monday", "tuesday", "wednesday", "thursday", "friday", "saturday", "sunday"]
  for at, name in names {
    day = days_after(a_monday, at)
    shift = if name == weekday.name { 1 } else { 0 }
    expect days.last_by(day) == days_after(day, -shift)
    expect days.first_from(day) == days_after(day, shift)
  }
}

test "a closure may last for years" {
  dates = date("2027-01-04").through(date("2056-12-29")).filter(day => day.weekday() <= 5)
  days = OpenDays.new(Closed { ..weekends, dates })
  for day in date("2027-01-02").through(date("2056-12-31")) {
    expect days.last_by(day) == date("2027-01-01")
    expect days.first_from(day) == date("2057-01-01")
  }
}

test "a search stops at either end of the calendar" {
  days = OpenDays.new(Closed { ..weekends, dates: [date("9999-12-31")] })
  expect days.last_by(date("0000-01-02")) is none
  expect days.last_by(date("0000-01-03")) == date("0000-01-03")
  expect days.first_from(date("9999-12-30")) == date("9999-12-30")
  expect days.first_from(date("9999-12-31")) is none
}

type Offset = Int where 0 <= it <= 20

test "the nearest open days are those in a list of them all" (
  weekdays: [Weekday?; 6],
  offsets: List<Offset>,
) {
  closed = Closed {
    weekdays: weekdays.filter_map(each => each),
    dates: offsets.map(offset => days_after(a_monday, offset)),
  }

  open = (days_after(a_monday, -7).through(days_after(a_monday, 27))).filter(day => {
    not closed.dates.has(day) and not closed.weekdays.has(Weekday.all[day.weekday() - 1])
  })

  days = OpenDays.new(closed)
  for day in a_monday.through(days_after(a_monday, 20)) {
    expect days.last_by(day) == open.filter(other => other <= day).last()
    expect days.first_from(day) == open.filter(other => other >= day).first()
  }
}
