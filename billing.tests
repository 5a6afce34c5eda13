import ./fixtures { date, days_after }

fn renewal(anchor: Str, period: Period, earliest: Str) -> Date? {
  Billing { anchor: date(anchor), period }.next_renewal(date(earliest))
}

test "a renewal on the earliest day counts" {
  expect renewal("2020-03-15", :monthly, "2027-01-15") == date("2027-01-15")
  expect renewal("2020-03-15", :monthly, "2027-01-16") == date("2027-02-15")
  expect renewal("2020-03-15", :quarterly, "2027-01-16") == date("2027-03-15")
  expect renewal("2020-03-15", :yearly, "2027-03-16") == date("2028-03-15")
}

test "a short month doesn't move the later renewals" {
  expect renewal("2027-01-31", :monthly, "2027-02-01") == date("2027-02-28")
  expect renewal("2027-01-31", :monthly, "2027-03-01") == date("2027-03-31")
  expect renewal("2024-02-29", :yearly, "2027-01-01") == date("2027-02-28")
  expect renewal("2024-02-29", :yearly, "2028-01-01") == date("2028-02-29")
}

test "nothing renews before the anchor or after the calendar ends" {
  expect renewal("2030-06-01", :monthly, "2027-01-01") == date("2030-06-01")
  expect renewal("2020-03-15", :monthly, "9999-12-16") is none
}

test "no renewal is skipped" {
  anchor = days_after(date("2024-01-27"), each(0..36))
  billing = Billing { anchor, period: each(Period.all) }
  var count = 0
  for day in date("2023-12-01").through(date("2026-03-31")) {
    if anchor.plus_months(count * billing.period.months) is some(due) and due < day { count += 1 }
    expect billing.next_renewal(day) == anchor.plus_months(count * billing.period.months)
  }
}
