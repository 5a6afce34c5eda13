// Helpers that the tests share.
import time { Date }

pub fn date(text: Str) -> Date { Date.parse(text) else panic("a test has a malformed date") }

pub fn days_after(day: Date, count: Int) -> Date {
  day.plus_days(count) else panic("a test ran off the calendar")
}
