// The days on which a subscription renews.
pub module

import json { Json }
import time { Date }

pub table Period | months: Int | bills_per_year: Int {
  monthly        | 1           | 12
  quarterly      | 3           | 4
  yearly         | 12          | 1
}

claim every period: Period { period.months * period.bills_per_year == 12 }

pub Period is Json

// A subscription renews on `anchor`, and at each whole number of periods after it. In a month
// that's too short for the anchor's day, it renews on the last day.
pub data Billing { anchor: Date, period: Period }

pub spec fn is_renewal(billing: Billing, day: Date) -> Bool {
  months = (day.year * 12 + day.month) - (billing.anchor.year * 12 + billing.anchor.month)
  months >= 0
    and months % billing.period.months == 0
    and day.day == min(billing.anchor.day, time.days_in_month(day.year, day.month))
}

// Returns the first renewal on or after `earliest`, or none if that's beyond the year 9999.
pub fn Billing.next_renewal(self, earliest: Date) -> Date? {
  claim if result is some(renewal) { renewal >= earliest and is_renewal(self, renewal) }
  claim every day: Date {
    if day >= earliest and is_renewal(self, day) { result is some(renewal) and renewal <= day }
  }

  // Counting from the anchor brings the 31st back after a short month.
  months = max(months_apart(@anchor, earliest), 0).round_up(@period.months)
  renewal = try @anchor.plus_months(months)
  if renewal >= earliest { renewal } else { @anchor.plus_months(months + @period.months) }
}

// Counts calendar months, whatever the days are.
fn months_apart(from: Date, to: Date) -> Int { (to.year - from.year) * 12 + to.month - from.month }
