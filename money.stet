// Amounts of money, and the cap on how fast a price may rise.
pub module

import json { Json }

// An exact amount in whole cents, written with two places, as in 19.99.
pub type Amount = Decimal(2)
pub type Money = Amount where it >= 0
pub type Percent = Decimal(2) where it >= 0

// A limit on a yearly increase. If it has both parts, both apply.
pub data Cap {
  percent: Percent? = none,  // of the price before the increase
  amount: Money? = none,     // added to a whole year's bills
} where percent is not none or amount is not none, "needs a percent, an amount or both"

pub Cap is Json

// The rule in exact arithmetic, with no division and so no rounding.
pub spec fn is_within_cap(cap: Cap, cents: Int, rise_cents: Int, bills_per_year: Int) -> Bool {
  (if cap.percent is some(percent) { rise_cents * 10_000 <= cents * percent.units })
    and (if cap.amount is some(amount) { rise_cents * bills_per_year <= amount.units })
}

// Returns the price after one increase: as near to `target` as every one of the caps allows.
pub fn raise_toward(price: Money, target: Money, caps: [Cap], bills_per_year: Int) -> Money {
  require price <= target, bills_per_year >= 1
  claim price <= result <= target
  claim every cap in caps {
    is_within_cap(cap, price.units, result.units - price.units, bills_per_year)
  }

  // One cent more would pass the target or break a cap.
  claim result == target or any cap in caps {
    not is_within_cap(cap, price.units, result.units - price.units + 1, bills_per_year)
  }

  var rise = target.units - price.units
  for cap in caps {
    if cap.percent is some(percent) {
      // A percent has two places, so its units are ten-thousandths of the price.
      share = i128(price.units) * percent.units / 10_000
      if share < rise { rise = Int(share) }
    }

    if cap.amount is some(amount) { rise = min(rise, amount.units / bills_per_year) }
  }

  price + Amount.units(rise)
}
