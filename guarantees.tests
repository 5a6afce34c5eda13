import ./fixtures { date }

const policy = Policy { notice_days: 30, cap: Cap { percent: 10 } }

// The terms on 2027-01-06 of a customer who was given each of these on 2026-01-31.
fn terms_with(held: [Guarantee], events: [Event] = []) -> Terms {
  var guarantees = Map<Text, Guarantee>(), grants = List<Grant>()
  for index, guarantee in held {
    guarantees["{index}"] = guarantee
    grants.push(Grant { guarantee: "{index}", since: date("2026-01-31") })
  }

  terms_for(policy, guarantees, grants, events, date("2027-01-06"))
}

fn unlocked_on(locks: [Lock]) -> Date? {
  terms_with(locks.map(lock => Guarantee { price_lock: lock })).unlocked_on
}

test "a customer with no guarantees has the policy's terms" {
  expect terms_with([])
    == Terms { unlocked_on: date("2027-01-06"), notice_days: 30, caps: [policy.cap] }
}

test "a lock ends the day after its last" {
  expect unlocked_on([:through(date("2027-06-30"))]) == date("2027-07-01")
  expect unlocked_on([:months(24)]) == date("2028-01-31")
  expect unlocked_on([:months(13)]) == date("2027-02-28")
  expect unlocked_on([:months(6)]) == date("2027-01-06")
}

test "the longest lock wins, in any order" {
  expect unlocked_on([:months(24), :months(36), :months(12)]) == date("2029-01-31")
  expect unlocked_on([:for_life, :months(24)]) is none
  expect unlocked_on([:months(24), :for_life]) is none
}

test "a lock that outlasts the calendar never ends" {
  expect unlocked_on([:through(date("9999-12-31"))]) is none
  expect unlocked_on([:months(Int.max_value())]) is none
}

test "guarantees add up, and never weaken the policy" {
  generous = Guarantee { notice_days: 90, cap: Cap { amount: 12 }, protects: ["fax", "api"] }
  weak = Guarantee { notice_days: 7, cap: Cap { percent: 50 }, protects: ["api"] }
  terms = terms_with([generous, weak])
  expect terms.notice_days == 90
  expect terms.caps == [policy.cap, Cap { amount: 12 }, Cap { percent: 50 }]
  expect terms.protected == ["fax", "api"]
  expect terms_with([weak]).notice_days == 30
}

const fragile = Guarantee {
  price_lock: :for_life,
  notice_days: 90,
  cap: Cap { percent: 1 },
  protects: ["fax"],
  forfeited_by: ["late_payment", "downgrade"],
}

test "an event forfeits all of a guarantee that names it, and no other" {
  event = Event { kind: "downgrade", on: date(each("2026-02-01", "2027-01-06")) }
  sturdy = Guarantee { notice_days: 60 }
  expect terms_with([fragile, sturdy], [event]) == terms_with([sturdy])
}

test "an event of another kind, before the grant, on its day or in the future forfeits nothing" {
  events = [
    Event { kind: "late_payment", on: date("2027-01-07") },
    Event { kind: "upgrade", on: date("2026-06-01") },
    Event { kind: "late_payment", on: date("2026-01-31") },
    Event { kind: "downgrade", on: date("2025-12-01") },
  ]
  expect terms_with([fragile], events) == terms_with([fragile])
}
