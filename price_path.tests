import ./billing { Period }
import ./fixtures { date, days_after }
import ./money { Amount, Cap, Percent }

const today = date("2027-01-06")
const usual = Terms { unlocked_on: today, notice_days: 30, caps: [Cap { percent: 10 }] }

fn paying(price: Money, anchor: Str = "2020-03-15", period: Period = :monthly) -> Account {
  Account { billing: Billing { anchor: date(anchor), period }, price }
}

fn path_for(account: Account, target: Money, terms: Terms = usual) -> PricePath {
  plan_path(account, target, terms, today) else panic("there's a renewal to move on")
}

fn summary(account: Account, target: Money, terms: Terms = usual) -> Text {
  path = path_for(account, target, terms)
  steps = path.steps.map(step => "{step.on} {step.to}").join(", ")
  if path.held_by is some(hold) { "{steps}, {hold.name}" } else { steps }
}

test "a price takes one capped step a year, each with its own notice" {
  expect path_for(paying(19.99), 24).steps == [
    Step { notice_on: date("2027-01-16"), on: date("2027-02-15"), from: 19.99, to: 21.98 },
    Step { notice_on: date("2028-01-16"), on: date("2028-02-15"), from: 21.98, to: 24 },
  ]
}

test "a renewal that's one day short of full notice is passed over" {
  expect summary(paying(20, "2020-02-05", :yearly), 21) == "2027-02-05 21.00"
  expect summary(paying(20, "2020-02-04", :yearly), 21) == "2028-02-04 21.00"
}

test "a lock holds the price but not the move" {
  expect summary(paying(20), 21, Terms { ..usual, unlocked_on: date("2027-06-15") })
    == "2027-02-15 20.00, 2027-06-15 21.00"
  expect summary(paying(20), 21, Terms { ..usual, unlocked_on: date("2027-06-16") })
    == "2027-02-15 20.00, 2027-07-15 21.00"
  expect summary(paying(20), 21, Terms { ..usual, unlocked_on: none })
    == "2027-02-15 20.00, price_lock"
}

test "a lower price applies at the move, even under a lock" {
  expect summary(paying(20), 5, Terms { ..usual, unlocked_on: none }) == "2027-02-15 5.00"
  expect summary(paying(20), 20) == "2027-02-15 20.00"
}

test "a rise before the migration starts the year" {
  expect summary(Account { ..paying(20), last_rise_on: date("2026-09-15") }, 21)
    == "2027-02-15 20.00, 2027-09-15 21.00"
}

test "a cap that allows less than a cent holds the price" {
  expect summary(paying(0), 21) == "2027-02-15 0.00, cap_below_a_cent"
  expect summary(paying(20), 21, Terms { ..usual, caps: [Cap { amount: 0.11 }] })
    == "2027-02-15 20.00, cap_below_a_cent"
}

test "a path stops at the end of the calendar" {
  path = path_for(paying(20), 1000, Terms { ..usual, caps: [Cap { amount: 0.12 }] })
  expect path.held_by == :calendar_ends
  expect path.steps.size == 7973
  expect plan_path(paying(20), 21, Terms { ..usual, notice_days: Int.max_value() }, today) is none
}

test "nobody moves with a new notice if no open day is left" {
  open_days = OpenDays.new(Closed { dates: [date("9999-12-30"), date("9999-12-31")] })
  account = paying(20, "2020-01-31")
  terms = Terms { ..usual, notice_days: 0 }
  expect plan_path(account, 21, terms, date("9999-12-30"), open_days: open_days) is none
  path = plan_path(account, 21, terms, date("9999-12-29"), open_days: open_days)
  expect path?.steps
    == [Step { notice_on: date("9999-12-29"), on: date("9999-12-31"), from: 20, to: 21 }]
}

test "a notice that went out before the calendar's first open day still counts" {
  (sent_on, on) = (date("0000-01-01"), date("0000-01-31"))
  progress = Progress { told: [Told { sent_on, on, to: 5, names_bundle: true }] }
  open_days = OpenDays.new(Closed { weekdays: [:saturday, :sunday] })
  expect plan_path(paying(20, "0000-01-31"), 5, usual, sent_on, progress, open_days)?.steps
    == [Step { notice_on: date("0000-01-03"), on, from: 20, to: 5, sent_on }]
}

type Offset = Int where 0 <= it <= 800
type Cents = Int where 0 <= it <= 3000
type Share = Int where 0 <= it <= 60

data Scene {
  anchor: Offset,
  period: Period,
  notice_days: Offset,
  lock_days: Offset,
  days_since_rise: Offset?,
  price: Cents,
  target: Cents,
  percent: Share,
}

// Visits every renewal up to `end`, and changes the price whenever the rules let it.
fn walk_renewals(scene: Scene, anchor: Date, end: Date) -> List<(Date, Int)> {
  var changes = List<(Date, Int)>(), cents: Int = scene.price
  var last_rise = scene.days_since_rise.map(days => days_after(today, -days))
  for count in 0..1000 {
    day = anchor.plus_months(count * scene.period.months) else panic("that's within 1,000 years")
    if day > end { break }
    waited = time.days_between(today, day)
    if waited < scene.notice_days { continue }

    is_too_soon = last_rise is some(last) and last.plus_months(12) is some(due) and day < due
    most = if waited < scene.lock_days or is_too_soon { 0 } else { cents * scene.percent / 100 }
    next = min(scene.target, cents + most)
    if next > cents { last_rise = day }
    if next != cents or changes.is_empty() { changes.push((day, next)) }
    cents = next
  }

  changes
}

test "a path matches a walk through every renewal" (scene: Scene) {
  anchor = days_after(date("2026-01-28"), scene.anchor)
  account = Account {
    billing: Billing { anchor, period: scene.period },
    price: Amount.units(scene.price),
    last_rise_on: scene.days_since_rise.map(days => days_after(today, -days)),
  }

  terms = Terms {
    unlocked_on: days_after(today, scene.lock_days),
    notice_days: scene.notice_days,
    caps: [Cap { percent: Percent.units(scene.percent * 100) }],
  }

  end = date("2100-01-01")
  steps = path_for(account, Amount.units(scene.target), terms).steps.filter(step => step.on <= end)
  expect steps.map(step => (step.on, step.to.units)) == walk_renewals(scene, anchor, end)
  expect steps.all(step => time.days_between(step.notice_on, step.on) == scene.notice_days)
}
