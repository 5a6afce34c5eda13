// Compares whole decisions with a slow model, which is written from the rules' words and calls none
// of the library's functions. It would notice a rule that the code and its claims both have wrong.
import time { Date }
import ./billing { Period }
import ./catalog { Bundle }
import ./fixtures { date, days_after }
import ./history { SentNotice }
import ./migration { Correction, Customer, Move, Why }
import ./money { Money }
import ./open_days { Closed, Weekday }
import ./price_path { Hold, Step }
import ./worlds {
  Current, Feature, History, Letter, Named, Office, OldLetter, Product, Promise, Source, Term,
  Today, When, World, months_in, names, simple_world, two_letters, world_with_closed_days,
}

const last_day = date("9999-12-31")
const a_monday = date("2027-01-04")
const horizon_months = 400

// The feature c has kept its name and has an equivalent too, and d has two. The feature e is gone:
// "new_e" is sold, but isn't an equivalent.
table replaces(current: Current, feature: Feature) -> Bool {
  :a                 | :a => true
  :b                 | :b => true
  :b or :c           | :c => true
  :new_d or :other_d | :d => true
  _                  | _  => false
}

// Each product has two of the three periods, so an add-on shares one with every plan.
fn World.on_sale(self) -> List<Product> {
  copy @plans[..] + @add_ons.filter(product => product.sold_with is not :no_plan)
}

fn keep(products: [Product], feature: Feature) -> Bool {
  products.any(product => product.features.any(current => replaces(current, feature)))
}

fn World.valid_promises(self) -> List<Promise> {
  @promises.filter_map(each => each).filter(promise => {
    not @events.any(((kind, when)) => {
      kind == promise.forfeited_by and @day(promise.since) < @day(when) <= @first_day()
    })
  })
}

fn World.protection_counts(self, feature: Feature) -> Bool {
  @plan_features.has(feature)
    or (@uses is some(own) and own.has(feature))
    or @features_in(:extra).has(feature)
    or not (@features_in(:other_plan).has(feature) or @plan_features.has(feature))
}

data Choice { cents: Int, bundle: Bundle }

// Tries every plan with every subset of the add-ons.
fn World.best_choice(self, needed: [Feature]) -> Choice? {
  var choices = List<Choice>()
  for at, plan in @plans {
    for subset in 0..16 {
      picks = [0, 1, 2, 3].filter(bit => ((subset >> bit) & 1) == 1)
      add_ons = picks.map(pick => @add_ons[pick])
      products = add_ons + [plan]
      if at > 0 and add_ons.any(product => product.sold_with is :first_plan) { continue }
      if add_ons.any(product => product.sold_with is :no_plan) { continue }
      if products.any(product => product.not_sold_by == @period) { continue }
      if needed.all(feature => keep(products, feature)) {
        cents = products.sum(product => product.dollars * 100 * months_in(@period))
        bundle = Bundle { plan: "{at}", add_ons: picks.map(pick => "{pick}") }
        choices.push(Choice { cents, bundle })
      }
    }
  }

  choices.min_by(choice => choice.rank())
}

// Of two bundles that first differ in one add-on, the one that has it ranks first.
fn Choice.rank(self) -> (Int, Int, Text, List<Bool>) {
  add_ons = @bundle.add_ons
  (@cents, add_ons.size, @bundle.plan, List.filled_by(4, at => not add_ons.has("{at}")))
}

fn World.is_locked(self, valid: [Promise], day: Date) -> Bool {
  valid.any(
    promise => promise.lock is some(term) and match term {
      :for_life => true
      :through(last) => day <= @day(last)
      :months(count) => not has_passed(count + 1, @day(promise.since), day)
    }
  )
}

pub fn has_passed(months: Int, since: Date, day: Date) -> Bool {
  since.plus_months(months) is some(end) and day >= end
}

fn World.largest_rise(self, valid: [Promise], cents: Int) -> Int {
  percent = min(valid.filter_map(promise => promise.percent).min() else 20, 20)
  dimes = valid.filter_map(promise => promise.dimes_a_year).min() else 100
  min(cents * percent / 100, dimes * 10 * months_in(@period) / 12)
}

fn last_open_by(latest: Date, closed: Closed) -> Date {
  var day = latest
  while closed.dates.has(day) or closed.weekdays.has(weekday_of(day)) { day = days_after(day, -1) }
  day
}

fn weekday_of(day: Date) -> Weekday { Weekday.all[time.days_between(a_monday, day).floor_mod(7)] }

pub fn is_same(bundle: Bundle?, other: Bundle) -> Bool {
  bundle is some(own) and own.plan == other.plan and own.add_ons.sorted() == other.add_ons.sorted()
}

fn named_in(notice: SentNotice) -> Bundle { Bundle { plan: notice.plan, add_ons: notice.add_ons } }

// The path as far as `end`, and the bundle and price that it has reached by then.
data Walk {
  steps: List<Step> = [],
  bundle: Bundle?,
  cents: Int,
  end: Date = last_day,
  to_correct: List<Correction> = [],
}

// Visits every renewal, and makes a change whenever no promise or notice forbids it. With no chosen
// bundle, it only looks at the notices.
fn World.walk(self, customer: Customer, chosen: Bundle?, target: Int) -> Walk {
  valid = @valid_promises()
  days = max(valid.map(promise => promise.notice_weeks * 7).max() else 0, 30)
  closed = @closed()
  var walk = Walk { bundle: customer.moved_to, cents: @old_cents(@own_dollars else @plan_dollars) }
  var last_rise = @last_rise.map(when => @day(when))
  for month in 0..horizon_months {
    day = @day(@anchor).plus_months(month) else return Walk { ..walk, end: last_day }
    walk.end = day
    if month % months_in(@period) != 0 or day < @first_day() { continue }

    latest = days_after(day, -days)
    notice_on = last_open_by(latest, closed)
    notice = customer.notices.first_where(each => each.on == day)
    fault: Why? = if notice is some(sent) { fault_in(sent, chosen, latest) } else { none }
    may_change = if customer.notices.any(each => each.on >= day) {
      notice is not none and fault is none
    } else {
      notice_on >= @first_day()
    }

    if may_change and chosen is some(bundle) {
      must_wait =
        @is_locked(valid, day) or last_rise is some(last) and not has_passed(12, last, day)
      most = walk.cents + if must_wait { 0 } else { @largest_rise(valid, walk.cents) }
      next = min(min(target, most), notice?.to.units else target)
      if next > walk.cents { last_rise = day }
      if next != walk.cents or not is_same(walk.bundle, bundle) {
        (from, to) = (Money.units(walk.cents), Money.units(next))
        walk.steps.push(Step { notice_on, on: day, from, to, sent_on: notice?.sent_on })
      }

      walk.bundle = bundle
      walk.cents = next
    }

    if notice is some(sent) {
      if walk.cents != sent.to.units or not is_same(walk.bundle, named_in(sent)) {
        walk.to_correct.push(Correction { on: day, why: fault else :lower_price })
      }
    }
  }

  walk
}

fn fault_in(notice: SentNotice, chosen: Bundle?, due: Date) -> Why? {
  if chosen is none { return :stays }
  if not is_same(chosen, named_in(notice)) { return :other_bundle }
  if notice.sent_on > due { :too_late } else { none }
}

fn World.warnings(self, customer: Customer, steps: [Step]) -> List<Date> {
  past = customer.notices.filter(notice => notice.on < @first_day())
  suspects = past.filter(notice => {
    earlier = past.filter(other => other.on < notice.on).map(other => other.to.units)
    notice.to.units == @old_cents(@own_dollars else @plan_dollars)
      and notice.to.units > (earlier.max() else @old_cents(@plan_dollars))
      and not (customer.last_rise_on is some(last) and last >= notice.on)
      and steps.any(step => step.to > step.from and not has_passed(12, notice.on, step.on))
  })

  Set.of(suspects.map(notice => notice.on)).keys()
}

fn World.expect_path(self, valid: [Promise], move: Move, walk: Walk) {
  steps = move.path.steps.filter(step => step.on <= walk.end)
  expect steps == walk.steps
  expect move.path.steady_price?.units
    == if move.path.steps.is_empty() { some(walk.cents) } else { none }

  is_below = walk.cents < move.list_price.units
  if walk.cents == move.list_price.units {
    expect move.path.held_by is none and move.path.steps == steps
  } else if is_below and @is_locked(valid, last_day) {
    expect move.path.held_by == Hold.price_lock and move.path.steps == steps
  } else if is_below and @largest_rise(valid, walk.cents) == 0 {
    expect move.path.held_by == Hold.cap_below_a_cent and move.path.steps == steps
  } else if walk.end == last_day {
    expect move.path.held_by == Hold.calendar_ends
  } else {
    expect move.path.steps.size > steps.size
  }
}

pub fn expect_agreement(world: World, history: History = History {}) {
  valid = world.valid_promises()
  protected = valid
    .filter_map(promise => promise.protects)
    .filter(feature => world.protection_counts(feature))
  customer = world.record(history)
  decision = world.real_decision(customer, world.first_day())
  outcome = decision.outcome
  if outcome is :stays(_) {
    expect decision.to_correct == world.walk(customer, none, 0).to_correct
    expect decision.may_have_risen_on is none
  }

  stranded = protected.filter(feature => not keep(world.on_sale(), feature))
  if not stranded.is_empty() {
    expect outcome is :stays(:no_equivalent(listed)) and is_each_once(listed, stranded)
    return
  }

  used = if world.uses is some(own) { copy own[..] } else { copy world.plan_features[..] }
  needed = protected + used.filter(feature => keep(world.on_sale(), feature))
  choice = world.best_choice(needed) else {
    expect outcome is :stays(:not_sold_together(listed)) and is_each_once(listed, needed)
    return
  }

  chosen = choice.bundle
  cents = choice.cents
  walk = world.walk(customer, chosen, cents)
  has_moved = is_same(customer.moved_to, chosen)
  if walk.steps.is_empty() and not has_moved {
    expect outcome == :stays(:calendar_ends)
    return
  }

  move = outcome.move() else panic("the model moves this customer")
  expect (outcome is :moved(_)) == has_moved
  expect move.plan == chosen.plan and move.add_ons == chosen.add_ons
  expect move.list_price.units == cents
  expect is_each_once(move.lost_features, used.filter(feature => not needed.has(feature)))
  expect decision.to_correct == walk.to_correct
  expect [decision.may_have_risen_on].filter_map(day => day) == world.warnings(customer, walk.steps)
  world.expect_path(valid, move, walk)
}

fn is_each_once(listed: [Text], features: [Feature]) -> Bool {
  listed.sorted() == names(Feature.all.filter(feature => features.has(feature)))
}

test "a decision agrees with the model" (world: World) {
  expect_agreement(World { ..world, office: Office {} })
  expect_agreement(world)
}

test "a migration that's under way agrees with the model" (world: World, history: History) {
  expect_agreement(World { ..world, office: Office {} }, history)
  expect_agreement(world, history)
}

// A generated world seldom has a rise that waits on exactly one of these days.
test "a lock or a last rise that runs out around a renewal agrees with the model" {
  edge = When { months: -2, days: each(-3..=3) }
  (lock, last_rise): (Term?, When?) = each(
    (some(Term.through(When { ..edge, months: 10 })), none),
    (some(Term.months(11)), none),
    (none, some(edge)),
  )

  expect_agreement(World {
    ..simple_world(each(Period.all), none),
    today: each(Today.all),
    promises: [Promise { since: edge, lock, forfeited_by: :late }, none, none],
    events: [(:paused, edge); 2],
    anchor: When { months: -14, days: each(-1..=1) },
    last_rise,
  })
}

test "a protection agrees with the model, wherever its feature is recorded" {
  feature = each(Feature.b, Feature.d, Feature.e)
  plan = Product { dollars: 5, features: [:a, :a], not_sold_by: none }
  add_on = Product { ..plan, features: [:b, :new_d], not_sold_by: :yearly }
  world = simple_world(each(Period.monthly, Period.yearly), none)
  promise = Promise { since: world.anchor, lock: none, protects: feature, forfeited_by: :late }
  expect_agreement(World {
    ..world,
    plans: [plan; 3],
    add_ons: [add_on; 4],
    promises: [promise, none, none],
    plan_features: [:a, each(Feature.a, feature)],
    sources: [each(Source.all); 5],
    uses: if each(true, false) { [:a, :a, each(Feature.a, feature)] } else { none },
  })
}

test "two notices agree with the model, however they bear on each other" {
  world = simple_world(:monthly, each(none, some(Term.for_life)))
  moved_to = each(none, some(Named.chosen), some(Named.other_add_ons))
  expect_agreement(world, History { moved_to, letters: two_letters() })
}

test "a notice for the calendar's last renewal agrees with the model" {
  world = World { ..simple_world(:yearly, none), today: :last_years, plan_dollars: each(8, 12) }
  names = each(Named.chosen, Named.other_plan)
  letter = Letter { renewal: 2, lead_weeks: none, slip: 0, dollars: none, dimes: 0, names }
  moved_to = each(none, some(Named.chosen))
  expect_agreement(world, History { moved_to, letters: [letter, none, none, none] })
}

// The old plan is 6.93 or 7.92, and the customer pays 7.92. The first rise is a month from today.
test "a warning agrees with the model, whatever the earlier notice and the last rise" {
  months_ago = each(0, 10, 11)
  last_rise = each(none, some(When { months: -months_ago, days: each(-2, -1) }))
  base = simple_world(:monthly, none)
  world = World { ..base, plan_dollars: each(7, 8), own_dollars: 8, last_rise }
  other = OldLetter { months_ago: months_ago + each(0, 2), extra_cents: each(-1..=1) }
  old_letters = [OldLetter { months_ago, extra_cents: 0 }, other, none]
  expect_agreement(world, History { old_letters })
}

test "closed days around today agree with the model" {
  slip = each(-1..=1)
  letter = Letter { renewal: 0, lead_weeks: none, slip, dollars: none, dimes: 0, names: :chosen }
  letters = [each(none, some(letter)), none, none, none]
  expect_agreement(world_with_closed_days(), History { letters })
}
