// Compares whole decisions with a slow model, which is written from the rules' words and calls none
// of the library's functions. It would notice a rule that the code and its claims both have wrong.
import random
import time { Date }
import ./billing { Period }
import ./catalog { AddOn, Catalog, Plan, Prices }
import ./fixtures { date, days_after }
import ./guarantees { Event, Grant, Guarantee, Policy }
import ./history { Selection, SentNotice }
import ./migration { Correction, Customer, Decision, Move, Planner, Why }
import ./money { Amount, Cap, Money, Percent }
import ./open_days { Closed, Weekday }
import ./price_path { Hold, Step }
import ./rules { OldCatalog, OldPlan, Rules }

const last_day = date("9999-12-31")
const a_monday = date("2027-01-04")
const horizon_months = 400

// The old catalog's features, and the new one's.
type Feature = a | b | c | d | e
type Current = a | b | c | new_d | other_d | new_e

// The feature c has kept its name and has an equivalent too, and d has two. The feature e is gone:
// "new_e" is sold, but isn't an equivalent.
table replaces(current: Current, feature: Feature) -> Bool {
  :a                 | :a => true
  :b                 | :b => true
  :b or :c           | :c => true
  :new_d or :other_d | :d => true
  _                  | _  => false
}

table months_in(period: Period) -> Int {
  :monthly   => 1
  :quarterly => 3
  :yearly    => 12
}

// The planning days. From the 30th, nearby dates are the ends of months and a leap day.
table Today  | text: Str {
  ordinary   | "2027-01-06"
  leap_year  | "2028-01-30"
  last_years | "9996-10-30"
}

// Where the old catalog has a feature, apart from the customer's own plan.
type Source = extra | other_plan | both | nowhere

type Kind = late | paused
type Dollars = Int where 0 <= it <= 12
type Count = Int where 0 <= it <= 30
type DayOffset = Int where -3 <= it <= 3
type MonthOffset = Int where -30 <= it <= 30

// Each date is within a few days of a whole number of months from today, so that dates often tie.
data When { months: MonthOffset, days: DayOffset }

type Term = for_life | through(When) | months(Count)

type SoldWith = any_plan | first_plan | no_plan

data Product {
  dollars: Dollars,  // for each month of a bill
  features: [Current; 2],
  not_sold_by: Period?,
  sold_with: SoldWith = :any_plan,  // if it's an add-on
}

data Promise {
  since: When,
  lock: Term?,
  notice_weeks: Count = 0,
  percent: Count? = none,
  dimes_a_year: Count? = none,
  protects: Feature? = none,
  forfeited_by: Kind,
}

// Each closure is its first day, and how many more follow it.
data Office { weekdays: [Weekday?; 6] = [none; 6], closures: [(When, Count)?; 3] = [none; 3] }

data World {
  today: Today,
  office: Office = Office {},
  plans: [Product; 3],
  add_ons: [Product; 4],
  promises: [Promise?; 3],
  events: [(Kind, When); 2],
  period: Period,
  anchor: When,
  plan_dollars: Dollars,
  plan_features: [Feature; 2],
  sources: [Source; 5] = [:extra; 5],  // one for each Feature
  own_dollars: Dollars? = none,
  uses: [Feature; 3]? = none,
  last_rise: When?,
}

// A bundle that a record names: the one that a first run chooses, or that with one thing changed.
type Named = chosen | reordered | other_plan | other_add_ons

data Letter {
  renewal: Int where -1 <= it <= 14,  // counted from the first that's today or later
  lead_weeks: Count?,                 // or else 30 days, and then give or take `slip`
  slip: DayOffset,
  dollars: Dollars?,  // or else what they pay, and then plus `dimes`
  dimes: Count,
  names: Named,
}

// A notice for a day that's gone, at about the price that the customer pays now.
data OldLetter { months_ago: Int where 0 <= it <= 13, extra_cents: Int where -1 <= it <= 1 }

data History {
  moved_to: Named? = none,
  letters: [Letter?; 4] = [none; 4],
  old_letters: [OldLetter?; 3] = [none; 3],
}

fn World.first_day(self) -> Date { date(@today.text) }

fn World.day(self, when: When) -> Date {
  month = @first_day().plus_months(when.months) else panic("that's within the calendar")
  days_after(month, when.days)
}

fn World.old_cents(self, dollars: Dollars) -> Int { dollars * 99 * months_in(@period) }

// The rules are refused if they name a feature that neither catalog has, so that one is an extra.
fn World.source(self, feature: Feature) -> Source {
  source = @sources[Int(feature)]
  is_sold = @products().any(product => product.features.any(sold => sold.name == feature.name))
  if source is :nowhere and not is_sold { :extra } else { source }
}

fn World.features_in(self, place: Source) -> List<Feature> {
  Feature.all.filter(feature => @source(feature) == place or @source(feature) is :both)
}

// ---- The world as the library's input

fn price_of(product: Product, period: Period) -> Money? {
  if product.not_sold_by == period { return none }
  Money.units(product.dollars * 100 * months_in(period))
}

fn prices_of(product: Product) -> Prices {
  Prices {
    monthly: price_of(product, :monthly),
    quarterly: price_of(product, :quarterly),
    yearly: price_of(product, :yearly),
  }
}

fn World.catalog(self) -> Catalog {
  var catalog = Catalog { plans: [] }
  for at, product in @plans {
    features = product.features.map(current => "{current.name}")
    catalog.plans.push(Plan { id: "{at}", prices: prices_of(product), features })
  }

  for at, product in @add_ons {
    features = product.features.map(current => "{current.name}")
    var add_on = AddOn { id: "{at}", prices: prices_of(product), features }
    if product.sold_with is :first_plan { add_on.plans = ["0"] }
    if product.sold_with is :no_plan { add_on.plans = some([]) }
    catalog.add_ons.push(add_on)
  }

  for (feature, current) in [("c", Current.b), ("d", :new_d), ("d", :other_d)] {
    if @products().any(product => product.features.has(current)) {
      catalog.equivalents.get_or_insert(feature, []).push(current.name)
    }
  }

  catalog
}

fn World.guarantee(self, promise: Promise) -> Guarantee {
  var guarantee = Guarantee {
    notice_days: promise.notice_weeks * 7,
    forfeited_by: [promise.forfeited_by.name],
  }

  if promise.lock is some(term) {
    guarantee.price_lock = match term {
      :for_life => :for_life
      :through(last) => :through(@day(last))
      :months(count) => :months(count + 1)
    }
  }

  if promise.percent is not none or promise.dimes_a_year is not none {
    guarantee.cap = Cap {
      percent: promise.percent.map(percent => Percent.units(percent * 100)),
      amount: promise.dimes_a_year.map(dimes => Money.units(dimes * 10)),
    }
  }

  if promise.protects is some(feature) { guarantee.protects.push(feature.name) }
  guarantee
}

fn World.closed(self) -> Closed {
  dates = @office.closures
    .filter_map(each => each)
    .flat_map(((when, more)) => { @day(when).through(days_after(@day(when), more)) })

  Closed { weekdays: @office.weekdays.filter_map(each => each), dates }
}

fn World.rules(self) -> Rules {
  old_plan = OldPlan {
    period: @period,
    price: Money.units(@old_cents(@plan_dollars)),
    features: names(@plan_features),
  }

  other_plan = OldPlan { ..old_plan, features: names(@features_in(:other_plan)) }
  var rules = Rules {
    policy: Policy { notice_days: 30, cap: Cap { percent: 20, amount: 10 } },
    closed: @closed(),
    old_catalog: OldCatalog {
      plans: Map.of_pairs([("other", other_plan), ("old", old_plan)]),
      extras: names(@features_in(:extra)),
    },
    new_catalog: @catalog(),
  }

  for at, promise in @promises.filter_map(each => each) {
    rules.guarantees["{at}"] = @guarantee(promise)
  }

  rules
}

fn World.first_record(self) -> Customer {
  var customer = Customer {
    id: "ann",
    plan: "old",
    billing_anchor: @day(@anchor),
    price: @own_dollars.map(dollars => Money.units(@old_cents(dollars))),
    uses: @uses.map(features => names(features)),
    last_rise_on: @last_rise.map(when => @day(when)),
    events: @events.map(((kind, when)) => Event { kind: kind.name, on: @day(when) }),
  }

  for at, promise in @promises.filter_map(each => each) {
    customer.guarantees.push(Grant { guarantee: "{at}", since: @day(promise.since) })
  }

  customer
}

fn World.real_decision(self, customer: Customer, today: Date) -> Decision {
  Planner.new(@rules(), today).decide_all([customer])[0]
}

fn World.selection(self, named: Named) -> Selection {
  var bundle = Selection { plan: "0" }
  if @real_decision(@first_record(), @first_day()).outcome is :moves(move) {
    bundle = Selection { plan: move.plan, add_ons: move.add_ons }
  }

  match named {
    :chosen => {}
    :reordered => bundle.add_ons.reverse()
    :other_plan => bundle.plan = if bundle.plan == "0" { "1" } else { "0" }
    :other_add_ons => if bundle.add_ons.pop() is none { bundle.add_ons.push("0") }
  }

  bundle
}

fn World.record(self, history: History) -> Customer {
  var customer = @first_record()
  cents = @old_cents(@own_dollars else @plan_dollars)
  if history.moved_to is some(named) {
    customer.moved_to = @selection(named)
    customer.price = Money.units(cents)
  }

  var first = 0
  while @renewal(first) is some(day) and day < @first_day() { first += 1 }
  for letter in history.letters.filter_map(each => each) {
    on = @renewal(first + letter.renewal) else continue
    if on >= @first_day() and customer.notices.any(notice => notice.on == on) { continue }

    due = on.plus_days(letter.slip - (letter.lead_weeks.map(weeks => weeks * 7) else 30))
    base = letter.dollars.map(dollars => @old_cents(dollars)) else cents
    bundle = @selection(letter.names)
    customer.notices.push(SentNotice {
      sent_on: if due is some(day) and day < @first_day() { day } else { @first_day() },
      on,
      to: Money.units(base + letter.dimes * 10),
      plan: bundle.plan,
      add_ons: bundle.add_ons,
    })
  }

  for letter in history.old_letters.filter_map(each => each) {
    on = @day(When { months: -letter.months_ago, days: -1 })
    to = Money.of(Money.units(cents) + Amount.units(letter.extra_cents)) else continue
    customer.notices.push(SentNotice { sent_on: days_after(on, -30), on, to, plan: "0" })
  }

  customer
}

fn World.renewal(self, count: Int) -> Date? {
  if count < 0 { none } else { @day(@anchor).plus_months(count * months_in(@period)) }
}

fn names(features: [Feature]) -> List<Text> { features.map(feature => "{feature.name}") }

// ---- The model

fn World.products(self) -> List<Product> { copy @plans[..] + copy @add_ons[..] }

// Each product has two of the three periods, so an add-on shares one with every plan.
fn World.on_sale(self) -> List<Product> {
  copy @plans[..] + @add_ons.filter(product => product.sold_with is not :no_plan)
}

fn keep(products: [Product], feature: Feature) -> Bool {
  products.any(product => product.features.any(current => replaces(current, feature)))
}

fn World.valid_promises(self) -> List<Promise> {
  @promises.filter_map(each => each).filter(promise => {
    not @events.any(((kind, when)) => {
      kind == promise.forfeited_by and @day(promise.since) < @day(when) <= @first_day()
    })
  })
}

fn World.protection_counts(self, feature: Feature) -> Bool {
  @plan_features.has(feature)
    or (@uses is some(own) and own.has(feature))
    or @features_in(:extra).has(feature)
    or not (@features_in(:other_plan).has(feature) or @plan_features.has(feature))
}

data Choice { cents: Int, plan: Text, add_ons: List<Text> }

// Tries every plan with every subset of the add-ons.
fn World.best_choice(self, needed: [Feature]) -> Choice? {
  var choices = List<Choice>()
  for at, plan in @plans {
    for subset in 0..16 {
      picks = [0, 1, 2, 3].filter(bit => ((subset >> bit) & 1) == 1)
      add_ons = picks.map(pick => @add_ons[pick])
      products = add_ons + [plan]
      if at > 0 and add_ons.any(product => product.sold_with is :first_plan) { continue }
      if add_ons.any(product => product.sold_with is :no_plan) { continue }
      if products.any(product => product.not_sold_by == @period) { continue }
      if needed.all(feature => keep(products, feature)) {
        cents = products.sum(product => product.dollars * 100 * months_in(@period))
        choices.push(Choice { cents, plan: "{at}", add_ons: picks.map(pick => "{pick}") })
      }
    }
  }

  choices.min_by(choice => choice.rank())
}

// Of two bundles that first differ in one add-on, the one that has it ranks first.
fn Choice.rank(self) -> (Int, Int, Text, List<Bool>) {
  (@cents, @add_ons.size, @plan, List.filled_by(4, at => not @add_ons.has("{at}")))
}

fn World.is_locked(self, valid: [Promise], day: Date) -> Bool {
  valid.any(
    promise => promise.lock is some(term) and match term {
      :for_life => true
      :through(last) => day <= @day(last)
      :months(count) => not has_passed(count + 1, @day(promise.since), day)
    }
  )
}

fn has_passed(months: Int, since: Date, day: Date) -> Bool {
  since.plus_months(months) is some(end) and day >= end
}

fn World.largest_rise(self, valid: [Promise], cents: Int) -> Int {
  percent = min(valid.filter_map(promise => promise.percent).min() else 20, 20)
  dimes = valid.filter_map(promise => promise.dimes_a_year).min() else 100
  min(cents * percent / 100, dimes * 10 * months_in(@period) / 12)
}

fn last_open_by(latest: Date, closed: Closed) -> Date {
  var day = latest
  while closed.dates.has(day) or closed.weekdays.has(weekday_of(day)) { day = days_after(day, -1) }
  day
}

fn weekday_of(day: Date) -> Weekday { Weekday.all[time.days_between(a_monday, day).floor_mod(7)] }

fn is_same(bundle: Selection?, plan: Text, add_ons: [Text]) -> Bool {
  bundle is some(own) and own.plan == plan and own.add_ons.sorted() == add_ons.sorted()
}

// The path as far as `end`, and the bundle and price that it has reached by then.
data Walk {
  steps: List<Step> = [],
  bundle: Selection?,
  cents: Int,
  end: Date = last_day,
  to_correct: List<Correction> = [],
}

// Visits every renewal, and makes a change whenever no promise or notice forbids it. With no chosen
// bundle, it only looks at the notices.
fn World.walk(self, customer: Customer, chosen: Selection?, target: Int) -> Walk {
  valid = @valid_promises()
  days = max(valid.map(promise => promise.notice_weeks * 7).max() else 0, 30)
  closed = @closed()
  var walk = Walk { bundle: customer.moved_to, cents: @old_cents(@own_dollars else @plan_dollars) }
  var last_rise = @last_rise.map(when => @day(when))
  for month in 0..horizon_months {
    day = @day(@anchor).plus_months(month) else return Walk { ..walk, end: last_day }
    walk.end = day
    if month % months_in(@period) != 0 or day < @first_day() { continue }

    latest = days_after(day, -days)
    notice_on = last_open_by(latest, closed)
    notice = customer.notices.first_where(each => each.on == day)
    fault: Why? = if notice is some(sent) { fault_in(sent, chosen, latest) } else { none }
    is_open = if customer.notices.any(each => each.on >= day) {
      notice is not none and fault is none
    } else {
      notice_on >= @first_day()
    }

    if is_open and chosen is some(bundle) {
      must_wait =
        @is_locked(valid, day) or last_rise is some(last) and not has_passed(12, last, day)
      most = walk.cents + if must_wait { 0 } else { @largest_rise(valid, walk.cents) }
      next = min(min(target, most), notice?.to.units else target)
      if next > walk.cents { last_rise = day }
      if next != walk.cents or not is_same(walk.bundle, bundle.plan, bundle.add_ons) {
        (from, to) = (Money.units(walk.cents), Money.units(next))
        walk.steps.push(Step { notice_on, on: day, from, to, sent_on: notice?.sent_on })
      }

      walk.bundle = bundle
      walk.cents = next
    }

    if notice is some(sent) {
      if walk.cents != sent.to.units or not is_same(walk.bundle, sent.plan, sent.add_ons) {
        walk.to_correct.push(Correction { on: day, why: fault else :lower_price })
      }
    }
  }

  walk
}

fn fault_in(notice: SentNotice, chosen: Selection?, due: Date) -> Why? {
  if chosen is none { return :stays }
  if not is_same(chosen, notice.plan, notice.add_ons) { return :other_bundle }
  if notice.sent_on > due { :too_late } else { none }
}

fn World.warnings(self, customer: Customer, steps: [Step]) -> List<Date> {
  past = customer.notices.filter(notice => notice.on < @first_day())
  suspects = past.filter(notice => {
    earlier = past.filter(other => other.on < notice.on).map(other => other.to.units)
    notice.to.units == @old_cents(@own_dollars else @plan_dollars)
      and notice.to.units > (earlier.max() else @old_cents(@plan_dollars))
      and not (customer.last_rise_on is some(last) and last >= notice.on)
      and steps.any(step => step.to > step.from and not has_passed(12, notice.on, step.on))
  })

  Set.of(suspects.map(notice => notice.on)).keys()
}

fn World.expect_path(self, valid: [Promise], move: Move, walk: Walk) {
  steps = move.path.steps.filter(step => step.on <= walk.end)
  expect steps == walk.steps
  expect move.path.steady_price?.units
    == if move.path.steps.is_empty() { some(walk.cents) } else { none }

  is_below = walk.cents < move.list_price.units
  if walk.cents == move.list_price.units {
    expect move.path.held_by is none and move.path.steps == steps
  } else if is_below and @is_locked(valid, last_day) {
    expect move.path.held_by == Hold.price_lock and move.path.steps == steps
  } else if is_below and @largest_rise(valid, walk.cents) == 0 {
    expect move.path.held_by == Hold.cap_below_a_cent and move.path.steps == steps
  } else if walk.end == last_day {
    expect move.path.held_by == Hold.calendar_ends
  } else {
    expect move.path.steps.size > steps.size
  }
}

fn expect_agreement(world: World, history: History = History {}) {
  valid = world.valid_promises()
  protected = valid
    .filter_map(promise => promise.protects)
    .filter(feature => world.protection_counts(feature))
  customer = world.record(history)
  decision = world.real_decision(customer, world.first_day())
  outcome = decision.outcome
  if outcome is :stays(_) {
    expect decision.to_correct == world.walk(customer, none, 0).to_correct
    expect decision.may_have_risen_on is none
  }

  stranded = protected.filter(feature => not keep(world.on_sale(), feature))
  if not stranded.is_empty() {
    expect outcome is :stays(:no_equivalent(listed)) and is_each_once(listed, stranded)
    return
  }

  used = if world.uses is some(own) { copy own[..] } else { copy world.plan_features[..] }
  needed = protected + used.filter(feature => keep(world.on_sale(), feature))
  choice = world.best_choice(needed) else {
    expect outcome is :stays(:not_sold_together(listed)) and is_each_once(listed, needed)
    return
  }

  chosen = Selection { plan: choice.plan, add_ons: choice.add_ons }
  cents = choice.cents
  walk = world.walk(customer, chosen, cents)
  has_moved = is_same(customer.moved_to, chosen.plan, chosen.add_ons)
  if walk.steps.is_empty() and not has_moved {
    expect outcome == :stays(:calendar_ends)
    return
  }

  move = outcome.move() else panic("the model moves this customer")
  expect (outcome is :moved(_)) == has_moved
  expect move.plan == chosen.plan and move.add_ons == chosen.add_ons
  expect move.list_price.units == cents
  expect is_each_once(move.lost_features, used.filter(feature => not needed.has(feature)))
  expect decision.to_correct == walk.to_correct
  expect [decision.may_have_risen_on].filter_map(day => day) == world.warnings(customer, walk.steps)
  world.expect_path(valid, move, walk)
}

fn is_each_once(listed: [Text], features: [Feature]) -> Bool {
  listed.sorted() == names(Feature.all.filter(feature => features.has(feature)))
}

test "a decision agrees with the model" (world: World) {
  expect_agreement(World { ..world, office: Office {} })
  expect_agreement(world)
}

test "a migration that's under way agrees with the model" (world: World, history: History) {
  expect_agreement(World { ..world, office: Office {} }, history)
  expect_agreement(world, history)
}

// A generated world seldom has a tie, so here the plans have nothing that's used, and the add-ons
// share out three features at one price.
fn World.with_ties(self, edit rng: random.Rng) -> World {
  var world = self
  for edit plan in world.plans { plan.features = [:new_e; 2] }
  for edit add_on in world.add_ons {
    add_on = @add_ons[0]
    for edit feature in add_on.features { feature = [Current.a, :c, :new_d][rng.below(3)] }
  }

  world
}

test "the order of a customer's features changes nothing but how they're listed" (
  world: World,
  history: History,
  seed: u32,
) {
  var rng = random.new(seed)
  for _ in 0..8 {
    expect_any_order_to_agree(world.with_ties(edit rng), history)
  }
}

fn expect_any_order_to_agree(world: World, history: History) {
  uses = [Feature.a, :c, :d]
  tied = World { ..world, uses }
  expect_agreement(tied, history)
  customer = tied.record(history)
  first = tied.real_decision(customer, tied.first_day())
  for order in [[0, 2, 1], [1, 0, 2], [1, 2, 0], [2, 0, 1], [2, 1, 0]] {
    reordered = Customer { ..customer, uses: names(order.map(at => uses[at])) }
    expect with_sorted_features(tied.real_decision(reordered, tied.first_day()))
      == with_sorted_features(first)
  }
}

fn with_sorted_features(take decision: Decision) -> Decision {
  match edit decision.outcome {
    :moves(move) | :moved(move) => move.lost_features.sort()
    :stays(:not_sold_together(features)) => features.sort()
    :stays(_) => {}
  }

  decision
}

// A generated world seldom has a rise that waits on exactly one of these days.
test "a lock or a last rise that runs out around a renewal agrees with the model" {
  edge = When { months: -2, days: each(-3..=3) }
  (lock, last_rise): (Term?, When?) = each(
    (some(Term.through(When { ..edge, months: 10 })), none),
    (some(Term.months(11)), none),
    (none, some(edge)),
  )

  product = Product { dollars: 9, features: [:a, :b], not_sold_by: none }
  expect_agreement(World {
    today: each(Today.all),
    plans: [product; 3],
    add_ons: [product; 4],
    promises: [Promise { since: edge, lock, forfeited_by: :late }, none, none],
    events: [(:paused, edge); 2],
    period: each(Period.all),
    anchor: When { months: -14, days: each(-1..=1) },
    plan_dollars: 8,
    plan_features: [:a, :b],
    last_rise,
  })
}

test "a protection agrees with the model, wherever its feature is recorded" {
  feature = each(Feature.b, Feature.d, Feature.e)
  plan = Product { dollars: 5, features: [:a, :a], not_sold_by: none }
  add_on = Product { ..plan, features: [:b, :new_d], not_sold_by: :yearly }
  long_ago = When { months: -14, days: 0 }
  promise = Promise { since: long_ago, lock: none, protects: feature, forfeited_by: :late }
  expect_agreement(World {
    today: :ordinary,
    plans: [plan; 3],
    add_ons: [add_on; 4],
    promises: [promise, none, none],
    events: [(:paused, long_ago); 2],
    period: each(Period.monthly, Period.yearly),
    anchor: long_ago,
    plan_dollars: 8,
    plan_features: [:a, each(Feature.a, feature)],
    sources: [each(Source.all); 5],
    uses: if each(true, false) { [:a, :a, each(Feature.a, feature)] } else { none },
    last_rise: none,
  })
}

// A customer who pays 7.92 a month for a bundle that's 9.00, with a cap of 0.83.
fn simple_world(period: Period, lock: Term?) -> World {
  product = Product { dollars: 9, features: [:a, :b], not_sold_by: none }
  long_ago = When { months: -14, days: 0 }
  World {
    today: :ordinary,
    plans: [product; 3],
    add_ons: [product; 4],
    promises: [Promise { since: long_ago, lock, forfeited_by: :late }, none, none],
    events: [(:paused, long_ago); 2],
    period,
    anchor: long_ago,
    plan_dollars: 8,
    plan_features: [:a, :b],
    last_rise: none,
  }
}

// The first is for today's renewal.
fn two_letters() -> [Letter?; 4] {
  first = Letter {
    renewal: 0,
    lead_weeks: none,
    slip: each(0, 1),
    dollars: each(some(7), none),
    dimes: each(0, 30),
    names: each(Named.chosen, Named.other_add_ons),
  }

  second = Letter { ..first, renewal: each(1, 12), slip: 0, names: :chosen, dimes: each(0, 5) }
  [second, first, none, none]
}

test "two notices agree with the model, however they bear on each other" {
  world = simple_world(:monthly, each(none, some(Term.for_life)))
  moved_to = each(none, some(Named.chosen), some(Named.other_add_ons))
  expect_agreement(world, History { moved_to, letters: two_letters() })
}

test "a notice for the calendar's last renewal agrees with the model" {
  world = World { ..simple_world(:yearly, none), today: :last_years, plan_dollars: each(8, 12) }
  names = each(Named.chosen, Named.other_plan)
  letter = Letter { renewal: 2, lead_weeks: none, slip: 0, dollars: none, dimes: 0, names }
  moved_to = each(none, some(Named.chosen))
  expect_agreement(world, History { moved_to, letters: [letter, none, none, none] })
}

// The old plan is 6.93 or 7.92, and the customer pays 7.92. The first rise is a month from today.
test "a warning agrees with the model, whatever the earlier notice and the last rise" {
  months_ago = each(0, 10, 11)
  last_rise = each(none, some(When { months: -months_ago, days: each(-2, -1) }))
  base = simple_world(:monthly, none)
  world = World { ..base, plan_dollars: each(7, 8), own_dollars: 8, last_rise }
  other = OldLetter { months_ago: months_ago + each(0, 2), extra_cents: each(-1..=1) }
  old_letters = [OldLetter { months_ago, extra_cents: 0 }, other, none]
  expect_agreement(world, History { old_letters })
}

// Today is a Wednesday, and the first notice is due within three days of it, unless that's closed.
fn world_with_closed_days() -> World {
  weekdays: [Weekday?; 6] = each(
    [:saturday, :sunday, none, none, none, none],
    [:wednesday, :thursday, none, none, none, none],
    [:monday, :tuesday, :wednesday, :thursday, :friday, :sunday],
  )

  closure = each(none, some((When { months: 0, days: 1 }, 30)))
  World {
    ..simple_world(each(Period.monthly, Period.yearly), none),
    office: Office { weekdays, closures: [closure, none, none] },
    anchor: When { months: -11, days: each(-3..=2) },
  }
}

test "closed days around today agree with the model" {
  slip = each(-1..=1)
  letter = Letter { renewal: 0, lead_weeks: none, slip, dollars: none, dimes: 0, names: :chosen }
  letters = [each(none, some(letter)), none, none, none]
  expect_agreement(world_with_closed_days(), History { letters })
}

// ---- Rule 10

// Returns the record as it is on a later day, and the steps that are left. On that day itself, a
// notice may have gone out or not, and a step may have been recorded or not.
fn carry_out(
  take customer: Customer,
  move: Move,
  notices_until: Date,
  steps_until: Date,
) -> (Customer, List<Step>) {
  var left = List<Step>()
  for planned in move.path.steps {
    var step = planned
    if step.sent_on is none and step.notice_on <= notices_until {
      step.sent_on = step.notice_on
      customer.notices.insert(0, SentNotice {
        sent_on: step.notice_on,
        on: step.on,
        to: step.to,
        plan: move.plan,
        add_ons: move.add_ons,
      })
    }

    if step.on > steps_until {
      left.push(step)
    } else {
      customer.moved_to = Selection { plan: move.plan, add_ons: move.add_ons }
      customer.price = step.to
      if step.to > step.from { customer.last_rise_on = step.on }
    }
  }

  (customer, left)
}

fn expect_later_runs_to_agree(world: World, history: History) {
  // An event that came between two runs would be a change.
  var customer = world.record(history)
  customer.events.retain(event => event.on <= world.first_day())
  first = world.real_decision(customer, world.first_day())
  move = first.outcome.move() else return

  var days: List<Date> = [world.first_day()]
  for step in move.path.steps.first_items(3) {
    for day in [step.notice_on, step.on] {
      days.append([-1, 0, 1].filter_map(count => day.plus_days(count)))
    }
  }

  for today in days.filter(day => day >= world.first_day()) {
    yesterday = days_after(today, -1)
    for (sent, taken) in [(yesterday, yesterday), (today, yesterday), (today, today)] {
      (record, left) = carry_out(customer, move, sent, taken)
      later = world.real_decision(record, today)
      again = later.outcome.move() else panic("a later run moves this customer too")
      expect again.path.steps == left and again.path.held_by == move.path.held_by
      expect Move { ..again, path: move.path } == move
      expect (later.outcome is :moved(_)) == is_same(record.moved_to, move.plan, move.add_ons)
      expect later.to_correct == first.to_correct.filter(correction => correction.on >= today)
    }
  }
}

test "a later run gives exactly the steps that remained" (world: World, history: History) {
  for office in [Office {}, world.office] {
    expect_later_runs_to_agree(World { ..world, office }, History {})
    expect_later_runs_to_agree(World { ..world, office }, history)
  }
}

test "a later run gives the steps that remained after two notices" {
  world = simple_world(each(Period.monthly, Period.yearly), none)
  moved_to = each(none, some(Named.chosen))
  expect_later_runs_to_agree(world, History { moved_to, letters: two_letters() })
}

test "a later run gives the steps that remained, even on a closed day" {
  expect_later_runs_to_agree(world_with_closed_days(), History {})
}

// ---- A record that lacks its last rise

// This doesn't use the rule for a warning, since it knows when the price really rose. The customer
// starts at the old plan's price, and all of their notices are kept, so the record can show it.
fn expect_forgotten_rises_to_be_warned_of(world: World) {
  var customer = Customer { ..world.first_record(), price: none }
  customer.events.retain(event => event.on <= world.first_day())
  first = world.real_decision(customer, world.first_day())
  move = first.outcome.move() else return
  var rise_before = customer.last_rise_on
  for rise in move.path.steps.filter(step => step.to > step.from).first_items(3) {
    for today in [1, 40, 320, 370].filter_map(count => rise.on.plus_days(count)) {
      (record, _) = carry_out(customer, move, rise.on, rise.on)
      expect world.real_decision(record, today).may_have_risen_on is none
      for last_rise_on in [rise_before, none] {
        later = world.real_decision(Customer { ..record, last_rise_on }, today)
        is_too_soon = later.outcome.move() is some(again) and again.path.steps.any(step => {
          step.to > step.from and not has_passed(12, rise.on, step.on)
        })

        expect later.may_have_risen_on == if is_too_soon { some(rise.on) } else { none }
      }
    }

    rise_before = rise.on
  }
}

test "a forgotten rise is never followed too soon without a warning" (world: World) {
  expect_forgotten_rises_to_be_warned_of(world)
}

test "a forgotten rise is warned of, whether or not it came with the move" {
  world = simple_world(each(Period.all), each(none, some(Term.months(20))))
  expect_forgotten_rises_to_be_warned_of(World { ..world, plan_dollars: 6 })
}
