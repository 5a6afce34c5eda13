// Compares whole decisions with a slow model, which is written from the rules' words and calls none
// of the library's functions. It checks what the proofs leave open: that nobody is kept back, held
// or protected without a reason.
import time { Date }
import ./catalog { AddOn, Catalog, Plan, Prices }
import ./fixtures { date, days_after }
import ./guarantees { Event, Grant, Guarantee, Policy }
import ./migration { Customer, Outcome, Planner }
import ./money { Cap, Money, Percent }
import ./rules { OldCatalog, OldPlan, Rules }

const today = date("2027-01-06")
const horizon = date("2060-01-01")

type Feature = a | b | c | d | e
type Kind = late | paused
type Dollars = Int where 0 <= it <= 12
type Offset = Int where -3 <= it <= 3
type Month = Int where 0 <= it <= 30

data Product { dollars: Dollars, features: [Feature; 2], is_monthly: Bool, first_plan_only: Bool }

data Promise {
  since: Offset,
  lock_months: Month,
  notice_weeks: Month,
  percent: Month?,
  protects: Feature?,
  forfeited_by: Kind,
}

data World {
  plans: [Product; 3],
  add_ons: [Product; 4],
  promises: [Promise?; 3],
  events: [(Kind, Offset); 2],
  uses: [Feature; 3],
  dollars: Dollars,
  anchor: Month,
}

// The old catalog has the features a to e. In the new one, d has become "new d", and e is gone,
// though "new e" is sold, which isn't an equivalent.
fn new_name(feature: Feature) -> Text {
  if feature is :d | :e { "new {feature.name}" } else { feature.name }
}

fn prices_of(product: Product) -> Prices {
  price = Money.units(product.dollars * 100)
  if product.is_monthly { Prices { monthly: price } } else { Prices { yearly: price } }
}

fn catalog_of(world: World) -> Catalog {
  var catalog = Catalog { plans: [] }
  for at, product in world.plans {
    features = product.features.map(new_name)
    catalog.plans.push(Plan { id: "{at}", prices: prices_of(product), features })
  }

  for at, product in world.add_ons {
    features = product.features.map(new_name)
    var add_on = AddOn { id: "{at}", prices: prices_of(product), features }
    if product.first_plan_only { add_on.plans = ["0"] }
    catalog.add_ons.push(add_on)
  }

  if is_sold(world, :d) { catalog.equivalents["d"] = ["new d"] }
  catalog
}

fn guarantee_of(promise: Promise) -> Guarantee {
  var guarantee = Guarantee {
    notice_days: promise.notice_weeks * 7,
    cap: promise.percent.map(percent => Cap { percent: Percent.units(percent * 100) }),
    forfeited_by: [promise.forfeited_by.name],
  }

  if promise.lock_months > 0 { guarantee.price_lock = :months(promise.lock_months) }
  if promise.protects is some(feature) { guarantee.protects.push(feature.name) }
  guarantee
}

fn anchor_of(world: World) -> Date { days_after(date("2026-01-01"), world.anchor) }

fn real_outcome(world: World) -> Outcome {
  old_plan = OldPlan {
    period: :monthly,
    price: Money.units(world.dollars * 99),
    features: ["a", "b", "c", "d", "e"],
  }

  var rules = Rules {
    policy: Policy { notice_days: 30, cap: Cap { percent: 20, amount: 10 } },
    old_catalog: OldCatalog { plans: Map.of_pairs([("old", old_plan)]) },
    new_catalog: catalog_of(world),
  }

  var customer = Customer {
    id: "ann",
    plan: "old",
    billing_anchor: anchor_of(world),
    uses: world.uses.map(feature => "{feature.name}"),
    events: world.events.map(((kind, on)) => Event { kind: kind.name, on: days_after(today, on) }),
  }

  for at, promise in world.promises.filter_map(each => each) {
    rules.guarantees["{at}"] = guarantee_of(promise)
    customer.guarantees.push(Grant { guarantee: "{at}", since: days_after(today, promise.since) })
  }

  Planner.new(rules, today).decide(customer).outcome
}

fn is_sold(world: World, feature: Feature) -> Bool {
  has_it = world.plans.any(plan => plan.features.has(feature))
    or world.add_ons.any(add_on => add_on.features.has(feature))
  has_it and feature != :e
}

// Tries every plan with every subset of the add-ons.
fn lowest_cents(world: World, needed: [Feature]) -> Int? {
  var totals = List<Int>()
  for at, plan in world.plans {
    for subset in 0..16 {
      var products: List<Product> = [plan]
      for bit in 0..4 {
        if ((subset >> bit) & 1) == 1 { products.push(world.add_ons[bit]) }
      }

      if at > 0 and products[1..].any(product => product.first_plan_only) { continue }
      if not products.all(product => product.is_monthly) { continue }
      if needed.all(feature => products.any(product => product.features.has(feature))) {
        totals.push(products.sum(product => product.dollars * 100))
      }
    }
  }

  totals.min()
}

fn months_after(day: Date, count: Int) -> Date {
  day.plus_months(count) else panic("the horizon is within the calendar")
}

// Visits every renewal, and changes the price whenever no promise forbids it.
fn model_steps(world: World, valid: [Promise], target: Int) -> List<Text> {
  notice = max(valid.map(promise => promise.notice_weeks * 7).max() else 0, 30)
  percent = min(valid.filter_map(promise => promise.percent).min() else 20, 20)
  var steps = List<Text>(), cents = world.dollars * 99, last_rise = -12
  for month in 0..500 {
    day = months_after(anchor_of(world), month)
    if day > horizon { break }
    if days_after(day, -notice) < today { continue }

    is_locked = valid.any(promise => {
      day < months_after(days_after(today, promise.since), promise.lock_months)
    })

    most = if is_locked or month < last_rise + 12 { 0 } else { min(cents * percent / 100, 83) }
    next = min(target, cents + most)
    if next > cents { last_rise = month }
    if next != cents or steps.is_empty() { steps.push("{days_after(day, -notice)} {day} {next}") }
    cents = next
  }

  steps
}

test "a decision agrees with the model" (world: World) {
  valid = world.promises.filter_map(each => each).filter(promise => {
    not world.events.any(((kind, on)) => kind == promise.forfeited_by and promise.since < on <= 0)
  })

  protected = valid.filter_map(promise => promise.protects)
  outcome = real_outcome(world)
  if protected.any(feature => not is_sold(world, feature)) {
    expect outcome is :stays(:no_equivalent(_))
    return
  }

  needed = protected + world.uses.filter(feature => is_sold(world, feature))
  target = lowest_cents(world, needed) else {
    expect outcome is :stays(:not_sold_together(_))
    return
  }

  :moves(move) = outcome else panic("the model moves this customer")
  expect move.list_price.units == target
  lost = world.uses.filter(feature => not is_sold(world, feature))
  expect Set.of(move.lost_features) == Set.of(lost.map(feature => "{feature.name}"))
  steps = move.path.steps.filter(step => step.on <= horizon)
  expect steps.map(step => "{step.notice_on} {step.on} {step.to.units}")
    == model_steps(world, valid, target)
}
