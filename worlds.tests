// Small worlds for generated tests: a catalog, one customer, their guarantees and their history,
// and the library's input that each stands for.
import time { Date }
import ./billing { Period }
import ./catalog { AddOn, Bundle, Catalog, Plan, Prices }
import ./fixtures { date, days_after }
import ./guarantees { Event, Grant, Guarantee, Policy }
import ./history { SentNotice }
import ./migration { Customer, Decision, Planner }
import ./money { Amount, Cap, Money, Percent }
import ./open_days { Closed, Weekday }
import ./rules { OldCatalog, OldPlan, Rules }

// The old catalog's features, and the new one's.
pub type Feature = a | b | c | d | e
pub type Current = a | b | c | new_d | other_d | new_e

pub table months_in(period: Period) -> Int {
  :monthly   => 1
  :quarterly => 3
  :yearly    => 12
}

// The planning days. From the 30th, nearby dates are the ends of months and a leap day.
pub table Today | text: Str {
  ordinary      | "2027-01-06"
  leap_year     | "2028-01-30"
  last_years    | "9996-10-30"
}

// Where the old catalog has a feature, apart from the customer's own plan.
pub type Source = extra | other_plan | both | nowhere

pub type Kind = late | paused
pub type Dollars = Int where 0 <= it <= 12
pub type Count = Int where 0 <= it <= 30
pub type DayOffset = Int where -3 <= it <= 3
pub type MonthOffset = Int where -30 <= it <= 30

// Each date is within a few days of a whole number of months from today, so that dates often tie.
pub data When { months: MonthOffset, days: DayOffset }

pub type Term = for_life | through(When) | months(Count)

pub type SoldWith = any_plan | first_plan | no_plan

pub data Product {
  dollars: Dollars,  // for each month of a bill
  features: [Current; 2],
  not_sold_by: Period?,
  sold_with: SoldWith = :any_plan,  // if it's an add-on
}

pub data Promise {
  since: When,
  lock: Term?,
  notice_weeks: Count = 0,
  percent: Count? = none,
  dimes_a_year: Count? = none,
  protects: Feature? = none,
  forfeited_by: Kind,
}

// Each closure is its first day, and how many more follow it.
pub data Office { weekdays: [Weekday?; 6] = [none; 6], closures: [(When, Count)?; 3] = [none; 3] }

pub data World {
  today: Today,
  office: Office = Office {},
  plans: [Product; 3],
  add_ons: [Product; 4],
  promises: [Promise?; 3],
  events: [(Kind, When); 2],
  period: Period,
  anchor: When,
  plan_dollars: Dollars,
  plan_features: [Feature; 2],
  sources: [Source; 5] = [:extra; 5],  // one for each Feature
  own_dollars: Dollars? = none,
  uses: [Feature; 3]? = none,
  last_rise: When?,
}

// A bundle that a record names: the one that a first run chooses, or that with one thing changed.
pub type Named = chosen | reordered | other_plan | other_add_ons

pub data Letter {
  renewal: Int where -1 <= it <= 14,  // counted from the first that's today or later
  lead_weeks: Count?,                 // or else 30 days, and then give or take `slip`
  slip: DayOffset,
  dollars: Dollars?,  // or else what they pay, and then plus `dimes`
  dimes: Count,
  names: Named,
}

// A notice for a day that's gone, at about the price that the customer pays now.
pub data OldLetter { months_ago: Int where 0 <= it <= 13, extra_cents: Int where -1 <= it <= 1 }

pub data History {
  moved_to: Named? = none,
  letters: [Letter?; 4] = [none; 4],
  old_letters: [OldLetter?; 3] = [none; 3],
}

pub fn World.first_day(self) -> Date { date(@today.text) }

pub fn World.day(self, when: When) -> Date {
  month = @first_day().plus_months(when.months) else panic("that's within the calendar")
  days_after(month, when.days)
}

pub fn World.old_cents(self, dollars: Dollars) -> Int { dollars * 99 * months_in(@period) }

pub fn World.products(self) -> List<Product> { copy @plans[..] + copy @add_ons[..] }

// The rules are refused if they name a feature that neither catalog has, so that one is an extra.
fn World.source(self, feature: Feature) -> Source {
  source = @sources[Int(feature)]
  is_sold = @products().any(product => product.features.any(sold => sold.name == feature.name))
  if source is :nowhere and not is_sold { :extra } else { source }
}

pub fn World.features_in(self, place: Source) -> List<Feature> {
  Feature.all.filter(feature => @source(feature) == place or @source(feature) is :both)
}

// ---- The world as the library's input

fn price_of(product: Product, period: Period) -> Money? {
  if product.not_sold_by == period { return none }
  Money.units(product.dollars * 100 * months_in(period))
}

fn prices_of(product: Product) -> Prices {
  Prices {
    monthly: price_of(product, :monthly),
    quarterly: price_of(product, :quarterly),
    yearly: price_of(product, :yearly),
  }
}

fn World.catalog(self) -> Catalog {
  var catalog = Catalog { plans: [] }
  for at, product in @plans {
    features = product.features.map(current => "{current.name}")
    catalog.plans.push(Plan { id: "{at}", prices: prices_of(product), features })
  }

  for at, product in @add_ons {
    features = product.features.map(current => "{current.name}")
    var add_on = AddOn { id: "{at}", prices: prices_of(product), features }
    if product.sold_with is :first_plan { add_on.plans = ["0"] }
    if product.sold_with is :no_plan { add_on.plans = some([]) }
    catalog.add_ons.push(add_on)
  }

  for (feature, current) in [("c", Current.b), ("d", :new_d), ("d", :other_d)] {
    if @products().any(product => product.features.has(current)) {
      catalog.equivalents.get_or_insert(feature, []).push(current.name)
    }
  }

  catalog
}

fn World.guarantee(self, promise: Promise) -> Guarantee {
  var guarantee = Guarantee {
    notice_days: promise.notice_weeks * 7,
    forfeited_by: [promise.forfeited_by.name],
  }

  if promise.lock is some(term) {
    guarantee.price_lock = match term {
      :for_life => :for_life
      :through(last) => :through(@day(last))
      :months(count) => :months(count + 1)
    }
  }

  if promise.percent is not none or promise.dimes_a_year is not none {
    guarantee.cap = Cap {
      percent: promise.percent.map(percent => Percent.units(percent * 100)),
      amount: promise.dimes_a_year.map(dimes => Money.units(dimes * 10)),
    }
  }

  if promise.protects is some(feature) { guarantee.protects.push(feature.name) }
  guarantee
}

pub fn World.closed(self) -> Closed {
  dates = @office.closures
    .filter_map(each => each)
    .flat_map(((when, more)) => { @day(when).through(days_after(@day(when), more)) })

  Closed { weekdays: @office.weekdays.filter_map(each => each), dates }
}

fn World.rules(self) -> Rules {
  old_plan = OldPlan {
    period: @period,
    price: Money.units(@old_cents(@plan_dollars)),
    features: names(@plan_features),
  }

  other_plan = OldPlan { ..old_plan, features: names(@features_in(:other_plan)) }
  var rules = Rules {
    policy: Policy { notice_days: 30, cap: Cap { percent: 20, amount: 10 } },
    closed: @closed(),
    old_catalog: OldCatalog {
      plans: Map.of_pairs([("other", other_plan), ("old", old_plan)]),
      extras: names(@features_in(:extra)),
    },
    new_catalog: @catalog(),
  }

  for at, promise in @promises.filter_map(each => each) {
    rules.guarantees["{at}"] = @guarantee(promise)
  }

  rules
}

pub fn World.first_record(self) -> Customer {
  var customer = Customer {
    id: "ann",
    plan: "old",
    billing_anchor: @day(@anchor),
    price: @own_dollars.map(dollars => Money.units(@old_cents(dollars))),
    uses: @uses.map(features => names(features)),
    last_rise_on: @last_rise.map(when => @day(when)),
    events: @events.map(((kind, when)) => Event { kind: kind.name, on: @day(when) }),
  }

  for at, promise in @promises.filter_map(each => each) {
    customer.guarantees.push(Grant { guarantee: "{at}", since: @day(promise.since) })
  }

  customer
}

pub fn World.real_decision(self, customer: Customer, today: Date) -> Decision {
  Planner.new(@rules(), today).decide_all([customer])[0]
}

fn World.bundle(self, named: Named) -> Bundle {
  var bundle = Bundle { plan: "0" }
  if @real_decision(@first_record(), @first_day()).outcome is :moves(move) {
    bundle = move.bundle()
  }

  match named {
    :chosen => {}
    :reordered => bundle.add_ons.reverse()
    :other_plan => bundle.plan = if bundle.plan == "0" { "1" } else { "0" }
    :other_add_ons => if bundle.add_ons.pop() is none { bundle.add_ons.push("0") }
  }

  bundle
}

pub fn World.record(self, history: History) -> Customer {
  var customer = @first_record()
  cents = @old_cents(@own_dollars else @plan_dollars)
  if history.moved_to is some(named) {
    customer.moved_to = @bundle(named)
    customer.price = Money.units(cents)
  }

  var first = 0
  while @renewal(first) is some(day) and day < @first_day() { first += 1 }
  for letter in history.letters.filter_map(each => each) {
    on = @renewal(first + letter.renewal) else continue
    if on >= @first_day() and customer.notices.any(notice => notice.on == on) { continue }

    due = on.plus_days(letter.slip - (letter.lead_weeks.map(weeks => weeks * 7) else 30))
    base = letter.dollars.map(dollars => @old_cents(dollars)) else cents
    bundle = @bundle(letter.names)
    customer.notices.push(SentNotice {
      sent_on: if due is some(day) and day < @first_day() { day } else { @first_day() },
      on,
      to: Money.units(base + letter.dimes * 10),
      plan: bundle.plan,
      add_ons: bundle.add_ons,
    })
  }

  for letter in history.old_letters.filter_map(each => each) {
    on = @day(When { months: -letter.months_ago, days: -1 })
    to = Money.of(Money.units(cents) + Amount.units(letter.extra_cents)) else continue
    customer.notices.push(SentNotice { sent_on: days_after(on, -30), on, to, plan: "0" })
  }

  customer
}

fn World.renewal(self, count: Int) -> Date? {
  if count < 0 { none } else { @day(@anchor).plus_months(count * months_in(@period)) }
}

pub fn names(features: [Feature]) -> List<Text> { features.map(feature => "{feature.name}") }

// ---- Worlds that a generated one seldom is

// A customer who pays 7.92 a month for a bundle that's 9.00, with a cap of 0.83.
pub fn simple_world(period: Period, lock: Term?) -> World {
  product = Product { dollars: 9, features: [:a, :b], not_sold_by: none }
  long_ago = When { months: -14, days: 0 }
  World {
    today: :ordinary,
    plans: [product; 3],
    add_ons: [product; 4],
    promises: [Promise { since: long_ago, lock, forfeited_by: :late }, none, none],
    events: [(:paused, long_ago); 2],
    period,
    anchor: long_ago,
    plan_dollars: 8,
    plan_features: [:a, :b],
    last_rise: none,
  }
}

// The first is for today's renewal.
pub fn two_letters() -> [Letter?; 4] {
  first = Letter {
    renewal: 0,
    lead_weeks: none,
    slip: each(0, 1),
    dollars: each(some(7), none),
    dimes: each(0, 30),
    names: each(Named.chosen, Named.other_add_ons),
  }

  second = Letter { ..first, renewal: each(1, 12), slip: 0, names: :chosen, dimes: each(0, 5) }
  [second, first, none, none]
}

// Today is a Wednesday, and the first notice is due within three days of it, unless that's closed.
pub fn world_with_closed_days() -> World {
  weekdays: [Weekday?; 6] = each(
    [:saturday, :sunday, none, none, none, none],
    [:wednesday, :thursday, none, none, none, none],
    [:monday, :tuesday, :wednesday, :thursday, :friday, :sunday],
  )

  closure = each(none, some((When { months: 0, days: 1 }, 30)))
  World {
    ..simple_world(each(Period.monthly, Period.yearly), none),
    office: Office { weekdays, closures: [closure, none, none] },
    anchor: When { months: -11, days: each(-3..=2) },
  }
}
