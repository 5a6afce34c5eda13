// The current catalog, and the cheapest bundle in it that keeps a customer's features.
pub module

import json { Json }
import ./billing { Period }
import ./cover { Market, left_after, wins_tie }
import ./money { Money }

// The price of one bill, for each period that a product is sold by.
pub data Prices { monthly: Money? = none, quarterly: Money? = none, yearly: Money? = none }
  where monthly is not none or quarterly is not none or yearly is not none, "needs a price"

pub data Plan { id: Text, prices: Prices, features: List<Text> }

pub data AddOn {
  id: Text,
  prices: Prices,
  features: List<Text>,
  plans: List<Text>? = none,  // the plans that it's sold with, or none for all of them
}

pub data Catalog {
  plans: List<Plan>,
  add_ons: List<AddOn> = [],
  // For an old feature, the current ones that can each stand in for it. A feature that kept its
  // name needs no entry.
  equivalents: Map<Text, List<Text>> = Map(),
}

pub Catalog is Json

// A current plan and its add-ons, by their ids. The add-ons may be in any order.
pub data Bundle { plan: Text, add_ons: List<Text> = [] }

pub Bundle is Json

// What the search finds: where a bundle's parts are in the catalog, and the price of one bill.
pub data Quote { plan: Size, add_ons: List<Size>, price: Money }

// The spec functions say what the catalog means without calling the lookups that the code uses, so
// that a slip in a lookup can't be in the claims too.

pub spec fn is_same_bundle(a: Bundle, b: Bundle) -> Bool {
  a.plan == b.plan
    and (every id in a.add_ons { b.add_ons.has(id) })
    and every id in b.add_ons { a.add_ons.has(id) }
}

// Says that the quote's positions are those of the bundle's plan and add-ons.
pub spec fn is_quote_for(catalog: Catalog, quote: Quote, bundle: Bundle) -> Bool {
  catalog.plans.get(quote.plan)?.id == bundle.plan
    and is_permutation(bundle.add_ons, quote.add_ons.map(pick => add_on_id(catalog, pick)))
}

spec fn add_on_id(catalog: Catalog, pick: Size) -> Text { catalog.add_ons.get(pick)?.id else "" }

pub spec fn has_distinct_ids(catalog: Catalog) -> Bool {
  (every at, plan in catalog.plans {
    every before in 0..at { catalog.plans[before].id != plan.id }
  })
    and every at, add_on in catalog.add_ons {
      every before in 0..at { catalog.add_ons[before].id != add_on.id }
    }
}

// Says that one of the `offered` features is the old feature itself, or is listed as replacing it.
pub spec fn provides(catalog: Catalog, offered: [Text], feature: Text) -> Bool {
  any name in offered {
    name == feature or catalog.equivalents.get(feature) is some(names) and names.has(name)
  }
}

// Says that a plan has the feature or an equivalent, or that an add-on does which can be bought.
pub spec fn is_still_offered(catalog: Catalog, feature: Text) -> Bool {
  (any plan in catalog.plans { provides(catalog, plan.features, feature) })
    or any add_on in catalog.add_ons {
      provides(catalog, add_on.features, feature) and can_be_bought(catalog, add_on)
    }
}

spec fn can_be_bought(catalog: Catalog, add_on: AddOn) -> Bool {
  any plan in catalog.plans {
    any period: Period {
      listed_price(plan.prices, period) is not none and is_sold_with(add_on, plan, period)
    }
  }
}

spec fn listed_price(prices: Prices, period: Period) -> Money? {
  if period is :monthly { return prices.monthly }
  if period is :yearly { prices.yearly } else { prices.quarterly }
}

spec fn is_sold_with(add_on: AddOn, plan: Plan, period: Period) -> Bool {
  listed_price(add_on.prices, period) is not none
    and if add_on.plans is some(ids) { ids.has(plan.id) }
}

pub spec fn are_sold_together(catalog: Catalog, plan: Plan, picks: [Size], period: Period) -> Bool {
  listed_price(plan.prices, period) is not none and every pick in picks {
    pick < catalog.add_ons.size and is_sold_with(catalog.add_ons[pick], plan, period)
  }
}

pub spec fn bundle_provides(catalog: Catalog, plan: Plan, picks: [Size], feature: Text) -> Bool {
  provides(catalog, plan.features, feature) or any pick in picks {
    pick < catalog.add_ons.size and provides(catalog, catalog.add_ons[pick].features, feature)
  }
}

// Says that this plan and these add-ons are sold together, and keep every one of the features.
pub spec fn is_suitable(
  catalog: Catalog,
  plan: Plan,
  picks: [Size],
  features: [Text],
  period: Period,
) -> Bool {
  are_sold_together(catalog, plan, picks, period)
    and every feature in features { bundle_provides(catalog, plan, picks, feature) }
}

pub spec fn list_cents(catalog: Catalog, plan: Plan, picks: [Size], period: Period) -> Int {
  cents(plan.prices, period) + picks.sum(pick => add_on_cents(catalog, pick, period))
}

spec fn add_on_cents(catalog: Catalog, pick: Size, period: Period) -> Int {
  if catalog.add_ons.get(pick) is some(add_on) { cents(add_on.prices, period) } else { 0 }
}

spec fn cents(prices: Prices, period: Period) -> Int {
  if listed_price(prices, period) is some(amount) { amount.units } else { 0 }
}

// Says that the answer is a suitable bundle at its list price, if it's anything.
pub spec fn is_genuine(catalog: Catalog, answer: Quote?, features: [Text], period: Period) -> Bool {
  if answer is some(quote) {
    catalog.plans.get(quote.plan) is some(plan)
      and is_suitable(catalog, plan, quote.add_ons, features, period)
      and quote.price.units == list_cents(catalog, plan, quote.add_ons, period)
  }
}

// Says that no suitable bundle is better than the answer, which is none only if there isn't one.
pub spec fn is_cheapest(
  catalog: Catalog,
  answer: Quote?,
  features: [Text],
  period: Period,
) -> Bool {
  every at in 0..catalog.plans.size { is_cheapest_for(catalog, at, answer, features, period) }
}

// Says the same of just the bundles with one plan.
spec fn is_cheapest_for(
  catalog: Catalog,
  at: Int,
  answer: Quote?,
  features: [Text],
  period: Period,
) -> Bool {
  every picks: [Size] {
    if catalog.plans.get(at) is some(plan) and is_suitable(catalog, plan, picks, features, period) {
      answer is some(quote)
        and ranks_first(quote, list_cents(catalog, plan, picks, period), picks, at)
    }
  }
}

// Compares a bundle with a rival by price, by number of add-ons, by the plan's place, and then by
// the add-ons' places.
spec fn ranks_first(quote: Quote, cents: Int, picks: [Size], plan: Int) -> Bool {
  if quote.price.units != cents { return quote.price.units < cents }
  if quote.add_ons.size != picks.size { return quote.add_ons.size < picks.size }
  if quote.plan != plan { quote.plan < plan } else { wins_tie(quote.add_ons, picks) }
}

// The ranking leaves the search no choice, so it can't matter how the features are listed.
pub proof fn one_bundle_is_cheapest(
  catalog: Catalog,
  period: Period,
  features: [Text],
  reordered: [Text],
  answer: Quote?,
  other_answer: Quote?,
) {
  require every feature in features { reordered.has(feature) }
  require every feature in reordered { features.has(feature) }
  require is_genuine(catalog, answer, features, period)
  require is_cheapest(catalog, answer, features, period)
  require is_genuine(catalog, other_answer, reordered, period)
  require is_cheapest(catalog, other_answer, reordered, period)

  claim (answer is none) == (other_answer is none)
  claim if answer is some(a) and other_answer is some(b) {
    a.plan == b.plan
      and a.price == b.price
      and every pick: Size { a.add_ons.has(pick) == b.add_ons.has(pick) }
  }
}

pub fn Bundle.is_same_as(self, other: Bundle) -> Bool {
  claim result == is_same_bundle(self, other)

  @plan == other.plan
    and @add_ons.all(id => other.add_ons.has(id))
    and other.add_ons.all(id => @add_ons.has(id))
}

pub fn Prices.per(self, period: Period) -> Money? {
  claim result == listed_price(self, period)

  match period {
    :monthly => @monthly
    :quarterly => @quarterly
    :yearly => @yearly
  }
}

// Returns none if the add-on isn't sold with this plan, or by this period.
pub fn AddOn.price_with(self, plan: Plan, period: Period) -> Money? {
  claim result
    == if is_sold_with(self, plan, period) { listed_price(@prices, period) } else { none }

  if @plans is some(ids) and not ids.has(plan.id) { none } else { @prices.per(period) }
}

// Returns true if the `offered` features include an old feature or one of its equivalents.
pub fn Catalog.keeps(self, offered: [Text], feature: Text) -> Bool {
  claim result == provides(self, offered, feature)

  offered.has(feature)
    or @equivalents.get(feature) is some(names) and names.any(name => offered.has(name))
}

// Returns every feature that has an equivalent, in one pass over the catalog.
pub fn Catalog.offered_features(self) -> Set<Text> {
  claim every feature: Text { result.has(feature) == is_still_offered(self, feature) }

  sold = @features_on_sale()
  var offered = sold
  for feature, names in @equivalents {
    invariant every name: Text {
      offered.has(name)
        == (sold.has(name)
          or not _rest.has(name)
            and @equivalents.get(name) is some(own)
            and any each in own { sold.has(each) })
    }

    if names.any(name => sold.has(name)) { offered.add(feature) }
  }

  offered
}

fn Catalog.features_on_sale(self) -> Set<Text> {
  claim every feature: Text {
    result.has(feature)
      == ((any plan in @plans { plan.features.has(feature) })
        or any add_on in @add_ons { add_on.features.has(feature) and can_be_bought(self, add_on) })
  }

  var sold = Set<Text>()
  for plan in @plans { sold.extend(plan.features) }
  for add_on in @add_ons {
    if @sells(add_on) { sold.extend(add_on.features) }
  }

  sold
}

// Returns true if some plan is sold with the add-on, by some period.
fn Catalog.sells(self, add_on: AddOn) -> Bool {
  claim result == can_be_bought(self, add_on)

  @plans.any(plan => Period.all.any(period => {
    plan.prices.per(period) is not none and add_on.price_with(plan, period) is not none
  }))
}

// Returns none if no plan and add-ons keep all of the features. Of equal prices, the fewest add-ons
// win, then the plan that's listed first, and then the first add-on that only one bundle has. A
// total too large to count in cents is a panic, which `Rules.validate` rules out.
pub fn Catalog.cheapest_quote(self, features: [Text], period: Period) -> Quote? {
  claim is_genuine(self, result, features, period)
  claim is_cheapest(self, result, features, period)

  providers = features.map(feature => {
    positions_where(@add_ons, add_on => @keeps(add_on.features, feature))
  })

  var market = Market { prices: [], providers }, best: Quote? = none
  for at, plan in @plans {
    invariant is_genuine(self, best, features, period)
    invariant if best is some(quote) { quote.plan < at }
    invariant every tried in 0..at { is_cheapest_for(self, tried, best, features, period) }

    base = plan.prices.per(period) else continue
    budget = left_after(base, best?.price)
    market.prices = @add_ons.map(add_on => add_on.price_with(plan, period))
    missing = positions_where(features, feature => not @keeps(plan.features, feature))
    extras = market.cheapest_cover(missing, budget) else continue
    quote = Quote { plan: at, add_ons: extras.picks, price: base + extras.price }
    if quote.beats(best) { best = quote }
  }

  best
}

// Returns the bundle that was quoted, with its add-ons in the catalog's order.
pub fn Catalog.bundle_for(self, quote: Quote) -> Bundle {
  claim is_quote_for(self, quote, result)

  add_ons = quote.add_ons.sorted().map(pick => @add_ons[pick].id)
  prove add_ons == quote.add_ons.sorted().map(pick => add_on_id(self, pick))
  proof permutation_map(quote.add_ons.sorted(), quote.add_ons, pick => add_on_id(self, pick))
  Bundle { plan: @plans[quote.plan].id, add_ons }
}

fn Quote.beats(self, other: Quote?) -> Bool {
  rival = other else return true
  @price < rival.price or @price == rival.price and @add_ons.size < rival.add_ons.size
}

fn positions_where<T>(items: [T], is_wanted: pure fn(T) -> Bool) -> List<Size> {
  claim every at in result { at < items.size and is_wanted(items[at]) }
  claim every at, item in items {
    if is_wanted(item) { result.has(at) }
  }

  var positions = List<Size>()
  for at, item in items {
    if is_wanted(item) { positions.push(at) }
  }

  positions
}
