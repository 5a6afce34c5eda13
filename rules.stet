// What the pricing team supplies, apart from the customers, and the checks that it fits together.
pub module

import json { Json }
import ./billing { Period }
import ./catalog { Catalog, has_distinct_ids }
import ./guarantees { Guarantee, Policy }
import ./money { Amount, Money }
import ./open_days { Closed, is_ever_open }

pub data OldPlan { period: Period, price: Money, features: List<Text> }

pub data OldCatalog {
  plans: Map<Text, OldPlan>,
  extras: List<Text> = [],  // features that were sold or given apart from any plan
}

pub data Rules {
  policy: Policy,
  closed: Closed = Closed {},
  event_kinds: List<Text>? = none,  // the only kinds of event that may be named, or none for any
  old_catalog: OldCatalog,
  new_catalog: Catalog,
  guarantees: Map<Text, Guarantee> = Map(),
}

pub Rules is Json

// A misspelled name would otherwise cost a customer a feature, make them pay for a larger plan, or
// leave a forfeited guarantee in place.
pub type RulesError =
  | repeated_plan(Text)
  | repeated_add_on(Text)
  | unknown_plan(Text)
  | unknown_feature(Text)
  | equivalent_not_sold(Text)
  | unknown_event_kind(guarantee: Text, kind: Text)
  | prices_too_large
  | always_closed

pub fn RulesError.message(self) -> Text {
  match self {
    :repeated_plan(id) => "two current plans are called \"{id}\""
    :repeated_add_on(id) => "two add-ons are called \"{id}\""
    :unknown_plan(id) => "an add-on is sold with \"{id}\", which isn't a current plan"
    :unknown_feature(name) => "the feature \"{name}\" is in neither catalog"
    :equivalent_not_sold(name) => "the equivalent \"{name}\" isn't in the new catalog"
    :unknown_event_kind(guarantee, kind) =>
      "guarantee \"{guarantee}\": the kind of event \"{kind}\" isn't in event_kinds"
    :prices_too_large => "a plan and all of the add-ons would cost too much to count in cents"
    :always_closed => "closed leaves no day on which to send a notice"
  }
}

pub spec fn is_known_feature(rules: Rules, feature: Text) -> Bool {
  is_current_feature(rules.new_catalog, feature)
    or rules.old_catalog.extras.has(feature)
    or any _, plan in rules.old_catalog.plans { plan.features.has(feature) }
}

// Says that some old plan has the feature, and that it was never sold or given apart from one.
pub spec fn is_plan_only(catalog: OldCatalog, feature: Text) -> Bool {
  not catalog.extras.has(feature) and any _, plan in catalog.plans { plan.features.has(feature) }
}

spec fn is_current_feature(catalog: Catalog, feature: Text) -> Bool {
  (any plan in catalog.plans { plan.features.has(feature) })
    or any add_on in catalog.add_ons { add_on.features.has(feature) }
}

// Says that each plan and feature that the rules refer to is one that a catalog has.
pub spec fn has_matching_names(rules: Rules) -> Bool {
  catalog = rules.new_catalog
  (every add_on in catalog.add_ons {
    if add_on.plans is some(ids) {
      every id in ids {
        any plan in catalog.plans { plan.id == id }
      }
    }
  })
    and (every feature, names in catalog.equivalents {
      is_known_feature(rules, feature) and every name in names { is_current_feature(catalog, name) }
    })
    and every _, guarantee in rules.guarantees {
      every feature in guarantee.protects { is_known_feature(rules, feature) }
    }
}

pub spec fn is_allowed_kind(rules: Rules, kind: Text) -> Bool {
  if rules.event_kinds is some(kinds) { kinds.has(kind) }
}

pub spec fn has_allowed_kinds(rules: Rules) -> Bool {
  every _, guarantee in rules.guarantees {
    every kind in guarantee.forfeited_by { is_allowed_kind(rules, kind) }
  }
}

// Returns every feature that either catalog has.
pub fn Rules.known_features(self) -> Set<Text> {
  claim every feature: Text { result.has(feature) == is_known_feature(self, feature) }

  var features = current_features(@new_catalog)
  features.extend(@old_catalog.extras)
  for _, plan in @old_catalog.plans { features.extend(plan.features) }
  features
}

// Returns the features that a customer could get only as part of an old plan.
pub fn OldCatalog.plan_only_features(self) -> Set<Text> {
  claim every feature: Text { result.has(feature) == is_plan_only(self, feature) }

  var features = Set<Text>()
  for _, plan in @plans { features.extend(plan.features) }
  features.difference(Set.of(@extras))
}

pub fn Rules.validate(self) fails RulesError {
  spec fits = has_distinct_ids(@new_catalog)
    and has_matching_names(self)
    and has_allowed_kinds(self)
    and is_ever_open(@closed)
  claim if fits { succeeds or fails RulesError.prices_too_large } else { fails }

  check_ids(@new_catalog)
  @check_names()
  @check_event_kinds()
  if not @closed.leaves_a_day_open() { fail RulesError.always_closed }
  check_totals(@new_catalog)
}

fn check_ids(catalog: Catalog) fails RulesError {
  claim succeeds == has_distinct_ids(catalog)

  var plan_ids = Set<Text>(), add_on_ids = Set<Text>()
  for plan in catalog.plans {
    if not plan_ids.add(plan.id) { fail RulesError.repeated_plan(plan.id) }
  }

  for add_on in catalog.add_ons {
    if not add_on_ids.add(add_on.id) { fail RulesError.repeated_add_on(add_on.id) }
  }
}

fn Rules.check_names(self) fails RulesError {
  claim succeeds == has_matching_names(self)

  catalog = @new_catalog
  plan_ids = Set.of(catalog.plans.map(plan => plan.id))
  for add_on in catalog.add_ons {
    if add_on.plans is some(ids) and first_unknown(ids, plan_ids) is some(id) {
      fail RulesError.unknown_plan(id)
    }
  }

  known = @known_features()
  current = current_features(catalog)
  for feature, names in catalog.equivalents {
    if not known.has(feature) { fail RulesError.unknown_feature(feature) }
    if first_unknown(names, current) is some(name) { fail RulesError.equivalent_not_sold(name) }
  }

  for _, guarantee in @guarantees {
    if first_unknown(guarantee.protects, known) is some(name) {
      fail RulesError.unknown_feature(name)
    }
  }
}

fn Rules.check_event_kinds(self) fails RulesError {
  claim succeeds == has_allowed_kinds(self)

  listed = Set.of(@event_kinds else return)
  for id, guarantee in @guarantees {
    if first_unknown(guarantee.forfeited_by, listed) is some(kind) {
      fail RulesError.unknown_event_kind(guarantee: id, kind)
    }
  }
}

pub fn first_unknown(names: [Text], known: Set<Text>) -> Text? {
  claim (result is none) == every name in names { known.has(name) }

  names.first_where(name => not known.has(name))
}

fn current_features(catalog: Catalog) -> Set<Text> {
  claim every feature: Text { result.has(feature) == is_current_feature(catalog, feature) }

  var features = Set<Text>()
  for plan in catalog.plans { features.extend(plan.features) }
  for add_on in catalog.add_ons { features.extend(add_on.features) }
  features
}

// If the dearest bundle's price fits, then so does every sum that the search makes.
fn check_totals(catalog: Catalog) fails RulesError {
  for period in Period.all {
    for plan in catalog.plans {
      var total: Amount = plan.prices.per(period) else continue
      for add_on in catalog.add_ons {
        price = add_on.price_with(plan, period) else continue
        total = total.checked_add(price) else fail RulesError.prices_too_large
      }
    }
  }
}
