import ./fixtures { in_words, sample_catalog }

fn cheapest(features: List<Text>, period: Period = :monthly) -> Text {
  catalog = sample_catalog()
  quote = catalog.cheapest_quote(features, period) else return "nothing"
  in_words(catalog.bundle_for(quote), quote.price)
}

test "a small plan with an add-on can beat a larger plan" {
  expect cheapest([]) == "basic at 10.00"
  expect cheapest(["mail", "api"]) == "basic + api at 18.00"
}

test "an add-on is sold only with its plans, and by its periods" {
  expect cheapest(["api", "sso"]) == "team + sso at 30.00"
  expect cheapest(["mail", "api"], :yearly) == "team at 250.00"
  expect cheapest(["sso"], :yearly) == "nothing"
  expect cheapest([], :quarterly) == "nothing"
}

test "any one equivalent keeps an old feature" {
  expect cheapest(["fax"]) == "basic + efax at 14.00"
  expect cheapest(["fax", "archive"]) == "basic + office at 16.00"
}

test "features that each have an equivalent may not be sold together" {
  expect sample_catalog().offered_features().has(each("kiosk", "mail", "fax"))
  expect not sample_catalog().offered_features().has("pager")
  expect cheapest(["kiosk", "mail"]) == "nothing"
}

test "a tie goes to the fewest add-ons, and then to the first plan" {
  var catalog = sample_catalog()
  twin = Plan { id: "twin", prices: Prices { monthly: 18 }, features: ["api"] }
  catalog.plans.extend([twin, Plan { ..twin, id: "other twin" }])
  expect catalog.cheapest_quote(["api"], :monthly) == Quote { plan: 3, add_ons: [], price: 18 }
}

type Name = a | b | c
type PlanNumber = Int where 0 <= it <= 1

data Listing { periods: [Period; 2], feature: Name, plans: [PlanNumber?; 2]? }

fn Listing.prices(self) -> Prices {
  prices = Period.all.map(period => if @periods.has(period) { some(Money.units(1)) } else { none })
  Prices { monthly: prices[0], quarterly: prices[1], yearly: prices[2] }
}

test "a feature has an equivalent just when somebody could buy a bundle that keeps it" (
  plans: [Listing; 2],
  add_ons: [Listing; 3],
) {
  var catalog = Catalog { plans: [], equivalents: Map.of_pairs([("old", ["b", "c"])]) }
  for at, plan in plans {
    catalog.plans.push(Plan { id: "{at}", prices: plan.prices(), features: ["a"] })
  }

  for at, add_on in add_ons {
    catalog.add_ons.push(AddOn {
      id: "{at}",
      prices: add_on.prices(),
      features: [add_on.feature.name],
      plans: add_on.plans.map(ids => ids.filter_map(id => id.map(number => "{number}"))),
    })
  }

  for feature in ["a", "b", "c", "old"] {
    is_sold = Period.all.any(period => catalog.cheapest_quote([feature], period) is not none)
    expect catalog.offered_features().has(feature) == is_sold
  }
}
