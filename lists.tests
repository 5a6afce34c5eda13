// What customers in one list have to do with each other: they may share a search, and nothing else.
import random
import ./catalog { AddOn, Prices }
import ./fixtures { date, days_after, holding, sample_rules }
import ./guarantees { Guarantee }
import ./migration { Customer, Planner }
import ./money { Money }
import ./rules { OldPlan, Rules }

const today = date("2027-01-06")

// With so few choices, customers often differ in just their period, one feature or a protection.
type Feature = mail | fax | api | pager
type Promise = fax | pager

data Record { is_yearly: Bool, uses: [Feature?; 3]?, keeps: Promise? }

test "a customer's answer is the same whoever else is in the list" (records: List<Record>) {
  var customers = List<Customer>()
  for at, record in records {
    var customer = Customer {
      id: "{at}",
      plan: if record.is_yearly { "annual" } else { "legacy" },
      billing_anchor: days_after(today, at),
      uses: record.uses.map(slots => slots.filter_map(slot => slot.map(used => "{used.name}"))),
    }

    if record.keeps is some(promise) { customer = holding(customer, "keep {promise.name}") }
    customers.push(customer)
  }

  planner = Planner.new(sample_rules(), today)
  expect planner.decide_all(customers) == customers.map(customer => planner.decide(customer))
}

// The search for all of these features is slow: 25 packs of ten overlap.
fn hard_rules(features: [Text]) -> Rules {
  var rules = sample_rules(), rng = random.new(1), pool = copy features
  for feature in features {
    add_on = AddOn { id: feature, prices: Prices { monthly: 4 }, features: [feature] }
    rules.new_catalog.add_ons.push(add_on)
  }

  for at in 0..25 {
    rng.shuffle(edit pool)
    pack = AddOn { id: "pack {at}", prices: Prices { monthly: 30 }, features: copy pool[..10] }
    rules.new_catalog.add_ons.push(pack)
  }

  rules.guarantees["keep some"] = Guarantee { protects: copy features[90..] }
  for at in 0..1000 {
    rng.shuffle(edit pool)
    rules.old_catalog.plans["{at}"] = OldPlan { period: :monthly, price: 300, features: pool }
  }

  rules
}

// A search for each of them would run out of time.
test "customers who need the same features share a search, however else they differ" {
  features = List.filled_by(100, at => "feature {at}")
  var customers = List<Customer>(), rng = random.new(2)
  for at in 0..1000 {
    // A feature may be needed only for its protection, be listed twice, or have no equivalent.
    is_protected = rng.below(2) == 0
    var uses = features[..90] + features[90..].filter(_ => not is_protected or rng.below(2) == 0)
    uses.push(features[rng.below(100)])
    if rng.below(2) == 0 { uses.push("telex") }
    rng.shuffle(edit uses)
    customer = Customer {
      id: "{at}",
      plan: "{at}",
      billing_anchor: days_after(today, -at),
      price: Money.units(30_000 + at),
      uses: if rng.below(4) == 0 { none } else { uses },
    }

    customers.push(if is_protected { holding(customer, "keep some") } else { customer })
  }

  planner = Planner.new(hard_rules(features), today)
  decisions = planner.decide_all(customers)
  expect decisions.all(decision => decision.outcome.move()?.list_price == 368)
  expect decisions[999] == planner.decide(customers[999])
}
