// Which of a guarantee's protected features count for its holder, under the example's rules.
import ./fixtures { date, example_rules, holding, in_words }
import ./guarantees { Guarantee }
import ./migration { Customer, Outcome, Planner }

fn on_plan(plan: Str) -> Customer {
  customer = Customer { id: "ann", plan, billing_anchor: date("2020-03-15") }
  holding(customer, "promotion", "2022-03-01")
}

fn protecting(features: [Text]) -> Guarantee { Guarantee { protects: features } }

fn outcome_of(customer: Customer, promotion: Guarantee, more_extras: [Text] = []) -> Outcome {
  var rules = example_rules()
  rules.guarantees["promotion"] = promotion
  rules.old_catalog.extras.extend(more_extras)
  Planner.new(rules, date("2027-01-06")).decide(customer).outcome
}

// Describes a move in which nothing is lost.
fn summary(outcome: Outcome) -> Text {
  :moves(move) = outcome else return "stays"
  expect move.lost_features.is_empty()
  steps = move.path.steps.map(step => "{step.on} {step.from} > {step.to}")
  "{in_words(move.bundle(), move.list_price)}: {steps.join(", ")}"
}

const classic_move = "basic + efax at 14.00: "
  + "2027-02-15 9.99 > 11.48, 2028-02-15 11.48 > 13.20, 2029-02-15 13.20 > 14.00"

test "a protected feature that only another old plan had isn't bought" {
  expect summary(outcome_of(on_plan("classic"), protecting(["sso"]))) == classic_move
  expect summary(outcome_of(on_plan("pro-2019"), protecting(["fax"])))
    == "team + sso at 30.00: 2027-02-15 34.00 > 30.00"
}

test "a protected feature that only another old plan had keeps nobody back" {
  customer = Customer { ..on_plan("classic"), uses: ["mail"] }
  expect summary(outcome_of(customer, protecting(["fax", "pager"]))) == classic_move
}

test "a guarantee's lock holds even if its protection doesn't count" {
  outcome = outcome_of(on_plan("classic"), Guarantee { protects: ["sso"], price_lock: :for_life })
  expect summary(outcome) == "basic + efax at 14.00: 2027-02-15 9.99 > 9.99"
  expect outcome is :moves(move) and move.path.held_by is some(:price_lock)
}

test "a protection counts for a feature that's in the old plan or in use" {
  customer = each(
    Customer { ..on_plan("annual-promo"), uses: ["mail"] },
    Customer { ..on_plan("classic"), uses: ["mail", "pager"] },
  )

  expect outcome_of(customer, protecting(["fax", "pager"])) == :stays(:no_equivalent(["pager"]))
}

test "a protection counts for an extra, even one that another old plan has" {
  expect outcome_of(on_plan("classic"), protecting(["telex"])) == :stays(:no_equivalent(["telex"]))
  expect summary(outcome_of(on_plan("classic"), protecting(["sso"]), ["sso"]))
    .starts_with("team + efax + sso at 34.00: ")
}

test "a protection counts for a feature that no old plan has" {
  expect summary(outcome_of(on_plan("pro-2019"), protecting(["efax"])))
    == "team + efax + sso at 34.00: 2027-02-15 34.00 > 34.00"
}
