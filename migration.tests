import ./fixtures { date, decide, fay, holding, sample_rules, tables }
import ./price_path { Step }
import ./rules { RulesError }

const ann = Customer { id: "ann", plan: "legacy", billing_anchor: date("2020-03-15") }
const bob = Customer { id: "bob", plan: "annual", billing_anchor: date("2019-07-01") }

fn planner() -> Planner { Planner.new(sample_rules(), date("2027-01-06")) }

fn Customer.after_event(self, kind: Str) -> Customer {
  Customer { ..self, events: [Event { kind, on: date("2026-08-01") }] }
}

fn move_of(customer: Customer) -> Move {
  :moves(move) = planner().decide(customer).outcome else panic("the customer can be moved")
  move
}

fn prices_of(customer: Customer) -> Text {
  move_of(customer).path.steps.map(step => "{step.on} {step.to}").join(", ")
}

fn mistake_in(customer: Customer, rules: Rules) -> Mistake {
  _ = decide([customer], rules: rules) catch CustomerError(e) { return e.mistake }
  panic("the customer is refused")
}

test "a customer moves to the cheapest bundle, in capped steps" {
  steps: List<Step> = [
    Step { notice_on: date("2027-01-16"), on: date("2027-02-15"), from: 12, to: 13.20 },
    Step { notice_on: date("2028-01-16"), on: date("2028-02-15"), from: 13.20, to: 14 },
  ]
  expect move_of(ann) == Move {
    plan: "basic",
    add_ons: ["efax"],
    list_price: 14,
    lost_features: [],
    path: PricePath { steps },
  }
}

test "a customer's own price, usage and last rise count" {
  expect prices_of(Customer { ..ann, price: 13 }) == "2027-02-15 14.00"
  expect prices_of(Customer { ..ann, uses: ["mail"] }) == "2027-02-15 10.00"
  expect prices_of(Customer { ..ann, price: 13, last_rise_on: date("2026-05-15") })
    == "2027-02-15 13.00, 2027-05-15 14.00"
}

test "a lock holds until it ends or is forfeited" {
  locked = holding(ann, "two years")
  expect prices_of(locked) == "2027-02-15 12.00, 2028-01-15 13.20, 2029-01-15 14.00"
  expect prices_of(locked.after_event("downgrade")) == prices_of(locked)
  expect prices_of(locked.after_event("late_payment")) == prices_of(ann)
}

test "a guarantee that begins after today is honored already" {
  expect tables(decide([holding(fay, "two-year-lock", "2027-06-01")]))[3..5]
    == ["2027-01-15 fay 2027-04-15 new plan, still 9.99", "2029-03-17 fay 2029-06-15 9.99 > 11.48"]
}

test "a guarantee lengthens the notice and tightens the cap" {
  expect prices_of(holding(ann, "gentle")) == "2027-04-15 13.00, 2028-04-15 14.00"
}

test "a protected feature with no equivalent keeps its customer on the old plan" {
  keeper = holding(bob, "keep pager")
  expect planner().decide(keeper).outcome == :stays(:no_equivalent(["pager"]))
  expect planner().decide(Customer { ..keeper, uses: [] }).outcome
    == :stays(:no_equivalent(["pager"]))
  expect move_of(keeper.after_event("downgrade")).lost_features == ["pager"]
}

test "a protected feature is kept even if it isn't in use" {
  expect move_of(Customer { ..holding(ann, "keep fax"), uses: [] }).add_ons == ["efax"]
}

test "a protection has no effect if only another old plan had the feature" {
  expect move_of(holding(ann, "keep pager")) == move_of(ann)
  expect move_of(bob).list_price == 100
  expect move_of(holding(bob, "keep fax")) == move_of(bob)
}

test "an unprotected feature with no equivalent is reported once as lost" {
  expect move_of(Customer { ..ann, uses: ["telex", "mail", "telex"] }).lost_features == ["telex"]
}

test "a customer stays if their features aren't sold together by their period" {
  expect planner().decide(Customer { ..bob, uses: ["sso", "pager"] }).outcome
    == :stays(:not_sold_together(["sso"]))
}

test "a customer stays if the calendar has no renewal left" {
  expect Planner.new(sample_rules(), date("9999-12-01")).decide(ann).outcome
    == :stays(:calendar_ends)
}

test "a mistake in a customer's record names the customer" {
  expect planner().decide(Customer { ..ann, plan: "basic" }) fails CustomerError {
    customer: "ann",
    mistake: :unknown_plan("basic"),
  }

  expect planner().decide(Customer { ..ann, uses: ["facts"] }) fails CustomerError {
    customer: "ann",
    mistake: :unknown_feature("facts"),
  }

  expect planner().decide(holding(ann, "flounder")) fails CustomerError {
    customer: "ann",
    mistake: :unknown_guarantee("flounder"),
  }

  expect planner().decide_all([ann, bob, ann]) fails CustomerError {
    customer: "ann",
    mistake: :repeated,
  }
}

test "of a record's mistakes, the first is named" {
  rules = Rules { ..sample_rules(), event_kinds: ["late_payment", "downgrade"] }
  var customer = Customer {
    ..holding(ann, "flounder").after_event("late"),
    plan: "basic",
    uses: ["facts"],
    moved_to: Bundle { plan: "gone" },
  }

  expect mistake_in(customer, rules) == :unknown_plan("basic")
  customer.plan = ann.plan
  expect mistake_in(customer, rules) == :unknown_feature("facts")
  customer.uses = none
  expect mistake_in(customer, rules) == :unknown_guarantee("flounder")
  customer.guarantees = []
  expect mistake_in(customer, rules) == :unknown_event_kind("late")
  customer.events = []
  expect mistake_in(customer, rules) == :moved_without_price
}

test "a planner can't be made from invalid rules" {
  var rules = sample_rules()
  rules.new_catalog.plans[2].id = "basic"
  expect Planner.new(rules, date("2027-01-06")) fails RulesError.repeated_plan("basic")
}

test "where the kinds of event are listed, an event of any other is refused, whatever its date" {
  rules = Rules { ..sample_rules(), event_kinds: ["late_payment", "downgrade"] }
  kind = each("late-payment", "Downgrade", "downgrade ", "late", "")
  on = date(each("2001-01-01", "2026-08-01", "9999-12-31"))
  events: List<Event> = [Event { kind: "downgrade", on }, Event { kind, on }]
  customer = Customer { ..each(ann, holding(ann, "two years")), events }
  expect Planner.new(rules, date("2027-01-06")).decide_all([bob, customer]) fails CustomerError {
    customer: "ann",
    mistake: :unknown_event_kind(kind),
  }
}

test "an empty list of kinds allows no event" {
  rules = Rules { ..sample_rules(), event_kinds: some([]), guarantees: Map() }
  strict = Planner.new(rules, date("2027-01-06"))
  expect strict.decide(ann) == planner().decide(ann)
  expect strict.decide(ann.after_event("downgrade")) fails CustomerError {
    customer: "ann",
    mistake: :unknown_event_kind("downgrade"),
  }
}
