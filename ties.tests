// Which bundle wins when two have the same plan, price and number of add-ons.
import ./catalog { AddOn, Bundle, Catalog, Plan, Prices }
import ./fixtures { date, holding, in_words }
import ./guarantees { Guarantee, Policy }
import ./history { SentNotice }
import ./migration { Customer, Decision, Planner }
import ./money { Cap }
import ./price_path { Step }
import ./rules { OldCatalog, OldPlan, Rules }

// Office + voice ties with phone + fax.
fn add_on(id: Str) -> AddOn {
  features: List<Text> = match id {
    "office" => ["fax", "sms"]
    "phone" => ["sms", "voice"]
    else => [id]
  }

  AddOn { id, prices: Prices { yearly: if features.size == 2 { 30 } else { 20 } }, features }
}

fn decide(customer: Customer, today: Str, add_ons: Str = "office phone fax voice") -> Decision {
  old_plan = OldPlan { period: :yearly, price: 100, features: ["fax", "sms", "voice"] }
  rules = Rules {
    policy: Policy { notice_days: 30, cap: Cap { percent: 15 } },
    old_catalog: OldCatalog { plans: Map.of_pairs([("old", old_plan)]) },
    new_catalog: Catalog {
      plans: [Plan { id: "basic", prices: Prices { yearly: 60 }, features: [] }],
      add_ons: add_ons.words().map(add_on),
    },
    guarantees: Map.of_pairs([("keep voice", Guarantee { protects: ["voice"] })]),
  }

  Planner.new(rules, date(today)).decide(customer)
}

// Gives kim with `uses` in each order, and with or without a guarantee that protects one of them.
fn each_kim() -> Customer {
  order = each(
    "fax sms voice",
    "fax voice sms",
    "sms fax voice",
    "sms voice fax",
    "voice fax sms",
    "voice sms fax",
  )

  uses = order.words().map(word => "{word}")
  kim = Customer { id: "kim", plan: "old", billing_anchor: date("2020-03-01"), uses }
  each(kim, holding(kim, "keep voice", "2020-03-01"))
}

fn chosen(decision: Decision) -> Text {
  :moves(move) = decision.outcome else panic("kim moves")
  in_words(move.bundle(), move.list_price)
}

test "the first add-on in the catalog that only one bundle has wins a tie" {
  kim = each_kim()
  expect chosen(decide(kim, "2027-01-06")) == "basic + office + voice at 110.00"
  expect chosen(decide(kim, "2027-01-06", "phone office fax voice"))
    == "basic + phone + fax at 110.00"
  expect chosen(decide(kim, "2027-01-06", "voice fax phone office"))
    == "basic + voice + office at 110.00"
}

test "a customer who was told of a tied bundle moves as told" {
  (sent_on, on) = (date("2027-01-30"), date("2027-03-01"))
  notice = SentNotice { sent_on, on, to: 110, plan: "basic", add_ons: ["office", "voice"] }
  decision = decide(Customer { ..each_kim(), notices: [notice] }, "2027-02-01")
  expect decision.to_correct.is_empty()
  expect decision.outcome is :moves(move)
    and move.path.steps == [Step { notice_on: sent_on, on, from: 100, to: 110, sent_on }]
}

test "a customer who is on the winning bundle isn't moved again" {
  moved_to = Bundle { plan: "basic", add_ons: ["office", "voice"] }
  kim = Customer { ..each_kim(), moved_to, price: 110, last_rise_on: date("2027-03-01") }
  expect decide(kim, "2027-04-01").outcome is :moved(move) and move.path.steps.is_empty()
}
