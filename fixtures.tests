// Helpers that the tests share.
import json
import time { Date }
import ./catalog { AddOn, Bundle, Catalog, Plan, Prices }
import ./guarantees { Grant, Guarantee, Policy }
import ./history { SentNotice }
import ./migration { Customer, CustomerError, Decision, Planner }
import ./money { Cap, Money }
import ./report
import ./rules { OldCatalog, OldPlan, Rules }

pub fn date(text: Str) -> Date { Date.parse(text) else panic("a test has a malformed date") }

pub fn days_after(day: Date, count: Int) -> Date {
  day.plus_days(count) else panic("a test ran off the calendar")
}

pub fn holding(customer: Customer, guarantee: Str, since: Str = "2026-01-01") -> Customer {
  grant = Grant { guarantee, since: date(since) }
  Customer { ..customer, guarantees: customer.guarantees + [grant] }
}

pub fn in_words(bundle: Bundle, price: Money) -> Text {
  "{bundle.plan}{bundle.add_ons.map(add_on => " + {add_on}").join("")} at {price}"
}

// Returns the title and the rows of each table that has any, without the headings or the padding.
pub fn tables(decisions: [Decision]) -> List<Text> {
  var rows = List<Text>()
  for section in report.as_text(decisions).split_text("\n\n") {
    lines = section.lines()
    for at, line in lines {
      if lines.size > 1 and at != 1 { rows.push(line.words().list().join(" ")) }
    }
  }

  rows
}

// ---- The example, and one more customer under its rules

const rules_json: Str = embed "example/rules.json"
const customers_json: Str = embed "example/customers.json"

pub fn example_rules() -> Rules { json.decode_strict<Rules>(rules_json) }

pub fn example_customer(id: Str) -> Customer {
  customers = json.decode_strict<List<Customer>>(customers_json)
  customers.first_where(customer => customer.id == id) else panic("the example has that customer")
}

pub fn decide(
  customers: [Customer],
  today: Str = "2027-01-06",
  rules: Rules = example_rules(),
) -> List<Decision> {
  Planner.new(rules, date(today)).decide_all(customers)
}

// Returns why the customer is refused.
pub fn refusal(customer: Customer, today: Str) -> Text {
  _ = decide([customer], today) catch CustomerError(e) {
    return e.message().strip_prefix("customer \"{customer.id}\": ") else panic("it names them")
  }

  panic("the customer is refused")
}

// She pays 9.99 a month, and her cheapest bundle is basic + efax at 14.00.
pub const fay = Customer { id: "fay", plan: "classic", billing_anchor: date("2020-03-15") }

// The notice of her move, as a run on 2027-01-06 plans it.
pub const first_notice = SentNotice {
  sent_on: date("2027-01-16"),
  on: date("2027-02-15"),
  to: 11.48,
  plan: "basic",
  add_ons: ["efax"],
}

pub fn told(customer: Customer, notices: [SentNotice]) -> Customer {
  Customer { ..customer, notices }
}

// Her record after the move. It has no `last_rise_on` unless one is given.
pub fn fay_on_efax(price: Money, last_rise_on: Str? = none) -> Customer {
  moved_to = Bundle { plan: "basic", add_ons: ["efax"] }
  Customer { ..fay, moved_to, price, last_rise_on: last_rise_on.map(day => date(day)) }
}

// ---- Sample rules, which have rounder prices than the example's, and more bundles to choose from

pub fn sample_catalog() -> Catalog {
  Catalog {
    plans: [
      Plan { id: "basic", prices: Prices { monthly: 10, yearly: 100 }, features: ["mail"] },
      Plan { id: "team", prices: Prices { monthly: 25, yearly: 250 }, features: ["mail", "api"] },
      Plan { id: "kiosk", prices: Prices { monthly: 12 }, features: ["kiosk"] },
    ],
    add_ons: [
      AddOn { id: "api", prices: Prices { monthly: 8 }, features: ["api"] },
      AddOn { id: "efax", prices: Prices { monthly: 4, yearly: 40 }, features: ["efax"] },
      AddOn { id: "sso", prices: Prices { monthly: 5 }, features: ["sso"], plans: ["team"] },
      AddOn { id: "office", prices: Prices { monthly: 6 }, features: ["scan", "archive"] },
    ],
    equivalents: Map.of_pairs([("fax", ["efax", "scan"])]),
  }
}

pub fn sample_rules() -> Rules {
  Rules {
    policy: Policy { notice_days: 30, cap: Cap { percent: 10 } },
    old_catalog: OldCatalog {
      plans: Map.of_pairs([
        ("legacy", OldPlan { period: :monthly, price: 12, features: ["mail", "fax"] }),
        ("annual", OldPlan { period: :yearly, price: 90, features: ["mail", "pager"] }),
      ]),
      extras: ["telex"],
    },
    new_catalog: sample_catalog(),
    guarantees: Map.of_pairs([
      ("two years", Guarantee { price_lock: :months(24), forfeited_by: ["late_payment"] }),
      ("keep fax", Guarantee { protects: ["fax"] }),
      ("keep pager", Guarantee { protects: ["pager"], forfeited_by: ["downgrade"] }),
      ("gentle", Guarantee { notice_days: 90, cap: Cap { amount: 12 } }),
    ]),
  }
}
