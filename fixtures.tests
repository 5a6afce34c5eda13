// Helpers that the tests share.
import json
import time { Date }
import ./catalog { AddOn, Catalog, Plan, Prices }
import ./guarantees { Grant, Guarantee, Policy }
import ./history { Selection }
import ./migration { Customer }
import ./money { Cap, Money }
import ./rules { OldCatalog, OldPlan, Rules }

pub fn date(text: Str) -> Date { Date.parse(text) else panic("a test has a malformed date") }

pub fn days_after(day: Date, count: Int) -> Date {
  day.plus_days(count) else panic("a test ran off the calendar")
}

pub fn holding(customer: Customer, guarantee: Str, since: Str = "2026-01-01") -> Customer {
  grant = Grant { guarantee, since: date(since) }
  Customer { ..customer, guarantees: customer.guarantees + [grant] }
}

pub fn in_words(bundle: Selection, price: Money) -> Text {
  "{bundle.plan}{bundle.add_ons.map(add_on => " + {add_on}").join("")} at {price}"
}

// ---- The example's rules

const example_json: Str = embed "example/rules.json"

pub fn example_rules() -> Rules { json.decode_strict<Rules>(example_json) }

// ---- Sample rules, which have rounder prices than the example's, and more bundles to choose from

pub fn sample_catalog() -> Catalog {
  Catalog {
    plans: [
      Plan { id: "basic", prices: Prices { monthly: 10, yearly: 100 }, features: ["mail"] },
      Plan { id: "team", prices: Prices { monthly: 25, yearly: 250 }, features: ["mail", "api"] },
      Plan { id: "kiosk", prices: Prices { monthly: 12 }, features: ["kiosk"] },
    ],
    add_ons: [
      AddOn { id: "api", prices: Prices { monthly: 8 }, features: ["api"] },
      AddOn { id: "efax", prices: Prices { monthly: 4, yearly: 40 }, features: ["efax"] },
      AddOn { id: "sso", prices: Prices { monthly: 5 }, features: ["sso"], plans: ["team"] },
      AddOn { id: "office", prices: Prices { monthly: 6 }, features: ["scan", "archive"] },
    ],
    equivalents: Map.of_pairs([("fax", ["efax", "scan"])]),
  }
}

pub fn sample_rules() -> Rules {
  Rules {
    policy: Policy { notice_days: 30, cap: Cap { percent: 10 } },
    old_catalog: OldCatalog {
      plans: Map.of_pairs([
        ("legacy", OldPlan { period: :monthly, price: 12, features: ["mail", "fax"] }),
        ("annual", OldPlan { period: :yearly, price: 90, features: ["mail", "pager"] }),
      ]),
      extras: ["telex"],
    },
    new_catalog: sample_catalog(),
    guarantees: Map.of_pairs([
      ("two years", Guarantee { price_lock: :months(24), forfeited_by: ["late_payment"] }),
      ("keep fax", Guarantee { protects: ["fax"] }),
      ("keep pager", Guarantee { protects: ["pager"], forfeited_by: ["downgrade"] }),
      ("gentle", Guarantee { notice_days: 90, cap: Cap { amount: 12 } }),
    ]),
  }
}
