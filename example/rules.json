{
  "policy": { "notice_days": 30, "cap": { "percent": 15 } },
  "event_kinds": ["late_payment", "downgrade"],
  "old_catalog": {
    "plans": {
      "classic": { "period": "monthly", "price": 9.99, "features": ["mail", "fax"] },
      "pro-2019": { "period": "monthly", "price": 34.00, "features": ["mail", "api", "sso"] },
      "annual-promo": { "period": "yearly", "price": 79.00, "features": ["mail", "pager"] }
    },
    "extras": ["telex"]
  },
  "new_catalog": {
    "plans": [
      { "id": "basic", "prices": { "monthly": 10.00, "yearly": 100.00 }, "features": ["mail"] },
      { "id": "team", "prices": { "monthly": 25.00 }, "features": ["mail", "api"] }
    ],
    "add_ons": [
      { "id": "efax", "prices": { "monthly": 4.00 }, "features": ["efax"] },
      { "id": "sso", "prices": { "monthly": 5.00 }, "features": ["sso"], "plans": ["team"] }
    ],
    "equivalents": { "fax": ["efax"] }
  },
  "guarantees": {
    "founder": { "price_lock": "for_life", "forfeited_by": ["late_payment"] },
    "two-year-lock": { "price_lock": { "months": 24 }, "notice_days": 90 },
    "pager-promise": { "protects": ["pager"], "forfeited_by": ["downgrade"] },
    "gentle-rise": { "cap": { "amount": 12.00 }, "price_lock": { "through": "2027-12-31" } }
  }
}
