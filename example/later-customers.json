[
  {
    "id": "ann", "plan": "classic", "billing_anchor": "2020-01-31",
    "guarantees": [{ "guarantee": "two-year-lock", "since": "2025-10-01" }],
    "notices": [
      { "sent_on": "2027-01-30", "on": "2027-04-30", "to": 9.99, "plan": "basic", "add_ons": ["efax"] }
    ]
  },
  {
    "id": "bob", "plan": "classic", "billing_anchor": "2018-05-10", "price": 7.50,
    "guarantees": [{ "guarantee": "founder", "since": "2018-05-10" }],
    "moved_to": { "plan": "basic", "add_ons": ["efax"] }
  },
  {
    "id": "cho", "plan": "annual-promo", "billing_anchor": "2021-07-01",
    "guarantees": [{ "guarantee": "founder", "since": "2021-07-01" }],
    "events": [{ "kind": "late_payment", "on": "2024-07-20" }],
    "notices": [{ "sent_on": "2027-03-29", "on": "2027-07-01", "to": 95.00, "plan": "basic" }]
  },
  {
    "id": "dee", "plan": "annual-promo", "billing_anchor": "2022-03-01",
    "guarantees": [{ "guarantee": "pager-promise", "since": "2022-03-01" }]
  },
  {
    "id": "eli", "plan": "pro-2019", "billing_anchor": "2019-02-20", "uses": ["mail", "sso"],
    "moved_to": { "plan": "team", "add_ons": ["sso"] }, "price": 30.00
  }
]
