[
  {
    "id": "ann", "plan": "classic", "billing_anchor": "2020-01-31",
    "guarantees": [{ "guarantee": "two-year-lock", "since": "2025-10-01" }]
  },
  {
    "id": "bob", "plan": "classic", "billing_anchor": "2018-05-10", "price": 7.50,
    "guarantees": [{ "guarantee": "founder", "since": "2018-05-10" }]
  },
  {
    "id": "cho", "plan": "annual-promo", "billing_anchor": "2021-07-01",
    "guarantees": [{ "guarantee": "founder", "since": "2021-07-01" }],
    "events": [{ "kind": "late_payment", "on": "2024-07-20" }]
  },
  {
    "id": "dee", "plan": "annual-promo", "billing_anchor": "2022-03-01",
    "guarantees": [{ "guarantee": "pager-promise", "since": "2022-03-01" }]
  },
  { "id": "eli", "plan": "pro-2019", "billing_anchor": "2019-02-20", "uses": ["mail", "sso"] }
]
