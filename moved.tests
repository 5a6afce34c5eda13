// Customers who have moved already, under the example's rules.
import ./fixtures { decide, fay, tables }
import ./history { Selection }
import ./migration { Customer }

test "a customer who has upgraded is moved back down, unless uses is up to date" {
  moved_to = Selection { plan: "team", add_ons: ["efax", "sso"] }
  upgraded = Customer { ..fay, moved_to, price: 34 }
  expect tables(decide([upgraded])) == [
    "Moves: 1",
    "fay classic basic + efax monthly 34.00 > 14.00",
    "Notices: 1",
    "2027-01-16 fay 2027-02-15 new plan, 34.00 > 14.00",
  ]

  expect tables(decide([Customer { ..upgraded, uses: ["mail", "fax", "api", "sso"] }]))
    == ["Already moved: 1", "fay classic team + efax + sso monthly 34.00"]
}
