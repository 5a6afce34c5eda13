// Customers who have moved already, under the example's rules.
import ./catalog { Bundle }
import ./fixtures { decide, fay, fay_on_efax, holding, refusal, tables }
import ./migration { Customer }
import ./report

const move_day = "2027-02-15"

test "a customer who has moved has only changes of price" {
  decisions = decide([fay_on_efax(11.48, last_rise_on: move_day)], each("2027-03-01", move_day))
  expect report.as_text(decisions) == """
    Moves: none

    Already moved: 1
    customer  from     to            billed   price path             notes
    fay       classic  basic + efax  monthly  11.48 > 13.20 > 14.00

    Notices: 2
    notify by   customer  takes effect  change
    2028-01-16  fay       2028-02-15    11.48 > 13.20
    2029-01-16  fay       2029-02-15    13.20 > 14.00

    Can't be moved: none

    """
}

test "a customer who has moved may have no steps" {
  expect tables(decide([fay_on_efax(14, last_rise_on: move_day)], "2027-03-01"))
    == ["Already moved: 1", "fay classic basic + efax monthly 14.00"]
  locked = holding(fay_on_efax(11.48, last_rise_on: move_day), "founder", "2027-02-20")
  expect tables(decide([locked], "2027-03-01")) == [
    "Already moved: 1",
    "fay classic basic + efax monthly 11.48 held below 14.00 by a price lock",
  ]
}

test "a customer who has moved falls to the list price, if a renewal is left" {
  overpaying = fay_on_efax(15, last_rise_on: move_day)
  expect tables(decide([overpaying], "2027-03-01")) == [
    "Already moved: 1",
    "fay classic basic + efax monthly 15.00 > 14.00",
    "Notices: 1",
    "2027-03-16 fay 2027-04-15 15.00 > 14.00",
  ]

  expect tables(decide([overpaying], "9999-12-01")) == [
    "Already moved: 1",
    "fay classic basic + efax monthly 15.00 held above 14.00 by the end of the calendar",
  ]
}

test "a customer on another bundle is moved again, or stays if none will do" {
  moved = fay_on_efax(11.48, last_rise_on: move_day)
  expect tables(decide([Customer { ..moved, uses: ["mail"] }], "2027-03-01")) == [
    "Moves: 1",
    "fay classic basic monthly 11.48 > 10.00",
    "Notices: 1",
    "2027-03-16 fay 2027-04-15 new plan, 11.48 > 10.00",
  ]

  keeper = holding(Customer { ..moved, uses: ["pager"] }, "pager-promise", "2020-03-15")
  expect tables(decide([keeper], "2027-03-01"))
    == ["Can't be moved: 1", "fay classic protected, with no current equivalent: pager"]
}

test "a customer who has upgraded is moved back down, unless uses is up to date" {
  moved_to = Bundle { plan: "team", add_ons: ["efax", "sso"] }
  upgraded = Customer { ..fay, moved_to, price: 34 }
  expect tables(decide([upgraded])) == [
    "Moves: 1",
    "fay classic basic + efax monthly 34.00 > 14.00",
    "Notices: 1",
    "2027-01-16 fay 2027-02-15 new plan, 34.00 > 14.00",
  ]

  expect tables(decide([Customer { ..upgraded, uses: ["mail", "fax", "api", "sso"] }]))
    == ["Already moved: 1", "fay classic team + efax + sso monthly 34.00"]
}

test "the add-ons that a customer has moved to may be in any order" {
  add_ons: List<Text> = each(["efax", "sso"], ["sso", "efax"], ["sso", "efax", "sso"])
  moved_to = Bundle { plan: "team", add_ons }
  customer = Customer { ..fay, moved_to, price: 34, uses: ["fax", "sso"] }
  expect tables(decide([customer], "2027-01-20"))
    == ["Already moved: 1", "fay classic team + efax + sso monthly 34.00"]
}

test "a mistake in moved_to is refused" {
  moved = fay_on_efax(11.48, last_rise_on: move_day)
  expect refusal(Customer { ..moved, price: none }, "2027-01-20") == "moved_to needs a price"
  expect refusal(Customer { ..moved, moved_to: Bundle { plan: "classic" } }, "2027-01-20")
    == `the plan "classic" isn't in the new catalog`
  with_fax = Bundle { plan: "basic", add_ons: ["fax"] }
  expect refusal(Customer { ..moved, moved_to: with_fax }, "2027-01-20")
    == `the add-on "fax" isn't in the new catalog`
}
