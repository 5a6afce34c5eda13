// Notices that have gone out and are still pending, under the example's rules.
import ./fixtures {
  date, decide, example_customer, fay, fay_on_efax, first_notice, holding, refusal, tables, told,
}
import ./history { SentNotice }
import ./migration { Customer }
import ./price_path { Step }

// By now, it's too late to send `first_notice`.
const today = "2027-01-20"
const move_day = "2027-02-15"
const late_notice = SentNotice { ..first_notice, sent_on: date("2027-01-17") }

const as_told: List<Text> = [
  "Moves: 1",
  "fay classic basic + efax monthly 9.99 > 11.48 > 13.20 > 14.00",
  "Notices: 2",
  "2028-01-16 fay 2028-02-15 11.48 > 13.20",
  "2029-01-16 fay 2029-02-15 13.20 > 14.00",
]

const a_month_later: List<Text> = [
  "Moves: 1",
  "fay classic basic + efax monthly 9.99 > 11.48 > 13.20 > 14.00",
  "Notices: 3",
  "2027-02-13 fay 2027-03-15 new plan, 9.99 > 11.48",
  "2028-02-14 fay 2028-03-15 11.48 > 13.20",
  "2029-02-13 fay 2029-03-15 13.20 > 14.00",
]

fn to_correct(reason: Str) -> List<Text> { ["Notices to correct: 1", "2027-02-15 fay {reason}"] }

test "a notice that went out keeps its date, and isn't sent again" {
  expect tables(decide([told(fay, [first_notice])], each(today, move_day))) == as_told
  expect tables(decide([fay], today)) == a_month_later
}

test "a notice that's short of what's now owed announces nothing" {
  too_late = to_correct("it didn't give full notice")
  expect tables(decide([told(fay, [late_notice])], today)) == a_month_later + too_late
  owed_more = holding(told(fay, [first_notice]), "two-year-lock", "2027-01-18")
  expect tables(decide([owed_more], today))
    == [
      "Moves: 1",
      "fay classic basic + efax monthly 9.99 > 11.48 > 13.20 > 14.00",
      "Notices: 4",
      "2027-02-14 fay 2027-05-15 new plan, still 9.99",
      "2028-11-17 fay 2029-02-15 9.99 > 11.48",
      "2029-11-17 fay 2030-02-15 11.48 > 13.20",
      "2030-11-17 fay 2031-02-15 13.20 > 14.00",
    ] + too_late
}

test "a step has the lower of the price that was told and the one that's allowed" {
  expect tables(decide([told(fay, [SentNotice { ..first_notice, to: 11 }])], today)) == [
    "Moves: 1",
    "fay classic basic + efax monthly 9.99 > 11.00 > 12.65 > 14.00",
    "Notices: 2",
    "2028-01-16 fay 2028-02-15 11.00 > 12.65",
    "2029-01-16 fay 2029-02-15 12.65 > 14.00",
  ]

  lower_price = to_correct("they'll pay less")
  expect tables(decide([told(fay, [SentNotice { ..first_notice, to: 12 }])], today))
    == as_told + lower_price
  locked = holding(told(fay, [first_notice]), "founder", "2027-01-18")
  expect tables(decide([locked], today))
    == ["Moves: 1", "fay classic basic + efax monthly 9.99 held below 14.00 by a price lock"]
      + lower_price
  (sent_on, on) = (first_notice.sent_on, first_notice.on)
  expect decide([locked], today)[0].outcome.move()?.path.steps
    == [Step { notice_on: sent_on, on, from: 9.99, to: 9.99, sent_on }]
}

test "a notice for less than the customer pays lowers their price, even under a lock" {
  lowered = told(fay, [SentNotice { ..first_notice, to: 9 }])
  decisions = decide([lowered], today)
  expect decisions[0].to_correct.is_empty()
  expect decisions[0].outcome.move()?.path.steps[0].on == first_notice.on
  expect tables(decisions).starts_with([
    "Moves: 1",
    "fay classic basic + efax monthly 9.99 > 9.00 > 10.35 > 11.90 > 13.68 > 14.00",
    "Notices: 4",
    "2027-02-13 fay 2027-03-15 9.00 > 10.35",
  ])

  expect tables(decide([holding(lowered, "founder", "2020-03-15")], today))
    == ["Moves: 1", "fay classic basic + efax monthly 9.99 > 9.00 held below 14.00 by a price lock"]
}

test "a notice for another bundle announces nothing" {
  expect tables(decide([told(fay, [SentNotice { ..first_notice, add_ons: [] }])], today))
    == a_month_later + to_correct("it doesn't name the chosen bundle")
}

test "nothing happens before the date of a notice" {
  (sent_on, on) = (first_notice.sent_on, date("2027-06-15"))
  decisions = decide([told(fay, [SentNotice { ..first_notice, on }])], today)
  expect tables(decisions) == [
    "Moves: 1",
    "fay classic basic + efax monthly 9.99 > 11.48 > 13.20 > 14.00",
    "Notices: 2",
    "2028-05-16 fay 2028-06-15 11.48 > 13.20",
    "2029-05-16 fay 2029-06-15 13.20 > 14.00",
  ]

  expect decisions[0].outcome.move()?.path.steps[0]
    == Step { notice_on: date("2027-05-16"), on, from: 9.99, to: 11.48, sent_on }
}

test "two notices may be pending, in any order" {
  ann = example_customer("ann")
  move = SentNotice {
    ..first_notice,
    sent_on: date("2027-01-30"),
    on: date("2027-04-30"),
    to: 9.99,
  }

  rise = SentNotice { ..first_notice, sent_on: date("2027-03-01"), on: date("2027-10-31") }
  later = decide([told(ann, [rise, move])], "2027-04-01")
  expect tables(later)[2..] == [
    "Notices: 2",
    "2028-08-02 ann 2028-10-31 11.48 > 13.20",
    "2029-08-02 ann 2029-10-31 13.20 > 14.00",
  ]

  var expected = decide([ann])
  if edit expected[0].outcome is :moves(planned) {
    planned.path.steps[0].sent_on = move.sent_on
    planned.path.steps[1].sent_on = rise.sent_on
  }

  expect later == expected
}

test "a notice that has taken effect changes nothing more" {
  moved = fay_on_efax(11.48, last_rise_on: move_day)
  (day, customer) = each(
    (move_day, moved),
    (move_day, Customer { ..moved, uses: ["mail"] }),
    ("2027-03-01", moved),
    ("2027-03-01", Customer { ..moved, uses: ["mail"] }),
    ("2027-03-01", holding(moved, "founder", "2027-02-20")),
    ("2027-03-01", Customer { ..moved, price: 14 }),
    ("2027-03-01", Customer { ..moved, price: 15 }),
  )

  expect tables(decide([told(customer, [first_notice])], day)) == tables(decide([customer], day))
}

test "a mistake in a pending notice is refused" {
  expect refusal(told(fay, [SentNotice { ..first_notice, add_ons: ["e-fax"] }]), today)
    == `the add-on "e-fax" isn't in the new catalog`
  expect refusal(told(fay, [SentNotice { ..first_notice, plan: "gone" }]), today)
    == `the plan "gone" isn't in the new catalog`
  expect refusal(told(fay, [SentNotice { ..first_notice, sent_on: date("2027-01-21") }]), today)
    == "the notice for 2027-02-15 was sent after today"
  expect refusal(told(fay, [SentNotice { ..first_notice, on: date("2027-02-14") }]), today)
    == "the notice for 2027-02-14 isn't for one of their renewals"
  expect refusal(told(fay, [first_notice, first_notice]), today) == "two notices are for 2027-02-15"
}

test "a past notice isn't checked for mistakes, and changes no path" {
  past = SentNotice { ..first_notice, on: date("2027-01-19"), plan: "gone" }
  expect tables(decide([told(fay, [first_notice, past, past])], today)) == as_told
}

test "the notice of a customer who stays is to be corrected" {
  keeper = holding(Customer { ..fay, uses: ["mail", "pager"] }, "pager-promise", "2020-03-15")
  expect tables(decide([told(keeper, [first_notice])], today))
    == ["Can't be moved: 1", "fay classic protected, with no current equivalent: pager"]
      + to_correct("they can't be moved")
}

test "a notice that comes true needs no correcting, whatever else is wrong with it" {
  moved = Customer {
    ..fay_on_efax(11.48, last_rise_on: move_day),
    uses: [each("fax", "mail", "pager")],
    notices: [late_notice],
  }

  keeper = holding(moved, "pager-promise", "2020-03-15")
  expect decide([keeper], move_day)[0].to_correct.is_empty()
  expect tables(decide([Customer { ..keeper, price: 11.49 }], move_day))
    .has("Notices to correct: 1")
}
