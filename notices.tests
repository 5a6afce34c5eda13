// Notices that have gone out and are still pending, under the example's rules.
import ./fixtures { decide, fay, first_notice, holding, tables, told }
import ./history { SentNotice }

test "a notice for less than the customer pays lowers their price, even under a lock" {
  lowered = told(fay, [SentNotice { ..first_notice, to: 9 }])
  decisions = decide([lowered], "2027-01-20")
  expect decisions[0].to_correct.is_empty()
  expect decisions[0].outcome.move()?.path.steps[0].on == first_notice.on
  expect tables(decisions).starts_with([
    "Moves: 1",
    "fay classic basic + efax monthly 9.99 > 9.00 > 10.35 > 11.90 > 13.68 > 14.00",
    "Notices: 4",
    "2027-02-13 fay 2027-03-15 9.00 > 10.35",
  ])

  expect tables(decide([holding(lowered, "founder", "2020-03-15")], "2027-01-20"))
    == ["Moves: 1", "fay classic basic + efax monthly 9.99 > 9.00 held below 14.00 by a price lock"]
}
