// A rise that may not have been recorded, under the example's rules.
import ./fixtures { decide, fay_on_efax, first_notice, tables, told }

test "a notice for today raises no warning until tomorrow" {
  customer = told(fay_on_efax(11.48), [first_notice])
  path: List<Text> = [
    "Already moved: 1",
    "fay classic basic + efax monthly 11.48 > 13.20 > 14.00",
    "Notices: 2",
    "2027-03-16 fay 2027-04-15 11.48 > 13.20",
    "2028-03-16 fay 2028-04-15 13.20 > 14.00",
  ]

  expect tables(decide([customer], "2027-02-15")) == path
  expect tables(decide([customer], "2027-02-16")) == path + to_check("2027-02-15")
}

fn to_check(day: Str) -> List<Text> { ["Records to check: 1", "fay {day}"] }
