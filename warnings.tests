// A rise that may not have been recorded, under the example's rules.
import ./fixtures { date, decide, fay_on_efax, first_notice, tables, told }

fn to_check(day: Str) -> List<Text> { ["Records to check: 1", "fay {day}"] }

test "a notice for today raises no warning until tomorrow" {
  customer = told(fay_on_efax(11.48), [first_notice])
  path: List<Text> = [
    "Already moved: 1",
    "fay classic basic + efax monthly 11.48 > 13.20 > 14.00",
    "Notices: 2",
    "2027-03-16 fay 2027-04-15 11.48 > 13.20",
    "2028-03-16 fay 2028-04-15 13.20 > 14.00",
  ]

  expect tables(decide([customer], "2027-02-15")) == path
  expect tables(decide([customer], "2027-02-16")) == path + to_check("2027-02-15")
}

test "the warning lasts while the next rise is within twelve months" {
  customer = told(fay_on_efax(11.48), [first_notice])
  soon = tables(decide([customer], "2027-12-16"))
  expect soon.has("2027-12-16 fay 2028-01-15 11.48 > 13.20")
  expect soon.ends_with(to_check("2027-02-15"))
  later = tables(decide([customer], "2027-12-17"))
  expect later.has("2028-01-16 fay 2028-02-15 11.48 > 13.20")
  expect not later.has("Records to check: 1")
}

test "a rise that's on record isn't warned of" {
  today = each("2027-02-16", "2027-12-16", "2027-12-17")
  customer = fay_on_efax(11.48, last_rise_on: "2027-02-15")
  expect decide([told(customer, [first_notice])], today) == decide([customer], today)
}

test "a second rise that isn't on record is warned of, whichever notice is listed first" {
  (sent_on, on) = (date("2028-01-16"), date("2028-02-15"))
  second = SentNotice { ..first_notice, sent_on, on, to: 13.20 }
  both = each([first_notice, second], [second, first_notice])
  expect tables(decide([told(fay_on_efax(13.20, last_rise_on: "2027-02-15"), both)], "2028-02-16"))
    == [
      "Already moved: 1",
      "fay classic basic + efax monthly 13.20 > 14.00",
      "Notices: 1",
      "2028-03-16 fay 2028-04-15 13.20 > 14.00",
    ] + to_check("2028-02-15")
}

test "a first notice that's not above the old plan's price isn't warned of" {
  price: Money = each(9.99, 8.62)
  customer = told(fay_on_efax(price), [SentNotice { ..first_notice, to: price }])
  expect decide([customer], "2027-02-16")[0].may_have_risen_on is none
}
