import json
import ./catalog { Bundle }
import ./fixtures { date, decide, example_rules, fay, holding, sample_rules, tables }
import ./history { SentNotice }
import ./migration { Customer }

const ann = Customer { id: "ann", plan: "legacy", billing_anchor: date("2020-03-15") }

fn decisions_for(customers: [Customer]) -> List<Decision> {
  decide(customers, rules: sample_rules())
}

test "no customers make three empty sections" {
  expect as_text([]) == "Moves: none\n\nNotices: none\n\nCan't be moved: none\n"
}

test "notices are in order of date, and then of customer" {
  early = Customer { ..ann, id: "early", billing_anchor: date("2020-03-10"), price: 14 }
  listed = notices(decisions_for([ann, Customer { ..ann, id: "abe" }, early]))
  expect listed.map(notice => "{notice.step.notice_on} {notice.customer} {notice.is_move}") == [
    "2027-01-11 early true",
    "2027-01-16 ann true",
    "2027-01-16 abe true",
    "2028-01-16 ann false",
    "2028-01-16 abe false",
  ]
}

test "a long path is shortened in its row, but has all of its notices" {
  text = as_text(decisions_for([Customer { ..ann, price: 7 }]))
  expect text.contains("7.00 > 7.70 > 8.47 > 9.31 > ... > 14.00\n")
  expect text.contains("Notices: 8\n")
}

test "a row shows six prices in full, and shortens seven" {
  gentle = holding(fay, "gentle-rise", "2020-03-15")
  expect tables(decide([gentle])).starts_with([
    "Moves: 1",
    "fay classic basic + efax monthly 9.99 > 10.99 > 11.99 > 12.99 > 13.99 > 14.00",
    "Notices: 6",
    "2027-01-16 fay 2027-02-15 new plan, still 9.99",
    "2027-12-16 fay 2028-01-15 9.99 > 10.99",
  ])

  expect tables(decide([Customer { ..gentle, price: 8.99 }]))[1]
    == "fay classic basic + efax monthly 8.99 > 9.99 > 10.99 > 11.99 > ... > 14.00"
}

test "a customer who stays for their period or for the calendar has that reason" {
  var rules = example_rules()
  rules.old_catalog.plans["classic"].period = :quarterly
  expect tables(decide([fay], rules: rules))
    == ["Can't be moved: 1", "fay classic not sold together for their billing period: mail, fax"]
  expect tables(decide([Customer { ..fay, uses: some([]) }], rules: rules))
    == ["Can't be moved: 1", "fay classic no current plan has their billing period"]
  expect tables(decide([fay], "9999-12-01"))
    == ["Can't be moved: 1", "fay classic no renewal after full notice, before the calendar ends"]
}

test "a held price and a customer who stays come with their reasons" {
  free = Customer { ..ann, price: 0, uses: ["mail", "telex"] }
  torn = Customer { ..ann, id: "bob", uses: ["mail", "kiosk"] }
  text = as_text(decisions_for([free, torn]))
  expect text.contains("held below 10.00 by a cap of less than a cent; loses telex\n")
  expect text.contains("not sold together for their billing period: mail, kiosk\n")
}

test "a customer's id can't break the table or drive the terminal" {
  text = as_text(decisions_for([Customer { ..ann, id: "a\nb\u{1b}" }]))
  expect text.contains("a\u{fffd}b\u{fffd}      legacy")
}

test "one long id doesn't pad every other customer's row" {
  var customers = List.filled_by(100, at => Customer { ..ann, id: "{at}" })
  customers[50].id = "x".repeat(5000)
  expect as_text(decisions_for(customers)).lines().count(line => line.size > 200) == 3
}

type Field = customer | old_plan | plan | add_on | feature

fn decision_with(field: Field, text: Str, is_move: Bool) -> Decision {
  var decision = decisions_for([ann])[0]
  if field is :customer { decision.customer = text }
  if field is :old_plan { decision.old_plan = text }
  if not is_move { decision.outcome = :stays(:no_equivalent([text])) }
  if edit decision.outcome is :moves(move) {
    if field is :plan { move.plan = text }
    if field is :add_on { move.add_ons.push(text) }
    if field is :feature { move.lost_features.push(text) }
  }

  decision
}

test "a long name in any field is printed whole, and leaves the other rows as they were" {
  long = "x".repeat(each(101, 5000))
  usual = [decision_with(:customer, "bob", true), decision_with(:customer, "cho", false)]
  odd = decision_with(each(Field.all), "{long}\n", each(true, false))
  lines = as_text([usual[0], odd, usual[1]]).lines().map(line => "{line}")
  expect lines.any(line => line.contains("{long}\u{fffd}"))
  for row in as_text(usual).lines() {
    if row.contains("  ") { expect lines.has(row) }
  }
}

fn report_of_saved(saved: Str) -> Text { as_text([json.decode_strict<Decision>(saved)]) }

test "a move with no steps can't be read from JSON" {
  saved = `{"customer":"ann","old_plan":"legacy","period":"monthly","outcome":{"moves":`
    + `{"plan":"basic","add_ons":[],"list_price":10,"lost_features":[],"path":{"steps":[]}}}}`
  expect report_of_saved(saved) fails json.Error { .. }
}

test "a path with no steps can be reported after a trip through JSON, which has no price" {
  moved_to = Bundle { plan: "basic", add_ons: ["efax"] }
  saved = json.encode(decisions_for([Customer { ..ann, moved_to, price: 14 }])[0])
  expect report_of_saved(saved).contains("basic + efax  monthly  unchanged\n")
}

fn told_of_team(on: Str) -> SentNotice {
  SentNotice { sent_on: date("2027-01-01"), on: date(on), to: 13, plan: "team" }
}

test "the notices to correct follow those who stay, in order of date and then of customer" {
  zoe = Customer {
    ..ann,
    id: "zoe",
    notices: [told_of_team("2027-04-15"), told_of_team("2027-03-15")],
  }

  decisions = decisions_for([zoe, Customer { ..ann, notices: [told_of_team("2027-03-15")] }])
  expect decisions[0].to_correct.map(correction => "{correction.on}")
    == ["2027-03-15", "2027-04-15"]
  expect as_text(decisions).ends_with("""
    Can't be moved: none

    Notices to correct: 3
    date        customer  reason
    2027-03-15  zoe       it doesn't name the chosen bundle
    2027-03-15  ann       it doesn't name the chosen bundle
    2027-04-15  zoe       it doesn't name the chosen bundle

    """)
}

fn risen_on(id: Str, on: Str) -> Customer {
  Customer { ..ann, id, price: 13, notices: [told_of_team(on), told_of_team("2027-03-15")] }
}

test "the records to check come last, in the customers' order" {
  customers: List<Customer> = [risen_on("zoe", "2026-12-15"), ann, risen_on("abe", "2026-11-15")]
  expect as_text(decisions_for(customers)).ends_with("""
    2027-03-15  abe       it doesn't name the chosen bundle

    Records to check: 2
    customer  may have risen on
    zoe       2026-12-15
    abe       2026-11-15

    """)
}
