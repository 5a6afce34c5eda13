// Notice dates when there are days on which we're closed, under the example's rules.
import ./fixtures { date, decide, example_customer, example_rules, fay, first_notice, tables, told }
import ./migration { Customer }
import ./open_days { Closed }
import ./price_path { Step }
import ./rules { Rules }

const gus = Customer { id: "gus", plan: "pro-2019", billing_anchor: date("2020-01-16") }
const hal = Customer { id: "hal", plan: "pro-2019", billing_anchor: date("2020-01-14") }

fn closed_on_weekends(holidays: [Str] = []) -> Rules {
  closed = Closed { weekdays: [:saturday, :sunday], dates: holidays.map(day => date(day)) }
  Rules { ..example_rules(), closed }
}

// Every customer here moves, so Notices is the only table after Moves.
fn notice_rows(
  customers: [Customer],
  today: Str = "2027-01-06",
  rules: Rules = closed_on_weekends(),
) -> List<Text> {
  copy tables(decide(customers, today, rules))[customers.size + 2..]
}

test "a notice is due on the Friday before a weekend, though a step may fall on one" {
  expect notice_rows([example_customer("ann")])[0]
    == "2027-01-29 ann 2027-04-30 new plan, still 9.99"
  expect notice_rows([example_customer("eli")])
    == ["2027-01-21 eli 2027-02-20 new plan, 34.00 > 30.00"]
}

test "a notice date goes back over holidays and weekends together" {
  bob = example_customer("bob")
  expect notice_rows([bob], rules: closed_on_weekends(["2027-01-11"]))
    == ["2027-01-08 bob 2027-02-10 new plan, still 7.50"]
  expect notice_rows([bob], rules: closed_on_weekends(["2027-01-11", "2027-01-08"]))
    == ["2027-01-07 bob 2027-02-10 new plan, still 7.50"]
}

test "notices that come to share a date keep the customers' order" {
  expect notice_rows([gus, hal]) == [
    "2027-01-15 gus 2027-02-16 new plan, 34.00 > 30.00",
    "2027-01-15 hal 2027-02-14 new plan, 34.00 > 30.00",
  ]
}

test "with no days of notice, a step on a closed day has its notice before it" {
  var rules = closed_on_weekends()
  rules.policy.notice_days = 0
  expect notice_rows([gus], rules: rules) == ["2027-01-15 gus 2027-01-16 new plan, 34.00 > 30.00"]
}

test "a notice that went out on a closed day counts from that day" {
  decision = decide([told(fay, [first_notice])], "2027-01-20", closed_on_weekends())[0]
  (sent_on, on) = (first_notice.sent_on, first_notice.on)
  var expected = copy decide([fay])[0]
  if edit expected.outcome is :moves(move) {
    move.path.steps = [
      Step { notice_on: date("2027-01-15"), on, from: 9.99, to: 11.48, sent_on },
      Step { notice_on: date("2028-01-14"), on: date("2028-02-15"), from: 11.48, to: 13.20 },
      Step { notice_on: date("2029-01-16"), on: date("2029-02-15"), from: 13.20, to: 14 },
    ]
  }

  expect decision == expected
}

test "a step waits for a later renewal if its notice would be due before today" {
  expect notice_rows([gus], "2027-01-15") == ["2027-01-15 gus 2027-02-16 new plan, 34.00 > 30.00"]
  expect notice_rows([gus], each("2027-01-16", "2027-01-17"))
    == ["2027-02-12 gus 2027-03-16 new plan, 34.00 > 30.00"]
}

test "a run on a closed day keeps a step whose notice can go out when we open" {
  expect notice_rows([example_customer("bob")], "2027-01-09")
    == ["2027-01-11 bob 2027-02-10 new plan, still 7.50"]
}

test "a step waits for an open day even for a year, and even if the price would fall" {
  ida = Customer { id: "ida", plan: "annual-promo", billing_anchor: date("2020-02-15"), price: 150 }
  expect notice_rows([ida], "2027-01-15") == ["2027-01-15 ida 2027-02-15 new plan, 150.00 > 100.00"]
  expect notice_rows([ida], "2027-01-16") == ["2028-01-14 ida 2028-02-15 new plan, 150.00 > 100.00"]
}
