// These tests run the real main on a simulated machine.
import server/scenarios { CommandResult, run_command, write_file }

const example_rules: Str = embed "../../example/rules.json"
const example_customers: Str = embed "../../example/customers.json"
const example_report: Str = embed "../../example/report.txt"
const later_customers: Str = embed "../../example/later-customers.json"
const later_report: Str = embed "../../example/later-report.txt"
const arguments = "rules.json customers.json --today 2027-01-06"

fn with_example(scene: fn()) {
  scenarios.run(main, autostart: false, () => {
    write_file("rules.json", example_rules)
    write_file("customers.json", example_customers)
    scene()
  })
}

// Runs the example with one piece of a file replaced, and expects a refusal with no output.
fn complaint(file: Str, from: Str, to: Str) -> Text {
  original = if file == "rules.json" { example_rules } else { example_customers }
  write_file(file, original.replace(from, to))
  ran = run_command(arguments)
  expect ran.exit_code == 1 and ran.stdout == ""
  write_file(file, original)
  ran.stderr.trim().trim_prefix("migrate: {file}: ")
}

test "the example prints its report" with scenarios {
  with_example(() => {
    expect run_command(arguments) == CommandResult { stdout: example_report }
  })
}

test "the example's second run prints its report" with scenarios {
  with_example(() => {
    write_file("customers.json", later_customers)
    expect run_command("rules.json customers.json --today 2027-04-01")
      == CommandResult { stdout: later_report }
  })
}

test "a correction can't be recorded beside its notice, and a late one puts off the move"
    with scenarios {
  sent = `{ "sent_on": "2027-03-29", "on": "2027-07-01", "to": 95.00, "plan": "basic" }`
  correction = `{ "sent_on": "2027-06-10", "on": "2027-07-01", "to": 90.85, "plan": "basic" }`
  in_june = "rules.json customers.json --today 2027-06-10"
  with_example(() => {
    write_file("customers.json", later_customers)
    as_sent = run_command("{in_june} --json").stdout.lines()[2]
    expect as_sent.contains(`[{"notice_on":"2027-06-01","on":"2027-07-01","from":79.00,"to":90.85,`)
    expect run_command(in_june).stdout.ends_with("2027-07-01  cho       they'll pay less\n")

    write_file("customers.json", later_customers.replace(sent, "{sent}, {correction}"))
    expect run_command(in_june) == CommandResult {
      exit_code: 1,
      stderr: "migrate: customers.json: customer \"cho\": two notices are for 2027-07-01\n",
    }

    write_file("customers.json", later_customers.replace(sent, correction))
    put_off = run_command(in_june).stdout
    expect put_off.contains("2028-06-01  cho       2028-07-01    new plan, 79.00 > 90.85\n")
    expect put_off.ends_with("2027-07-01  cho       it didn't give full notice\n")
  })
}

test "with --json, each customer's decision is a line of JSON" with scenarios {
  with_example(() => {
    ran = run_command("{arguments} --json")
    lines = ran.stdout.lines()
    expect ran.exit_code == 0 and lines.size == 5
    expect lines[1]
      == `{"customer":"bob","old_plan":"classic","period":"monthly","outcome":`
        + `{"moves":{"plan":"basic","add_ons":["efax"],"list_price":14.00,"lost_features":[],`
        + `"path":{"steps":[{"notice_on":"2027-01-11","on":"2027-02-10","from":7.50,"to":7.50}],`
        + `"held_by":"price_lock"}}}}`
    expect lines[3]
      == `{"customer":"dee","old_plan":"annual-promo","period":"yearly","outcome":`
        + `{"stays":{"no_equivalent":["pager"]}}}`
  })
}

test "a mistake in either file is named, and nothing is planned" with scenarios {
  with_example(() => {
    expect complaint("rules.json", `["team"]`, `["tame"]`)
      == `an add-on is sold with "tame", which isn't a current plan`
    expect complaint("customers.json", `"pager-promise"`, `"pager"`)
      == `customer "dee": the guarantee "pager" isn't defined`
    expect complaint("customers.json", `"eli"`, `"ann"`) == `customer "ann": this id is used twice`
  })
}

test "a misspelled field, a fraction of a cent and a value out of range are refused"
    with scenarios {
  with_example(() => {
    expect complaint("rules.json", `"price_lock"`, `"pricelock"`).contains("pricelock")
    expect complaint("rules.json", `"notice_days": 30`, `"notice_days": -1`).contains("notice_days")
    expect complaint("customers.json", "7.50", "7.505").contains("[1].price")
    expect complaint("customers.json", "7.50", "-7.50").contains("[1].price")
    expect complaint("customers.json", "2020-01-31", "2020-02-31").contains("[0].billing_anchor")
  })
}

// If the later one won, it would silently replace a promise that customers hold.
test "a guarantee, an old plan or a field that's given twice is refused" with scenarios {
  with_example(() => {
    expect complaint("rules.json", `"gentle-rise"`, `"founder"`).contains("appears twice")
    expect complaint("rules.json", `"pro-2019"`, `"classic"`).contains("appears twice")
    expect complaint("customers.json", `"price": 7.50`, `"guarantees": []`)
      .contains("appears twice")
  })
}

test "a missing file exits with 1, and a wrong command line with 2" with scenarios {
  with_example(() => {
    expect run_command("lost.json customers.json --today 2027-01-06")
      == CommandResult { exit_code: 1, stderr: "migrate: lost.json: no such file or folder\n" }
    expect run_command("rules.json customers.json").exit_code == 2
    expect run_command("rules.json customers.json --today soon").exit_code == 2
  })
}

test "a mistake inside an old plan or a guarantee says which one" with scenarios {
  with_example(() => {
    expect complaint("rules.json", "34.00", "34.005").contains("old_catalog.plans.pro-2019.price")
    expect complaint("rules.json", `"months": 24`, `"months": 0`).contains("two-year-lock")
  })
}

const example_kinds = `"event_kinds": ["late_payment", "downgrade"],`

test "a guarantee with an unlisted kind of event is refused, even if nobody holds it"
    with scenarios {
  with_example(() => {
    write_file("customers.json", "[]")
    expect complaint("rules.json", example_kinds, `"event_kinds": ["late_payment"],`)
      == `guarantee "pager-promise": the kind of event "downgrade" isn't in event_kinds`
    expect complaint("rules.json", example_kinds, `"event_kinds": [],`)
      == `guarantee "founder": the kind of event "late_payment" isn't in event_kinds`
  })
}

test "a customer with an unlisted kind of event is refused" with scenarios {
  with_example(() => {
    expect complaint("customers.json", "late_payment", "late-payment")
      == `customer "cho": the kind of event "late-payment" isn't in event_kinds`
    with_event = `"id": "eli", "events": [{ "kind": "Downgrade", "on": "2030-01-01" }]`
    expect complaint("customers.json", `"id": "eli"`, with_event)
      == `customer "eli": the kind of event "Downgrade" isn't in event_kinds`
  })
}

test "an accepted kind of event that no guarantee names forfeits nothing" with scenarios {
  (kinds, kind) = each(
    ("", "late-payment"),
    (`"event_kinds": null,`, "late-payment"),
    (`"event_kinds": ["late_payment", "downgrade", "moved_house"],`, "moved_house"),
  )

  with_example(() => {
    write_file("rules.json", example_rules.replace(example_kinds, kinds))
    write_file("customers.json", example_customers.replace("late_payment", kind))
    ran = run_command("{arguments} --json")
    expect ran.exit_code == 0
    expect ran.stdout.lines()[2]
      == `{"customer":"cho","old_plan":"annual-promo","period":"yearly","outcome":`
        + `{"moves":{"plan":"basic","add_ons":[],"list_price":100.00,"lost_features":["pager"],`
        + `"path":{"steps":[{"notice_on":"2027-06-01","on":"2027-07-01","from":79.00,"to":79.00}],`
        + `"held_by":"price_lock"}}}}`
  })
}

// ---- A migration that's under way

const has_moved = `"moved_to": {"plan": "basic", "add_ons": ["efax"]}, "last_rise_on": "2027-02-15"`

// Runs the command for one customer, whose record has these fields too.
fn run_fay(fields: [Str], today: Str, options: Str = "") -> CommandResult {
  fay = `"id": "fay", "plan": "classic", "billing_anchor": "2020-03-15"`
  write_file("customers.json", "[\{{fay}{fields.map(field => ", {field}").join("")}}]")
  run_command("rules.json customers.json --today {today} {options}".trim())
}

// Returns the rows of the tables that have any, without their headings or padding.
fn tables(fields: [Str], today: Str = "2027-01-20") -> List<Text> {
  ran = run_fay(fields, today)
  expect ran.exit_code == 0
  var rows = List<Text>()
  for section in ran.stdout.split_text("\n\n") {
    lines = section.lines()
    for at, line in lines {
      if lines.size > 1 and at != 1 { rows.push(line.words().list().join(" ")) }
    }
  }

  rows
}

fn holds(guarantee: Str, since: Str) -> Text {
  `"guarantees": [{"guarantee": "ID", "since": "DAY"}]`
    .replace("ID", guarantee)
    .replace("DAY", since)
}

test "a customer who has moved has `moved` in JSON, and may have no steps" with scenarios {
  record = `"moved_to": { "plan": "basic", "add_ons": ["efax"] }, `
    + `"price": 11.48, "last_rise_on": "2027-02-15", `
    + `"guarantees": [{ "guarantee": "founder", "since": "2027-02-20" }]`
  with_example(() => {
    expect run_fay([record], "2027-03-01", "--json").stdout
      == `{"customer":"fay","old_plan":"classic","period":"monthly","outcome":`
        + `{"moved":{"plan":"basic","add_ons":["efax"],"list_price":14.00,"lost_features":[],`
        + `"path":{"steps":[],"held_by":"price_lock"}}}}`
        + "\n"
  })
}

const notice = `{"sent_on": "2027-01-16", "on": "2027-02-15", "to": 11.48, `
  + `"plan": "basic", "add_ons": ["efax"]}`

fn told(notices: [Str]) -> Text { "\"notices\": [{notices.join(", ")}]" }

// Returns the field for fay's one notice, with a piece of it replaced.
fn told_with(from: Str, to: Str) -> Text { told([notice.replace(from, to)]) }

fn to_correct(reason: Str) -> List<Text> { ["Notices to correct: 1", "2027-02-15 fay {reason}"] }

test "a step that was announced has `sent_on` in JSON" with scenarios {
  with_example(() => {
    expect run_fay([told([notice])], each("2027-01-20", "2027-02-15"), "--json").stdout
      == `{"customer":"fay","old_plan":"classic","period":"monthly","outcome":`
        + `{"moves":{"plan":"basic","add_ons":["efax"],"list_price":14.00,"lost_features":[],`
        + `"path":{"steps":[`
        + `{"notice_on":"2027-01-16","on":"2027-02-15","from":9.99,"to":11.48,`
        + `"sent_on":"2027-01-16"},`
        + `{"notice_on":"2028-01-16","on":"2028-02-15","from":11.48,"to":13.20},`
        + `{"notice_on":"2029-01-16","on":"2029-02-15","from":13.20,"to":14.00}]}}}}`
        + "\n"
  })
}

test "a notice that won't come true is in `to_correct` in JSON" with scenarios {
  keeper = `"uses": ["mail", "pager"], `
    + `"guarantees": [{ "guarantee": "pager-promise", "since": "2020-03-15" }]`
  with_example(() => {
    expect run_fay([told([notice]), keeper], "2027-01-20", "--json").stdout
      == `{"customer":"fay","old_plan":"classic","period":"monthly","outcome":`
        + `{"stays":{"no_equivalent":["pager"]}},"to_correct":[{"on":"2027-02-15","why":"stays"}]}`
        + "\n"
  })
}

// ---- Days on which we're closed

fn closed_field(closed: Str) -> Text { "\"closed\": {closed}, \"policy\"" }

fn close(closed: Str) {
  write_file("rules.json", example_rules.replace(`"policy"`, closed_field(closed)))
}

test "an empty `closed` is the same as none" with scenarios {
  closed = each(`{}`, `{"weekdays": [], "dates": []}`)
  with_example(() => {
    as_json = run_command("{arguments} --json")
    close(closed)
    expect run_command(arguments) == CommandResult { stdout: example_report }
    expect run_command("{arguments} --json") == as_json
  })
}

fn complaint_of(closed: Str) -> Text { complaint("rules.json", `"policy"`, closed_field(closed)) }

test "a mistake in closed is refused by name" with scenarios {
  with_example(() => {
    expect complaint_of(`{"weekdays": ["Saturday"]}`).contains("closed.weekdays[0]")
    expect complaint_of(`{"weekdays": ["sunday", "sat"]}`).contains("closed.weekdays[1]")
    expect complaint_of(`{"dates": ["2027-02-30"]}`).contains("closed.dates[0]")
    week = `"monday", "tuesday", "wednesday", "thursday", "friday", "saturday", "sunday"`
    expect complaint_of("\{\"weekdays\": [{week}]}")
      == "closed leaves no day on which to send a notice"
  })
}

test "closed weekends change just one date in the example's report and JSON" with scenarios {
  with_example(() => {
    as_json = run_command("{arguments} --json").stdout
    close(`{"weekdays": ["saturday", "sunday"]}`)
    expect run_command(arguments).stdout == example_report.replace("2027-01-30", "2027-01-29")
    expect run_command("{arguments} --json").stdout == as_json.replace("2027-01-30", "2027-01-29")
  })
}

test "a weekday may be repeated, either list may be left out, and both may be given"
    with scenarios {
  (closed, due, due_sooner) = each(
    (`{"weekdays": ["friday", "saturday", "friday"]}`, "2027-01-30", "2027-01-28"),
    (`{"dates": ["2027-06-01"]}`, "2027-06-01", "2027-05-31"),
    (`{"weekdays": ["sunday"], "dates": ["2027-01-11"]}`, "2027-01-11", "2027-01-09"),
  )

  with_example(() => {
    close(closed)
    expect run_command(arguments).stdout == example_report.replace(due, due_sooner)
  })
}

// ---- A rise that may not have been recorded

const on_efax = `"moved_to": {"plan": "basic", "add_ons": ["efax"]}`

fn to_check(day: Str) -> List<Text> { ["Records to check: 1", "fay {day}"] }

test "a past notice of a rise that last_rise_on lacks is warned of, and the path stays"
    with scenarios {
  fields: List<Str> = [on_efax, `"price": 11.48`, told([notice])]
  with_example(() => {
    unwarned = run_fay(fields[..2], "2027-02-16").stdout
    warning = """

      Records to check: 1
      customer  may have risen on
      fay       2027-02-15

      """
    expect run_fay(fields, "2027-02-16") == CommandResult { stdout: unwarned + warning }
    expect run_fay(fields, "2027-02-16", "--json").stdout
      == `{"customer":"fay","old_plan":"classic","period":"monthly","outcome":`
        + `{"moved":{"plan":"basic","add_ons":["efax"],"list_price":14.00,"lost_features":[],`
        + `"path":{"steps":[`
        + `{"notice_on":"2027-03-16","on":"2027-04-15","from":11.48,"to":13.20},`
        + `{"notice_on":"2028-03-16","on":"2028-04-15","from":13.20,"to":14.00}]}}},`
        + `"may_have_risen_on":"2027-02-15"}`
        + "\n"
  })
}

test "the warning lasts while the next rise is within twelve months" with scenarios {
  fields: List<Str> = [on_efax, `"price": 11.48`, told([notice])]
  with_example(() => {
    soon = tables(fields, "2027-12-16")
    expect soon.has("2027-12-16 fay 2028-01-15 11.48 > 13.20")
    expect soon.ends_with(to_check("2027-02-15"))
    later = tables(fields, "2027-12-17")
    expect later.has("2028-01-16 fay 2028-02-15 11.48 > 13.20")
    expect not later.has("Records to check: 1")
  })
}

test "a rise that's on record isn't warned of" with scenarios {
  today = each("2027-02-16", "2027-12-16", "2027-12-17")
  with_example(() => {
    expect tables([has_moved, `"price": 11.48`, told([notice])], today)
      == tables([has_moved, `"price": 11.48`], today)
  })
}

test "a second rise that isn't on record is warned of, whichever notice is listed first"
    with scenarios {
  second = notice.replace("2027", "2028").replace("11.48", "13.20")
  both = if each(true, false) { told([notice, second]) } else { told([second, notice]) }
  with_example(() => {
    expect tables([has_moved, `"price": 13.20`, both], "2028-02-16")
      == [
        "Already moved: 1",
        "fay classic basic + efax monthly 13.20 > 14.00",
        "Notices: 1",
        "2028-03-16 fay 2028-04-15 13.20 > 14.00",
      ] + to_check("2028-02-15")
  })
}

test "a first notice that's not above the old plan's price isn't warned of" with scenarios {
  price = each("9.99", "8.62")
  fields: List<Text> = [on_efax, "\"price\": {price}", told_with("11.48", price)]
  with_example(() => {
    expect not tables(fields.map(field => field[..]), "2027-02-16").has("Records to check: 1")
  })
}

// ---- An add-on that isn't sold

// The rules also get a guarantee that protects fax.
fn sell_efax(prices: Str, plans: Str) {
  efax = `PRICES, "features": ["efax"], "plans": PLANS`
  rules = example_rules
    .replace(`{ "monthly": 4.00 }, "features": ["efax"]`, efax)
    .replace(`"founder"`, `"fax-promise": {"protects": ["fax"]}, "founder"`)
  write_file("rules.json", rules.replace("PRICES", prices).replace("PLANS", plans))
}

const without_fax: List<Text> = [
  "Moves: 1",
  "fay classic basic monthly 9.99 > 10.00 loses fax",
  "Notices: 1",
  "2027-01-16 fay 2027-02-15 new plan, 9.99 > 10.00",
]

test "an add-on that's sold with no plan is nobody's equivalent" with scenarios {
  with_example(() => {
    sell_efax(`{"monthly": 4}`, "[]")
    expect tables([], "2027-01-06") == without_fax
    expect tables([holds("fax-promise", "2020-03-15")], "2027-01-06")
      == ["Can't be moved: 1", "fay classic protected, with no current equivalent: fax"]
  })
}

test "a record may still name an add-on that isn't sold, and its features" with scenarios {
  with_example(() => {
    sell_efax(`{"monthly": 4}`, "[]")
    expect tables([on_efax, `"price": 11.48`, told([notice])], "2027-02-16") == [
      "Moves: 1",
      "fay classic basic monthly 11.48 > 10.00 loses fax",
      "Notices: 1",
      "2027-03-16 fay 2027-04-15 new plan, 11.48 > 10.00",
    ]

    expect tables([told([notice])]).ends_with(to_correct("it doesn't name the chosen bundle"))
    expect tables([`"uses": ["efax"]`])[1] == "fay classic basic monthly 9.99 > 10.00 loses efax"
  })
}

test "an add-on for another period counts only if one of its plans has that period" with scenarios {
  with_example(() => {
    sell_efax(`{"yearly": 40}`, `["team"]`)
    expect tables([], "2027-01-06") == without_fax
    sell_efax(`{"yearly": 40}`, "null")
    expect tables([], "2027-01-06")
      == ["Can't be moved: 1", "fay classic not sold together for their billing period: mail, fax"]
  })
}
