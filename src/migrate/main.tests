// These tests run the real main on a simulated machine. They're about the command's options, files,
// JSON and exit codes. The planning rules are tested beside the library.
import server/scenarios { CommandResult, run_command, write_file }

const example_rules: Str = embed "../../example/rules.json"
const example_customers: Str = embed "../../example/customers.json"
const example_report: Str = embed "../../example/report.txt"
const later_customers: Str = embed "../../example/later-customers.json"
const later_report: Str = embed "../../example/later-report.txt"
const arguments = "rules.json customers.json --today 2027-01-06"

fn with_example(scene: fn()) {
  scenarios.run(main, autostart: false, () => {
    write_file("rules.json", example_rules)
    write_file("customers.json", example_customers)
    scene()
  })
}

// Runs the example with one piece of a file replaced, and expects a refusal with no output.
fn complaint(file: Str, from: Str, to: Str) -> Text {
  original = if file == "rules.json" { example_rules } else { example_customers }
  write_file(file, original.replace(from, to))
  ran = run_command(arguments)
  expect ran.exit_code == 1 and ran.stdout == ""
  write_file(file, original)
  ran.stderr.trim().trim_prefix("migrate: {file}: ")
}

test "the example prints its report" with scenarios {
  with_example(() => {
    expect run_command(arguments) == CommandResult { stdout: example_report }
  })
}

test "the example's second run prints its report" with scenarios {
  with_example(() => {
    write_file("customers.json", later_customers)
    expect run_command("rules.json customers.json --today 2027-04-01")
      == CommandResult { stdout: later_report }
  })
}

test "a correction can't be recorded beside its notice, and a late one puts off the move"
    with scenarios {
  sent = `{ "sent_on": "2027-03-29", "on": "2027-07-01", "to": 95.00, "plan": "basic" }`
  correction = `{ "sent_on": "2027-06-10", "on": "2027-07-01", "to": 90.85, "plan": "basic" }`
  in_june = "rules.json customers.json --today 2027-06-10"
  with_example(() => {
    write_file("customers.json", later_customers)
    as_sent = run_command("{in_june} --json").stdout.lines()[2]
    expect as_sent.contains(`[{"notice_on":"2027-06-01","on":"2027-07-01","from":79.00,"to":90.85,`)
    expect run_command(in_june).stdout.ends_with("2027-07-01  cho       they'll pay less\n")

    write_file("customers.json", later_customers.replace(sent, "{sent}, {correction}"))
    expect run_command(in_june) == CommandResult {
      exit_code: 1,
      stderr: "migrate: customers.json: customer \"cho\": two notices are for 2027-07-01\n",
    }

    write_file("customers.json", later_customers.replace(sent, correction))
    put_off = run_command(in_june).stdout
    expect put_off.contains("2028-06-01  cho       2028-07-01    new plan, 79.00 > 90.85\n")
    expect put_off.ends_with("2027-07-01  cho       it didn't give full notice\n")
  })
}

test "with --json, each customer's decision is a line of JSON" with scenarios {
  with_example(() => {
    ran = run_command("{arguments} --json")
    lines = ran.stdout.lines()
    expect ran.exit_code == 0 and lines.size == 5
    expect lines[1]
      == `{"customer":"bob","old_plan":"classic","period":"monthly","outcome":`
        + `{"moves":{"plan":"basic","add_ons":["efax"],"list_price":14.00,"lost_features":[],`
        + `"path":{"steps":[{"notice_on":"2027-01-11","on":"2027-02-10","from":7.50,"to":7.50}],`
        + `"held_by":"price_lock"}}}}`
    expect lines[3]
      == `{"customer":"dee","old_plan":"annual-promo","period":"yearly","outcome":`
        + `{"stays":{"no_equivalent":["pager"]}}}`
  })
}

test "a mistake in either file is named, and nothing is planned" with scenarios {
  with_example(() => {
    expect complaint("rules.json", `["team"]`, `["tame"]`)
      == `an add-on is sold with "tame", which isn't a current plan`
    expect complaint("customers.json", `"pager-promise"`, `"pager"`)
      == `customer "dee": the guarantee "pager" isn't defined`
    expect complaint("customers.json", `"eli"`, `"ann"`) == `customer "ann": this id is used twice`
  })
}

test "a misspelled field, a fraction of a cent and a value out of range are refused"
    with scenarios {
  with_example(() => {
    expect complaint("rules.json", `"price_lock"`, `"pricelock"`).contains("pricelock")
    expect complaint("rules.json", `"notice_days": 30`, `"notice_days": -1`).contains("notice_days")
    expect complaint("customers.json", "7.50", "7.505").contains("[1].price")
    expect complaint("customers.json", "7.50", "-7.50").contains("[1].price")
    expect complaint("customers.json", "2020-01-31", "2020-02-31").contains("[0].billing_anchor")
  })
}

// If the later one won, it would silently replace a promise that customers hold.
test "a guarantee, an old plan or a field that's given twice is refused" with scenarios {
  with_example(() => {
    expect complaint("rules.json", `"gentle-rise"`, `"founder"`).contains("appears twice")
    expect complaint("rules.json", `"pro-2019"`, `"classic"`).contains("appears twice")
    expect complaint("customers.json", `"price": 7.50`, `"guarantees": []`)
      .contains("appears twice")
  })
}

test "a missing file exits with 1, and a wrong command line with 2" with scenarios {
  with_example(() => {
    expect run_command("lost.json customers.json --today 2027-01-06")
      == CommandResult { exit_code: 1, stderr: "migrate: lost.json: no such file or folder\n" }
    expect run_command("rules.json customers.json").exit_code == 2
    expect run_command("rules.json customers.json --today soon").exit_code == 2
  })
}

test "a mistake inside an old plan or a guarantee says which one" with scenarios {
  with_example(() => {
    expect complaint("rules.json", "34.00", "34.005").contains("old_catalog.plans.pro-2019.price")
    expect complaint("rules.json", `"months": 24`, `"months": 0`).contains("two-year-lock")
  })
}

const example_kinds = `"event_kinds": ["late_payment", "downgrade"],`

test "a guarantee with an unlisted kind of event is refused, even if nobody holds it"
    with scenarios {
  with_example(() => {
    write_file("customers.json", "[]")
    expect complaint("rules.json", example_kinds, `"event_kinds": ["late_payment"],`)
      == `guarantee "pager-promise": the kind of event "downgrade" isn't in event_kinds`
    expect complaint("rules.json", example_kinds, `"event_kinds": [],`)
      == `guarantee "founder": the kind of event "late_payment" isn't in event_kinds`
  })
}

test "a customer with an unlisted kind of event is refused" with scenarios {
  with_example(() => {
    expect complaint("customers.json", "late_payment", "late-payment")
      == `customer "cho": the kind of event "late-payment" isn't in event_kinds`
    with_event = `"id": "eli", "events": [{ "kind": "Downgrade", "on": "2030-01-01" }]`
    expect complaint("customers.json", `"id": "eli"`, with_event)
      == `customer "eli": the kind of event "Downgrade" isn't in event_kinds`
  })
}

test "an accepted kind of event that no guarantee names forfeits nothing" with scenarios {
  (kinds, kind) = each(
    ("", "late-payment"),
    (`"event_kinds": null,`, "late-payment"),
    (`"event_kinds": ["late_payment", "downgrade", "moved_house"],`, "moved_house"),
  )

  with_example(() => {
    write_file("rules.json", example_rules.replace(example_kinds, kinds))
    write_file("customers.json", example_customers.replace("late_payment", kind))
    ran = run_command("{arguments} --json")
    expect ran.exit_code == 0
    expect ran.stdout.lines()[2]
      == `{"customer":"cho","old_plan":"annual-promo","period":"yearly","outcome":`
        + `{"moves":{"plan":"basic","add_ons":[],"list_price":100.00,"lost_features":["pager"],`
        + `"path":{"steps":[{"notice_on":"2027-06-01","on":"2027-07-01","from":79.00,"to":79.00}],`
        + `"held_by":"price_lock"}}}}`
  })
}

// ---- Reading `closed` and an add-on's `plans`

fn closed_field(closed: Str) -> Text { "\"closed\": {closed}, \"policy\"" }

fn close(closed: Str) {
  write_file("rules.json", example_rules.replace(`"policy"`, closed_field(closed)))
}

test "an empty `closed` is the same as none" with scenarios {
  closed = each(`{}`, `{"weekdays": [], "dates": []}`)
  with_example(() => {
    as_json = run_command("{arguments} --json")
    close(closed)
    expect run_command(arguments) == CommandResult { stdout: example_report }
    expect run_command("{arguments} --json") == as_json
  })
}

fn complaint_of(closed: Str) -> Text { complaint("rules.json", `"policy"`, closed_field(closed)) }

test "a mistake in closed is refused by name" with scenarios {
  with_example(() => {
    expect complaint_of(`{"weekdays": ["Saturday"]}`).contains("closed.weekdays[0]")
    expect complaint_of(`{"weekdays": ["sunday", "sat"]}`).contains("closed.weekdays[1]")
    expect complaint_of(`{"dates": ["2027-02-30"]}`).contains("closed.dates[0]")
    week = `"monday", "tuesday", "wednesday", "thursday", "friday", "saturday", "sunday"`
    expect complaint_of("\{\"weekdays\": [{week}]}")
      == "closed leaves no day on which to send a notice"
  })
}

test "closed weekends change just one date in the example's report and JSON" with scenarios {
  with_example(() => {
    as_json = run_command("{arguments} --json").stdout
    close(`{"weekdays": ["saturday", "sunday"]}`)
    expect run_command(arguments).stdout == example_report.replace("2027-01-30", "2027-01-29")
    expect run_command("{arguments} --json").stdout == as_json.replace("2027-01-30", "2027-01-29")
  })
}

test "a weekday may be repeated, either list may be left out, and both may be given"
    with scenarios {
  (closed, due, due_sooner) = each(
    (`{"weekdays": ["friday", "saturday", "friday"]}`, "2027-01-30", "2027-01-28"),
    (`{"dates": ["2027-06-01"]}`, "2027-06-01", "2027-05-31"),
    (`{"weekdays": ["sunday"], "dates": ["2027-01-11"]}`, "2027-01-11", "2027-01-09"),
  )

  with_example(() => {
    close(closed)
    expect run_command(arguments).stdout == example_report.replace(due, due_sooner)
  })
}

test "an add-on's `plans` means none if it's empty, and all of them if it's null" with scenarios {
  efax = `"features": ["efax"]`
  with_example(() => {
    write_file("rules.json", example_rules.replace(efax, "{efax}, \"plans\": null"))
    expect run_command(arguments) == CommandResult { stdout: example_report }
    write_file("rules.json", example_rules.replace(efax, "{efax}, \"plans\": []"))
    expect run_command(arguments).stdout.lines()[2].ends_with("loses fax")
  })
}

// ---- The JSON of a migration that's under way

const fay = `"id": "fay", "plan": "classic", "billing_anchor": "2020-03-15"`
const on_efax = `"moved_to": { "plan": "basic", "add_ons": ["efax"] }, "price": 11.48`

const told_of_move = `"notices": [{ "sent_on": "2027-01-16", "on": "2027-02-15", "to": 11.48, `
  + `"plan": "basic", "add_ons": ["efax"] }]`

// Runs the command for one customer, whose record has these fields.
fn run_for(fields: [Str], options: Str) -> CommandResult {
  write_file("customers.json", "[\{ {fields.join(", ")} }]")
  run_command("rules.json customers.json {options}")
}

test "a customer who has moved has `moved`, and may have no steps" with scenarios {
  risen = `"last_rise_on": "2027-02-15"`
  locked = `"guarantees": [{ "guarantee": "founder", "since": "2027-02-20" }]`
  with_example(() => {
    expect run_for([fay, on_efax, risen, locked], "--today 2027-03-01 --json").stdout
      == `{"customer":"fay","old_plan":"classic","period":"monthly","outcome":`
        + `{"moved":{"plan":"basic","add_ons":["efax"],"list_price":14.00,"lost_features":[],`
        + `"path":{"steps":[],"held_by":"price_lock"}}}}`
        + "\n"
  })
}

test "a step that was announced has `sent_on`" with scenarios {
  today = each("2027-01-20", "2027-02-15")
  with_example(() => {
    expect run_for([fay, told_of_move], "--today {today} --json").stdout
      == `{"customer":"fay","old_plan":"classic","period":"monthly","outcome":`
        + `{"moves":{"plan":"basic","add_ons":["efax"],"list_price":14.00,"lost_features":[],`
        + `"path":{"steps":[`
        + `{"notice_on":"2027-01-16","on":"2027-02-15","from":9.99,"to":11.48,`
        + `"sent_on":"2027-01-16"},`
        + `{"notice_on":"2028-01-16","on":"2028-02-15","from":11.48,"to":13.20},`
        + `{"notice_on":"2029-01-16","on":"2029-02-15","from":13.20,"to":14.00}]}}}}`
        + "\n"
  })
}

test "a notice that won't come true is in `to_correct`" with scenarios {
  uses = `"uses": ["mail", "pager"]`
  promise = `"guarantees": [{ "guarantee": "pager-promise", "since": "2020-03-15" }]`
  with_example(() => {
    expect run_for([fay, told_of_move, uses, promise], "--today 2027-01-20 --json").stdout
      == `{"customer":"fay","old_plan":"classic","period":"monthly","outcome":`
        + `{"stays":{"no_equivalent":["pager"]}},"to_correct":[{"on":"2027-02-15","why":"stays"}]}`
        + "\n"
  })
}

test "a warning has `may_have_risen_on` and a last table, and changes nothing else" with scenarios {
  with_example(() => {
    unwarned = run_for([fay, on_efax], "--today 2027-02-16").stdout
    warning = """

      Records to check: 1
      customer  may have risen on
      fay       2027-02-15

      """
    expect run_for([fay, on_efax, told_of_move], "--today 2027-02-16")
      == CommandResult { stdout: unwarned + warning }
    expect run_for([fay, on_efax, told_of_move], "--today 2027-02-16 --json").stdout
      == `{"customer":"fay","old_plan":"classic","period":"monthly","outcome":`
        + `{"moved":{"plan":"basic","add_ons":["efax"],"list_price":14.00,"lost_features":[],`
        + `"path":{"steps":[`
        + `{"notice_on":"2027-03-16","on":"2027-04-15","from":11.48,"to":13.20},`
        + `{"notice_on":"2028-03-16","on":"2028-04-15","from":13.20,"to":14.00}]}}},`
        + `"may_have_risen_on":"2027-02-15"}`
        + "\n"
  })
}
