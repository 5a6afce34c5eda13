// Decisions as tables for the pricing team to read.
pub module

import unicode
import ./migration { Correction, Decision, Move, Obstacle, Why }
import ./price_path { Hold, PricePath, Step }

// About a whole screen, past which lining cells up no longer helps a reader.
const widest_column = 100

// One step of a customer's path, to be announced on or before `step.notice_on`.
pub data Notice { customer: Text, step: Step, is_move: Bool }

spec fn steps_of(decision: Decision) -> [Step] {
  if decision.outcome is :moves(move) | :moved(move) { move.path.steps } else { [] }
}

spec fn announces(notice: Notice, decision: Decision, at: Int) -> Bool {
  notice.customer == decision.customer
    and steps_of(decision).get(at) == notice.step
    and notice.step.sent_on is none
    and notice.is_move == (at == 0 and decision.outcome is :moves(_))
}

spec fn is_announced(decision: Decision, listed: [Notice]) -> Bool {
  every at, step in steps_of(decision) {
    step.sent_on is not none or any notice in listed { announces(notice, decision, at) }
  }
}

spec fn is_for_a_step(notice: Notice, decisions: [Decision]) -> Bool {
  any decision in decisions {
    any at in 0..steps_of(decision).size { announces(notice, decision, at) }
  }
}

// Lists the notices that are still to be sent, by their dates. On one date, customers keep their
// order.
pub fn notices(decisions: [Decision]) -> List<Notice> {
  // A step that's missing here would reach its customer with no notice at all.
  claim every decision in decisions { is_announced(decision, result) }
  claim every notice in result { is_for_a_step(notice, decisions) }
  claim result.size
    == decisions.sum(decision => steps_of(decision).count(step => step.sent_on is none))
  claim every at in 1..result.size { result[at - 1].step.notice_on <= result[at].step.notice_on }

  var found = List<Notice>()
  for decision in decisions {
    move = decision.outcome.move() else continue
    for at, step in move.path.steps {
      if step.sent_on is not none { continue }
      is_move = at == 0 and decision.outcome is :moves(_)
      found.push(Notice { customer: decision.customer, step, is_move })
    }
  }

  found.sort_by_int(notice => notice.step.notice_on.day_number())
  found
}

pub fn as_text(decisions: [Decision]) -> Text {
  // A caller may build or decode any Decision, so its type alone has to make this safe.
  claim never panics

  var text = ""
  moves_table(decisions).add_to(edit text)
  moved_table(decisions).add_to(edit text)
  notices_table(decisions).add_to(edit text)
  stays_table(decisions).add_to(edit text)
  corrections_table(decisions).add_to(edit text)
  warnings_table(decisions).add_to(edit text)
  text
}

data Table {
  title: Text,
  headings: List<Text>,
  rows: List<List<Text>>,
  is_shown_if_empty: Bool = false,
}

fn Table.add_to(take self, edit report: Text) {
  if @rows.is_empty() and not @is_shown_if_empty { return }
  if not report.is_empty() { report.add("\n") }
  if @rows.is_empty() { return report.add("{@title}: none\n") }

  report.add("{@title}: {@rows.size}\n")
  var lines = take @rows
  lines.insert(0, @headings)
  report.add(lined_up(lines))
}

const move_headings: List<Text> = ["customer", "from", "to", "billed", "price path", "notes"]

fn moves_table(decisions: [Decision]) -> Table {
  rows = decisions.filter_map(decision => {
    if decision.outcome is :moves(move) { some(move_row(decision, move)) } else { none }
  })

  Table { title: "Moves", headings: move_headings, rows, is_shown_if_empty: true }
}

fn moved_table(decisions: [Decision]) -> Table {
  rows = decisions.filter_map(decision => {
    if decision.outcome is :moved(move) { some(move_row(decision, move)) } else { none }
  })

  Table { title: "Already moved", headings: move_headings, rows }
}

fn notices_table(decisions: [Decision]) -> Table {
  headings: List<Text> = ["notify by", "customer", "takes effect", "change"]
  rows = notices(decisions).map(notice_row)
  Table { title: "Notices", headings, rows, is_shown_if_empty: true }
}

fn stays_table(decisions: [Decision]) -> Table {
  var rows = List<List<Text>>()
  for decision in decisions {
    if decision.outcome is :stays(obstacle) {
      rows.push([decision.customer, decision.old_plan, reason(obstacle)])
    }
  }

  headings: List<Text> = ["customer", "plan", "reason"]
  Table { title: "Can't be moved", headings, rows, is_shown_if_empty: true }
}

// The rows are by date, and on one date customers keep their order.
fn corrections_table(decisions: [Decision]) -> Table {
  var found = List<(Text, Correction)>()
  for decision in decisions {
    for correction in decision.to_correct { found.push((decision.customer, correction)) }
  }

  found.sort_by_int(((_, correction)) => correction.on.day_number())
  var rows = List<List<Text>>()
  for (customer, correction) in found {
    rows.push(["{correction.on}", customer, in_words(correction.why)])
  }

  Table { title: "Notices to correct", headings: ["date", "customer", "reason"], rows }
}

fn warnings_table(decisions: [Decision]) -> Table {
  var rows = List<List<Text>>()
  for decision in decisions {
    if decision.may_have_risen_on is some(day) { rows.push([decision.customer, "{day}"]) }
  }

  Table { title: "Records to check", headings: ["customer", "may have risen on"], rows }
}

// A column is as wide as its widest cell, so a row that would stretch one is laid out by itself.
fn lined_up(take rows: List<List<Text>>) -> Text {
  var wide_rows = Map<Int, List<Text>>()
  for at, edit row in rows {
    padded = row[..max(row.size - 1, 0)]
    if padded.any(cell => unicode.display_width(cell) > widest_column) {
      wide_rows[at] = replace(edit row, [""])
    }
  }

  text = unicode.format_table(rows, [])
  if wide_rows.is_empty() { return text }

  var merged = ""
  for at, line in text.lines() {
    if wide_rows.get(at) is some(row) {
      merged.add(unicode.format_table([row], []))
    } else {
      merged.add("{line}\n")
    }
  }

  merged
}

fn move_row(decision: Decision, move: Move) -> List<Text> {
  var notes = List<Text>()
  if move.path.held_by is some(hold) {
    is_above = move.path.steady_price is some(price) and price > move.list_price
    notes.push("held {if is_above { "above" } else { "below" }} {move.list_price} by {cause(hold)}")
  }

  if not move.lost_features.is_empty() { notes.push("loses {move.lost_features.join(", ")}") }

  bundle = move.plan + move.add_ons.map(add_on => " + {add_on}").join("")
  [
    decision.customer,
    decision.old_plan,
    bundle,
    decision.period.name,
    prices(move.path),
    notes.join("; "),
  ]
}

// A table is as wide as its widest row, so a long path shows just its ends. The notices have the
// rest.
fn prices(path: PricePath) -> Text {
  // A path that was read from JSON has no steady price.
  start = path.steps.first()?.from else path.steady_price else return "unchanged"
  var amounts: List<Text> = ["{start}"]
  for step in path.steps {
    if step.to != step.from { amounts.push("{step.to}") }
  }

  if amounts.size <= 6 { return amounts.join(" > ") }
  "{amounts.first_items(4).join(" > ")} > ... > {amounts[amounts.size - 1]}"
}

fn notice_row(notice: Notice) -> List<Text> {
  step = notice.step
  price = if step.to == step.from { "still {step.to}" } else { "{step.from} > {step.to}" }
  change = if notice.is_move { "new plan, {price}" } else { price }
  ["{step.notice_on}", notice.customer, "{step.on}", change]
}

table cause(hold: Hold) -> Str {
  :price_lock       => "a price lock"
  :cap_below_a_cent => "a cap of less than a cent"
  :calendar_ends    => "the end of the calendar"
}

table in_words(why: Why) -> Str {
  :stays        => "they can't be moved"
  :other_bundle => "it doesn't name the chosen bundle"
  :too_late     => "it didn't give full notice"
  :lower_price  => "they'll pay less"
}

// Says why a customer can't be moved.
pub fn reason(obstacle: Obstacle) -> Text {
  match obstacle {
    :no_equivalent(features) => "protected, with no current equivalent: {features.join(", ")}"
    :not_sold_together([]) => "no current plan has their billing period"
    :not_sold_together(features) =>
      "not sold together for their billing period: {features.join(", ")}"
    :calendar_ends => "no renewal after full notice, before the calendar ends"
  }
}
