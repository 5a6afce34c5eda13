import ./fixtures { date, days_after, sample_rules }
import ./open_days { Weekday }

fn validate_after(change: fn(edit Rules)) {
  var rules = sample_rules()
  change(edit rules)
  rules.validate()
}

test "the sample rules are valid, and read back from JSON" {
  sample_rules().validate()
  expect json.decode_strict<Rules>(json.encode(sample_rules())) == sample_rules()
}

test "an id can't be used twice" {
  expect validate_after(
    rules => rules.new_catalog.plans[2].id = "basic"
  ) fails RulesError.repeated_plan("basic")
  expect validate_after(
    rules => rules.new_catalog.add_ons[2].id = "api"
  ) fails RulesError.repeated_add_on("api")
}

test "a misspelled name is refused wherever it is" {
  expect validate_after(rules => rules.new_catalog.add_ons[0].plans = [
    "team", "tame",
  ]) fails RulesError.unknown_plan("tame")
  expect validate_after(rules => rules.new_catalog.equivalents["facts"] = [
    "efax",
  ]) fails RulesError.unknown_feature("facts")
  expect validate_after(rules => rules.guarantees["new"] = Guarantee {
    protects: ["facts"],
  }) fails RulesError.unknown_feature("facts")
}

test "an equivalent has to be a current feature" {
  expect validate_after(rules => rules.new_catalog.equivalents["telex"] = [
    "pager",
  ]) fails RulesError.equivalent_not_sold("pager")
}

test "where the kinds of event are listed, a guarantee can name no other" {
  near_miss = each("upgrade", "Downgrade", "downgrade ", "down", "")
  expect validate_after(rules => rules.event_kinds = [
    "late_payment",
    near_miss,
  ]) fails RulesError.unknown_event_kind(guarantee: "keep pager", kind: "downgrade")
  expect validate_after(rules => rules.event_kinds = some([])) fails RulesError.unknown_event_kind(
    guarantee: "two years",
    kind: "late_payment",
  )
}

test "a kind of event may be listed twice, or be one that no guarantee names" {
  kinds: List<Text> = ["downgrade", "moved_house", "late_payment", "downgrade"]
  expect validate_after(rules => rules.event_kinds = kinds) succeeds
}

test "prices that would overflow are refused" {
  largest = Money.units(Int.max_value())
  expect validate_after(
    rules => rules.new_catalog.add_ons[0].prices.monthly = largest
  ) fails RulesError.prices_too_large
}

test "any six weekdays may be closed, even twice each, but not all seven" {
  spared = each(Weekday.all)
  six = Weekday.all.filter(weekday => weekday != spared)
  expect validate_after(rules => rules.closed.weekdays = six + six) succeeds
  expect validate_after(
    rules => rules.closed.weekdays = six + [spared]
  ) fails RulesError.always_closed
}

test "the dates can't close the last weekday all through the calendar" {
  first = date("0000-01-03")
  mondays = List.filled_by(521_775, week => days_after(first, 7 * week))
  weekdays = Weekday.all.filter(weekday => weekday is not :monday)
  expect validate_after(rules => rules.closed = Closed {
    weekdays,
    dates: mondays,
  }) fails RulesError.always_closed

  expect validate_after(rules => rules.closed = Closed { weekdays, dates: [first] }) succeeds
}
