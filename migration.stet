// The library's entry point: decides whether each customer moves, to what, when and at what price.
pub module

part corrections, promises, searches, warnings

import json { Json }
import time { Date }
import ./billing { Billing, Period, is_renewal }
import ./catalog {
  Bundle, Catalog, Quote, has_distinct_ids, is_cheapest, is_genuine, is_quote_for, is_same_bundle,
  is_still_offered, provides,
}
import ./guarantees {
  Event, Grant, Guarantee, Lock, Standing, Terms, are_promised, covers_day, for_valid_guarantees,
  honors, terms_for,
}
import ./history { SentNotice }
import ./money { Cap, Money, is_within_cap }
import ./open_days { Closed, OpenDays, is_ever_open, is_open }
import ./price_path {
  Account, Course, PricePath, Progress, Told, cannot_move, has_full_notice, has_sound_dates,
  has_true_ending, is_a_year_after, is_fair_step, is_in_order, is_prompt, is_unbroken,
  keeps_to_notices, plan_path, rises_once_a_year,
}
import ./rules {
  OldPlan, Rules, first_unknown, has_allowed_kinds, has_matching_names, is_allowed_kind,
  is_known_feature, is_plan_only,
}

pub data Customer {
  id: Text,
  plan: Text,                // the old plan, even after a move
  billing_anchor: Date,      // the renewal that all later ones are counted from
  price: Money? = none,      // of one bill, if it isn't the old plan's
  uses: List<Text>? = none,  // if it isn't known, all of the old plan's features
  last_rise_on: Date? = none,
  guarantees: List<Grant> = [],
  events: List<Event> = [],
  moved_to: catalog.Bundle? = none,
  notices: List<SentNotice> = [],
}

pub data Move {
  plan: Text,
  add_ons: List<Text>,
  list_price: Money,
  lost_features: List<Text>,  // used, but unprotected and with no equivalent
  path: PricePath,
}

pub fn Move.bundle(self) -> Bundle { Bundle { plan: @plan, add_ons: @add_ons } }

pub type Obstacle =
  | no_equivalent(List<Text>)      // for these protected features
  | not_sold_together(List<Text>)  // no bundle with the customer's period keeps all of these
  | calendar_ends                  // before the first renewal after full notice

pub type Outcome =
  | moves(Move)
  | moved(Move)  // they're on the chosen bundle already
  | stays(Obstacle)

// Returns the chosen bundle and its price path, unless the customer stays.
pub fn Outcome.move(self) -> read Move? {
  if self is :moves(move) | :moved(move) { move } else { none }
}

pub data Decision {
  customer: Text,
  old_plan: Text,
  period: Period,
  outcome: Outcome,
  to_correct: List<Correction> = [],
  may_have_risen_on: Date? = none,  // a rise that `last_rise_on` may lack, if the next is too near
} where if outcome is :moves(move) { not move.path.steps.is_empty() }, "a move needs a step"

pub Customer is Json
pub Decision is Json { omits_defaults = true }

pub type Mistake =
  | unknown_plan(Text)
  | unknown_feature(Text)
  | unknown_guarantee(Text)
  | unknown_event_kind(Text)
  | repeated
  | moved_without_price
  | unknown_new_plan(Text)
  | unknown_add_on(Text)
  // These three give the day that the notice is for.
  | notice_not_sent_yet(Date)
  | notice_not_for_renewal(Date)
  | repeated_notice(Date)

pub data CustomerError { customer: Text, mistake: Mistake }

pub fn CustomerError.message(self) -> Text {
  reason = match @mistake {
    :unknown_plan(id) => "the plan \"{id}\" isn't in the old catalog"
    :unknown_feature(name) => "the feature \"{name}\" is in neither catalog"
    :unknown_guarantee(id) => "the guarantee \"{id}\" isn't defined"
    :unknown_event_kind(kind) => "the kind of event \"{kind}\" isn't in event_kinds"
    :repeated => "this id is used twice"
    :moved_without_price => "moved_to needs a price"
    :unknown_new_plan(id) => "the plan \"{id}\" isn't in the new catalog"
    :unknown_add_on(id) => "the add-on \"{id}\" isn't in the new catalog"
    :notice_not_sent_yet(on) => "the notice for {on} was sent after today"
    :notice_not_for_renewal(on) => "the notice for {on} isn't for one of their renewals"
    :repeated_notice(on) => "two notices are for {on}"
  }

  "customer \"{@customer}\": {reason}"
}

// Rules that have been validated, and the first day on which a notice can go out, if it's open.
pub type Planner {
  pub readonly rules: Rules,
  pub readonly today: Date,
  known_features: Set<Text>,
  plan_only_features: Set<Text>,
  offered_features: Set<Text>,
  event_kinds: Set<Text>?,
  open_days: OpenDays,
}
  // So the ids in a move mean one plan and one set of add-ons.
  claim has_distinct_ids(@rules.new_catalog)
  // So no misspelling costs a customer a feature, or a cheaper bundle.
  claim has_matching_names(@rules)
  // Nobody is planned from a guarantee with a kind of event that isn't listed (rule 7).
  claim has_allowed_kinds(@rules)
  claim is_ever_open(@rules.closed) and @open_days.closed == @rules.closed
  claim every feature: Text {
    @known_features.has(feature) == is_known_feature(@rules, feature)
  }
  claim every feature: Text {
    @plan_only_features.has(feature) == is_plan_only(@rules.old_catalog, feature)
  }
  claim every feature: Text {
    @offered_features.has(feature) == is_still_offered(@rules.new_catalog, feature)
  }
  claim every kind: Text {
    is_allowed_kind(@rules, kind) == if @event_kinds is some(listed) { listed.has(kind) }
  }

pub fn Planner.new(take rules: Rules, today: Date) -> Planner fails rules.RulesError {
  claim if succeeds { identical(result.rules, rules) and result.today == today }

  rules.validate()
  known_features = rules.known_features()
  plan_only_features = rules.old_catalog.plan_only_features()
  offered_features = rules.new_catalog.offered_features()
  event_kinds = rules.event_kinds.map(kinds => Set.of(kinds))
  open_days = OpenDays.new(rules.closed)
  Planner {
    rules,
    today,
    known_features,
    plan_only_features,
    offered_features,
    event_kinds,
    open_days,
  }
}

// Returns a decision for each customer, in the same order. Those who need the same features by the
// same period share a search, so for a long list this is much quicker than calling `decide`.
pub fn Planner.decide_all(self, customers: [Customer]) -> List<Decision> fails CustomerError {
  claim succeeds
    == (not has_repeated_id(customers)
      and every customer in customers { has_no_mistake(self, customer) })

  // Each gets what they would alone (rule 13), so all that `decide` claims is true of these.
  claim if succeeds {
    result.size == customers.size and every at, customer in customers {
      if @decide(customer) returns alone { result[at] == alone }
    }
  }

  var seen = Set<Text>(), decisions = List<Decision>()
  var searches = Searches {}
  for at, customer in customers {
    invariant has_true_answers(self, searches)
    invariant every id: Text {
      seen.has(id) == any done in 0..at { customers[done].id == id }
    }

    invariant not has_repeated_id(customers[..at])
    invariant every done in customers[..at] { has_no_mistake(self, done) }
    invariant decisions.size == at and every done in 0..at {
      if @decide(customers[done]) returns alone { decisions[done] == alone }
    }

    if not seen.add(customer.id) { fail customer.error(:repeated) }
    old_plan = @old_plan_of(customer)
    terms = @checked_terms(customer, old_plan)
    quote = @shared_search(@query_for(customer, old_plan, terms), edit searches)
    outcome = @choose_outcome(customer, old_plan, terms, quote)
    decisions.push(@decision(customer, old_plan, terms, outcome))
  }

  decisions
}

pub fn Planner.decide(self, customer: Customer) -> Decision fails CustomerError {
  claim terminates
  claim succeeds == has_no_mistake(self, customer)
  claim if succeeds {
    result.customer == customer.id
      and result.old_plan == customer.plan
      and @rules.old_catalog.plans.get(customer.plan)?.period == result.period
  }

  // No promise is broken (rules 1 to 4).
  claim if succeeds and result.outcome is :moves(move) | :moved(move) {
    gives_notice(move, @rules.policy.notice_days, @today)
      and respects_cap(move, @rules.policy.cap, result.period)
  }

  claim if succeeds and result.outcome is :moves(move) | :moved(move) {
    for_valid_guarantees(
      standing_of(self, customer),
      (guarantee, since) => keeps_guarantee(self, customer, move, result.period, guarantee, since),
    )
  }

  claim if succeeds and result.outcome is :moves(move) | :moved(move) {
    @rules.old_catalog.plans.get(customer.plan) is some(plan)
      and result.period == plan.period
      and follows_account(move, recorded_account(customer, plan))
      and keeps_or_reports(@rules.new_catalog, move, recorded_uses(customer, plan))
      and lists_discontinued(@rules.new_catalog, move.lost_features, recorded_uses(customer, plan))
  }

  // No notice is due on a day when we're closed (rule 11).
  claim if succeeds and result.outcome is :moves(move) | :moved(move) {
    is_due_on_open_days(move, @rules.closed)
  }

  // The bundle is the cheapest that will do (rule 5).
  claim if succeeds and result.outcome is :moves(move) | :moved(move) {
    @rules.old_catalog.plans.get(customer.plan) is some(plan)
      and under_owed_terms(self, customer, terms => {
        needs = needs_of(@rules.new_catalog, recorded_uses(customer, plan), terms)
        has_cheapest_bundle(@rules.new_catalog, move, needs, plan.period)
      })
  }

  // Nobody is held or kept back without a true reason, which a forfeited guarantee isn't (rule 6).
  claim if succeeds and result.outcome is :moves(move) | :moved(move) {
    @rules.old_catalog.plans.get(customer.plan) is some(plan)
      and under_owed_terms(self, customer, terms => {
        account = recorded_account(customer, plan)
        wastes_no_time(move, customer, account, terms, @today, @rules.closed)
      })
  }

  claim if succeeds and result.outcome is :stays(obstacle) {
    @rules.old_catalog.plans.get(customer.plan) is some(plan)
      and under_owed_terms(self, customer, terms => {
        account = recorded_account(customer, plan)
        used = recorded_uses(customer, plan)
        is_true_obstacle(
          obstacle, @rules.new_catalog, customer, account, used, terms, @today, @rules.closed,
        )
      })
  }

  // Nobody is moved away from a protected feature that has no equivalent.
  claim if succeeds and result.outcome is not :stays(:no_equivalent(_)) {
    for_valid_guarantees(
      standing_of(self, customer),
      (guarantee, _) => every feature in guarantee.protects {
        if protection_counts(@rules, customer, feature) {
          is_still_offered(@rules.new_catalog, feature)
        }
      },
    )
  }

  // Nobody is charged for, or kept back by, a feature that they never had (rule 8).
  claim if succeeds {
    ignores_features_of_others(@rules, customer, result.period, result.outcome)
  }

  // Nothing changes but what the customer was told, up to the last date that they know of (rule 9).
  claim if succeeds and result.outcome is :moves(move) | :moved(move) {
    does_as_told(move, customer)
      and (result.outcome is :moved(_)) == has_moved_to(customer, bundle_of(move))
  }

  claim if succeeds {
    @rules.old_catalog.plans.get(customer.plan) is some(plan)
      and under_owed_terms(self, customer, terms => {
        price = recorded_account(customer, plan).price
        lists_corrections(
          result.to_correct, customer, price, result.outcome, terms.notice_days, @today,
        )
      })
  }

  // A rise that only a past notice shows is never followed too soon without a warning.
  claim if succeeds {
    @rules.old_catalog.plans.get(customer.plan) is some(plan)
      and is_right_warning(result.may_have_risen_on, customer, plan, result.outcome, @today)
  }

  old_plan = @old_plan_of(customer)
  terms = @checked_terms(customer, old_plan)
  quote = @search(@query_for(customer, old_plan, terms))
  outcome = @choose_outcome(customer, old_plan, terms, quote)
  proof owed_terms_protect_what_counts(self, customer, terms)
  proof others_add_nothing(@rules, customer, old_plan, terms, outcome, @today)
  proof fair_moves_keep_guarantees(self, customer, old_plan, terms, outcome)
  @decision(customer, old_plan, terms, outcome)
}

fn Planner.old_plan_of(self, customer: Customer) -> read OldPlan fails CustomerError {
  @rules.old_catalog.plans.get(customer.plan) else fail customer.error(:unknown_plan(customer.plan))
}

// Checks the rest of the customer's record, and returns the terms that they're owed.
fn Planner.checked_terms(self, customer: Customer, old_plan: OldPlan) -> Terms fails CustomerError {
  proved require @rules.old_catalog.plans.get(customer.plan) == old_plan
  claim succeeds == has_no_mistake(self, customer)
  claim if succeeds { are_owed(result, self, customer) }

  used = customer.used_features(old_plan)
  if first_unknown(used, @known_features) is some(name) {
    fail customer.error(:unknown_feature(name))
  }

  var terms = terms_for(
    @rules.policy, @rules.guarantees, customer.guarantees, customer.events, @today,
  ) catch e {
    fail customer.error(:unknown_guarantee(e.id))
  }

  if @event_kinds is some(listed) {
    for event in customer.events {
      if not listed.has(event.kind) { fail customer.error(:unknown_event_kind(event.kind)) }
    }
  }

  @check_history(customer, customer.account(old_plan).billing)
  spec promised = terms
  terms.protected.retain(feature => @may_have(old_plan, used, feature))
  prove terms.protected
    == promised.protected.filter(name => protection_counts(@rules, customer, name))
  terms
}

fn Planner.decision(
  self,
  customer: Customer,
  old_plan: OldPlan,
  terms: Terms,
  take outcome: Outcome,
) -> Decision {
  proved require if outcome is :moves(move) | :moved(move) { is_in_order(move.path.steps) }

  price = customer.account(old_plan).price
  to_correct = corrections(customer, price, outcome, terms.notice_days, @today)
  may_have_risen_on = rise_to_check(customer, old_plan, outcome, @today)
  Decision {
    customer: customer.id,
    old_plan: customer.plan,
    period: old_plan.period,
    outcome,
    to_correct,
    may_have_risen_on,
  }
}

fn Planner.check_history(self, customer: Customer, billing: Billing) fails CustomerError {
  claim succeeds == has_sound_history(@rules.new_catalog, customer, billing, @today)

  if customer.moved_to is some(bundle) {
    // The old plan's price says nothing of what they pay now.
    if customer.price is none { fail customer.error(:moved_without_price) }
    @check_bundle(customer, bundle)
  }

  var days = Set<Date>()
  pending = customer.pending_notices(@today)
  for at, notice in pending {
    invariant every day: Date {
      days.has(day) == any done in 0..at { pending[done].on == day }
    }

    invariant pending[..at].all_distinct(done => done.on)

    @check_bundle(customer, notice.bundle())
    on = notice.on
    if notice.sent_on > @today { fail customer.error(:notice_not_sent_yet(on)) }
    if billing.next_renewal(on) != on { fail customer.error(:notice_not_for_renewal(on)) }
    if not days.add(on) { fail customer.error(:repeated_notice(on)) }
  }
}

fn Planner.check_bundle(self, customer: Customer, bundle: catalog.Bundle) fails CustomerError {
  claim succeeds == is_in_catalog(@rules.new_catalog, bundle)

  catalog = @rules.new_catalog
  if not catalog.plans.any(plan => plan.id == bundle.plan) {
    fail customer.error(:unknown_new_plan(bundle.plan))
  }

  for id in bundle.add_ons {
    if not catalog.add_ons.any(add_on => add_on.id == id) {
      fail customer.error(:unknown_add_on(id))
    }
  }
}

// A protection keeps what its holder has. Their plan and usage settle that only for a feature that
// came with old plans alone. For any other, the guarantee may be the only record that they have it.
fn Planner.may_have(self, old_plan: OldPlan, used: [Text], feature: Text) -> Bool {
  not @plan_only_features.has(feature) or old_plan.features.has(feature) or used.has(feature)
}

pub fn Customer.used_features(self, old_plan: OldPlan) -> [Text] {
  claim result == recorded_uses(self, old_plan)

  if @uses is some(features) { features } else { old_plan.features }
}

pub fn Customer.account(self, old_plan: OldPlan) -> Account {
  claim result == recorded_account(self, old_plan)

  Account {
    billing: Billing { anchor: @billing_anchor, period: old_plan.period },
    price: @price else old_plan.price,
    last_rise_on: @last_rise_on,
  }
}

fn Customer.pending_notices(self, today: Date) -> List<SentNotice> {
  claim result == pending_of(self, today)

  @notices.filter(notice => notice.on >= today)
}

fn Customer.progress(self, chosen: Bundle, today: Date) -> Progress {
  claim result.has_moved == has_moved_to(self, chosen)
  claim result.told == pending_of(self, today).map(notice => as_told(notice, chosen))

  told = @pending_notices(today).map(notice => {
    names_bundle = notice.bundle().is_same_as(chosen)
    Told { sent_on: notice.sent_on, on: notice.on, to: notice.to, names_bundle }
  })

  Progress { has_moved: @moved_to is some(own) and own.is_same_as(chosen), told }
}

fn Customer.error(self, take mistake: Mistake) -> CustomerError {
  CustomerError { customer: @id, mistake }
}

// `cheapest` is what the search found for this customer.
fn Planner.choose_outcome(
  self,
  customer: Customer,
  old_plan: OldPlan,
  terms: Terms,
  cheapest: Quote?,
) -> Outcome {
  spec catalog = @rules.new_catalog
  spec account = recorded_account(customer, old_plan)
  spec used = recorded_uses(customer, old_plan)
  spec needs = needs_of(catalog, used, terms)

  proved require has_sound_history(catalog, customer, account.billing, @today)
  proved require if every feature in terms.protected { is_still_offered(catalog, feature) } {
    is_genuine(catalog, cheapest, needs, old_plan.period)
      and is_cheapest(catalog, cheapest, needs, old_plan.period)
  }

  claim if result is :moves(move) { not move.path.steps.is_empty() }
  claim if result is :moves(move) | :moved(move) {
    does_as_told(move, customer)
      and (result is :moved(_)) == has_moved_to(customer, bundle_of(move))
  }

  claim (result is :stays(:no_equivalent(_)))
    == any feature in terms.protected { not is_still_offered(catalog, feature) }
  claim if result is :moves(move) | :moved(move) {
    follows_account(move, account)
      and every step in move.path.steps { is_fair_step(step, account, terms, @today) }
  }

  claim if result is :moves(move) | :moved(move) { keeps_or_reports(catalog, move, used) }
  claim if result is :moves(move) | :moved(move) {
    every feature in terms.protected { includes(catalog, move, feature) }
  }

  claim if result is :moves(move) | :moved(move) {
    has_cheapest_bundle(catalog, move, needs, account.billing.period)
  }

  claim if result is :moves(move) | :moved(move) {
    lists_discontinued(catalog, move.lost_features, used)
  }

  claim if result is :moves(move) | :moved(move) {
    wastes_no_time(move, customer, account, terms, @today, @rules.closed)
      and is_due_on_open_days(move, @rules.closed)
  }

  claim if result is :stays(obstacle) {
    is_true_obstacle(obstacle, catalog, customer, account, used, terms, @today, @rules.closed)
  }

  stranded = terms.protected.filter(feature => not @offered_features.has(feature))
  if not stranded.is_empty() { return :stays(:no_equivalent(stranded)) }

  features = customer.used_features(old_plan)
  quote = cheapest else {
    needed = terms.protected + features.filter(feature => @offered_features.has(feature))
    return :stays(:not_sold_together(without_repeats(needed)))
  }

  bundle = @rules.new_catalog.bundle_for(quote)
  progress = customer.progress(bundle, @today)
  prove is_cheapest_at(catalog, bundle, quote.price, needs, account.billing.period)
  path = plan_path(customer.account(old_plan), quote.price, terms, @today, progress, @open_days)
    else return :stays(:calendar_ends)

  lost_features = without_repeats(features.filter(feature => not @offered_features.has(feature)))
  Bundle { plan, add_ons } = take bundle
  move = Move { plan, add_ons, list_price: quote.price, lost_features, path }
  prove every pick in quote.add_ons { move.add_ons.has(catalog.add_ons[pick].id) }
  prove every feature in needs { includes(catalog, move, feature) }
  proof told_steps_are_as_told(move, customer, @today)
  if progress.has_moved { :moved(move) } else { :moves(move) }
}

fn without_repeats(features: [Text]) -> List<Text> {
  claim have_same_items(result, features)

  Set.of(features).into_list()
}

proof fn owed_terms_protect_what_counts(planner: Planner, customer: Customer, terms: Terms) {
  require are_owed(terms, planner, customer)
  claim for_valid_guarantees(
    standing_of(planner, customer),
    (guarantee, _) => every feature in guarantee.protects {
      if protection_counts(planner.rules, customer, feature) { terms.protected.has(feature) }
    },
  )
}

// A move that's fair under the terms keeps each guarantee that those terms come from.
proof fn fair_moves_keep_guarantees(
  planner: Planner,
  customer: Customer,
  plan: OldPlan,
  terms: Terms,
  outcome: Outcome,
) {
  require are_owed(terms, planner, customer)
  require if outcome is :moves(move) | :moved(move) {
    (every step in move.path.steps {
      is_fair_step(step, recorded_account(customer, plan), terms, planner.today)
    }) and every feature in terms.protected { includes(planner.rules.new_catalog, move, feature) }
  }

  claim if outcome is :moves(move) | :moved(move) {
    for_valid_guarantees(
      standing_of(planner, customer),
      (guarantee, since) => keeps_guarantee(planner, customer, move, plan.period, guarantee, since),
    )
  }
}

// Rule 9 holds of the whole record, since each step is later than the notices that are past.
proof fn told_steps_are_as_told(move: Move, customer: Customer, today: Date) {
  spec told = pending_of(customer, today).map(notice => as_told(notice, bundle_of(move)))

  require every step in move.path.steps { step.on >= today and keeps_to_notices(step, told) }

  claim does_as_told(move, customer)
}

// Rule 8 follows from rules 4 and 5: an outcome rests only on what's used and on protections that
// count, and neither has a feature that was only for others.
proof fn others_add_nothing(
  rules: Rules,
  customer: Customer,
  plan: OldPlan,
  terms: Terms,
  outcome: Outcome,
  today: Date,
) {
  spec catalog = rules.new_catalog
  spec used = recorded_uses(customer, plan)
  spec needs = Needs { features: needs_of(catalog, used, terms) }

  require rules.old_catalog.plans.get(customer.plan) == plan
  require every feature in terms.protected { protection_counts(rules, customer, feature) }
  require match outcome {
    :moves(move) | :moved(move) => has_cheapest_bundle(catalog, move, needs.features, plan.period)
      and lists_discontinued(catalog, move.lost_features, used)
    :stays(obstacle) => is_true_obstacle(
      obstacle,
      catalog,
      customer,
      recorded_account(customer, plan),
      used,
      terms,
      today,
      rules.closed,
    )
  }

  claim ignores_features_of_others(rules, customer, plan.period, outcome)
}
