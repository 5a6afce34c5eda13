// The library's entry point: decides whether each customer moves, to what, when and at what price.
pub module

part corrections, customers, decisions, lemmas, outcomes, promises, records, searches, warnings

import json { Json }
import time { Date }
import ./billing { Billing, Period, is_renewal }
import ./catalog {
  Bundle, Catalog, Quote, has_distinct_ids, is_cheapest, is_genuine, is_quote_for, is_same_bundle,
  is_still_offered, provides,
}
import ./guarantees {
  Event, Grant, Guarantee, Lock, Standing, Terms, are_promised, covers_day, for_valid_guarantees,
  terms_for,
}
import ./history { SentNotice }
import ./money { Cap, Money, is_within_cap }
import ./open_days { Closed, OpenDays, is_ever_open, is_open }
import ./price_path {
  Account, Course, PricePath, Progress, Told, cannot_move, has_full_notice, has_true_ending,
  is_a_year_after, is_fair_step, is_in_order, is_prompt, is_unbroken, keeps_to_notices, plan_path,
  rises_once_a_year,
}
import ./rules {
  OldPlan, Rules, first_unknown, has_allowed_kinds, has_matching_names, is_allowed_kind,
  is_known_feature, is_plan_only,
}

// Rules that have been validated, and the first day on which a notice can go out, if it's open.
pub type Planner {
  pub readonly rules: Rules,
  pub readonly today: Date,
  known_features: Set<Text>,
  plan_only_features: Set<Text>,
  offered_features: Set<Text>,
  event_kinds: Set<Text>?,
  open_days: OpenDays,
}
  // So the ids in a move mean one plan and one set of add-ons.
  claim has_distinct_ids(@rules.new_catalog)
  // So no misspelling costs a customer a feature, or a cheaper bundle.
  claim has_matching_names(@rules)
  // Nobody is planned from a guarantee with a kind of event that isn't listed (rule 7).
  claim has_allowed_kinds(@rules)
  claim is_ever_open(@rules.closed) and @open_days.closed == @rules.closed
  claim every feature: Text {
    @known_features.has(feature) == is_known_feature(@rules, feature)
  }
  claim every feature: Text {
    @plan_only_features.has(feature) == is_plan_only(@rules.old_catalog, feature)
  }
  claim every feature: Text {
    @offered_features.has(feature) == is_still_offered(@rules.new_catalog, feature)
  }
  claim every kind: Text {
    is_allowed_kind(@rules, kind) == if @event_kinds is some(listed) { listed.has(kind) }
  }

pub fn Planner.new(take rules: Rules, today: Date) -> Planner fails rules.RulesError {
  claim if succeeds { identical(result.rules, rules) and result.today == today }

  rules.validate()
  known_features = rules.known_features()
  plan_only_features = rules.old_catalog.plan_only_features()
  offered_features = rules.new_catalog.offered_features()
  event_kinds = rules.event_kinds.map(kinds => Set.of(kinds))
  open_days = OpenDays.new(rules.closed)
  Planner {
    rules,
    today,
    known_features,
    plan_only_features,
    offered_features,
    event_kinds,
    open_days,
  }
}

// Returns a decision for each customer, in the same order. Those who need the same features by the
// same period share a search, so for a long list this is much quicker than calling `decide`.
pub fn Planner.decide_all(self, customers: [Customer]) -> List<Decision> fails CustomerError {
  claim succeeds
    == (not has_repeated_id(customers)
      and every customer in customers { has_no_mistake(self, customer) })

  // Each gets what they would alone (rule 13), so all that `decide` claims is true of these.
  claim if succeeds {
    result.size == customers.size and every at, customer in customers {
      if @decide(customer) returns alone { result[at] == alone }
    }
  }

  var seen = Set<Text>(), decisions = List<Decision>()
  var searches = Searches { is_shared: true }
  for at, customer in customers {
    invariant has_true_answers(self, searches)
    invariant every id: Text {
      seen.has(id) == any done in 0..at { customers[done].id == id }
    }

    invariant not has_repeated_id(customers[..at])
    invariant every done in customers[..at] { has_no_mistake(self, done) }
    invariant decisions.size == at and every done in 0..at {
      if @decide(customers[done]) returns alone { decisions[done] == alone }
    }

    if not seen.add(customer.id) { fail customer.error(:repeated) }
    decisions.push(@decide_sharing(customer, edit searches))
  }

  decisions
}

pub fn Planner.decide(self, customer: Customer) -> Decision fails CustomerError {
  claim terminates
  claim succeeds == has_no_mistake(self, customer)
  claim if succeeds {
    result.customer == customer.id
      and result.old_plan == customer.plan
      and @rules.old_catalog.plans.get(customer.plan)?.period == result.period
  }

  // No promise is broken (rules 1 to 4).
  claim if succeeds and result.outcome is :moves(move) | :moved(move) {
    gives_notice(move, @rules.policy.notice_days, @today)
      and respects_cap(move, @rules.policy.cap, result.period)
  }

  claim if succeeds and result.outcome is :moves(move) | :moved(move) {
    for_valid_guarantees(
      standing_of(self, customer),
      (guarantee, since) => keeps_guarantee(self, customer, move, result.period, guarantee, since),
    )
  }

  claim if succeeds and result.outcome is :moves(move) | :moved(move) {
    @rules.old_catalog.plans.get(customer.plan) is some(plan)
      and result.period == plan.period
      and follows_account(move, recorded_account(customer, plan))
      and keeps_or_reports(@rules.new_catalog, move, recorded_uses(customer, plan))
      and lists_discontinued(@rules.new_catalog, move.lost_features, recorded_uses(customer, plan))
  }

  // No notice is due on a day when we're closed (rule 11).
  claim if succeeds and result.outcome is :moves(move) | :moved(move) {
    is_due_on_open_days(move, @rules.closed)
  }

  // The bundle is the cheapest that will do (rule 5).
  claim if succeeds and result.outcome is :moves(move) | :moved(move) {
    @rules.old_catalog.plans.get(customer.plan) is some(plan)
      and under_owed_terms(self, customer, terms => {
        needs = needs_of(@rules.new_catalog, recorded_uses(customer, plan), terms)
        has_cheapest_bundle(@rules.new_catalog, move, needs, plan.period)
      })
  }

  // Nobody is held or kept back without a true reason, which a forfeited guarantee isn't (rule 6).
  claim if succeeds and result.outcome is :moves(move) | :moved(move) {
    @rules.old_catalog.plans.get(customer.plan) is some(plan)
      and under_owed_terms(self, customer, terms => {
        account = recorded_account(customer, plan)
        wastes_no_time(move, customer, account, terms, @today, @rules.closed)
      })
  }

  claim if succeeds and result.outcome is :stays(obstacle) {
    @rules.old_catalog.plans.get(customer.plan) is some(plan)
      and under_owed_terms(self, customer, terms => {
        account = recorded_account(customer, plan)
        used = recorded_uses(customer, plan)
        is_true_obstacle(
          obstacle, @rules.new_catalog, customer, account, used, terms, @today, @rules.closed,
        )
      })
  }

  // Nobody is moved away from a protected feature that has no equivalent.
  claim if succeeds and result.outcome is not :stays(:no_equivalent(_)) {
    for_valid_guarantees(
      standing_of(self, customer),
      (guarantee, _) => every feature in guarantee.protects {
        if protection_counts(@rules, customer, feature) {
          is_still_offered(@rules.new_catalog, feature)
        }
      },
    )
  }

  // Nobody is charged for, or kept back by, a feature that they never had (rule 8).
  claim if succeeds {
    ignores_features_of_others(@rules, customer, result.period, result.outcome)
  }

  // Nothing changes but what the customer was told, up to the last date that they know of (rule 9).
  claim if succeeds and result.outcome is :moves(move) | :moved(move) {
    does_as_told(move, customer)
      and (result.outcome is :moved(_)) == has_moved_to(customer, bundle_of(move))
  }

  claim if succeeds {
    @rules.old_catalog.plans.get(customer.plan) is some(plan)
      and under_owed_terms(self, customer, terms => {
        price = recorded_account(customer, plan).price
        lists_corrections(
          result.to_correct, customer, price, result.outcome, terms.notice_days, @today,
        )
      })
  }

  // A rise that only a past notice shows is never followed too soon without a warning.
  claim if succeeds {
    @rules.old_catalog.plans.get(customer.plan) is some(plan)
      and is_right_warning(result.may_have_risen_on, customer, plan, result.outcome, @today)
  }

  var searches = Searches { is_shared: false }
  @decide_sharing(customer, edit searches)
}

// The steps of one decision. It uses and adds to the searches that were made for other customers.
fn Planner.decide_sharing(self, customer: Customer, edit searches: Searches) -> Decision
    fails CustomerError {
  proved require has_true_answers(self, searches)

  record = @record_of(customer)
  @check(record)
  terms = @owed_terms(record)
  outcome = @choose_outcome(record, terms, edit searches)
  proof owed_terms_protect_what_counts(self, customer, terms)
  proof others_add_nothing(@rules, customer, record.old_plan, terms, outcome, @today)
  proof fair_moves_keep_guarantees(self, customer, record.old_plan, terms, outcome)
  to_correct = record.corrections(outcome, terms.notice_days)
  may_have_risen_on = record.rise_to_check(outcome)
  Decision {
    customer: customer.id,
    old_plan: customer.plan,
    period: record.old_plan.period,
    outcome,
    to_correct,
    may_have_risen_on,
  }
}
