// The lemmas that lead from an outcome to the promises of `Planner.decide`.
part of migration

proof fn owed_terms_protect_what_counts(planner: Planner, customer: Customer, terms: Terms) {
  require are_owed(terms, planner, customer)
  claim for_valid_guarantees(
    standing_of(planner, customer),
    (guarantee, _) => every feature in guarantee.protects {
      if protection_counts(planner.rules, customer, feature) { terms.protected.has(feature) }
    },
  )
}

// A move that's fair under the terms keeps each guarantee that those terms come from.
proof fn fair_moves_keep_guarantees(
  planner: Planner,
  customer: Customer,
  plan: OldPlan,
  terms: Terms,
  outcome: Outcome,
) {
  require are_owed(terms, planner, customer)
  require if outcome is :moves(move) | :moved(move) {
    (every step in move.path.steps {
      is_fair_step(step, recorded_account(customer, plan), terms, planner.today)
    }) and every feature in terms.protected { includes(planner.rules.new_catalog, move, feature) }
  }

  claim if outcome is :moves(move) | :moved(move) {
    for_valid_guarantees(
      standing_of(planner, customer),
      (guarantee, since) => keeps_guarantee(planner, customer, move, plan.period, guarantee, since),
    )
  }
}

// Rule 9 holds of the whole record, since each step is later than the notices that are past.
proof fn told_steps_are_as_told(move: Move, customer: Customer, today: Date) {
  spec told = pending_of(customer, today).map(notice => as_told(notice, bundle_of(move)))

  require every step in move.path.steps { step.on >= today and keeps_to_notices(step, told) }

  claim does_as_told(move, customer)
}

// Rule 8 follows from rules 4 and 5: an outcome rests only on what's used and on protections that
// count, and neither has a feature that was only for others.
proof fn others_add_nothing(
  rules: Rules,
  customer: Customer,
  plan: OldPlan,
  terms: Terms,
  outcome: Outcome,
  today: Date,
) {
  spec catalog = rules.new_catalog
  spec used = recorded_uses(customer, plan)
  spec needs = Needs { features: needs_of(catalog, used, terms) }

  require rules.old_catalog.plans.get(customer.plan) == plan
  require every feature in terms.protected { protection_counts(rules, customer, feature) }
  require match outcome {
    :moves(move) | :moved(move) => has_cheapest_bundle(catalog, move, needs.features, plan.period)
      and lists_discontinued(catalog, move.lost_features, used)
    :stays(obstacle) => is_true_obstacle(
      obstacle,
      catalog,
      customer,
      recorded_account(customer, plan),
      used,
      terms,
      today,
      rules.closed,
    )
  }

  claim ignores_features_of_others(rules, customer, plan.period, outcome)
}
