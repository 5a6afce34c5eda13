// The rules in NOTES.md, stated about a finished decision and the records that the caller gave.
// `Planner.decide` claims them. They call none of the code that they judge.
part of migration

// A customer's own price and features take the place of their old plan's.
spec fn recorded_account(customer: Customer, plan: OldPlan) -> Account {
  billing = Billing { anchor: customer.billing_anchor, period: plan.period }
  price = if customer.price is some(own) { own } else { plan.price }
  Account { billing, price, last_rise_on: customer.last_rise_on }
}

spec fn recorded_uses(customer: Customer, plan: OldPlan) -> [Text] {
  customer.uses else plan.features
}

spec fn pending_of(customer: Customer, today: Date) -> [SentNotice] {
  customer.notices.filter(notice => notice.on >= today)
}

spec fn bundle_of(move: Move) -> Bundle { Bundle { plan: move.plan, add_ons: move.add_ons } }

spec fn bundle_in(notice: SentNotice) -> Bundle {
  Bundle { plan: notice.plan, add_ons: notice.add_ons }
}

spec fn has_moved_to(customer: Customer, bundle: Bundle) -> Bool {
  customer.moved_to is some(own) and is_same_bundle(own, bundle)
}

spec fn as_told(notice: SentNotice, chosen: Bundle) -> Told {
  names_bundle = is_same_bundle(bundle_in(notice), chosen)
  Told { sent_on: notice.sent_on, on: notice.on, to: notice.to, names_bundle }
}

// All that decides the customer's path to this bundle.
spec fn course_to(
  bundle: Bundle,
  list_price: Money,
  customer: Customer,
  account: Account,
  terms: Terms,
  today: Date,
  closed: Closed,
) -> Course {
  Course {
    account,
    target: list_price,
    terms,
    today,
    closed,
    has_moved: has_moved_to(customer, bundle),
    told: pending_of(customer, today).map(notice => as_told(notice, bundle)),
  }
}

spec fn standing_of(planner: Planner, customer: Customer) -> Standing {
  Standing {
    policy: planner.rules.policy,
    guarantees: planner.rules.guarantees,
    grants: customer.guarantees,
    events: customer.events,
    today: planner.today,
  }
}

// Rule 4: a protection keeps what its holder has. For an extra, or a feature that no old plan has,
// the guarantee may be the only record that they were given it.
spec fn protection_counts(rules: Rules, customer: Customer, feature: Text) -> Bool {
  (rules.old_catalog.plans.get(customer.plan) is some(own) and own.features.has(feature))
    or (customer.uses is some(used) and used.has(feature))
    or rules.old_catalog.extras.has(feature)
    or every _, plan in rules.old_catalog.plans { not plan.features.has(feature) }
}

spec fn respects_lock(move: Move, lock: Lock, since: Date) -> Bool {
  every step in move.path.steps {
    if covers_day(lock, since, step.on) { step.to <= step.from }
  }
}

spec fn gives_notice(move: Move, days: Int, today: Date) -> Bool {
  every step in move.path.steps { has_full_notice(step, days, today) }
}

// Rule 11. `gives_notice` says that none that's still to be sent is due before today.
spec fn is_due_on_open_days(move: Move, closed: Closed) -> Bool {
  every step in move.path.steps { is_open(closed, step.notice_on) }
}

spec fn respects_cap(move: Move, cap: Cap, period: Period) -> Bool {
  every step in move.path.steps {
    if step.to > step.from {
      is_within_cap(cap, step.from.units, step.to.units - step.from.units, period.bills_per_year)
    }
  }
}

// Says that the plan or an add-on that the move names has the feature, or an equivalent.
spec fn includes(catalog: Catalog, move: Move, feature: Text) -> Bool {
  (any plan in catalog.plans {
    plan.id == move.plan and provides(catalog, plan.features, feature)
  })
    or any add_on in catalog.add_ons {
      move.add_ons.has(add_on.id) and provides(catalog, add_on.features, feature)
    }
}

spec fn keeps_guarantee(
  planner: Planner,
  customer: Customer,
  move: Move,
  period: Period,
  guarantee: Guarantee,
  since: Date,
) -> Bool {
  (if guarantee.price_lock is some(lock) { respects_lock(move, lock, since) })
    and gives_notice(move, guarantee.notice_days, planner.today)
    and (if guarantee.cap is some(cap) { respects_cap(move, cap, period) })
    and every feature in guarantee.protects {
      if protection_counts(planner.rules, customer, feature) {
        includes(planner.rules.new_catalog, move, feature)
      }
    }
}

// Says that the path starts at the customer's price, changes only at their renewals, never passes
// the list price, and leaves a year between rises, counting one from before the migration.
spec fn follows_account(move: Move, account: Account) -> Bool {
  is_unbroken(move.path.steps, account.price)
    and is_in_order(move.path.steps)
    and rises_once_a_year(move.path.steps)
    and every step in move.path.steps {
      is_renewal(account.billing, step.on)
        and step.to <= move.list_price
        and if step.to > step.from and account.last_rise_on is some(last) {
          is_a_year_after(last, step.on)
        }
    }
}

// Rule 9. It also says that a step's `sent_on` is a real notice's, which rule 2 counts from.
spec fn does_as_told(move: Move, customer: Customer) -> Bool {
  every step in move.path.steps {
    if step.sent_on is some(sent) {
      any notice in customer.notices {
        notice.sent_on == sent
          and notice.on == step.on
          and is_same_bundle(bundle_in(notice), bundle_of(move))
          and step.to <= notice.to
      }
    } else {
      every notice in customer.notices { notice.on < step.on }
    }
  }
}

spec fn keeps_or_reports(catalog: Catalog, move: Move, used: [Text]) -> Bool {
  every feature in used {
    if is_still_offered(catalog, feature) {
      includes(catalog, move, feature)
    } else {
      move.lost_features.has(feature)
    }
  }
}

// Says that these are exactly the terms that the customer is owed: those of the policy and their
// valid guarantees, less the protections that don't count for them.
spec fn are_owed(terms: Terms, planner: Planner, customer: Customer) -> Bool {
  any promised: Terms {
    protected = promised.protected.filter(name => protection_counts(planner.rules, customer, name))
    are_promised(promised, standing_of(planner, customer))
      and terms == Terms { ..promised, protected }
  }
}

spec fn under_owed_terms(planner: Planner, customer: Customer, holds: fn(Terms) -> Bool) -> Bool {
  any terms: Terms { are_owed(terms, planner, customer) and holds(terms) }
}

// All that a bundle has to keep, and so all that the customer can be made to pay for.
spec fn needs_of(catalog: Catalog, used: [Text], terms: Terms) -> [Text] {
  terms.protected + used.filter(feature => is_still_offered(catalog, feature))
}

// Rule 5: the plan and add-ons that the move names are sold together by this period, its list price
// is their price, and no other bundle meets the needs for less.
spec fn has_cheapest_bundle(catalog: Catalog, move: Move, needs: [Text], period: Period) -> Bool {
  is_cheapest_at(catalog, bundle_of(move), move.list_price, needs, period)
}

spec fn is_cheapest_at(
  catalog: Catalog,
  bundle: Bundle,
  price: Money,
  needs: [Text],
  period: Period,
) -> Bool {
  any quote: Quote {
    is_quote_for(catalog, quote, bundle)
      and quote.price == price
      and is_genuine(catalog, quote, needs, period)
      and is_cheapest(catalog, quote, needs, period)
  }
}

// Says that the price heads for the list price as fast as the terms and the notices allow, and
// stops short of it only for a true reason.
spec fn wastes_no_time(
  move: Move,
  customer: Customer,
  account: Account,
  terms: Terms,
  today: Date,
  closed: Closed,
) -> Bool {
  course = course_to(bundle_of(move), move.list_price, customer, account, terms, today, closed)
  is_prompt(move.path.steps, course) and has_true_ending(move.path, course)
}

// Says that the customer really can't be moved, for the reason that's given.
spec fn is_true_obstacle(
  obstacle: Obstacle,
  catalog: Catalog,
  customer: Customer,
  account: Account,
  used: [Text],
  terms: Terms,
  today: Date,
  closed: Closed,
) -> Bool {
  needs = needs_of(catalog, used, terms)
  period = account.billing.period
  match obstacle {
    :no_equivalent(features) =>
      not features.is_empty() and lists_discontinued(catalog, features, terms.protected)
    :not_sold_together(features) =>
      have_same_items(features, needs) and is_cheapest(catalog, none, needs, period)
    :calendar_ends => any bundle: Bundle {
      any price: Money {
        is_cheapest_at(catalog, bundle, price, needs, period)
          and cannot_move(course_to(bundle, price, customer, account, terms, today, closed))
      }
    }
  }
}

// Says that `listed` has each of the features that has no equivalent, and nothing else.
spec fn lists_discontinued(catalog: Catalog, listed: [Text], features: [Text]) -> Bool {
  have_same_items(listed, features.filter(feature => not is_still_offered(catalog, feature)))
}

spec fn have_same_items(a: [Text], b: [Text]) -> Bool {
  (every item in a { b.has(item) }) and every item in b { a.has(item) }
}

// Says that other old plans had the feature, and that nothing shows this customer ever did.
spec fn was_only_for_others(rules: Rules, customer: Customer, feature: Text) -> Bool {
  (any _, plan in rules.old_catalog.plans { plan.features.has(feature) })
    and (every id, plan in rules.old_catalog.plans {
      if plan.features.has(feature) { id != customer.plan }
    })
    and not rules.old_catalog.extras.has(feature)
    and if customer.uses is some(used) { not used.has(feature) }
}

// A list of any length, which `any` over a plain list wouldn't cover.
spec data Needs { features: [Text] }

// Rule 8, whatever the guarantees say: a move's price is the lowest for some features of which none
// was only for others, and no such feature is named as lost or as a reason for staying.
spec fn ignores_features_of_others(
  rules: Rules,
  customer: Customer,
  period: Period,
  outcome: Outcome,
) -> Bool {
  match outcome {
    :moves(move) | :moved(move) => has_none_for_others(rules, customer, move.lost_features)
      and any needs: Needs {
        has_none_for_others(rules, customer, needs.features)
          and has_cheapest_bundle(rules.new_catalog, move, needs.features, period)
      }
    :stays(:no_equivalent(features)) => has_none_for_others(rules, customer, features)
    :stays(:not_sold_together(features)) => has_none_for_others(rules, customer, features)
    :stays(:calendar_ends) => true
  }
}

spec fn has_none_for_others(rules: Rules, customer: Customer, features: [Text]) -> Bool {
  every feature in features { not was_only_for_others(rules, customer, feature) }
}

// Says that the customer's plan, features, guarantees and kinds of event are all ones that the
// rules allow.
spec fn has_known_names(rules: Rules, customer: Customer) -> Bool {
  rules.old_catalog.plans.get(customer.plan) is some(plan)
    and (every feature in recorded_uses(customer, plan) { is_known_feature(rules, feature) })
    and (every grant in customer.guarantees { rules.guarantees.has(grant.guarantee) })
    and every event in customer.events { is_allowed_kind(rules, event.kind) }
}

spec fn is_in_catalog(catalog: Catalog, bundle: Bundle) -> Bool {
  (any each in catalog.plans { each.id == bundle.plan }) and every id in bundle.add_ons {
    any each in catalog.add_ons { each.id == id }
  }
}

// Says that `moved_to` and the pending notices have none of the mistakes that README.md lists.
spec fn has_sound_history(
  catalog: Catalog,
  customer: Customer,
  billing: Billing,
  today: Date,
) -> Bool {
  pending = pending_of(customer, today)
  (if customer.moved_to is some(own) { customer.price is not none and is_in_catalog(catalog, own) })
    and pending.all_distinct(notice => notice.on)
    and every notice in pending {
      is_in_catalog(catalog, bundle_in(notice))
        and notice.sent_on <= today
        and is_renewal(billing, notice.on)
    }
}

spec fn has_no_mistake(planner: Planner, customer: Customer) -> Bool {
  has_known_names(planner.rules, customer)
    and planner.rules.old_catalog.plans.get(customer.plan) is some(plan)
    and has_sound_history(
      planner.rules.new_catalog,
      customer,
      recorded_account(customer, plan).billing,
      planner.today,
    )
}

// Says that on the notice's date, the customer will be on its bundle at its price.
spec fn will_come_true(
  notice: SentNotice,
  customer: Customer,
  price: Money,
  outcome: Outcome,
) -> Bool {
  if outcome is :moves(move) | :moved(move)
      and any step in move.path.steps { step.on <= notice.on } {
    steps = move.path.steps
    is_same_bundle(bundle_in(notice), bundle_of(move)) and any at, step in steps {
      step.on <= notice.on
        and step.to == notice.to
        and (at + 1 == steps.size or steps[at + 1].on > notice.on)
    }
  } else {
    price == notice.to and has_moved_to(customer, bundle_in(notice))
  }
}

spec fn is_first_reason(why: Why, notice: SentNotice, outcome: Outcome, notice_days: Int) -> Bool {
  if outcome is :moves(move) | :moved(move) {
    is_chosen = is_same_bundle(bundle_in(notice), bundle_of(move))
    is_in_time = time.days_between(notice.sent_on, notice.on) >= notice_days
    match why {
      :stays => false
      :other_bundle => not is_chosen
      :too_late => is_chosen and not is_in_time
      :lower_price => is_chosen and is_in_time
    }
  } else {
    why is :stays
  }
}

// Says that the list has each pending notice that won't come true, by date, and nothing else.
spec fn lists_corrections(
  listed: [Correction],
  customer: Customer,
  price: Money,
  outcome: Outcome,
  notice_days: Int,
  today: Date,
) -> Bool {
  pending = pending_of(customer, today)
  (every notice in pending {
    will_come_true(notice, customer, price, outcome) or any each in listed { each.on == notice.on }
  })
    and (every each in listed {
      any notice in pending {
        notice.on == each.on
          and not will_come_true(notice, customer, price, outcome)
          and is_first_reason(each.why, notice, outcome, notice_days)
      }
    })
    and every at in 1..listed.size { listed[at - 1].on <= listed[at].on }
}

// Says that the notice is past, and looks like a rise to today's price that `last_rise_on` lacks.
spec fn shows_unrecorded_rise(
  notice: SentNotice,
  customer: Customer,
  plan: OldPlan,
  today: Date,
) -> Bool {
  notice.on < today
    and notice.to == recorded_account(customer, plan).price
    and (every other in customer.notices {
      if other.on < notice.on { notice.to > other.to }
    })
    and (notice.to > plan.price or any other in customer.notices { other.on < notice.on })
    and if customer.last_rise_on is some(last) { last < notice.on }
}

spec fn rises_within_a_year(outcome: Outcome, day: Date) -> Bool {
  outcome is :moves(move) | :moved(move)
    and any step in move.path.steps { step.to > step.from and not is_a_year_after(day, step.on) }
}

// Says that each notice that calls for a warning has one, and that no other date does.
spec fn is_right_warning(
  warning: Date?,
  customer: Customer,
  plan: OldPlan,
  outcome: Outcome,
  today: Date,
) -> Bool {
  (every notice in customer.notices {
    if shows_unrecorded_rise(notice, customer, plan, today)
        and rises_within_a_year(outcome, notice.on) {
      warning == notice.on
    }
  })
    and if warning is some(day) {
      rises_within_a_year(outcome, day) and any notice in customer.notices {
        notice.on == day and shows_unrecorded_rise(notice, customer, plan, today)
      }
    }
}

spec fn has_repeated_id(customers: [Customer]) -> Bool {
  any at, customer in customers {
    any before in 0..at { customers[before].id == customer.id }
  }
}
