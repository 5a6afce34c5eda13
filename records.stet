// Reads a customer's record against the rules: checks it, and works out the terms that they're
// owed.
part of migration

fn Planner.old_plan_of(self, customer: Customer) -> read OldPlan fails CustomerError {
  @rules.old_catalog.plans.get(customer.plan) else fail customer.error(:unknown_plan(customer.plan))
}

// Checks the rest of the customer's record, and returns the terms that they're owed.
fn Planner.checked_terms(self, customer: Customer, old_plan: OldPlan) -> Terms fails CustomerError {
  proved require @rules.old_catalog.plans.get(customer.plan) == old_plan
  claim succeeds == has_no_mistake(self, customer)
  claim if succeeds { are_owed(result, self, customer) }

  used = customer.used_features(old_plan)
  if first_unknown(used, @known_features) is some(name) {
    fail customer.error(:unknown_feature(name))
  }

  var terms = terms_for(
    @rules.policy, @rules.guarantees, customer.guarantees, customer.events, @today,
  ) catch e {
    fail customer.error(:unknown_guarantee(e.id))
  }

  if @event_kinds is some(listed) {
    for event in customer.events {
      if not listed.has(event.kind) { fail customer.error(:unknown_event_kind(event.kind)) }
    }
  }

  @check_history(customer, customer.account(old_plan).billing)
  spec promised = terms
  terms.protected.retain(feature => @may_have(old_plan, used, feature))
  prove terms.protected
    == promised.protected.filter(name => protection_counts(@rules, customer, name))
  terms
}

fn Planner.check_history(self, customer: Customer, billing: Billing) fails CustomerError {
  claim succeeds == has_sound_history(@rules.new_catalog, customer, billing, @today)

  if customer.moved_to is some(bundle) {
    // The old plan's price says nothing of what they pay now.
    if customer.price is none { fail customer.error(:moved_without_price) }
    @check_bundle(customer, bundle)
  }

  var days = Set<Date>()
  pending = customer.pending_notices(@today)
  for at, notice in pending {
    invariant every day: Date {
      days.has(day) == any done in 0..at { pending[done].on == day }
    }

    invariant pending[..at].all_distinct(done => done.on)

    @check_bundle(customer, notice.bundle())
    on = notice.on
    if notice.sent_on > @today { fail customer.error(:notice_not_sent_yet(on)) }
    if billing.next_renewal(on) != on { fail customer.error(:notice_not_for_renewal(on)) }
    if not days.add(on) { fail customer.error(:repeated_notice(on)) }
  }
}

fn Planner.check_bundle(self, customer: Customer, bundle: catalog.Bundle) fails CustomerError {
  claim succeeds == is_in_catalog(@rules.new_catalog, bundle)

  catalog = @rules.new_catalog
  if not catalog.plans.any(plan => plan.id == bundle.plan) {
    fail customer.error(:unknown_new_plan(bundle.plan))
  }

  for id in bundle.add_ons {
    if not catalog.add_ons.any(add_on => add_on.id == id) {
      fail customer.error(:unknown_add_on(id))
    }
  }
}

// A protection keeps what its holder has. Their plan and usage settle that only for a feature that
// came with old plans alone. For any other, the guarantee may be the only record that they have it.
fn Planner.may_have(self, old_plan: OldPlan, used: [Text], feature: Text) -> Bool {
  not @plan_only_features.has(feature) or old_plan.features.has(feature) or used.has(feature)
}

pub fn Customer.used_features(self, old_plan: OldPlan) -> [Text] {
  claim result == recorded_uses(self, old_plan)

  if @uses is some(features) { features } else { old_plan.features }
}

pub fn Customer.account(self, old_plan: OldPlan) -> Account {
  claim result == recorded_account(self, old_plan)

  Account {
    billing: Billing { anchor: @billing_anchor, period: old_plan.period },
    price: @price else old_plan.price,
    last_rise_on: @last_rise_on,
  }
}

fn Customer.pending_notices(self, today: Date) -> List<SentNotice> {
  claim result == pending_of(self, today)

  @notices.filter(notice => notice.on >= today)
}
