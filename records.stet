// Reads a customer's record against the rules, checks it, and works out the terms that it's owed.
part of migration

// A customer's record on the planning day, with their old plan filling in what it leaves out.
type Record {
  customer: read Customer,
  old_plan: read OldPlan,
  today: Date,
  account: Account,
  used: [Text],
  pending: List<SentNotice>,
}
  claim @account == recorded_account(@customer, @old_plan)
  claim @used == recorded_uses(@customer, @old_plan)
  claim @pending == pending_of(@customer, @today)

spec fn is_read_by(record: Record, planner: Planner) -> Bool {
  planner.rules.old_catalog.plans.get(record.customer.plan) == record.old_plan
    and record.today == planner.today
}

fn Planner.record_of(self, customer: Customer) -> Record fails CustomerError {
  old_plan = @rules.old_catalog.plans.get(customer.plan)
    else fail customer.error(:unknown_plan(customer.plan))

  account = Account {
    billing: Billing { anchor: customer.billing_anchor, period: old_plan.period },
    price: customer.price else old_plan.price,
    last_rise_on: customer.last_rise_on,
  }

  used: [Text] = if customer.uses is some(features) { features } else { old_plan.features }
  pending = customer.notices.filter(notice => notice.on >= @today)
  Record { customer, old_plan, today: @today, account, used, pending }
}

// Fails with the record's first mistake.
fn Planner.check(self, record: Record) fails CustomerError {
  proved require is_read_by(record, self)
  claim succeeds == has_no_mistake(self, record.customer)

  customer = record.customer
  if first_unknown(record.used, @known_features) is some(name) {
    fail customer.error(:unknown_feature(name))
  }

  for grant in customer.guarantees {
    id = grant.guarantee
    if not @rules.guarantees.has(id) { fail customer.error(:unknown_guarantee(id)) }
  }

  if @event_kinds is some(listed) {
    for event in customer.events {
      if not listed.has(event.kind) { fail customer.error(:unknown_event_kind(event.kind)) }
    }
  }

  @check_history(record)
}

fn Planner.check_history(self, record: Record) fails CustomerError {
  claim succeeds
    == has_sound_history(@rules.new_catalog, record.customer, record.account.billing, record.today)

  customer = record.customer
  if customer.moved_to is some(bundle) {
    // The old plan's price says nothing of what they pay now.
    if customer.price is none { fail customer.error(:moved_without_price) }
    @check_bundle(customer, bundle)
  }

  var days = Set<Date>()
  for at, notice in record.pending {
    invariant every day: Date {
      days.has(day) == any done in 0..at { record.pending[done].on == day }
    }

    invariant record.pending[..at].all_distinct(done => done.on)

    @check_bundle(customer, notice.bundle())
    on = notice.on
    if notice.sent_on > record.today { fail customer.error(:notice_not_sent_yet(on)) }
    is_for_renewal = record.account.billing.next_renewal(on) == on
    if not is_for_renewal { fail customer.error(:notice_not_for_renewal(on)) }
    if not days.add(on) { fail customer.error(:repeated_notice(on)) }
  }
}

fn Planner.check_bundle(self, customer: Customer, bundle: Bundle) fails CustomerError {
  claim succeeds == is_in_catalog(@rules.new_catalog, bundle)

  catalog = @rules.new_catalog
  if not catalog.plans.any(plan => plan.id == bundle.plan) {
    fail customer.error(:unknown_new_plan(bundle.plan))
  }

  for id in bundle.add_ons {
    if not catalog.add_ons.any(add_on => add_on.id == id) {
      fail customer.error(:unknown_add_on(id))
    }
  }
}

fn Planner.owed_terms(self, record: Record) -> Terms {
  proved require is_read_by(record, self) and has_known_names(@rules, record.customer)
  claim are_owed(result, self, record.customer)

  customer = record.customer
  var terms =
    terms_for(@rules.policy, @rules.guarantees, customer.guarantees, customer.events, @today)

  spec promised = terms
  terms.protected.retain(feature => @may_have(record, feature))
  prove terms.protected
    == promised.protected.filter(name => protection_counts(@rules, customer, name))
  terms
}

// A protection keeps what its holder has. Their plan and usage settle that only for a feature that
// came with old plans alone. For any other, the guarantee may be the only record that they have it.
fn Planner.may_have(self, record: Record, feature: Text) -> Bool {
  not @plan_only_features.has(feature)
    or record.old_plan.features.has(feature)
    or record.used.has(feature)
}
