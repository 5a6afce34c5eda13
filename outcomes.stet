// Chooses a customer's bundle and price path, or finds why they have to stay.
part of migration

fn Planner.choose_outcome(self, record: Record, terms: Terms, edit searches: Searches) -> Outcome {
  spec catalog = @rules.new_catalog
  spec customer = record.customer
  spec account = record.account
  spec used = record.used
  spec needs = needs_of(catalog, used, terms)

  proved require is_read_by(record, self)
  proved require has_sound_history(catalog, customer, account.billing, @today)
  proved require has_true_answers(self, searches)
  claim has_true_answers(self, searches)
  claim if result is :moves(move) { not move.path.steps.is_empty() }
  claim if result is :moves(move) | :moved(move) {
    does_as_told(move, customer)
      and (result is :moved(_)) == has_moved_to(customer, bundle_of(move))
  }

  claim (result is :stays(:no_equivalent(_)))
    == any feature in terms.protected { not is_still_offered(catalog, feature) }
  claim if result is :moves(move) | :moved(move) {
    follows_account(move, account)
      and every step in move.path.steps { is_fair_step(step, account, terms, @today) }
  }

  claim if result is :moves(move) | :moved(move) { keeps_or_reports(catalog, move, used) }
  claim if result is :moves(move) | :moved(move) {
    every feature in terms.protected { includes(catalog, move, feature) }
  }

  claim if result is :moves(move) | :moved(move) {
    has_cheapest_bundle(catalog, move, needs, account.billing.period)
  }

  claim if result is :moves(move) | :moved(move) {
    lists_discontinued(catalog, move.lost_features, used)
  }

  claim if result is :moves(move) | :moved(move) {
    wastes_no_time(move, customer, account, terms, @today, @rules.closed)
      and is_due_on_open_days(move, @rules.closed)
  }

  claim if result is :stays(obstacle) {
    is_true_obstacle(obstacle, catalog, customer, account, used, terms, @today, @rules.closed)
  }

  protected = @split(terms.protected)
  if not protected.discontinued.is_empty() { return :stays(:no_equivalent(protected.discontinued)) }

  // A protected feature is kept even if it isn't in use.
  in_use = @split(record.used)
  needed = protected.offered + in_use.offered
  query = Query.new(record.old_plan.period, needed)
  prove have_same_items(names_in(self, needed), needs)
  prove have_same_items(names_in(self, query.features), needs)
  quote = @shared_search(query, edit searches)
    else return :stays(:not_sold_together(without_repeats(@names(needed))))

  bundle = @rules.new_catalog.bundle_for(quote)
  progress = record.progress(bundle)
  prove is_cheapest_at(catalog, bundle, quote.price, needs, account.billing.period)
  path = plan_path(record.account, quote.price, terms, @today, progress, @open_days)
    else return :stays(:calendar_ends)

  lost_features = without_repeats(in_use.discontinued)
  Bundle { plan, add_ons } = take bundle
  move = Move { plan, add_ons, list_price: quote.price, lost_features, path }
  prove every pick in quote.add_ons { move.add_ons.has(catalog.add_ons[pick].id) }
  prove every feature in needs { includes(catalog, move, feature) }
  proof told_steps_are_as_told(move, customer, @today)
  if progress.has_moved { :moved(move) } else { :moves(move) }
}

fn without_repeats(features: [Text]) -> List<Text> {
  claim have_same_items(result, features)

  Set.of(features).into_list()
}

fn Record.progress(self, chosen: Bundle) -> Progress {
  claim result.has_moved == has_moved_to(@customer, chosen)
  claim result.told == pending_of(@customer, @today).map(notice => as_told(notice, chosen))

  told = @pending.map(notice => {
    names_bundle = notice.bundle().is_same_as(chosen)
    Told { sent_on: notice.sent_on, on: notice.on, to: notice.to, names_bundle }
  })

  Progress { has_moved: @customer.moved_to is some(own) and own.is_same_as(chosen), told }
}
