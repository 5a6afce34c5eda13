// What the bundle search is asked for a customer, in a form that customers can share.
part of migration

// All that a search depends on. The features are positions in `Planner.offered_features`, in order
// and once each, so it doesn't matter how a record lists them.
data Query { period: Period, features: List<u32> }

// What one list of customers has asked so far. An answer is kept only when it's asked for a second
// time, so a list whose customers all differ keeps just a fingerprint for each.
data Searches { asked: Set<u64> = Set(), answers: Map<Query, Bundle?> = Map() }

spec fn has_true_answers(planner: Planner, searches: Searches) -> Bool {
  every query, bundle in searches.answers { bundle == planner.search(query) }
}

// Returns none if a protected feature has no equivalent, since there's then nothing to search for.
fn Planner.query_for(self, customer: Customer, old_plan: OldPlan, terms: Terms) -> Query? {
  claim (result is none)
    == any feature in terms.protected { not is_still_offered(@rules.new_catalog, feature) }
  claim if result is some(query) {
    query.period == old_plan.period
      and have_same_items(
        names_in(self, query),
        needs_of(@rules.new_catalog, recorded_uses(customer, old_plan), terms),
      )
  }

  // A protected feature is kept even if it isn't in use.
  var features = List<u32>()
  for feature in terms.protected { features.push(u32(try @offered_features.position(feature))) }
  for feature in customer.used_features(old_plan) {
    if @offered_features.position(feature) is some(at) { features.push(u32(at)) }
  }

  features.sort()
  features.dedup()
  Query { period: old_plan.period, features }
}

fn Planner.search(self, asked: Query?) -> Bundle? {
  claim if asked is some(query) {
    is_genuine(@rules.new_catalog, result, names_in(self, query), query.period)
      and is_cheapest(@rules.new_catalog, result, names_in(self, query), query.period)
  }

  query = try asked
  features = query.features.map(at => copy @offered_features.key_at(at))
  @rules.new_catalog.cheapest_bundle(features, query.period)
}

fn Planner.shared_search(self, asked: Query?, edit searches: Searches) -> Bundle? {
  proved require has_true_answers(self, searches)
  claim has_true_answers(self, searches)
  claim result == @search(asked)

  query = try asked
  if searches.asked.add(query.fingerprint()) { return @search(query) }
  searches.answers.get_or_insert_by(query, () => @search(query))
}

// This is FNV-1a. If two queries collide, an answer is just kept sooner than it had to be.
fn Query.fingerprint(self) -> u64 {
  var hash: u64 = 0xcbf2_9ce4_8422_2325 ^ u64(Int(@period) << 32)
  for feature in @features { hash = (hash ^ u64(feature)) *% 0x100_0000_01b3 }
  hash
}

spec fn names_in(planner: Planner, query: Query) -> [Text] {
  query.features.map(at => planner.offered_features.keys().get(at) else "")
}
